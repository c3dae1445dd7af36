// Her movement is the greatest distance between two places that her hips have really been in the
// last two seconds of dancing.
import ./plane { Point }

// Two seconds of ticks, with the places at both ends.
const most_places = 481

// `reach` is how far her hips have got from this place since. Keeping it means that a tick only has
// to measure from the newest place, and not between every two.
data Place { at: Point, reach: F64 = 0.0 }

// The oldest place is first.
pub type Movement { places: List<Place> = [] }

pub fn Movement.new() -> Movement { Movement {} }

// Takes where her hips are after each tick.
pub fn Movement.follow(edit self, hips: Point) {
  if @places.size == most_places { _ = @places.remove(0) }
  @places.push(Place { at: hips })
  for edit place in @places {
    distance = (hips - place.at).length()
    if distance > place.reach { place.reach = distance }
  }
}

pub fn Movement.meters(self) -> F64 {
  var greatest = 0.0
  for place in @places {
    if place.reach > greatest { greatest = place.reach }
  }

  greatest
}
