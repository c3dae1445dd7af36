// Her movement is the greatest distance between two places that her hips have really been in the
// last two seconds of dancing.
import ./plane { Point }

// Two seconds of ticks, with the places at both ends.
const most_places = 481

// `reach` is how far her hips have got from this place since. Keeping it means that a tick only has
// to measure from the newest place, and not between every two.
data Place { at: Point, reach: F64 = 0.0 }

// The oldest place is first.
pub type Movement { places: List<Place> = [] }
  claim @places.size <= 2 * 240 + 1
  claim every i, place in @places {
    place.reach >= 0.0 and every j in i..@places.size { not (apart(@places, i, j) > place.reach) }
  }
  claim every i, place in @places {
    place.reach == 0.0 or any j in i..@places.size { identical(place.reach, apart(@places, i, j)) }
  }

spec fn apart(places: [Place], earlier: Int, later: Int) -> F64 {
  require 0 <= earlier <= later < places.size

  (places[later].at - places[earlier].at).length()
}

pub fn Movement.new() -> Movement { Movement {} }

// Takes where her hips are after each tick.
pub fn Movement.follow(edit self, hips: Point) {
  spec kept = min(old @places.size, 2 * 240)
  claim @places.size == kept + 1 and identical(@places[kept].at, hips)
  claim every i in 0..kept {
    identical(@places[i].at, (old @places)[old @places.size - kept + i].at)
  }

  if @places.size == most_places { _ = @places.remove(0) }
  @places.push(Place { at: hips })
  for edit place in @places {
    distance = (hips - place.at).length()
    if distance > place.reach { place.reach = distance }
  }
}

pub fn Movement.meters(self) -> F64 {
  claim every j in 0..@places.size {
    every i in 0..=j { not (apart(@places, i, j) > result) }
  }

  claim result == 0.0 or any i in 0..@places.size {
    any j in i..@places.size { identical(result, apart(@places, i, j)) }
  }

  var greatest = 0.0
  for place in @places {
    if place.reach > greatest { greatest = place.reach }
  }

  greatest
}
