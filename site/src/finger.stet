// A finger on a slider, until it's plain whether it means to set that or to scroll the page.
import ./plane { Point }

// A tap may wander this many pixels.
const tap_pixels = 16.0

// A swipe up often sets off to one side, so a slide has to go this much further across than up.
const slide_pixels = 24.0

// `wanted` is the value that it would set. It's braking if it landed on a page that was coasting.
pub data Finger { id: Int, from: Point, wanted: F64? = none, is_braking: Bool = false }

pub fn Finger.is_sliding(self, at: Point) -> Bool {
  claim if is_swipe(at - @from) { not result }
  claim if (at - @from).x.abs() >= 60.0 and (at - @from).y.abs() <= 30.0 { result }

  travel = at - @from
  travel.x.abs() - travel.y.abs() > slide_pixels
}

// Whether lifting it here ends a tap, or a slide that was too short or too slanted to be plain.
pub fn Finger.has_chosen(self, at: Point) -> Bool {
  claim if is_swipe(at - @from) { not result }
  claim if (at - @from).x.abs() <= 10.0 and (at - @from).y.abs() <= 10.0 {
    result == not @is_braking
  }

  travel = at - @from
  is_tap = travel.x.abs() <= tap_pixels and travel.y.abs() <= tap_pixels
  if is_tap { not @is_braking } else { travel.x.abs() > travel.y.abs() }
}

// It has gone mostly up or down, and too far for a tap.
spec fn is_swipe(travel: Point) -> Bool {
  travel.y.abs() > 16.0 and travel.y.abs() >= travel.x.abs()
}
