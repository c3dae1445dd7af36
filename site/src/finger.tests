import ./plane { origin, point }

test "a touch that only stops the page from coasting isn't a tap, but it may go on to slide" {
  (resting, braking) =
    (Finger { id: 1, from: origin }, Finger { id: 1, from: origin, is_braking: true })
  expect resting.has_chosen(point(3.0, 4.0)) and not braking.has_chosen(point(3.0, 4.0))
  expect braking.has_chosen(point(20.0, 4.0)) and braking.is_sliding(point(60.0, 4.0))
}
