import math { tau }

import ./plane { heading, point }

// The loops that are found in a path, which is given as a function of seconds.
fn loops_in(seconds: Int, path: fn(F64) -> Point) -> List<Loop> {
  var tracer = Tracer(), loops = List<Loop>()
  for count in 0..seconds * 240 {
    if tracer.add(path(F64(count) * tick)) is some(found) { loops.push(found) }
  }

  loops
}

type Centimeters = Int where 2 <= it <= 30
type Tenths = Int where 7 <= it <= 35

test "a circle is found with its width, tempo and direction, wherever it starts" (
  cm: Centimeters,
  tenths: Tenths,
  start: u8,
  is_clockwise: Bool,
) {
  (width, tempo) = (F64(cm) / 100.0, F64(tenths) / 10.0)
  way = if is_clockwise { 1.0 } else { -1.0 }
  loops = loops_in(
    3,
    t => point(0.03, -0.02) + heading(F64(start) + way * tau * tempo * t) * (width / 2.0),
  )
  expect not loops.is_empty()

  // Each end of a loop is only known to the nearest tick.
  error = 2.0 * tick * tempo
  for found in loops {
    expect found.gesture.width.is_near(width, width * error)
    expect found.gesture.tempo.is_near(tempo, tempo * error)
    expect found.gesture.shape.way() == way
  }
}

test "a lopsided loop keeps its shape, without the drift of the hand that drew it" {
  loops = loops_in(3, t => {
    point(0.1 * (tau * t).cos() + 0.01 * t, 0.04 * (tau * t).sin() + 0.02 * (2.0 * tau * t).cos())
  })

  gesture = loops[0].gesture

  // The first loop starts on the left, half a second in.
  for (phase, x, y) in [
    (0.0, -0.1, 0.02), (0.25, 0.0, -0.06), (0.5, 0.1, 0.02), (0.75, 0.0, 0.02),
  ] {
    expect (gesture.shape.at(phase) * gesture.width - point(x, y)).length() < 0.004
  }
}

test "a sway from side to side is a gesture too" {
  loops = loops_in(3, t => point(0.1 * (tau * t).sin(), 0.0))
  expect loops[0].gesture.width.is_near(0.2, 0.001)
}

test "keeping still, trembling, one sweep and a very slow circle are not gestures" {
  expect loops_in(5, _ => point(0.1, 0.1)).is_empty()
  expect loops_in(5, t => heading(15.0 * t) * 0.003).is_empty()
  expect loops_in(5, t => point(0.1 - 0.04 * t, 0.0)).is_empty()
  expect loops_in(12, t => heading(2.0 * t) * 0.1).is_empty()
}
