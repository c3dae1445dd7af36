// A gesture is one closed loop of her hips, which she can repeat at any size and tempo.
import math { tau }

import ./plane { Point, origin, point, quarter_turn }

// Widths are in meters, across the loop. A tempo is in loops a second.
pub const narrowest = 0.01
pub const widest = 0.32
pub const slowest = 0.5
pub const quickest = 4.0

// A shape is a sum of waves, so that it closes without a corner. A few keep the character of a
// hand's loop and leave out its tremble.
const wave_count = 4
data Wave { cosine: Point, sine: Point }

// A loop that's centered on the origin, and 1 across.
pub type Shape { waves: List<Wave> }

pub data Gesture { shape: Shape, width: F64, tempo: F64 }

// It runs clockwise, and `depth` is 1 for a circle and 0 for a sway from side to side.
pub fn Shape.oval(depth: F64) -> Shape {
  Shape { waves: [Wave { cosine: point(0.5, 0.0), sine: point(0.0, depth / 2.0) }] }
}

// The phase goes from 0 to 1 in one loop.
pub fn Shape.at(self, phase: F64) -> Point {
  var sum = origin
  for i, wave in @waves {
    angle = tau * phase * F64(i + 1)
    sum += wave.cosine * angle.cos() + wave.sine * angle.sin()
  }

  sum
}

pub fn Shape.points(self) -> List<Point> { List.filled_by(64, i => @at(F64(i) / 64.0)) }

// This is 1 if the loop runs clockwise from above, and -1 if it runs the other way.
pub fn Shape.way(self) -> F64 {
  if @waves[0].cosine.cross(@waves[0].sine) >= 0.0 { 1.0 } else { -1.0 }
}

// The radius of the circle that's most like it, which is the part that drives a hoop.
pub fn Shape.mean_radius(self) -> F64 {
  (@waves[0].cosine - quarter_turn(@waves[0].sine) * @way()).length() / 2.0
}

// The phase at which the loop is furthest out in this direction.
pub fn Shape.phase_toward(self, direction: Point) -> F64 {
  points = @points()
  var best = 0
  for i, place in points {
    if place.dot(direction) > points[best].dot(direction) { best = i }
  }

  F64(best) / F64(points.size)
}

// The gesture of a path that was sampled evenly over `seconds`. It's none if the path doesn't come
// back near its start, or is too small, slow or quick to dance.
pub fn Gesture.of_path(path: [Point], seconds: F64) -> Gesture? {
  drift = (try path.last()) - (try path.first())
  closed = List.filled_by(path.size - 1, i => path[i] - drift * (F64(i) / F64(path.size - 1)))
  waves = List.filled_by(wave_count, i => wave_of(closed, i + 1))
  width = span(Shape { waves }.points())
  tempo = 1.0 / seconds
  if not (width >= narrowest and drift.length() < 0.6 * width) { return none }
  if not (slowest <= tempo <= quickest) { return none }

  scaled = waves.map(wave => Wave { cosine: wave.cosine / width, sine: wave.sine / width })
  Gesture { shape: Shape { waves: scaled }, width: min(width, widest), tempo }
}

// The part of a loop that goes round `times` times, as in a Fourier series.
fn wave_of(path: [Point], times: Int) -> Wave {
  var wave = Wave { cosine: origin, sine: origin }
  for i, place in path {
    angle = tau * F64(times * i) / F64(path.size)
    wave.cosine += place * (2.0 * angle.cos() / F64(path.size))
    wave.sine += place * (2.0 * angle.sin() / F64(path.size))
  }

  wave
}

// The distance between the two points that are furthest apart.
fn span(points: [Point]) -> F64 {
  var longest = 0.0
  for a in points {
    for b in points { longest = max(longest, (a - b).length()) }
  }

  longest
}
