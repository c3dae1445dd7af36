// A gesture is one closed loop of her hips, which she can repeat at any size and tempo.
import math { tau }

import ./plane { Point, angle_of, origin, point, quarter_turn }

// Widths are in meters, across the loop. A tempo is in loops a second.
pub const narrowest = 0.01
pub const widest = 0.32
pub const slowest = 0.5
pub const quickest = 4.0

// A fling can be this part of a loop late. That's a few ticks even at the quickest tempo, so the
// moment isn't missed when a newly drawn loop nudges her phase.
const latest_fling = 0.06

// A shape is a sum of waves, so that it closes without a corner. A few keep the character of a
// hand's loop and leave out its tremble.
const wave_count = 4
data Wave { cosine: Point, sine: Point }

// A loop that's centered on the origin, and 1 across.
pub type Shape { waves: List<Wave> }

pub data Gesture { shape: Shape, width: F64, tempo: F64 }

// It runs clockwise, and `depth` is 1 for a circle and 0 for a sway from side to side.
pub fn Shape.oval(depth: F64) -> Shape {
  Shape { waves: [Wave { cosine: point(0.5, 0.0), sine: point(0.0, depth / 2.0) }] }
}

// The phase goes from 0 to 1 in one loop.
pub fn Shape.at(self, phase: F64) -> Point {
  var sum = origin
  for i, wave in @waves {
    angle = tau * phase * F64(i + 1)
    sum += wave.cosine * angle.cos() + wave.sine * angle.sin()
  }

  sum
}

fn Shape.points(self) -> List<Point> { List.filled_by(64, i => @at(F64(i) / 64.0)) }

// This is 1 if the loop runs clockwise from above, and -1 if it runs the other way.
pub fn Shape.way(self) -> F64 {
  if @waves[0].cosine.cross(@waves[0].sine) >= 0.0 { 1.0 } else { -1.0 }
}

// An oval is the sum of two circles that run opposite ways, and a hoop is driven by the one that
// runs its way. This is the point where that circle starts.
fn Shape.drive(self, way: F64) -> Point {
  (@waves[0].cosine - quarter_turn(@waves[0].sine) * way) / 2.0
}

// The radius of the circle that's most like it.
pub fn Shape.mean_radius(self) -> F64 { @drive(@way()).length() }

// The phase that suits a hoop which lies in this direction from her, and is going this way round.
pub fn Shape.phase_toward(self, direction: Point, way: F64) -> F64 {
  ((angle_of(direction) - angle_of(@drive(way))) * way / tau).floor_mod(1.0)
}

// The angle at which a hoop that's going this way round should lie from her, at this phase.
pub fn Shape.angle_at(self, phase: F64, way: F64) -> F64 {
  angle_of(@drive(way)) + tau * phase * way
}

// Which way to fling a hoop that lies in this direction, or none if this isn't the phase for it.
// A sway drives a hoop either way about as well, so both will do.
pub fn Shape.way_to_fling(self, direction: Point, phase: F64) -> F64? {
  [1.0, -1.0].first_where(way => {
    lateness = (phase - @phase_toward(direction, way)).floor_mod(1.0)
    lateness < latest_fling and @drive(way).length() >= 0.9 * @mean_radius()
  })
}

// The gesture of a path that was sampled evenly over `seconds`. It's none if the path doesn't come
// back near its start, or is too small, slow or quick to dance.
pub fn Gesture.of_path(path: [Point], seconds: F64) -> Gesture? {
  drift = (try path.last()) - (try path.first())
  closed = List.filled_by(path.size - 1, i => path[i] - drift * (F64(i) / F64(path.size - 1)))
  waves = List.filled_by(wave_count, i => wave_of(closed, i + 1))
  width = span(Shape { waves }.points())
  tempo = 1.0 / seconds
  if not (width >= narrowest and drift.length() < 0.6 * width) { return none }
  if not (slowest <= tempo <= quickest) { return none }

  scaled = waves.map(wave => Wave { cosine: wave.cosine / width, sine: wave.sine / width })
  Gesture { shape: Shape { waves: scaled }, width: min(width, widest), tempo }
}

// The part of a loop that goes round `times` times, as in a Fourier series.
fn wave_of(path: [Point], times: Int) -> Wave {
  var wave = Wave { cosine: origin, sine: origin }
  for i, place in path {
    angle = tau * F64(times * i) / F64(path.size)
    wave.cosine += place * (2.0 * angle.cos() / F64(path.size))
    wave.sine += place * (2.0 * angle.sin() / F64(path.size))
  }

  wave
}

// The distance between the two points that are furthest apart.
fn span(points: [Point]) -> F64 {
  var longest = 0.0
  for a in points {
    for b in points { longest = max(longest, (a - b).length()) }
  }

  longest
}
