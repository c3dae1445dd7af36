// The floor plan. x runs to the viewer's right, and y toward the viewer, so that from above a
// growing angle turns clockwise.
import vectors { Vec2 }

pub type Point = Vec2<F64>

pub const origin = point(0.0, 0.0)

pub fn point(x: F64, y: F64) -> Point { Vec2 { x, y } }
pub fn heading(angle: F64) -> Point { point(angle.cos(), angle.sin()) }
pub fn angle_of(direction: Point) -> F64 { direction.y.atan2(direction.x) }
pub fn quarter_turn(direction: Point) -> Point { point(-direction.y, direction.x) }

pub fn limited(offset: Point, length: F64) -> Point {
  if offset.length() > length { offset * (length / offset.length()) } else { offset }
}
