// Her body as a hoop meets it: an outline, bent by wherever her hips are.
import ./outline { Outfit, sway_at }
import ./plane { Point, origin }

// Everything moves in ticks of this many seconds, whatever the screen's frame rate.
pub const tick = 1.0 / 240.0

pub data Body { outfit: Outfit = Outfit {}, hips: Point = origin, hips_velocity: Point = origin }

pub fn Body.center_at(self, height: F64) -> Point { @hips * sway_at(height) }
pub fn Body.velocity_at(self, height: F64) -> Point { @hips_velocity * sway_at(height) }
pub fn Body.radius_at(self, height: F64) -> F64 { @outfit.radius_at(height) }

// Takes one tick to get there.
pub fn Body.move_hips(edit self, to: Point) {
  @hips_velocity = (to - @hips) / tick
  @hips = to
}
