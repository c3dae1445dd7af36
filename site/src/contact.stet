// All that her body can do to a hoop. It can push, and while it pushes it can rub.
import ./body { tick }
import ./plane { Point, quarter_turn }
import ./rules

// Friction is at most this part of the push.
const grip = 0.8

// A rolling hoop creeps up or down her, more slowly the harder it's pressed. At this speed, in
// meters a second, the friction would equal the push.
const creep_speed = 0.45

// How a hoop would meet her if it flew on for one more tick.
pub data Meeting {
  // How far it would sink into her. This is negative if there would be a gap.
  overlap: F64,
  // How far her surface leans in for each meter of height. On top of a hip, this is positive.
  slope: F64,
  // How fast the hoop's rim is sliding around her, and up her.
  slip: F64,
  climb: F64,
}

// What one tick of contact adds to a hoop's speed. `push` is straight out from her center line.
pub type Shove {
  pub readonly push: F64 = 0.0,
  pub readonly rub_around: F64 = 0.0,
  pub readonly rub_up: F64 = 0.0,
}
  // She never pulls.
  claim @push >= 0.0
  claim @rub_around.abs() <= 0.8 * @push and @rub_up.abs() <= 0.8 * @push

pub fn Meeting.shove(self) -> Shove {
  // She does nothing at all to a hoop that she doesn't touch.
  claim if not (@overlap > 0.0) { result == Shove {} }
  claim if 1e-6 <= @overlap <= 1.0 and @slope.abs() <= 100.0 { result.push > 0.0 }

  // Rubbing can slow a slide or stop it, but never drives one. A rub around her changes the slip
  // twice over, by the hoop's travel and by its spin.
  claim rules.only_slows(@slip / 2.0, result.rub_around)
  claim rules.only_slows(@climb, result.rub_up)

  // On a slope, the hoop gets clear partly by rising, so it takes less of a push.
  push = @overlap / tick / (1.0 + @slope * @slope)
  if not (@overlap > 0.0 and push > 0.0) { return Shove {} }

  // A ring's spin takes up as much of the slip as its travel does, so half is enough to stop it.
  rub_around = within(grip * push, -@slip / 2.0)

  // A hard push stops the creep within a tick, and more friction than that would turn it back.
  rub_up = within(grip * push, within(@climb.abs(), -@climb * push / creep_speed))
  Shove { push, rub_around, rub_up }
}

// A hoop's velocity after the shove. `outward` is the direction that her surface faces there.
pub fn Shove.added_to(self, velocity: Point, outward: Point) -> Point {
  claim if @push <= 50.0 { rules.is_not_held_back(velocity, result, outward) }

  velocity + (outward * @push + quarter_turn(outward) * @rub_around)
}

fn within(limit: F64, wanted: F64) -> F64 {
  if wanted.abs() <= limit { return wanted }
  if wanted > 0.0 { limit } else if wanted < 0.0 { -limit } else { 0.0 }
}
