// The player's hand, as her hips follow it.
import ./body { Body, tick }
import ./gesture { widest }
import ./plane { Point, limited }
import ./tracer { Loop, Tracer }

// Her hips chase the hand like a stiff spring, which smooths out the pointer's jumps.
const stiffness = 45.0

// Over about this many seconds she finds her balance again, so a loop needn't be drawn on center.
const balance_seconds = 1.5

pub type Hand { aim: Point, tracer: Tracer = Tracer() }

pub fn Hand.new(body: Body) -> Hand { Hand { aim: body.hips } }

// Moves her hips for a tick in which the hand moved by `drag`. Returns the loop that this finishes.
pub fn Hand.lead(edit self, edit body: Body, drag: Point) -> Loop? {
  @aim = limited(@aim * (1.0 - tick / balance_seconds) + drag, widest / 2.0)
  pull = ((@aim - body.hips) * stiffness - body.hips_velocity * 2.0) * stiffness
  body.move_hips(body.hips + (body.hips_velocity + pull * tick) * tick)
  @tracer.add(body.hips)
}
