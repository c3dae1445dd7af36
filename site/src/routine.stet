// How she moves by herself. She eases into each gesture, so that her hips never jump.
import ./body { Body, tick }
import ./gesture { Gesture, Shape }
import ./hoop { Hoop }
import ./plane { Point, origin }

// The part of a change of width that she makes in a tick.
const easing = 0.03

pub type Routine {
  pub readonly width: F64,
  pub readonly tempo: F64,
  // How far her hips still are from the gesture's path.
  stray: Point,
}

pub fn Routine.new(body: Body, gesture: Gesture, phase: F64) -> Routine {
  stray = body.hips - gesture.shape.at(phase) * gesture.width
  Routine { width: gesture.width, tempo: gesture.tempo, stray }
}

pub fn Routine.lead(edit self, edit body: Body, gesture: Gesture, phase: F64) {
  @width += (gesture.width - @width) * easing

  // A sudden change of tempo would leave the hoops behind, and the more so in a small loop.
  tempo_step = 3.0 * @width * tick
  @tempo += (gesture.tempo - @tempo).clamp(-tempo_step, tempo_step)
  @stray = @stray * (1.0 - easing)
  body.move_hips(gesture.shape.at(phase) * @width + @stray)
}

// The point in a loop at which to take it up, so as to drive hoops that are already circling.
pub fn phase_to_suit(hoops: [Hoop], body: Body, shape: Shape) -> F64 {
  var toward_hoops = origin, whirl = 0.0
  for hoop in hoops {
    toward_hoops += hoop.offset(body)
    whirl += hoop.tempo
  }

  shape.phase_toward(toward_hoops, if whirl >= 0.0 { 1.0 } else { -1.0 })
}
