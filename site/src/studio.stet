// The page's state, and the clock that drives it.
import ./body { tick }
import ./dance { Dance, Happening }
import ./draw/dancer { arms_for }
import ./plane { Point, origin }

pub var dance = Dance([:gold, :sky, :lilac])
pub var arms = arms_for(@dance)

// The part of a tick that the last frame had left over.
var spare_seconds = 0.0

// How far the player has dragged since the last tick, in meters.
var drag = origin

pub fn take_hold() {
  @drag = origin
  @dance.take_hold()
}

pub fn drag_by(meters: Point) { @drag += meters }
pub fn let_go() { @dance.let_go() }

task keep_time {
  var last_frame = await Window.next_frame()
  loop {
    now = await Window.next_frame()

    // A hidden tab gets no frames, so a long gap counts as a short one.
    advance(min(now - last_frame, 100.0) / 1000.0)
    last_frame = now
  }
}

fn advance(seconds: F64) {
  ticks = ((@spare_seconds + seconds) / tick).floor().to_int_clamped(0, 100)
  @spare_seconds += seconds - F64(ticks) * tick
  var happenings = List<Happening>()
  for _ in 0..ticks { @dance.advance(@drag / F64(ticks), edit happenings) }
  if ticks > 0 { @drag = origin }
  @arms += (arms_for(@dance) - @arms) * min(9.0 * seconds, 1.0)
}
