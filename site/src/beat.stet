// Whether a hoop has lost her beat. In an uneven loop, one that keeps it surges and lags by most of
// a turn, so being out of step at one moment isn't enough to tell.
import ./body { Body, tick }
import ./hoop { Hoop }

// A hoop that's this many turns behind will miss one of her loops.
const lost_turns = 0.9

// At a slow tempo that takes too long to show, so no surge is allowed over 2.75 seconds.
const longest_surge = 660

// A lag only grows beyond this part of her tempo, so an old one is forgotten if the hoop keeps up.
const allowance = 0.03

pub type Beat {
  // For each hoop, how many turns it has lately fallen behind her, up to one.
  lags: List<F64> = List.filled(5, 0.0),
  // For how long there has been some hoop out of step, without a break.
  pub readonly ticks_out_of_step: Int = 0,
}
  claim @lags.size == 5

pub fn Beat.new() -> Beat { Beat {} }

// Follows one tick in which the hoops flew.
pub fn Beat.follow(edit self, hoops: [Hoop], body: Body, tempo: F64, are_in_step: Bool) {
  claim @ticks_out_of_step == if are_in_step { 0 } else { old @ticks_out_of_step + 1 }

  @ticks_out_of_step = if are_in_step { 0 } else { @ticks_out_of_step + 1 }
  for i, hoop in hoops {
    lag = @lags[i] + (tempo * (1.0 - allowance) - hoop.headway(body)) * tick
    @lags[i] = if hoop.is_picked_up() { 0.0 } else { lag.clamp(0.0, 1.0) }
  }
}

// Whether the hoops have been out of step for longer than any surge would explain.
pub fn Beat.is_overdue(self) -> Bool { @ticks_out_of_step >= longest_surge }

// Whether the hoop at this place has fallen nearly a turn behind, and is still losing ground.
pub fn Beat.is_lost_by(self, index: Int, hoop: Hoop, tempo: F64) -> Bool {
  @lags[index] >= lost_turns and hoop.tempo.abs() < tempo * (1.0 - allowance)
}
