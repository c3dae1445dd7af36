// She repeats a gesture, a little smaller each time, to find the least that keeps the hoops up.
import ./body { tick }
import ./hoop { Hoop }

// Each repeat is this much of the one before, until there's nothing left to see.
const shrink = 0.95
const vanishing_width = 0.001

// A hoop can coast for a few loops with no help at all, so the first repeats show nothing.
pub const repeats_to_trust = 8

pub type Shrinking {
  pub readonly width: F64,
  pub readonly repeats: Int = 0,
  // The smallest repeat so far that ended with every hoop keeping up.
  pub readonly least: F64? = none,
}
  claim 0.0 <= @width <= 1.0
  claim if @least is some(least) { @width <= least and @repeats >= repeats_to_trust }

pub fn Shrinking.new(width: F64) -> Shrinking {
  require 0.0 <= width <= 1.0

  claim result.width == width and result.repeats == 0 and result.least is none

  Shrinking { width }
}

// Returns whether the repeat that has just ended is the new least.
pub fn Shrinking.end_repeat(edit self, have_kept_up: Bool) -> Bool {
  claim if old @width > 0.0 { @width < old @width } else { @width == 0.0 }
  claim if old @width >= 0.001 { @width == 0.95 * old @width }
  claim @repeats == old @repeats + 1
  claim result == (have_kept_up and @repeats > 7 and old @width > 0.0)
  claim if result { @least == old @width } else { identical(@least, old @least) }

  @repeats += 1
  is_least = have_kept_up and @repeats >= repeats_to_trust and @width > 0.0
  if is_least { @least = @width }
  @width = if @width < vanishing_width { 0.0 } else { @width * shrink }
  is_least
}

// How far she is through a repeat, and how far each hoop has fallen behind her, both in turns.
pub type Pace { done: F64 = 0.0, lags: List<F64> }

pub fn Pace.new(hoop_count: Int) -> Pace { Pace { lags: List.filled(hoop_count, 0.0) } }

// Follows one tick, and returns whether it ends a repeat.
pub fn Pace.follow(edit self, tempo: F64, hoops: [Hoop]) -> Bool {
  for i, hoop in hoops { @lags[i] += (tempo - hoop.tempo.abs()) * tick }
  @done += tempo * tick
  if @done < 1.0 { return false }
  @done -= 1.0
  true
}

// A hoop that's half a turn behind is no longer being driven, though it may coast for a while.
pub fn Pace.has_slipped(self) -> Bool { @lags.any(lag => lag > 0.5) }
