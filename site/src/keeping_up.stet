// Whether the hoops are keeping up with her. That's asked for four purposes, and each has its rule.
//
// - A spell and a record need every hoop to be *in step* at every tick. One surge can break that.
// - Her words and her face go by whether a hoop is *slipping*. That forgives a surge, so that she
//   doesn't complain of an uneven loop that keeps the hoops up.
// - "Smaller each time" and a new drag keep the counts if she can *carry on*, by either of those.
// - A record also needs no hoop to fall *half a turn behind* in its 30 seconds, since a hoop can
//   stay in step for a while by coasting.
import math { tau }

import ./body { Body, tick }
import ./dance { Dance }
import ./hoop { Hoop }

// In step, for spells and records.

// A hoop has to go round at more than this part of her tempo.
const least_pace = 0.8

// Whether the hoop is above her knees and keeping pace with her hips at this moment. It may skip
// off her, which costs it an orbit but leaves it in step. It may go either way round, since a thin
// oval can drive a hoop against its own direction.
pub fn is_in_step(dance: Dance, hoop: Hoop) -> Bool {
  hoop.is_circling() and hoop.tempo.abs() > least_pace * dance.tempo()
}

pub fn are_all_in_step(dance: Dance) -> Bool {
  dance.stack.hoops.all(hoop => is_in_step(dance, hoop))
}

// Slipping, for her words and her face.

// A hoop that's this many turns behind will miss one of her loops.
const lost_turns = 0.9

// At a slow tempo that takes too long to show, so no surge is allowed over 2.75 seconds.
const longest_surge = 660

// A lag only grows beyond this part of her tempo, so an old one is forgotten if the hoop keeps up.
const allowance = 0.03

// Whether any hoop is being picked up, has fallen or has lost the beat.
pub fn is_any_slipping(dance: Dance) -> Bool {
  claim if any hoop in dance.stack.hoops { hoop.height() <= 0.45 } { result }
  claim if dance.beat.ticks_out_of_step >= 240 * 3 { result }

  for i, hoop in dance.stack.hoops {
    if not hoop.is_circling() or dance.beat.is_lost_by(i, hoop, dance.tempo()) { return true }
  }

  dance.beat.is_overdue()
}

// How the hoops have kept her beat. In an uneven loop, one that keeps it surges and lags by most of
// a turn, so being out of step at one moment isn't enough to tell.
pub type Beat {
  // For each hoop, how many turns it has lately fallen behind her, up to one.
  lags: List<F64> = List.filled(5, 0.0),
  // For how long there has been some hoop out of step, without a break.
  pub readonly ticks_out_of_step: Int = 0,
}
  claim @lags.size == 5

pub fn Beat.new() -> Beat { Beat {} }

// Follows one tick in which the hoops flew.
pub fn Beat.follow(edit self, hoops: [Hoop], body: Body, tempo: F64, are_in_step: Bool) {
  claim @ticks_out_of_step == if are_in_step { 0 } else { old @ticks_out_of_step + 1 }

  @ticks_out_of_step = if are_in_step { 0 } else { @ticks_out_of_step + 1 }
  for i, hoop in hoops {
    lag = @lags[i] + (tempo * (1.0 - allowance) - hoop.headway(body)) * tick
    @lags[i] = if hoop.is_picked_up() { 0.0 } else { lag.clamp(0.0, 1.0) }
  }
}

// Whether the hoops have been out of step for longer than any surge would explain.
fn Beat.is_overdue(self) -> Bool { @ticks_out_of_step >= longest_surge }

// Whether the hoop at this place has fallen nearly a turn behind, and is still losing ground.
fn Beat.is_lost_by(self, index: Int, hoop: Hoop, tempo: F64) -> Bool {
  @lags[index] >= lost_turns and hoop.tempo.abs() < tempo * (1.0 - allowance)
}

// Carrying on, for "Smaller each time" and a new drag.

// Whether the hoops are going well enough to be kept flying. Gathering them costs the player every
// count, so either rule will do, and each covers a gap in the other. A hoop that surges is out of
// step though it isn't slipping. One that has fallen behind, and is gaining speed again, is back in
// step before it stops counting as slipping.
pub fn can_carry_on(dance: Dance) -> Bool {
  are_all_in_step(dance) or (dance.grip == :released and not is_any_slipping(dance))
}

// Half a turn behind, for records alone.

// How many turns her hips have made, and each hoop. It goes by where the hoops really are, since
// their tempos read a little low, and in half a minute that can add up to half a turn.
pub type Turns { hers: F64 = 0.0, hoops: List<F64> }

pub fn Turns.new(hoop_count: Int) -> Turns { Turns { hoops: List.filled(hoop_count, 0.0) } }

pub fn Turns.follow(edit self, before: Dance, after: Dance) {
  @hers += after.tempo() * tick
  for i, hoop in after.stack.hoops {
    (from, to) = (before.stack.hoops[i].offset(before.body), hoop.offset(after.body))
    @hoops[i] += from.cross(to).atan2(from.dot(to)) / tau
  }
}

// Such a hoop is no longer being driven.
pub fn Turns.is_any_half_a_turn_behind(self) -> Bool {
  @hoops.any(turns => @hers - turns.abs() > 0.5)
}
