// A hoop can coast for a few loops, so a repeat only sets a record if she could hold it. To find
// out, a copy of her dances on at that width, off stage.
import ./dance { Dance, Happening }
import ./keeping_up { Turns, are_all_in_step }
import ./lessons { Setting }
import ./plane { origin }

// Thirty seconds.
const ticks_to_hold = 7200

// Only `record_of` makes one. `run` and `changes` are the shrinking's, as they were at the time.
pub type Record { pub readonly run: Int, pub readonly changes: Int, pub readonly setting: Setting }

pub fn Record.width(self) -> F64 { @setting.gesture.width }

// Takes the dance as it was at the end of a repeat. This is too much work for one frame.
pub fn record_of(repeat: Dance) -> Record? {
  claim if result is some(record) {
    repeat.shrinking is some(shrinking)
      and not shrinking.is_mixed
      and record.width() == shrinking.width
      and identical(record.setting, repeat.staying_at(shrinking.width).setting())
      and every ticks in 1..=240 * 30 { keep_up(after(repeat.staying_at(shrinking.width), ticks)) }
  }

  shrinking = try repeat.shrinking
  staying = repeat.staying_at(shrinking.width)
  if shrinking.is_mixed or not can_hold(staying) { return none }
  Record { run: shrinking.run, changes: shrinking.changes, setting: staying.setting() }
}

spec fn after(dance: Dance, ticks: Int) -> Dance {
  if ticks <= 0 { dance } else { a_tick_later(after(dance, ticks - 1)) }
}

// Every hoop is above her knees, and going round at over 80% of her tempo.
spec fn keep_up(dance: Dance) -> Bool {
  every hoop in dance.stack.hoops {
    hoop.height() > 0.45 and hoop.tempo.abs() > 0.8 * dance.tempo()
  }
}

fn can_hold(start: Dance) -> Bool {
  claim if result {
    every ticks in 1..=240 * 30 { keep_up(after(start, ticks)) }
  }

  var dance = copy start, turns = Turns(start.stack.hoops.size)
  for count in 0..ticks_to_hold {
    invariant identical(dance, after(start, count))
    invariant every ticks in 1..=count { keep_up(after(start, ticks)) }

    next = a_tick_later(dance)
    turns.follow(dance, next)
    if not are_all_in_step(next) or turns.is_any_half_a_turn_behind() { return false }
    dance = next
  }

  true
}

// Nobody hears of what happens off stage.
fn a_tick_later(take dance: Dance) -> Dance {
  var unheard = List<Happening>()
  dance.advance(origin, edit unheard)
  dance
}
