// What the tests share to play a dance without a page.

import ./dance { Dance, Happening }
import ./plane { Point, origin }
import ./records { Record, record_of }
import ./stack { Kinds }

// The hoops that the page opens with.
pub const three: Kinds = [:gold, :sky, :lilac]
pub const all_five: Kinds = [:gold, :coral, :sky, :mint, :lilac]

pub fn counts(dance: Dance) -> List<Int> { dance.stack.hoops.map(hoop => hoop.orbits.count) }

// The whole ticks in this time, at 240 to a second.
pub fn ticks_in(time: Duration) -> Int { time * 240 / 1s }

// One tick.
pub fn step(edit dance: Dance, drag: Point = origin) {
  var unheard = List<Happening>()
  dance.advance(drag, edit unheard)
}

pub fn pass_ticks(edit dance: Dance, ticks: Int) {
  for _ in 0..ticks { step(edit dance) }
}

pub fn pass(edit dance: Dance, time: Duration) { pass_ticks(edit dance, ticks_in(time)) }

// Passes the time, and returns what happened.
pub fn happenings_in(edit dance: Dance, time: Duration) -> List<Happening> {
  var happenings = List<Happening>()
  for _ in 0..ticks_in(time) { dance.advance(origin, edit happenings) }
  happenings
}

pub fn records_among(happenings: [Happening]) -> List<Record> {
  happenings.filter_map(it => if it is :repeat(dance) { record_of(dance) } else { none })
}

// Passes the time, and returns the records that her repeats set. She isn't told of them.
pub fn records_in(edit dance: Dance, time: Duration) -> List<Record> {
  records_among(happenings_in(edit dance, time))
}
