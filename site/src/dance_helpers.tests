// What the tests share to play a dance without a page.
import math { tau }

import ./body { tick }
import ./dance { Dance, Happening }
import ./plane { Point, heading, origin, point }
import ./records { Record, record_of }
import ./stack { Kinds }

// The hoops that the page opens with.
pub const three: Kinds = [:gold, :sky, :lilac]
pub const all_five: Kinds = [:gold, :coral, :sky, :mint, :lilac]

pub fn levels(dance: Dance) -> List<Int> { dance.stack.hoops.map(hoop => hoop.level) }
pub fn counts(dance: Dance) -> List<Int> { dance.stack.hoops.map(hoop => hoop.orbits.count) }

// The whole ticks in this time, at 240 to a second.
pub fn ticks_in(time: Duration) -> Int { time * 240 / 1s }

// One tick.
pub fn step(edit dance: Dance, drag: Point = origin) {
  var unheard = List<Happening>()
  dance.advance(drag, edit unheard)
}

pub fn pass_ticks(edit dance: Dance, ticks: Int) {
  for _ in 0..ticks { step(edit dance) }
}

pub fn pass(edit dance: Dance, time: Duration) { pass_ticks(edit dance, ticks_in(time)) }

// Passes the time, and returns what happened.
pub fn happenings_in(edit dance: Dance, time: Duration) -> List<Happening> {
  var happenings = List<Happening>()
  for _ in 0..ticks_in(time) { dance.advance(origin, edit happenings) }
  happenings
}

pub fn records_among(happenings: [Happening]) -> List<Record> {
  happenings.filter_map(it => if it is :repeat(dance) { record_of(dance) } else { none })
}

// Passes the time, and returns the records that her repeats set. She isn't told of them.
pub fn records_in(edit dance: Dance, time: Duration) -> List<Record> {
  records_among(happenings_in(edit dance, time))
}

// The player's hand, going round an oval of this size in meters. It only moves her if it has taken
// hold. A negative tempo is counterclockwise.
pub data Circling { across: F64, deep: F64, tempo: F64 }

pub fn circling(width: F64, tempo: F64, depth: F64 = 1.0) -> Circling {
  Circling { across: width, deep: width * depth, tempo }
}

pub const still = circling(0.0, 0.0)

// How far it moves in one tick, after it has been going for `count` of them.
pub fn Circling.stride(self, count: Int) -> Point {
  turn = tau * @tempo / 240.0
  chord = heading(turn * F64(count + 1)) - heading(turn * F64(count))
  point(chord.x * @across, chord.y * @deep) / 2.0
}

// The same, along a path that's given as a function of seconds.
pub fn stride_along(path: fn(F64) -> Point, count: Int) -> Point {
  path(F64(count + 1) * tick) - path(F64(count) * tick)
}

pub fn drag_along(edit dance: Dance, time: Duration, path: fn(F64) -> Point) {
  for count in 0..ticks_in(time) { step(edit dance, drag: stride_along(path, count)) }
}

// A place on an oval that's 1 across. It runs counterclockwise if its depth is negative.
pub fn oval(turns: F64, depth: F64) -> Point {
  point((tau * turns).cos(), depth * (tau * turns).sin()) / 2.0
}

// How far a pixel of a drag moves her, in a window of 1280 × 720.
pub const meters_per_pixel = 0.55 * 2.7 / 720.0

// A place on a circle of radius 1, which is drawn 1.5 times a second and is quicker at the top.
pub fn uneven_circle(seconds: F64) -> Point {
  beat = tau * 1.5 * seconds
  heading(beat + 0.4 * beat.cos())
}

// One tick's drag along it, if its radius is 75 pixels.
pub fn uneven_stride(count: Int) -> Point {
  stride_along(uneven_circle, count) * (75.0 * meters_per_pixel)
}

// Drags in circles as a real hand does, with its tempo and size wandering by about a tenth. The
// tempo that it aims for is a function of seconds.
pub fn circle_unsteadily(edit dance: Dance, width: F64, time: Duration, tempo: fn(F64) -> F64) {
  var angle = 0.0, hand = point(width / 2.0, 0.0)
  for count in 0..ticks_in(time) {
    t = F64(count) * tick
    angle += tau * tempo(t) * tick * (1.0 + 0.06 * (1.7 * t).sin() + 0.06 * (7.3 * t).sin())
    next = heading(angle) * (width / 2.0 * (1.0 + 0.1 * (2.9 * t).sin()))
    step(edit dance, drag: next - hand)
    hand = next
  }
}

pub type Percent = Int where 0 <= it <= 100

// An oval's depth, in tenths of its width. It runs counterclockwise if that's negative.
pub type Depth = Int where -10 <= it <= 10

pub type Notch = Int where 0 <= it <= 20

// A slider's value, at one of 21 notches. Generated tests try the first notches most.
pub fn between(first: F64, last: F64, notch: Notch) -> F64 {
  first + (last - first) * F64(notch) / 20.0
}
