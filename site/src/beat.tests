// Whether she says that the hoops are slipping, and starts over on that account.
import math { tau }
import test_tabs { css, wait }

import ./body { tick }
import ./dance { Dance, Happening }
import ./helpers { open_studio, orbits, remark, stage }
import ./outline { Outfit }
import ./plane { Point, heading, origin }
import ./remarks { remark_on }

const offer: Text = "I have your loop now. Shall I try it smaller each time?"
const lament: Text = "Oh dear. That’s not enough for all of them."

fn step(edit dance: Dance, drag: Point = origin) {
  var happenings = List<Happening>()
  dance.advance(drag, edit happenings)
}

// Returns all that she says meanwhile.
fn pass(edit dance: Dance, seconds: Int) -> Set<Text> {
  var said = Set<Text>()
  for _ in 0..240 * seconds {
    step(edit dance)
    said.add(remark_on(dance, none))
  }

  said
}

fn counts(dance: Dance) -> List<Int> { dance.stack.hoops.map(hoop => hoop.orbits.count) }

// A place on a circle of radius 1, which is drawn 1.5 times a second and is quicker at the top.
fn uneven_circle(seconds: F64) -> Point {
  beat = tau * 1.5 * seconds
  heading(beat + 0.4 * beat.cos())
}

// Drags it with a radius of 75 pixels, as at 1280 × 720, and lets go. Returns all that she says
// from the fourth second on.
fn drag_unevenly(edit dance: Dance, seconds: Int) -> Set<Text> {
  var said = Set<Text>()
  _ = pass(edit dance, 5)
  dance.take_hold()
  for count in 0..240 * seconds {
    stride = uneven_circle(F64(count + 1) * tick) - uneven_circle(F64(count) * tick)
    step(edit dance, drag: stride * (75.0 * 0.55 * 2.7 / 720.0))
    if count >= 240 * 3 { said.add(remark_on(dance, none)) }
  }

  dance.let_go()
  said
}

test "she has no complaint of an uneven circle that keeps every hoop up" {
  var dance = Dance([:gold, :sky, :lilac])
  expect drag_unevenly(edit dance, 12)
    == Set.of(["That’s it! Let go when you like, and I’ll carry on."])
  expect dance.width().is_near(0.294, 0.001) and dance.tempo().is_near(1.5, 0.005)
  _ = pass(edit dance, 5)
  before = counts(dance)
  expect pass(edit dance, 20) == Set.of([offer])
  expect counts(dance) == before.map(count => count + 30)
}

test "shrinking an uneven circle, or joining in with it, keeps the counts at any moment" {
  var dance = Dance([:gold, :sky, :lilac])
  _ = drag_unevenly(edit dance, 8)
  _ = pass(edit dance, 20)
  expect counts(dance).all(count => 38 <= count <= 40)
  for _ in 0..40 {
    var shrunk = copy dance, joined = copy dance
    shrunk.shrink()
    joined.take_hold()
    step(edit joined)
    expect joined.grip == :released
    expect pass(edit shrunk, 5) == Set.of(["The same again, only a little smaller."])
    for i, count in counts(dance) {
      expect counts(shrunk)[i] >= count + 7 and counts(joined)[i] >= count
    }

    for _ in 0..12 { step(edit dance) }
  }
}

test "she says so when a hoop is on the floor, or lies on another without the beat" {
  var dance = Dance([:gold, :sky, :lilac])
  _ = pass(edit dance, 5)
  dance.adjust(0.16, 1.0)
  for _ in 0..240 * 10 {
    step(edit dance)
    if dance.stack.is_down(2) { expect remark_on(dance, none) == lament }
  }

  expect dance.stack.is_down(2)
  dance.adjust(0.16, 3.0)
  _ = pass(edit dance, 10)
  dance.wear(Outfit { coat: 1.0, belt: 1.0 })
  _ = pass(edit dance, 5)
  dance.adjust(0.12, 3.0)
  _ = pass(edit dance, 10)
  dance.pick_up(2)
  _ = pass(edit dance, 10)
  expect pass(edit dance, 50) == Set.of([lament])
  expect dance.stack.hoops[0].height().is_near(1.12, 0.01)
}

// The pointer takes 12 steps to a loop, since each is slow in a test.
test "on the page, she offers to shrink an uneven circle, and keeps its counts" with test_tabs {
  set_time_limit(240s)
  tab = open_studio()
  tab.set_frame_rate(18)
  for frame in 0..=18 * 5 {
    at = uneven_circle(F64(frame) / 18.0) * 75.0
    tab.point_at(css(stage), 200.0 + at.x, 400.0 + at.y)
    if frame == 0 { tab.pointer_down() } else { wait(1s / 18) }
  }

  tab.pointer_up()
  tab.set_frame_rate(10)
  wait(5s)
  for _ in 0..20 {
    expect remark(tab) == offer
    wait(200ms)
  }

  before = orbits(tab)
  tab.click("Smaller each time")
  wait(1s)
  for i, count in orbits(tab) { expect count > before[i] > 10 }
}
