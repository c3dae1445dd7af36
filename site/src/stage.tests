import math { tau }
import test_tabs { BrowserTab, TestColor, css, open_blank_tab, wait }

import ./page_helpers {
  draw_circles, nudge, open_settled, open_studio, orbits, readings, remark, stage, stage_color,
  staging_of,
}

with test_tabs

const invitation = "Drag anywhere in a loop, dear, and my hips will follow."
const waiting = "Round and round, dear, either way. I’ll let go when I feel it."

test "circles either way keep the hoops up, and she carries on when the player lets go" {
  set_time_limit(120s)
  tab = open_studio()
  expect remark(tab) == invitation and tab.count(css(".cue")) == 1
  draw_circles(tab, 5, way: each(1.0, -1.0))
  expect remark(tab) == "That’s it! Let go when you like, and I’ll carry on."
  tab.pointer_up()
  wait(5s)
  expect remark(tab) == "I have your loop now. Shall I try it smaller each time?"
  expect tab.count(css(".cue")) == 0

  // The stage has 720 / 2.7 pixels to a meter, so 100 pixels at a gearing of 0.55 are 20.6 cm. The
  // drag's corners take off 5%, and the give in her hips another 5%.
  figures = readings(tab).map(text => text.cut(' ').0.to_float() else 0.0)
  expect figures[0].is_near(18.6, 0.5) and figures[1].is_near(1.56, 0.05)
}

test "slow motion doesn't slow a drag, but it does once the player lets go" {
  set_time_limit(240s)
  (is_slow, later) = each((true, 15), (false, 24))
  tab = open_settled()
  if is_slow { tab.click("Slow motion") }
  draw_circles(tab, 15, step_time: 1s / 12, frame_rate: 12)
  expect orbits(tab) == [12, 12, 12]
  tab.pointer_up()
  wait(8s)
  expect orbits(tab) == List.filled(3, later)
}

test "a drag with no loop has her wait, and then go back to her own" {
  tab = open_studio()
  nudge(tab, 20.0)
  wait(2s)
  expect remark(tab) == waiting
  tab.pointer_up()
  wait(3s)
  expect remark(tab) == invitation
}

test "a second finger doesn't end a drag, but the browser's taking the touch does" {
  tab = open_blank_tab()
  tab.add_touch_screen()
  tab.visit("/")
  tab.finger_down(css(stage), 200.0, 300.0)
  tab.finger_move(css(stage), 230.0, 300.0)
  tab.finger_down(css(stage), 100.0, 300.0, finger: 2)
  tab.finger_up(finger: 2)
  wait(300ms)
  expect remark(tab) == waiting
  tab.cancel_touch()
  wait(300ms)
  expect remark(tab) == invitation
}

test "a finger that's resting on the stage doesn't keep another from dragging" {
  tab = open_blank_tab()
  tab.add_touch_screen()
  tab.visit("/")
  tab.finger_down(css(stage), 200.0, 300.0)
  tab.finger_down(css(stage), 100.0, 300.0, finger: 2)
  wait(300ms)
  expect remark(tab) == invitation
  tab.finger_move(css(stage), 130.0, 300.0, finger: 2)
  tab.finger_up()
  wait(300ms)
  expect remark(tab) == waiting
}

test "a press that's over doesn't become a drag when the pointer moves on" {
  tab = open_studio()
  nudge(tab, 3.0)
  if each(true, false) {
    tab.pointer_up()
  } else {
    tab.hide()
    tab.show()
  }

  tab.point_at(css(stage), 300.0, 300.0)
  wait(300ms)
  expect remark(tab) == invitation
}

// Hiding the tab takes the focus from its window.
test "a drag ends whenever the window loses focus, and another can then begin" {
  tab = open_studio()
  for _ in 0..2 {
    nudge(tab, 20.0)
    wait(500ms)
    expect remark(tab) == waiting and tab.count(css("canvas.dragging")) == 1
    tab.hide()
    tab.show()
    tab.point_at(css(stage), 300.0, 300.0)
    wait(500ms)
    expect remark(tab) == invitation and tab.count(css("canvas.dragging")) == 0
    tab.pointer_up()
  }
}

test "neither a right click nor losing focus without a drag interrupts her" {
  tab = open_studio()
  wait(3s)
  tab.right_click(css(stage))
  tab.hide()
  tab.show()
  wait(200ms)
  expect orbits(tab) == List.filled(3, 3)
}

test "a click that slips 3 pixels leaves her dancing, and a drag of 20 has her gather the hoops" {
  set_time_limit(120s)
  tab = open_studio()
  wait(20s)
  expect orbits(tab) == List.filled(3, 25)
  nudge(tab, 3.0)
  wait(200ms)
  tab.pointer_up()
  wait(2s)
  expect orbits(tab) == List.filled(3, 28) and remark(tab) == invitation

  nudge(tab, 20.0)
  wait(500ms)
  expect orbits(tab) == List.filled(3, 0) and remark(tab) == waiting
}

test "a click doesn't end her shrinking" {
  set_time_limit(120s)
  tab = open_settled()
  tab.click("Smaller each time")
  wait(10s)
  nudge(tab, 3.0)
  wait(200ms)
  tab.pointer_up()
  expect tab.is_visible("Hold this size")
  wait(22s)
  expect orbits(tab) == [39, 45, 43]
  expect remark(tab)
    == "I kept up with a loop just 5.4 cm across, with the hoops already going. Can you find me a smaller one?"
}

// She's paused, so that anything at all that a press changes will show.
test "a press changes nothing anywhere within 5 pixels, and is a drag from the moment it leaves" {
  set_time_limit(120s)
  tab = open_studio()
  wait(2s)
  for (out_x, out_y) in [(4.0, 4.0), (5.0, -1.0), (0.0, -6.0), (-6.0, 0.0)] {
    tab.click("Pause")
    wait(300ms)
    before = tab.screen()
    nudge(tab, 0.0)
    for (x, y) in [(5.0, 0.0), (-5.0, 0.0), (3.0, 4.0), (-4.0, -3.0), (0.0, 5.0), (0.0, -5.0)] {
      tab.point_at(css(stage), 200.0 + x, 400.0 + y)
    }

    wait(300ms)
    expect tab.screen() == before and tab.count(css("canvas.dragging")) == 0

    tab.point_at(css(stage), 200.0 + out_x, 400.0 + out_y)
    tab.point_at(css(stage), 200.0, 400.0)
    wait(300ms)
    expect remark(tab) == waiting and tab.count(css("canvas.dragging")) == 1
    tab.pointer_up()
    wait(300ms)
  }
}

const hint = "Go from side to side, dear: there and back about 1.5 times a second."

// Moves the pointer 100 pixels round a circle, or else straight up and down, in 12 steps a loop.
fn trace_loop(tab: BrowserTab, steps: Int, from: Int, across: F64, step_time: Duration) {
  for step in from + 1..=from + steps {
    angle = tau * F64(step) / 12.0
    tab.point_at(css(stage), 200.0 + across * (angle.cos() - 1.0), 400.0 + 50.0 * angle.sin())
    wait(step_time)
  }
}

test "after four seconds of slow circles, or of up and down, she gives a hint until there's a loop" {
  set_time_limit(120s)
  across = each(50.0, 0.0)
  tab = open_settled()
  nudge(tab, 0.0)
  trace_loop(tab, 15, 0, across, 200ms)
  expect remark(tab) == waiting
  trace_loop(tab, 10, 15, across, 200ms)
  expect remark(tab) == hint

  tab.set_frame_rate(18)
  trace_loop(tab, 12 * 4, 25, 50.0, 1s / 18)
  expect remark(tab) == "That’s it! Let go when you like, and I’ll carry on."
}

test "she asks for a quicker loop if the player's is too slow for what she's wearing" {
  set_time_limit(120s)
  tab = open_studio()
  tab.type("Coat", "1")
  draw_circles(tab, 3, step_time: 100ms)
  expect remark(tab) == "Quicker, dear. They need speed to climb."
}

test "where two hoops cross in front of her, the higher covers the lower" {
  // With less motion, she stands still and holds the hoops as they start.
  tab = open_blank_tab()
  tab.set_reduced_motion(true)
  tab.visit("/")
  tab.resize(1800, 1400)
  for name in ["Coral", "Sky", "Lilac"] { tab.click("{name} hoop") }
  wait(200ms)

  // Each rests on her back, so the middle of Gold's tube is a circle of radius 53.2 cm, whose
  // center is 40.8 cm in front of her and 112.2 cm up. Coral's is 48.2, 35.3 and 108.2 cm. From a
  // little above, they cross 26 cm to each side, and Coral shows 1.1 cm below Gold in the middle.
  staging = staging_of(tab)
  colors = [(-0.26, 0.0), (0.26, 0.0), (0.0, 0.014)].map(((x, below)) => {
    y = -1.122 + 0.27 * (0.408 + (0.532 * 0.532 - x * x).sqrt()) + 0.002 + below
    stage_color(tab, staging.pixel(point(x, y)))
  })

  gold = TestColor { r: 255, g: 200, b: 69, a: 255 }
  expect colors == [gold, gold, TestColor { r: 255, g: 138, b: 102, a: 255 }]
}
