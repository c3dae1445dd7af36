// The list of hoops: choosing and moving them, what each row says, its Pick up button, and how a
// row fits its window.
import test_tabs { BoundingBox, BrowserTab, css, wait }

import ../page_helpers {
  card, choose_dare, dance_at, draw_circles, open_phone, open_settled, open_studio,
  open_with_lilac_down, orbits, remark, tally, trends, worn,
}

with test_tabs

// Choosing and moving hoops.

test "choosing a hoop starts a new dance, and the last one can't be taken away" {
  tab = open_studio()
  wait(3s)
  tab.click("Coral hoop")
  expect orbits(tab) == List.filled(4, 0)
  for name in ["Gold", "Sky", "Lilac"] { tab.click("{name} hoop") }
  expect tab.is_disabled("Coral hoop") and tab.is_checked("Coral hoop")
  expect tab.count(css("[data-hoop=coral] .orbits")) == 1 and orbits(tab).size == 1
}

test "moving one of her hoops starts a new dance in that order, and moving a spare one doesn't" {
  set_time_limit(120s)
  tab = open_studio()
  wait(3s)
  tab.focus("Move Coral")
  for key in ["space", "up", "space"] { tab.press(key) }
  expect tab.texts(css(".hoop b"))[..2] == ["Coral", "Gold"] and orbits(tab)[0] != 0

  tab.focus("Move Gold")
  for key in ["space", "down", "space"] { tab.press(key) }
  expect worn(tab) == ["Sky", "Gold", "Lilac"]
  tab.click("Pause")
  expect orbits(tab)[0] == 0
}

// What each row says.

test "each hoop's row has its own count, which stops when it falls" {
  set_time_limit(120s)
  tab = open_studio()
  tab.click("Sky hoop")
  tab.type("Coat", "1")
  tab.type("Tempo", "1.7")
  tab.click("Start over")

  // She lets go partway into the first of 34 loops. Lilac keeps up until it slides off the coat.
  wait(20s)
  expect tab.texts(css("[data-hoop=gold] .orbits")) == ["33 orbits"]
  fallen = orbits(tab)[1]
  expect trends(tab)[1] == "on the floor" and 0 < fallen < 33
  wait(10s)
  expect orbits(tab) == [50, fallen]
}

fn level_at(heights: [Int]) -> List<Text> { heights.map(cm => "level at {cm} cm") }

test "hoops that a quick tempo presses together are level, and stay so" {
  set_time_limit(120s)
  tab = open_settled()
  tab.type("Tempo", "2")
  wait(10s)
  expect trends(tab) == level_at([111, 108, 106])
  wait(50s)
  expect trends(tab) == level_at([111, 108, 106])
}

test "hoops that a tight belt presses together are level" {
  tab = open_settled()
  tab.type("Belt", "1")
  wait(10s)
  expect trends(tab) == level_at([110, 107, 105])
}

test "hoops climb the coat together, and are level once her arms stop them" {
  set_time_limit(120s)
  tab = open_settled()
  tab.type("Tempo", "3")
  wait(20s)
  expect trends(tab) == level_at([112, 110, 107])
  tab.type("Coat", "1")
  wait(2s)
  expect trends(tab).map(trend => trend.starts_with("climbing")) == [true, true, true]
  wait(28s)
  expect trends(tab) == level_at([127, 125, 122])
}

test "a hoop that's carried up is climbing too" {
  set_time_limit(120s)
  tab = open_settled()
  tab.click("Show me")
  tab.click("A ride for the little one")
  wait(20s)
  tab.type("Tempo", "3")
  wait(5s)
  expect trends(tab) == ["climbing, 122 cm", "climbing, 119 cm"]
  wait(10s)
  expect trends(tab) == level_at([127, 125])
}

test "a hoop that her belt lifts is climbing, and then level" {
  set_time_limit(120s)
  tab = open_settled()
  tab.type("Coat", "1")
  tab.type("Belt", "1")
  wait(10s)
  expect trends(tab)[0] == "level at 111 cm"
  tab.type("Belt height", "1.13")
  wait(500ms)
  expect trends(tab)[0] == "climbing, 114 cm"
  wait(5s)
  expect trends(tab) == level_at([114, 112, 109])
}

test "hoops that bob with her sway are level at every look" {
  set_time_limit(120s)
  tab = open_settled()
  tab.click("Show me")
  tab.click("Only side to side")
  wait(15s)
  for _ in 0..50 {
    expect trends(tab) == level_at([106, 102])
    wait(100ms)
  }
}

// The Pick up button.

const settled: List<Text> = ["level at 106 cm", "level at 104 cm", "level at 100 cm"]

// The names of the hoops whose rows have the button.
fn offered(tab: BrowserTab) -> List<Text> { tab.texts(css(".hoop:has(button) b")) }

test "Lilac is picked up with its count, and Gold and Sky go on counting" {
  set_time_limit(120s)
  tab = open_settled()
  expect offered(tab).is_empty()
  dance_at(tab, "1", 10s)
  expect trends(tab)[2] == "on the floor" and offered(tab) == ["Lilac"]
  expect tab.texts(css(".hoop button")) == ["Pick up"]
  dance_at(tab, "1.3", 10s)
  expect trends(tab)[..2] == settled[..2] and orbits(tab) == [29, 29, 10]

  tab.click("Pick up Lilac")
  expect offered(tab).is_empty() and trends(tab)[2] == "in her hands" and orbits(tab)[2] == 10
  wait(1.3s)
  expect trends(tab) == [settled[0], settled[1], "in her hands"] and orbits(tab)[2] == 10
  wait(400ms)
  expect trends(tab) == settled

  // Gold and Sky have 19.5 more loops, and Lilac 17.55.
  wait(13.3s)
  expect trends(tab) == settled and orbits(tab) == [48, 48, 27]
}

test "a hoop that's picked up may fall again, and then its button is back" {
  set_time_limit(120s)
  tab = open_settled()
  tab.type("Coat", "1")
  dance_at(tab, "1.7", 20s)
  at_rest: List<Text> = ["level at 112 cm", "level at 106 cm", "on the floor"]
  expect trends(tab) == at_rest and orbits(tab)[2] == 23
  tab.click("Pick up Lilac")
  wait(3s)
  expect trends(tab)[2].starts_with("sinking")
  wait(27s)
  expect trends(tab) == at_rest and orbits(tab)[2] > 23 and offered(tab) == ["Lilac"]
}

// The page doesn't say which way a hoop goes, but one that went against her circle couldn't keep
// up. pick_up.tests reads the direction itself.
test "a hoop is sent off the way that the player set the others going" {
  set_time_limit(120s)
  way = each(1.0, -1.0)
  tab = open_settled()
  draw_circles(tab, 12, way: way, step_time: 1s / 12, radius: 40.0)
  tab.pointer_up()
  dance_at(tab, "1", 15s)
  dance_at(tab, "1.3", 10s)
  count = orbits(tab)[2]
  tab.click("Pick up Lilac")
  wait(15s)

  // This loop is 15.3 cm across and not 16, so they ride a few millimeters lower.
  expect trends(tab) == ["level at 106 cm", "level at 103 cm", "level at 99 cm"]
  expect orbits(tab)[2] == count + 17
}

test "a dare goes on, and can be won with the hoop that was picked up" {
  set_time_limit(120s)
  tab = open_settled()
  choose_dare(tab, "Part them")
  wait(5s)
  tab.type("Coat", "1")
  dance_at(tab, "1.7", 20s)
  expect trends(tab)[1] == "on the floor"
  tab.type("Belt", "1")
  tab.type("Belt height", "0.8")
  wait(5s)
  tab.click("Pick up Lilac")
  for _ in 0..7 {
    wait(200ms)
    expect tally(tab) == 0 and card(tab, "standing") == "No spell: Lilac is in her hands."
  }

  wait(18.6s)
  expect trends(tab) == ["level at 112 cm", "level at 80 cm"] and card(tab, "best b") == "16.0 cm"
}

test "a lesson goes on" {
  set_time_limit(120s)
  tab = open_studio()
  tab.click("Show me")
  tab.click("All five at once")
  wait(5s)
  dance_at(tab, "1", 10s)
  dance_at(tab, "1.2", 5s)
  tab.click("Pick up Lilac")
  wait(4s)
  expect remark(tab) == "One beat for all of them. The widest rides the highest."
}

test "from the keyboard it sets her going, and the focus stays in the row, off its checkbox" {
  set_time_limit(120s)
  key = each("enter", "space")
  tab = open_with_lilac_down()
  tab.click("Pause")
  tab.focus("Lilac hoop")
  tab.press("tab")
  expect tab.is_focused("Pick up Lilac")
  tab.press(key)
  expect tab.is_visible("Pause") and trends(tab)[2] == "in her hands"
  expect tab.is_focused(css("[data-hoop=lilac]"))
  tab.press(key)
  wait(5s)
  expect trends(tab) == settled and orbits(tab)[2] == 14
  expect tab.is_focused(css("[data-hoop=lilac]"))
}

test "Start over gathers a hoop that's in her hands with the rest" {
  set_time_limit(120s)
  tab = open_with_lilac_down()
  tab.click("Pick up Lilac")
  wait(500ms)
  tab.click("Start over")
  wait(200ms)
  expect trends(tab) == List.filled(3, "in her hands") and orbits(tab) == [0, 0, 0]
  wait(9.8s)
  expect trends(tab) == settled
}

test "in slow motion, it takes her six seconds to pick a hoop up" {
  set_time_limit(120s)
  tab = open_with_lilac_down()
  tab.click("Slow motion")
  tab.click("Pick up Lilac")
  wait(5.5s)
  expect trends(tab)[2] == "in her hands"
  wait(1s)
  expect trends(tab)[2] == settled[2] and orbits(tab)[2] == 10
}

test "there's no button while she shrinks her loop, or once they're all down" {
  set_time_limit(120s)
  tab = open_settled()
  tab.click("Smaller each time")
  wait(29s)
  var has_lilac_landed_first = false
  for _ in 0..40 {
    wait(100ms)
    expect offered(tab).is_empty()
    if trends(tab).map(trend => trend == "on the floor") == [false, false, true] {
      has_lilac_landed_first = true
    }
  }

  expect has_lilac_landed_first and trends(tab) == List.filled(3, "on the floor")
}

test "each hoop in the pile has a button, and the lower brings the upper with it" {
  set_time_limit(120s)
  tab = open_settled()
  dance_at(tab, "0.9", 10s)
  dance_at(tab, "1.3", 5s)
  expect offered(tab) == ["Sky", "Lilac"]
  tab.click("Pick up Lilac")
  expect offered(tab).is_empty() and trends(tab)[1..] == ["in her hands", "in her hands"]
  wait(10s)
  expect trends(tab) == settled
}

test "a double click doesn't untick the hoop whose label the button covered" {
  set_time_limit(120s)
  tab = open_with_lilac_down()
  (row, button) = (tab.bounding_box(css("[data-hoop=lilac]")), tab.bounding_box("Pick up Lilac"))
  expect button.overlaps(tab.bounding_box(css("[data-hoop=lilac] label")))
  tab.point_at(css("[data-hoop=lilac]"), button.x - row.x + 2.0, row.height / 2.0)
  for _ in 0..2 {
    tab.pointer_down()
    tab.pointer_up()
    wait(200ms)
  }

  expect tab.is_checked("Lilac hoop") and trends(tab)[2] == "in her hands"
}

// Clicks this far from the left of Lilac's row, and this far down it.
fn click_in_row(tab: BrowserTab, x: F64, y: F64) {
  tab.point_at(css("[data-hoop=lilac]"), x, y)
  tab.pointer_down()
  tab.pointer_up()
}

test "a near miss of Pick up does nothing, and the ring still unticks the hoop" {
  set_time_limit(120s)
  tab = open_settled()
  dance_at(tab, "1", 10s)
  row = tab.bounding_box(css("[data-hoop=lilac]"))
  (button, name) = (tab.bounding_box("Pick up Lilac"), tab.bounding_box(css("[data-hoop=lilac] b")))
  click_in_row(tab, button.x - row.x - 3.0, row.height / 2.0)
  click_in_row(tab, name.x - row.x + name.width / 2.0, name.y - row.y + name.height / 2.0)
  wait(1s)
  expect tab.is_checked("Lilac hoop") and trends(tab)[2] == "on the floor"
  expect orbits(tab)[..2] == [17, 17]

  if each(true, false) {
    tab.click("Lilac hoop")
    expect not tab.is_checked("Lilac hoop")
  } else {
    tab.click(css("[data-hoop=sky] b"))
    expect not tab.is_checked("Sky hoop")
  }
}

// She's paused, so that anything at all that a click changes will show.
test "in a row with the button, a click anywhere but on that or the ring does nothing" {
  set_time_limit(120s)
  (width, height) = each((1280, 720), (390, 800), (667, 375))
  tab = open_settled()
  dance_at(tab, "1", 10s)
  tab.click("Pause")
  tab.resize(width, height)
  tab.hover("Pick up Lilac")
  wait(300ms)
  (before, row) = (tab.screen(), tab.bounding_box(css("[data-hoop=lilac]")))
  controls = tab.bounding_boxes(css("[data-hoop=lilac] :is(input, button)"))
  for step in 1..40 {
    (x, y) = (row.width * F64(step) / 40.0, row.height * [0.1, 0.5, 0.9][step % 3])
    spot = BoundingBox { x: row.x + x - 1.0, y: row.y + y - 1.0, width: 2.0, height: 2.0 }
    if controls.any(box => box.overlaps(spot)) { continue }
    click_in_row(tab, x, y)
    expect tab.screen() == before
  }
}

// How a row fits its window.

// Where the rows' parts are, from the top of the list, which a click may scroll.
fn places(tab: BrowserTab) -> List<(F64, F64, F64)> {
  top = tab.bounding_box(css(".rack")).y
  tab.bounding_boxes(css(".rack > li, .hoop b, .hoop input"))
    .map(box => { (box.x, box.y - top, box.height) })
}

test "on a phone, the button fits its row, and nothing moves as it comes or goes" {
  set_time_limit(120s)
  (width, height) = each((320, 568), (390, 800), (568, 320))
  tab = open_phone(width, height)
  wait(3s)
  before = places(tab)
  dance_at(tab, "1", 10s)
  expect places(tab) == before and not tab.overflows_horizontally(css("html"))

  (row, button) = (tab.bounding_box(css("[data-hoop=lilac]")), tab.bounding_box("Pick up Lilac"))
  expect button.y == row.y and button.height == row.height and min(button.width, row.height) >= 32.0
  expect not tab.overflows_horizontally("Pick up Lilac")
  expect not tab.bounding_boxes(css(".hoop b, .hoop input, .orbits, .trend"))
    .any(box => box.overlaps(button))

  tab.tap("Pick up Lilac")
  expect trends(tab)[2] == "in her hands" and places(tab) == before
}

test "on a sideways phone, Gold's size doesn't run into its height" {
  set_time_limit(120s)
  tab = open_phone(667, 375)
  wait(5s)
  tab.type("Coat", "1")
  wait(25s)
  expect trends(tab)[0] == "level at 81 cm"
  expect not tab.overflows_horizontally(css("[data-hoop=gold] .trend"))
  expect not tab.is_visible(css("[data-hoop=gold] .name small"))
}

// A row's longest words come as a hoop climbs, and it has least room when it has the button.
test "in any window, a hoop's size is whole and apart from the other words, or is left out" {
  set_time_limit(120s)
  (tempo, time, words) = each(("3", 4s, "climbing, 1"), ("1", 10s, "on the floor"))
  tab = open_settled()
  if tempo == "3" { tab.type("Coat", "1") }
  dance_at(tab, tempo, time)
  tab.click("Pause")
  expect trends(tab).any(trend => trend.starts_with(words))
  expect tab.is_visible("104 cm across")
  phones = [320, 340, 360, 375, 390, 430].map(width => (width, 800))
  for (width, height) in phones + List.filled_by(15, i => (568 + 20 * i, 375)) {
    tab.resize(width, height)
    expect not tab.overflows_horizontally(css(".hoop .name small, .orbits, .trend"))
    others = tab.bounding_boxes(css(".orbits, .trend, .hoop button"))
    for size in tab.bounding_boxes(css(".name small")) {
      expect not others.any(box => box.overlaps(BoundingBox { ..size, width: size.width + 6.0 }))
    }
  }
}
