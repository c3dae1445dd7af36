// Plays each dare on the page, and reads its card.
import test_tabs { BrowserTab, becomes_true, css, wait }

import ../page_helpers { card, choose_dare, draw_circles, open_dare, remark, tally, trends }

with test_tabs

fn best(tab: BrowserTab) -> Text { card(tab, "best b") }

fn heights(tab: BrowserTab) -> List<Int> {
  trends(tab).filter_map(trend => trend.words().list().filter_map(word => word.to_int()).first())
}

fn number(tab: BrowserTab, part: Str) -> F64 {
  card(tab, "{part} b").cut(' ').0.to_float() else panic("the card has no such figure")
}

fn slide(tab: BrowserTab, sliders: [(Str, Str)]) {
  for (slider, value) in sliders { tab.type(slider, value) }
}

// Looks every second. A hoop takes over a quarter of a second to orbit, so no win can slip by.
fn stays_at_zero(tab: BrowserTab, seconds: Int) {
  for _ in 0..seconds {
    wait(1s)
    expect tally(tab) == 0
  }
}

fn is_won_within(tab: BrowserTab, time: Duration) -> Bool {
  becomes_true(time, () => best(tab) != "not won")
}

test "a figure that only rounds to the limit says which side it's on" {
  expect figure_words(:arms, 1.1996) == "< 120.0 cm" and figure_words(:arms, 1.2) == "120.0 cm"
  expect figure_words(:whisper, 0.0484) == "> 4.8 cm" and figure_words(:whisper, 0.0476) == "4.8 cm"
  expect figure_words(:slow, 0.884) == "> 0.88" and figure_words(:slow, 0.886) == "0.89"
}

test "left alone for a minute, a dare stays at 0 and says why" {
  set_time_limit(240s)
  (title, figure, why) = each(
    ("Up to her arms", "Lilac 99.6 cm", "Lilac is too low"),
    ("Down on her hips", "top 106.5 cm", "a hoop is too high"),
    ("Part them", "gap 6.9 cm", "they’re too close"),
    ("The slow five", "quickest 1.30", "a hoop is too quick"),
    ("A whisper", "now 16.0 cm", "she’s moving too much"),
    ("By hand", "now 16.0 cm", "you aren’t dragging"),
  )

  tab = open_dare(title)
  stays_at_zero(tab, 60)
  expect card(tab, "figure") == figure and card(tab, "standing") == "No spell: {why}."
  expect card(tab, "movement") == "Movement 16.0 cm" and best(tab) == "not won"
}

test "up to her arms: she celebrates a first win and a smaller one, and the smallest is kept" {
  set_time_limit(240s)
  tab = open_dare("Up to her arms")
  slide(tab, [("Coat", "1"), ("Tempo", "3")])
  expect is_won_within(tab, 30s)
    and best(tab) == "16.0 cm"
    and card(tab, "aim") == "At 120 cm or higher"
  wait(300ms)
  expect remark(tab) == "Bravo! You’ve won my dare, with 16.0 cm. Can you do it with less?"

  tab.type("Width", "0.11")
  expect becomes_true(20s, () => best(tab) == "11.0 cm")
  wait(300ms)
  expect remark(tab) == "Bravo! Just 11.0 cm, and that’s your best yet."

  tab.type("Width", "0.16")
  expect becomes_true(10s, () => tally(tab) >= 18) and becomes_true(2s, () => tally(tab) < 5)
  wait(300ms)
  expect remark(tab) == "That’s it! Keep going, just like that." and best(tab) == "11.0 cm"
  expect card(tab, "standing") == "In a spell, at 16.0 cm so far."

  tab.reload()
  tab.click("Dare me")
  expect tab.count(css(".dare")) == 0 and tab.texts(css("[data-dare=arms] .score")) == ["11.0 cm"]
}

test "up to her arms: without the coat, Lilac stays at 110 cm" {
  set_time_limit(240s)
  tab = open_dare("Up to her arms")
  tab.type("Tempo", "3")
  stays_at_zero(tab, 30)
  expect trends(tab) == ["level at 110 cm"] and best(tab) == "not won"
}

test "down on her hips: the hoops settle in a low belt" {
  set_time_limit(240s)
  tab = open_dare("Down on her hips")
  slide(tab, [("Coat", "1"), ("Belt", "1"), ("Belt height", "0.84")])
  tab.click("Start over")
  expect is_won_within(tab, 30s)
  expect heights(tab) == [86, 84, 81]
}

test "down on her hips: in slow motion they're level in the belt, and the tally goes on" {
  set_time_limit(240s)
  tab = open_dare("Down on her hips")
  slide(tab, [("Coat", "1"), ("Belt", "1"), ("Belt height", "0.84")])
  tab.click("Start over")
  wait(10s)
  expect 4 <= tally(tab) <= 6
  tab.click("Slow motion")
  wait(20s)
  expect 11 <= tally(tab) <= 13
  expect trends(tab) == ["level at 86 cm", "level at 84 cm", "level at 81 cm"]
  tab.type("Belt height", "1")
  wait(20s)
  expect tally(tab) == 0 and card(tab, "standing") == "No spell: a hoop is too high."
}

test "part them: Gold climbs the coat, and Lilac sinks into the belt" {
  set_time_limit(240s)
  tab = open_dare("Part them")
  slide(tab, [("Tempo", "1.8"), ("Coat", "1"), ("Belt", "1"), ("Belt height", "0.8")])
  tab.click("Start over")
  expect is_won_within(tab, 30s)
  wait(15s)
  expect heights(tab) == [115, 80]
}

fn open_slow_five(tempo: Str) -> BrowserTab {
  tab = open_dare("The slow five")
  slide(tab, [("Coat", "1"), ("Belt", "1")])
  wait(5s)
  tab.type("Tempo", tempo)
  tab
}

test "the slow five: it's won at 0.85 a second" {
  set_time_limit(240s)
  expect is_won_within(open_slow_five("0.85"), 50s)
}

test "the slow five: at 0.9 a second they all stay up, and the tally stays at 0" {
  set_time_limit(240s)
  tab = open_slow_five("0.9")
  stays_at_zero(tab, 50)
  expect heights(tab) == [111, 109, 107, 104, 102]
  expect card(tab, "standing") == "No spell: a hoop is too quick."
}

test "a pause keeps the tally, starting over clears it, and unticking a hoop ends the dare" {
  set_time_limit(240s)
  tab = open_slow_five("0.85")
  expect becomes_true(40s, () => tally(tab) == 10)
  tab.click("Pause")
  wait(30s)
  expect tally(tab) == 10
  tab.click("Play")
  wait(2.4s)
  expect tally(tab) == 12

  tab.click("Start over")
  expect tally(tab) == 0
  wait(500ms)
  expect tally(tab) == 0
  tab.click("Coral hoop")
  tab.click("Dare me")
  expect tab.count(css(".dare")) == 0 and tab.texts(css("[data-dare=slow] .score")) == ["not won"]
}

fn open_whisper(tempo: Str) -> BrowserTab {
  tab = open_dare("A whisper")
  tab.type("Tempo", tempo)
  wait(5s)
  tab
}

test "a whisper: it goes by where her hips have been, and not by the slider" {
  set_time_limit(240s)
  tab = open_whisper("1")
  tab.type("Width", "0.045")
  wait(1s)
  expect tally(tab) == 0 and number(tab, "movement") > 4.8
  expect card(tab, "standing") == "No spell: she’s moving too much."
  wait(29s)
  expect best(tab) != "not won"
  wait(20s)
  expect best(tab) == "4.5 cm"
}

test "a whisper: at the opening tempo, Gold falls" {
  set_time_limit(240s)
  tab = open_whisper("1.3")
  tab.type("Width", "0.045")
  expect becomes_true(50s, () => trends(tab) == ["on the floor"]) and best(tab) == "not won"
  expect card(tab, "standing") == "No spell: Gold is below her knees."
}

test "a whisper: shrinking sets a record for Gold, which wins nothing" {
  set_time_limit(240s)
  tab = open_whisper("1")
  tab.click("Smaller each time")
  expect becomes_true(40s, () => tally(tab) > 0)
  expect becomes_true(30s, () => trends(tab) == ["on the floor"]) and best(tab) == "not won"
  line: List<Text> = ["4.4 cm", "1.00 a second", "Gold", "her dress"]
  expect tab.texts(css(".findings td")) == line and tab.is_visible("smallest yet: 4.4 cm")

  choose_dare(tab, "Up to her arms")
  expect tab.texts(css(".findings td")) == line and not tab.has_text(css("main"), "smallest yet")
}

// Draws circles this many pixels across, 1.5 a second, and returns the highest tally on the way.
fn tally_by_hand(
  tab: BrowserTab,
  pixels: F64,
  loops: Int,
  way: F64 = 1.0,
  depth: F64 = 1.0,
) -> Int {
  var highest = 0
  draw_circles(
    tab,
    loops,
    way: way,
    step_time: 1s / 12,
    radius: pixels / 2.0,
    depth: depth,
    frame_rate: 12,
    meanwhile: () => { highest = max(highest, tally(tab)) },
  )

  highest
}

test "by hand: small circles win it, either way round" {
  set_time_limit(240s)
  tab = open_dare("By hand")
  _ = tally_by_hand(tab, 50.0, 30, way: each(1.0, -1.0))
  expect best(tab) != "not won" and number(tab, "movement").is_near(10.0, 0.5)
}

test "by hand: wide circles keep the hoops up, but the tally stays at 0" {
  set_time_limit(240s)
  tab = open_dare("By hand")
  expect tally_by_hand(tab, 100.0, 30) == 0 and number(tab, "movement").is_near(20.0, 1.0)
  expect card(tab, "standing") == "No spell: she’s moving too much."
  expect remark(tab) == "A good beat. Now smaller, dear."
}

test "by hand: tall ovals keep the hoops level, but the tally stays at 0" {
  set_time_limit(240s)
  tab = open_dare("By hand")
  expect tally_by_hand(tab, 50.0, 15, depth: 2.0) == 0
    and number(tab, "movement").is_near(20.0, 1.0)
  expect trends(tab).map(trend => trend.starts_with("level")) == [true, true, true]
}

test "by hand: letting go ends the spell, though she carries on" {
  set_time_limit(240s)
  tab = open_dare("By hand")
  expect tally_by_hand(tab, 50.0, 15) > 5
    and remark(tab) == "That’s it! Keep going, just like that."
  tab.pointer_up()
  stays_at_zero(tab, 15)
  expect card(tab, "standing") == "No spell: you aren’t dragging." and best(tab) == "not won"
}
