// The whole page: its opening dance, the sliders and buttons, and a run of "Smaller each time".
import test_tabs { css, open_blank_tab, wait }

import ./page_helpers { open_settled, open_studio, orbits, readings, remark, trends, worn }

with test_tabs

test "the hoops make one orbit for each of her loops, and settle by size" {
  tab = open_studio()
  expect readings(tab) == ["16.0 cm", "1.30 a second", "none", "none", "109 cm"]

  // She lets go a quarter of the way into the first of 13.78 loops.
  wait(10.6s)
  expect orbits(tab) == [13, 13, 13]

  // Each settles where her slope times its outward pull equals gravity. For Gold, the pull is
  // (2π × 1.3)² × (0.52 - 0.12 + 0.08) = 32, so the slope is 0.17, which she has at 106 cm.
  expect trends(tab) == ["level at 106 cm", "level at 104 cm", "level at 100 cm"]
}

test "the coat sinks the hoops, and a quick tempo then sends them up it" {
  tab = open_studio()
  tab.click("Gold hoop")
  tab.type("Coat", "1")
  wait(2s)
  expect trends(tab).all(trend => trend.starts_with("sinking"))
  wait(15s)
  expect trends(tab) == ["on the floor", "on the floor"]
  expect remark(tab) == "Down they all come. Shall we go again?"

  tab.type("Tempo", "2.6")
  expect readings(tab) == ["16.0 cm", "2.60 a second", "100% bulk", "none", "109 cm"]
  wait(2s)
  expect trends(tab).all(trend => trend.starts_with("climbing"))
}

test "the belt can be moved once she's wearing it, and the hoops follow it down" {
  tab = open_studio()
  expect tab.is_disabled("Belt height")
  tab.click("Sky hoop")
  tab.click("Lilac hoop")
  tab.type("Belt", "1")
  tab.type("Belt height", "1")
  wait(5s)
  expect readings(tab)[3..] == ["100% tight", "100 cm"]
  expect trends(tab) == ["level at 100 cm"]
}

test "pausing stops the count, slow motion quarters it, and starting over clears it" {
  tab = open_studio()
  wait(3s)
  tab.click("Pause")
  wait(3s)
  expect orbits(tab)[0] == 3
  tab.click("Slow motion")
  tab.click("Play")
  wait(6s)
  expect orbits(tab)[0] == 5
  tab.click("Start over")
  wait(300ms)
  expect orbits(tab)[0] == 0 and trends(tab)[0] == "in her hands"
}

test "she waits for a visitor who has asked for less motion" {
  tab = open_blank_tab()
  tab.set_reduced_motion(true)
  tab.visit("/")
  wait(2s)
  expect trends(tab)[0] == "in her hands" and tab.is_visible("Play")
}

test "each repeat is a twentieth smaller, and she can be held at any size" {
  tab = open_studio()
  tab.type("Tempo", "2")
  wait(3s)
  tab.click("Smaller each time")

  // Ten repeats leave 16 cm × 0.95¹⁰.
  wait(5.25s)
  expect readings(tab)[0] == "9.6 cm"
  tab.click("Hold this size")
  wait(3s)
  expect readings(tab)[0] == "9.6 cm" and tab.is_visible("Smaller each time")
}

// README.md gives this run as the first thing to try.
test "she talks the player through a run, from the press to her record" {
  set_time_limit(120s)
  tab = open_settled()
  tab.click("Smaller each time")
  var since_press = 0s
  for (time, words) in [
    (5s, "The same again, only a little smaller."),
    (12s, "Smaller still. It’s all in the timing."),
    (20s, "Hush. I’m hardly moving."),
    (27s, "Ah. There they go."),
    (
      35s,
      "I kept up with a loop just 5.4 cm across, with the hoops already going. Can you find me a smaller one?",
    ),
  ] {
    wait(time - since_press)
    since_press = time
    expect remark(tab) == words
  }
}

test "she shrinks her loop until the hoops are down, and gives the smallest that she could hold" {
  set_time_limit(120s)
  tab = open_settled()
  tab.click("Smaller each time")

  // Only the record looks ahead. She never waits, and these are the orbits that were danced.
  wait(29s)
  expect trends(tab) == ["sinking, 83 cm", "sinking, 81 cm", "sinking, 43 cm"]
  wait(3s)
  expect trends(tab) == List.filled(3, "on the floor")
  expect orbits(tab) == [39, 45, 43]

  // That's 16 cm × 0.95²¹.
  expect remark(tab)
    == "I kept up with a loop just 5.4 cm across, with the hoops already going. Can you find me a smaller one?"
  expect tab.texts(css(".findings td"))
    == ["5.4 cm", "1.30 a second", "Gold, Sky, Lilac", "her dress"]
  expect tab.is_visible("smallest yet: 5.4 cm") and readings(tab)[0] == "16.0 cm"
}

test "a lesson sets every control, and she stops explaining it once one is changed" {
  tab = open_studio()
  tab.click("Pause")
  tab.click("Show me")
  tab.click("A ride for the little one")
  wait(3s)
  expect readings(tab) == ["14.0 cm", "1.70 a second", "100% bulk", "none", "109 cm"]
  expect worn(tab) == ["Lilac", "Gold"] and orbits(tab) != [0, 0]
  expect remark(tab) == "Alone, Lilac would slide off this coat. Gold carries her."
  tab.click("Sky hoop")
  wait(300ms)
  expect worn(tab) == ["Lilac", "Sky", "Gold"] and not remark(tab).contains("Lilac")
}

test "sound is off until it's asked for, and a dance plays out with it on" {
  tab = open_studio()
  expect tab.attribute("Sound", "aria-pressed") == "false"
  tab.click("Sound")
  wait(2s)
  tab.type("Width", "0.01")
  wait(15s)
  expect tab.attribute("Sound", "aria-pressed") == "true"
  expect remark(tab) == "Down they all come. Shall we go again?"
}

test "the page fits a phone" {
  tab = open_studio()
  tab.resize(360, 740)
  tab.click("Smaller each time")
  wait(9s)
  expect tab.count(css(".findings td")) > 0 and not tab.overflows_horizontally(css("html"))
}

test "nothing that's clicked at random breaks the page" {
  set_time_limit(120s)
  open_studio().run_random_steps(30)
}
