// Starting and leaving a dare, and the scores that are kept.
import test_tabs { BrowserTab, becomes_true, css, wait }

import ../page_helpers {
  card, choose_dare, open_dare, open_studio, orbits, readings, remark, tally, worn,
}

with test_tabs

fn listed(tab: BrowserTab, part: Str) -> List<Text> {
  tab.click("Dare me")
  texts = tab.texts(css("[data-dare] {part}"))
  tab.press("escape")
  texts
}

fn is_on(tab: BrowserTab) -> Bool { tab.count(css(".dare")) == 1 }

test "the list has each dare with its aim, and no score until it's won" {
  tab = open_studio()
  expect listed(tab, "b")
    == ["Up to her arms", "Down on her hips", "Part them", "The slow five", "A whisper", "By hand"]
  expect listed(tab, "small") == [
    "At 120 cm or higher",
    "All at 90 cm or lower",
    "At least 25 cm apart",
    "None circling over 0.88 times a second",
    "Her movement at most 4.8 cm",
    "You’re dragging, and her movement is at most 14 cm",
  ]

  expect listed(tab, ".score") == List.filled(6, "not won") and not is_on(tab)
}

test "a dare starts a new dance with its hoops, her dress and the opening loop" {
  tab = open_studio()
  tab.click("Show me")
  tab.click("A slow waltz in a belt")
  tab.type("Width", "0.3")
  wait(3s)
  tab.click("Pause")
  choose_dare(tab, "Part them")
  expect worn(tab) == ["Gold", "Lilac"] and tab.is_visible("Pause")
  expect orbits(tab) == [0, 0]
  expect readings(tab) == ["16.0 cm", "1.30 a second", "none", "none", "109 cm"]
  expect card(tab, "standing") == "No spell: the hoops aren’t flying."
}

test "choosing or moving one of her hoops ends the dare, as do a lesson and a reload" {
  set_time_limit(120s)
  tab = open_studio()
  choose_dare(tab, "Part them")
  for control in ["Smaller each time", "Slow motion", "Pause", "Start over"] { tab.click(control) }
  tab.focus("Move Coral")
  for key in ["space", "up", "space"] { tab.press(key) }
  expect is_on(tab)

  match each(0..4) {
    0 => tab.click("Sky hoop")
    1 => {
      tab.focus("Move Lilac")
      for key in ["space", "up", "up", "up", "space"] { tab.press(key) }
    }
    2 => {
      tab.click("Show me")
      tab.click("Hardly moving")
    }
    else => tab.reload()
  }

  wait(300ms)
  expect not is_on(tab)
}

test "when the dare is left, the hoops fly on and their counts still rise" {
  tab = open_dare("By hand")
  expect orbits(tab) == List.filled(3, 6)
  tab.click("Leave the dare")
  wait(3s)
  expect orbits(tab) == List.filled(3, 10) and not is_on(tab)
}

test "a dare is chosen, hinted at and left from the keyboard" {
  tab = open_studio()
  tab.focus("Dare me")
  for key in ["enter", "down", "enter"] { tab.press(key) }
  expect tab.texts(css(".dare h2")) == ["Down on her hips"] and tab.is_focused("Dare me")

  // The four other buttons come first.
  for key in ["tab", "tab", "tab", "tab", "tab", "enter"] { tab.press(key) }
  wait(300ms)
  expect remark(tab) == "Put my coat on, and pull my belt tight and low. They’ll settle into it."
  for key in ["tab", "enter"] { tab.press(key) }
  wait(300ms)
  expect not is_on(tab) and tab.is_focused("Dare me") and remark(tab).starts_with("Drag anywhere")
}

test "a hint lasts ten seconds" {
  tab = open_studio()
  choose_dare(tab, "A whisper")
  tab.click("Hint")
  wait(9.5s)
  expect remark(tab) == "A slow hoop loses very little. Slow me down first, then narrow my loop."
  wait(1s)
  expect remark(tab) == "Go on, dear, I dare you. Ask for a hint if you’re stuck."
}

test "a win doesn't undo a smaller score from another tab, even one that it hasn't heard of" {
  set_time_limit(120s)
  tab = open_dare("Up to her arms")
  tab.type("Coat", "1")
  tab.type("Tempo", "3")
  tab.store(:local, "scores", `{"best":[["arms",90],["slow",50]]}`, is_heard: false)
  expect becomes_true(30s, () => tally(tab) > 15)
  wait(3s)
  expect card(tab, "best b") == "9.0 cm" and not remark(tab).contains("Bravo")
  tab.reload()
  expect listed(tab, ".score") == ["9.0 cm", "not won", "not won", "5.0 cm", "not won", "not won"]
}

// Everything but the card, since a dare only watches.
fn dance_shown(tab: BrowserTab) -> List<Text> {
  tab.texts(css(".orbits, .trend, .reading, .findings td"))
}

test "from the same start, the same moves give the same dance with a dare and without, through a win" {
  set_time_limit(180s)
  var dances = List<List<Text>>()
  for is_dared in [true, false] {
    tab = open_studio()
    choose_dare(tab, "Up to her arms")
    if not is_dared { tab.click("Leave the dare") }
    tab.type("Coat", "1")
    tab.type("Tempo", "3")
    tab.click("Start over")
    var seen = List<Text>()
    for second in 0..24 {
      if second == 18 { tab.click("Smaller each time") }
      wait(1s)
      seen.append(dance_shown(tab))
    }

    if is_dared { expect card(tab, "best b") == "16.0 cm" }
    dances.push(seen)
    tab.store(:local, "notebook", none)
    tab.close()
  }

  expect dances[0] == dances[1]
}
