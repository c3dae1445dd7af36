import json
import test_tabs { BrowserTab, css, wait }

import ../notebook { Entry, Notebook }
import ../page_helpers { open_settled, open_studio, remark, trends }

with test_tabs

fn cells(tab: BrowserTab) -> List<Text> { tab.texts(css(".findings td")) }

test "the notebook lists each run's least loop, smallest first, and outlasts a reload" {
  set_time_limit(120s)
  tab = open_studio()
  expect tab.has_text(css(".findings"), "Nothing yet.")
  tab.type("Tempo", "2")
  tab.type("Belt", "0.5")
  wait(3s)

  // She's stopped during the eleventh repeat, so the last whole one was 16 cm × 0.95⁹.
  tab.click("Smaller each time")
  wait(5.25s)
  tab.click("Hold this size")
  first: List<Text> = ["10.1 cm", "2.00 a second", "Gold, Sky, Lilac", "belt 50% tight at 109 cm"]
  expect cells(tab) == first

  // This run starts where that one was held, so its ninth repeat is 16 cm × 0.95¹⁸.
  tab.click("Gold hoop")
  tab.type("Belt", "0")
  wait(2s)
  tab.click("Smaller each time")
  wait(4.75s)
  tab.reload()
  second: List<Text> = ["6.4 cm", "2.00 a second", "Sky, Lilac", "her dress"]
  expect cells(tab) == second + first

  // A reload gives her the first three hoops again.
  expect tab.is_visible("smallest yet: 10.1 cm")
  tab.click("Gold hoop")
  expect tab.is_visible("smallest yet: 6.4 cm")
  tab.focus("Move Lilac")
  for key in ["space", "up", "up", "space"] { tab.press(key) }
  expect not tab.has_text(css("main"), "smallest yet") and cells(tab) == second + first
}

test "a loop that never held the hoops isn't noted" {
  tab = open_studio()
  tab.type("Tempo", "0.5")
  tab.click("Start over")
  tab.click("Smaller each time")
  wait(10s)
  expect remark(tab) == "Over too soon to count. Start me wider, or quicker."
  expect tab.has_text(css(".findings"), "Nothing yet.")
}

test "from 6 cm the third repeat is a record, and from 5 cm none is" {
  set_time_limit(120s)
  (width, lines, verdict) = each(
    (
      "0.06",
      1,
      "I kept up with a loop just 5.4 cm across, with the hoops already going. Can you find me a smaller one?",
    ),
    ("0.05", 0, "Over too soon to count. Start me wider, or quicker."),
  )

  tab = open_settled()
  tab.type("Width", width)
  wait(5s)
  tab.click("Smaller each time")
  wait(20s)
  expect remark(tab) == verdict and tab.count(css(".findings tbody tr")) == lines
}

test "a change of clothes partway through gets a line of its own, once she has danced in them" {
  set_time_limit(120s)
  tab = open_studio()
  tab.type("Tempo", "2")
  wait(3s)

  // She's belted during the eleventh repeat, so the last whole one in her dress was 16 cm × 0.95⁹.
  tab.click("Smaller each time")
  wait(5.25s)
  tab.type("Belt", "0.5")
  wait(500ms)
  bare: List<Text> = ["10.1 cm", "2.00 a second", "Gold, Sky, Lilac", "her dress"]
  expect cells(tab) == bare

  // The first whole repeat in the belt is 16 cm × 0.95¹¹.
  wait(500ms)
  belted: List<Text> = ["9.1 cm", "2.00 a second", "Gold, Sky, Lilac", "belt 50% tight at 109 cm"]
  expect cells(tab) == belted + bare
}

test "if her last clothes earn no record, she gives the one from before she changed" {
  set_time_limit(120s)
  tab = open_settled()
  tab.click("Smaller each time")
  wait(20s)
  tab.type("Coat", "0.05")
  wait(15s)
  expect cells(tab) == ["5.4 cm", "1.30 a second", "Gold, Sky, Lilac", "her dress"]
  expect remark(tab)
    == "Before I changed, I kept up with a loop just 5.4 cm across, with the hoops already going. Can you find me a smaller one?"
}

test "going back to her dress starts a third line, and she gives that record as her latest" {
  set_time_limit(120s)
  tab = open_settled()
  tab.click("Smaller each time")
  for (time, belt) in [(5s, "0.5"), (3s, "0")] {
    wait(time)
    tab.type("Belt", belt)
  }

  wait(35s)
  expect tab.texts(css(".findings td:first-child")) == ["5.4 cm", "10.1 cm", "12.4 cm"]
  expect tab.texts(css(".findings td:last-child"))
    == ["her dress", "belt 50% tight at 109 cm", "her dress"]
  expect remark(tab).starts_with("I kept up with a loop just 5.4 cm across")
}

// Runs are numbered afresh after a reload, so a line can't be found by its run.
test "the same run before and after a reload has a line each time" {
  set_time_limit(120s)
  tab = open_settled()
  tab.click("Smaller each time")
  wait(40s)
  tab.reload()
  wait(5s)
  tab.click("Smaller each time")
  wait(40s)
  expect tab.texts(css(".findings td:first-child")) == ["5.4 cm", "5.4 cm"]
}

const old_notebook = `{"entries":[{"run":103644820,"width":0.04005505435879279,"tempo":1.3,"hoops":"Gold, Sky, Lilac","outfit":"her dress"}]}`

test "a line from before records had to be held is marked, and isn't the smallest yet" {
  set_time_limit(120s)
  tab = open_studio()
  tab.store(:local, "notebook", old_notebook)
  tab.reload()
  coasted: List<Text> = ["4.0 cm (coasted)", "1.30 a second", "Gold, Sky, Lilac", "her dress"]
  expect cells(tab) == coasted and not tab.has_text(css("main"), "smallest yet")

  wait(5s)
  tab.click("Smaller each time")
  wait(32s)
  for _ in 0..2 {
    expect cells(tab) == coasted + ["5.4 cm", "1.30 a second", "Gold, Sky, Lilac", "her dress"]
    expect tab.is_visible("smallest yet: 5.4 cm")
    tab.reload()
  }
}

fn line(line_key: Int, width: F64, hoops: Str) -> Entry {
  Entry { line_key, width, tempo: 1.3, hoops, outfit: "her dress", is_coasted: false }
}

test "a full notebook keeps the only record for Gold, Sky and Lilac" {
  set_time_limit(120s)
  var entries = List.filled_by(48, i => line(i, 0.04, "Lilac"))
  entries.extend([line(48, 0.054, "Gold, Sky, Lilac"), line(49, 0.05, "Lilac")])
  tab = open_studio()
  tab.store(:local, "notebook", json.encode(Notebook { entries }))
  tab.reload()
  for name in ["Gold", "Sky"] { tab.click("{name} hoop") }
  wait(5s)
  tab.click("Smaller each time")
  wait(1m)
  tab.reload()
  widths = cells(tab).filter(cell => cell.ends_with(" cm"))
  expect widths == ["2.3 cm"] + List<Text>.filled(48, "4.0 cm") + ["5.4 cm"]
  expect tab.is_visible("smallest yet: 5.4 cm")
}

test "she says that a record's hoops were already going, and the notebook how to dance it" {
  set_time_limit(120s)
  advice =
    "Starting may take a wider loop than keeping going. You can start wider, and then narrow it."
  tab = open_settled()
  expect not tab.is_visible(advice)
  tab.click("Smaller each time")
  wait(50s)
  expect remark(tab).contains(" 5.4 cm ") and remark(tab).contains("already going")
  expect tab.is_visible(advice)

  tab.type("Width", "0.055")
  wait(30s)
  expect trends(tab) == List.filled(3, "on the floor")
}
