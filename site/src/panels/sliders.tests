// The sliders on a touch screen, where a swipe to scroll the page often begins on one.
import test_tabs { BrowserTab, css, wait }

import ../page_helpers { open_phone, readings, remark }

with test_tabs

const opening: List<Text> = ["16.0 cm", "1.30 a second", "none", "none", "109 cm"]

// Puts a finger this part of the way along a slider, and returns where that is in the slider.
fn touch(tab: BrowserTab, slider: Str, along: F64) -> (F64, F64) {
  box = tab.bounding_box(slider)
  (x, y) = (along * box.width, box.height / 2.0)
  tab.finger_down(slider, x, y)
  (x, y)
}

// Swipes from three quarters of the way along a slider, and returns how far the page scrolled.
fn swipe(tab: BrowserTab, slider: Str, right: F64, down: F64) -> F64 {
  (x, y) = touch(tab, slider, 0.75)
  top = tab.bounding_box(css("main")).y
  tab.finger_move(slider, x + right, y + down)
  tab.finger_up()
  top - tab.bounding_box(css("main")).y
}

test "a swipe up from a slider scrolls the page, and leaves the slider alone" {
  (slider, drift) = each(("Tempo", 0.0), ("Coat", 0.0), ("Coat", 20.0))
  tab = open_phone(390, 800)
  wait(5s)
  expect swipe(tab, slider, drift, -120.0) > 50.0
  expect readings(tab) == opening
}

test "a tap sets a slider, and so does a slide along it" {
  tab = open_phone(390, 800)
  wait(5s)
  tab.tap("Tempo")
  expect readings(tab)[1] == "2.25 a second"
  expect swipe(tab, "Tempo", -60.0, 0.0) == 0.0
  expect readings(tab)[1] == "2.55 a second"
}

test "a swipe up from Width doesn't end her shrinking" {
  set_time_limit(120s)
  tab = open_phone(844, 390)
  wait(5s)
  tab.tap("Smaller each time")
  wait(5s)
  expect swipe(tab, "Width", 0.0, -100.0) > 50.0
  expect tab.is_visible("Hold this size")
  wait(27s)
  expect remark(tab).contains(" 5.4 cm ")
}

// She's paused, so that anything at all that a swipe changes will show, even a slider's knob.
test "no swipe up or down from any slider changes anything, even for a moment" {
  set_time_limit(120s)
  slider = each("Width", "Tempo", "Coat", "Belt", "Belt height")
  tab = open_phone(390, 800)
  tab.type("Belt", "0.5")
  tab.tap("Pause")
  wait(300ms)
  before = tab.screen()

  // The finger may set off to one side. Then it goes 80 pixels up or down, and fewer sideways.
  for (along, hook, drift) in [
    (0.1, 0.0, 0.0), (0.3, -8.0, -44.0), (0.6, 20.0, 20.0), (0.9, 5.0, -70.0),
  ] {
    for down in [-80.0, 80.0] {
      tab.scroll_by(css("html"), 0.0, tab.bounding_box(slider).y - 400.0)
      (x, y) = touch(tab, slider, along)
      expect tab.screen() == before
      for (right, below) in [(hook, 0.0), (drift, down)] {
        tab.finger_move(slider, x + right, y + below)
        expect tab.screen() == before
      }

      tab.finger_up()
      expect tab.screen() == before
    }
  }
}

test "after a swipe, a finger, the mouse and the keyboard each set the slider at once" {
  tab = open_phone(390, 800)
  _ = swipe(tab, "Tempo", 0.0, -120.0)
  tab.press_in("Tempo", "right")
  expect readings(tab)[1] == "1.35 a second"

  _ = swipe(tab, "Tempo", 0.0, -120.0)
  box = tab.bounding_box("Tempo")
  tab.point_at("Tempo", box.width / 2.0, box.height / 2.0)
  tab.pointer_down()
  expect readings(tab)[1] == "2.25 a second"
  tab.pointer_up()

  _ = swipe(tab, "Tempo", 0.0, -120.0)
  (x, y) = touch(tab, "Tempo", 0.75)
  tab.finger_move("Tempo", x - 60.0, y + 20.0)
  expect readings(tab)[1] == "2.55 a second"
}

test "a short slide sets the slider to where it ends, even if that's where it began" {
  tab = open_phone(390, 800)
  tab.tap("Tempo")
  (x, y) = touch(tab, "Tempo", 0.5)
  tab.finger_move("Tempo", x + 20.0, y)
  is_undone = each(false, true)
  if is_undone { tab.finger_move("Tempo", x, y) }
  tab.finger_up()
  expect readings(tab)[1] == (if is_undone { "2.25 a second" } else { "2.45 a second" })
}
