// Where the stage is, in windows of different sizes.
import test_tabs { BoundingBox, BrowserTab, css, open_blank_tab, wait }

import ./page_helpers { choose_dare, open_studio, remark, stage, staging_of }
import ./plane { point }

with test_tabs

// What she and her hoops can cover. That's from her raised hand, 1.97 m up, to the near side of
// Gold on the floor, 27 cm below her feet, and as far as Gold can lie to each side.
fn figure(tab: BrowserTab) -> BoundingBox {
  staging = staging_of(tab)
  corner = point(staging.box.x, staging.box.y) + staging.pixel(point(-1.0, -1.97))
  BoundingBox { x: corner.x, y: corner.y, width: 2.0 * staging.scale, height: 2.24 * staging.scale }
}

// The top of her bun is 1.8 m up.
fn top_of_head(tab: BrowserTab) -> F64 {
  her = figure(tab)
  her.y + her.height * (1.97 - 1.8) / 2.24
}

fn is_inside(box: BoundingBox, width: Int, height: Int) -> Bool {
  box.x >= 0.0
    and box.y >= 0.0
    and box.x + box.width <= F64(width)
    and box.y + box.height <= F64(height)
}

test "on a phone, she, the floor and her longest remark all show, and nothing covers her" {
  set_time_limit(120s)
  tab = open_studio()
  tab.type("Width", "0.06")
  tab.click("Smaller each time")
  wait(4s)
  tab.type("Coat", "0.05")
  wait(15s)
  expect remark(tab).starts_with("Before I changed")

  for (width, height) in [(844, 390), (667, 375), (932, 430), (740, 300), (568, 320)] {
    tab.resize(width, height)
    tab.scroll_by(css("html"), 0.0, -9999.0)
    her = figure(tab)
    expect is_inside(her, width, height) and her.height > 0.7 * F64(height)
    expect is_inside(tab.bounding_box(css(".remark")), width, height)
    expect not tab.bounding_boxes(css(".remark, .transport button")).any(box => box.overlaps(her))
  }

  // On an upright phone her words are over the stage, where they have to keep above her head.
  for (width, height) in [(320, 568), (360, 640), (360, 740), (375, 667), (390, 800)] {
    tab.resize(width, height)
    words = tab.bounding_box(css(".remark"))
    expect is_inside(words, width, height) and words.y + words.height < top_of_head(tab)
  }
}

// The stage takes every touch, so a strip as wide as a finger has to be left to scroll by.
test "in any window, the stage fits and leaves room to scroll the page by" {
  set_time_limit(120s)
  tab = open_studio()
  for width in [320, 479, 480, 704, 705, 1088, 1089, 1920] {
    for height in [280, 400, 576, 577, 700, 1100] {
      tab.resize(width, height)
      box = tab.bounding_box(css(stage))
      expect 0.5 * F64(min(width, height)) < box.height <= F64(height)
      expect box.width <= F64(width - 44) or box.height <= F64(height - 44)
      expect not tab.overflows_horizontally(css("html"))
    }
  }
}

test "on a desk and on an upright phone, the stage keeps its place" {
  tab = open_studio()
  for (width, height, place) in [(1366, 800, [287, 0, 759, 800]), (390, 800, [0, 103, 390, 530])] {
    tab.resize(width, height)
    box = tab.bounding_box(css(stage))
    expect [box.x, box.y, box.width, box.height].map(it => it.round().to_int_clamped()) == place
  }
}

test "in any window, Dare me is beside Show me, and its list fits" {
  set_time_limit(120s)
  tab = open_studio()
  for (width, height) in [(320, 568), (390, 800), (568, 320), (667, 375), (705, 600), (1280, 720)] {
    tab.resize(width, height)
    (show, dare) = (tab.bounding_box("Show me"), tab.bounding_box("Dare me"))
    expect dare.y == show.y and 0.0 < dare.x - (show.x + show.width) < 10.0
    tab.click("Dare me")
    wait(300ms)
    expect is_inside(tab.bounding_box(css("[role=menu]")), width, height)
    tab.press("escape")
  }
}

test "on an upright touch screen, the buttons take just two rows from the stage" {
  tab = open_blank_tab()
  tab.add_touch_screen()
  tab.visit("/")
  for width in [320, 360, 384, 385, 390, 430] {
    tab.resize(width, 800)
    expect Set.of(tab.bounding_boxes(css(".transport button")).map(box => "{box.y}")).size == 2
  }
}

fn shows_whole(tab: BrowserTab, parts: Str, width: Int, height: Int) -> Bool {
  boxes = tab.bounding_boxes(css(parts))
  not boxes.is_empty() and boxes.all(box => is_inside(box, width, height))
}

// These have the longest title, hint and aim.
test "in a dare, she, her remark and the tally show at once, and nothing covers her" {
  set_time_limit(120s)
  title = each("Down on her hips", "Part them", "By hand")
  tab = open_studio()
  phones = [
    (390, 800), (390, 664), (360, 640), (375, 553), (320, 568), (667, 375), (844, 390), (568, 320),
  ]
  for (width, height) in phones[..] + [(768, 1024), (1280, 720)] {
    tab.resize(width, height)
    tab.scroll_by(css("html"), 0.0, 100.0)
    choose_dare(tab, title)

    // A real click might scroll to its button.
    tab.fire_event("Hint", "click")
    wait(300ms)
    her = figure(tab)
    expect is_inside(her, width, height) and her.height > 0.38 * F64(height)
    expect shows_whole(tab, ".remark, .tally", width, height)

    // On the shortest phones, the other figures are a short scroll below the tally.
    if width > height or height >= 664 { expect shows_whole(tab, ".dare p", width, height) }
    expect not tab.bounding_boxes(css(".remark, .cue, .dare, .transport button"))
      .any(box => box.overlaps(her))
    expect not tab.overflows_horizontally(css("html"))
      and not tab.overflows_horizontally(css(".dare"))
  }
}

// A drag is measured by the stage's size, so another size would make the same moves another dance.
test "a dare doesn't change the size of the stage" {
  set_time_limit(120s)
  tab = open_studio()
  for (width, height) in [
    (320, 568), (390, 664), (390, 800), (667, 375), (768, 1024), (1280, 720),
  ] {
    tab.resize(width, height)
    free = tab.bounding_box(css(stage))
    choose_dare(tab, "By hand")
    dared = tab.bounding_box(css(stage))
    expect (dared.width, dared.height) == (free.width, free.height)
    tab.click("Leave the dare")
  }
}

test "on a phone held sideways, she and the tally stay in view while the sliders are used" {
  tab = open_studio()
  tab.resize(667, 375)
  choose_dare(tab, "Up to her arms")
  for slider in ["Belt", "Width"] {
    tab.scroll_by(css("html"), 0.0, 500.0)
    tab.focus(slider)
    wait(300ms)
    box = tab.bounding_box(slider)
    expect is_inside(box, 667, 375) and not box.overlaps(tab.bounding_box(css(".dare")))
    expect is_inside(figure(tab), 667, 375) and shows_whole(tab, ".remark, .dare", 667, 375)
  }
}

test "in any window, nothing covers the drawings, her notebook or her secret" {
  set_time_limit(120s)
  tab = open_studio()
  for (width, height) in [
    (667, 375), (568, 320), (844, 390), (1280, 500), (390, 800), (1280, 720),
  ] {
    tab.resize(width, height)
    for title in ["From above", "Climbing and sinking", "Her notebook", "Her secret"] {
      heading = css("h2", text: title)
      tab.scroll_by(css("html"), 0.0, tab.bounding_box(heading).y - 100.0)
      tab.point_at(heading, 5.0, 5.0)
      expect tab.texts(css("h2:hover")) == [title]
    }
  }
}
