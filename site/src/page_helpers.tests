// What the tests share to open the page, work its controls and read it.
import math { tau }
import test_tabs { BoundingBox, BrowserTab, TestColor, css, open_blank_tab, open_tab, wait }

import ./plane { Point, point }

pub const stage = ".stage canvas"

// A low frame rate makes a long dance quick to test, and doesn't change the physics.
pub fn open_studio() -> BrowserTab {
  tab = open_tab("/")
  tab.resize(1280, 720)
  tab.set_frame_rate(10)
  tab
}

// The opening dance after five seconds, by when the hoops have found their heights.
pub fn open_settled() -> BrowserTab {
  tab = open_studio()
  wait(5s)
  tab
}

pub fn dance_at(tab: BrowserTab, tempo: Str, time: Duration) {
  tab.type("Tempo", tempo)
  wait(time)
}

// Lilac is on the floor with 10 orbits, and Gold and Sky are circling at her opening tempo.
pub fn open_with_lilac_down() -> BrowserTab {
  tab = open_settled()
  dance_at(tab, "1", 10s)
  dance_at(tab, "1.3", 10s)
  tab
}

pub fn open_phone(width: Int, height: Int) -> BrowserTab {
  tab = open_blank_tab()
  tab.add_touch_screen()
  tab.visit("/")
  tab.resize(width, height)
  tab.set_frame_rate(10)
  tab
}

pub fn remark(tab: BrowserTab) -> Text { tab.texts(css(".remark")).join("") }

pub fn readings(tab: BrowserTab) -> List<Text> { tab.texts(css(".reading")) }
pub fn trends(tab: BrowserTab) -> List<Text> { tab.texts(css(".trend")) }

// The count in each of her hoops' rows. This checks its wording too.
pub fn orbits(tab: BrowserTab) -> List<Int> {
  tab.texts(css(".orbits")).map(words => {
    count = words.cut(' ').0.to_int() else panic("it's not a count")
    expect words == if count == 1 { "1 orbit" } else { "{count} orbits" }
    count
  })
}

// The names of the hoops that she has on, from the top.
pub fn worn(tab: BrowserTab) -> List<Text> { tab.texts(css(".hoop:has(:checked) b")) }

// Where the stage is, and how many pixels it has to a meter. This is worked out apart from the
// code that draws it, so that one slip can't change both.
pub data Staging { box: BoundingBox, scale: F64 }

pub fn staging_of(tab: BrowserTab) -> Staging {
  box = tab.bounding_box(css(stage))
  Staging { box, scale: min(box.width / 2.0, box.height / 2.7) }
}

// The pixel of the stage that's so many meters to the right of her feet, and below them.
pub fn Staging.pixel(self, meters: Point) -> Point {
  point(@box.width / 2.0, @box.height / 2.0 + 0.88 * @scale) + meters * @scale
}

pub fn stage_color(tab: BrowserTab, pixel: Point) -> TestColor {
  tab.color_at(css(stage), pixel.x, pixel.y)
}

// Presses on the stage, and moves this many pixels to the right. It leaves the button down.
pub fn nudge(tab: BrowserTab, pixels: F64) {
  tab.point_at(css(stage), 200.0, 400.0)
  tab.pointer_down()
  tab.point_at(css(stage), 200.0 + pixels, 400.0)
}

// Presses on the stage, draws circles, and leaves the button down. Each has just 8 steps, since a
// move is slow to test, and at 80 ms that makes 1.56 loops a second. `depth` stretches them into
// ovals, and `meanwhile` is called twice in each.
pub fn draw_circles(
  tab: BrowserTab,
  loops: Int,
  way: F64 = 1.0,
  step_time: Duration = 80ms,
  radius: F64 = 50.0,
  depth: F64 = 1.0,
  frame_rate: Int = 25,
  meanwhile: fn() = do_nothing,
) {
  tab.set_frame_rate(frame_rate)
  tab.point_at(css(stage), 200.0 + radius, 400.0)
  tab.pointer_down()
  for step in 1..=loops * 8 {
    angle = way * tau * F64(step) / 8.0
    tab.point_at(css(stage), 200.0 + radius * angle.cos(), 400.0 + depth * radius * angle.sin())
    wait(step_time)
    if step % 4 == 0 { meanwhile() }
  }

  tab.set_frame_rate(10)
}

pub fn do_nothing() {}

pub fn choose_dare(tab: BrowserTab, title: Str) {
  tab.click("Dare me")
  tab.click(css("[data-dare] b", text: title))
}

// Each of the dares' cases starts in this way.
pub fn open_dare(title: Str) -> BrowserTab {
  tab = open_studio()
  choose_dare(tab, title)
  wait(5s)
  tab
}

// What the dare's card shows in one of its parts, or in that part's figure, as in "best b".
pub fn card(tab: BrowserTab, part: Str) -> Text { tab.texts(css(".dare .{part}")).join("") }

pub fn tally(tab: BrowserTab) -> Int { card(tab, "tally b").to_int() else panic("no dare is on") }
