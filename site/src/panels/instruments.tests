import test_tabs { BrowserTab, TestColor, css, wait }

import ../page_helpers { nudge, open_studio, stage, stage_color, staging_of }
import ../plane { point }

with test_tabs

const gold = TestColor { r: 255, g: 200, b: 69, a: 255 }
const lilac = TestColor { r: 201, g: 162, b: 255, a: 255 }
const outline = TestColor { r: 69, g: 96, b: 104, a: 255 }

// The color in the chart at a height, so many pixels from its right edge.
fn chart_color(tab: BrowserTab, from_right: F64, cm: F64) -> TestColor {
  chart = css(".heights canvas")
  box = tab.bounding_box(chart)
  y = box.height - 8.0 - (box.height - 16.0) * cm / 135.0
  tab.color_at(chart, box.width - from_right, y)
}

test "the chart has each hoop at its height, with its bar below it" {
  tab = open_studio()

  // In a short window, the hoops' dots overlap.
  tab.resize(1280, 1200)
  wait(10s)
  expect chart_color(tab, 106.0, 106.0) == gold and chart_color(tab, 106.0, 100.0) == lilac

  // Its line is thin and may be blended, so this looks for its hue a little way back in time.
  expect [99.8, 100.0, 100.2].any(
    cm => chart_color(tab, 120.0, cm).b > 240 and chart_color(tab, 120.0, cm).r > 190
  )

  // Gold climbs from the top of her hips up to where it is, and nowhere else.
  expect chart_color(tab, 98.0, 90.0) == gold and chart_color(tab, 98.0, 103.0) == gold
  expect chart_color(tab, 98.0, 70.0) != gold and chart_color(tab, 98.0, 110.0) != gold
  expect chart_color(tab, 86.0, 90.0) == lilac and chart_color(tab, 86.0, 103.0) != lilac
}

test "the chart's outline takes on the coat, even while she's paused" {
  tab = open_studio()
  wait(200ms)
  tab.click("Pause")

  // This is 24 cm from her center line, which is outside her dress and inside the coat.
  expect chart_color(tab, 8.0, 65.0) != outline
  tab.type("Coat", "1")
  wait(1s)
  expect chart_color(tab, 8.0, 65.0) == outline
}

test "from above, her hips trace a loop of the width that's shown" {
  tab = open_studio()
  tab.resize(1280, 1200)
  tab.type("Width", "0.3")
  wait(12s)
  view = css(".above canvas")
  box = tab.bounding_box(view)
  radius = 0.15 * min(box.width, box.height) / 0.9

  // Her body and the hoops cover part of the path, but never much of it.
  on_path = [(1.0, 0.0), (-1.0, 0.0), (0.0, 1.0), (0.0, -1.0)].count(((x, y)) => {
    [-1.0, 0.0].any(nudge => {
      color = tab.color_at(
        view,
        box.width / 2.0 + x * radius + nudge,
        box.height / 2.0 + y * radius + nudge,
      )
      color.a > 100 and color.r > 170 and color.g > 130
    })
  })

  expect on_path >= 3
}

test "the stage shows a hoop in front of her at its height" {
  tab = open_studio()
  for name in ["Sky", "Lilac"] { tab.click("{name} hoop") }
  nudge(tab, 6.0)
  wait(8s)

  // She holds it at 109 cm against her back, so its near side is 94 cm in front of her. Seen from
  // a little above, that's 0.27 × 0.94 m lower.
  near_side = staging_of(tab).pixel(point(0.0, -1.102 + 0.27 * 0.94))
  expect [-30.0, 0.0, 30.0].any(x => [0.0, 1.0].any(dy => {
    stage_color(tab, near_side + point(x, dy)) == gold
  }))
}

test "from above, her hips go the way that they're dragged" {
  tab = open_studio()
  tab.resize(1280, 1200)
  nudge(tab, 6.0)
  wait(3s)
  tab.point_at(css(stage), 406.0, 600.0)
  wait(300ms)

  view = css(".above canvas")
  box = tab.bounding_box(view)
  scale = min(box.width, box.height) / 0.9
  her = TestColor { r: 94, g: 32, b: 54, a: 255 }
  corners = [(0.14, 0.14), (0.14, -0.14), (-0.14, 0.14), (-0.14, -0.14)]
  is_her = corners.map(
    ((x, y)) => tab.color_at(view, box.width / 2.0 + x * scale, box.height / 2.0 + y * scale) == her
  )
  expect is_her == [true, false, false, false]
}
