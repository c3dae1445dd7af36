import test_tabs { BrowserTab, TestColor, wait }

import ../dance
import ../dance_helpers { pass, three }
import ../hoop { Kind }
import ../page_helpers { choose_dare, open_studio, stage_color, staging_of }

with test_tabs

const paints: List<(Kind, TestColor)> = [
  (:gold, TestColor { r: 255, g: 200, b: 69, a: 255 }),
  (:sky, TestColor { r: 92, g: 194, b: 255, a: 255 }),
  (:lilac, TestColor { r: 201, g: 162, b: 255, a: 255 }),
]

// The hoop whose paint is at a place on the stage, in meters from her feet. A highlight may pale
// it a little, and the edge of a clip may darken it. Any two paints differ by over 100.
fn hoop_shown(tab: BrowserTab, at: Point) -> Kind? {
  seen = stage_color(tab, staging_of(tab).pixel(at))
  (kind, _) = try paints.first_where(((_, paint)) => {
    [seen.r - paint.r, seen.g - paint.g, seen.b - paint.b].all(paler => -40 <= paler <= 60)
  })

  kind
}

// Where the middle of a hoop's tube is on the stage, this far round it.
fn on_tube(hoop: Hoop, angle: F64) -> Point {
  radius = hoop.kind.radius + 0.012
  depth = hoop.center.y + radius * angle.sin()
  point(hoop.center.x + radius * angle.cos(), 0.27 * depth - hoop.height() - 0.012)
}

// Whether the middle of the hoop's tube comes within this many meters of a place on the stage.
fn passes_near(hoop: Hoop, at: Point, meters: F64) -> Bool {
  for step in 0..1440 {
    if (on_tube(hoop, tau * F64(step) / 1440.0) - at).length() < meters { return true }
  }

  false
}

// Places where one hoop lies over another, leaving out its tape and whatever her legs or a third
// hoop may hide.
fn crossings(hoops: [Hoop], upper: Int, lower: Int) -> List<Point> {
  hoop = hoops[upper]
  List.filled_by(360, degree => F64(degree).to_radians()).filter_map(angle => {
    at = on_tube(hoop, angle)
    is_taped = (angle - hoop.turn + 0.04).floor_mod(tau / 5.0) < 0.21
    is_behind_her = at.x.abs() < 0.16 and at.y < -hoop.height()
    is_covered = hoops[..upper].any(higher => passes_near(higher, at, 0.016))
    if is_taped or is_behind_her or is_covered { return none }
    if passes_near(hoops[lower], at, 0.009) { at } else { none }
  })
}

// The same dance as the page's, to say where its hoops come to rest.
fn fallen_hoops(time_to_settle: Duration) -> List<Hoop> {
  var dance = Dance(three)
  pass(edit dance, time_to_settle)
  dance.shrink()
  pass(edit dance, 33s)
  copy dance.stack.hoops
}

// A later start turns the pile round. Gold lies furthest back in one, and furthest forward in the
// other.
test "wherever fallen hoops cross, off center from one another, the higher covers the lower" {
  set_time_limit(120s)
  time_to_settle = each(5s, 5.3s)
  tab = open_studio()
  wait(time_to_settle)
  tab.click("Smaller each time")
  wait(33s)
  tab.resize(1800, 1400)
  wait(200ms)

  hoops = fallen_hoops(time_to_settle)
  for (upper, lower) in [(0, 1), (0, 2), (1, 2)] {
    places = crossings(hoops, upper, lower)
    expect not places.is_empty()
    for at in places { expect hoop_shown(tab, at) == hoops[upper].kind }
  }
}

// Whether there's a pale dash at this height, well to her left.
fn has_line_at(tab: BrowserTab, height: F64) -> Bool {
  start = staging_of(tab).pixel(point(-0.94, -height))
  [0.0, 5.0, 10.0].any(along => {
    seen = stage_color(tab, start + point(along, 0.0))
    min(seen.r, min(seen.g, seen.b)) > 180
  })
}

test "the first two dares draw their height on the stage, and the line goes with the dare" {
  tab = open_studio()
  for (title, lines) in [
    ("Up to her arms", [true, false]),
    ("Part them", [false, false]),
    ("Down on her hips", [false, true]),
  ] {
    choose_dare(tab, title)
    tab.click("Pause")
    wait(200ms)
    expect [has_line_at(tab, 1.2), has_line_at(tab, 0.9)] == lines and not has_line_at(tab, 0.25)
  }

  tab.click("Leave the dare")
  wait(200ms)
  expect not has_line_at(tab, 0.9)
}
