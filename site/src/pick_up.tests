// Picking up a fallen hoop, while the others go on.
import math { tau }

import ./dance { Dance, Happening }
import ./outline { Outfit }
import ./plane { heading, origin }

fn pass(edit dance: Dance, ticks: Int) {
  var happenings = List<Happening>()
  for _ in 0..ticks { dance.advance(origin, edit happenings) }
}

// The player takes hold, and circles 1.5 times a second. A negative way is counterclockwise.
fn circle(edit dance: Dance, ticks: Int, way: F64) {
  var happenings = List<Happening>()
  step = way * tau * 1.5 / 240.0
  if dance.lead is not :player(_) { dance.take_hold() }
  for count in 0..ticks {
    drag = (heading(step * F64(count + 1)) - heading(step * F64(count))) * 0.08
    dance.advance(drag, edit happenings)
  }
}

fn levels(dance: Dance) -> List<Int> { dance.stack.hoops.map(hoop => hoop.level) }
fn counts(dance: Dance) -> List<Int> { dance.stack.hoops.map(hoop => hoop.orbits.count) }

// These figures are from the program as it was before a hoop could be picked up.
test "if no hoop is picked up, they fall, knock and circle just as they did before" {
  var dance = Dance([:gold, :coral, :sky, :mint, :lilac]), seen = List<(List<Int>, List<Int>)>()
  circle(edit dance, 240 * 6, -1.0)
  dance.let_go()
  for (outfit, tempo) in [
    (Outfit { coat: 1.0, belt: 1.0, belt_height: 0.85 }, 1.5),
    (Outfit {}, 1.0),
    (Outfit { coat: 1.0 }, 2.2),
  ] {
    dance.wear(outfit)
    dance.adjust(0.2, tempo)
    pass(edit dance, 240 * 12)
    seen.push((levels(dance), counts(dance)))
  }

  expect seen == [
    ([1060517, 885693, 861693, 837693, 813693], [25, 25, 25, 25, 25]),
    ([996959, 972933, 940762, 900280, 0], [37, 37, 37, 37, 27]),
    ([1178513, 1154513, 1130513, 1106513, 0], [62, 62, 62, 62, 27]),
  ]
}
