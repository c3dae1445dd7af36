import math { pi, tau }

import ./dance_helpers { all_five }
import ./outline { Outfit }
import ./plane { heading }

// The hoops after she has flung them, and circled her hips for a while.
fn circled(kinds: Kinds, outfit: Outfit, cm_across: F64, tempo: F64, seconds: Int) -> Stack {
  radius = cm_across / 200.0
  var body = Body { outfit, hips: point(0.0, radius) }
  var stack = Stack(kinds, body)
  for count in 1..=seconds * 240 {
    body.move_hips(heading(pi / 2.0 + tau * tempo * F64(count) * tick) * radius)
    if count == 1 { stack.fling(body, tempo) }
    _ = stack.advance(body)
  }

  stack
}

fn height_of(kind: Kind, outfit: Outfit, tempo: F64) -> F64 {
  circled([kind], outfit, 14.0, tempo, 15).hoops[0].height()
}

test "a steady loop keeps five hoops up, and each makes one orbit for each loop" {
  stack = circled(all_five, Outfit {}, 14.0, 1.5, 15)
  expect stack.hoops.all(hoop => hoop.height() > 0.9 and hoop.orbits.count == 22)
}

test "if she stands still, they end up in a pile on the floor, in their order" {
  stack = circled(all_five, Outfit {}, 0.0, 1.5, 20)
  expect stack.are_all_down()
  expect stack.hoops.map(hoop => hoop.level) == [96_000, 72_000, 48_000, 24_000, 0]
  expect stack.hoops.all(hoop => hoop.velocity.length() < 0.001)
}

test "a quicker loop carries a hoop higher, and a large hoop rides above a small one" {
  expect height_of(:sky, Outfit {}, 2.0) > height_of(:sky, Outfit {}, 1.2) + 0.05
  expect height_of(:gold, Outfit {}, 1.3) > height_of(:lilac, Outfit {}, 1.3) + 0.03
}

test "the coat needs a quick loop, and then a hoop climbs to her arms" {
  expect height_of(:sky, Outfit { coat: 1.0 }, 1.2) == 0.0
  expect height_of(:sky, Outfit { coat: 1.0 }, 3.0) == 1.27
}

test "a belt over the coat holds a hoop at a tempo that would otherwise drop it" {
  expect height_of(:sky, Outfit {}, 0.8) == 0.0
  expect height_of(:sky, Outfit { coat: 1.0, belt: 1.0 }, 0.8) > 1.0
}

test "a large hoop carries up a small one that would have sunk" {
  coat = Outfit { coat: 1.0 }
  expect height_of(:lilac, coat, 1.7) == 0.0
  stack = circled([:lilac, :gold], coat, 14.0, 1.7, 15)
  expect stack.hoops[1].height() > 0.9
  expect stack.hoops[0].level - stack.hoops[1].level < thickness + 100
}

test "she picks fallen hoops up within a second, over the hem of her coat" {
  body = Body { outfit: Outfit { coat: 1.0 } }
  var stack = circled(all_five, body.outfit, 0.0, 1.5, 20)
  expect not stack.is_gathered(body)
  for _ in 0..240 {
    stack.gather(body)
    expect stack.hoops.all(hoop => hoop.offset(body).length() <= hoop.slack(body) + 1e-9)
  }

  expect stack.is_gathered(body)
}
