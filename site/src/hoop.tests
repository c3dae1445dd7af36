import ./dance_helpers { Percent }
import ./outline { Outfit, sway_at }
import ./plane { heading }

// A hoop at this height whose inner edge rests on her back.
fn resting(kind: Kind, height: F64, body: Body) -> Hoop {
  var hoop = Hoop { kind, level: (height * micrometers_per_meter).to_int_clamped() }
  hoop.center = body.center_at(height) + point(0.0, hoop.slack(body))
  hoop
}

// A tick in which the hoop keeps its level, and is off the floor.
fn pass_tick(edit hoop: Hoop, body: Body) {
  hoop.fly(body, false)
  hoop.follow_contact(body, false)
}

test "a hoop that isn't touching her just falls, whatever she does" {
  var hoop = Hoop { kind: :gold, level: 1_000_000 }
  pass_tick(edit hoop, Body { hips: point(0.1, 0.0), hips_velocity: point(3.0, 1.0) })
  expect hoop.velocity == origin and hoop.spin == 0.0 and hoop.pressure == 0.0
  expect hoop.climb == -gravity * tick
  expect hoop.orbits.contact is none
}

test "stepping into a hoop pushes it, and stepping away leaves it behind" {
  var pushed = resting(:sky, 1.0, Body {}), left = resting(:sky, 1.0, Body {})
  pass_tick(edit pushed, Body { hips: point(0.0, -0.004) })
  pass_tick(edit left, Body { hips: point(0.0, 0.004) })
  expect pushed.velocity.y < -0.5 and pushed.orbits.contact == 270
  expect left.velocity == origin and left.orbits.contact is none
}

// Where a hoop touches her, if its nearest part is this far from her waist, on this side of her.
fn contact_at(side: Int, gap: F64, is_down: Bool = false) -> Bearing? {
  // Her waist is 11.2 cm in radius, and at 112 cm up it has 97.4% of her hips' movement.
  body = Body { hips: point(0.1, -0.05) }
  center = body.hips * 0.974165 - heading(F64(side).to_radians()) * (0.42 - 0.112 - gap)
  var hoop = Hoop { kind: :sky, level: 1_120_000, center }
  hoop.follow_contact(body, is_down)
  hoop.orbits.contact
}

test "a hoop touches her within 2 mm and no further, on whichever side it's nearest" {
  for side in 0..360 {
    expect contact_at(side, 0.0) == side and contact_at(side, 0.00199) == side
    expect contact_at(side, 0.00201) is none and contact_at(side, 0.0, is_down: true) is none
  }
}

test "a whirling hoop is lifted on top of her hips, and pressed down beneath them" {
  var above = resting(:sky, 0.9, Body {}), below = resting(:sky, 0.6, Body {})
  above.fling(Body {}, 2.0)
  below.fling(Body {}, 2.0)
  above.fly(Body {}, false)
  below.fly(Body {}, false)
  expect above.climb > 0.0 and below.climb < -gravity * tick
}

// What a tick adds to the speed of a hoop that's heading 1 mm into her back, outward and upward.
fn shove_on(body: Body, height: F64, climb: F64) -> (F64, F64) {
  var hoop = resting(:coral, height, body)
  hoop.level -= (climb * tick * micrometers_per_meter).round().to_int_clamped()
  hoop.center.y += 0.001
  hoop.climb = climb
  hoop.fly(body, false)
  (-hoop.velocity.y, hoop.climb - climb + gravity * tick)
}

test "she pushes square to her surface at every height, and just enough to clear the hoop" {
  outfit = each(Outfit {}, Outfit { coat: 1.0 }, Outfit { coat: 1.0, belt: 1.0, belt_height: 0.8 })
  body = Body { outfit, hips: point(0.0, each(0.0, 0.16, -0.16)) }
  var steepest = 0.0
  for cm in 1..=127 {
    (low, high) = (F64(cm) / 100.0 + 0.0004, F64(cm) / 100.0 + 0.0006)
    widening = outfit.radius_at(high) - outfit.radius_at(low)
    lean = (body.hips.y * (sway_at(high) - sway_at(low)) - widening) / (high - low)
    steepest = min(steepest, lean)

    (outward, upward) = shove_on(body, F64(cm) / 100.0, 0.0)
    expect (upward / outward).is_near(lean, 0.002)
    expect ((outward + lean * upward) * tick).is_near(0.001, 1e-5)
  }

  // The coat's hem is nearly a shelf.
  expect outfit.coat == 0.0 or steepest < -4.0
}

test "friction holds back a hoop that slides up or down her, by at most 0.8 of the push" {
  // On the coat, her surface leans in by 18 cm in a meter.
  (climb, friction) = each((0.09, -0.2), (-0.18, 0.4), (1.2, -0.8), (-1.2, 0.8))
  (outward, upward) = shove_on(Body { outfit: Outfit { coat: 1.0 } }, 1.0, climb)
  expect (upward / outward).is_near(0.18 + friction, 1e-6)
}

test "a hoop that's flung without spin is soon rolling" {
  var hoop = resting(:gold, 1.12, Body {})
  hoop.fling(Body {}, 2.0)
  hoop.spin = 0.0
  for _ in 0..120 { hoop.fly(Body {}, false) }
  expect hoop.spin > 3.0
  expect (hoop.spin * 0.52).is_near(hoop.velocity.length(), 0.02)
}

test "a hoop that's left inside her is pushed clear, and one that's clear isn't drawn in" {
  var inside = resting(:sky, 1.0, Body {}), clear = resting(:sky, 1.0, Body {})
  start = inside.center
  inside.move_clear(Body { hips: point(0.0, -0.01) })
  clear.move_clear(Body { hips: point(0.0, 0.01) })
  expect (inside.center - start - point(0.0, -0.01)).length() < 1e-9
  expect clear.center == start
}

type Centimeters = Int where -16 <= it <= 16
type Height = Int where 0 <= it <= 130

test "however they meet, she only ever sends a hoop's touching side away from her" (
  kind: Kind,
  cm: Height,
  coat: Percent,
  hips: (Centimeters, Centimeters),
  speed: (Centimeters, Centimeters),
) {
  outfit = Outfit { coat: F64(coat) / 100.0 }
  var hoop = resting(kind, F64(cm) / 100.0, Body { outfit })
  hoop.velocity = point(F64(speed.0), F64(speed.1)) / 4.0
  unshoved = hoop.velocity * (1.0 - tick * air_drag * hoop.velocity.length())
  body = Body { outfit, hips: point(F64(hips.0), F64(hips.1)) / 100.0 }
  toward_contact = -(hoop.offset(body) + unshoved * tick)

  hoop.fly(body, false)
  expect (hoop.velocity - unshoved).dot(toward_contact) >= 0.0
}
