import ./outline { Outfit }

// A hoop at this height whose inner edge rests on her back.
fn resting(kind: Kind, height: F64, body: Body) -> Hoop {
  var hoop = Hoop { kind, level: (height * micrometers_per_meter).to_int_clamped() }
  hoop.center = body.center_at(height) + point(0.0, hoop.slack(body))
  hoop
}

test "a hoop that isn't touching her just falls, whatever she does" {
  var hoop = Hoop { kind: :gold, level: 1_000_000 }
  hoop.fly(Body { hips: point(0.1, 0.0), hips_velocity: point(3.0, 1.0) }, false)
  expect hoop.velocity == origin and hoop.spin == 0.0 and hoop.pressure == 0.0
  expect hoop.climb == -gravity * tick
  expect hoop.orbits.contact is none
}

test "stepping into a hoop pushes it, and stepping away leaves it behind" {
  var pushed = resting(:sky, 1.0, Body {}), left = resting(:sky, 1.0, Body {})
  pushed.fly(Body { hips: point(0.0, -0.004) }, false)
  left.fly(Body { hips: point(0.0, 0.004) }, false)
  expect pushed.velocity.y < -0.5 and pushed.orbits.contact == 270
  expect left.velocity == origin and left.orbits.contact is none
}

test "a whirling hoop is lifted on top of her hips, and pressed down beneath them" {
  var above = resting(:sky, 0.9, Body {}), below = resting(:sky, 0.6, Body {})
  above.fling(Body {}, 2.0)
  below.fling(Body {}, 2.0)
  above.fly(Body {}, false)
  below.fly(Body {}, false)
  expect above.climb > 0.0 and below.climb < -gravity * tick
}

test "a hoop that's flung without spin is soon rolling" {
  var hoop = resting(:gold, 1.12, Body {})
  hoop.fling(Body {}, 2.0)
  hoop.spin = 0.0
  for _ in 0..120 { hoop.fly(Body {}, false) }
  expect hoop.spin > 3.0
  expect (hoop.spin * 0.52).is_near(hoop.velocity.length(), 0.02)
}

test "a hoop that's left inside her is pushed clear, and one that's clear isn't drawn in" {
  var inside = resting(:sky, 1.0, Body {}), clear = resting(:sky, 1.0, Body {})
  start = inside.center
  inside.move_clear(Body { hips: point(0.0, -0.01) })
  clear.move_clear(Body { hips: point(0.0, 0.01) })
  expect (inside.center - start - point(0.0, -0.01)).length() < 1e-9
  expect clear.center == start
}

type Centimeters = Int where -16 <= it <= 16
type Height = Int where 0 <= it <= 130
type Percent = Int where 0 <= it <= 100

test "however they meet, she only ever sends a hoop's touching side away from her" (
  kind: Kind,
  cm: Height,
  coat: Percent,
  hips: (Centimeters, Centimeters),
  speed: (Centimeters, Centimeters),
) {
  outfit = Outfit { coat: F64(coat) / 100.0 }
  var hoop = resting(kind, F64(cm) / 100.0, Body { outfit })
  hoop.velocity = point(F64(speed.0), F64(speed.1)) / 4.0
  unshoved = hoop.velocity * (1.0 - tick * air_drag * hoop.velocity.length())
  body = Body { outfit, hips: point(F64(hips.0), F64(hips.1)) / 100.0 }
  toward_contact = -(hoop.offset(body) + unshoved * tick)

  hoop.fly(body, false)
  expect (hoop.velocity - unshoved).dot(toward_contact) >= 0.0
}
