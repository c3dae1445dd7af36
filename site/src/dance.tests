import ./dance_helpers {
  Depth, Percent, all_five, circle_unsteadily, circling, counts, drag_along, happenings_in, levels,
  oval, pass, step, three,
}
import ./history { History }
import ./plane { heading, quarter_turn }

// She stops shrinking, and keeps to this width. It's for records.tests, which can't change these
// fields itself, and has to work apart from `staying_at`.
pub fn kept_at(dance: Dance, width: F64) -> Dance {
  var kept = copy dance
  (kept.shrinking, kept.gesture.width) = (none, width)
  kept
}

test "by herself she keeps the hoops up, and every orbit is reported once" {
  var dance = Dance(three)
  happenings = happenings_in(edit dance, 20.5s)

  // She lets go a quarter of the way into the first of 26.65 loops.
  expect counts(dance) == [26, 26, 26] and are_all_in_step(dance)
  expect happenings.count(it => it == :orbit(:sky)) == 26
}

type Centimeters = Int where 12 <= it <= 40
type Tenths = Int where 13 <= it <= 25

test "an unsteady hand keeps them up either way round, and she carries on when it lets go" (
  cm: Centimeters,
  tenths: Tenths,
  is_clockwise: Bool,
) {
  var dance = Dance(three)
  dance.take_hold()
  tempo = F64(if is_clockwise { tenths } else { -tenths }) / 10.0
  circle_unsteadily(edit dance, F64(cm) / 100.0, 6s, _ => tempo)
  expect are_all_in_step(dance)
  dance.let_go()
  pass(edit dance, 4s)
  expect are_all_in_step(dance) and counts(dance).all(count => count >= 10)
}

test "she holds the hoops until there's been a loop" {
  var dance = Dance(three)
  pass(edit dance, 3s)
  dance.take_hold()
  pass(edit dance, 5s)
  expect dance.grip == :waiting and counts(dance) == [0, 0, 0]
}

test "a hand that stops lets them fall, and then she picks them up for another go" {
  var dance = Dance(three)
  dance.take_hold()
  circle_unsteadily(edit dance, 0.2, 4s, _ => 1.5)
  happenings = happenings_in(edit dance, 15s)
  expect happenings.any(it => it is :knock(_))
  expect dance.grip == :waiting and dance.stack.is_gathered(dance.body)
}

test "she catches the hoops after a hand that hesitates before letting go" {
  for tenths in 0..=18 {
    var dance = Dance(three)
    dance.take_hold()
    circle_unsteadily(edit dance, 0.2, 4s, _ => 1.6)
    pass(edit dance, 100ms * tenths)
    dance.let_go()
    pass(edit dance, 6s)
    expect are_all_in_step(dance)
  }
}

test "a hand may start slowly, and slow to a stop before it lets go" {
  (width, time) = (each(0.14, 0.25), 6s + 100ms * each(0..6))
  var dance = Dance(three)
  dance.take_hold()
  circle_unsteadily(edit dance, width, time, t => {
    min(min(0.5 + 0.5 * t, 1.5), 3.0 * (time.float_seconds() - t))
  })

  dance.let_go()
  pass(edit dance, 15s)
  expect are_all_in_step(dance)
}

// The hoops knock each other off the belt's slopes, after her shove for the tick has been given.
test "a hoop that ends a tick more than 2 mm from her has lost its orbit, even in a wild drag" {
  var dance = Dance(all_five)
  dance.wear(Outfit { coat: 1.0, belt: 1.0, belt_height: 0.94 })
  dance.take_hold()
  tempo = each(3.9, -3.9)
  var near_misses = 0
  for count in 0..240 * 10 {
    // After five seconds, the hand doubles back every half second.
    way = if count < 240 * 5 or count / 120 % 2 == 0 { 1.0 } else { -1.0 }
    step(edit dance, drag: circling(0.32, tempo * way).stride(count))
    for hoop in dance.stack.hoops {
      gap = hoop.slack(dance.body) - hoop.offset(dance.body).length()
      if gap > 0.002 {
        expect hoop.orbits.contact is none and hoop.orbits.swept == 0
      }

      if 0.002 < gap < 0.004 and hoop.pressure > 0.0 { near_misses += 1 }
    }
  }

  expect near_misses > 0 and counts(dance).any(count => count >= 15)
}

test "a hoop that's whirled at her quickest tempo holds its height without shaking" {
  var dance = Dance([:gold])
  dance.adjust(0.16, 4.0)
  pass(edit dance, 8s)
  for _ in 0..240 {
    step(edit dance)
    expect are_all_in_step(dance) and dance.stack.hoops[0].climb.abs() < 0.001
  }
}

test "hoops that a belt presses together ride in silence" {
  var dance = Dance(three)
  dance.wear(Outfit { coat: 1.0, belt: 1.0 })
  dance.adjust(0.2, 3.0)
  pass(edit dance, 8s)
  expect happenings_in(edit dance, 1s).count(it => it is :knock(_)) == 0 and are_all_in_step(dance)
}

// Whether she gets every hoop going again, at whichever moment of a second she starts over.
fn can_start_over(edit dance: Dance, width: F64) -> Bool {
  for _ in 0..50 {
    pass(edit dance, 21ms)
    var again = copy dance
    again.adjust(width, again.gesture.tempo)
    again.start_over()
    pass(edit again, 8s)
    if not are_all_in_step(again) { return false }
  }

  true
}

test "starting over picks up a fallen hoop, though the top one is still at her waist" {
  var dance = Dance([:gold, :lilac])
  dance.wear(Outfit { coat: 1.0 })
  dance.adjust(0.16, 1.7)
  pass(edit dance, 25s)
  dance.wear(Outfit {})
  var history = History()
  for _ in 0..240 * 8 {
    step(edit dance)
    history.follow(dance)
  }

  expect dance.stack.is_down(1) and history.trend(dance, 0) == :level
  expect can_start_over(edit dance, 0.16)
}

test "starting over brings round a hoop that has lost the beat, though it hasn't sunk yet" {
  var dance = Dance([:gold])
  dance.adjust(0.12, 2.0)
  pass(edit dance, 5s)
  dance.adjust(0.01, 2.0)
  pass(edit dance, 1s)
  expect can_start_over(edit dance, 0.12)
}

test "a sway keeps the hoops in step, though the hand's slight wobble changes direction" {
  var dance = Dance(three)
  dance.take_hold()
  drag_along(edit dance, 8s, t => oval(1.5 * t, 0.005 * (4.0 - t)) * 0.24)
  dance.let_go()
  pass(edit dance, 10s)
  expect counts(dance).all(count => count >= 23)
  expect are_all_in_step(dance)
}

test "a small circle gets the hoops going, wherever on it the hand starts" {
  (start, way) = (F64(each(0..12)) / 12.0, each(1.0, -1.0))
  var dance = Dance(three)
  pass(edit dance, 2s)
  dance.take_hold()
  drag_along(edit dance, 7s, t => oval(start + 1.5 * t, way) * 0.07)
  expect are_all_in_step(dance)
}

test "a sway on a slant gets the hoops going, as one from side to side does" {
  var dance = Dance(three)
  dance.take_hold()
  drag_along(edit dance, 7s, t => heading(0.8) * oval(1.5 * t, 0.0).x * 0.24)
  expect are_all_in_step(dance)
}

test "she carries on with a sway, wherever in it the hand lets go" {
  var dance = Dance(three)
  dance.take_hold()
  drag_along(edit dance, 6s + 2s * each(0..15) / 45, t => oval(1.5 * t, 0.0) * 0.16)
  expect are_all_in_step(dance)
  dance.let_go()
  pass(edit dance, 10s)
  expect are_all_in_step(dance)
}

type Slant = Int where -75 <= it <= 75

// She's round, so nothing but an oval's size should matter. Each of these drives the hoops as hard
// as a circle of 8 cm, which is enough, with little to spare for a bad start.
test "any oval gets the hoops going and she carries it on, wherever the hand starts and stops" (
  depth: Depth,
  degrees: Slant,
  start: Percent,
  stop: Percent,
) {
  (thickness, across) = (F64(depth) / 10.0, heading(F64(degrees).to_radians()))
  var dance = Dance(three)
  dance.take_hold()
  drag_along(edit dance, 7s + 1s * stop / 150, t => {
    at = oval(F64(start) / 100.0 + 1.5 * t, thickness) * (0.16 / (1.0 + thickness.abs()))
    across * at.x + quarter_turn(across) * at.y
  })

  expect are_all_in_step(dance)
  dance.let_go()
  pass(edit dance, 10s)
  expect are_all_in_step(dance)
}

test "a player can rejoin their own loop without losing its orbits" {
  var dance = Dance(three)
  dance.take_hold()
  circle_unsteadily(edit dance, 0.2, 4s, _ => 1.5)
  dance.let_go()
  pass(edit dance, 2s)
  dance.take_hold()
  expect dance.grip == :released
}

test "her hips really do move less with each repeat" {
  var dance = Dance(three)
  dance.adjust(0.2, 2.0)
  pass(edit dance, 2s)
  dance.shrink()
  pass(edit dance, 450ms)
  for repeat in 0..20 {
    expect (2.0 * dance.body.hips.length()).is_near(0.2 * 0.95.powi(repeat), 0.001)
    pass(edit dance, 500ms)
  }
}

test "taking hold of her ends the shrinking for good" {
  var dance = Dance(three)
  dance.shrink()
  pass(edit dance, 3s)
  dance.take_hold()
  circle_unsteadily(edit dance, 0.2, 4s, _ => 1.5)
  dance.let_go()
  expect are_all_in_step(dance) and not dance.is_shrinking()
}

// These figures were recorded from the program, and not worked out. They pin the physics to the
// micrometer, so a change that's meant to leave the dance alone has to leave them alone too.
test "five hoops fall, knock and circle to just these levels and counts" {
  var dance = Dance(all_five), seen = List<(List<Int>, List<Int>)>()
  dance.take_hold()
  for count in 0..240 * 6 { step(edit dance, drag: circling(0.16, -1.5).stride(count)) }
  dance.let_go()
  for (outfit, tempo) in [
    (Outfit { coat: 1.0, belt: 1.0, belt_height: 0.85 }, 1.5),
    (Outfit {}, 1.0),
    (Outfit { coat: 1.0 }, 2.2),
  ] {
    dance.wear(outfit)
    dance.adjust(0.2, tempo)
    pass(edit dance, 12s)
    seen.push((levels(dance), counts(dance)))
  }

  expect seen == [
    ([1060517, 885693, 861693, 837693, 813693], [25, 25, 25, 25, 25]),
    ([996959, 972933, 940762, 900280, 0], [37, 37, 37, 37, 27]),
    ([1178513, 1154513, 1130513, 1106513, 0], [62, 62, 62, 62, 27]),
  ]
}
