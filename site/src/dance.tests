import math { pi, tau }

import ./dance_helpers {
  all_five, circling, counts, happenings_in, pass, records_among, records_in, step, three,
}
import ./gesture { Shape }
import ./history { History }
import ./lessons { Lesson, setting_of }
import ./outline { shoulders }
import ./plane { angle_of, heading, point, quarter_turn }

fn circle(edit dance: Dance, width: F64, tempo: F64, seconds: F64) {
  circle_at(edit dance, width, seconds, _ => tempo)
}

// Drags in circles as a hand does, with its tempo and size wandering by about a tenth.
fn circle_at(edit dance: Dance, width: F64, seconds: F64, tempo: fn(F64) -> F64) {
  var angle = 0.0, hand = point(width / 2.0, 0.0)
  for count in 0..(seconds * 240.0).to_int_clamped() {
    t = F64(count) * tick
    angle += tau * tempo(t) * tick * (1.0 + 0.06 * (1.7 * t).sin() + 0.06 * (7.3 * t).sin())
    next = heading(angle) * (width / 2.0 * (1.0 + 0.1 * (2.9 * t).sin()))
    step(edit dance, drag: next - hand)
    hand = next
  }
}

// Drags along a path, which is given as a function of seconds.
fn drag_along(edit dance: Dance, seconds: F64, path: fn(F64) -> Point) {
  for count in 0..(seconds * 240.0).to_int_clamped() {
    step(edit dance, drag: path(F64(count + 1) * tick) - path(F64(count) * tick))
  }
}

// A place on an oval that's 1 across. It runs counterclockwise if its depth is negative.
fn oval(turns: F64, depth: F64) -> Point {
  point((tau * turns).cos(), depth * (tau * turns).sin()) / 2.0
}

test "by herself she keeps the hoops up, and every orbit is reported once" {
  var dance = Dance(three)
  happenings = happenings_in(edit dance, 20.5s)

  // She lets go a quarter of the way into the first of 26.65 loops.
  expect counts(dance) == [26, 26, 26] and dance.are_all_in_step()
  expect happenings.count(it => it == :orbit(:sky)) == 26
}

type Centimeters = Int where 12 <= it <= 40
type Tenths = Int where 13 <= it <= 25

test "an unsteady hand keeps them up either way round, and she carries on when it lets go" (
  cm: Centimeters,
  tenths: Tenths,
  is_clockwise: Bool,
) {
  var dance = Dance(three)
  dance.take_hold()
  circle(edit dance, F64(cm) / 100.0, F64(if is_clockwise { tenths } else { -tenths }) / 10.0, 6.0)
  expect dance.are_all_in_step()
  dance.let_go()
  pass(edit dance, 4s)
  expect dance.are_all_in_step() and counts(dance).all(count => count >= 10)
}

test "she holds the hoops until there's been a loop" {
  var dance = Dance(three)
  pass(edit dance, 3s)
  dance.take_hold()
  pass(edit dance, 5s)
  expect dance.grip == :waiting and counts(dance) == [0, 0, 0]
}

test "a hand that stops lets them fall, and then she picks them up for another go" {
  var dance = Dance(three)
  dance.take_hold()
  circle(edit dance, 0.2, 1.5, 4.0)
  happenings = happenings_in(edit dance, 15s)
  expect happenings.any(it => it is :knock(_))
  expect dance.grip == :waiting and dance.stack.is_gathered(dance.body)
}

test "she catches the hoops after a hand that hesitates before letting go" {
  for tenths in 0..=18 {
    var dance = Dance(three)
    dance.take_hold()
    circle(edit dance, 0.2, 1.6, 4.0)
    pass(edit dance, 100ms * tenths)
    dance.let_go()
    pass(edit dance, 6s)
    expect dance.are_all_in_step()
  }
}

test "a hand may start slowly, and slow to a stop before it lets go" {
  (width, seconds) = (each(0.14, 0.25), 6.0 + 0.1 * F64(each(0..6)))
  var dance = Dance(three)
  dance.take_hold()
  circle_at(edit dance, width, seconds, t => min(min(0.5 + 0.5 * t, 1.5), 3.0 * (seconds - t)))
  dance.let_go()
  pass(edit dance, 15s)
  expect dance.are_all_in_step()
}

// The hoops knock each other off the belt's slopes, after her shove for the tick has been given.
test "a hoop that ends a tick more than 2 mm from her has lost its orbit, even in a wild drag" {
  var dance = Dance(all_five)
  dance.wear(Outfit { coat: 1.0, belt: 1.0, belt_height: 0.94 })
  dance.take_hold()
  tempo = each(3.9, -3.9)
  var near_misses = 0
  for count in 0..240 * 10 {
    // After five seconds, the hand doubles back every half second.
    way = if count < 240 * 5 or count / 120 % 2 == 0 { 1.0 } else { -1.0 }
    step(edit dance, drag: circling(0.32, tempo * way).stride(count))
    for hoop in dance.stack.hoops {
      gap = hoop.slack(dance.body) - hoop.offset(dance.body).length()
      if gap > 0.002 {
        expect hoop.orbits.contact is none and hoop.orbits.swept == 0
      }

      if 0.002 < gap < 0.004 and hoop.pressure > 0.0 { near_misses += 1 }
    }
  }

  expect near_misses > 0 and counts(dance).any(count => count >= 15)
}

test "a hoop that's whirled at her quickest tempo holds its height without shaking" {
  var dance = Dance([:gold])
  dance.adjust(0.16, 4.0)
  pass(edit dance, 8s)
  for _ in 0..240 {
    step(edit dance)
    expect dance.are_all_in_step() and dance.stack.hoops[0].climb.abs() < 0.001
  }
}

test "hoops that a belt presses together ride in silence" {
  var dance = Dance(three)
  dance.wear(Outfit { coat: 1.0, belt: 1.0 })
  dance.adjust(0.2, 3.0)
  pass(edit dance, 8s)
  expect happenings_in(edit dance, 1s).count(it => it is :knock(_)) == 0 and dance.are_all_in_step()
}

// Whether she gets every hoop going again, at whichever moment of a second she starts over.
fn can_start_over(edit dance: Dance, width: F64) -> Bool {
  for _ in 0..50 {
    pass(edit dance, 21ms)
    var again = copy dance
    again.adjust(width, again.gesture.tempo)
    again.start_over()
    pass(edit again, 8s)
    if not again.are_all_in_step() { return false }
  }

  true
}

test "starting over picks up a fallen hoop, though the top one is still at her waist" {
  var dance = Dance([:gold, :lilac])
  dance.wear(Outfit { coat: 1.0 })
  dance.adjust(0.16, 1.7)
  pass(edit dance, 25s)
  dance.wear(Outfit {})
  var history = History()
  for _ in 0..240 * 8 {
    step(edit dance)
    history.follow(dance)
  }

  expect dance.stack.is_down(1) and history.trend(dance, 0) == :level
  expect can_start_over(edit dance, 0.16)
}

test "starting over brings round a hoop that has lost the beat, though it hasn't sunk yet" {
  var dance = Dance([:gold])
  dance.adjust(0.12, 2.0)
  pass(edit dance, 5s)
  dance.adjust(0.01, 2.0)
  pass(edit dance, 1s)
  expect can_start_over(edit dance, 0.12)
}

test "a sway keeps the hoops in step, though the hand's slight wobble changes direction" {
  var dance = Dance(three)
  dance.take_hold()
  drag_along(edit dance, 8.0, t => oval(1.5 * t, 0.005 * (4.0 - t)) * 0.24)
  dance.let_go()
  pass(edit dance, 10s)
  expect counts(dance).all(count => count >= 23)
  expect dance.are_all_in_step()
}

test "a small circle gets the hoops going, wherever on it the hand starts" {
  (start, way) = (F64(each(0..12)) / 12.0, each(1.0, -1.0))
  var dance = Dance(three)
  pass(edit dance, 2s)
  dance.take_hold()
  drag_along(edit dance, 7.0, t => oval(start + 1.5 * t, way) * 0.07)
  expect dance.are_all_in_step()
}

test "a sway on a slant gets the hoops going, as one from side to side does" {
  var dance = Dance(three)
  dance.take_hold()
  drag_along(edit dance, 7.0, t => heading(0.8) * oval(1.5 * t, 0.0).x * 0.24)
  expect dance.are_all_in_step()
}

test "she carries on with a sway, wherever in it the hand lets go" {
  var dance = Dance(three)
  dance.take_hold()
  drag_along(edit dance, 6.0 + F64(each(0..15)) / 22.5, t => oval(1.5 * t, 0.0) * 0.16)
  expect dance.are_all_in_step()
  dance.let_go()
  pass(edit dance, 10s)
  expect dance.are_all_in_step()
}

type Depth = Int where -10 <= it <= 10
type Slant = Int where -75 <= it <= 75
type Percent = Int where 0 <= it < 100

// She's round, so nothing but an oval's size should matter. Each of these drives the hoops as hard
// as a circle of 8 cm, which is enough, with little to spare for a bad start.
test "any oval gets the hoops going and she carries it on, wherever the hand starts and stops" (
  depth: Depth,
  degrees: Slant,
  start: Percent,
  stop: Percent,
) {
  (thickness, across) = (F64(depth) / 10.0, heading(F64(degrees).to_radians()))
  var dance = Dance(three)
  dance.take_hold()
  drag_along(edit dance, 7.0 + F64(stop) / 150.0, t => {
    at = oval(F64(start) / 100.0 + 1.5 * t, thickness) * (0.16 / (1.0 + thickness.abs()))
    across * at.x + quarter_turn(across) * at.y
  })

  expect dance.are_all_in_step()
  dance.let_go()
  pass(edit dance, 10s)
  expect dance.are_all_in_step()
}

test "she calls a hoop in step if it orbits once a loop, and not if it doesn't, in any oval" (
  first: Depth,
  last: Depth,
) {
  var dance = Dance(three)
  dance.take_hold()
  for depth in [first, last] {
    drag_along(edit dance, 4.0, t => oval(1.5 * t, F64(depth) / 10.0) * 0.3)
  }

  dance.let_go()
  pass(edit dance, 12s)
  before = counts(dance)
  pass(edit dance, 8s)
  for i, hoop in dance.stack.hoops {
    orbits = F64(hoop.orbits.count - before[i])
    expect dance.is_in_step(hoop) == orbits.is_near(8.0 * dance.tempo(), 1.0)
  }
}

test "a player can rejoin their own loop without losing its orbits" {
  var dance = Dance(three)
  dance.take_hold()
  circle(edit dance, 0.2, 1.5, 4.0)
  dance.let_go()
  pass(edit dance, 2s)
  dance.take_hold()
  expect dance.grip == :released
}

// The least width that she finds, in centimeters, having shrunk her loop until the hoops are down.
fn least(kinds: Kinds, outfit: Outfit, tempo: F64, from: F64 = 0.16) -> F64? {
  var dance = Dance(kinds)
  dance.wear(outfit)
  dance.adjust(from, tempo)
  pass(edit dance, 5s)
  dance.shrink()
  for record in records_in(edit dance, 120s) { dance.note(record) }
  expect dance.stack.are_all_down() and dance.lead is :nobody and dance.width() == from
  (try dance.shrinking?.record).width() * 100.0
}

test "her record is the smallest repeat that she could hold, however early it comes" {
  for (kinds, tempo, cm, shrinks) in [
    (three, 1.3, 16.0, 21),
    (three, 2.0, 16.0, 15),
    ([:lilac], 1.3, 16.0, 38),
    (three, 1.3, 6.0, 2),
  ] {
    record = least(kinds, Outfit {}, tempo, from: cm / 100.0) else 0.0
    expect record.is_near(cm * 0.95.powi(shrinks), 1e-9)
  }

  expect least(three, Outfit {}, 1.3, from: 0.05) is none
}

// Whether every hoop stays above her knees, at her tempo and within half a turn of her, for 30
// seconds at this width.
fn holds(dance: Dance, width: F64) -> Bool {
  var held = copy dance
  (held.shrinking, held.gesture.width) = (none, width)
  var turns = 0.0, angles = List.filled(dance.stack.hoops.size, 0.0)
  for _ in 0..240 * 30 {
    offsets = held.stack.hoops.map(hoop => hoop.offset(held.body))
    step(edit held)
    turns += held.tempo() / 240.0
    for i, hoop in held.stack.hoops {
      stride = angle_of(hoop.offset(held.body)) - angle_of(offsets[i])
      angles[i] += (stride + pi).floor_mod(tau) - pi
      is_up = hoop.height() > 0.45 and hoop.tempo.abs() > 0.8 * held.tempo()
      if not is_up or angles[i].abs() / tau < turns - 0.5 { return false }
    }
  }

  true
}

// Shrinks her loop to the end, and compares what she notes at each repeat with what holding that
// width would do. Returns how many records there were.
fn check_records(edit dance: Dance) -> Int {
  var records = 0
  dance.shrink()
  for _ in 0..240 * 200 {
    if not dance.is_shrinking() { break }
    var happenings = List<Happening>()
    width = dance.width()
    dance.advance(origin, edit happenings)
    is_record = dance.is_shrinking() and dance.width() < width and holds(dance, width)
    noted = records_among(happenings).map(record => record.width())
    expect noted == if is_record { [width] } else { [] }
    records += noted.size
  }

  records
}

type Width = Int where 1 <= it <= 32
type Tempo = Int where 5 <= it <= 40

test "a repeat sets a record just when she could hold it, with any hoops, clothes and oval" (
  hoops: Kinds,
  coat: Percent,
  belt: Percent,
  depth: Depth,
  cm: Width,
  tenths: Tempo,
) {
  outfit = Outfit { coat: F64(coat) / 99.0, belt: F64(belt) / 99.0 }
  shape = Shape.oval(F64(depth) / 10.0)
  gesture = Gesture { shape, width: F64(cm) / 100.0, tempo: F64(tenths) / 10.0 }
  var dance = Dance(hoops)
  dance.perform(Setting { hoops, outfit, gesture })
  pass(edit dance, 2s)
  _ = check_records(edit dance)
}

test "every lesson can be shrunk to a record that she could hold" {
  var dance = Dance(three)
  dance.perform(setting_of(each(Lesson.all)))
  pass(edit dance, 5s)
  expect check_records(edit dance) > 0
}

// Lilac's tempo reads 0.8 of a turn low over 30 seconds here, though it never falls behind.
test "hoops that keep up at a quick tempo in a tight belt set a record" {
  expect least(three, Outfit { coat: 1.0, belt: 1.0 }, 3.0, from: 0.2) is not none
}

test "the repeat in which she changes clothes sets no record, and the next one may" {
  var dance = Dance(three)
  dance.adjust(0.16, 2.0)
  pass(edit dance, 5s)
  dance.shrink()
  var happenings = happenings_in(edit dance, 750ms)
  dance.wear(Outfit { belt: 0.5 })
  happenings.append(happenings_in(edit dance, 1s))
  expect records_among(happenings).map(record => (record.width(), record.setting.outfit.belt))
    == [(0.16, 0.0), (0.16 * 0.95 * 0.95, 0.5)]
}

test "a change of clothes before she lets go doesn't spoil the first repeat" {
  var dance = Dance(three)
  dance.shrink()
  dance.wear(Outfit { belt: 0.5 })
  expect records_in(edit dance, 2s)[0].width() == 0.16
}

test "a record that's found after she has begun again isn't taken for the new run's" {
  var dance = Dance(three)
  dance.shrink()
  late = records_in(edit dance, 2s)[0]
  dance.start_over()
  dance.shrink()
  dance.note(late)
  expect dance.shrinking?.record is none
}

test "her hips really do move less with each repeat" {
  var dance = Dance(three)
  dance.adjust(0.2, 2.0)
  pass(edit dance, 2s)
  dance.shrink()
  pass(edit dance, 450ms)
  for repeat in 0..20 {
    expect (2.0 * dance.body.hips.length()).is_near(0.2 * 0.95.powi(repeat), 0.001)
    pass(edit dance, 500ms)
  }
}

test "taking hold of her ends the shrinking for good" {
  var dance = Dance(three)
  dance.shrink()
  pass(edit dance, 3s)
  dance.take_hold()
  circle(edit dance, 0.2, 1.5, 4.0)
  dance.let_go()
  expect dance.are_all_in_step() and not dance.is_shrinking()
}

test "a small hoop needs less motion than a large one" {
  expect (least([:lilac], Outfit {}, 1.6) else 99.0)
    < (least([:gold], Outfit {}, 1.6) else 0.0) / 2.0
}

test "the hoop that needs the most motion sets the record for them all" {
  alone = least([:gold], Outfit {}, 1.6) else 0.0
  expect (least([:gold, :lilac], Outfit {}, 1.6) else 99.0).is_near(alone, 0.1 * alone)
}

test "a loop that's too small from the start sets no record while the hoop coasts" {
  for tempo in [1.3, 2.0, 4.0] {
    var dance = Dance([each(Kind.all)])
    dance.wear(Outfit { belt: 1.0 })
    dance.adjust(0.005, tempo)
    dance.shrink()
    expect records_in(edit dance, 30s).is_empty()
  }
}

test "a hoop that's only coasting against her circle sets no record" {
  (width, tempo) = (each(0.02, 0.2), each(1.3, 2.5))
  var dance = Dance([each(Kind.all)])
  dance.take_hold()
  circle(edit dance, 0.2, tempo, 4.0)
  circle(edit dance, width, -tempo, 2.0 / tempo)
  dance.let_go()
  dance.shrink()

  // If she has seen it slip, she starts over and the hoop then goes her way.
  for _ in 0..300 {
    if not records_in(edit dance, 100ms).is_empty() {
      expect dance.stack.hoops[0].tempo * dance.gesture.shape.way() > 0.0
    }
  }
}

type Jerk = Int where -20 <= it <= 20

type Move =
  | drag(Jerk, Jerk)
  | hold
  | let_go
  | start_over
  | shrink
  | dress(coat: Bool, belt: Bool)
  | wait

fn make(edit dance: Dance, move: Move) -> Point {
  match move {
    :drag(x, y) => return point(F64(x), F64(y)) / 2000.0
    :hold => dance.take_hold()
    :let_go => dance.let_go()
    :start_over => dance.start_over()
    :shrink => dance.shrink()
    :dress(coat, belt) => {
      dance.wear(Outfit { coat: if coat { 1.0 } else { 0.0 }, belt: if belt { 1.0 } else { 0.0 } })
    }
    :wait => {}
  }

  origin
}

test "whatever is done to her, she stays inside every hoop, and only a touching hoop orbits" (
  moves: List<Move>,
) {
  var dance = Dance([:lilac, :gold, :mint])
  for move in moves {
    drag = make(edit dance, move)
    for _ in 0..60 {
      var happenings = List<Happening>()
      dance.advance(drag, edit happenings)
      for hoop in dance.stack.hoops {
        gap = hoop.slack(dance.body) - hoop.offset(dance.body).length()
        expect gap > -1e-9 and hoop.height() < shoulders
        if hoop.orbits.contact is not none { expect gap <= 0.002 }
        if happenings.has(:orbit(hoop.kind)) { expect hoop.orbits.contact is not none }
      }
    }
  }
}

test "5.5 cm is too little to start three hoops, and enough if she's narrowed to it" {
  var dance = Dance(three)
  pass(edit dance, 5s)
  for halves in reverse 11..32 {
    dance.adjust(F64(halves) / 200.0, 1.3)
    pass(edit dance, 1s)
  }

  pass(edit dance, 120s)
  for i, cm in [104.0, 101.0, 91.0] {
    expect (dance.stack.hoops[i].height() * 100.0).is_near(cm, 1.0)
  }

  dance.start_over()
  pass(edit dance, 30s)
  expect dance.stack.are_all_down()
}
