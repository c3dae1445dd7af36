// Which repeats set a record, as she shrinks her loop.
import math { pi, tau }

import ./dance { kept_at }
import ./dance_helpers {
  Depth, Percent, circle_unsteadily, happenings_in, pass, records_among, records_in, step, three,
}
import ./gesture { Gesture, Shape }
import ./hoop { Kind }
import ./lessons { Lesson, setting_of }
import ./outline { Outfit }
import ./plane { angle_of }
import ./stack { Kinds }

// The least width that she finds, in centimeters, having shrunk her loop until the hoops are down.
fn least(kinds: Kinds, outfit: Outfit, tempo: F64, from: F64 = 0.16) -> F64? {
  var dance = Dance(kinds)
  dance.wear(outfit)
  dance.adjust(from, tempo)
  pass(edit dance, 5s)
  dance.shrink()
  for record in records_in(edit dance, 120s) { dance.note(record) }
  expect dance.stack.are_all_down() and dance.lead is :nobody and dance.width() == from
  (try dance.shrinking?.record).width() * 100.0
}

test "her record is the smallest repeat that she could hold, however early it comes" {
  for (kinds, tempo, cm, shrinks) in [
    (three, 1.3, 16.0, 21),
    (three, 2.0, 16.0, 15),
    ([:lilac], 1.3, 16.0, 38),
    (three, 1.3, 6.0, 2),
  ] {
    record = least(kinds, Outfit {}, tempo, from: cm / 100.0) else 0.0
    expect record.is_near(cm * 0.95.powi(shrinks), 1e-9)
  }

  expect least(three, Outfit {}, 1.3, from: 0.05) is none
}

// Whether every hoop stays above her knees, at her tempo and within half a turn of her, for 30
// seconds at this width.
fn holds(dance: Dance, width: F64) -> Bool {
  var held = kept_at(dance, width)
  var turns = 0.0, angles = List.filled(dance.stack.hoops.size, 0.0)
  for _ in 0..240 * 30 {
    offsets = held.stack.hoops.map(hoop => hoop.offset(held.body))
    step(edit held)
    turns += held.tempo() / 240.0
    for i, hoop in held.stack.hoops {
      stride = angle_of(hoop.offset(held.body)) - angle_of(offsets[i])
      angles[i] += (stride + pi).floor_mod(tau) - pi
      is_up = hoop.height() > 0.45 and hoop.tempo.abs() > 0.8 * held.tempo()
      if not is_up or angles[i].abs() / tau < turns - 0.5 { return false }
    }
  }

  true
}

// Shrinks her loop to the end, and compares what she notes at each repeat with what holding that
// width would do. Returns how many records there were.
fn check_records(edit dance: Dance) -> Int {
  var records = 0
  dance.shrink()
  for _ in 0..240 * 200 {
    if not dance.is_shrinking() { break }
    var happenings = List<Happening>()
    width = dance.width()
    dance.advance(origin, edit happenings)
    is_record = dance.is_shrinking() and dance.width() < width and holds(dance, width)
    noted = records_among(happenings).map(record => record.width())
    expect noted == if is_record { [width] } else { [] }
    records += noted.size
  }

  records
}

type Width = Int where 1 <= it <= 32
type Tempo = Int where 5 <= it <= 40

test "a repeat sets a record just when she could hold it, with any hoops, clothes and oval" (
  hoops: Kinds,
  coat: Percent,
  belt: Percent,
  depth: Depth,
  cm: Width,
  tenths: Tempo,
) {
  outfit = Outfit { coat: F64(coat) / 100.0, belt: F64(belt) / 100.0 }
  shape = Shape.oval(F64(depth) / 10.0)
  gesture = Gesture { shape, width: F64(cm) / 100.0, tempo: F64(tenths) / 10.0 }
  var dance = Dance(hoops)
  dance.perform(Setting { hoops, outfit, gesture })
  pass(edit dance, 2s)
  _ = check_records(edit dance)
}

test "every lesson can be shrunk to a record that she could hold" {
  var dance = Dance(three)
  dance.perform(setting_of(each(Lesson.all)))
  pass(edit dance, 5s)
  expect check_records(edit dance) > 0
}

// Lilac's tempo reads 0.8 of a turn low over 30 seconds here, though it never falls behind.
test "hoops that keep up at a quick tempo in a tight belt set a record" {
  expect least(three, Outfit { coat: 1.0, belt: 1.0 }, 3.0, from: 0.2) is not none
}

test "the repeat in which she changes clothes sets no record, and the next one may" {
  var dance = Dance(three)
  dance.adjust(0.16, 2.0)
  pass(edit dance, 5s)
  dance.shrink()
  var happenings = happenings_in(edit dance, 750ms)
  dance.wear(Outfit { belt: 0.5 })
  happenings.append(happenings_in(edit dance, 1s))
  expect records_among(happenings).map(record => (record.width(), record.setting.outfit.belt))
    == [(0.16, 0.0), (0.16 * 0.95 * 0.95, 0.5)]
}

test "a change of clothes before she lets go doesn't spoil the first repeat" {
  var dance = Dance(three)
  dance.shrink()
  dance.wear(Outfit { belt: 0.5 })
  expect records_in(edit dance, 2s)[0].width() == 0.16
}

test "a record that's found after she has begun again isn't taken for the new run's" {
  var dance = Dance(three)
  dance.shrink()
  late = records_in(edit dance, 2s)[0]
  dance.start_over()
  dance.shrink()
  dance.note(late)
  expect dance.shrinking?.record is none
}

test "a small hoop needs less motion than a large one" {
  expect (least([:lilac], Outfit {}, 1.6) else 99.0)
    < (least([:gold], Outfit {}, 1.6) else 0.0) / 2.0
}

test "the hoop that needs the most motion sets the record for them all" {
  alone = least([:gold], Outfit {}, 1.6) else 0.0
  expect (least([:gold, :lilac], Outfit {}, 1.6) else 99.0).is_near(alone, 0.1 * alone)
}

test "a loop that's too small from the start sets no record while the hoop coasts" {
  for tempo in [1.3, 2.0, 4.0] {
    var dance = Dance([each(Kind.all)])
    dance.wear(Outfit { belt: 1.0 })
    dance.adjust(0.005, tempo)
    dance.shrink()
    expect records_in(edit dance, 30s).is_empty()
  }
}

test "a hoop that's only coasting against her circle sets no record" {
  width = each(0.02, 0.2)
  (tempo, two_loops) = each((1.3, 1538ms), (2.5, 800ms))
  var dance = Dance([each(Kind.all)])
  dance.take_hold()
  circle_unsteadily(edit dance, 0.2, 4s, _ => tempo)
  circle_unsteadily(edit dance, width, two_loops, _ => -tempo)
  dance.let_go()
  dance.shrink()

  // If she has seen it slip, she starts over and the hoop then goes her way.
  for _ in 0..300 {
    if not records_in(edit dance, 100ms).is_empty() {
      expect dance.stack.hoops[0].tempo * dance.gesture.shape.way() > 0.0
    }
  }
}

test "5.5 cm is too little to start three hoops, and enough if she's narrowed to it" {
  var dance = Dance(three)
  pass(edit dance, 5s)
  for halves in reverse 11..32 {
    dance.adjust(F64(halves) / 200.0, 1.3)
    pass(edit dance, 1s)
  }

  pass(edit dance, 120s)
  for i, cm in [104.0, 101.0, 91.0] {
    expect (dance.stack.hoops[i].height() * 100.0).is_near(cm, 1.0)
  }

  dance.start_over()
  pass(edit dance, 30s)
  expect dance.stack.are_all_down()
}
