import ./dance { Dance }
import ./dance_helpers {
  Notch, all_five, between, circling, counts, levels, pass, pass_ticks, step, three, ticks_in,
}
import ./gesture { Gesture, Shape }
import ./keeping_up { are_all_in_step, is_in_step }
import ./lessons { Setting }
import ./outline { Outfit }
import ./stack { Kinds }

// The player takes hold, and circles 1.5 times a second. A negative way is counterclockwise.
fn circle(edit dance: Dance, time: Duration, way: F64) {
  if dance.lead is not :player(_) { dance.take_hold() }
  hand = circling(0.16, 1.5 * way)
  for count in 0..ticks_in(time) { step(edit dance, drag: hand.stride(count)) }
}

const low_belt = Outfit { coat: 1.0, belt: 1.0, belt_height: 0.8 }

fn slow_until_down(edit dance: Dance, index: Int, tempo: F64) {
  dance.adjust(dance.gesture.width, tempo)
  for _ in 0..240 * 30 {
    if dance.stack.is_down(index) { break }
    step(edit dance)
  }

  dance.adjust(dance.gesture.width, 1.3)
  pass(edit dance, 10s)
  expect dance.stack.is_down(index) and not dance.stack.is_down(index - 1)
}

// The opening dance, with this hoop and those below it on the floor.
fn with_fallen(index: Int) -> Dance {
  var dance = Dance(three)
  pass(edit dance, 5s)
  slow_until_down(edit dance, index, if index == 2 { 1.0 } else { 0.9 })
  dance
}

fn picked_up(dance: Dance) -> List<Bool> { dance.stack.hoops.map(hoop => hoop.is_picked_up()) }

test "a hoop rises steadily to her waist with its count, and the others don't notice" {
  var dance = with_fallen(2)
  pass_ticks(edit dance, each(0, 45, 90, 135))
  var alone = copy dance
  dance.pick_up(2)
  for _ in 0..360 {
    expect picked_up(dance) == [false, false, true]
    was = copy dance.stack.hoops[2]
    step(edit dance)
    step(edit alone)
    now = dance.stack.hoops[2]
    expect 0 < now.level - was.level < 6_000 and (now.center - was.center).length() < 0.01
    expect dance.stack.hoops[..2] == alone.stack.hoops[..2] and dance.body == alone.body
    expect counts(dance) == counts(alone)
  }

  expect levels(dance)[2] == 1_000_000 and dance.stack.hoops[2].tempo == 1.3
  pass_ticks(edit dance, 240 * 10 + 100)
  expect are_all_in_step(dance) and counts(dance)[2] == counts(alone)[2] + 13
}

test "the top hoop of the pile comes up alone, and the one beneath brings it along" {
  var dance = with_fallen(1)
  (index, taken) = each((1, [false, true, false]), (2, [false, true, true]))
  before = counts(dance)
  dance.pick_up(index)
  expect picked_up(dance) == taken
  pass(edit dance, 1.5s)
  expect counts(dance)[1..] == before[1..] and levels(dance)[index] == 1_000_000
  pass(edit dance, 10s)
  expect dance.stack.hoops.map(hoop => is_in_step(dance, hoop)) == [true, true, index == 2]
}

test "a second hoop can be picked up at any moment after the first, and neither waits" {
  var dance = with_fallen(1)
  delay = each(0, 1, 30, 200, 359, 400)
  dance.pick_up(1)
  for count in 0..delay + 360 {
    if count == delay { dance.pick_up(2) }
    expect picked_up(dance) == [false, count < 360, count >= delay]
    step(edit dance)
    expect dance.stack.hoops.all(hoop => hoop.climb.abs() < 1.5)
  }

  pass(edit dance, 10s)
  expect are_all_in_step(dance)
}

// If she pushed Gold and Coral up out of her belt, Coral would fall.
test "she stops beneath hoops that ride below her waist" {
  hoops: Kinds = [:gold, :coral, :sky, :lilac]
  var dance = Dance(hoops)
  gesture = Gesture { shape: Shape.oval(1.0), width: 0.32, tempo: 0.54 }
  dance.perform(Setting { hoops, outfit: low_belt, gesture })
  pass(edit dance, 20s)
  var alone = copy dance
  before = levels(dance)
  expect 700_000 < before[1] < 800_000 and dance.stack.is_down(2)
  dance.pick_up(3)
  pass(edit dance, 1.5s)
  expect levels(dance)[3] == before[1] - 48_000
  pass(edit dance, 18.5s)
  pass(edit alone, 20s)
  expect counts(dance)[..2] == counts(alone)[..2] and is_in_step(dance, dance.stack.hoops[1])
}

test "if the others fall while she lifts a hoop, they ride up on it and she dances on" {
  var dance = Dance(three)
  dance.wear(Outfit { coat: 1.0 })
  pass(edit dance, 15s)
  dance.adjust(0.16, 0.9)
  while levels(dance)[0] > 500_000 { step(edit dance) }
  expect dance.stack.is_down(1)
  before = counts(dance)
  dance.pick_up(2)
  pass(edit dance, 1.5s)
  expect levels(dance)[2] == 1_000_000 and dance.lead is :herself(_)
  expect counts(dance)[0] >= before[0] and counts(dance)[2] == before[2]
}

test "a hoop goes the way of the others, even if that's against her thin oval" {
  var dance = Dance(three)
  gesture = Gesture { shape: Shape.oval(-0.03), width: 0.3, tempo: 1.3 }
  dance.perform(Setting { hoops: three, gesture })
  pass(edit dance, 5s)
  slow_until_down(edit dance, 2, 1.0)
  expect dance.stack.hoops[0].tempo > 1.0 and dance.gesture.shape.way() == -1.0
  dance.pick_up(2)
  pass(edit dance, 10s)
  expect dance.stack.hoops.all(hoop => hoop.tempo > 1.0)
}

// At this moment she flings them counterclockwise, which so thin an oval drives nearly as well.
test "a hoop goes counterclockwise with the others, though her thin oval is clockwise" {
  var dance = Dance(three)
  pass(edit dance, 400ms)
  gesture = Gesture { shape: Shape.oval(0.03), width: 0.3, tempo: 1.3 }
  dance.perform(Setting { hoops: three, gesture })
  pass(edit dance, 5s)
  for (tempo, time) in [(1.0, 15s), (1.3, 10s)] {
    dance.adjust(0.3, tempo)
    pass(edit dance, time)
  }

  expect dance.stack.is_down(2) and counts(dance)[2] == 8
  dance.pick_up(2)
  pass(edit dance, 10s)
  expect counts(dance) == [47, 47, 19]
  for i, hoop in dance.stack.hoops {
    expect hoop.tempo.is_near(-1.3, 0.05) and hoop.height().is_near([1.06, 1.03, 0.97][i], 0.01)
  }
}

test "a hoop can be picked up in a drag, either way round, and the hand may let go meanwhile" {
  var dance = Dance(three)
  (way, one_loop) = (each(1.0, -1.0), 667ms)
  dance.wear(Outfit { coat: 1.0 })
  for _ in 0..60 {
    if not dance.can_pick_up(2) { circle(edit dance, one_loop, way) }
  }

  dance.wear(Outfit {})
  circle(edit dance, 4s, way)
  before = counts(dance)
  dance.pick_up(2)
  circle(edit dance, each(0s, 1s, one_loop * 2, 4s), way)
  dance.let_go()
  pass(edit dance, 10s)
  expect dance.stack.hoops.all(hoop => hoop.tempo * way > 1.2)
  for i, count in counts(dance) { expect count >= before[i] + 12 }
}

test "nothing can be picked up while she shrinks her loop" {
  var dance = Dance(three), has_had_both = false
  pass(edit dance, 5s)
  dance.shrink()
  for _ in 0..240 * 35 {
    step(edit dance)
    if dance.stack.is_down(2) and levels(dance)[0] > 500_000 { has_had_both = true }
    for index in 0..3 { expect not dance.can_pick_up(index) }
  }

  expect has_had_both and dance.stack.are_all_down()
}

test "nothing can be picked up once the last hoop has dropped past her knees" {
  var dance = with_fallen(1)
  dance.adjust(0.16, 0.5)
  for _ in 0..240 * 10 {
    is_up = levels(dance)[0] > 450_000
    expect [0, 1, 2].map(index => dance.can_pick_up(index)) == [false, is_up, is_up]
    step(edit dance)
  }

  expect dance.stack.are_all_down()
}

test "a hoop that's sent off keeps up with a narrow loop or a quick one, whenever it's picked up" {
  (width, tempo) = each((0.06, 1.3), (0.32, 1.3), (0.1, 2.5), (0.32, 4.0))
  var dance = with_fallen(2)
  dance.adjust(0.16, tempo)
  pass(edit dance, 10s)
  dance.adjust(width, tempo)
  pass_ticks(edit dance, 240 * 2 + each(0, 25, 50, 110))
  dance.pick_up(2)
  pass(edit dance, 15s)
  expect are_all_in_step(dance)
}

// The slow tempos drop the small hoops, and leave the others riding low with little to spare.
test "hoops that were riding earn as many orbits as if she hadn't picked one up" (
  coat: Notch,
  belt: Notch,
  width: Notch,
  tempo: Notch,
  row: Notch,
) {
  outfit = Outfit { ..low_belt, coat: between(0.0, 1.0, coat), belt: between(1.0, 0.0, belt) }
  gesture = Gesture {
    shape: Shape.oval(1.0),
    width: between(0.32, 0.12, width),
    tempo: between(0.55, 1.05, tempo),
  }

  var dance = Dance(all_five)
  dance.perform(Setting { hoops: all_five, outfit, gesture })
  pass(edit dance, 15s)
  var alone = copy dance
  dance.pick_up(4 - row % 3)
  pass(edit dance, 8s)
  pass(edit alone, 8s)
  for i, hoop in alone.stack.hoops {
    if hoop.level > 700_000 and is_in_step(alone, hoop) {
      riding = dance.stack.hoops[i]
      expect is_in_step(dance, riding)

      // A new neighbor may shift a hoop by a few degrees, just as it's finishing an orbit.
      expect 360 * riding.orbits.count + riding.orbits.swept.abs() >= 360 * hoop.orbits.count - 5
    }
  }
}
