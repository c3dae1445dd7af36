// Which hoops are in step, when she says that they're slipping, and when she starts over for it.
import test_tabs { css, wait }

import ./attempt { Attempt }
import ./dance_helpers {
  Depth, Notch, between, counts, drag_along, oval, pass, step, stride_along, three, ticks_in,
  uneven_circle, uneven_stride,
}
import ./dares { Dare }
import ./hoop { Kind }
import ./outline { Outfit }
import ./page_helpers {
  dance_at, open_settled, open_studio, open_with_lilac_down, orbits, remark, stage,
}
import ./plane { Point, origin, point }
import ./remarks { remark_on }
import ./stack { Kinds }

const offer: Text = "I have your loop now. Shall I try it smaller each time?"
const lament: Text = "Oh dear. That’s not enough for all of them."

// Passes the time, and returns all that she says meanwhile.
fn remarks_in(edit dance: Dance, time: Duration) -> Set<Text> {
  var said = Set<Text>()
  for _ in 0..ticks_in(time) {
    step(edit dance)
    said.add(remark_on(dance, none))
  }

  said
}

// Drags it and lets go. Returns all that she says from the fourth second on.
fn drag_unevenly(edit dance: Dance, time: Duration) -> Set<Text> {
  var said = Set<Text>()
  pass(edit dance, 5s)
  dance.take_hold()
  for count in 0..ticks_in(time) {
    step(edit dance, drag: uneven_stride(count))
    if count >= 240 * 3 { said.add(remark_on(dance, none)) }
  }

  dance.let_go()
  said
}

test "she calls a hoop in step if it orbits once a loop, and not if it doesn't, in any oval" (
  first: Depth,
  last: Depth,
) {
  var dance = Dance(three)
  dance.take_hold()
  for depth in [first, last] {
    drag_along(edit dance, 4s, t => oval(1.5 * t, F64(depth) / 10.0) * 0.3)
  }

  dance.let_go()
  pass(edit dance, 12s)
  before = counts(dance)
  pass(edit dance, 8s)
  for i, hoop in dance.stack.hoops {
    orbits = F64(hoop.orbits.count - before[i])
    expect is_in_step(dance, hoop) == orbits.is_near(8.0 * dance.tempo(), 1.0)
  }
}

test "she has no complaint of an uneven circle that keeps every hoop up" {
  var dance = Dance(three)
  expect drag_unevenly(edit dance, 12s)
    == Set.of(["That’s it! Let go when you like, and I’ll carry on."])
  expect dance.width().is_near(0.294, 0.001) and dance.tempo().is_near(1.5, 0.005)
  pass(edit dance, 5s)
  before = counts(dance)
  expect remarks_in(edit dance, 20s) == Set.of([offer])
  expect counts(dance) == before.map(count => count + 30)
}

test "shrinking an uneven circle, or joining in with it, keeps the counts at any moment" {
  var dance = Dance(three)
  _ = drag_unevenly(edit dance, 8s)
  pass(edit dance, 20s)
  expect counts(dance).all(count => 38 <= count <= 40)
  for _ in 0..40 {
    var shrunk = copy dance, joined = copy dance
    shrunk.shrink()
    joined.take_hold()
    step(edit joined)
    expect joined.grip == :released
    expect remarks_in(edit shrunk, 5s) == Set.of(["The same again, only a little smaller."])
    for i, count in counts(dance) {
      expect counts(shrunk)[i] >= count + 7 and counts(joined)[i] >= count
    }

    pass(edit dance, 50ms)
  }
}

test "she says so when a hoop is on the floor, or lies on another without the beat" {
  var dance = Dance(three)
  pass(edit dance, 5s)
  dance.adjust(0.16, 1.0)
  for _ in 0..240 * 10 {
    step(edit dance)
    if dance.stack.is_down(2) { expect remark_on(dance, none) == lament }
  }

  expect dance.stack.is_down(2)
  dance.adjust(0.16, 3.0)
  pass(edit dance, 10s)
  dance.wear(Outfit { coat: 1.0, belt: 1.0 })
  pass(edit dance, 5s)
  dance.adjust(0.12, 3.0)
  pass(edit dance, 10s)
  dance.pick_up(2)
  pass(edit dance, 10s)
  expect remarks_in(edit dance, 50s) == Set.of([lament])
  expect dance.stack.hoops[0].height().is_near(1.12, 0.01)
}

test "in a dare, a surge still ends the spell, and she asks for a smoother loop" {
  var dance = Dance([:gold]), attempt = Attempt(:hips), said = Set<Text>()
  dance.perform(Dare.hips.setting())
  dance.take_hold()
  for count in 0..240 * 12 {
    before = copy dance
    step(edit dance, drag: uneven_stride(count))
    _ = attempt.follow(before, dance, 0.3)
    if count >= 240 * 3 and attempt.standing is :stopped(:lagging(_)) {
      said.add(remark_on(dance, none, attempt: attempt))
    }
  }

  expect said == Set.of(["Smoothly, dear. A spell needs an even pace."])
}

// It drops under 80% of her tempo for a moment, and then gains speed as it sinks.
test "she says so within three seconds as a hoop slides down her coat" {
  var dance = Dance([each(Kind.all)]), ticks_since_slow = 0
  dance.wear(Outfit { coat: each(0.2, 0.4) })
  dance.adjust(0.06, each(1.45, 1.6))
  pass(edit dance, 3s)
  dance.shrink()
  while remark_on(dance, none) != "Ah. There they go." {
    step(edit dance)
    if ticks_since_slow > 0 or not are_all_in_step(dance) { ticks_since_slow += 1 }
    expect ticks_since_slow <= 240 * 3
  }
}

// The pointer takes 12 steps to a loop, since each is slow in a test.
test "on the page, she offers to shrink an uneven circle, and keeps its counts" with test_tabs {
  set_time_limit(240s)
  tab = open_studio()
  tab.set_frame_rate(18)
  for frame in 0..=18 * 5 {
    at = uneven_circle(F64(frame) / 18.0) * 75.0
    tab.point_at(css(stage), 200.0 + at.x, 400.0 + at.y)
    if frame == 0 { tab.pointer_down() } else { wait(1s / 18) }
  }

  tab.pointer_up()
  tab.set_frame_rate(10)
  wait(5s)
  for _ in 0..20 {
    expect remark(tab) == offer
    wait(200ms)
  }

  before = orbits(tab)
  tab.click("Smaller each time")
  wait(1s)
  for i, count in orbits(tab) { expect count > before[i] > 10 }
}

test "she gathers the hoops to shrink her loop, unless she has reached a new tempo" with test_tabs {
  set_time_limit(120s)
  (time, before, after) = each((500ms, 6, 0), (10s, 33, 33))
  tab = open_settled()
  dance_at(tab, "3", time)
  expect orbits(tab) == List.filled(3, before)
  tab.click("Smaller each time")
  wait(100ms)
  expect orbits(tab) == List.filled(3, after)
}

test "she gathers the hoops to shrink her loop, if she's picking one up" with test_tabs {
  set_time_limit(120s)
  tab = open_with_lilac_down()
  tab.click("Pick up Lilac")
  wait(1s)
  expect orbits(tab) == [30, 30, 10]
  tab.click("Smaller each time")
  wait(100ms)
  expect orbits(tab) == [0, 0, 0]
}

// How many turns a hoop is behind her, with the least and the most since she let it fly.
data Track { behind: F64 = 0.0, least: F64 = 0.0, most: F64 = 0.0 }

// A listener sees where the hoops really go, and checks her words wherever that leaves no doubt.
type Listener {
  tracks: List<Track> = List.filled(5, Track {}),
  has_fallen: Bool = false,
  // For how long some hoop has been at 80% of her tempo or less.
  ticks_slow: Int = 0,
  ticks_since_first_doubt: Int = 0,
}

fn is_complaint(remark: Str) -> Bool {
  ["getting away", "not enough", "There they go"].any(words => remark.contains(words))
}

fn is_content(remark: Str) -> Bool {
  ["That’s it", "I have your", "The same", "Smaller still", "Hush"].any(
    words => remark.starts_with(words)
  )
}

// `tempo` is the one that her hips really have, whatever she takes it to be.
fn Listener.watch(edit self, edit dance: Dance, drag: Point, tempo: F64) {
  before = copy dance
  step(edit dance, drag: drag)
  if before.grip != :released or dance.grip != :released {
    self = Listener {}
    return
  }

  for i, hoop in dance.stack.hoops {
    (from, to) = (before.stack.hoops[i].offset(before.body), hoop.offset(dance.body))
    edit track = @tracks[i]
    turns = from.cross(to).atan2(from.dot(to)) / tau
    track.behind += tempo * tick - (if hoop.tempo < 0.0 { -turns } else { turns })
    (track.least, track.most) = (min(track.least, track.behind), max(track.most, track.behind))
    if hoop.height() <= 0.45 { @has_fallen = true }
  }

  is_slow = dance.stack.hoops.any(hoop => hoop.tempo.abs() <= 0.8 * dance.tempo())
  @ticks_slow = if is_slow { @ticks_slow + 1 } else { 0 }
  said = remark_on(dance, none)
  if @ticks_since_first_doubt > 0 or is_complaint(said) or not carries_on(dance) {
    @ticks_since_first_doubt += 1
  }

  // She was wrong to doubt them if, three seconds later, none has yet missed a loop of hers.
  if not @has_fallen and @tracks.all(track => track.most - track.least < 0.75) {
    expect @ticks_since_first_doubt < 240 * 3
  }

  if dance.stack.hoops.any(hoop => hoop.height() <= 0.45) or @ticks_slow >= 240 * 3 {
    expect not is_content(said)
    if dance.lead is :herself(_) { expect not carries_on(dance) }
  }
}

// Whether a new drag would keep the hoops flying, and so would shrinking once she's at her tempo.
fn carries_on(dance: Dance) -> Bool {
  var joined = copy dance, shrunk = copy dance
  joined.take_hold()
  if dance.tempo() == dance.gesture.tempo and dance.lead is :herself(_) {
    shrunk.shrink()
    expect (shrunk.grip == :released) == (joined.grip == :released)
  }

  joined.grip == :released
}

// An oval whose speed varies once or twice in each loop, and is quickest at `place`. The first
// notches give the loops in which hoops surge the most.
data Stroke {
  width: Notch,
  depth: Notch,
  tempo: Notch,
  surge: Notch,
  place: Notch,
  is_double: Bool,
}

// This runs from 1.5 up to 3.7 loops a second, and then from 0.6.
fn Stroke.beat(self) -> F64 { 0.6 + between(0.9, 4.0, @tempo) % 3.2 }

fn Stroke.at(self, seconds: F64) -> Point {
  (beat, times) = (tau * @beat() * seconds, if @is_double { 2.0 } else { 1.0 })
  angle =
    beat + between(0.7, 0.0, @surge) / times * (times * beat + between(0.0, tau, @place)).cos()
  point(angle.cos(), between(1.0, -1.0, @depth) * angle.sin()) * between(0.18, 0.03, @width)
}

type Ending = stay | shrink | adjust(width: Notch, tempo: Notch)

test "she complains, and starts over, only of hoops that lose the beat, in any uneven loop" (
  hoops: Kinds,
  is_belted: Bool,
  stroke: Stroke,
  ending: Ending,
) {
  var dance = Dance(hoops), listener = Listener {}
  if is_belted { dance.wear(Outfit { coat: 1.0, belt: 1.0 }) }
  dance.take_hold()
  for count in 0..240 * 6 {
    drag = stride_along(t => stroke.at(t), count)
    listener.watch(edit dance, drag, stroke.beat())
  }

  dance.let_go()
  for count in 0..240 * 16 {
    if count == 240 * 6 {
      match ending {
        :stay => {}
        :shrink => dance.shrink()
        :adjust(width, tempo) => dance.adjust(between(0.01, 0.32, width), between(0.5, 4.0, tempo))
      }
    }

    listener.watch(edit dance, origin, dance.tempo())
  }
}

test "one hoop that's half a turn behind is noticed, though the others keep up" {
  expect not Turns { hers: 10.0, hoops: [10.0, -9.51, 10.0] }.is_any_half_a_turn_behind()
  expect Turns { hers: 10.0, hoops: [10.0, -9.49, 10.0] }.is_any_half_a_turn_behind()
}
