// A referee watches whole dances, and checks every tick against plain physics. It covers what the
// proofs leave out: heights, the size of a push, and which way round a hoop has really gone.
import math { pi, tau }

import ./body { Body, tick }
import ./dance { Dance, Happening }
import ./dance_helpers { Circling, Notch, all_five, between, circling, still, three, ticks_in }
import ./gesture { Gesture, Shape }
import ./hoop { Hoop, Kind }
import ./lessons { Setting }
import ./outline { Outfit, shoulders }
import ./plane { Point, heading, origin, point }
import ./stack { Kinds }

// The angle in degrees that a hoop has rolled in unbroken contact since its last orbit.
type Referee { rolled: List<F64> = List.filled(5, 0.0), orbits_seen: Int = 0 }

fn gap(body: Body, kind: Kind, center: Point, height: F64) -> F64 {
  kind.radius - body.radius_at(height) - (center - body.center_at(height)).length()
}

fn gap_now(dance: Dance, index: Int) -> F64 {
  hoop = dance.stack.hoops[index]
  gap(dance.body, hoop.kind, hoop.center, hoop.height())
}

fn is_on_floor(hoops: [Hoop], index: Int) -> Bool {
  hoops[index].level <= 24_000 * (hoops.size - 1 - index) + 5_000
}

// Checks the push on one hoop. Returns the climb that it would have if there were no other hoops.
fn check_push(before: Hoop, after: Hoop, body: Body, was_down: Bool) -> F64 {
  drag = if was_down { 7.0 } else { 0.04 * before.velocity.length() }
  coasting = before.velocity * (1.0 - drag * tick)
  (center, height) = (before.center + coasting * tick, before.height() + before.climb * tick)
  room = gap(body, before.kind, center, height)
  lean = (gap(body, before.kind, center, height + 0.001) - room) / 0.001
  push = max(-room, 0.0) / tick / (1.0 + lean * lean)

  outward = (body.center_at(height) - center).normalize_or_zero()
  change = after.velocity - coasting
  expect change.dot(outward).is_near(push, 1e-9) and (after.pressure * tick).is_near(push, 1e-9)
  expect change.cross(outward).abs() <= 0.8 * push + 1e-9

  // The rub that turns its path turns its rim by as much.
  rim_change = (after.spin - before.spin * (1.0 - drag * tick)) * before.kind.radius
  expect rim_change.is_near(outward.cross(change), 1e-9)

  // It goes where its speed takes it, and then no further than it needs to be clear of her.
  moved = before.center + after.velocity * tick
  depth = max(-gap(body, after.kind, moved, after.height()), 0.0)
  freeing = (body.center_at(after.height()) - moved).normalize_or_zero() * depth
  expect (after.center - moved - freeing).length() < 1e-9

  // The proofs about directions hold within these limits.
  expect after.velocity.length() < 100.0 and after.center.length() < 10.0
  expect after.pressure < 10_000.0 and after.slack(body) > 0.01

  // Friction can stop a climb, but not turn it back.
  speed = before.climb.abs()
  friction = (push * (before.climb / 0.45).clamp(-0.8, 0.8)).clamp(-speed, speed)
  before.climb + push * lean - friction - 5.5 * tick
}

// Her hands lift a hoop no faster than it could be seen to rise. It earns nothing until she sends
// it off, at her waist or beneath another, touching her and at her tempo.
fn check_pick_up(before: Hoop, after: Hoop, dance: Dance) {
  expect 0 <= after.level - before.level < 10_000
  expect after.orbits.count == before.orbits.count and after.orbits.contact is none
  if after.pickup is not none { return }
  expect after.tempo.abs() == dance.tempo() and 550_000 < after.level < 1_100_000
  expect gap(dance.body, after.kind, after.center, after.height()) < 1e-9

  others =
    dance.stack.hoops.filter(hoop => hoop.orbits.contact is not none and hoop.level > 450_000)
  for way in [1.0, -1.0] {
    if not others.is_empty() and others.all(hoop => hoop.tempo * way > 0.5) {
      expect after.tempo * way > 0.0
    }
  }
}

// Whatever else changed a climb was passed between near neighbors, who can only push each other.
fn check_knocks(before: [Hoop], after: [Hoop], lone_climbs: [F64]) {
  // Her arms can press down on the hoops at the top, by any amount.
  var is_under_arms = 1_270_000 - before[0].level < 50_000
  var from_above = 0.0, is_free_above = not is_under_arms
  for i, hoop in after {
    from_below = from_above + hoop.climb - lone_climbs[i]
    surface = if before.get(i + 1) is some(next) { next.level + 24_000 } else { 0 }
    is_free_below = before[i].level - surface >= 50_000

    // Her hands can bear any weight, and press down on whatever is beneath.
    if before[i].pickup is not none {
      (from_above, is_free_above, is_under_arms) = (0.0, is_free_below, not is_free_below)
      continue
    }

    if not is_under_arms { expect from_below > -1e-6 }
    if is_free_below { expect from_below < 1e-6 }
    if is_free_above and is_free_below {
      expect (hoop.height() - before[i].height()).is_near(lone_climbs[i] * tick, 1e-6)
    }

    is_under_arms = is_under_arms and not is_free_below
    (from_above, is_free_above) = (if is_free_below { 0.0 } else { from_below }, is_free_below)
  }
}

// Contacts are counted in whole degrees, so an orbit may come up to a degree early or late.
fn Referee.check_orbit(edit self, before: Dance, after: Dance, index: Int) -> Bool {
  (was, now) = (before.stack.hoops[index], after.stack.hoops[index])
  is_out = is_on_floor(after.stack.hoops, index) or was.pickup is not none
  is_touching = gap_now(after, index) <= 0.002 and not is_out
  expect (now.orbits.contact is not none) == is_touching

  (from, to) = (was.offset(before.body), now.offset(after.body))
  stride = from.cross(to).atan2(from.dot(to)) * 180.0 / pi

  // A contact that jumps more than 45° hasn't rolled. Within a degree of that, either answer is
  // fair.
  has_rolled = if stride.abs().is_near(45.0, 1.0) {
    now.orbits.swept != 0 or now.orbits.count > was.orbits.count
  } else {
    stride.abs() < 45.0
  }

  is_unbroken = is_touching and was.orbits.contact is not none and has_rolled
  @rolled[index] = if is_unbroken { @rolled[index] + stride } else { 0.0 }

  if now.orbits.count == was.orbits.count {
    expect @rolled[index].abs() < 361.0
    return false
  }

  expect now.orbits.count == was.orbits.count + 1 and @rolled[index].abs() > 359.0
  @rolled[index] -= if @rolled[index] > 0.0 { 360.0 } else { -360.0 }
  @orbits_seen += 1
  true
}

fn Referee.watch_tick(edit self, edit dance: Dance, drag: Point) {
  before = copy dance
  var happenings = List<Happening>()
  dance.advance(drag, edit happenings)
  (was, now) = (before.stack.hoops, dance.stack.hoops)
  for i, hoop in now {
    expect gap_now(dance, i) > -1e-9 and hoop.height() < shoulders
    if hoop.orbits.contact is not none { expect gap_now(dance, i) <= 0.002 }
  }

  if before.grip != :released {
    expect happenings.is_empty()
    return
  }

  lone_climbs = List.filled_by(now.size, i => {
    if was[i].pickup is none {
      return check_push(was[i], now[i], dance.body, is_on_floor(was, i))
    }

    check_pick_up(was[i], now[i], dance)
    now[i].climb
  })

  check_knocks(was, now, lone_climbs)
  for i, hoop in now {
    chimes = if @check_orbit(before, dance, i) { 1 } else { 0 }
    expect happenings.count(it => it == :orbit(hoop.kind)) == chimes
  }
}

fn Referee.watch_ticks(edit self, edit dance: Dance, ticks: Int, hand: Circling = still) {
  for count in 0..ticks { @watch_tick(edit dance, hand.stride(count)) }
}

fn Referee.watch(edit self, edit dance: Dance, time: Duration, hand: Circling = still) {
  @watch_ticks(edit dance, ticks_in(time), hand: hand)
}

test "the rules hold from the first orbit to the clatter, as she shrinks her loop" {
  var dance = Dance(each(all_five, [:lilac, :gold], [:sky])), referee = Referee {}
  dance.wear(each(Outfit {}, Outfit { coat: 1.0 }))
  dance.adjust(0.08, 2.6)
  dance.shrink()
  referee.watch(edit dance, 30s)
  expect referee.orbits_seen >= 10 and dance.stack.are_all_down()
}

test "the rules hold while a wild drag rattles five hoops in a tight belt" {
  var dance = Dance(all_five), referee = Referee {}
  dance.wear(Outfit { coat: 1.0, belt: 1.0, belt_height: 0.94 })
  dance.take_hold()
  referee.watch(edit dance, 5s, hand: circling(0.32, each(3.9, -3.9)))
  expect referee.orbits_seen >= 30
}

type Move =
  | circle(width: Notch, tempo: Notch, is_clockwise: Bool)
  | jerk(side: Notch)
  | let_go
  | start_over
  | shrink
  | adjust(width: Notch, tempo: Notch)
  | dress(coat: Notch, belt: Notch, height: Notch, is_paused: Bool)
  | choose(top: Kind, others: Notch)
  | pick_up(Notch)

type Moves = List<Move> where it.size <= 8

fn Referee.play(edit self, edit dance: Dance, move: Move, ticks_after: Int = 360) {
  match move {
    :circle(width, tempo, is_clockwise) => {
      if dance.lead is not :player(_) { dance.take_hold() }
      speed = between(1.0, 4.5, tempo) * (if is_clockwise { 1.0 } else { -1.0 })
      @watch(edit dance, 3s, hand: circling(between(0.05, 0.5, width), speed))
    }
    :jerk(side) => {
      if dance.lead is not :player(_) { dance.take_hold() }
      @watch_tick(edit dance, heading(between(0.0, tau, side)))
    }
    :let_go => dance.let_go()
    :start_over => dance.start_over()
    :shrink => dance.shrink()
    :pick_up(row) => dance.pick_up(row % dance.stack.hoops.size)
    :adjust(width, tempo) => dance.adjust(between(0.01, 0.32, width), between(0.5, 4.0, tempo))
    :dress(coat, belt, height, is_paused) => {
      dance.wear(Outfit {
        coat: between(0.0, 1.0, coat),
        belt: between(0.0, 1.0, belt),
        belt_height: between(0.8, 1.2, height),
      })

      if is_paused {
        dance.finish_dressing()
        for i in 0..dance.stack.hoops.size { expect gap_now(dance, i) > -1e-9 }
      }
    }
    :choose(top, others) => {
      below = Kind.all.filter(kind => kind != top and (others >> Int(kind)) % 2 == 0)
      dance.change_hoops(Kinds.of([top] + below) else panic("there are only five hoops"))
    }
  }

  @watch_ticks(edit dance, ticks_after)
}

test "the rules hold at every tick, whatever the player does" (moves: Moves) {
  var dance = Dance(three), referee = Referee {}
  referee.watch(edit dance, 500ms)
  for move in moves { referee.play(edit dance, move) }
}

type Pull = Int where -20 <= it <= 20

type Fidget =
  | pull(Pull, Pull)
  | take_hold
  | let_go
  | start_over
  | shrink
  | dress(coat: Bool, belt: Bool)
  | wait

// Those sessions give her time after each move. These don't, and may pull her in a straight line.
test "the rules hold for a player who does something else four times a second" (
  fidgets: List<Fidget>,
) {
  var dance = Dance([:lilac, :gold, :mint]), referee = Referee {}
  for fidget in fidgets {
    var drag = origin
    match fidget {
      :pull(x, y) => drag = point(F64(x), F64(y)) / 2000.0
      :take_hold => dance.take_hold()
      :let_go => dance.let_go()
      :start_over => dance.start_over()
      :shrink => dance.shrink()
      :dress(coat, belt) => {
        dance.wear(Outfit {
          coat: if coat { 1.0 } else { 0.0 },
          belt: if belt { 1.0 } else { 0.0 },
        })
      }
      :wait => {}
    }

    for _ in 0..60 { referee.watch_tick(edit dance, drag) }
  }
}

type Interruptions = List<(Move, Notch)> where it.size <= 4

// Few of those sessions have one hoop down and another up, so these all begin that way.
test "the rules hold as she picks hoops up, whatever the player does meanwhile" (
  tempo: Notch,
  patience: Notch,
  turns: Interruptions,
) {
  var dance = Dance(all_five), referee = Referee {}
  dance.adjust(0.16, between(0.85, 1.0, tempo))
  while not dance.can_pick_up(4) { referee.watch_ticks(edit dance, 10) }
  referee.watch_ticks(edit dance, 50 * patience)
  for (move, delay) in turns {
    count = dance.stack.hoops.size
    dance.pick_up(count - 1 - delay % min(count, 3))
    referee.watch_ticks(edit dance, 20 * delay)
    referee.play(edit dance, move, ticks_after: 20)
  }

  referee.watch(edit dance, 1.5s)
  expect dance.stack.hoops.all(hoop => hoop.pickup is none)
}

// Whether two seconds pass with no shake or knock, and with an orbit for each of her loops.
fn rides_quietly(edit dance: Dance) -> Bool {
  before = copy dance.stack.hoops
  var happenings = List<Happening>(), is_quiet = true
  for _ in 0..240 * 2 {
    dance.advance(origin, edit happenings)
    if dance.stack.hoops.any(hoop => hoop.climb.abs() > 0.2) { is_quiet = false }
  }

  for i, hoop in dance.stack.hoops {
    orbits = hoop.orbits.count - before[i].orbits.count
    if not F64(orbits).is_near(2.0 * dance.tempo(), 1.0) { is_quiet = false }
  }

  is_quiet and not happenings.any(it => it is :knock(_))
}

// Hoops may slide into her belt with a knock. One that goes on knocking in a steady circle is being
// shaken by the ticks, and not by the physics.
test "in a wide, quick circle, any hoops settle and orbit in silence, whatever she wears" (
  hoops: Kinds,
  coat: Notch,
  belt: Notch,
  height: Notch,
  tempo: Notch,
) {
  // The first notches are the tightest and the quickest, so that they're tried most.
  outfit = Outfit {
    coat: between(1.0, 0.0, coat),
    belt: between(1.0, 0.0, belt),
    belt_height: between(1.2, 0.8, height),
  }

  gesture = Gesture { shape: Shape.oval(1.0), width: 0.32, tempo: between(4.0, 2.5, tempo) }
  var dance = Dance(hoops)
  dance.perform(Setting { hoops, outfit, gesture })
  _ = rides_quietly(edit dance)

  // Each of five hoops may slide in its own time, and spoil two spells as it does.
  var spoiled = 0
  while not rides_quietly(edit dance) {
    spoiled += 1
    expect spoiled <= 10
  }
}
