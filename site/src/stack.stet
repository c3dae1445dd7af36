// The hoops that are around her, from top to bottom. Every change of height goes through here.
import ./body { Body, tick }
import ./hoop { Hoop, Kind, micrometers_per_meter, speed_to_cross, thickness }
import ./orbits { Orbits }
import ./pick_up { carry_round, goal_for, raise, take_from_floor }
import ./plane { point }
import ./rules

// Her arms stop a hoop from climbing past this level, which is in micrometers.
pub const ceiling = 1_270_000

// A knock that's faster than this, in meters a second, gives back part of its speed.
const soft_knock = 0.4
const bounce = 0.45

pub type Kinds = List<Kind> where 1 <= it.size <= 5

pub type Stack { pub readonly hoops: List<Hoop> }
  claim 1 <= @hoops.size <= 5
  claim rules.is_in_order(@hoops)
  claim every pub method { rules.are_same_hoops(old @hoops, @hoops) }
  claim every pub method except [advance, gather] {
    rules.keep_levels_and_orbits(old @hoops, @hoops)
  }

// The hoops start in her hands.
pub fn Stack.new(kinds: Kinds, body: Body) -> Stack {
  claim rules.are_fresh(result.hoops, kinds)

  var hoops = List<Hoop>()
  for i, kind in kinds {
    var hoop = Hoop { kind, level: held_level(i, kinds.size) }
    hoop.center = body.center_at(hoop.height()) + point(0.0, hoop.slack(body))
    hoops.push(hoop)
  }

  Stack { hoops }
}

// She holds them 4 cm apart, with the middle of the stack at her waist.
fn held_level(index: Int, count: Int) -> Int { 1_090_000 + 20_000 * (count - 1) - 40_000 * index }

// Whether the hoop is on the floor, or on the pile of hoops that's there.
pub fn Stack.is_down(self, index: Int) -> Bool { is_piled(@hoops, index) }

fn is_piled(hoops: [Hoop], index: Int) -> Bool {
  hoops[index].level <= (hoops.size - 1 - index) * thickness + 5_000
    and not hoops[index].is_picked_up()
}

pub fn Stack.are_all_down(self) -> Bool { @is_down(0) and not @has_picked_up() }

pub fn Stack.has_picked_up(self) -> Bool { @hoops.any(hoop => hoop.is_picked_up()) }

pub fn Stack.circling(self) -> List<Hoop> { @hoops.filter(hoop => hoop.is_circling()) }

// A hoop can't pass those that lie on top of it, so she takes them too.
pub fn Stack.pick_up(edit self, index: Int) {
  require 0 <= index < @hoops.size

  claim rules.are_taken(old @hoops, @hoops, index)

  goal = goal_for(@hoops, index)
  for i in 0..=index {
    if is_piled(@hoops, i) {
      take_from_floor(edit @hoops[i], goal + (index - i) * thickness)
    }
  }
}

// This comes before `advance`, in each tick that she has a hoop picked up.
pub fn Stack.raise_picked_up(edit self) {
  claim every i, hoop in @hoops {
    identical(hoop, Hoop { ..(old @hoops)[i], climb: hoop.climb })
      and if hoop.pickup is none { identical(hoop, (old @hoops)[i]) }
  }

  for edit hoop in @hoops {
    if hoop.pickup is some(pickup) { raise(edit hoop, pickup) }
  }
}

// And this comes after it, once the hoop is at its new level.
pub fn Stack.carry_picked_up(edit self, body: Body, angle: F64, tempo: F64) {
  claim rules.are_nearer_flying(old @hoops, @hoops)
  claim every i, hoop in @hoops {
    if (old @hoops)[i].pickup is none { identical(hoop, (old @hoops)[i]) }
  }

  for edit hoop in @hoops {
    if hoop.pickup is some(pickup) { carry_round(edit hoop, pickup, body, angle, tempo) }
  }
}

// Lets the hoops fly for a tick. One that she has picked up just goes at the climb that she has
// given it. Returns the speed of the hardest knock, or 0 if there was none.
pub fn Stack.advance(edit self, body: Body) -> F64 {
  claim rules.are_counted(old @hoops, @hoops, body)
  claim rules.are_only_pushed(old @hoops, @hoops, body)
  claim every i, hoop in @hoops { hoop.pickup == (old @hoops)[i].pickup }
  claim every i, hoop in @hoops { hoop.orbits.count >= (old @hoops)[i].orbits.count }

  spec before = @hoops
  for i in 0..@hoops.size {
    invariant every j in i..@hoops.size { identical(@hoops[j], before[j]) }
    invariant every j in 0..i {
      if before[j].pickup is none {
        rules.is_only_shoved(before[j], @hoops[j], body, is_piled(before, j))
          and identical(@hoops[j].center, before[j].center + @hoops[j].velocity * tick)
      }
    }

    if @hoops[i].is_picked_up() { continue }
    is_down = is_piled(@hoops, i)
    @hoops[i].fly(body, is_down)
  }

  var climbs = @hoops.map(hoop => hoop.climb)
  knock = collide(@hoops, edit climbs)
  for i in 0..@hoops.size { @hoops[i].climb = climbs[i] }
  move_levels(edit @hoops, @hoops.map(hoop => hoop.level + micrometers(hoop.climb * tick)))
  @make_room_for(body)
  for i in 0..@hoops.size {
    is_out = is_piled(@hoops, i) or @hoops[i].is_picked_up()
    @hoops[i].follow_contact(body, is_out)
  }

  knock
}

pub fn Stack.make_room_for(edit self, body: Body) {
  claim rules.are_only_cleared(old @hoops, @hoops, body)

  for edit hoop in @hoops { hoop.move_clear(body) }
}

// For a tick, she lifts the hoops toward her waist and holds them against her back.
pub fn Stack.gather(edit self, body: Body) {
  claim every hoop in @hoops { hoop.orbits == Orbits() and hoop.pickup is none }

  count = @hoops.size
  wanted = List.filled_by(count, i => (31 * @hoops[i].level + held_level(i, count)) / 32)
  move_levels(edit @hoops, wanted)
  for edit hoop in @hoops {
    hoop.carry(body, point(0.0, 1.0), 0.1)
    hoop = Hoop { kind: hoop.kind, level: hoop.level, turn: hoop.turn, center: hoop.center }
  }
}

// Whether every hoop is within a centimeter of where she holds it.
pub fn Stack.is_gathered(self, body: Body) -> Bool {
  claim if result { rules.are_in_her_hands(@hoops, body) }

  for i, hoop in @hoops {
    is_at_waist = (hoop.level - held_level(i, @hoops.size)).abs() < 10_000
    is_at_back = (hoop.offset(body) - point(0.0, hoop.slack(body))).length() <= 0.01
    if not (is_at_waist and is_at_back) { return false }
  }

  true
}

pub fn Stack.fling(edit self, body: Body, tempo: F64) {
  claim every i, hoop in @hoops { identical(hoop.center, (old @hoops)[i].center) }

  for edit hoop in @hoops { hoop.fling(body, tempo) }
}

// Puts each hoop at the level that it wants, or as near as the others allow. The physics proposes
// the levels, and this keeps the order whatever they are.
fn move_levels(edit hoops: List<Hoop>, wanted: [Int]) {
  require hoops.size <= 5, wanted.size == hoops.size

  claim rules.are_same_hoops(old hoops, hoops) and rules.is_in_order(hoops)

  var floor = 0
  for i in reverse 0..hoops.size {
    hoops[i].level = wanted[i].clamp(floor, ceiling - i * thickness)
    floor = hoops[i].level + thickness
  }
}

// Shares out the climbs of hoops that are about to meet, so that one can carry another up or weigh
// it down. Returns the speed of the hardest knock.
fn collide(hoops: [Hoop], edit climbs: List<F64>) -> F64 {
  last = hoops.size - 1
  var knock = 0.0
  for _ in 0..2 * hoops.size {
    climbs[0] = min(climbs[0], speed_to_cross(ceiling - hoops[0].level))
    for upper in 0..last {
      gap = hoops[upper].level - hoops[upper + 1].level - thickness

      // A tick's push along her slopes is a squeeze and not a knock, however hard it is.
      squeeze = (hoops[upper].pressure + hoops[upper + 1].pressure) * tick
      change = rebound(climbs[upper + 1] - climbs[upper], gap, soft_knock + squeeze, edit knock)

      // A hoop in her hands doesn't give way.
      share = if hoops[upper].is_picked_up() or hoops[upper + 1].is_picked_up() { 1.0 } else { 0.5 }
      if not hoops[upper].is_picked_up() { climbs[upper] += change * share }
      if not hoops[upper + 1].is_picked_up() { climbs[upper + 1] -= change * share }
    }

    climbs[last] += rebound(-climbs[last], hoops[last].level, soft_knock, edit knock)
  }

  knock
}

// How much of a closing speed has to go, for two things not to overlap after this tick.
fn rebound(closing: F64, gap: Int, softest_knock: F64, edit hardest_knock: F64) -> F64 {
  excess = closing - speed_to_cross(gap)
  if excess <= 0.0 { return 0.0 }
  if closing < softest_knock { return excess }
  hardest_knock = max(hardest_knock, closing)
  closing * (1.0 + bounce)
}

fn micrometers(meters: F64) -> Int {
  (meters * micrometers_per_meter).round().to_int_clamped(-ceiling, ceiling)
}
