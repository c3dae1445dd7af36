// Picking up a fallen hoop. She takes it from the floor, and at each tick she raises it and carries
// it round her. After a second and a half, she sends it off.
import math { tau }

import ./body { Body, tick }
import ./gesture { Shape }
import ./hoop { Hoop, Pickup, speed_to_cross, thickness }
import ./plane { heading }

const ticks_to_pick_up = 360

// These are in micrometers. Her lowest belt holds hoops above `lowest_perch`, so one that's lower
// is on its way down.
const waist = 1_000_000
const lowest_perch = 650_000

// The level to raise this hoop to. She stops beneath one that's riding below her waist, since
// pushing that up could make it fall.
pub fn goal_for(hoops: [Hoop], index: Int) -> Int {
  var goal = waist
  for i, hoop in hoops[..index] {
    if hoop.level >= lowest_perch and not hoop.is_picked_up() {
      goal = min(goal, hoop.level - (index - i) * thickness)
    }
  }

  goal
}

// It stops sliding and spinning as she takes it, and keeps its count.
pub fn take_from_floor(edit hoop: Hoop, goal: Int) {
  hoop = Hoop {
    kind: hoop.kind,
    level: hoop.level,
    center: hoop.center,
    turn: hoop.turn,
    orbits: hoop.orbits,
    pickup: Pickup { goal, ticks_left: ticks_to_pick_up },
  }
}

// Gives a hoop that she has picked up its climb for this tick. Its level is left to the stack,
// which knows where the other hoops are.
pub fn raise(edit hoop: Hoop, pickup: Pickup) {
  hoop.climb = speed_to_cross(max(pickup.goal - hoop.level, 0)) * easing(pickup)
}

// For a tick, she brings a hoop that she has picked up round to the side that will suit her loop
// when its time is up. The side at `angle` would suit it now.
pub fn carry_round(edit hoop: Hoop, pickup: Pickup, body: Body, angle: F64, tempo: F64) {
  ticks_left = pickup.ticks_left - 1
  hoop.carry(body, heading(angle + tau * tempo * tick * F64(ticks_left)), easing(pickup))
  if ticks_left > 0 {
    hoop.pickup = Pickup { ..pickup, ticks_left }
  } else {
    send_off(edit hoop, body, tempo)
  }
}

fn send_off(edit hoop: Hoop, body: Body, tempo: F64) {
  hoop.pickup = none
  hoop.fling(body, tempo)
}

// The part of what's left of its way that a hoop goes in this tick. So it slows steadily, and
// arrives on its last.
fn easing(pickup: Pickup) -> F64 { 2.0 / F64(pickup.ticks_left + 1) }

// A hoop goes the way that most of those still circling are going, or else the way of her loop.
pub fn way_to_send(hoops: [Hoop], shape: Shape) -> F64 {
  whirl = hoops.sum(hoop => if hoop.is_circling() { hoop.tempo } else { 0.0 })
  if whirl > 0.0 { 1.0 } else if whirl < 0.0 { -1.0 } else { shape.way() }
}
