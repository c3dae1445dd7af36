// The three rules, and picking a hoop up, as the claims in hoop, stack and dance state them. None
// of this runs. It's worked out apart from the code, with the README's own figures, so that one
// slip can't change both.
import ./body { Body, tick }
import ./hoop { Hoop, Kind, air_drag, bearing_of, floor_drag }
import ./orbits { Orbits }
import ./plane { Point, point }

// Hoops never pass through one another. They're listed from the top, and levels are in micrometers.

const hoop_thickness = 24_000

// Each hoop is wholly above all that come after it, and none is through the floor or her arms.
pub spec fn is_in_order(hoops: [Hoop]) -> Bool {
  every lower in 0..hoops.size {
    0 <= hoops[lower].level <= 1_270_000
      and every upper in 0..lower { hoops[upper].level >= hoops[lower].level + hoop_thickness }
  }
}

pub spec fn are_same_hoops(before: [Hoop], after: [Hoop]) -> Bool {
  before.size == after.size and every i in 0..before.size { before[i].kind == after[i].kind }
}

// Whether a hoop is within 5 mm of lying on the floor, or on a pile of all the hoops below it.
spec fn lies_down(hoop: Hoop, hoops_below: Int) -> Bool {
  hoop.level - hoops_below * hoop_thickness <= 5_000
}

// The top hoop can only be that low if the rest are piled beneath it.
pub spec fn are_all_down(hoops: [Hoop]) -> Bool {
  hoops.size > 0 and lies_down(hoops[0], hoops.size - 1)
}

// Her body can only push a hoop.

// How far a hoop's inner edge is from her, where they're nearest.
pub spec fn gap_at(body: Body, kind: Kind, center: Point, height: F64) -> F64 {
  kind.radius - body.radius_at(height) - (center - body.center_at(height)).length()
}

pub spec fn gap_between(hoop: Hoop, body: Body) -> F64 {
  gap_at(body, hoop.kind, hoop.center, F64(hoop.level) / 1e6)
}

// The hoop after a tick of nothing but drag, as it would be if she weren't there.
spec fn coasted(hoop: Hoop, is_down: Bool) -> Hoop {
  keeps = 1.0 - tick * (if is_down { floor_drag } else { air_drag * hoop.velocity.length() })
  velocity = hoop.velocity * keeps
  Hoop { ..hoop, velocity, spin: hoop.spin * keeps, center: hoop.center + velocity * tick }
}

// The height that a hoop would have after a tick at its present climb.
spec fn height_ahead(hoop: Hoop) -> F64 { F64(hoop.level) / 1e6 + hoop.climb * tick }

pub spec fn is_way_clear(hoop: Hoop, body: Body, is_down: Bool) -> Bool {
  gap_at(body, hoop.kind, coasted(hoop, is_down).center, height_ahead(hoop)) >= 0.0
}

// The proofs about directions allow for rounding, so they need a limit. This is far beyond any
// length in meters, or speed in meters a second, that a dance has.
pub spec fn is_ordinary(vector: Point) -> Bool {
  vector.x.abs() <= 100.0 and vector.y.abs() <= 100.0
}

// Whether a velocity has lost nothing in this direction, beyond rounding.
pub spec fn is_not_held_back(before: Point, after: Point, direction: Point) -> Bool {
  opaque
  if is_ordinary(before) and is_ordinary(direction) { (after - before).dot(direction) >= -1e-6 }
}

// Whether a change to a speed leaves it somewhere between what it was and standing still.
pub spec fn only_slows(speed: F64, change: F64) -> Bool {
  if speed >= 0.0 { return -speed <= change <= 0.0 }
  if speed < 0.0 { 0.0 <= change <= -speed } else { change == 0.0 }
}

// Whether a tick has left a hoop's motion alone, or else sent its touching side away from her.
pub spec fn is_only_shoved(before: Hoop, after: Hoop, body: Body, is_down: Bool) -> Bool {
  free = coasted(before, is_down)
  if is_way_clear(before, body, is_down) {
    identical((after.velocity, after.spin), (free.velocity, free.spin)) and after.pressure == 0.0
  } else if (body.center_at(height_ahead(before)) - free.center).normalize() is some(outward) {
    if after.pressure <= 10_000.0 { is_not_held_back(free.velocity, after.velocity, outward) }
  }
}

// Whether a hoop has stayed at `center`. If that's inside her, it may have been moved the way that
// frees it, which brings its center toward hers.
pub spec fn is_only_cleared(center: Point, hoop: Hoop, body: Body) -> Bool {
  height = F64(hoop.level) / 1e6
  if gap_at(body, hoop.kind, center, height) >= 0.0 { return identical(hoop.center, center) }
  slack = hoop.kind.radius - body.radius_at(height)
  if slack >= 0.01 {
    is_not_held_back(center, hoop.center, -(center - body.center_at(height)))
  }
}

// Seen from above, a tick has done nothing to a hoop but shove it, move it and clear it, unless she
// has picked it up.
pub spec fn are_only_pushed(before: [Hoop], after: [Hoop], body: Body) -> Bool {
  before.size == after.size and every i in 0..after.size {
    if before[i].pickup is none {
      is_only_shoved(before[i], after[i], body, lies_down(before[i], before.size - 1 - i))
        and is_only_cleared(before[i].center + after[i].velocity * tick, after[i], body)
    }
  }
}

// No hoop has changed, except for the place of one that was inside her.
pub spec fn are_only_cleared(before: [Hoop], after: [Hoop], body: Body) -> Bool {
  before.size == after.size and every i in 0..after.size {
    identical(after[i], Hoop { ..before[i], center: after[i].center })
      and is_only_cleared(before[i].center, after[i], body)
  }
}

// Each hoop is up at her waist, and within a centimeter of resting against her back.
pub spec fn are_in_her_hands(hoops: [Hoop], body: Body) -> Bool {
  every hoop in hoops {
    hoop.level > 1_000_000 and (hoop.offset(body) - point(0.0, hoop.slack(body))).length() <= 0.01
  }
}

// An orbit counts only when it goes all the way around in contact.

// Just these hoops, in this order, with no orbit counted or begun.
pub spec fn are_fresh(hoops: [Hoop], kinds: [Kind]) -> Bool {
  hoops.size == kinds.size
    and every i in 0..kinds.size { hoops[i].kind == kinds[i] and hoops[i].orbits == Orbits() }
}

pub spec fn keep_levels_and_orbits(before: [Hoop], after: [Hoop]) -> Bool {
  before.size == after.size and every i in 0..before.size {
    before[i].level == after[i].level and before[i].orbits == after[i].orbits
  }
}

// Whether the hoop's orbits have had just one more look, at where it is now. Within 2 mm is
// touching, unless it's on the floor or in her hands.
pub spec fn is_counted(before: Orbits, hoop: Hoop, body: Body, is_out: Bool) -> Bool {
  is_touching = not is_out and gap_between(hoop, body) <= 0.002
  hoop.orbits == before.after(if is_touching { bearing_of(-hoop.offset(body)) } else { none })
}

pub spec fn are_counted(before: [Hoop], after: [Hoop], body: Body) -> Bool {
  before.size == after.size and every i in 0..after.size {
    is_out = lies_down(after[i], after.size - 1 - i) or before[i].pickup is not none
    is_counted(before[i].orbits, after[i], body, is_out)
  }
}

// Picking up a fallen hoop.

spec fn is_on_floor(hoops: [Hoop], index: Int) -> Bool {
  lies_down(hoops[index], hoops.size - 1 - index) and hoops[index].pickup is none
}

// It's on the floor, and another is flying above her knees.
pub spec fn is_left_behind(hoops: [Hoop], index: Int) -> Bool {
  is_on_floor(hoops, index) and any hoop in hoops { hoop.height() > 0.45 and hoop.pickup is none }
}

// She has taken this hoop and those that lie on it, for a second and a half, and touched no other.
pub spec fn are_taken(before: [Hoop], after: [Hoop], index: Int) -> Bool {
  before.size == after.size and every i in 0..after.size {
    if i <= index and is_on_floor(before, i) {
      after[i].pickup?.ticks_left == 360 and identical(after[i].center, before[i].center)
    } else {
      identical(after[i], before[i])
    }
  }
}

pub spec fn are_no_more_taken(before: [Hoop], after: [Hoop]) -> Bool {
  before.size == after.size and every i in 0..after.size {
    if before[i].pickup is none { after[i].pickup is none }
  }
}

// Each hoop that she has picked up is a tick nearer to being sent off, or has been on its last.
pub spec fn are_nearer_flying(before: [Hoop], after: [Hoop]) -> Bool {
  before.size == after.size and every i in 0..after.size {
    if before[i].pickup is some(pickup) {
      if pickup.ticks_left > 1 {
        after[i].pickup?.ticks_left == pickup.ticks_left - 1
      } else {
        after[i].pickup is none
      }
    }
  }
}
