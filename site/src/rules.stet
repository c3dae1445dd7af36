// The three rules, as the claims in hoop, stack and dance state them. None of this runs. It's
// worked out apart from the code, with the README's own figures, so that one slip can't change
// both.
import ./body { Body, tick }
import ./hoop { Hoop, Kind, air_drag, bearing_of, floor_drag }
import ./orbits { Orbits }
import ./plane { Point }

// Hoops never pass through one another. They're listed from the top, and levels are in micrometers.

const hoop_thickness = 24_000

// Each hoop is wholly above all that come after it, and none is through the floor or her arms.
pub spec fn is_in_order(hoops: [Hoop]) -> Bool {
  every lower in 0..hoops.size {
    0 <= hoops[lower].level <= 1_270_000
      and every upper in 0..lower { hoops[upper].level >= hoops[lower].level + hoop_thickness }
  }
}

pub spec fn are_same_hoops(before: [Hoop], after: [Hoop]) -> Bool {
  before.size == after.size and every i in 0..before.size { before[i].kind == after[i].kind }
}

// Whether a hoop is within 5 mm of lying on the floor, or on a pile of all the hoops below it.
spec fn lies_down(hoop: Hoop, hoops_below: Int) -> Bool {
  hoop.level - hoops_below * hoop_thickness <= 5_000
}

// Her body can only push a hoop.

// How far a hoop's inner edge is from her, where they're nearest.
pub spec fn gap_at(body: Body, kind: Kind, center: Point, height: F64) -> F64 {
  kind.radius - body.radius_at(height) - (center - body.center_at(height)).length()
}

pub spec fn gap_between(hoop: Hoop, body: Body) -> F64 {
  gap_at(body, hoop.kind, hoop.center, F64(hoop.level) / 1e6)
}

// The hoop after a tick of nothing but drag, as it would be if she weren't there.
pub spec fn coasted(hoop: Hoop, is_down: Bool) -> Hoop {
  keeps = 1.0 - tick * (if is_down { floor_drag } else { air_drag * hoop.velocity.length() })
  velocity = hoop.velocity * keeps
  Hoop { ..hoop, velocity, spin: hoop.spin * keeps, center: hoop.center + velocity * tick }
}

pub spec fn is_way_clear(hoop: Hoop, body: Body, is_down: Bool) -> Bool {
  height = F64(hoop.level) / 1e6 + hoop.climb * tick
  gap_at(body, hoop.kind, coasted(hoop, is_down).center, height) >= 0.0
}

// Whether a hoop that she isn't in the way of has just coasted, as seen from above. Its place is
// only let off if it has come to a level where that would be inside her.
spec fn is_left_alone(before: Hoop, after: Hoop, body: Body, is_down: Bool) -> Bool {
  free = coasted(before, is_down)
  if is_way_clear(before, body, is_down) {
    identical(after.velocity, free.velocity)
      and identical(after.spin, free.spin)
      and after.pressure == 0.0
      and if gap_between(Hoop { ..free, level: after.level }, body) >= 0.0 {
        identical(after.center, free.center)
      }
  }
}

pub spec fn are_left_alone(before: [Hoop], after: [Hoop], body: Body) -> Bool {
  before.size == after.size and every i in 0..after.size {
    is_left_alone(before[i], after[i], body, lies_down(before[i], before.size - 1 - i))
  }
}

// No hoop has changed, except for the place of one that was inside her.
pub spec fn are_only_cleared(before: [Hoop], after: [Hoop], body: Body) -> Bool {
  before.size == after.size and every i in 0..after.size {
    identical(after[i], Hoop { ..before[i], center: after[i].center })
      and if gap_between(before[i], body) >= 0.0 { identical(after[i], before[i]) }
  }
}

// An orbit counts only when it goes all the way around in contact.

// Just these hoops, in this order, with no orbit counted or begun.
pub spec fn are_fresh(hoops: [Hoop], kinds: [Kind]) -> Bool {
  hoops.size == kinds.size
    and every i in 0..kinds.size { hoops[i].kind == kinds[i] and hoops[i].orbits == Orbits() }
}

pub spec fn keep_levels_and_orbits(before: [Hoop], after: [Hoop]) -> Bool {
  before.size == after.size and every i in 0..before.size {
    before[i].level == after[i].level and before[i].orbits == after[i].orbits
  }
}

// Whether the hoop's orbits have had just one more look, at where it is now. Within 2 mm is
// touching, unless it's on the floor.
pub spec fn is_counted(before: Orbits, hoop: Hoop, body: Body, is_down: Bool) -> Bool {
  is_touching = not is_down and gap_between(hoop, body) <= 0.002
  hoop.orbits == before.after(if is_touching { bearing_of(-hoop.offset(body)) } else { none })
}

pub spec fn are_counted(before: [Hoop], after: [Hoop], body: Body) -> Bool {
  before.size == after.size and every i in 0..after.size {
    is_counted(before[i].orbits, after[i], body, lies_down(after[i], after.size - 1 - i))
  }
}
