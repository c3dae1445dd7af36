// Counts a hoop's orbits. One is counted only when the hoop goes all the way around in contact.

pub const full_turn = 360

// A contact that jumps further than this between two looks hasn't rolled there.
const longest_stride = 45

// Where a hoop touches her, in degrees around her body.
pub type Bearing = Int where 0 <= it < full_turn

// `swept` is how far the present orbit has come, and its sign is the direction.
pub type Orbits {
  pub readonly count: Int = 0,
  pub readonly swept: Int = 0,
  pub readonly contact: Bearing? = none,
}
  claim @count >= 0 and -full_turn < @swept < full_turn
  claim if @contact is none { @swept == 0 }

pub fn Orbits.new() -> Orbits { Orbits {} }

// The orbits after one more look at the hoop. `contact` is none if it isn't touching her.
pub fn Orbits.after(self, contact: Bearing?) -> Orbits {
  claim result.contact == contact
  claim match roll_between(@contact, contact) {
    none => result.count == @count and result.swept == 0
    some(roll) => result.count == @count + (@swept + roll).abs() / full_turn
      and result.swept == (@swept + roll) % full_turn
  }

  swept = if roll_between(@contact, contact) is some(roll) { @swept + roll } else { 0 }
  count = if swept.abs() >= full_turn { @count + 1 } else { @count }
  Orbits { count, swept: swept % full_turn, contact }
}

// How far the contact has rolled, or none if it was broken.
fn roll_between(before: Bearing?, after: Bearing?) -> Int? {
  claim if before is none or after is none { result is none }
  claim if (before, after) is (some(from), some(to)) {
    every roll in -longest_stride..=longest_stride {
      (result == roll) == ((from + roll).floor_mod(full_turn) == to)
    }
  }

  roll = ((try after) - (try before) + 180).floor_mod(full_turn) - 180
  if roll.abs() <= longest_stride { roll } else { none }
}

// Whatever a hoop did before it lost contact, and however it rattles about afterward, it gets no
// orbit while there's some eighth of the way round that it hasn't touched again.
pub proof fn no_side_is_skipped(before: Orbits, contacts: [Bearing?], side: Bearing) {
  require before.contact is none
  require every contact in contacts { misses(contact, side) }

  claim followed(before, contacts).count == before.count

  stays_clear(before, contacts, side)
}

spec fn followed(before: Orbits, contacts: [Bearing?]) -> Orbits {
  if contacts.is_empty() { return before }
  followed(before, contacts[..contacts.size - 1]).after(contacts[contacts.size - 1])
}

spec fn degrees_past(side: Bearing, bearing: Bearing) -> Int {
  if bearing >= side { bearing - side } else { bearing - side + full_turn }
}

spec fn misses(contact: Bearing?, side: Bearing) -> Bool {
  if contact is some(bearing) { degrees_past(side, bearing) >= full_turn / 8 } else { true }
}

// The contact, and the place where its sweep began, both stay in the part that isn't skipped.
proof fn stays_clear(before: Orbits, contacts: [Bearing?], side: Bearing) {
  require before.contact is none
  require every contact in contacts { misses(contact, side) }

  spec after = followed(before, contacts)
  claim after.count == before.count and misses(after.contact, side)
  claim if after.contact is some(bearing) {
    full_turn / 8 <= degrees_past(side, bearing) - after.swept < full_turn
  }

  if contacts.size > 0 { stays_clear(before, contacts[..contacts.size - 1], side) }
}
