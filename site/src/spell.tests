import ./orbits { Bearing }

// One hoop's contact at each look. The spell begins with the look at `start`.
fn tally_of(contacts: [Int?], start: Int) -> Int {
  var orbits = Orbits(), spell: Spell? = none
  for i, contact in contacts {
    step = Step { was: orbits, now: orbits.after(contact.map(it => Bearing(it.floor_mod(360)))) }
    orbits = step.now
    if spell is some(running) {
      spell = running.after([step], 0.1)
    } else if i == start {
      spell = Spell([step], 0.1)
    }
  }

  (spell else panic("it never began")).tally()
}

// Looks that are 30° apart, so that the thirteenth finishes an orbit.
fn rolling(looks: Int, way: Int) -> List<Int?> { List.filled_by(looks, i => some(30 * i * way)) }

test "an orbit that's under way when the spell begins doesn't count" {
  way = each(1, -1)
  expect tally_of(rolling(12, way), 0) == 0 and tally_of(rolling(13, way), 0) == 1
  expect tally_of(rolling(24, way), 1) == 0 and tally_of(rolling(25, way), 1) == 1
}

test "on a spell's first tick, the orbit that ends doesn't count and the one that begins does" {
  contacts = List.filled_by(30, i => some(25 * i))
  expect tally_of(contacts, 15) == 1 and tally_of(contacts, 16) == 0
}

test "a skip loses only its own orbit, even if that's from before the spell" {
  skip: List<Int?> = [none]
  expect tally_of(rolling(36, 1) + skip + rolling(12, 1), 0) == 2
  expect tally_of(rolling(36, 1) + skip + rolling(13, 1), 0) == 3
  expect tally_of(rolling(6, 1) + skip + rolling(13, 1), 3) == 1
}

test "the tally is the fewest of any hoop's, and the movement is the largest" {
  var hoops = [Orbits(), Orbits()], spell = Spell([Step { was: Orbits(), now: Orbits() }; 2], 0.1)
  for look in 0..=36 {
    steps = List.filled_by(2, i => {
      Step { was: hoops[i], now: hoops[i].after(Bearing(look * (30 - 10 * i) % 360)) }
    })

    hoops = [steps[0].now, steps[1].now]
    spell = spell.after(steps, if look == 7 { 0.3 } else { 0.2 })
  }

  expect hoops[0].count == 3 and spell.tally() == 2 and spell.movement == 0.3
}
