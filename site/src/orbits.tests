// Rolls the contact a degree at a time. Both ends may be any number of turns from zero.
fn roll(edit orbits: Orbits, from: Int, to: Int) {
  for step in 0..=(to - from).abs() {
    degrees = if to > from { from + step } else { from - step }
    orbits = orbits.after(degrees.floor_mod(360))
  }
}

test "an orbit counts on its last degree, from any start and in either direction" (
  start: Bearing,
  is_clockwise: Bool,
) {
  way = if is_clockwise { 1 } else { -1 }
  var orbits = Orbits()
  roll(edit orbits, start, start + 359 * way)
  expect orbits.count == 0
  roll(edit orbits, start + 359 * way, start + 360 * way)
  expect orbits.count == 1
  roll(edit orbits, start + 360 * way, start + 1440 * way)
  expect orbits.count == 4
}

test "a moment out of contact starts the orbit over, and keeps the earlier ones" {
  var orbits = Orbits()
  roll(edit orbits, 0, 710)
  orbits = orbits.after(none)
  roll(edit orbits, 711, 1070)
  expect orbits.count == 1
  roll(edit orbits, 1070, 1071)
  expect orbits.count == 2
}

test "rocking to and fro is no orbit, however far it travels" {
  var orbits = Orbits()
  for _ in 0..5 {
    roll(edit orbits, 0, 350)
    roll(edit orbits, 350, 0)
  }

  expect orbits.count == 0
}

test "a hoop that's knocked from side to side isn't orbiting" {
  var orbits = Orbits()
  for knock in 0..20 { orbits = orbits.after(knock * 120 % 360) }
  expect orbits.count == 0
}
