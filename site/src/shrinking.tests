test "one hoop that's half a turn behind is a slip, though the others keep up" {
  hoops = [2.0, -1.9, 2.0].map(tempo => Hoop { kind: :sky, level: 1_000_000, tempo })
  var pace = Pace(3), repeats = 0

  // It loses a tenth of a turn each second.
  for count in 1..=1230 {
    if pace.follow(2.0, hoops) { repeats += 1 }
    if count == 1190 { expect not pace.has_slipped() }
  }

  expect pace.has_slipped() and repeats == 10
}
