test "one hoop that's half a turn behind is a slip, though the others keep up" {
  expect not Pace { hers: 10.0, hoops: [10.0, -9.51, 10.0] }.has_slipped()
  expect Pace { hers: 10.0, hoops: [10.0, -9.49, 10.0] }.has_slipped()
}
