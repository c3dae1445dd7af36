import ../dance_helpers { pass, step, three, uneven_stride }

test "her face is serene, then startled as a hoop falls, and attentive once they're all down" {
  var dance = Dance(three)
  pass(edit dance, 5s)
  expect face_for(dance) == artwork.serene_face
  dance.adjust(0.16, 1.0)
  pass(edit dance, 10s)
  expect face_for(dance) == artwork.startled_face
  dance.adjust(0.16, 0.5)
  pass(edit dance, 20s)
  expect dance.stack.are_all_down() and face_for(dance) == artwork.attentive_face
}

test "her face stays serene while the hoops surge and lag in an uneven circle" {
  var dance = Dance(three)
  pass(edit dance, 5s)
  dance.take_hold()
  for count in 0..240 * 8 { step(edit dance, drag: uneven_stride(count)) }
  dance.let_go()
  for _ in 0..240 * 20 {
    step(edit dance)
    expect face_for(dance) == artwork.serene_face
  }
}
