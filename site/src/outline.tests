const hips = 0.77
const waist = 1.12

test "in her dress, she is narrow at the waist and wide at the hips" {
  expect Outfit {}.radius_at(waist).is_near(0.112, 1e-6)
  expect Outfit {}.radius_at(hips).is_near(0.21, 1e-6)
}

test "the whole coat hides her waist, and leaves her legs alone" {
  coat = Outfit { coat: 1.0 }
  for cm in 60..130 {
    expect coat.radius_at(F64(cm) / 100.0) > coat.radius_at(F64(cm + 1) / 100.0)
  }

  expect coat.radius_at(knees) == Outfit {}.radius_at(knees)
}

test "a tight belt pinches her to the same size, with or without the coat" {
  for coat in [0.0, 0.5, 1.0] {
    belted = Outfit { coat, belt: 1.0, belt_height: waist }
    expect belted.radius_at(waist).is_near(0.08064, 1e-6)
    expect belted.radius_at(0.7).is_near(Outfit { coat }.radius_at(0.7), 1e-6)
  }
}

test "her feet stay put, her hips move fully, and her head hardly does" {
  expect sway_at(0.0) == 0.0 and sway_at(1.0) == 1.0 and sway_at(1.65) < 0.25
}
