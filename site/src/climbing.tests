import ./dance { Dance }
import ./dance_helpers { pass }
import ./gesture { Shape }

test "a hoop settles where climbing gives way to sinking" {
  kind = each(Kind.all)
  outfit = each(Outfit {}, Outfit { belt: 1.0, belt_height: 1.0 }, Outfit { coat: 1.0, belt: 0.6 })
  var dance = Dance([kind])
  dance.wear(outfit)
  dance.adjust(0.14, each(1.3, 2.0))
  pass(edit dance, 20s)

  height = dance.stack.hoops[0].height()
  expect would_climb(kind, height - 0.01, outfit, dance.gesture)
  expect not would_climb(kind, height + 0.01, outfit, dance.gesture)
}

test "at a slow tempo, there's nowhere on her dress for a hoop to climb" {
  gesture = Gesture { shape: Shape.oval(1.0), width: 0.14, tempo: 0.7 }
  for cm in 0..130 {
    expect not would_climb(:sky, F64(cm) / 100.0, Outfit {}, gesture)
  }
}
