import ./dance
import ./dance_helpers { pass, step, three }
import ./outline { Outfit }

fn begin(dare: Dare) -> Dance {
  var dance = Dance([:gold])
  dance.perform(dare.setting())
  dance
}

test "each dare has its hoops, her dress and the opening loop" {
  expect Dare.all.map(dare => dare.setting().hoops.map(kind => kind.name).join(" ")) == [
    "lilac",
    "gold sky lilac",
    "gold lilac",
    "gold coral sky mint lilac",
    "gold",
    "gold sky lilac",
  ]

  setting = each(Dare.all).setting()
  expect setting.outfit == Outfit {} and setting.gesture == Dance([:gold]).gesture
}

// The hoop list then shows 106, 104 and 100 cm.
test "each dare reads its own figure from the opening dance" {
  var dance = Dance(three)
  pass(edit dance, 20s)
  for i, expected in [1.0, 1.06, 0.06, 1.3, 0.5, 0.5] {
    expect Dare.all[i].figure(dance, 0.5).is_near(expected, 0.009)
  }
}

test "an aim is met at its very limit, and not by a figure that only rounds to it" {
  (dare, limit, beyond) = each(
    (Dare.arms, 1.2, 1.199999),
    (:hips, 0.9, 0.900001),
    (:apart, 0.25, 0.249999),
    (:slow, 0.88, 0.880001),
    (:whisper, 0.048, 0.048001),
    (:by_hand, 0.14, 0.140001),
  )

  expect dare.accepts(limit) and not dare.accepts(beyond)
}

test "as the hoops are flung, fly, lag and fall, a lapse gives the reason" {
  var dance = begin(:whisper), lapses = List<Lapse?>()
  for count in 0..240 * 20 {
    if count == 240 * 3 { dance.adjust(0.01, 1.3) }
    before = copy dance
    step(edit dance)
    lapse = Dare.whisper.lapse(before, dance, if count < 240 { 0.16 } else { 0.04 })
    if not lapses.has(lapse) { lapses.push(lapse) }
  }

  expect lapses == [some(:held), some(:off_aim), none, some(:lagging(:gold)), some(:fallen(:gold))]
}

test "her own dancing is never by hand" {
  var dance = begin(:by_hand)
  pass(edit dance, 1s)
  expect Dare.by_hand.lapse(dance, dance, 0.1) == :not_dragging
}
