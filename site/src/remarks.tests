import ./dance
import ./dance_helpers { Circling, circling, meters_per_pixel, pass, records_in, step, three }
import ./keeping_up { are_all_in_step }
import ./movement { Movement }
import ./outline { Outfit }
import ./records { Record }

type Tenths = Int where 1 <= it <= 60
type Pauses = List<Tenths> where it.size <= 4

// After each pause her belt goes in a notch. A record may be found only after she has changed.
test "she ends with the run's latest record, and says if it was in other clothes" (
  pauses: Pauses,
  are_found_late: Bool,
) {
  var dance = Dance([:gold]), records = List<Record>()
  dance.adjust(0.12, 2.0)
  pass(edit dance, 2s)
  dance.shrink()
  for tenths in pauses.map(it => Int(it)) + [300] {
    found = records_in(edit dance, 100ms * tenths)
    if not are_found_late {
      for record in found { dance.note(record) }
    }

    if dance.is_shrinking() { dance.wear(Outfit { belt: dance.outfit.belt + 0.05 }) }
    if are_found_late {
      for record in found { dance.note(record) }
    }

    records.append(found)
  }

  // What she puts on once it's over makes no difference.
  last_clothes = dance.outfit
  dance.wear(Outfit { coat: 1.0 })
  said = remark_on(dance, none)
  latest = records.last() else panic("she can hold 12 cm")
  expect said.contains(" {centimeters(latest.width())} ") and said.contains("hoops already going")
  expect said.contains("Before I changed") == (latest.setting.outfit != last_clothes)
}

type Centimeters = Int where 0 <= it <= 30
type Tempo = Int where 0 <= it <= 60

// An oval that's dragged for a while, at so many tenths of a loop a second.
data Stroke { across: Centimeters, deep: Centimeters, tempo: Tempo, tenths: Tenths, is_new: Bool }
type Strokes = List<Stroke> where it.size <= 6

fn Stroke.hand(self) -> Circling {
  Circling { across: F64(@across) / 100.0, deep: F64(@deep) / 100.0, tempo: F64(@tempo) / 10.0 }
}

fn is_hinting(dance: Dance) -> Bool { remark_on(dance, none).contains("side to side") }

test "in any drag, she hints from four seconds without a loop until she lets the hoops fly" (
  strokes: Strokes,
) {
  var dance = Dance(three), waited = 0
  dance.take_hold()
  for stroke in strokes {
    if stroke.is_new {
      dance.let_go()
      expect not is_hinting(dance)
      dance.take_hold()
      waited = 0
    }

    for count in 0..24 * stroke.tenths {
      was_waiting = dance.grip == :waiting
      step(edit dance, drag: stroke.hand().stride(count))
      if was_waiting and dance.grip == :waiting { waited += 1 }
      if dance.grip == :released { waited = 0 }
      if count % 24 == 23 { expect is_hinting(dance) == (waited >= 4 * 240) }
    }
  }
}

test "the tempo that she names keeps her first three hoops up, in a sway or a circle" {
  var dance = Dance(three)
  dance.take_hold()
  pass(edit dance, 5s)
  named = remark_on(dance, none).words().list().filter_map(word => word.to_float())
  expect named.size == 1

  // Nobody keeps exactly to a tempo.
  (width, depth, tempo) = (each(0.16, 0.3), each(0.0, 1.0, -1.0), named[0] * each(0.9, 1.0, 1.1))
  for count in 0..240 * 35 {
    step(edit dance, drag: circling(width, tempo, depth: depth).stride(count))
    if count > 240 * 5 { expect are_all_in_step(dance) }
  }
}

test "as a hand circles and then stops, she praises it, warns, consoles it and waits" {
  var dance = Dance(three), said = List<Text>()
  pass(edit dance, 5s)
  dance.take_hold()
  for count in 0..240 * 4 {
    step(edit dance, drag: circling(100.0 * meters_per_pixel, 1.5).stride(count))
  }

  for _ in 0..240 * 10 {
    step(edit dance)
    remark = remark_on(dance, none)
    if said.last() != remark { said.push(remark) }
  }

  expect said == [
    "That’s it! Let go when you like, and I’ll carry on.",
    "Wider, and keep the beat. They’re getting away from us.",
    "Never mind. Keep circling, and I’ll pick them up.",
    "Round and round, dear, either way. I’ll let go when I feel it.",
  ]
}

test "each dare has a hint of its own, without figures" {
  hints = Dare.all.map(dare => hint_for(dare))
  expect Set.of(hints).size == 6 and not hints.any(hint => hint.bytes.any(byte => byte.is_digit()))
}

// Letting go is left out of every dare, since she'd carry on with a loop that isn't quite the same.
table words_against(dare: Dare) -> List<Text> {
  :arms    => ["slower", "lower", "let go when you"]
  :hips    => ["quicker", "climb", "higher", "let go when you"]
  :apart   => ["quicker", "climb", "let go when you"]
  :slow    => ["quicker", "speed", "1.5", "about once", "let go when you"]
  :whisper => ["wider", "1.5", "let go when you"]
  :by_hand => ["wider", "let go when you"]
}

// Returns all that she says in a dare, as the strokes are dragged.
fn coaching_in(dare: Dare, outfit: Outfit, strokes: [Stroke]) -> Set<Text> {
  var dance = Dance([:gold]), attempt = Attempt(dare), movement = Movement(), said = Set<Text>()
  dance.perform(dare.setting())
  dance.wear(outfit)
  dance.take_hold()
  for stroke in strokes {
    if stroke.is_new { dance.take_hold() }
    for count in 0..24 * stroke.tenths {
      before = copy dance
      step(edit dance, drag: stroke.hand().stride(count))
      movement.follow(dance.body.hips)
      _ = attempt.follow(before, dance, movement.meters())
      if count % 12 == 0 { said.add(remark_on(dance, none, attempt: attempt)) }
    }
  }

  said
}

fn urges_against(dare: Dare, remark: Str) -> Bool {
  words_against(dare).any(word => remark.lower_ascii().contains(word))
}

test "in any drag, her coaching never urges against the aim" (
  dare: Dare,
  is_coated: Bool,
  strokes: Strokes,
) {
  outfit = Outfit { coat: if is_coated { 1.0 } else { 0.0 } }
  for remark in coaching_in(dare, outfit, strokes) { expect not urges_against(dare, remark) }
}

// The hand is still, then too wide for a spell, then too small to keep up, and then too slow.
test "in every dare she has her say on waiting, a good beat, slipping and sinking" {
  dare = each(Dare.all)
  loops: List<(Centimeters, Tempo)> = [(0, 0), (24, 15), (2, 15), (0, 0), (20, 6)]
  strokes = loops.map(((across, tempo)) => {
    Stroke { across, deep: across, tempo, tenths: 60, is_new: false }
  })

  said = coaching_in(dare, Outfit {}, strokes)
  for line in [next_step(dare), cure_for_slipping(dare), cure_for_sinking(dare)] {
    expect said.has(line)
  }

  expect said.has("Go from side to side, dear: there and back {tempo_to_try(dare)}.")
  for remark in said { expect not urges_against(dare, remark) }
}
