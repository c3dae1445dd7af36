import ./dance { Happening }
import ./outline { Outfit }
import ./plane { origin }
import ./records { Record, record_of }

type Tenths = Int where 1 <= it <= 60
type Pauses = List<Tenths> where it.size <= 4

fn pass(edit dance: Dance, tenths: Int) -> List<Record> {
  var happenings = List<Happening>()
  for _ in 0..24 * tenths { dance.advance(origin, edit happenings) }
  happenings.filter_map(it => if it is :repeat(repeat) { record_of(repeat) } else { none })
}

// After each pause her belt goes in a notch. A record may be found only after she has changed.
test "she ends with the run's latest record, and says if it was in other clothes" (
  pauses: Pauses,
  are_found_late: Bool,
) {
  var dance = Dance([:gold]), records = List<Record>()
  dance.adjust(0.12, 2.0)
  _ = pass(edit dance, 20)
  dance.shrink()
  for tenths in pauses.map(it => Int(it)) + [300] {
    found = pass(edit dance, tenths)
    if not are_found_late {
      for record in found { dance.note(record) }
    }

    if dance.is_shrinking() { dance.wear(Outfit { belt: dance.outfit.belt + 0.05 }) }
    if are_found_late {
      for record in found { dance.note(record) }
    }

    records.append(found)
  }

  // What she puts on once it's over makes no difference.
  last_clothes = dance.outfit
  dance.wear(Outfit { coat: 1.0 })
  said = remark_on(dance, none)
  latest = records.last() else panic("she can hold 12 cm")
  expect said.contains(" {centimeters(latest.width())} ")
  expect said.contains("Before I changed") == (latest.setting.outfit != last_clothes)
}
