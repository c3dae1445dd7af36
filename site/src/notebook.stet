// Her notebook has the least loop that worked in each run of "Smaller each time". A change of
// clothes starts a new line, so one run may have several.
import fields
import json { Json }

import ./lessons { Setting }
import ./wording { hoops_words, outfit_words }

const most_entries = 50

// One line. Its key is a random number that tells it from the others, and its width is in meters.
pub data Entry {
  line_key: Int,
  width: F64,
  tempo: F64,
  hoops: Text,
  outfit: Text,
  // A line that was saved without this is from when a record only had to last for one repeat.
  is_coasted: Bool = true,
}

// Saved notebooks call the key "run".
pub Entry is Json { line_key as "run" }
pub Entry is fields.Fields

// The line for a setting that she could hold.
pub fn entry_for(line_key: Int, setting: Setting) -> Entry {
  Entry {
    line_key,
    width: setting.gesture.width,
    tempo: setting.gesture.tempo,
    hoops: hoops_words(setting.hoops),
    outfit: outfit_words(setting.outfit),
    is_coasted: false,
  }
}

pub data Notebook { entries: List<Entry> = [] }
pub Notebook is Json

// A line is noted again with each smaller repeat, so nothing is lost if the run is interrupted.
pub fn Notebook.note(edit self, entry: Entry) {
  claim @entries.last() is some(last) and identical(last, entry)

  // No other line is lost until there are 50.
  claim if old @entries.size < 50 {
    identical(@entries, (old @entries).filter(other => other.line_key != entry.line_key) + [entry])
  }

  // No "smallest yet" is lost or made wider, so long as there's any line that could go instead.
  spec others = (old @entries).filter(other => other.line_key != entry.line_key)
  claim if any i in 0..others.size { others[i].is_coasted or is_matched(others + [entry], i) } {
    every line in others {
      line.is_coasted or any kept in @entries { identical(kept, line) or is_as_good(kept, line) }
    }
  }

  @entries.retain(other => other.line_key != entry.line_key)
  @entries.push(entry)
  if @entries.size > most_entries { _ = @entries.remove(least_missed(@entries)) }
}

// The place of the line that a full notebook drops. The last is the new one, which always stays.
fn least_missed(lines: [Entry]) -> Int {
  claim 0 <= result < lines.size - 1
  claim if any i in 0..lines.size - 1 { lines[i].is_coasted or is_matched(lines, i) } {
    lines[result].is_coasted or is_matched(lines, result)
  }

  places = List.filled_by(lines.size - 1, i => i)
  var choices = places.filter(i => lines[i].is_coasted)
  if choices.is_empty() { choices = places.filter(i => is_spare(lines, i)) }
  if choices.is_empty() { choices = places }
  choices.max_by(i => lines[i].width) else panic("a full notebook has older lines")
}

// Whether the "smallest yet" for this line's hoops would be the same without it.
fn is_spare(lines: [Entry], index: Int) -> Bool {
  claim result == is_matched(lines, index)

  line = lines[index]
  for i, other in lines {
    if i != index
        and other.hoops == line.hoops
        and not other.is_coasted
        and other.width <= line.width {
      return true
    }
  }

  false
}

spec fn is_as_good(other: Entry, line: Entry) -> Bool {
  other.hoops == line.hoops and not other.is_coasted and other.width <= line.width
}

spec fn is_matched(lines: [Entry], index: Int) -> Bool {
  any i in 0..lines.size { i != index and is_as_good(lines[i], lines[index]) }
}

// The smallest record for just these hoops, in this order.
pub fn Notebook.least(self, hoops: Str) -> F64? {
  claim if result is some(least) {
    any entry in @entries {
      entry.hoops == hoops and not entry.is_coasted and identical(entry.width, least)
    }
  } else {
    every entry in @entries { entry.hoops != hoops or entry.is_coasted }
  }

  alike = @entries.filter(entry => entry.hoops == hoops and not entry.is_coasted)
  alike.min_by(entry => entry.width)?.width
}
