// Her notebook has a line for each time that she shrank a loop, with the least that worked.
import fields
import json { Json }

const most_entries = 50

// `run` tells one shrinking from another. The width is in meters.
pub data Entry {
  run: Int,
  width: F64,
  tempo: F64,
  hoops: Text,
  outfit: Text,
  // A line that was saved without this is from when a record only had to last for one repeat.
  is_coasted: Bool = true,
}

pub Entry is Json
pub Entry is fields.Fields

pub data Notebook { entries: List<Entry> = [] }
pub Notebook is Json

// A run is noted again with each smaller repeat, so nothing is lost if it's interrupted.
pub fn Notebook.note(edit self, entry: Entry) {
  claim @entries.last() is some(last) and identical(last, entry)

  // No other run's line is lost until there are 50.
  claim if old @entries.size < 50 {
    identical(@entries, (old @entries).filter(other => other.run != entry.run) + [entry])
  }

  @entries.retain(other => other.run != entry.run)
  if @entries.size >= most_entries
      and @entries.max_by(other => (other.is_coasted, other.width)) is some(worst) {
    run = worst.run
    @entries.retain(other => other.run != run)
  }

  @entries.push(entry)
}

// The smallest record for just these hoops, in this order.
pub fn Notebook.least(self, hoops: Str) -> F64? {
  claim if result is some(least) {
    any entry in @entries {
      entry.hoops == hoops and not entry.is_coasted and identical(entry.width, least)
    }
  } else {
    every entry in @entries { entry.hoops != hoops or entry.is_coasted }
  }

  alike = @entries.filter(entry => entry.hoops == hoops and not entry.is_coasted)
  alike.min_by(entry => entry.width)?.width
}
