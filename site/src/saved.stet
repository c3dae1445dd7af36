// What's kept in the browser: her notebook, and the dares' scores.
import storage

import ./dares { Dare }
import ./hoop { Kind }
import ./notebook { Entry, Notebook }
import ./scores { Millimeters, Scores, Win }
import ./wording { hoops_words }

live notebook_slot = storage.slot("notebook", Notebook {})
live scores_slot = storage.slot("scores", Scores())

pub live lines = @notebook_slot.value.entries

pub fn smallest_yet(hoops: [Kind]) -> F64? { @notebook_slot.value.least(hoops_words(hoops)) }

pub fn note_line(entry: Entry) { @notebook_slot.change(notebook => notebook.note(entry)) }

pub fn best_score(dare: Dare) -> Millimeters? { @scores_slot.value.of(dare) }

pub fn note_win(dare: Dare, score: Millimeters) -> Win {
  @scores_slot.change(scores => scores.note(dare, score))
}
