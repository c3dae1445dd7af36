fn entry(run: Int, width: F64, is_coasted: Bool = false) -> Entry {
  Entry { run, width, tempo: 1.0, hoops: "Gold", outfit: "", is_coasted }
}

test "a run has one line, however often it's noted" {
  var notebook = Notebook {}
  expect notebook.least("Gold") is none
  for (run, width) in [(1, 0.05), (1, 0.04), (2, 0.07)] { notebook.note(entry(run, width)) }
  expect notebook.entries == [entry(1, 0.04), entry(2, 0.07)] and notebook.least("Gold") == 0.04
}

test "a full notebook drops its widest loop, and keeps the newest and the best" {
  var notebook = Notebook {}
  for run in 1..=51 { notebook.note(entry(run, F64(run))) }
  expect notebook.entries.map(it => it.run) == List.filled_by(49, i => i + 1) + [51]
}

test "a coasted line is never the smallest yet" {
  var notebook = Notebook { entries: [entry(1, 0.04, is_coasted: true)] }
  expect notebook.least("Gold") is none
  notebook.note(entry(2, 0.054))
  expect notebook.entries.size == 2 and notebook.least("Gold") == 0.054
}

test "the smallest yet counts only lines with the same hoops, in the same order" {
  var notebook = Notebook {}
  lines = [("Lilac", 0.02), ("Gold, Lilac", 0.06), ("Lilac, Gold", 0.04), ("Gold, Lilac", 0.05)]
  for run, (hoops, width) in lines { notebook.note(Entry { ..entry(run, width), hoops }) }
  expect notebook.least("Gold, Lilac") == 0.05 and notebook.least("Lilac, Gold") == 0.04
  expect notebook.least("Lilac") == 0.02 and notebook.least("Gold") is none
}

type Millimeters = Int where 1 <= it <= 320

test "a full notebook only ever drops one line, and no other that it had is wider" (
  widths: List<Millimeters>,
) {
  var notebook = Notebook {}
  for run in 0..50 { notebook.note(entry(run, F64(run * 37 % 50 + 10) / 1000.0)) }
  for i, width in widths {
    before = copy notebook.entries
    notebook.note(entry(50 + i, F64(width) / 1000.0))
    dropped = before.filter(line => not notebook.entries.has(line))
    expect notebook.entries.size == 50 and dropped.size == 1
    expect before.all(line => line.width <= dropped[0].width)
  }
}

test "a full notebook drops its coasted lines, from the widest, before any other" (
  coasted: List<Millimeters>,
) {
  var notebook = Notebook {}
  for run in 0..50 {
    width = F64(run * 37 % 50 + 10) / 1000.0
    notebook.note(entry(run, width, is_coasted: coasted.any(mm => mm % 50 == run)))
  }

  doomed = notebook.entries.filter(line => line.is_coasted).sorted_by(line => -line.width)
  for i, line in doomed {
    kept = notebook.entries.filter(other => other != line)
    notebook.note(entry(50 + i, 0.32))
    expect notebook.entries == kept + [entry(50 + i, 0.32)]
  }
}
