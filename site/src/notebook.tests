fn entry(line_key: Int, width: F64, is_coasted: Bool = false) -> Entry {
  Entry { line_key, width, tempo: 1.0, hoops: "Gold", outfit: "", is_coasted }
}

test "a key has one line, however often it's noted" {
  var notebook = Notebook {}
  expect notebook.least("Gold") is none
  for (line_key, width) in [(1, 0.05), (1, 0.04), (2, 0.07)] {
    notebook.note(entry(line_key, width))
  }

  expect notebook.entries == [entry(1, 0.04), entry(2, 0.07)] and notebook.least("Gold") == 0.04
}

test "if its lines are all for the same hoops, a full notebook drops the widest but for the new one" {
  var notebook = Notebook {}
  for line_key in 1..=51 { notebook.note(entry(line_key, F64(line_key))) }
  expect notebook.entries.map(it => it.line_key) == List.filled_by(49, i => i + 1) + [51]
}

test "a notebook is saved under the names that it has always had" {
  notebook = Notebook { entries: [entry(7, 0.054)] }
  saved =
    `{"entries":[{"run":7,"width":0.054,"tempo":1,"hoops":"Gold","outfit":"","is_coasted":false}]}`
  expect json.encode(notebook) == saved and json.decode<Notebook>(saved) == notebook
}

test "a coasted line is never the smallest yet" {
  var notebook = Notebook { entries: [entry(1, 0.04, is_coasted: true)] }
  expect notebook.least("Gold") is none
  notebook.note(entry(2, 0.054))
  expect notebook.entries.size == 2 and notebook.least("Gold") == 0.054
}

test "the smallest yet counts only lines with the same hoops, in the same order" {
  var notebook = Notebook {}
  lines = [("Lilac", 0.02), ("Gold, Lilac", 0.06), ("Lilac, Gold", 0.04), ("Gold, Lilac", 0.05)]
  for line_key, (hoops, width) in lines { notebook.note(Entry { ..entry(line_key, width), hoops }) }
  expect notebook.least("Gold, Lilac") == 0.05 and notebook.least("Lilac, Gold") == 0.04
  expect notebook.least("Lilac") == 0.02 and notebook.least("Gold") is none
}

type Millimeters = Int where 1 <= it <= 320

test "if its lines are all for the same hoops, each new one drops just one, and no older is wider" (
  widths: List<Millimeters>,
) {
  var notebook = Notebook {}
  for line_key in 0..50 {
    notebook.note(entry(line_key, F64(line_key * 37 % 50 + 10) / 1000.0))
  }

  for i, width in widths {
    before = copy notebook.entries
    notebook.note(entry(50 + i, F64(width) / 1000.0))
    dropped = before.filter(line => not notebook.entries.has(line))
    expect notebook.entries.size == 50 and dropped.size == 1
    expect before.all(line => line.width <= dropped[0].width)
  }
}

test "a full notebook drops its coasted lines, from the widest, before any other" (
  coasted: List<Millimeters>,
) {
  var notebook = Notebook {}
  for line_key in 0..50 {
    width = F64(line_key * 37 % 50 + 10) / 1000.0
    notebook.note(entry(line_key, width, is_coasted: coasted.any(mm => mm % 50 == line_key)))
  }

  doomed = notebook.entries.filter(line => line.is_coasted).sorted_by(line => -line.width)
  for i, line in doomed {
    kept = notebook.entries.filter(other => other != line)
    notebook.note(entry(50 + i, 0.32))
    expect notebook.entries == kept + [entry(50 + i, 0.32)]
  }
}

// Few sets of hoops and few widths, so that lines often share them.
type Few = Int where 0 <= it < 8
type Lines = List<(Few, Few, Bool)> where it.size <= 12

fn line(line_key: Int, set: Int, cm: Int, is_coasted: Bool = false) -> Entry {
  Entry { ..entry(line_key, F64(cm + 1) / 100.0, is_coasted: is_coasted), hoops: "set {set}" }
}

fn smallest_yet(lines: [Entry], hoops: Str) -> F64? {
  Notebook { entries: copy lines }.least(hoops)
}

test "a full notebook drops a coasted line, or else the widest that no smallest yet needs" (
  drawn: Lines,
  set: Few,
  cm: Few,
) {
  // The rest of its lines are each the only one for their hoops.
  lines = List.filled_by(50, line_key => {
    (hoops, width, is_old) =
      drawn.get(line_key) else return line(line_key, line_key + 8, line_key % 10)
    line(line_key, hoops, width, is_coasted: is_old and hoops == 7)
  })

  newest = line(50, set, cm)
  var notebook = Notebook { entries: lines }
  notebook.note(newest)
  dropped = lines.filter(it => not notebook.entries.has(it))
  expect dropped.size == 1 and notebook.entries == lines.filter(it => it != dropped[0]) + [newest]

  all = lines + [newest]
  spare = lines.filter(
    it => smallest_yet(all.filter(other => other != it), it.hoops) == smallest_yet(all, it.hoops)
  )
  choices = [lines.filter(it => it.is_coasted), spare, lines].first_where(it => not it.is_empty())
  expect choices is some(allowed)
    and allowed.has(dropped[0])
    and allowed.all(it => it.width <= dropped[0].width)
}
