type Score = Int where 40 <= it <= 45

test "each dare keeps its smallest score, and a win is only news if it changes that" (
  wins: List<(Dare, Score)>,
) {
  var scores = Scores()
  for i, (dare, score) in wins {
    earlier = wins[..i].filter(win => win.0 == dare).map(win => win.1)
    win = scores.note(dare, score)
    expect (win == :first) == earlier.is_empty()
    expect (win == :no_better) == earlier.any(other => other <= score)
  }

  for dare in Dare.all {
    expect scores.of(dare) == wins.filter(win => win.0 == dare).map(win => Millimeters(win.1)).min()
  }
}

test "scores are saved under their dares' names" {
  var scores = Scores()
  _ = scores.note(:by_hand, 103)
  saved = `{"best":[["by_hand",103]]}`
  expect json.encode(scores) == saved and json.decode<Scores>(saved) == scores
}
