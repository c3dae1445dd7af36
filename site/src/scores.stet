// Each dare's smallest score. A score is kept just as it's shown, to 0.1 cm.
import json { Json }

import ./dares { Dare }

pub type Millimeters = Int where it >= 0

// Only a first win, or one that shows a smaller score, is worth a celebration.
pub type Win = first | smaller | no_better

pub type Scores { best: Map<Dare, Millimeters> = Map() }
  // No score is ever lost, or gets worse.
  claim every pub method {
    every dare, was in old @best { @best.get(dare) is some(now) and now <= was }
  }

pub Scores is Json

pub fn Scores.new() -> Scores { Scores {} }

pub fn Scores.of(self, dare: Dare) -> Millimeters? { @best.get(dare) }

pub fn Scores.note(edit self, dare: Dare, score: Millimeters) -> Win {
  claim match old @best.get(dare) {
    none => @best.get(dare) == score and result == :first
    some(was) => @best.get(dare) == min(was, score)
      and result == (if score < was { :smaller } else { :no_better })
  }

  claim every other: Dare { other == dare or @best.get(other) == old @best.get(other) }

  win = match @of(dare) {
    none => Win.first
    some(best) => if score < best { :smaller } else { :no_better }
  }

  if win != :no_better { @best[dare] = score }
  win
}

pub fn score_for(meters: F64) -> Millimeters {
  Millimeters((meters * 1000.0).round().to_int() else panic("her hips are always somewhere"))
}

test score_for {
  0.16    => 160
  0.04549 => 45
  0.04551 => 46
}
