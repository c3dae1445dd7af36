// The six dares, and what each asks of the dance.
import ./dance { Dance }
import ./hoop { Hoop, Kind, micrometers_per_meter }
import ./keeping_up { is_in_step }
import ./lessons { Setting, opening_loop }
import ./outline { knees }
import ./stack { Kinds }

// Scores are saved under these names. A limit is in meters, or in orbits a second.
pub table Dare | title: Str         | aim: Str                                 | limit: F64 {
  arms         | "Up to her arms"   | "At 120 cm or higher"                    | 1.2
  hips         | "Down on her hips" | "All at 90 cm or lower"                  | 0.9
  apart        | "Part them"        | "At least 25 cm apart"                   | 0.25
  slow         | "The slow five"    | "None circling over 0.88 times a second" | 0.88
  whisper      | "A whisper"        | "Her movement at most 4.8 cm"            | 0.048
  by_hand      | "By hand"          | "You’re dragging, and her movement is at most 14 cm" | 0.14
}

pub table hoops_for(dare: Dare) -> Kinds {
  :arms             => [:lilac]
  :hips or :by_hand => [:gold, :sky, :lilac]
  :apart            => [:gold, :lilac]
  :slow             => [:gold, :coral, :sky, :mint, :lilac]
  :whisper          => [:gold]
}

// Why there's no spell.
pub type Lapse = held | picked_up(Kind) | fallen(Kind) | lagging(Kind) | not_dragging | off_aim

pub fn Dare.setting(self) -> Setting { Setting { hoops: hoops_for(self), gesture: opening_loop() } }

// The figure that's held against the limit.
pub fn Dare.figure(self, dance: Dance, movement: F64) -> F64 {
  hoops = dance.stack.hoops
  (top, bottom) = (hoops[0], hoops[hoops.size - 1])
  match self {
    :arms => bottom.height()
    :hips => top.height()
    :apart => F64(top.level - bottom.level) / micrometers_per_meter
    :slow => quickest_tempo(hoops)
    :whisper | :by_hand => movement
  }
}

fn quickest_tempo(hoops: [Hoop]) -> F64 {
  claim every hoop in hoops { not (hoop.tempo.abs() > result) }
  claim result == 0.0 or any hoop in hoops { hoop.tempo.abs() == result }

  var quickest = 0.0
  for hoop in hoops {
    if hoop.tempo.abs() > quickest { quickest = hoop.tempo.abs() }
  }

  quickest
}

// The height that's drawn as a line on the stage.
pub fn Dare.line(self) -> F64? {
  if self is :arms | :hips { @limit } else { none }
}

pub fn Dare.wants_more(self) -> Bool { self is :arms | :apart }

pub fn Dare.accepts(self, figure: F64) -> Bool {
  if @wants_more() { figure >= @limit } else { figure <= @limit }
}

// What keeps a tick out of a spell, if anything does. She can gather the hoops and fling them again
// within one tick, so it's the dance before it that says whether they flew.
pub fn Dare.lapse(self, before: Dance, after: Dance, movement: F64) -> Lapse? {
  claim (result is none) == keeps_spell(self, before, after, movement)

  if before.grip != :released or after.grip != :released { return :held }
  if before.stack.hoops.first_where(hoop => hoop.is_picked_up()) is some(taken) {
    return :picked_up(taken.kind)
  }

  for hoop in after.stack.hoops {
    if hoop.height() <= knees { return :fallen(hoop.kind) }
  }

  for hoop in after.stack.hoops {
    if not is_in_step(after, hoop) { return :lagging(hoop.kind) }
  }

  if self == :by_hand and after.lead is not :player(_) { return :not_dragging }
  if @accepts(@figure(after, movement)) { none } else { :off_aim }
}

// The rule, worked out apart from the code and with the README's own figures.
pub spec fn keeps_spell(dare: Dare, before: Dance, after: Dance, movement: F64) -> Bool {
  before.grip == :released
    and after.grip == :released
    and meets_aim(dare, after, movement)
    and (every hoop in before.stack.hoops { hoop.pickup is none })
    and every hoop in after.stack.hoops {
      hoop.pickup is none and hoop.height() > 0.45 and hoop.tempo.abs() > 0.8 * after.tempo()
    }
}

spec fn meets_aim(dare: Dare, dance: Dance, movement: F64) -> Bool {
  hoops = dance.stack.hoops
  match dare {
    :arms => every hoop in hoops { hoop.height() >= 1.2 }
    :hips => every hoop in hoops { hoop.height() <= 0.9 }
    :apart => F64(hoops[0].level - hoops[hoops.size - 1].level) / 1e6 >= 0.25
    :slow => every hoop in hoops { hoop.tempo.abs() <= 0.88 }
    :whisper => movement <= 0.048
    :by_hand => dance.lead is :player(_) and movement <= 0.14
  }
}
