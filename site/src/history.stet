// The last few seconds of the dance, for the drawings that show where things have been, and for the
// word that says which way each hoop is going.
import ./dance { Dance }
import ./plane { Point }

// Ten seconds, at 60 samples a second.
pub const most_samples = 600
const ticks_per_sample = 4
const samples_per_second = 60.0

// A hoop that rises or drops no faster than this, in meters a second, is level.
const creep = 0.015

pub data Sample { hips: Point, heights: List<F64> }

pub type Trend = held | climbing | level | sinking | down

// The oldest sample is first.
pub type History {
  pub readonly samples: List<Sample> = [],
  ticks: Int = 0,
  // For each hoop, how many of the samples have been taken since she last held it.
  flown: List<Int> = List.filled(5, 0),
}
  claim @flown.size == 5 and every count in @flown { 0 <= count <= @samples.size }

pub fn History.new() -> History { History {} }

pub fn History.follow(edit self, dance: Dance) {
  for i, hoop in dance.stack.hoops {
    if dance.is_holding(hoop) { @flown[i] = 0 }
  }

  @ticks = (@ticks + 1) % ticks_per_sample
  if @ticks != 0 { return }
  if @samples.size == most_samples { _ = @samples.remove(0) }
  heights = dance.stack.hoops.map(hoop => hoop.height())
  @samples.push(Sample { hips: dance.body.hips, heights })
  for i, hoop in dance.stack.hoops {
    if not dance.is_holding(hoop) { @flown[i] = min(@flown[i] + 1, @samples.size) }
  }
}

// This goes by where the hoop has really been. Its own `climb` is only what it's trying to do, and
// another hoop or her arms may undo that at every tick.
pub fn History.trend(self, dance: Dance, index: Int) -> Trend {
  claim (result == :held)
    == (dance.grip != :released or dance.stack.hoops[index].pickup is not none)
  claim (result == :down) == (dance.grip == :released and dance.stack.is_down(index))

  claim if result is not (:held | :down)
      and @flown[index] > 120
      and every sample in @samples { 0 <= index < sample.heights.size } {
    agrees_with_heights(result, @samples, index)
  }

  if dance.is_holding(dance.stack.hoops[index]) { return :held }
  if dance.stack.is_down(index) { return :down }
  if @flown[index] == 0 { return :level }

  // Being lifted by her hands isn't climbing, so this looks no further back than her letting go.
  span = samples_in_whole_loops(dance.tempo())
  rise = @rise(index, min(span, @flown[index] - 1))
  limit = creep * F64(span) / samples_per_second
  if rise > limit { :climbing } else if rise < -limit { :sinking } else { :level }
}

// How much higher a hoop is in the newest sample than it was this many samples before.
fn History.rise(self, index: Int, back: Int) -> F64 {
  newest = @samples.size - 1
  @samples[newest].heights[index] - @samples[newest - back].heights[index]
}

// The fewest of her loops that last half a second, which is two seconds at her slowest. A hoop that
// only bobs with each orbit is back at the same height after them.
fn samples_in_whole_loops(tempo: F64) -> Int {
  loops = (tempo / 2.0).ceil()
  (loops / tempo * samples_per_second).round().to_int_clamped(30, 120)
}

// What a hoop's last two seconds call for, where they leave no doubt. It's worked out apart from
// the code, so that one slip can't change both.
spec fn agrees_with_heights(trend: Trend, samples: [Sample], index: Int) -> Bool {
  holds = every back in 1..=120 { gain(samples, index, back).abs() <= 0.003 }
  creeps = every back in 1..=120 { gain(samples, index, back).abs() < 0.015 * F64(back) / 60.0 }
  rises = every back in 1..=120 { gain(samples, index, back) > 0.02 * F64(back) / 60.0 }
  drops = every back in 1..=120 { gain(samples, index, back) < -0.02 * F64(back) / 60.0 }
  (if holds or creeps { trend == :level })
    and (if rises { trend == :climbing })
    and (if drops { trend == :sinking })
}

spec fn gain(samples: [Sample], index: Int, back: Int) -> F64 {
  samples[samples.size - 1].heights[index] - samples[samples.size - 1 - back].heights[index]
}
