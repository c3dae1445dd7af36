// The last few seconds of the dance, for the drawings that show where things have been.
import ./dance { Dance }
import ./plane { Point }

// Ten seconds, at 60 samples a second.
pub const most_samples = 600
const ticks_per_sample = 4

pub data Sample { hips: Point, heights: List<F64> }

// The oldest sample is first.
pub type History { pub readonly samples: List<Sample> = [], ticks: Int = 0 }

pub fn History.new() -> History { History {} }

pub fn History.follow(edit self, dance: Dance) {
  @ticks = (@ticks + 1) % ticks_per_sample
  if @ticks != 0 { return }
  if @samples.size == most_samples { _ = @samples.remove(0) }
  heights = dance.stack.hoops.map(hoop => hoop.height())
  @samples.push(Sample { hips: dance.body.hips, heights })
}
