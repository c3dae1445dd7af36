// She repeats a gesture, a little smaller each time, to find the least that keeps the hoops up.
import ./body { tick }
import ./records { Record }

// Each repeat is this much of the one before, until there's nothing left to see.
const shrink = 0.95
const vanishing_width = 0.001

pub type Shrinking {
  // A run is one press of "Smaller each time", and the dance numbers them.
  pub readonly run: Int,
  pub readonly width: F64,
  // How far she is through this repeat, in turns, and whether she has changed clothes during it.
  pub readonly done: F64 = 0.0,
  pub readonly is_mixed: Bool = false,
  // How often she has changed clothes since the first repeat.
  pub readonly changes: Int = 0,
  // The latest repeat that she could hold, in these clothes or earlier ones.
  pub readonly record: Record? = none,
}
  claim 0.0 <= @width <= 1.0
  // She never forgets a record, except for a later one.
  claim every pub method except [note] { identical(@record, old @record) }

pub fn Shrinking.new(run: Int, width: F64) -> Shrinking {
  require 0.0 <= width <= 1.0

  claim result.width == width and result.done == 0.0 and result.record is none

  Shrinking { run, width }
}

// Follows one tick, and returns whether it ends a repeat.
pub fn Shrinking.follow(edit self, tempo: F64) -> Bool {
  @done += tempo * tick
  @done >= 1.0
}

pub fn Shrinking.end_repeat(edit self) {
  claim if old @width > 0.0 { @width < old @width } else { @width == 0.0 }
  claim if old @width >= 0.001 { @width == 0.95 * old @width }

  (@done, @is_mixed) = (@done - 1.0, false)
  @width = if @width < vanishing_width { 0.0 } else { @width * shrink }
}

pub fn Shrinking.change_clothes(edit self) {
  @changes += 1
  @is_mixed = @done > 0.0
}

// A record takes a moment to find, so it may be left over from an earlier run.
pub fn Shrinking.note(edit self, record: Record) {
  claim identical(self, Shrinking { ..old self, record: @record })
  claim identical(@record, if record.run == @run { some(record) } else { old @record })

  if record.run == @run { @record = record }
}
