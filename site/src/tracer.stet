// Finds loops in the path of her hips. It cuts the path wherever they turn back from the left or
// the right, and any two pieces in a row make a loop.
import ./body { tick }
import ./gesture { Gesture }
import ./plane { Point }

// Her hips have to come back this many meters before it counts as turning.
const turning_distance = 0.004

// After two seconds with no turn, the loop has been given up.
const longest_piece = 480

pub type Tracer {
  // The last whole piece, and the one that's growing.
  last_piece: List<Point> = [],
  piece: List<Point> = [],
  // The first piece starts wherever the drag did, and so it isn't half a loop.
  has_turned: Bool = false,
  // This is 1 while her hips are going right, and -1 while they're going left.
  way: F64 = 1.0,
  furthest: Int = 0,
}

// `phase` is how far her hips already are into the next loop.
pub data Loop { gesture: Gesture, phase: F64 }

pub fn Tracer.new() -> Tracer { Tracer {} }

// Takes where her hips are at each tick, and returns a loop whenever they finish one.
pub fn Tracer.add(edit self, hips: Point) -> Loop? {
  if @piece.size > longest_piece { self = Tracer {} }
  @piece.push(hips)
  behind = (@piece[@furthest].x - hips.x) * @way
  if behind < 0.0 { @furthest = @piece.size - 1 }
  if behind < turning_distance { return none }

  found = @loop_to_turn()
  self = Tracer {
    last_piece: if @has_turned { copy @piece[..@furthest] } else { [] },
    piece: copy @piece[@furthest..],
    has_turned: (@piece[@furthest].x - @piece[0].x) * @way >= turning_distance,
    way: -@way,
    furthest: @piece.size - 1 - @furthest,
  }

  found
}

fn Tracer.loop_to_turn(self) -> Loop? {
  if @last_piece.is_empty() { return none }
  path = @last_piece + @piece[..@furthest + 1]
  ticks = F64(path.size - 1)
  gesture = try Gesture.of_path(path, ticks * tick)
  Loop { gesture, phase: F64(@piece.size - 1 - @furthest) / ticks }
}
