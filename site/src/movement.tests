import ./plane { origin, point }

fn stay(edit movement: Movement, at: Point, ticks: Int) {
  for _ in 0..ticks { movement.follow(at) }
}

test "a place counts for just two seconds" {
  var movement = Movement()
  expect movement.meters() == 0.0
  movement.follow(point(0.375, 0.5))
  stay(edit movement, origin, 480)
  expect movement.meters() == 0.625
  movement.follow(origin)
  expect movement.meters() == 0.0
}

type Centimeters = Int where -16 <= it <= 16
type Ticks = Int where 1 <= it <= 300
data Stay { x: Centimeters, y: Centimeters, ticks: Ticks }
type Stays = List<Stay> where it.size <= 12

test "her movement is the greatest distance between any two places of the last two seconds" (
  stays: Stays,
) {
  var movement = Movement(), path = List<Point>()
  for next in stays {
    at = point(F64(next.x), F64(next.y)) / 100.0
    stay(edit movement, at, next.ticks)
    path.grow_by(next.ticks, at)

    recent = path[max(path.size - 1 - 2 * 240, 0)..]
    var greatest = 0.0
    for a in recent {
      for b in recent { greatest = max(greatest, (a - b).length()) }
    }

    expect movement.meters() == greatest
  }
}
