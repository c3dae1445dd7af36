// The rehearsal room behind her, in the evening. It's drawn in meters, from her feet.
import browser
import math { pi }

import ../plane { origin, point }
import ./ink { Pen, dot, fill, glow, stroke, trace_line }

// Where the floor meets the back wall.
const skirting = -0.46

// This is further than any screen shows.
const far = 6.0

const lamplight = "255 214 160"

pub fn draw_room(pen: Pen) {
  pen.fill_style = "#142a31"
  pen.fill_rect(-far, -far, 2.0 * far, far + skirting)
  glow(pen, point(0.0, -1.2), 1.7, 1.6, "70 130 130", 0.5)
  draw_window(pen, -1.0)
  draw_window(pen, 1.0)
  draw_barre(pen)
  draw_floor(pen)
}

fn draw_window(pen: Pen, middle: F64) {
  (half, sill, spring) = (0.24, -1.3, -1.8)
  dusk = pen.create_linear_gradient(0, spring - half, 0, sill)
  dusk.add_color_stop(0, "#1d3350")
  dusk.add_color_stop(0.6, "#46486a")
  dusk.add_color_stop(1, "#96676a")
  pen.begin_path()
  pen.arc(middle, spring, half, pi, 0)
  pen.line_to(middle + half, sill)
  pen.line_to(middle - half, sill)
  pen.close_path()
  pen.fill_style = dusk
  pen.fill()
  stroke(pen, "#0f2127", 0.03)

  for (x, y) in [(-0.13, -1.88), (0.09, -1.95), (0.16, -1.72), (-0.07, -1.66)] {
    dot(pen, point(middle + x * middle, y), 0.004, "#d8dcf0")
  }

  trace_line(pen, [point(middle, spring - half), point(middle, sill)])
  stroke(pen, "#0f2127", 0.014)
  for y in [spring, (spring + sill) / 2.0] {
    trace_line(pen, [point(middle - half, y), point(middle + half, y)])
    stroke(pen, "#0f2127", 0.014)
  }
}

// It's kept dim, since the hoops pass in front of it.
fn draw_barre(pen: Pen) {
  pen.fill_style = "rgb(6 16 20 / 0.3)"
  pen.fill_rect(-far, -1.1, 2.0 * far, 0.012)
  for post in -6..6 { pen.fill_rect(F64(post) * 1.1 + 0.54, -1.13, 0.02, 0.09) }
  pen.fill_style = "#3c4038"
  pen.fill_rect(-far, -1.15, 2.0 * far, 0.024)
}

fn draw_floor(pen: Pen) {
  pen.fill_style = "#0e1e24"
  pen.fill_rect(-far, skirting - 0.07, 2.0 * far, 0.07)
  pen.fill_style = "#30211c"
  pen.fill_rect(-far, skirting, 2.0 * far, far)

  // The boards fan out toward the viewer, in three shades of wood.
  for board in -24..24 {
    (left, right) = (F64(board) * 0.15, F64(board + 1) * 0.15)
    near = skirting + 2.0
    trace_line(pen, [
      point(left, skirting),
      point(right, skirting),
      point(right * 3.4, near),
      point(left * 3.4, near),
    ])
    fill(
      pen,
      "rgb(190 120 70 / {0.05 + 0.025 * F64((board * board + 2 * board).floor_mod(7) % 3)})",
    )
    stroke(pen, "rgb(20 10 8 / 0.35)", 0.004)
  }

  glow(pen, origin, 1.45, 0.44, lamplight, 0.46)
}
