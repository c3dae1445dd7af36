// Her legs, dress, coat and belt. They're cut from the same outline that the hoops roll on.
import browser
import math { pi }

import ../body { Body }
import ../outline { coat_hem, ramp }
import ../plane { Point, heading, point }
import ./artwork
import ./ink { Pen, dot, fill, project, stamp, stroke, trace_line, trace_oval }

const dress_hem = 0.5
const neckline = 1.35
const dress_color = "#b02a4c"
pub const coat_color = "#c8955c"
pub const fur_color = "#f4e9d6"

pub fn draw_clothes(pen: Pen, body: Body) {
  for side in [-1.0, 1.0] { draw_leg(pen, body, side) }
  draw_dress(pen, body)
  pen.global_alpha = coat_opacity(body)
  draw_coat(pen, body)
  pen.global_alpha = (body.outfit.belt * 12.0).clamp(0.0, 1.0)
  draw_belt(pen, body)
  pen.global_alpha = 1
}

// Even a thin coat is solid, but it fades in as she puts it on.
pub fn coat_opacity(body: Body) -> F64 { (body.outfit.coat * 12.0).clamp(0.0, 1.0) }

// A place on her front. `around` goes from 0 at the right edge to 1 at the left.
fn on_front(body: Body, height: F64, around: F64) -> Point {
  project(body.center_at(height) + heading(pi * around) * body.radius_at(height), height)
}

fn seam(body: Body, around: F64, from: F64, to: F64) -> List<Point> {
  List.filled_by(41, i => on_front(body, from + (to - from) * F64(i) / 40.0, around))
}

fn girth(body: Body, height: F64, from: F64, to: F64) -> List<Point> {
  List.filled_by(13, i => on_front(body, height, from + (to - from) * F64(i) / 12.0))
}

fn trace_panel(pen: Pen, body: Body, bottom: F64, top: F64, right: F64 = 0.0, left: F64 = 1.0) {
  up = seam(body, right, bottom, top) + girth(body, top, right, left)
  trace_line(pen, up + seam(body, left, top, bottom) + girth(body, bottom, left, right))
}

// The light comes from the left.
fn draw_cloth(pen: Pen, body: Body, bottom: F64, color: Str) {
  trace_panel(pen, body, bottom, neckline)
  fill(pen, color)
  for edge in [0.2, 0.3, 0.4] {
    trace_panel(pen, body, bottom, neckline, left: edge)
    fill(pen, "rgb(40 5 30 / 0.13)")
  }

  for half in [0.05, 0.11] {
    trace_panel(pen, body, bottom, neckline, right: 0.68 - half, left: 0.68 + half)
    fill(pen, "rgb(255 215 180 / 0.09)")
  }
}

fn draw_dress(pen: Pen, body: Body) {
  // The full coat hangs almost as low as her dress, whose hem would peek out if it weren't hitched
  // up.
  hem = dress_hem + 0.03 * ramp(body.outfit.coat, 0.7, 1.0)
  draw_cloth(pen, body, hem, dress_color)
  for pleat in 1..8 {
    trace_line(pen, seam(body, 0.06 + 0.11 * F64(pleat), hem, 1.08))
    stroke(pen, "rgb(50 5 25 / 0.22)", 0.003)
  }

  for height in [hem, neckline] {
    trace_line(pen, girth(body, height, 0.0, 1.0))
    stroke(pen, "#e9b96a", 0.008)
  }

  for side in [-1.0, 1.0] {
    shoulder = project(body.center_at(1.43) + point(0.115 * side, 0.0), 1.425)
    trace_line(pen, [on_front(body, neckline, 0.5 - 0.25 * side), shoulder])
    stroke(pen, "#e9b96a", 0.008)
  }
}

fn draw_coat(pen: Pen, body: Body) {
  stamp(pen, artwork.coat_shoulders, throat_of(body))
  draw_cloth(pen, body, coat_hem, coat_color)
  trace_line(pen, seam(body, 0.47, coat_hem, neckline))
  stroke(pen, "rgb(70 35 15 / 0.5)", 0.004)
  for button in 0..5 {
    dot(pen, on_front(body, 1.2 - 0.12 * F64(button), 0.52), 0.011, "#4a2c1a")
  }

  trace_line(pen, girth(body, coat_hem, 0.11, 0.89))
  stroke(pen, fur_color, 0.05)
  stamp(pen, artwork.coat_collar, throat_of(body))
}

fn draw_belt(pen: Pen, body: Body) {
  height = body.outfit.belt_height
  trace_panel(pen, body, height - 0.022, height + 0.022)
  fill(pen, "#231519")
  trace_oval(pen, on_front(body, height, 0.5), 0.02, 0.022)
  stroke(pen, "#f0c36a", 0.007)
}

// Each leg runs from near her center line out to her outline.
fn draw_leg(pen: Pen, body: Body, side: F64) {
  heights = List.filled_by(16, i => 0.06 + 0.03 * F64(i))
  outside = heights.map(height => on_front(body, height, 0.5 - 0.5 * side))
  inside = heights.map(height => {
    gap = max(0.1 - body.radius_at(height), 0.0) * 0.8 + 0.003
    project(body.center_at(height) + point(gap * side, 0.0), height)
  })

  trace_line(pen, outside + inside.reversed())
  fill(pen, if side < 0.0 { "#e3b4a0" } else { "#d3a08e" })
  stamp(pen, artwork.slipper, point(0.049 * side, 0.0), side: side)
}

pub fn throat_of(body: Body) -> Point { project(body.center_at(1.43), 1.43) }
