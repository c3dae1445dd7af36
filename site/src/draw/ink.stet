// Helpers that all the drawings share.
import browser
import math { tau }

import ../hoop { Kind }
import ../plane { Point, point }

pub type Pen = CanvasRenderingContext2D

pub table color_of(kind: Kind) -> Literal {
  :gold  => "#ffc845"
  :coral => "#ff8a66"
  :sky   => "#5cc2ff"
  :mint  => "#6fe3b0"
  :lilac => "#c9a2ff"
}

// A wiped canvas, whose pen draws in CSS pixels.
pub data Sheet { pen: Pen, width: F64, height: F64 }

pub fn fresh_sheet(canvas: HTMLCanvasElement) -> Sheet? {
  pen = try canvas.get_context("2d")
  (width, height) = (F64(canvas.client_width), F64(canvas.client_height))
  if width < 1.0 or height < 1.0 { return none }

  density = min(window.device_pixel_ratio, 2.0)
  (across, down) = ((width * density).to_int_clamped(), (height * density).to_int_clamped())
  if canvas.width != across { canvas.width = across }
  if canvas.height != down { canvas.height = down }
  pen.set_transform(density, 0, 0, density, 0, 0)
  pen.clear_rect(0, 0, width, height)
  pen.line_cap = :round
  pen.line_join = :round
  Sheet { pen, width, height }
}

// The stage is seen from a little above, which flattens a level circle by this much.
pub const tilt = 0.27

// Where a place in the room is on the stage, in meters right of and down from her feet.
pub fn project(place: Point, height: F64) -> Point { point(place.x, place.y * tilt - height) }

pub fn trace_line(pen: Pen, points: [Point]) {
  pen.begin_path()
  for at in points { pen.line_to(at.x, at.y) }
}

pub fn trace_oval(pen: Pen, center: Point, across: F64, down: F64) {
  pen.begin_path()
  pen.ellipse(center.x, center.y, across, down, 0, 0, tau)
}

pub fn fill(pen: Pen, color: Str) {
  pen.fill_style = color
  pen.fill()
}

pub fn stroke(pen: Pen, color: Str, width: F64) {
  pen.stroke_style = color
  pen.line_width = width
  pen.stroke()
}

pub fn dot(pen: Pen, center: Point, radius: F64, color: Str) {
  trace_oval(pen, center, radius, radius)
  fill(pen, color)
}

// An oval of a color such as "255 200 120", which fades from `strength` to nothing at its edge.
pub fn glow(pen: Pen, center: Point, across: F64, down: F64, rgb: Str, strength: F64) {
  pen.save()
  pen.translate(center.x, center.y)
  pen.scale(across, down)
  light = pen.create_radial_gradient(0, 0, 0, 0, 0, 1)
  light.add_color_stop(0, "rgb({rgb} / {strength.to_fixed(3)})")
  light.add_color_stop(0.55, "rgb({rgb} / {(strength * 0.5).to_fixed(3)})")
  light.add_color_stop(1, "rgb({rgb} / 0)")
  pen.fill_style = light
  pen.fill_rect(-1, -1, 2, 2)
  pen.restore()
}

// A piece of artwork, as an SVG path in centimeters. It's filled, unless it has a line's width.
pub data Mark { color: Text, path: Text, line: F64 = 0.0 }

// Draws artwork with its origin at a place on the stage. A `side` of -1 mirrors it.
pub fn stamp(pen: Pen, marks: [Mark], at: Point, angle: F64 = 0.0, side: F64 = 1.0) {
  pen.save()
  pen.translate(at.x, at.y)
  pen.rotate(angle)
  pen.scale(side / 100.0, 0.01)
  for mark in marks {
    if mark.line > 0.0 {
      pen.stroke_style = mark.color
      pen.line_width = mark.line
      pen.stroke(Path2D(mark.path))
    } else {
      pen.fill_style = mark.color
      pen.fill(Path2D(mark.path), :nonzero)
    }
  }

  pen.restore()
}
