// Draws the stage: the room, the dancer, and the hoops around her.
import browser
import math { tau }

import ../body { Body }
import ../dance { Dance }
import ../hoop { Hoop, micrometers_per_meter, thickness }
import ../plane { Point, point }
import ../wording { centimeters }
import ./dancer { Arms, draw_dancer }
import ./ink { Pen, Sheet, color_of, glow, project, stroke, tilt, trace_line, trace_oval }
import ./room { draw_room }

const tube = F64(thickness) / micrometers_per_meter

// As large as she can be drawn, with room for her raised arm and the widest hoop's swing.
pub fn pixels_per_meter(width: F64, height: F64) -> F64 { min(width / 2.0, height / 2.7) }

pub fn draw_stage(sheet: Sheet, dance: Dance, arms: Arms, line: F64?) {
  // The stage is seen from above, so wherever two hoops cross, the higher has to be painted last.
  claim before draw_hoop(_, hoop) {
    draw_dancer called or every draw_hoop(_, earlier) returned _ { earlier.level < hoop.level }
  }

  claim draw_near_part.calls.size == dance.stack.hoops.size
  claim before draw_near_part(_, hoop, _) {
    draw_dancer called
      and every draw_near_part(_, earlier, _) returned _ { earlier.level < hoop.level }
  }

  pen = sheet.pen
  scale = pixels_per_meter(sheet.width, sheet.height)
  pen.save()
  pen.translate(sheet.width / 2.0, sheet.height / 2.0 + 0.88 * scale)
  pen.scale(scale, scale)
  draw_room(pen)
  draw_shadows(pen, dance)
  if line is some(height) { draw_height_line(pen, height, scale) }

  // Each hoop is drawn whole behind her, and then its near part is drawn again.
  for hoop in dance.stack.hoops.reversed() { draw_hoop(pen, hoop) }
  draw_dancer(pen, dance, arms)
  for hoop in dance.stack.hoops.reversed() { draw_near_part(pen, hoop, dance.body) }
  pen.restore()
}

// The last moments of a drag, in pixels, which taper away behind the pointer.
pub fn draw_trail(pen: Pen, trail: [Point]) {
  for i in 1..trail.size {
    freshness = F64(i) / F64(trail.size)
    trace_line(pen, trail[i - 1..i + 1])
    stroke(pen, "rgb(255 236 200 / {(0.7 * freshness).to_fixed(3)})", 0.5 + 3.5 * freshness)
  }
}

fn draw_shadows(pen: Pen, dance: Dance) {
  glow(pen, project(dance.body.hips * 0.6, 0.0), 0.36, 0.11, "20 8 6", 0.6)
  for hoop in dance.stack.hoops {
    height = hoop.height()
    trace_oval(pen, project(hoop.center, -0.006), hoop.kind.radius, hoop.kind.radius * tilt)
    stroke(pen, "rgb(20 8 6 / {(0.42 - 0.24 * height).to_fixed(3)})", tube + 0.02 * height)
  }
}

// It's drawn in pixels, so that its label can be read on a small stage.
fn draw_height_line(pen: Pen, height: F64, scale: F64) {
  (color, reach) = ("#fbefd9", 0.95 * scale)
  pen.save()
  pen.translate(0, -height)
  pen.scale(1.0 / scale, 1.0 / scale)
  pen.set_line_dash([7.0, 7.0])
  trace_line(pen, [point(-reach, 0.0), point(reach, 0.0)])
  stroke(pen, color, 2.0)
  pen.font = "13px system-ui, sans-serif"
  pen.text_align = :right
  pen.fill_style = color
  pen.fill_text(centimeters(height, places: 0), reach, -6.0)
  pen.restore()
}

fn draw_hoop(pen: Pen, hoop: Hoop) {
  center = project(hoop.center, hoop.height() + tube / 2.0)
  radius = hoop.kind.radius + tube / 2.0
  trace_oval(pen, center, radius, radius * tilt)
  stroke(pen, "rgb(20 12 20 / 0.55)", tube)
  stroke(pen, color_of(hoop.kind), tube * 0.78)

  // Bands of tape show it turning.
  pen.line_cap = :butt
  for band in 0..5 {
    start = hoop.turn + tau * F64(band) / 5.0
    pen.begin_path()
    pen.ellipse(center.x, center.y, radius, radius * tilt, 0, start, start + 0.13)
    stroke(pen, "#fffaf0", tube * 0.78)
  }

  pen.line_cap = :round
  trace_oval(pen, center - point(0.0, tube * 0.2), radius, radius * tilt)
  stroke(pen, "rgb(255 255 255 / 0.3)", tube * 0.16)
}

// The clip is as wide as any hoop's swing, and its edge goes only by height. So a lower hoop is
// never redrawn where a higher one isn't.
fn draw_near_part(pen: Pen, hoop: Hoop, body: Body) {
  claim before clip_below(_, edge) {
    identical(edge, body.center_at(hoop.height()).y * tilt - (hoop.height() + tube / 2.0))
  }

  beside_her = project(body.center_at(hoop.height()), hoop.height() + tube / 2.0)
  pen.save()
  clip_below(pen, beside_her.y)
  draw_hoop(pen, hoop)
  pen.restore()
}

fn clip_below(pen: Pen, edge: F64) {
  pen.begin_path()
  pen.rect(-2, edge, 4, 1)
  pen.clip()
}
