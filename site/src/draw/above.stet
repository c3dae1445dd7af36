// Draws her from above, close enough to see where each hoop touches and how her hips move.
import browser

import ../body { Body }
import ../dance { Dance }
import ../history { History }
import ../hoop { Hoop }
import ./ink { Pen, Sheet, color_of, dot, stroke, trace_line, trace_oval }

const meters_across = 0.9

// The path of her hips is drawn in this many pieces, each fainter than the next.
const fades = 10

pub fn draw_from_above(sheet: Sheet, dance: Dance, history: History) {
  // A higher hoop covers a lower one.
  claim before draw_hoop(_, hoop, _) {
    every draw_hoop(_, earlier, _) returned _ { earlier.level < hoop.level }
  }

  pen = sheet.pen
  scale = min(sheet.width, sheet.height) / meters_across
  pen.save()
  pen.translate(sheet.width / 2.0, sheet.height / 2.0)
  pen.scale(scale, scale)

  hoops = dance.stack.hoops.reversed()
  for hoop in hoops {
    dot(pen, dance.body.center_at(hoop.height()), dance.body.radius_at(hoop.height()), "#5e2036")
  }

  draw_hips_path(pen, history)
  dot(pen, dance.body.hips, 0.011, "#fbefd9")
  for hoop in hoops { draw_hoop(pen, hoop, dance.body) }
  pen.restore()
}

fn draw_hips_path(pen: Pen, history: History) {
  count = history.samples.size
  for fade in 0..fades {
    piece = history.samples[max(count * fade / fades - 1, 0)..count * (fade + 1) / fades]
    trace_line(pen, piece.map(sample => sample.hips))
    stroke(pen, "rgb(251 239 217 / {(0.85 * 0.7.powi(fades - 1 - fade)).to_fixed(3)})", 0.004)
  }
}

fn draw_hoop(pen: Pen, hoop: Hoop, body: Body) {
  color = color_of(hoop.kind)
  trace_oval(pen, hoop.center, hoop.kind.radius + 0.005, hoop.kind.radius + 0.005)
  stroke(pen, color, 0.01)
  if hoop.orbits.contact is none { return }

  // The line shows her push, which is always outward, and the dot is where they touch.
  outward = -hoop.offset(body).normalize_or_zero()
  contact = hoop.center + outward * hoop.kind.radius
  trace_line(pen, [contact, contact + outward * min(0.003 * hoop.pressure, 0.25)])
  stroke(pen, color, 0.006)
  dot(pen, contact, 0.017, color)
}
