// Draws each hoop's height over the last ten seconds, beside her outline and where it would climb.
import browser

import ../climbing { would_climb }
import ../dance { Dance }
import ../gesture { Gesture }
import ../history { History, most_samples }
import ../outline { Outfit, knees }
import ../plane { point }
import ./ink { Sheet, color_of, dot, fill, stroke, trace_line }

const top_cm = 135

// These are in pixels. From the left come the labels, the lines, the bars and her outline.
const margin = 8.0
const labels_width = 26.0
const bar_spacing = 6.0
const bars_width = 36.0
const outline_width = 70.0

fn y_of(sheet: Sheet, meters: F64) -> F64 {
  sheet.height - margin - (sheet.height - 2.0 * margin) * meters * 100.0 / F64(top_cm)
}

fn now_x(sheet: Sheet) -> F64 { sheet.width - outline_width - bars_width }

pub fn draw_heights(sheet: Sheet, dance: Dance, history: History) {
  draw_scale(sheet)
  draw_outline(sheet, dance.body.outfit)
  draw_bars(sheet, dance)

  step = (now_x(sheet) - labels_width) / F64(most_samples)
  start = now_x(sheet) - step * F64(history.samples.size)
  for place, hoop in dance.stack.hoops {
    line = List.filled_by(history.samples.size, i => {
      point(start + step * F64(i), y_of(sheet, history.samples[i].heights[place]))
    })

    trace_line(sheet.pen, line)
    stroke(sheet.pen, color_of(hoop.kind), 1.5)
    dot(sheet.pen, point(now_x(sheet), y_of(sheet, hoop.height())), 2.5, color_of(hoop.kind))
  }
}

fn draw_scale(sheet: Sheet) {
  pen = sheet.pen
  pen.font = "11px system-ui, sans-serif"
  pen.text_align = :right
  pen.text_baseline = :middle
  pen.fill_style = "#9db3b5"
  for cm in 0..=top_cm by 25 {
    y = y_of(sheet, F64(cm) / 100.0)
    pen.fill_text("{cm}", labels_width - 5.0, y)
    trace_line(pen, [point(labels_width, y), point(sheet.width, y)])
    stroke(pen, "#1c3036", 1.0)
  }
}

fn draw_outline(sheet: Sheet, outfit: Outfit) {
  middle = sheet.width - outline_width / 2.0
  right = List.filled_by(top_cm + 1, cm => {
    height = F64(cm) / 100.0
    point(middle + outfit.radius_at(height) * outline_width / 0.62, y_of(sheet, height))
  })

  trace_line(sheet.pen, right + right.reversed().map(at => point(2.0 * middle - at.x, at.y)))
  fill(sheet.pen, "#456068")
}

// Below her knees she moves too little for a hoop to keep up, so there are no bars there.
fn draw_bars(sheet: Sheet, dance: Dance) {
  gesture = Gesture { ..dance.gesture, width: dance.width(), tempo: dance.tempo() }
  for place, hoop in dance.stack.hoops {
    x = now_x(sheet) + bar_spacing * F64(place + 1)
    sheet.pen.begin_path()
    for cm in 0..top_cm {
      height = F64(cm) / 100.0
      if height > knees and would_climb(hoop.kind, height + 0.005, dance.body.outfit, gesture) {
        sheet.pen.rect(x, y_of(sheet, height), 4, y_of(sheet, height + 0.01) - y_of(sheet, height))
      }
    }

    fill(sheet.pen, color_of(hoop.kind))
  }
}
