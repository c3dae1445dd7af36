// Draws the dancer. Her arms and her face show how the dance is going.
import browser
import math { pi }

import ../body { Body }
import ../dance { Dance }
import ../keeping_up { is_any_slipping }
import ../outline { shoulders }
import ../plane { Point, angle_of, point, quarter_turn }
import ./artwork
import ./clothes { coat_color, coat_opacity, draw_clothes, fur_color, throat_of }
import ./ink { Mark, Pen, fill, project, stamp, stroke, trace_line }

// These are in meters, outward and down from her shoulder.
pub data Arm { elbow: Point, wrist: Point }
pub Arm is vector

pub data Arms { left: Arm, right: Arm }
pub Arms is vector

const holding = Arm { elbow: point(0.14, 0.19), wrist: point(0.26, 0.26) }
const shrugging = Arm { elbow: point(0.13, 0.21), wrist: point(0.33, 0.1) }
const overhead = Arm { elbow: point(0.18, -0.21), wrist: point(0.03, -0.43) }
const outstretched = Arm { elbow: point(0.26, 0.02), wrist: point(0.47, -0.12) }

pub fn arms_for(dance: Dance) -> Arms {
  if dance.grip != :released { return Arms { left: holding, right: holding } }
  if dance.stack.has_picked_up() { return Arms { left: holding, right: overhead } }
  if dance.stack.are_all_down() { return Arms { left: shrugging, right: shrugging } }
  Arms { left: outstretched, right: overhead }
}

fn face_for(dance: Dance) -> List<Mark> {
  if dance.grip != :released or dance.lead is :nobody { return artwork.attentive_face }
  if is_any_slipping(dance) { artwork.startled_face } else { artwork.serene_face }
}

pub fn draw_dancer(pen: Pen, dance: Dance, arms: Arms) {
  body = dance.body
  stamp(pen, artwork.neck, throat_of(body))
  draw_clothes(pen, body)
  draw_arm(pen, body, arms.left, -1.0)
  draw_arm(pen, body, arms.right, 1.0)

  chin = project(body.center_at(1.5), 1.485)
  lean = -0.07 - body.hips.x * 0.6
  stamp(pen, artwork.head, chin, angle: lean)
  stamp(pen, face_for(dance), chin, angle: lean)
}

fn draw_arm(pen: Pen, body: Body, arm: Arm, side: F64) {
  shoulder = project(body.center_at(shoulders) + point(0.145 * side, 0.0), shoulders)

  // Her arms swing against her hips, for balance.
  swing = point(-body.hips.x, -body.hips.x * side) * 0.35
  elbow = shoulder + point(arm.elbow.x * side, arm.elbow.y) + swing * 0.4
  wrist = shoulder + point(arm.wrist.x * side, arm.wrist.y) + swing
  draw_limb(pen, (shoulder, elbow, wrist), (0.035, 0.016), artwork.skin)
  pointing = angle_of(wrist - elbow) + (if side < 0.0 { pi } else { 0.0 })
  stamp(pen, artwork.hand, wrist, angle: pointing - 0.3 * side, side: side)

  pen.global_alpha = coat_opacity(body)
  bulk = 0.012 * body.outfit.coat
  cuff = wrist.mix(elbow, 0.2)
  draw_limb(pen, (shoulder, elbow, cuff), (0.039 + bulk, 0.026 + bulk), coat_color)
  across = quarter_turn((wrist - elbow).normalize_or_zero()) * (0.016 + bulk)
  trace_line(pen, [cuff - across, cuff + across])
  stroke(pen, fur_color, 0.05)
  pen.global_alpha = 1
}

// A limb that tapers from one radius to the other, with its elbow rounded off.
fn draw_limb(pen: Pen, joints: (Point, Point, Point), radii: (F64, F64), color: Str) {
  (shoulder, elbow, wrist) = joints
  (upper, lower) = (elbow.mix(shoulder, 0.4), elbow.mix(wrist, 0.4))
  bend = [0.0, 0.25, 0.5, 0.75, 1.0].map(t => upper.mix(elbow, t).mix(elbow.mix(lower, t), t))
  line = [shoulder] + bend + [wrist]
  widths = [0.0, 0.3, 0.4, 0.5, 0.6, 0.7, 1.0].map(t => radii.0 + (radii.1 - radii.0) * t)

  for i in 1..line.size {
    (from, to) = (line[i - 1], line[i])
    across = angle_of(quarter_turn(to - from))
    pen.begin_path()
    pen.arc(from.x, from.y, widths[i - 1], across, across + pi)
    pen.arc(to.x, to.y, widths[i], across + pi, across)
    fill(pen, color)
  }
}
