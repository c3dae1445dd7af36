// Why a hoop climbs or sinks. Whirling presses it against her, and a slope turns part of that
// pressure upward. This works out where that's more than its weight.
import math { tau }

import ./gesture { Gesture }
import ./hoop { Kind, gravity }
import ./outline { Outfit, sway_at }

// Whether a hoop would climb at this height, if it were alone and keeping up with the gesture.
pub fn would_climb(kind: Kind, height: F64, outfit: Outfit, gesture: Gesture) -> Bool {
  swing = gesture.width * gesture.shape.mean_radius()
  orbit = orbit_radius(kind, height, outfit, swing)
  slope = (orbit_radius(kind, height + 0.001, outfit, swing) - orbit) / 0.001
  (tau * gesture.tempo).powi(2) * orbit * slope > gravity
}

// The radius of the circle that the hoop's center travels.
fn orbit_radius(kind: Kind, height: F64, outfit: Outfit, swing: F64) -> F64 {
  kind.radius - outfit.radius_at(height) + swing * sway_at(height)
}

// Whether there's anywhere above her knees that would hold the hoop up.
pub fn has_footing(kind: Kind, outfit: Outfit, gesture: Gesture) -> Bool {
  for cm in 50..=125 {
    if would_climb(kind, F64(cm) / 100.0, outfit, gesture) { return true }
  }

  false
}
