// The dancer's outline. She is round at every height, so one radius describes each slice of her.
// Lengths are in meters, and heights are measured from the floor.

pub const coat_hem = 0.58
pub const knees = 0.45
pub const shoulders = 1.39

pub const lowest_belt = 0.8
pub const highest_belt = 1.2

// Her own radius every 7 cm, from her heels to just above her shoulders.
const figure_spacing = 0.07

const figure: List<F64> = [
  0.080, 0.072, 0.076, 0.090, 0.102, 0.104, 0.102, 0.116, 0.143, 0.173, 0.198, 0.210, 0.196, 0.165,
  0.139, 0.121, 0.112, 0.122, 0.141, 0.146, 0.150,
]

// The coat's bulk and the belt's tightness each run from 0, for none, to 1.
pub data Outfit { coat: F64 = 0.0, belt: F64 = 0.0, belt_height: F64 = 1.09 }
pub Outfit is vector

pub fn Outfit.radius_at(self, height: F64) -> F64 {
  bare = figure_radius(height)
  coated = bare + @coat * coat_padding(height, bare)

  // A tight belt squeezes all the way through the coat, and a little way into her.
  squeeze = @belt * bell((height - @belt_height) / 0.085)
  coated + squeeze * (0.72 * bare - coated)
}

// How much of her hips' movement a slice shares. Her feet stay planted, and her head barely moves.
pub fn sway_at(height: F64) -> F64 { ramp(height, 0.15, 0.9) - 0.8 * ramp(height, 1.05, 1.7) }

// Rises smoothly from 0 at `from` to 1 at `to`.
pub fn ramp(value: F64, from: F64, to: F64) -> F64 {
  part = ((value - from) / (to - from)).clamp(0.0, 1.0)
  part * part * (3.0 - 2.0 * part)
}

fn bell(x: F64) -> F64 { (-x * x).exp() }

// The coat hangs from her shoulders as a cone, which hides her waist and ends at its hem.
fn coat_padding(height: F64, bare: F64) -> F64 {
  cone = 0.155 + 0.18 * (shoulders - height)
  max(cone - bare, 0.0) * ramp(height, coat_hem - 0.05, coat_hem)
}

// A Catmull-Rom spline, so that a hoop meets no corner as it slides.
fn figure_radius(height: F64) -> F64 {
  place = (height / figure_spacing).clamp(0.0, F64(figure.size - 1))
  index = place.floor().to_int_clamped(0, figure.size - 2)
  t = place - F64(index)
  (a, b) = (figure[max(index - 1, 0)], figure[index])
  (c, d) = (figure[index + 1], figure[min(index + 2, figure.size - 1)])
  cubic = 3.0 * (b - c) + d - a
  square = 2.0 * a - 5.0 * b + 4.0 * c - d
  b + 0.5 * t * (c - a + t * (square + t * cubic))
}
