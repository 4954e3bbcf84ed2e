// Shapes that several of the pictures share.
import ../rules/stone { Stone, cave_height }

pub const drawn_height = 380.0

// A length of stone, in the units that the cave is drawn in.
pub fn drawn(femtometres: Int) -> F64 { drawn_height * F64(femtometres) / F64(cave_height) }

pub type Point = stalactite | stalagmite

pub fn Point.length_in(self, stone: Stone) -> Int {
  if self == :stalactite { stone.stalactite() } else { stone.stalagmite() }
}

// Which way it grows on the screen, where down is positive.
pub fn Point.direction(self) -> F64 {
  if self == :stalactite { 1.0 } else { -1.0 }
}

// A drop whose round part has a radius of 1, and is centered on the origin.
pub const teardrop = "M0 -1.9C.2 -1.2 1 -.7 1 0A1 1 0 0 1 -1 0C-1 -.7 -.2 -1.2 0 -1.9Z"

const outline_steps = 48

// A stone that's rooted at the origin, with its tip at (0, length). A longer stone is wider at
// every height, so each outline holds all the earlier ones.
pub fn outline(point: Point, length: F64) -> Text {
  var path = "M"
  for step in -outline_steps..=outline_steps {
    // The steps are closest together at the tip, where the curve is tightest.
    along = F64(step) / F64(outline_steps)
    height = length * (1.0 - along.abs().pow(1.5))
    x = half_width(point, length, height).copysign(along)
    path.add(" {x.to_fixed(1)},{height.to_fixed(1)}")
  }

  path
}

pub fn half_width(point: Point, length: F64, height: F64) -> F64 {
  from_tip = length - height
  taper = match point {
    :stalactite => 5.0 * (from_tip / (from_tip + 5.0)).sqrt() + 0.15 * from_tip
    :stalagmite => 15.0 * (from_tip / (from_tip + 20.0)).sqrt() + 0.12 * from_tip
  }

  taper * swelling_at(height)
}

fn swelling_at(height: F64) -> F64 {
  1.0 + 0.5 * (-height / 14.0).exp() + 0.06 * (height / 7.0).sin() + 0.03 * (height / 4.1).cos()
}

// A number from 0 to 1 that looks random, but is always the same for the same seed.
pub fn scatter(seed: Int) -> F64 {
  ((F64(seed) * 12.9898 + 4.1).sin() * 43758.5453).floor_mod(1.0)
}

// This is 0 up to `from` and 1 beyond `to`, and climbs evenly between them.
pub fn ramp(value: F64, from: F64, to: F64) -> F64 {
  ((value - from) / (to - from)).clamp(0.0, 1.0)
}
