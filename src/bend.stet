// One bend, and the sheet that it's made in.
part proofs/bend

import ./length { Dimension, Length }

// How far the metal turns from flat, so 90 is a right angle and 180 is a hem.
pub type Degrees = Decimal(3)
pub type Angle = Degrees where 0 < it <= 180

// Up is toward the face that's marked.
pub type Direction = up | down

pub fn Direction.opposite(self) -> Direction {
  if self is :up { :down } else { :up }
}

// In the side view, up is counterclockwise, which is positive.
pub fn Direction.sign(self) -> F64 {
  if self is :up { 1.0 } else { -1.0 }
}

pub data Bend { angle: Angle = 90, direction: Direction = :up, radius: Dimension = 1.5 }

pub type Thickness = Dimension where it >= 0.01

// Where the layer that keeps its length lies, from 0 at a bend's inside face to 1 at its outside.
pub type Ratio = Decimal(12)
pub type KFactor = Ratio where 0 <= it <= 1

pub data Material {
  thickness: Thickness = 1.5,
  k_factor: KFactor = 0.44,
  // Whether the K-factor came from a test bend in sheet of this thickness.
  is_calibrated: Bool = false,
}

// The K-factor is kept as the best guess there is, but a test bend only vouches for its own sheet.
pub fn Material.with_thickness(self, thickness: Thickness) -> Material {
  claim result.thickness == thickness and result.k_factor == @k_factor
  claim if thickness == @thickness { result == self } else { not result.is_calibrated }

  Material { ..self, thickness, is_calibrated: @is_calibrated and thickness == @thickness }
}

pub fn Material.with_k_factor(self, k_factor: KFactor) -> Material {
  claim result.k_factor == k_factor and result.thickness == @thickness and not result.is_calibrated

  Material { ..self, k_factor, is_calibrated: false }
}

pub fn Material.k_factor_text(self) -> Text {
  "{F64(@k_factor).to_fixed(3)} ({if @is_calibrated { "calibrated" } else { "assumed" }})"
}

pub fn Bend.radians(self) -> F64 { F64(@angle).to_radians() }

pub fn Bend.is_past_square(self) -> Bool { @angle > 90 }

// A hem, or a bend that's nearly one.
pub fn Bend.is_hem_like(self) -> Bool { @angle > 170 }

// How much of the outside length on each side of a bend is curve and not straight. Up to a right
// angle, that length ends where the outside faces would meet. Past it, it ends at the far side of
// the curve.
pub fn setback(bend: Bend, thickness: Thickness) -> Length {
  claim result >= 0

  outside_radius = length.exact(bend.radius) + length.exact(thickness)
  if bend.angle >= 90 { return outside_radius }
  length.from_mm(length.to_mm(outside_radius) * (bend.radians() / 2.0).tan())
}

// How far it is from the end of an outside length to the corner where the outside faces would meet.
// Returns none if the length ends at that corner, or the corner is too far off to be drawn.
pub fn gap_to_corner(bend: Bend, thickness: Thickness) -> Length? {
  claim (result is not none) == (90 < bend.angle <= 170)

  if not bend.is_past_square() or bend.is_hem_like() { return none }
  outside_radius = F64(bend.radius) + F64(thickness)
  length.from_mm(outside_radius * ((bend.radians() / 2.0).tan() - 1.0))
}

// The largest hem takes 628 meters.
const max_allowance = 700_000_000_000_000_000

// How much of the blank goes into a bend: the arc of the layer that keeps its length.
pub fn allowance(bend: Bend, material: Material) -> Length {
  claim result >= 0
  claim result <= max_allowance
  claim never panics
  claim is_arc(
    F64(result),
    bend.radians(),
    F64(bend.radius),
    F64(material.thickness),
    F64(material.k_factor),
  )

  neutral_radius = F64(bend.radius) + F64(material.k_factor) * F64(material.thickness)
  prove 0.0 <= bend.radians() * neutral_radius <= 1e6
  length.from_mm(bend.radians() * neutral_radius)
}

// Whether a Length is radians × (R + K × T), to within a billionth of a millimeter.
spec fn is_arc(steps: F64, radians: F64, radius: F64, thickness: F64, k: F64) -> Bool {
  (steps - radians * (radius + k * thickness) * 1e12).abs() <= 1000.0
}

pub fn angle_text(angle: Angle) -> Text { "{angle.text().without_trailing_zeros()}°" }

expect angle_text(90) == "90°"
expect angle_text(22.5) == "22.5°"

test "the setback grows to the outside radius at a right angle, and stays there" {
  expect length.Unit.millimeters.show(setback(Bend { angle: 60, radius: 8 }, 2)) == "5.77"
  expect length.Unit.millimeters.show(setback(Bend { angle: 89.999, radius: 8 }, 2)) == "10.00"
  expect setback(Bend { angle: each(90, 90.001, 180), radius: 8 }, 2) == length.exact(10)
}

test "the largest bend is in range" {
  material = Material { thickness: 100_000, k_factor: 1 }
  expect length.Unit.millimeters.show(allowance(Bend { angle: 180, radius: 100_000 }, material))
    == "628318.53"
}

test "the gap to the corner is in range for the smallest bend and the largest" {
  expect gap_to_corner(Bend { angle: 90.001, radius: 0 }, 0.01) == 174_534
  expect gap_to_corner(Bend { angle: 170, radius: 100_000 }, 100_000) is some(gap)
    and length.Unit.millimeters.show(gap) == "2086010.46"
}
