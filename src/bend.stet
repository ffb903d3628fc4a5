// One bend, and the sheet that it's made in.
import ./length { Dimension }

// How far the metal turns from flat, so 90 is a right angle and 180 is a hem.
pub type Degrees = Decimal(3)
pub type Angle = Degrees where 0 < it <= 180

// Up is toward the face that's marked.
pub type Direction = up | down

pub data Bend { angle: Angle = 90, direction: Direction = :up, radius: Dimension = 1.5 }

pub type Thickness = Dimension where it >= 0.01

// Where the layer that keeps its length lies, from 0 at a bend's inside face to 1 at its outside.
pub type Ratio = Decimal(12)
pub type KFactor = Ratio where 0 <= it <= 1

pub data Material { thickness: Thickness = 1.5, k_factor: KFactor = 0.44 }

pub fn angle_text(angle: Angle) -> Text { "{angle.text().without_trailing_zeros()}°" }

expect angle_text(90) == "90°"
expect angle_text(22.5) == "22.5°"
