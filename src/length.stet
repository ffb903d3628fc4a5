// Lengths as they're entered, as they're worked with, and as they're shown.

// A length that someone entered, in millimeters. It's exactly what they typed.
pub type Millimeters = Decimal(6)
pub type Dimension = Millimeters where 0 <= it <= 100_000

// A length that was worked out, in trillionths of a millimeter. That's about as fine as a float
// would be, and unlike floats these add up exactly, however many there are.
pub type Length = i128

const steps_per_mm = 1_000_000_000_000

pub fn exact(dimension: Dimension) -> Length { dimension.units * 1_000_000 }

pub fn to_mm(length: Length) -> F64 { F64(length) / F64(steps_per_mm) }

// Trigonometry is done in floats, and this brings its answer for one bend back.
pub fn from_mm(mm: F64) -> Length {
  claim result >= 0

  (mm * F64(steps_per_mm)).round().to_int(0) else panic("one bend's length is in range")
}

// Shows a length that was worked out.
pub fn text(length: Length) -> Text { rounded_text(length, 2, :half_up) }

// Shows the least that a length may be. It's rounded up, so that typing it in is enough.
pub fn minimum_text(length: Length) -> Text { rounded_text(length, 2, :up) }

// Shows a length that was entered, without trailing zeros.
pub fn entered_text(dimension: Dimension) -> Text {
  rounded_text(exact(dimension), 4, :half_up).without_trailing_zeros()
}

// This is the only place where a length is rounded to something that a person could measure.
fn rounded_text(length: Length, places: Int, rounding: Round) -> Text {
  require length >= 0, 1 <= places <= 6

  scale = 10.pow(places)
  digits = length.mul_div(scale, steps_per_mm, rounding) else panic("it's smaller than the length")
  "{digits / scale}.{Int(digits % scale).zero_pad(places)}"
}

expect text(exact(10.005)) == "10.01"
expect text(exact(10.005) - 1) == "10.00"
expect entered_text(50) == "50"
expect entered_text(1.5) == "1.5"
expect entered_text(0.00125) == "0.0013"
