// Lengths as they're entered, as they're worked with, and as they're shown.

// A length that someone entered, in millimeters. It's exactly what they typed.
pub type Millimeters = Decimal(6)
pub type Dimension = Millimeters where 0 <= it <= 100_000

// A length that was worked out, in trillionths of a millimeter. That's about as fine as a float
// would be, and unlike floats these add up exactly, however many there are.
pub type Length = i128

const steps_per_mm = 1_000_000_000_000

pub fn exact(dimension: Dimension) -> Length { dimension.units * 1_000_000 }

pub fn to_mm(length: Length) -> F64 { F64(length) / F64(steps_per_mm) }

// Trigonometry is done in floats, and this brings its answer for one bend back.
pub fn from_mm(mm: F64) -> Length {
  claim result >= 0

  prove if 0.0 <= mm <= 1e6 { 0.0 <= (mm * F64(steps_per_mm)).round() <= 2e18 }
  (mm * F64(steps_per_mm)).round().to_int(0) else panic("one bend's length is in range")
}

// A unit only says how lengths are typed and shown. `places` is for those that were worked out.
pub table Unit | symbol: Str | size: Dimension | places: Int {
  millimeters  | "mm"        | 1               | 2
  inches       | "in"        | 25.4            | 3
}

// Shows a length that was worked out.
pub fn Unit.show(self, length: Length) -> Text { @rounded(length, @places, :half_up) }

// Shows the least that a length may be. It's rounded up, so that typing it in is enough.
pub fn Unit.show_minimum(self, length: Length) -> Text { @rounded(length, @places, :up) }

// Shows a length as it was typed, or rounded if it was typed in the other unit and doesn't come out
// even in this one.
pub fn Unit.show_entered(self, dimension: Dimension) -> Text {
  is_even = dimension.units * 1_000_000 % @size.units == 0
  if not is_even { return @rounded(exact(dimension), @places + 1, :half_up) }
  @rounded(exact(dimension), 6, :half_up).without_trailing_zeros()
}

// These three show a length in those same ways, followed by the unit's symbol.
pub fn Unit.label(self, length: Length) -> Text { @with_symbol(@show(length)) }
pub fn Unit.label_minimum(self, length: Length) -> Text { @with_symbol(@show_minimum(length)) }

pub fn Unit.label_entered(self, dimension: Dimension) -> Text {
  @with_symbol(@show_entered(dimension))
}

fn Unit.with_symbol(self, number: Str) -> Text { "{number} {@symbol}" }

// This is the only place where a length is rounded to something that a person could measure.
fn Unit.rounded(self, length: Length, places: Int, rounding: Round) -> Text {
  require length >= 0, 1 <= places <= 6

  scale = 10.pow(places)
  digits = length.mul_div(scale, exact(@size), rounding) else panic("it's smaller than the length")
  "{digits / scale}.{Int(digits % scale).zero_pad(places)}"
}

test "a length that was worked out is rounded to the nearest, and a minimum upward" {
  expect Unit.millimeters.show(exact(10.005)) == "10.01"
  expect Unit.millimeters.show(exact(10.005) - 1) == "10.00"
  expect Unit.inches.show(exact(10)) == "0.394"
  expect Unit.inches.show_minimum(exact(25.4) + 1) == "1.001"
}

test "a length that was entered is shown in full where it can be" {
  expect Unit.millimeters.show_entered(50) == "50"
  expect Unit.millimeters.show_entered(1.5) == "1.5"
  expect Unit.millimeters.show_entered(0.00125) == "0.00125"
  expect Unit.inches.show_entered(0.396875) == "0.015625"
  expect Unit.inches.show_entered(50) == "1.9685"
}

test "a label has the unit's symbol" {
  expect Unit.millimeters.label(exact(10)) == "10.00 mm"
  expect Unit.inches.label_minimum(exact(9)) == "0.355 in"
  expect Unit.inches.label_entered(12.7) == "0.5 in"
}
