import ./bend { Angle, Degrees }
import ./length { Dimension, Millimeters }

fn strip_of(blank: OutsideLength, legs: OutsideLength) -> TestBend {
  TestBend { blank, first_leg: legs, second_leg: legs, bend: Bend { radius: 2 } }
}

fn flat_length(strip: TestBend, material: Material) -> length.Length {
  var part = Part.new(strip.first_leg, [(strip.bend, strip.second_leg)])
  part.material = material
  flat.unfold(part)?.length else panic("its legs are long enough")
}

test "a right angle in 2 mm sheet" {
  // The straights are 47.8 each, which leaves 4.4 for the bend: (4.4 / (π / 2) - 2) / 2.
  material = calibrate(strip_of(100, 51.8), 2)
  expect material.k_factor_text() == "0.401 (calibrated)"
  expect length.Unit.millimeters.show(flat_length(strip_of(100, 51.8), material)) == "100.00"
}

test "measurements that no bend could give are refused" {
  expect calibrate(strip_of(100, 53), 2) fails :below_zero
  expect calibrate(strip_of(100, 50), 2) fails :above_one
  expect calibrate(strip_of(6, 3.9), 2) fails :leg_too_short
}

type Tenths = Int where 1 <= it <= 500
type WholeDegrees = Int where 1 <= it <= 180
type Percent = Int where 1 <= it <= 99

fn tenths(count: Int) -> Millimeters { Millimeters.units(count * 100_000) }

test "the table gives a test bend back the length that was cut for it" (
  thickness: Tenths,
  radius: Tenths,
  degrees: WholeDegrees,
  percent: Percent,
  extra: Tenths,
) {
  sheet = Thickness(tenths(thickness))
  leg = tenths(thickness + radius)
  var strip = TestBend {
    blank: 1,
    first_leg: OutsideLength(leg),
    second_leg: OutsideLength(leg + tenths(extra)),
    bend: Bend { angle: Angle(Degrees(degrees)), radius: Dimension(tenths(radius)) },
  }

  // Cut the strip for some material, as closely as a length can be typed.
  real = Material { thickness: sheet, k_factor: KFactor(Ratio(0.01) * percent) }
  strip.blank = OutsideLength(Millimeters.units(Int(flat_length(strip, real) / 1_000_000)))

  found = calibrate(strip, sheet)
  expect length.to_mm(flat_length(strip, found) - length.exact(strip.blank)).abs() < 1e-9
  expect F64(found.k_factor - real.k_factor).abs() < 0.001
}
