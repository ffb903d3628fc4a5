import random
import ./bend { Angle, Degrees }
import ./handbook
import ./length { Dimension, Millimeters }

fn strip_of(blank: OutsideLength, legs: OutsideLength) -> TestBend {
  TestBend { blank, first_leg: legs, second_leg: legs, bend: Bend { radius: 2 } }
}

fn flat_length(strip: TestBend, material: Material) -> length.Length {
  var part = Part.new(strip.first_leg, [(strip.bend, strip.second_leg)])
  part.material = material
  flat.unfold(part)?.length else panic("its legs are long enough")
}

test "a right angle in 2 mm sheet" {
  // The straights are 47.8 each, which leaves 4.4 for the bend: (4.4 / (π / 2) - 2) / 2.
  material = calibrate(strip_of(100, 51.8), 2)
  expect material.k_factor_text() == "0.401 (calibrated)"
  expect length.Unit.millimeters.show(flat_length(strip_of(100, 51.8), material)) == "100.00"
}

test "measurements that no bend could give are refused" {
  expect calibrate(strip_of(100, 53), 2) fails :below_zero
  expect calibrate(strip_of(100, 50), 2) fails :above_one
  expect calibrate(strip_of(6, 3.9), 2) fails :leg_too_short
}

fn bracket_strip(blank: OutsideLength, angle: Angle) -> TestBend {
  TestBend { blank, first_leg: 50, second_leg: 30, bend: Bend { angle } }
}

test "a test bend has to be at least 45°" {
  expect calibrate(bracket_strip(79.2, 44.999), 1.5) fails :too_slight
  expect calibrate(bracket_strip(79.2, 45), 1.5).k_factor_text() == "0.431 (calibrated)"
}

test "a slight bend is refused for its angle, whatever else is wrong" {
  strip = TestBend { ..bracket_strip(each(70, 79.9, 90), 10), second_leg: each(30, 0.1) }
  expect calibrate(strip, 1.5) fails :too_slight
}

test "measuring 0.05 mm off never costs over 0.1 mm at a square bend" {
  turn = Bend { angle: Angle(Degrees(each(1..=180))) }
  cut = handbook.flat_length(Part.new(50, [(turn, 30)]))
  measured = OutsideLength(handbook.millimeters(cut + each(-0.05, 0.05)))
  found = calibrate(bracket_strip(measured, turn.angle), 1.5) catch :too_slight { return }

  // Rounding the strip adds up to a millionth of a millimeter to the slip.
  cost = handbook.allowance(Bend {}, found) - handbook.allowance(Bend {}, Material {})
  expect cost.abs() <= 0.100002
}

type Tenths = Int where 1 <= it <= 500
type WholeDegrees = Int where 1 <= it <= 180
type Percent = Int where 1 <= it <= 99

fn tenths(count: Int) -> Millimeters { Millimeters.units(count * 100_000) }

test "the table gives a test bend back the length that was cut for it" (
  thickness: Tenths,
  radius: Tenths,
  degrees: WholeDegrees,
  percent: Percent,
  extra: Tenths,
) {
  sheet = Thickness(tenths(thickness))
  leg = tenths(thickness + radius)
  var strip = TestBend {
    blank: 1,
    first_leg: OutsideLength(leg),
    second_leg: OutsideLength(leg + tenths(extra)),
    bend: Bend { angle: Angle(Degrees(degrees)), radius: Dimension(tenths(radius)) },
  }

  // Cut the strip for some material, as closely as a length can be typed.
  real = Material { thickness: sheet, k_factor: KFactor(Ratio(0.01) * percent) }
  strip.blank = OutsideLength(Millimeters.units(Int(flat_length(strip, real) / 1_000_000)))

  if degrees < 45 {
    expect calibrate(strip, sheet) fails :too_slight
    return
  }

  found = calibrate(strip, sheet)
  expect length.to_mm(flat_length(strip, found) - length.exact(strip.blank)).abs() < 1e-9
  expect F64(found.k_factor - real.k_factor).abs() < 0.001
}

// Returns a strip that's cut to this many millionths of a millimeter.
fn TestBend.cut_to(self, millionths: Int) -> TestBend {
  TestBend { ..self, blank: OutsideLength(Millimeters.units(millionths)) }
}

test "a bend of radius 0 that takes no metal has a K-factor of exactly 0" {
  strip = TestBend { blank: 96, first_leg: 50, second_leg: 50, bend: Bend { radius: 0 } }
  expect calibrate(strip, 2) == Material { thickness: 2, k_factor: 0, is_calibrated: true }
  expect calibrate(strip.cut_to(95_999_999), 2) fails :below_zero
}

test "any bend from 45° is accepted for a K-factor of 0 up to 1, and no further" (seed: u64) {
  var rng = random.new(seed)
  var part = handbook.draw_part(edit rng, 1)
  var turn = part.bends[0]
  turn.radius = each(0, turn.radius)
  part.set_bend(0, turn)

  // A little more on one leg leaves room for a strip that's too short.
  first_leg = OutsideLength(part.sections[0] + 0.001)
  part.set_section(0, first_leg)
  strip = TestBend { blank: 1, first_leg, second_leg: part.sections[1], bend: turn }
  sheet = part.material.thickness

  shortest = Int(flat_length(strip, Material { thickness: sheet, k_factor: 0 })).ceil_div(1_000_000)
  longest = Int(flat_length(strip, Material { thickness: sheet, k_factor: 1 })) / 1_000_000
  if turn.angle < 45 {
    expect calibrate(
      strip.cut_to(each(shortest - 1, shortest, longest + 1)),
      sheet,
    ) fails :too_slight
    return
  }

  expect calibrate(strip.cut_to(shortest - 1), sheet) fails :below_zero
  expect calibrate(strip.cut_to(longest + 1), sheet) fails :above_one
  for cut in [shortest, rng.between(shortest, longest), longest] {
    part.material = calibrate(strip.cut_to(cut), sheet)
    expect (handbook.flat_length(part) - F64(cut) / 1e6).abs() < 1e-8
  }
}

test "a hem in the thickest sheet" {
  strip = TestBend {
    blank: 100_000,
    first_leg: 100_000,
    second_leg: 100_000,
    bend: Bend { angle: 180, radius: 0 },
  }

  material = calibrate(strip, 100_000)
  expect material.k_factor == 0.318309886184  // 1 / π
  expect length.Unit.millimeters.show(flat_length(strip, material)) == "100000.00"
}
