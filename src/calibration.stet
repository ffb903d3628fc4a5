// Works out a material's K-factor from a strip that was measured, bent once and measured again.
import ./bend { Bend, KFactor, Material, Ratio, Thickness }
import ./flat
import ./length
import ./part { OutsideLength, Part }

// The legs are outside lengths, as in the table.
pub data TestBend {
  blank: OutsideLength,
  first_leg: OutsideLength,
  second_leg: OutsideLength,
  bend: Bend,
}

pub table Implausible | message: Str {
  leg_too_short       | "A leg is shorter than the bend's own curve. Check the legs and the radius."
  below_zero          | "That gives a K-factor below 0. Is the strip too short, or a leg too long?"
  above_one           | "That gives a K-factor above 1. Is the strip too long, or a leg too short?"
}

// Whatever isn't in the two straights went into the bend, so this solves `bend.allowance` for K.
pub fn calibrate(strip: TestBend, thickness: Thickness) -> Material {
  var bent = Part.new(strip.first_leg, [(strip.bend, strip.second_leg)])
  bent.material = Material { thickness }
  (first, second) = (flat.straight(bent, 0), flat.straight(bent, 1))
  if first < 0 or second < 0 { fail Implausible.leg_too_short }

  allowance = length.to_mm(length.exact(strip.blank) - first - second)
  k_factor = (allowance / strip.bend.radians() - F64(strip.bend.radius)) / F64(thickness)
  if k_factor < 0.0 { fail Implausible.below_zero }
  if k_factor > 1.0 { fail Implausible.above_one }

  ratio = Ratio.from_float(k_factor, :half_even) else panic("it's from 0 to 1")
  Material { thickness, k_factor: KFactor(ratio), is_calibrated: true }
}
