// Works out a material's K-factor from a strip that was measured, bent once and measured again.
import ./bend { Bend, KFactor, Material, Ratio, Thickness }
import ./flat
import ./length
import ./part { OutsideLength, Part }

// The legs are outside lengths, as in the table.
pub data TestBend {
  blank: OutsideLength,
  first_leg: OutsideLength,
  second_leg: OutsideLength,
  bend: Bend,
}

pub table Implausible | message: Str {
  too_slight          | "A test bend has to be at least 45°. Bend the strip further."
  leg_too_short       | "A leg is shorter than the bend's own curve. Check the legs and the radius."
  below_zero          | "That gives a K-factor below 0. Is the strip too short, or a leg too long?"
  above_one           | "That gives a K-factor above 1. Is the strip too long, or a leg too short?"
}

// The test bend as it would be entered in the table.
fn TestBend.part(self, material: Material) -> Part {
  claim result.sections == [@first_leg, @second_leg] and result.bends == [@bend]
  claim result.material == material

  var part = Part.new(@first_leg, [(@bend, @second_leg)])
  part.material = material
  part
}

// Whatever isn't in the two straights went into the bend. An allowance grows evenly with K, so K is
// how far that is from the allowance at 0 to the one at 1.
pub fn calibrate(strip: TestBend, thickness: Thickness) -> Material {
  spec cut = length.exact(strip.blank)

  // The table then gives the strip the length that was cut, to within a millionth of a millimeter.
  claim if succeeds { result.thickness == thickness and result.is_calibrated }
  claim if succeeds and flat.unfold(strip.part(result)) returns unfolded {
    unfolded is some(blank) and (blank.length - cut).abs() < 1_000_000
  }

  // It's refused only if the bend is too slight, or else if the strip can't be folded, or no
  // K-factor would give it that length.
  claim (fails :too_slight) == (strip.bend.angle < 45)
  claim if flat.unfold(strip.part(Material { thickness, k_factor: 0 })) returns shortest {
    (fails :leg_too_short) == (strip.bend.angle >= 45 and shortest is none)
      and (fails :below_zero)
        == (strip.bend.angle >= 45 and shortest is some(blank) and cut < blank.length)
  }

  claim if flat.unfold(strip.part(Material { thickness, k_factor: 1 })) returns longest {
    (fails :above_one) == (strip.bend.angle >= 45 and longest is some(blank) and cut > blank.length)
  }

  // The slighter the bend, the further a slip in measuring moves K.
  if strip.bend.angle < 45 { fail Implausible.too_slight }

  bent = strip.part(Material { thickness })
  (first, second) = (flat.straight(bent, 0), flat.straight(bent, 1))
  if first < 0 or second < 0 { fail Implausible.leg_too_short }

  allowance = length.exact(strip.blank) - first - second
  least = bend.allowance(strip.bend, Material { thickness, k_factor: 0 })
  most = bend.allowance(strip.bend, Material { thickness, k_factor: 1 })
  proof bend.allowance_grows_evenly(strip.bend, Material { thickness })
  if allowance < least { fail Implausible.below_zero }
  if allowance > most { fail Implausible.above_one }

  ratio = Ratio.from_ratio(Int(allowance - least), Int(most - least), :half_even)
    else panic("it's from 0 to 1")
  material = Material { thickness, k_factor: KFactor(ratio), is_calibrated: true }
  proof bend.allowance_grows_evenly(strip.bend, material)
  prove (ratio.units * (most - least) - (allowance - least) * 1_000_000_000_000).abs()
    <= most - least
  prove (bend.allowance(strip.bend, material) - allowance).abs() < 1_000_000
  material
}
