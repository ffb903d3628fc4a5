// The formulas in README.md, written out again in plain floats for tests to compare against, and
// parts to try them on. Nothing here calls the program's own arithmetic.
import math { pi }
import random { Rng }
import ./bend { Angle, Bend, Degrees, KFactor, Material, Ratio, Thickness }
import ./length { Dimension, Millimeters, Unit }
import ./part { OutsideLength, Part }

pub fn setback(bend: Bend, thickness: Thickness) -> F64 {
  (F64(bend.radius) + F64(thickness)) * (min(F64(bend.angle), 90.0) * pi / 360.0).tan()
}

// The setback as it would be to the corner, less the one that's used.
pub fn gap_to_corner(bend: Bend, thickness: Thickness) -> F64 {
  (F64(bend.radius) + F64(thickness)) * (F64(bend.angle) * pi / 360.0).tan()
    - setback(bend, thickness)
}

pub fn straight(part: Part, section: Int) -> F64 {
  ends = [section - 1, section].filter_map(i => part.bends.get(i))
  F64(part.sections[section]) - ends.sum(bend => setback(bend, part.material.thickness))
}

pub fn allowance(bend: Bend, material: Material) -> F64 {
  F64(bend.angle) * pi / 180.0
    * (F64(bend.radius) + F64(material.k_factor) * F64(material.thickness))
}

// This and `centerline` go by bend deductions, where the program adds up straights and allowances.
pub fn flat_length(part: Part) -> F64 {
  part.sections.sum(outside => F64(outside))
    - part.bends.sum(bend => deduction(bend, part.material))
}

pub fn centerline(part: Part, index: Size) -> F64 {
  part.sections[..index + 1].sum(outside => F64(outside))
    - part.bends[..index].sum(bend => deduction(bend, part.material))
    - deduction(part.bends[index], part.material) / 2.0
}

fn deduction(bend: Bend, material: Material) -> F64 {
  2.0 * setback(bend, material.thickness) - allowance(bend, material)
}

// Whether `shown` is that many millimeters, to the nearest 0.01 mm or 0.001 in.
pub fn is_rounding_of(shown: Str, mm: F64, unit: Unit) -> Bool {
  (mm_per_unit, places) = if unit is :inches { (25.4, 3) } else { (1.0, 2) }
  number = shown.to_float() else return false
  shown.cut('.').1?.size == places
    and (number - mm / mm_per_unit).abs() <= 0.5 / F64(10.pow(places)) + 1e-9
}

pub fn millimeters(mm: F64) -> Millimeters {
  Millimeters.from_float(mm, :up) else panic("a drawn length is in range")
}

// From the thinnest sheet to a meter thick, with each power of ten as likely as the next.
pub fn draw_material(edit rng: Rng) -> Material {
  Material {
    thickness: Thickness(millimeters(0.01 * 10.0.pow(5.0 * rng.float()))),
    k_factor: KFactor(Ratio.units(rng.below(Ratio(1).units + 1))),
  }
}

// Any angle can come up, but right angles, hems, slight bends and radii of 0 often do.
pub fn draw_bend(edit rng: Rng, thickness: Thickness) -> Bend {
  angle: Angle = match rng.below(8) {
    0 => 90
    1 => 180
    2 => Angle(Degrees.units(1 + rng.below(2_000)))
    else => Angle(Degrees.units(1 + rng.below(180_000)))
  }

  direction: bend.Direction = if rng.below(4) == 0 { :down } else { :up }
  Bend { angle, direction, radius: Dimension(millimeters(draw_size(edit rng, thickness))) }
}

// Gives a section room for its bends and a straight, which may be next to nothing.
pub fn draw_section(edit rng: Rng, edit part: Part, section: Size) {
  taken = F64(part.sections[section]) - straight(part, section)
  outside = taken + 1e-9 + 2.0 * draw_size(edit rng, part.material.thickness)
  part.set_section(section, OutsideLength(millimeters(outside)))
}

// Its sizes go by its thickness, so that it often runs into itself.
pub fn draw_part(edit rng: Rng, bend_count: Size) -> Part {
  material = draw_material(edit rng)
  folds =
    List.filled_by(bend_count, _ => (draw_bend(edit rng, material.thickness), OutsideLength(1)))
  var part = Part.new(1, folds)
  part.material = material
  for i in 0..part.sections.size { draw_section(edit rng, edit part, i) }
  part
}

fn draw_size(edit rng: Rng, thickness: Thickness) -> F64 {
  if rng.below(5) == 0 { 0.0 } else { 6.0 * rng.float() * F64(thickness) }
}
