// Parts for tests to try.
import random { Rng }
import ./bend { Angle, Bend }
import ./brake { PunchThickness }
import ./handbook { millimeters }
import ./length { Dimension, Millimeters }
import ./part { OutsideLength, Part }

// An angle that's negative is bent down. With no angles, every bend is 90° up, and with no radii,
// each is 1.5 mm. The sheet is 1.5 mm, and the punch is 10 mm.
pub fn bent(
  sections: List<OutsideLength>,
  angles: List<Int> = [],
  radii: List<Dimension> = [],
  die: Dimension = 12,
) -> Part {
  folds = List.filled_by(sections.size - 1, i => {
    angle = if angles.is_empty() { 90 } else { angles[i] }
    turn = Bend {
      angle: Angle(angle.abs()),
      direction: if angle > 0 { :up } else { :down },
      radius: if radii.is_empty() { 1.5 } else { radii[i] },
    }

    (turn, sections[i + 1])
  })

  var part = Part.new(sections[0], folds)
  part.brake.die_opening = die
  part
}

// Like `bent`, but each bend of 180° is a closed hem, and the usual die is one that a hem spans.
pub fn with_hems(sections: List<OutsideLength>, angles: List<Int>, die: Dimension = 9) -> Part {
  radii: List<Dimension> = angles.map(angle => if angle.abs() == 180 { 0 } else { 1.5 })
  bent(sections, angles, radii, die)
}

// Two ribs, and a hem on each edge.
pub fn ribbed_panel() -> Part {
  with_hems(
    [12, 40, 30, 60, 30, 60, 30, 60, 30, 40, 12],
    [180, 45, -45, -45, 45, 45, -45, -45, 45, 180],
  )
}

// Sections of 30, bent up and down by turns.
pub fn stairs(bend_count: Size) -> Part {
  bent(
    List.filled(bend_count + 1, OutsideLength(30)),
    List.filled_by(bend_count, i => if i % 2 == 0 { 90 } else { -90 }),
  )
}

// Its die fits its bends, and most of its sections are long enough to span that.
pub fn draw(edit rng: Rng, bend_count: Size) -> Part {
  var part = handbook.draw_part(edit rng, bend_count)
  thickness = F64(part.material.thickness)
  part.brake.die_opening = Dimension(millimeters(thickness * (14.001 + rng.float())))
  part.brake.punch_thickness = PunchThickness(millimeters(1.0 + 8.0 * thickness * rng.float()))
  for i in 0..part.sections.size {
    if rng.below(8) == 0 { continue }
    part.set_section(
      i,
      OutsideLength(part.sections[i] + millimeters(60.0 * thickness * rng.float())),
    )
  }

  part
}

// Takes two parts that differ in one section, and whose answers differ. Returns them with that
// section a millionth of a millimeter apart, on either side of where the first one's answer ends.
pub fn narrow_to_boundary(
  take first: Part,
  take second: Part,
  section: Size,
  is_like_first: fn(Part) -> Bool,
) -> (Part, Part) {
  while (first.sections[section].units - second.sections[section].units).abs() > 1 {
    halfway = (first.sections[section].units + second.sections[section].units) / 2
    var between = first
    between.set_section(section, OutsideLength(Millimeters.units(halfway)))
    if is_like_first(between) { first = between } else { second = between }
  }

  (first, second)
}
