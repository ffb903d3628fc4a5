// Parts to try at the brake.
import random { Rng }
import ./bend { Angle, Bend }
import ./brake { PunchThickness }
import ./handbook { millimeters }
import ./length { Dimension }
import ./part { OutsideLength, Part }

// An angle that's negative is bent down. With no angles, every bend is 90° up. The sheet and each
// radius are 1.5 mm, and the punch is 10 mm.
pub fn bent(sections: List<OutsideLength>, angles: List<Int> = [], die: Dimension = 12) -> Part {
  folds = List.filled_by(sections.size - 1, i => {
    angle = if angles.is_empty() { 90 } else { angles[i] }
    (
      Bend { angle: Angle(angle.abs()), direction: if angle > 0 { :up } else { :down } },
      sections[i + 1],
    )
  })

  var part = Part.new(sections[0], folds)
  part.brake.die_opening = die
  part
}

// A closed hem, and then a right angle up.
pub fn hemmed(lip: OutsideLength, direction: bend.Direction, die: Dimension) -> Part {
  var part = bent([lip, 50, 30], die: die)
  part.set_bend(0, Bend { angle: 180, direction, radius: 0 })
  part
}

// Like `bent`, but each bend of 180° is a closed hem, and the die is 9 mm.
pub fn with_hems(sections: List<OutsideLength>, angles: List<Int>) -> Part {
  var part = bent(sections, angles, die: 9)
  for i, angle in angles {
    if angle.abs() == 180 { part.set_bend(i, Bend { ..part.bends[i], radius: 0 }) }
  }

  part
}

// Two ribs, and a hem on each edge.
pub fn ribbed_panel() -> Part {
  with_hems(
    [12, 40, 30, 60, 30, 60, 30, 60, 30, 40, 12],
    [180, 45, -45, -45, 45, 45, -45, -45, 45, 180],
  )
}

// Sections of 30, bent up and down by turns.
pub fn stairs(bend_count: Size) -> Part {
  bent(
    List.filled(bend_count + 1, OutsideLength(30)),
    List.filled_by(bend_count, i => if i % 2 == 0 { 90 } else { -90 }),
  )
}

// Its die fits its bends, and most of its sections are long enough to span that.
pub fn draw(edit rng: Rng, bend_count: Size) -> Part {
  var part = handbook.draw_part(edit rng, bend_count)
  thickness = F64(part.material.thickness)
  part.brake.die_opening = Dimension(millimeters(thickness * (14.001 + rng.float())))
  part.brake.punch_thickness = PunchThickness(millimeters(1.0 + 8.0 * thickness * rng.float()))
  for i in 0..part.sections.size {
    if rng.below(8) == 0 { continue }
    part.set_section(
      i,
      OutsideLength(part.sections[i] + millimeters(60.0 * thickness * rng.float())),
    )
  }

  part
}
