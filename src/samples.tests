// Parts to try at the brake. The sheet and each radius are 1.5 mm, and the punch is 10 mm.
import ./bend { Angle, Bend }
import ./length { Dimension }
import ./part { OutsideLength, Part }

// An angle that's negative is bent down. With no angles, every bend is 90° up.
pub fn bent(sections: List<OutsideLength>, angles: List<Int> = [], die: Dimension = 12) -> Part {
  folds = List.filled_by(sections.size - 1, i => {
    angle = if angles.is_empty() { 90 } else { angles[i] }
    (
      Bend { angle: Angle(angle.abs()), direction: if angle > 0 { :up } else { :down } },
      sections[i + 1],
    )
  })

  var part = Part.new(sections[0], folds)
  part.brake.die_opening = die
  part
}

// A closed hem, and then a right angle up.
pub fn hemmed(lip: OutsideLength, direction: bend.Direction, die: Dimension) -> Part {
  var part = bent([lip, 50, 30], die: die)
  part.set_bend(0, Bend { angle: 180, direction, radius: 0 })
  part
}
