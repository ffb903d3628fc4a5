// The expected lengths were worked out separately, from the handbook formulas.
import ./bend { Bend, Material }
import ./part { OutsideLength }

// Returns the centerlines and then the flat length, as they're shown.
fn marks_and_length(part: Part) -> List<Text> {
  flat = unfold(part) else return []
  (flat.centerlines + [flat.length]).map(each => length.Unit.millimeters.show(each))
}

test "a right angle" {
  expect marks_and_length(Part.bracket()) == ["48.70", "77.39"]
}

test "a part with no bends is cut to its own length" {
  expect marks_and_length(Part.new(120, [])) == ["120.00"]
}

test "an open bend, a bend past square and a hem" {
  var part = Part.new(40, [
    (Bend { angle: 45, radius: 3 }, 60),
    (Bend { angle: 135, direction: :down, radius: 2 }, 25),
    (Bend { angle: 180, radius: 0 }, 10),
  ])
  part.material = Material { thickness: 2, k_factor: 0.4 }
  expect marks_and_length(part) == ["39.42", "98.14", "121.70", "130.95"]
}

test "rounding doesn't build up over many bends" {
  // Each allowance is 3.3929. If it were rounded to 3.39 first, this would come to 17410.00.
  part = Part.new(20, List.filled(1000, (Bend {}, OutsideLength(20))))
  expect marks_and_length(part).last() == "17412.92"
}

test "a section can be all bend, and no shorter" {
  expect unfold(Part.new(50, [(Bend {}, 6), (Bend {}, 50)]))?.straights
    == [length.exact(47), 0, length.exact(47)]
  expect unfold(Part.new(50, [(Bend {}, 5.999999), (Bend {}, 50)])) is none
  expect unfold(Part.new(2.999999, [(Bend {}, 50)])) is none
  expect unfold(Part.new(50, [(Bend {}, 2.999999)])) is none
}

test "entering a part from its other end mirrors the marks" (
  first: OutsideLength,
  folds: List<(Bend, OutsideLength)>,
  material: Material,
) {
  var part = Part.new(first, folds)
  sections = part.sections.reversed()
  bends = part.bends.reversed()
  var mirror = Part.new(sections[0], List.filled_by(bends.size, i => (bends[i], sections[i + 1])))
  (part.material, mirror.material) = (material, material)

  flat = unfold(part) else {
    expect unfold(mirror) is none
    return
  }

  mirrored = unfold(mirror) else panic("it has the same sections")
  expect mirrored.length == flat.length
  for i, line in flat.centerlines.reversed() {
    // Half of an odd allowance drops half a step.
    expect 0 <= flat.length - line - mirrored.centerlines[i] <= 1
  }
}
