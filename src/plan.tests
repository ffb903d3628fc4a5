import ./bend { Bend }
import ./length { Dimension }
import ./samples { bent }

fn reasons(part: Part) -> List<Text> { Plan.new(part).reasons() }

test "a section as long as the tooling needs is ready, and a shorter one isn't" {
  expect Plan.new(Part.new(10, [(Bend {}, 10)])).verdict() == "READY TO CUT"

  short = Plan.new(Part.new(9.999999, [(Bend {}, 50), (Bend {}, 8)]))
  expect short.section_problems == [:too_short_for_tooling(0), :too_short_for_tooling(2)]
  expect short.verdict() == "DO NOT CUT" and short.blank is not none
  expect short.is_flagged(:section(0)) and not short.is_flagged(:section(1))
}

test "the tooling doesn't matter to a part with no bends" {
  expect Plan.new(Part.new(1, [])).is_ready()
}

test "the length that a message asks for is enough" {
  // This bend needs 12.414 mm, which would round down.
  wide = Bend { angle: 60, radius: 20.002 }
  expect reasons(Part.new(12.41, [(wide, 50)]))
    == ["Section 1 has no room for its bends. It needs 12.42 mm."]
  expect reasons(Part.new(12.42, [(wide, 50)])).is_empty()
}

test "a profile that crosses itself isn't ready, and both places are flagged" {
  looped = Plan.new(Part.new(50, [(Bend {}, 30), (Bend {}, 30), (Bend {}, 50)]))
  expect looped.verdict() == "DO NOT CUT"
  expect looped.reasons() == ["The profile crosses itself: section 4 runs into section 1."]
  expect [0, 1, 2, 3].map(i => looped.is_flagged(:section(i))) == [true, false, false, true]
}

test "a bend that's run into is flagged, and not the section before it" {
  curl = Bend { angle: 180, radius: 14 }
  plan = Plan.new(Part.new(40.3, [(Bend {}, 26), (Bend {}, 46.5), (curl, 16)]))
  expect plan.reasons() == ["The profile crosses itself: bend 3 runs into section 1."]
  expect plan.is_flagged(:bend(2)) and not plan.is_flagged(:section(2))
}

fn with_die(take part: Part, opening: Dimension) -> Part {
  part.brake.die_opening = opening
  part
}

// They're numbered from 1.
fn flagged_bends(part: Part) -> List<Int> {
  plan = Plan.new(part)
  List.filled_by(part.bends.size, i => i + 1).filter(n => plan.is_flagged(:bend(n - 1)))
}

test "a die has to open to six times the thickness" {
  expect reasons(with_die(Part.bracket(), each(0, 9))).is_empty()

  narrow = with_die(Part.bracket(), each(0.000001, 8.999, 8.999999))
  expect reasons(narrow) == ["The die is too narrow. It needs 9.00 mm."]
  expect Plan.new(narrow).verdict() == "DO NOT CUT" and flagged_bends(narrow) == [1]
}

test "the bends that don't fit the die are flagged, and share a reason that fits them all" {
  expect reasons(with_die(Part.new(50, [(Bend { radius: 28.5 }, 30)]), 12))
    == ["The die is too narrow. It needs 60.00 mm."]

  var part = with_die(
    Part.new(50, [
      (Bend { radius: 5 }, 90),
      (Bend { radius: 4.5 }, 90),
      (Bend { radius: 6.001 }, 50),
    ]),
    12,
  )
  expect reasons(part) == ["The die is too narrow. It needs 15.01 mm."]
  expect flagged_bends(part) == [1, 3]

  part.unit = :inches
  expect reasons(part) == ["The die is too narrow. It needs 0.591 in."]
}

test "a narrow die is the last reason, even if the part can't be folded" {
  expect reasons(with_die(Part.new(2, [(Bend {}, 30)]), 8)) == [
    "Section 1 has no room for its bends. It needs 3.00 mm.",
    "Section 1 is too short for the tooling, which needs 10.00 mm.",
    "The die is too narrow. It needs 9.00 mm.",
  ]
}

test "the brake doesn't matter to a part with no bends" {
  expect Plan.new(with_die(Part.new(1, []), each(1, 500))).is_ready()
}

test "a part that no order can make isn't ready, and the bend that's named is flagged" {
  (part, number, failure) = each(
    (with_die(Part.new(50, [(Bend { radius: 28.5 }, 30)]), 60), 1, "can't span the die"),
    (bent([100, 10, 100]), 2, "can't span the die"),
    (bent([100, 40, 31.5]), 2, "hits the punch"),
    (bent([50, 20, 80, 80], [180, -180, 180]), 1, "hits the die"),
    (bent([50, 20, 60, 20, 150], [135, -90, -180, 180]), 2, "hits the punch"),
    (bent([50, 30, 40, 80, 150], [90, -45, 180, -180]), 3, "folds the part into itself"),
  )
  expect reasons(part) == ["No order of bends works: bend {number} {failure}."]
  expect Plan.new(part).verdict() == "DO NOT CUT" and flagged_bends(part) == [number]
  expect Plan.new(with_die(part, 0)).is_ready()
}

test "a part with a die can have ten bends, and no more" {
  expect Plan.new(samples.stairs(10)).is_ready()
  expect reasons(samples.stairs(11))
    == ["There are too many bends to find an order. The limit is 10."]
  expect not Plan.new(samples.stairs(11)).is_ready()
    and flagged_bends(samples.stairs(11)).is_empty()
}

test "no order is sought for a part that's held back already" {
  part = each(bent([100, 9, 100]), bent([50, 30, 30, 50]), with_die(samples.stairs(11), 8))
  expect Plan.new(part).ordering is none and reasons(part).size == 1
}
