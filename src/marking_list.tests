import ./bend { Bend }

test "a Z" {
  z = Part.new(50, [(Bend {}, 30), (Bend { angle: 45, direction: :down, radius: 3 }, 20)])
  expect text(Plan.new(z)) == """
    READY TO CUT

    Flat length: 96.54 mm
    Thickness: 1.5 mm
    K-factor: 0.440 (assumed)

    Measure every centerline from the reference edge, where section 1 starts.
    Mark them all on one face. Up folds toward that face.

    Bend  Centerline   Way  Angle  Inside radius
       1       48.70    up    90°            1.5
       2       76.97  down    45°              3

    The flat length is the straights plus the allowances, before rounding.

    Section  Outside  Straight  Bend allowance
          1       50     47.00            3.39
          2       30     25.14            2.87
          3       20     18.14

    """
}

test "a part that isn't ready says so first, with every reason" {
  looped = Part.new(50, [(Bend {}, 8), (Bend {}, 30), (Bend {}, 50)])
  expect text(Plan.new(looped)).lines()[..3] == [
    "DO NOT CUT",
    "- The profile crosses itself: section 4 runs into section 1.",
    "- Section 2 is too short for the tooling, which needs 10.00 mm.",
  ]
}

test "a part that can't be folded has nothing to cut or mark" {
  expect text(Plan.new(Part.new(12, [(Bend { radius: 20 }, 50)])))
    == "DO NOT CUT\n- Section 1 has no room for its bends. It needs 21.50 mm.\n"
}

test "a part with no bends is only cut" {
  list = text(Plan.new(Part.new(120, [])))
  expect list.contains("Flat length: 120.00 mm") and list.ends_with("There are no bends to mark.\n")
}
