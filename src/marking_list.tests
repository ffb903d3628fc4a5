import random
import ./handbook { is_rounding_of }
import ./length { Unit }
import ./samples { bent, with_hems }

test "a Z" {
  z = Part.new(50, [(Bend {}, 30), (Bend { angle: 45, direction: :down, radius: 3 }, 20)])
  expect text(Plan.new(z)) == """
    READY TO CUT

    Flat length: 96.54 mm
    Thickness: 1.5 mm
    K-factor: 0.440 (assumed)

    Measure every centerline from the reference edge, where section 1 starts.
    Mark them all on one face. Up folds toward that face.

    Bend  Centerline   Way  Angle  Inside radius
       1       48.70    up    90°            1.5
       2       76.97  down    45°              3

    The flat length is the straights plus the allowances, before rounding.

    Section  Outside  Straight  Bend allowance
          1       50     47.00            3.39
          2       30     25.14            2.87
          3       20     18.14

    """
}

test "a part that isn't ready says so first, with every reason" {
  looped = Part.new(50, [(Bend {}, 8), (Bend {}, 30), (Bend {}, 50)])
  expect text(Plan.new(looped)).lines()[..3] == [
    "DO NOT CUT",
    "- The profile crosses itself: section 4 runs into section 1.",
    "- Section 2 is too short for the tooling, which needs 10.00 mm.",
  ]
}

test "a crossing, a short section and a narrow die are listed in that order, with no steps" {
  plan = Plan.new(bent([50, 8, 30, 50], die: 8))
  expect listed_steps(plan).is_empty()
  expect text(plan).starts_with("""
    DO NOT CUT
    - The profile crosses itself: section 4 runs into section 1.
    - Section 2 is too short for the tooling, which needs 10.00 mm.
    - The die is too narrow. It needs 9.00 mm.

    Flat length: 130.18 mm
    """)
}

test "a part that can't be folded has nothing to cut or mark" {
  expect text(Plan.new(Part.new(12, [(Bend { radius: 20 }, 50)])))
    == "DO NOT CUT\n- Section 1 has no room for its bends. It needs 21.50 mm.\n"
}

test "a part with no bends is only cut" {
  list = text(Plan.new(Part.new(120, [])))
  expect list.contains("Flat length: 120.00 mm") and list.ends_with("There are no bends to mark.\n")
}

test "a bend of 135° has a figure to take off, in the part's unit" {
  var bracket = Part.new(50, [(Bend { angle: 135 }, 30)])
  expect text(Plan.new(bracket)).starts_with("""
    READY TO CUT

    Flat length: 79.09 mm
    Thickness: 1.5 mm
    K-factor: 0.440 (assumed)

    Lengths beside bends over 90° end at the far side of the curve,
    not at the corner where the outside faces would meet.
    If the drawing goes to the corner, shorten its lengths as you enter them.
    Bend 1: take 4.24 mm off each side.

    Measure every centerline
    """)

  bracket.unit = :inches
  expect figures_in(text(Plan.new(bracket))) == ["Bend 1: take 0.167 in off each side."]
}

fn figures_in(list: Str) -> List<Str> { list.lines().filter(line => line.contains(": take ")) }

test "the figure is the same once it's been taken off" {
  list = text(Plan.new(Part.new(45.76, [(Bend { angle: 135 }, 25.76)])))
  expect list.contains("Flat length: 70.61 mm")
  expect figures_in(list) == ["Bend 1: take 4.24 mm off each side."]
}

fn bracket_list(angle: bend.Angle) -> Text { text(Plan.new(Part.new(50, [(Bend { angle }, 30)]))) }

test "the advice begins just past 90°, and the figures end at 170°" {
  expect not bracket_list(90).contains(each("curve", "corner", "take"))
  expect bracket_list(each(90.001, 170.001, 180)).contains("far side of the curve")
  expect figures_in(bracket_list(90.001)) == ["Bend 1: take 0.00 mm off each side."]
  expect not bracket_list(each(170.001, 180)).contains(each("drawing", "take"))
}

test "a part that can't be folded gets no advice" {
  expect text(Plan.new(Part.new(50, [(Bend { angle: 135 }, 2)]))) == """
    DO NOT CUT
    - Section 2 has no room for its bends. It needs 3.00 mm.
    - Section 2 is too short for the tooling, which needs 10.00 mm.

    """
}

test "the die, the punch and the steps come after the marks" {
  hat = bent([20, 30, 60, 30, 20], [90, -90, -90, 90])
  expect text(Plan.new(hat)).contains("""
       4      130.88    up    90°            1.5

    Die: 12 mm
    Punch: 10 mm
    Step 1: bend 1, marked face up.
    Step 2: bend 4, marked face up.
    Step 3: bend 2, marked face down.
    Step 4: bend 3, marked face down.

    The flat length is
    """)
}

pub fn listed_steps(plan: Plan) -> List<Text> {
  text(plan).lines().filter(line => line.starts_with("Step ")).map(line => Text(line))
}

test "only a step of over 135° says to close" {
  expect listed_steps(Plan.new(bent([50, 30], die: 9))) == ["Step 1: bend 1, marked face up."]
  expect listed_steps(Plan.new(bent([20, 15, 50], [-135, 90], die: 9)))
    == ["Step 1: bend 2, marked face up.", "Step 2: bend 1, marked face down."]

  var part = with_hems([12, 50, 30], [180, 90], die: 9)
  part.set_bend(0, Bend { ..part.bends[0], angle: each(135.001, 180) })
  expect listed_steps(Plan.new(part)) == [
    "Step 1: bend 1, marked face up. Bend to 135°, then close.",
    "Step 2: bend 2, marked face up.",
  ]
}

test "a part that isn't ready has its die and punch, in its own unit, and no steps" {
  var part = bent([100, each(9, 10), 100], die: 12.7)
  part.unit = :inches
  expect text(Plan.new(part)).contains("\nDie: 0.5 in\nPunch: 0.3937 in\n\n")
  expect listed_steps(Plan.new(part)).is_empty()
}

// Returns the words of each line under these headings, down to the next blank line.
fn rows_under(list: Str, headings: Str) -> List<List<Str>> {
  lines = list.lines().map(line => line.words().list())
  top = lines.find_where(words => words.join(" ") == headings) else return []
  below = lines[top + 1..]
  copy below[..below.find_where(words => words.is_empty()) else below.size]
}

fn check_figures(list: Str, part: Part) {
  var unread = figures_in(list).reversed()
  for i, turn in part.bends {
    if not (90 < turn.angle <= 170) { continue }
    line = unread.pop() else panic("bend {i + 1} has no figure")
    shown =
      line.trim_prefix("Bend {i + 1}: take ").trim_suffix(" {part.unit.symbol} off each side.")
    expect is_rounding_of(shown, handbook.gap_to_corner(turn, part.material.thickness), part.unit)
  }

  expect unread.is_empty()
}

type BendCount = Int where 0 <= it <= 30

test "every line that's printed agrees with the handbook" (
  seed: u64,
  count: BendCount,
  unit: Unit,
) {
  var rng = random.new(seed)
  var part = handbook.draw_part(edit rng, count)
  part.unit = unit
  list = text(Plan.new(part))

  [total] =
    list.lines().filter_map(line => line.strip_prefix("Flat length: ")) else panic("it has one")
  expect is_rounding_of(total.trim_suffix(" {unit.symbol}"), handbook.flat_length(part), unit)

  advice_count = list.count("Lengths beside bends over 90° end at the far side of the curve,")
  expect advice_count == if part.bends.any(turn => turn.angle > 90) { 1 } else { 0 }
  check_figures(list, part)

  // Only that advice and a bend's mark have a degree sign, so no bend has a second mark elsewhere.
  mark_rows = rows_under(list, "Bend Centerline Way Angle Inside radius")
  expect mark_rows.size == count and list.count("°") == count + advice_count
  for i, row in mark_rows {
    next = part.bends[i]
    expect row[0] == "{i + 1}" and is_rounding_of(row[1], handbook.centerline(part, i), unit)
    expect row[2] == if next.direction is :up { "up" } else { "down" }
    expect row[3].trim_suffix("°").to_float() == F64(next.angle)
    expect row[4..] == [unit.show_entered(next.radius)]
  }

  portion_rows = rows_under(list, "Section Outside Straight Bend allowance")
  expect portion_rows.size == if count == 0 { 0 } else { count + 1 }
  for i, row in portion_rows {
    expect row[0] == "{i + 1}" and row[1] == unit.show_entered(part.sections[i])
    expect is_rounding_of(row[2], handbook.straight(part, i), unit)
    expect row.size == if i < count { 4 } else { 3 }
    if i < count {
      expect is_rounding_of(row[3], handbook.allowance(part.bends[i], part.material), unit)
    }
  }
}

type BrakeCount = Int where 0 <= it <= 6

test "a die adds its own lines below the flat length, and changes no other" (
  seed: u64,
  count: BrakeCount,
) {
  var rng = random.new(seed)
  var part = samples.draw(edit rng, count)
  plan = Plan.new(part)
  var added = "\nDie: {part.unit.show_entered(part.brake.die_opening)} mm\nPunch: {part.unit.show_entered(part.brake.punch_thickness)} mm\n"
  if plan.ordering is some(:found(bends)) {
    for i, index in bends {
      added.add("Step {i + 1}: bend {index + 1}, marked face {part.bends[index].direction}.")
      added.add(if part.bends[index].angle > 135 { " Bend to 135°, then close.\n" } else { "\n" })
    }
  }

  list = text(plan)
  expect list.contains(added) == (count > 0)
  expect list.count("Step ") == if plan.is_ready() { count } else { 0 }

  part.brake.die_opening = 0
  expect list.replace(added, "").cut_text("Flat length").1
    == text(Plan.new(part)).cut_text("Flat length").1
}
