// The list that a member takes to the shear and the brake.
import unicode
import ./bend { Bend }
import ./flat { Flat }
import ./part { Part }
import ./plan { Plan }
import ./step

const mark_headings: List<Text> = ["Bend", "Centerline", "Way", "Angle", "Inside radius"]

// On a screen of 80 columns, the list's panel has room for 75.
const where_lengths_end = """

  Lengths beside bends over 90° end at the far side of the curve,
  not at the corner where the outside faces would meet.

  """

pub fn text(plan: Plan) -> Text {
  spec unit = plan.part.unit
  spec opening =
    "{plan.verdict()}\n".bytes + plan.reasons().flat_map(reason => "- {reason}\n".bytes)

  // It begins with the verdict and every reason, and that's all if the part can't be folded.
  claim if plan.blank is none { result == opening }
  claim if plan.blank is some(blank) {
    result.bytes.starts_with(
      opening + "\nFlat length: {unit.show(blank.length)} {unit.symbol}\n".bytes
    )
  }

  // It has the table of marks, once.
  // - That `unicode.format_table` gives each row a line is only tested.
  claim if plan.blank is some(blank) and plan.part.bends.size > 0 {
    result.contains(tabulate(mark_headings, marks(plan.part, blank)))
  }

  claim marks.calls.size <= 1

  // Nobody is given a length to cut for a bend of over 90° without being told where lengths end.
  claim if plan.blank is not none and plan.part.bends.any(turn => turn.angle > 90) {
    result.contains(where_lengths_end)
  }

  part = plan.part
  var list = "{plan.verdict()}\n"
  for reason in plan.reasons() { list.add("- {reason}\n") }

  blank = plan.blank else return list
  list.add("\nFlat length: {part.unit.label(blank.length)}\n")

  // The rest only adds to this. Saying so keeps the proof quick.
  prove list.bytes == opening + "\nFlat length: {unit.show(blank.length)} {unit.symbol}\n".bytes
  list.add("Thickness: {part.unit.label_entered(part.material.thickness)}\n")
  list.add("K-factor: {part.material.k_factor_text()}\n")
  if part.bends.is_empty() { return list + "\nThere are no bends to mark.\n" }

  list.add(corner_advice(part))
  list.add("\nMeasure every centerline from the reference edge, where section 1 starts.\n")
  list.add("Mark them all on one face. Up folds toward that face.\n\n")
  list.add(tabulate(mark_headings, marks(part, blank)))
  list.add(brake_steps(plan))
  list.add("\nThe flat length is the straights plus the allowances, before rounding.\n\n")
  list + tabulate(["Section", "Outside", "Straight", "Bend allowance"], portions(part, blank))
}

// For a member whose drawing gives its lengths to the corners.
fn corner_advice(part: Part) -> Text {
  claim if part.bends.any(turn => turn.angle > 90) {
    result.starts_with(where_lengths_end)
  } else {
    result.is_empty()
  }

  if not part.has_bend_past_square() { return "" }

  var figures = ""
  for i, turn in part.bends {
    gap = bend.gap_to_corner(turn, part.material.thickness) else continue
    figures.add("Bend {i + 1}: take {part.unit.label(gap)} off each side.\n")
  }

  if figures.is_empty() { return where_lengths_end }
  "{where_lengths_end}If the drawing goes to the corner, shorten its lengths as you enter them.\n{figures}"
}

fn marks(part: Part, blank: Flat) -> List<List<Text>> {
  claim result.size == part.bends.size
  claim every i in 0..result.size { result[i][1] == part.unit.show(blank.centerlines[i]) }
  claim every i in 0..result.size {
    result[i][0] == "{i + 1}" and result[i][2] == "{part.bends[i].direction}"
  }

  List.filled_by(part.bends.size, i => {
    next = part.bends[i]
    centerline = part.unit.show(blank.centerlines[i])
    radius = part.unit.show_entered(next.radius)
    ["{i + 1}", centerline, "{next.direction}", bend.angle_text(next.angle), radius]
  })
}

// Only a part that's ready has steps.
fn brake_steps(plan: Plan) -> Text {
  (brake, unit) = (plan.part.brake, plan.part.unit)
  if not brake.has_die() { return "" }

  var lines = "\nDie: {unit.label_entered(brake.die_opening)}\n"
  lines.add("Punch: {unit.label_entered(brake.punch_thickness)}\n")
  some(:found(bends)) = plan.ordering else return lines
  for i, index in bends { lines.add(step_line(i, index, plan.part.bends[index])) }
  lines
}

fn step_line(position: Size, index: Size, turn: Bend) -> Text {
  closing = if step.needs_closing(turn) {
    " Bend to {bend.angle_text(step.max_stroke)}, then close."
  } else {
    ""
  }

  "Step {position + 1}: bend {index + 1}, marked face {turn.direction}.{closing}\n"
}

fn portions(part: Part, blank: Flat) -> List<List<Text>> {
  List.filled_by(part.sections.size, i => {
    var cells: List<Text> = [
      "{i + 1}",
      part.unit.show_entered(part.sections[i]),
      part.unit.show(blank.straights[i]),
    ]
    if blank.allowances.get(i) is some(allowance) { cells.push(part.unit.show(allowance)) }
    cells
  })
}

fn tabulate(headings: List<Text>, rows: List<List<Text>>) -> Text {
  unicode.format_table([headings] + rows, headings.map(_ => unicode.Align.right))
}
