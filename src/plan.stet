// All that's worked out from a part: its blank, its problems, its order and whether it's ready to
// cut.
import ./brake
import ./crossing { Crossing }
import ./flat { Flat }
import ./length
import ./order { Outcome }
import ./part { Part }
import ./profile { Place }

// The ways in which a section can be too short. Each case holds the section's index.
pub type SectionProblem = no_room_for_bends(Size) | too_short_for_tooling(Size)

fn SectionProblem.section(self) -> Size {
  match self {
    :no_room_for_bends(i) | :too_short_for_tooling(i) => i
  }
}

pub type Plan {
  pub readonly part: Part,
  pub readonly blank: Flat?,
  pub readonly section_problems: List<SectionProblem>,
  pub readonly crossing: Crossing?,
  is_otherwise_ready: Bool,
  // This is none if no order was sought.
  pub readonly ordering: Outcome?,
}
  claim if @blank is some(cut) { flat.is_blank_for(cut, @part) }
  claim (@blank is none) == any i in 0..@part.sections.size { flat.straight(@part, i) < 0 }
  // Every problem that a section has is listed, and no other.
  claim every problem: SectionProblem {
    @section_problems.has(problem) == has_problem(@part, problem)
  }
  // A part that can't be folded at all has no profile to test.
  claim @crossing == if @blank is none { none } else { crossing.find(@part) }
  claim @is_otherwise_ready == can_otherwise_be_cut(@part)
  claim @ordering
    == if @is_otherwise_ready and @part.needs_order() { order.find(@part) } else { none }
  claim if @ordering is some(:found(run)) { order.is_order(@part, run) }
  claim if @ordering is some(:stuck(_, _)) {
    every run: List<Size> { not order.is_order(@part, run) }
  }

spec fn has_problem(part: Part, problem: SectionProblem) -> Bool {
  match problem {
    :no_room_for_bends(i) => i < part.sections.size and flat.straight(part, i) < 0
    :too_short_for_tooling(i) => {
      i < part.sections.size and part.bends.size > 0 and part.sections[i] < part.shortest_section
    }
  }
}

// The spec of `Plan.is_ready`. It goes by the part alone, and by nothing that a Plan has stored.
pub spec fn can_be_cut(part: Part) -> Bool {
  can_otherwise_be_cut(part) and (not part.needs_order() or order.find(part) is :found(_))
}

// Whether nothing but the order of its bends could hold the part back.
pub spec fn can_otherwise_be_cut(part: Part) -> Bool {
  (every i in 0..part.sections.size { not is_too_short(part, i) })
    and crossing.find(part) is none
    and not part.is_die_too_narrow()
}

// A section can be too short for its own bends, or for the tooling.
pub spec fn is_too_short(part: Part, section: Size) -> Bool {
  has_problem(part, :no_room_for_bends(section))
    or has_problem(part, :too_short_for_tooling(section))
}

pub fn Plan.new(take part: Part) -> Plan {
  claim result.part == part

  var section_problems = List<SectionProblem>()
  for i, outside in part.sections {
    if flat.straight(part, i) < 0 { section_problems.push(:no_room_for_bends(i)) }

    // A part with no bends never goes into the brake.
    if not part.bends.is_empty() and outside < part.shortest_section {
      section_problems.push(:too_short_for_tooling(i))
    }
  }

  blank = flat.unfold(part)
  crossed = if blank is none { none } else { crossing.find(part) }
  is_otherwise_ready =
    section_problems.is_empty() and crossed is none and not part.is_die_too_narrow()
  ordering: Outcome? = if is_otherwise_ready and part.needs_order() {
    order.find(part)
  } else {
    none
  }

  Plan { part, blank, section_problems, crossing: crossed, is_otherwise_ready, ordering }
}

pub fn Plan.is_ready(self) -> Bool {
  claim result == can_be_cut(@part)

  // A profile that crosses itself is never ready, and nor is one with no room for its bends.
  claim if result { @blank is not none and crossing.find(@part) is none }

  // No section of a ready part is too short for the tooling.
  claim if result and @part.bends.size > 0 {
    every outside in @part.sections { outside >= @part.shortest_section }
  }

  // With a die set, a ready part's order has every bend exactly once, and none of its steps fails.
  claim if result and @part.brake.die_opening > 0 and @part.bends.size > 0 {
    @ordering is some(:found(run)) and order.is_order(@part, run)
  }

  @is_otherwise_ready and @ordering is none | some(:found(_))
}

pub fn Plan.verdict(self) -> Str {
  claim result == if can_be_cut(@part) { "READY TO CUT" } else { "DO NOT CUT" }

  if @is_ready() { "READY TO CUT" } else { "DO NOT CUT" }
}

pub fn Plan.is_flagged(self, place: Place) -> Bool {
  claim result
    == ((place is :section(i) and is_too_short(@part, i))
      or (place is :bend(j) and @is_stopped_by_brake(j))
      or (@crossing is some(pair) and (place == pair.first or place == pair.second)))

  if @crossing is some(pair) and (place == pair.first or place == pair.second) { return true }
  match place {
    :section(i) => @section_problems.any(problem => problem.section() == i)
    :bend(i) => @is_stopped_by_brake(i)
  }
}

fn Plan.is_stopped_by_brake(self, index: Size) -> Bool {
  claim result
    == ((@ordering is some(:stuck(named, _)) and named == index)
      or (index < @part.bends.size
        and @part.brake.is_too_narrow_for(@part.bends[index], @part.material.thickness)))

  if @ordering is some(:stuck(next, _)) { return index == next }
  bend = @part.bends.get(index) else return false
  @part.brake.is_too_narrow_for(bend, @part.material.thickness)
}

// Says why the part isn't ready, in a sentence for each reason.
pub fn Plan.reasons(self) -> List<Text> {
  claim result.is_empty() == @is_ready()
  claim result.size
    == @section_problems.size
      + (if @crossing is none { 0 } else { 1 })
      + (if @brake_reason() is none { 0 } else { 1 })
  claim every problem: SectionProblem {
    if has_problem(@part, problem) { result.has(@describe(problem)) }
  }

  claim if @crossing is some(pair) {
    result[0] == "The profile crosses itself: {pair.second} runs into {pair.first}."
  }

  claim if @brake_reason() is some(reason) { result[result.size - 1] == reason }

  var others = @section_problems.map(problem => @describe(problem))
  if @brake_reason() is some(reason) { others.push(reason) }
  pair = @crossing else return others
  ["The profile crosses itself: {pair.second} runs into {pair.first}."] + others
}

fn Plan.brake_reason(self) -> Text? {
  claim (result is some(reason) and reason.starts_with("No order"))
    == (@ordering is some(:stuck(_, _)))

  match @ordering {
    none => if @part.is_die_too_narrow() { @describe_narrow_die() } else { none }
    some(:found(_)) => none
    some(:stuck(next, failure)) => "No order of bends works: bend {next + 1} {failure.phrase}."
    some(:too_many_bends) =>
      "There are too many bends to find an order. The limit is {order.max_bends}."
  }
}

fn Plan.describe_narrow_die(self) -> Text {
  claim result.starts_with("The die is too narrow.")

  least = @part.bends.map(bend => brake.least_opening(bend, @part.material.thickness)).max()
    else panic("one of the bends doesn't fit")
  "The die is too narrow. It needs {@part.unit.label_minimum(least)}."
}

fn Plan.describe(self, problem: SectionProblem) -> Text {
  claim result.starts_with("Section {problem.section() + 1} ")

  match problem {
    :no_room_for_bends(i) => {
      needed = @part.unit.label_minimum(flat.taken_by_bends(@part, i))
      "Section {i + 1} has no room for its bends. It needs {needed}."
    }
    :too_short_for_tooling(i) => {
      needed = @part.unit.label_minimum(length.exact(@part.shortest_section))
      "Section {i + 1} is too short for the tooling, which needs {needed}."
    }
  }
}
