// All that's worked out from a part: its blank, its problems and whether it's ready to cut.
import ./flat { Flat }
import ./length
import ./part { Part }

// Each case holds a section's index.
pub type Problem = no_room_for_bends(Size) | too_short_for_tooling(Size)

fn Problem.section(self) -> Size {
  match self {
    :no_room_for_bends(i) | :too_short_for_tooling(i) => i
  }
}

pub type Plan {
  pub readonly part: Part,
  pub readonly blank: Flat?,
  pub readonly problems: List<Problem>,
}
  claim if @blank is some(cut) { flat.is_blank_for(cut, @part) }
  claim (@blank is none) == any i in 0..@part.sections.size { flat.straight(@part, i) < 0 }
  // Every problem that the part has is listed, and no other.
  claim every problem: Problem { @problems.has(problem) == has_problem(@part, problem) }

spec fn has_problem(part: Part, problem: Problem) -> Bool {
  match problem {
    :no_room_for_bends(i) => i < part.sections.size and flat.straight(part, i) < 0
    :too_short_for_tooling(i) => {
      i < part.sections.size and part.bends.size > 0 and part.sections[i] < part.shortest_section
    }
  }
}

pub fn Plan.new(take part: Part) -> Plan {
  claim result.part == part

  var problems = List<Problem>()
  for i, outside in part.sections {
    invariant every problem: Problem {
      problems.has(problem) == (problem.section() < i and has_problem(part, problem))
    }

    if flat.straight(part, i) < 0 { problems.push(:no_room_for_bends(i)) }

    // A part with no bends never goes into the brake.
    if not part.bends.is_empty() and outside < part.shortest_section {
      problems.push(:too_short_for_tooling(i))
    }
  }

  Plan { blank: flat.unfold(part), part, problems }
}

pub fn Plan.is_ready(self) -> Bool {
  claim if result { @blank is not none }
  claim if result and @part.bends.size > 0 {
    every outside in @part.sections { outside >= @part.shortest_section }
  }

  prove every i in 0..@part.sections.size {
    @problems.has(:no_room_for_bends(i)) == has_problem(@part, :no_room_for_bends(i))
      and @problems.has(:too_short_for_tooling(i)) == has_problem(@part, :too_short_for_tooling(i))
  }

  @problems.is_empty()
}

pub fn Plan.verdict(self) -> Str {
  if @is_ready() { "READY TO CUT" } else { "DO NOT CUT" }
}

pub fn Plan.is_flagged(self, section: Size) -> Bool {
  @problems.any(problem => problem.section() == section)
}

pub fn Plan.describe(self, problem: Problem) -> Text {
  match problem {
    :no_room_for_bends(i) => {
      needed = length.minimum_text(flat.taken_by_bends(@part, i))
      "Section {i + 1} has no room for its bends. It needs {needed} mm."
    }
    :too_short_for_tooling(i) => {
      needed = length.minimum_text(length.exact(@part.shortest_section))
      "Section {i + 1} is too short for the tooling, which needs {needed} mm."
    }
  }
}
