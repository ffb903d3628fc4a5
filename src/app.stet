// The state of the interface, and what a member can do to it. It knows nothing about the screen.
import ./part { Part }

pub type App {
  pub readonly part: Part,
  // The row of the table, which has a section and the bend that follows it.
  pub readonly row: Size = 0,
}
  claim @row < @part.sections.size

pub fn App.new(take part: Part) -> App { App { part } }

pub fn App.select_row(edit self, row: Size) {
  require row < @part.sections.size

  @row = row
}
