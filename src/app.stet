// The state of the interface, and what a member can do to it. It knows nothing about the screen.
import ./bend { Bend, Material }
import ./calibration_form { Form }
import ./part { Part }
import ./plan { Plan }
import ./profile { Place }
import ./typed

// The cells of a row that can be typed in.
pub type Column = outside | angle | radius

// `next` and `previous` go through the cells in reading order.
pub type Step = up | down | next | previous

pub type Field = cell(Column) | thickness | k_factor | shortest_section

// A value that's being typed. The part doesn't change until it's accepted.
pub data Entry { field: Field, text: Text }

pub type Mode = browsing | typing(Entry) | calibrating(Form) | reading_list

pub type App {
  pub readonly plan: Plan,
  // A row of the table has a section and the bend that follows it.
  pub readonly row: Size = 0,
  pub readonly column: Column = :outside,
  pub mode: Mode = :browsing,
  earlier: List<Frozen<Part>> = [],
  // Why the last thing that was tried didn't happen.
  pub warning: Text = "",
  pub save_error: Text? = none,
}
  claim @row < @plan.part.sections.size
  // The last row has no bend.
  claim @column is :outside or @row < @plan.part.bends.size

pub fn App.new(take part: Part) -> App { App { plan: Plan.new(part) } }

pub fn App.selected_place(self) -> Place {
  if @column is :outside { :section(@row) } else { :bend(@row) }
}

// Selects the nearest cell that exists.
pub fn App.select(edit self, row: Size, column: Column) {
  @row = min(row, @plan.part.bends.size)
  @column = if @row < @plan.part.bends.size { column } else { :outside }
}

// As in a spreadsheet, moving away accepts what's typed, and a value that's refused stops the move.
pub fn App.move(edit self, step: Step) {
  if not @accept_entry() { return }
  match (step, @column) {
    (:up, _) => if @row > 0 { @select(@row - 1, @column) }
    (:down, _) => @select(@row + 1, @column)
    (:next, :outside) | (:previous, :radius) => @select(@row, :angle)
    (:next, :angle) => @select(@row, :radius)
    (:next, :radius) => @select(@row + 1, :outside)
    (:previous, :angle) => @select(@row, :outside)
    (:previous, :outside) => if @row > 0 { @select(@row - 1, :radius) }
  }
}

pub fn App.begin_entry(edit self, field: Field, text: Str = "") {
  @mode = :typing(Entry { field, text })
}

// Returns false if the value is refused. It then stays open, to be corrected.
pub fn App.accept_entry(edit self) -> Bool {
  claim result or @plan.part == old @plan.part

  :typing(entry) = @mode else return true
  if not entry.text.is_blank() {
    changed = with_entry(@plan.part, @row, entry) catch refusal {
      @warning = refusal.message
      return false
    }

    @change(changed)
  }

  @mode = :browsing
  true
}

fn with_entry(take part: Part, row: Size, entry: Entry) -> Part {
  text = entry.text
  unit = part.unit
  match entry.field {
    :cell(:outside) => part.set_section(row, typed.outside_length(text, unit))
    :cell(:angle) => part.set_bend(row, Bend { ..part.bends[row], angle: typed.angle(text) })
    :cell(:radius) =>
      part.set_bend(row, Bend { ..part.bends[row], radius: typed.dimension(text, unit) })
    :thickness => part.material = part.material.with_thickness(typed.thickness(text, unit))
    :k_factor => part.material = part.material.with_k_factor(typed.k_factor(text))
    :shortest_section => part.shortest_section = typed.dimension(text, unit)
  }

  part
}

pub fn App.flip_bend(edit self) {
  selected =
    @plan.part.bends.get(@row) else return @warning.add("The last section has no bend to flip.")
  var flipped = @plan.part
  flipped.set_bend(@row, Bend { ..selected, direction: selected.direction.opposite() })
  @change(flipped)
}

// Selects the first of the new cells, so that they can be filled in with Tab.
pub fn App.add_section(edit self) {
  was_last = @row == @plan.part.bends.size
  var longer = @plan.part
  longer.add_after(@row)
  @change(longer)
  if was_last { @select(@row, :angle) } else { @select(@row + 1, :outside) }
}

pub fn App.remove_section(edit self) {
  if @plan.part.bends.is_empty() { return @warning.add("A part needs at least one section.") }
  var shorter = @plan.part
  shorter.remove(@row)
  @change(shorter)
}

pub fn App.set_material(edit self, material: Material) {
  var changed = @plan.part
  changed.material = material
  @change(changed)
}

// The part keeps its size.
pub fn App.switch_unit(edit self) {
  var changed = @plan.part
  changed.unit = if changed.unit is :inches { :millimeters } else { :inches }
  @change(changed)
}

pub fn App.undo(edit self) {
  previous = @earlier.pop() else return @warning.add("There's nothing to undo.")
  @set_part(previous.value)
}

// Every change that can be undone goes through here.
fn App.change(edit self, take part: Part) {
  if part == @plan.part { return }
  @earlier.push(Frozen.of(@plan.part))
  @set_part(part)
}

fn App.set_part(edit self, take part: Part) {
  @row = min(@row, part.bends.size)
  if @row == part.bends.size { @column = :outside }
  @plan = Plan.new(part)
}
