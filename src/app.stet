// The state of the interface, and what a member can do to it. It knows nothing about the screen.
import ./bend { Bend, Material }
import ./brake { Brake }
import ./calibration_form { Form }
import ./length { Unit }
import ./part { Part }
import ./plan { Plan }
import ./profile { Place }
import ./typed

// The cells of a row that can be typed in.
pub type Column = outside | angle | radius

// `next` and `previous` go through the cells in reading order, and `to` goes straight to one.
pub type Move = up | down | next | previous | to(row: Size, Column)

pub type Field =
  | cell(Column)
  | thickness
  | k_factor
  | shortest_section
  | die_opening
  | punch_thickness

// A value that's being typed. The part doesn't change until it's accepted.
pub data Entry {
  field: Field,
  text: Text,
  // Whether Left or Home has been pressed in it, after which Right stays within it too.
  has_gone_back: Bool = false,
}

pub type Mode = browsing | typing(Entry) | calibrating(Form) | reading_list

pub type App {
  pub readonly plan: Plan,
  // A row of the table has a section and the bend that follows it.
  pub readonly row: Size = 0,
  pub readonly column: Column = :outside,
  pub mode: Mode = :browsing,
  earlier: List<Frozen<Part>> = [],
  // Why the last thing that was tried didn't happen.
  pub warning: Text = "",
  pub save_error: Text? = none,
}
  claim @row < @plan.part.sections.size
  // The last row has no bend.
  claim @column is :outside or @row < @plan.part.bends.size
  // Whatever changes the part keeps the part as it was, for undo. Nothing else touches the history.
  claim every method except [undo, set_part] {
    history(@earlier)
      == if @plan.part == old @plan.part {
        history(old @earlier)
      } else {
        history(old @earlier) + [old @plan.part]
      }
  }

// The parts that undo goes back through, oldest first.
spec fn history(earlier: [Frozen<Part>]) -> [Part] { earlier.map(part => part.value) }

pub fn App.new(take part: Part) -> App {
  claim result.plan.part == part and result.earlier.is_empty()

  App { plan: Plan.new(part) }
}

pub fn App.selected_place(self) -> Place {
  if @column is :outside { :section(@row) } else { :bend(@row) }
}

// Selects the nearest cell that exists.
pub fn App.select(edit self, row: Size, column: Column) {
  claim @plan.part == old @plan.part

  @row = min(row, @plan.part.bends.size)
  @column = if @row < @plan.part.bends.size { column } else { :outside }
}

// As in a spreadsheet, moving away accepts what's typed, and a value that's refused stops the move.
pub fn App.move(edit self, move: Move) {
  claim has_taken_entry(@plan.part, old self)

  // A value that's still open is still for the same cell.
  claim if @mode is :typing(_) { (@mode, @row, @column) == old (@mode, @row, @column) }
  claim if @mode is :browsing and move is :to(row, column) and row < @plan.part.bends.size {
    @row == row and @column == column
  }

  if not @accept_entry() { return }
  match (move, @column) {
    (:up, _) => if @row > 0 { @select(@row - 1, @column) }
    (:down, _) => @select(@row + 1, @column)
    (:next, :outside) | (:previous, :radius) => @select(@row, :angle)
    (:next, :angle) => @select(@row, :radius)
    (:next, :radius) => @select(@row + 1, :outside)
    (:previous, :angle) => @select(@row, :outside)
    (:previous, :outside) => if @row > 0 { @select(@row - 1, :radius) }
    (:to(row, column), _) => @select(row, column)
  }
}

pub fn App.begin_entry(edit self, field: Field, text: Str = "") {
  claim @plan.part == old @plan.part

  @mode = :typing(Entry { field, text })
}

// Returns false if the value is refused. It then stays open, to be corrected.
pub fn App.accept_entry(edit self) -> Bool {
  claim result or @plan.part == old @plan.part
  claim has_taken_entry(@plan.part, old self)
  claim if old @mode is :typing(entry) {
    result == (entry.text.is_blank() or is_valid(entry, old @plan.part.unit))
  }

  :typing(entry) = @mode else return true
  if not entry.text.is_blank() {
    changed = with_entry(@plan.part, @row, entry) catch refusal {
      @warning = refusal.message
      return false
    }

    @change(changed)
  }

  @mode = :browsing
  true
}

// Whether `part` is what `app` holds, with the value that's being typed if that's a valid one.
spec fn has_taken_entry(part: Part, app: App) -> Bool {
  :typing(entry) = app.mode else return part == app.plan.part
  if entry.text.is_blank() or not is_valid(entry, app.plan.part.unit) {
    return part == app.plan.part
  }

  is_entered(part, app.plan.part, app.row, entry)
}

spec fn is_valid(entry: Entry, unit: Unit) -> Bool {
  match entry.field {
    :cell(:outside) => typed.outside_length(entry.text, unit) succeeds
    :cell(:angle) => typed.angle(entry.text) succeeds
    :cell(:radius) | :shortest_section | :die_opening => typed.dimension(entry.text, unit) succeeds
    :thickness => typed.thickness(entry.text, unit) succeeds
    :k_factor => typed.k_factor(entry.text) succeeds
    :punch_thickness => typed.punch_thickness(entry.text, unit) succeeds
  }
}

// Whether `now` has the entry's value in its field, and is otherwise as it `was`.
spec fn is_entered(now: Part, was: Part, row: Size, entry: Entry) -> Bool {
  Entry { field, text, .. } = entry
  unit = was.unit
  now.unit == unit
    and now.bends.size == was.bends.size
    and (every i in 0..was.sections.size {
      if i == row and field is :cell(:outside) {
        typed.outside_length(text, unit) returns value and now.sections[i] == value
      } else {
        now.sections[i] == was.sections[i]
      }
    })
    and (every i in 0..was.bends.size {
      if i == row and field is :cell(:angle) {
        typed.angle(text) returns angle and now.bends[i] == Bend { ..was.bends[i], angle }
      } else if i == row and field is :cell(:radius) {
        typed.dimension(text, unit) returns radius
          and now.bends[i] == Bend { ..was.bends[i], radius }
      } else {
        now.bends[i] == was.bends[i]
      }
    })
    and match field {
      :thickness => typed.thickness(text, unit) returns value
        and now.material == was.material.with_thickness(value)
      :k_factor =>
        typed.k_factor(text) returns value and now.material == was.material.with_k_factor(value)
      else => now.material == was.material
    }
    and match field {
      :shortest_section =>
        typed.dimension(text, unit) returns value and now.shortest_section == value
      else => now.shortest_section == was.shortest_section
    }
    and match field {
      :die_opening => typed.dimension(text, unit) returns die_opening
        and now.brake == Brake { ..was.brake, die_opening }
      :punch_thickness => typed.punch_thickness(text, unit) returns punch_thickness
        and now.brake == Brake { ..was.brake, punch_thickness }
      else => now.brake == was.brake
    }
}

fn with_entry(take part: Part, row: Size, entry: Entry) -> Part {
  claim succeeds == is_valid(entry, old part.unit)
  claim if succeeds { is_entered(result, old part, row, entry) }

  text = entry.text
  unit = part.unit
  match entry.field {
    :cell(:outside) => part.set_section(row, typed.outside_length(text, unit))
    :cell(:angle) => part.set_bend(row, Bend { ..part.bends[row], angle: typed.angle(text) })
    :cell(:radius) =>
      part.set_bend(row, Bend { ..part.bends[row], radius: typed.dimension(text, unit) })
    :thickness => part.material = part.material.with_thickness(typed.thickness(text, unit))
    :k_factor => part.material = part.material.with_k_factor(typed.k_factor(text))
    :shortest_section => part.shortest_section = typed.dimension(text, unit)
    :die_opening => part.brake.die_opening = typed.dimension(text, unit)
    :punch_thickness => part.brake.punch_thickness = typed.punch_thickness(text, unit)
  }

  part
}

pub fn App.flip_bend(edit self) {
  spec was = old @plan.part
  claim @plan.part.has_settings_of(was) and @plan.part.sections == was.sections
  claim every i, bend in was.bends {
    if i == old @row {
      @plan.part.bends[i].direction != bend.direction
        and Bend { ..@plan.part.bends[i], direction: bend.direction } == bend
    } else {
      @plan.part.bends[i] == bend
    }
  }

  selected =
    @plan.part.bends.get(@row) else return @warning.add("The last section has no bend to flip.")
  var flipped = @plan.part
  flipped.set_bend(@row, Bend { ..selected, direction: selected.direction.opposite() })
  @change(flipped)
}

// Selects the first of the new cells, so that they can be filled in with Tab.
pub fn App.add_section(edit self) {
  claim @plan.part.adds_row_to(old @plan.part, old @row)

  was_last = @row == @plan.part.bends.size
  var longer = @plan.part
  longer.add_after(@row)
  @change(longer)
  if was_last { @select(@row, :angle) } else { @select(@row + 1, :outside) }
}

pub fn App.remove_section(edit self) {
  spec was = old @plan.part
  claim if was.bends.is_empty() {
    @plan.part == was
  } else {
    @plan.part.removes_row_from(was, old @row)
  }

  if @plan.part.bends.is_empty() { return @warning.add("A part needs at least one section.") }
  var shorter = @plan.part
  shorter.remove(@row)
  @change(shorter)
}

pub fn App.set_material(edit self, material: Material) {
  spec was = old @plan.part
  claim @plan.part.material == material and @plan.part.has_rows_of(was)
  claim @plan.part.unit == was.unit and @plan.part.shortest_section == was.shortest_section
  claim @plan.part.brake == was.brake

  var changed = @plan.part
  changed.material = material
  @change(changed)
}

// The part keeps its size.
pub fn App.switch_unit(edit self) {
  spec was = old @plan.part
  claim @plan.part.unit != was.unit and @plan.part.has_rows_of(was)
  claim @plan.part.material == was.material and @plan.part.shortest_section == was.shortest_section
  claim @plan.part.brake == was.brake

  var changed = @plan.part
  changed.unit = if changed.unit is :inches { :millimeters } else { :inches }
  @change(changed)
}

pub fn App.undo(edit self) {
  spec before = history(old @earlier)

  // It gives back the part as it was before the last change, and leaves the earlier ones to undo.
  claim if before.is_empty() {
    @plan.part == old @plan.part and history(@earlier).is_empty()
  } else {
    history(@earlier) + [@plan.part] == before
  }

  previous = @earlier.pop() else return @warning.add("There's nothing to undo.")
  @set_part(previous.value)
}

// Every change that can be undone goes through here.
fn App.change(edit self, take part: Part) {
  if part == @plan.part { return }
  @earlier.push(Frozen.of(@plan.part))
  @set_part(part)
}

fn App.set_part(edit self, take part: Part) {
  @row = min(@row, part.bends.size)
  if @row == part.bends.size { @column = :outside }
  @plan = Plan.new(part)
}
