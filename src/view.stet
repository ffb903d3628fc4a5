// What the screen shows, and what each key does.
import extra/term_ui as ui
import extra/tui { Run, Style }
import ./app { App }
import ./bend_table
import ./calibration_form { Form }
import ./command
import ./marking_list
import ./plan { Plan }
import ./sketch

const hint = "Move with the arrows or Tab, and type a number to change the highlighted cell."

// This has to fit one line of 80 columns.
const where_lengths_end =
  "Lengths beside bends over 90° end at the far side of the curve, not the corner."

// The table highlights one cell itself, so its row is only made bold.
pub const theme = ui.Theme {
  selection: Style { bold: true },
  inactive_selection: Style { bold: true },
}

// This runs again after every key or timer, so change the state only inside a handler, such as
// `if ui.is_pressed(…)`.
pub fn show(edit app: App) {
  // The keys that move are taken first, so that they work while a value is being typed too. Those
  // that move within the value are left for its input.
  ui.intercept_keys(event => {
    app.warning.clear()
    if app.mode is not :browsing | :typing(_) { return false }
    if edit app.mode is :typing(entry) {
      if event is :key(:left | :home, _) { entry.has_gone_back = true }
      if entry.has_gone_back and event is :key(:left | :right, _) { return false }
    }

    app.move(bend_table.step_for(event) else return false)
    true
  })

  if app.mode is :reading_list { list_panel(app.plan) } else { table_and_sketch(edit app) }
  status(app)
  match app.mode {
    :browsing => commands(edit app)
    :typing(_) => prompt(edit app)
    :calibrating(_) => calibration(edit app)
    :reading_list => list_commands(edit app)
  }
}

fn table_and_sketch(edit app: App) {
  settings(app)
  ui.row(height: :fill, () => {
    bend_table.show(edit app)
    ui.panel("Side view", width: :fill, () => {
      ui.canvas((edit frame) => sketch.draw(edit frame, app.plan, app.selected_place()))
    })
  })

  if app.plan.part.has_bend_past_square() {
    ui.label(where_lengths_end, style: Style { color: :cyan })
  }
}

// Each setting comes after the key that changes it.
fn settings(app: App) {
  part = app.plan.part
  unit = part.unit
  ui.row(gap: 2, () => {
    setting("t", "Thickness {unit.show_entered(part.material.thickness)} {unit.symbol}")
    setting("k", "K-factor {part.material.k_factor_text()}")
    setting("s", "Min section {unit.show_entered(part.shortest_section)} {unit.symbol}")
  })

  opening = "{unit.show_entered(part.brake.die_opening)} {unit.symbol}"
  ui.row(gap: 2, () => {
    setting("d", "Die {if part.brake.has_die() { opening } else { "none" }}")
    setting("p", "Punch {unit.show_entered(part.brake.punch_thickness)} {unit.symbol}")
  })
}

fn setting(key: Str, text: Str) {
  key_run = Run { text: key, style: Style { color: :cyan, bold: true } }
  ui.styled_text([key_run, Run { text: " {text}" }], wraps: false)
}

// This is on every screen, and never scrolls.
fn status(app: App) {
  ui.row(gap: 2, () => {
    verdict(app.plan)
    if app.mode is not :reading_list { brake_status(app.plan) }
  })

  if app.mode is not :reading_list { message(app) }
  if app.save_error is some(reason) {
    ui.label("Not saved: {reason}", style: Style { color: :yellow, bold: true })
  }
}

fn verdict(plan: Plan) {
  unit = plan.part.unit
  color: tui.Color = if plan.is_ready() { :green } else { :red }
  ui.label(" {plan.verdict()} ", style: Style { color, bold: true, reverse: true })
  if plan.blank is some(cut) {
    ui.label("Flat length {unit.show(cut.length)} {unit.symbol}", style: Style { bold: true })
  }
}

// The longest order just fits in 80 columns, after the verdict and the longest flat length.
fn brake_status(plan: Plan) {
  if not plan.part.brake.has_die() {
    ui.label("brake not checked", style: Style { color: :yellow })
  } else if plan.ordering is some(:found(bends)) {
    ui.label("Order: {bends.map(i => "{i + 1}").join(", ")}")
  }
}

// One line, for a warning or else the first of the part's problems, or else a hint.
fn message(app: App) {
  if not app.warning.is_empty() {
    return ui.label(app.warning, style: Style { color: :yellow })
  }

  reasons = app.plan.reasons()
  first = reasons.first() else return ui.label(hint, style: Style { dim: true })
  others = reasons.size - 1
  more = if others == 0 { "" } else { " (+{others} more)" }
  ui.label("{first}{more}", style: Style { color: :red })
}

fn commands(edit app: App) {
  bend_table.handle_keys(edit app)
  if command.is_pressed('u', help: "undo") { app.undo() }
  if command.is_pressed('t') { app.begin_entry(:thickness) }
  if command.is_pressed('k') { app.begin_entry(:k_factor) }
  if command.is_pressed('s') { app.begin_entry(:shortest_section) }
  if command.is_pressed('d') { app.begin_entry(:die_opening) }
  if command.is_pressed('p') { app.begin_entry(:punch_thickness) }
  if command.is_pressed('c', help: "calibrate") { app.mode = :calibrating(Form.new(app.plan.part)) }
  if command.is_pressed('m', help: "marks") { app.mode = :reading_list }
  if command.is_pressed('i', help: "in/mm") { app.switch_unit() }
  if command.is_pressed('q', help: "quit") { ui.quit() }

  // Any other character begins a value, so that `,8` is refused whole and isn't taken for 8. This
  // has to come after the commands.
  ui.on_event(event => {
    :key(:char(first), :plain) = event else return false
    if first == ' ' or first.is_unsafe_to_print() { return false }
    app.begin_entry(:cell(app.column), "{first}")
    true
  })

  ui.key_help()
}

fn prompt(edit app: App) {
  unit = app.plan.part.unit
  if edit app.mode is not :typing(entry) { return }
  question = match entry.field {
    :cell(:outside) => "Outside length of section {app.row + 1} ({unit.symbol}):"
    :cell(:angle) => "Angle of bend {app.row + 1} (degrees from flat):"
    :cell(:radius) => "Inside radius of bend {app.row + 1} ({unit.symbol}):"
    :thickness => "Thickness of the sheet ({unit.symbol}):"
    :k_factor => "K-factor (0 to 1):"
    :shortest_section => "Shortest outside length that the tooling can bend ({unit.symbol}):"
    :die_opening => "Opening of the die, or 0 for none ({unit.symbol}):"
    :punch_thickness => "Thickness of the punch ({unit.symbol}):"
  }

  var is_entered = false
  ui.row(gap: 1, () => {
    ui.label(question, style: Style { bold: true })
    is_entered = ui.text_input("entry", edit entry.text, placeholder: "Esc to cancel")
  })

  ui.focus("entry")

  if is_entered { _ = app.accept_entry() }
  if ui.is_pressed(:escape) { app.mode = :browsing }
}

fn calibration(edit app: App) {
  if edit app.mode is not :calibrating(form) { return }
  match calibration_form.show(edit form) {
    :open => return
    :canceled => {}
    :calibrated(material) => app.set_material(material)
  }

  app.mode = :browsing
}

fn list_panel(plan: Plan) {
  list = marking_list.text(plan)
  lines = list.lines()
  ui.panel("Marking list", height: :fill, padding: (1, 0), () => {
    ui.scroll_list("list", lines.size, i => ui.label(lines[i]))
  })
}

fn list_commands(edit app: App) {
  if ui.is_pressed(:escape, help: "back") or command.is_pressed('m') { app.mode = :browsing }
  if command.is_pressed('q', help: "quit and print") { ui.quit() }
  ui.key_help()
}
