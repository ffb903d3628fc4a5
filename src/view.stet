// What the screen shows. controls.stet says what each key and click does.
import extra/term_ui as ui
import extra/tui { Run, Style }
import ./app { App }
import ./bend_table
import ./calibration_form
import ./controls
import ./marking_list
import ./plan { Plan }
import ./sketch

const hint = "Move with the arrows or Tab, and type a number to change the highlighted cell."

// This has to fit one line of 80 columns.
const where_lengths_end =
  "Lengths beside bends over 90° end at the far side of the curve, not the corner."

// The table highlights one cell itself, so its row is only made bold.
pub const theme = ui.Theme {
  selection: Style { bold: true },
  inactive_selection: Style { bold: true },
}

// This runs again after every key or timer, so change the state only inside a handler, such as
// `if ui.is_pressed(…)`.
pub fn show(edit app: App) {
  controls.intercept_moves(edit app)
  if app.mode is :reading_list { list_panel(app.plan) } else { table_and_sketch(edit app) }
  status(app)
  match app.mode {
    :browsing => {
      controls.handle_table_keys(edit app)
      ui.key_help()
    }
    :typing(_) => prompt(edit app)
    :calibrating(_) => calibration(edit app)
    :reading_list => {
      controls.handle_list_keys(edit app)
      ui.key_help()
    }
  }
}

fn table_and_sketch(edit app: App) {
  settings(app)
  ui.row(height: :fill, () => {
    selection = bend_table.show(app)
    controls.handle_selection(edit app, selection)
    ui.panel("Side view", width: :fill, () => {
      ui.canvas((edit frame) => sketch.draw(edit frame, app.plan, app.selected_place()))
    })
  })

  if app.plan.part.has_bend_past_square() {
    ui.label(where_lengths_end, style: Style { color: :cyan })
  }
}

// Each setting comes after the key that changes it.
fn settings(app: App) {
  part = app.plan.part
  unit = part.unit
  ui.row(gap: 2, () => {
    setting("t", "Thickness {unit.label_entered(part.material.thickness)}")
    setting("k", "K-factor {part.material.k_factor_text()}")
    setting("s", "Min section {unit.label_entered(part.shortest_section)}")
  })

  opening = unit.label_entered(part.brake.die_opening)
  ui.row(gap: 2, () => {
    setting("d", "Die {if part.brake.has_die() { opening } else { "none" }}")
    setting("p", "Punch {unit.label_entered(part.brake.punch_thickness)}")
  })
}

fn setting(key: Str, text: Str) {
  key_run = Run { text: key, style: Style { color: :cyan, bold: true } }
  ui.styled_text([key_run, Run { text: " {text}" }], wraps: false)
}

// This is on every screen, and never scrolls.
fn status(app: App) {
  ui.row(gap: 2, () => {
    verdict(app.plan)
    if app.mode is not :reading_list { brake_status(app.plan) }
  })

  if app.mode is not :reading_list { message(app) }
  if app.save_error is some(reason) {
    ui.label("Not saved: {reason}", style: Style { color: :yellow, bold: true })
  }
}

fn verdict(plan: Plan) {
  unit = plan.part.unit
  color: tui.Color = if plan.is_ready() { :green } else { :red }
  ui.label(" {plan.verdict()} ", style: Style { color, bold: true, reverse: true })
  if plan.blank is some(cut) {
    ui.label("Flat length {unit.label(cut.length)}", style: Style { bold: true })
  }
}

// The longest order just fits in 80 columns, after the verdict and the longest flat length.
fn brake_status(plan: Plan) {
  if not plan.part.brake.has_die() {
    ui.label("brake not checked", style: Style { color: :yellow })
  } else if plan.ordering is some(:found(bends)) {
    ui.label("Order: {bends.map(i => "{i + 1}").join(", ")}")
  }
}

// One line, for a warning or else the first of the part's problems, or else a hint.
fn message(app: App) {
  if not app.warning.is_empty() {
    return ui.label(app.warning, style: Style { color: :yellow })
  }

  reasons = app.plan.reasons()
  first = reasons.first() else return ui.label(hint, style: Style { dim: true })
  others = reasons.size - 1
  more = if others == 0 { "" } else { " (+{others} more)" }
  ui.label("{first}{more}", style: Style { color: :red })
}

fn prompt(edit app: App) {
  unit = app.plan.part.unit
  if edit app.mode is not :typing(entry) { return }
  question = match entry.field {
    :cell(:outside) => "Outside length of section {app.row + 1} ({unit.symbol}):"
    :cell(:angle) => "Angle of bend {app.row + 1} (degrees from flat):"
    :cell(:radius) => "Inside radius of bend {app.row + 1} ({unit.symbol}):"
    :thickness => "Thickness of the sheet ({unit.symbol}):"
    :k_factor => "K-factor (0 to 1):"
    :shortest_section => "Shortest outside length that the tooling can bend ({unit.symbol}):"
    :die_opening => "Opening of the die, or 0 for none ({unit.symbol}):"
    :punch_thickness => "Thickness of the punch ({unit.symbol}):"
  }

  var is_submitted = false
  ui.row(gap: 1, () => {
    ui.label(question, style: Style { bold: true })
    is_submitted = ui.text_input("entry", edit entry.text, placeholder: "Esc to cancel")
  })

  ui.focus("entry")
  controls.handle_entry_keys(edit app, is_submitted)
}

fn calibration(edit app: App) {
  if edit app.mode is not :calibrating(form) { return }
  match calibration_form.show(edit form) {
    :open => return
    :canceled => {}
    :calibrated(material) => app.set_material(material)
  }

  app.mode = :browsing
}

fn list_panel(plan: Plan) {
  list = marking_list.text(plan)
  lines = list.lines()
  ui.panel("Marking list", height: :fill, padding: (1, 0), () => {
    ui.scroll_list("list", lines.size, i => ui.label(lines[i]))
  })
}
