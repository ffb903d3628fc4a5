// The table of sections and bends, and the keys and clicks that work on it.
import extra/term_ui as ui
import extra/tui { Event, Style }
import ./app { App, Column, Step }
import ./bend
import ./command
import ./plan { Plan }

table Heading | title: Str | min_width: Size | align: ui.Align | column: Column? {
  number      | "#"        | 2               | :right          | none
  outside     | "Outside"  | 7               | :right          | :outside
  angle       | "Angle"    | 5               | :right          | :angle
  way         | "Way"      | 4               | :left           | none
  radius      | "Radius"   | 6               | :right          | :radius
  mark        | "Mark"     | 6               | :right          | none
}

pub fn show(edit app: App) {
  rows = List.filled_by(app.plan.part.sections.size, row => {
    Heading.all.map(heading => cell_text(app.plan, row, heading))
  })

  // A column is as wide as its widest cell, so that no digit is cut off.
  widths: List<Size> = Heading.all.map(heading => {
    max(rows.map(cells => cells[Int(heading)].char_count()).max() else 0, heading.min_width)
  })

  // Besides the columns, there are the gaps between them, a scrollbar and two borders.
  width = widths.sum() + (widths.size - 1) + 3
  ui.panel("Sections and bends", width: :fixed(width), () => {
    ui.row(gap: 1, style: Style { bold: true }, () => {
      for heading in Heading.all { cell(heading.title, heading, widths) }
    })

    // A `table_list` would keep the clicks between its columns to itself.
    var clicked: Step? = none
    selected = ui.list("table", rows.size, app.row, row => ui.row(gap: 1, () => {
      if ui.is_clicked() { clicked = :to(row, app.column) }
      color: tui.Color = if is_flagged(app.plan, row) { :red } else { :usual }
      for heading in Heading.all {
        style = Style { color, reverse: row == app.row and heading.column == app.column }
        ui.row(() => {
          cell(rows[row][Int(heading)], heading, widths, style)
          if heading.column is some(column) and ui.is_clicked() { clicked = :to(row, column) }
        })
      }
    }))

    if clicked is some(step) {
      app.warning.clear()
      app.move(step)
    } else if app.mode is :browsing {
      // A value that's being typed belongs to the selected row, so the wheel mustn't move it.
      app.select(selected, app.column)
    }
  })
}

fn cell(text: Str, heading: Heading, widths: [Size], style: Style = Style {}) {
  ui.label(text, style: style, align: heading.align, width: :fixed(widths[Int(heading)]))
}

pub fn step_for(event: Event) -> Step? {
  match event {
    :key(:up, _) => :up
    :key(:down, _) => :down
    :key(:left, _) | :key(:tab, :shift) => :previous
    :key(:right | :tab, _) => :next
    else => none
  }
}

pub fn handle_keys(edit app: App) {
  if ui.is_pressed(:enter) { app.begin_entry(:cell(app.column)) }
  if command.is_pressed('a', help: "add") { app.add_section() }
  if command.is_pressed('x', help: "remove") { app.remove_section() }
  if command.is_pressed('f', help: "flip") { app.flip_bend() }
}

fn is_flagged(plan: Plan, row: Size) -> Bool {
  plan.is_flagged(:section(row)) or plan.is_flagged(:bend(row))
}

fn cell_text(plan: Plan, row: Size, heading: Heading) -> Text {
  // A row's number is flagged if its section or its bend is.
  claim if heading is :number {
    result
      == if plan.is_flagged(:section(row)) or plan.is_flagged(:bend(row)) {
        "!{row + 1}"
      } else {
        "{row + 1}"
      }
  }

  // Each bend's Mark is its own centerline, and the last row has none.
  claim if heading is :mark and plan.blank is some(cut) {
    result
      == if row < plan.part.bends.size { plan.part.unit.show(cut.centerlines[row]) } else { "" }
  }

  next = plan.part.bends.get(row)
  match (heading, next) {
    (:number, _) => if is_flagged(plan, row) { "!{row + 1}" } else { "{row + 1}" }
    (:outside, _) => plan.part.unit.show_entered(plan.part.sections[row])
    (_, none) => ""
    (:angle, some(turn)) => bend.angle_text(turn.angle)
    (:way, some(turn)) => "{turn.direction}"
    (:radius, some(turn)) => plan.part.unit.show_entered(turn.radius)
    (:mark, _) => if plan.blank is some(cut) {
      plan.part.unit.show(cut.centerlines[row])
    } else {
      "-"
    }
  }
}
