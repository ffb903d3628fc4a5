// Draws the table of sections and bends.
import extra/term_ui as ui
import extra/tui { Style }
import ./app { App, Column }
import ./bend
import ./plan { Plan }

table Heading | title: Str | min_width: Size | align: ui.Align | column: Column? {
  number      | "#"        | 2               | :right          | none
  outside     | "Outside"  | 7               | :right          | :outside
  angle       | "Angle"    | 5               | :right          | :angle
  way         | "Way"      | 4               | :left           | none
  radius      | "Radius"   | 6               | :right          | :radius
  mark        | "Mark"     | 6               | :right          | none
}

// Where the member has pointed in the table. A click has no column if it's on a part of the row
// that can't be typed in. If nothing has happened, the table is scrolled to the row that's
// selected.
pub type Selection = clicked(row: Size, Column?) | scrolled_to(row: Size)

pub fn show(app: App) -> Selection {
  rows = List.filled_by(app.plan.part.sections.size, row => {
    Heading.all.map(heading => cell_text(app.plan, row, heading))
  })

  widths = column_widths(rows)
  var clicked: Selection? = none, selected = app.row
  ui.panel("Sections and bends", width: :fixed(panel_width(widths)), () => {
    ui.row(gap: 1, style: Style { bold: true }, () => {
      for heading in Heading.all { cell(heading.title, heading, widths) }
    })

    // A `table_list` would keep the clicks between its columns to itself.
    selected = ui.list("table", rows.size, app.row, row => {
      if show_row(app, row, rows[row], widths) is some(click) { clicked = click }
    })
  })

  clicked else :scrolled_to(selected)
}

// A column is as wide as its widest cell, so that no digit is cut off.
fn column_widths(rows: [List<Text>]) -> List<Size> {
  Heading.all.map(heading => {
    max(rows.map(cells => cells[Int(heading)].char_count()).max() else 0, heading.min_width)
  })
}

// Besides the columns, there are the gaps between them, a scrollbar and two borders.
fn panel_width(widths: [Size]) -> Size { widths.sum() + (widths.size - 1) + 3 }

// Returns the click on this row, if there is one.
fn show_row(app: App, row: Size, texts: [Text], widths: [Size]) -> Selection? {
  var clicked: Selection? = none
  color: tui.Color = if is_flagged(app.plan, row) { :red } else { :usual }
  ui.row(gap: 1, () => {
    if ui.is_clicked() { clicked = :clicked(row, none) }
    for heading in Heading.all {
      style = Style { color, reverse: row == app.row and heading.column == app.column }
      ui.row(() => {
        cell(texts[Int(heading)], heading, widths, style)
        if heading.column is some(column) and ui.is_clicked() { clicked = :clicked(row, column) }
      })
    }
  })

  clicked
}

fn cell(text: Str, heading: Heading, widths: [Size], style: Style = Style {}) {
  ui.label(text, style: style, align: heading.align, width: :fixed(widths[Int(heading)]))
}

fn is_flagged(plan: Plan, row: Size) -> Bool {
  plan.is_flagged(:section(row)) or plan.is_flagged(:bend(row))
}

fn cell_text(plan: Plan, row: Size, heading: Heading) -> Text {
  // A row's number is flagged if its section or its bend is.
  claim if heading is :number {
    result
      == if plan.is_flagged(:section(row)) or plan.is_flagged(:bend(row)) {
        "!{row + 1}"
      } else {
        "{row + 1}"
      }
  }

  // Each bend's Mark is its own centerline, and the last row has none.
  claim if heading is :mark and plan.blank is some(cut) {
    result
      == if row < plan.part.bends.size { plan.part.unit.show(cut.centerlines[row]) } else { "" }
  }

  next = plan.part.bends.get(row)
  match (heading, next) {
    (:number, _) => if is_flagged(plan, row) { "!{row + 1}" } else { "{row + 1}" }
    (:outside, _) => plan.part.unit.show_entered(plan.part.sections[row])
    (_, none) => ""
    (:angle, some(turn)) => bend.angle_text(turn.angle)
    (:way, some(turn)) => "{turn.direction}"
    (:radius, some(turn)) => plan.part.unit.show_entered(turn.radius)
    (:mark, _) => if plan.blank is some(cut) {
      plan.part.unit.show(cut.centerlines[row])
    } else {
      "-"
    }
  }
}
