// What the screen shows, and what each key does.
import extra/term_ui as ui
import ./app { App }
import ./bend
import ./flat { Flat }
import ./length
import ./part { Part }

const columns = [
  ui.TableColumn { title: "#", width: :fixed(3), align: :right },
  ui.TableColumn { title: "Outside", width: :fixed(8), align: :right },
  ui.TableColumn { title: "Angle", width: :fixed(8), align: :right },
  ui.TableColumn { title: "Way", width: :fixed(4), align: :right },
  ui.TableColumn { title: "Radius", width: :fixed(8), align: :right },
  ui.TableColumn { title: "Mark", width: :fixed(8), align: :right },
]

// This runs again after every key or timer, so change the state only inside a handler, such as
// `if ui.is_pressed(…)`.
pub fn show(edit app: App) {
  blank = flat.unfold(app.part)
  ui.panel("Sections and bends", height: :fill, () => {
    row = ui.table_list("table", columns, app.part.sections.size, app.row, (row, column) => {
      ui.label(cells(app.part, blank, row).get(column) else "", align: :right)
    })

    app.select_row(row)
  })

  ui.label(if blank is some(cut) { "Cut {length.text(cut.length)} mm" } else { "No flat length" })
  if ui.is_pressed(:char('q'), help: "quit") { ui.quit() }
  ui.key_help()
}

// The last section has no bend after it, so its row is shorter.
fn cells(part: Part, blank: Flat?, row: Size) -> List<Text> {
  section: List<Text> = ["{row + 1}", length.entered_text(part.sections[row])]
  next = part.bends.get(row) else return section
  mark = if blank is some(cut) { length.text(cut.centerlines[row]) } else { "-" }
  section
    + [bend.angle_text(next.angle), "{next.direction}", length.entered_text(next.radius), mark]
}
