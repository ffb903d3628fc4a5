// What each key and click does, outside the calibration dialog.
//
// A key goes to the first of these that takes it:
// 1. `intercept_moves`, for the arrows and Tab.
// 2. The widget that has the focus. An input edits its value, and the table and the marking list
//    scroll with Home, End, Page Up and Page Down.
// 3. The mode's own `handle_table_keys`, `handle_entry_keys` or `handle_list_keys`.
import extra/term_ui as ui
import extra/tui { Event }
import ./app { App, Mode, Move }
import ./bend_table { Selection }
import ./calibration_form { Form }

// This comes before the widgets, so that moving works while a value is being typed too.
pub fn intercept_moves(edit app: App) {
  ui.intercept_keys(event => {
    note_going_back(edit app.mode, event)
    move = move_for(event, app.mode)
    respond(edit app, move)
    move is not none
  })
}

// Left and Home go back within a value that's being typed. From then on, Right stays within it too.
fn note_going_back(edit mode: Mode, event: Event) {
  if edit mode is :typing(entry) and event is :key(:left | :home, _) { entry.has_gone_back = true }
}

fn move_for(event: Event, mode: Mode) -> Move? {
  match (mode, event) {
    (:calibrating(_) | :reading_list, _) => none
    (:typing(entry), :key(:left | :right, _)) if entry.has_gone_back => none
    (_, :key(:up, _)) => :up
    (_, :key(:down, _)) => :down
    (_, :key(:left, _) | :key(:tab, :shift)) => :previous
    (_, :key(:right | :tab, _)) => :next
    else => none
  }
}

// Any key or click ends the last warning, whether or not it moves.
fn respond(edit app: App, move: Move?) {
  app.warning.clear()
  if move is some(chosen) { app.move(chosen) }
}

pub fn handle_selection(edit app: App, selection: Selection) {
  match selection {
    :clicked(row, column) => respond(edit app, :to(row, column else app.column))
    // A value that's being typed belongs to the selected row, so the wheel mustn't move it.
    :scrolled_to(row) => if app.mode is :browsing { app.select(row, app.column) }
  }
}

pub fn handle_table_keys(edit app: App) {
  if ui.is_pressed(:enter) { app.begin_entry(:cell(app.column)) }
  if is_command('a', help: "add") { app.add_section() }
  if is_command('x', help: "remove") { app.remove_section() }
  if is_command('f', help: "flip") { app.flip_bend() }
  if is_command('u', help: "undo") { app.undo() }
  if is_command('t') { app.begin_entry(:thickness) }
  if is_command('k') { app.begin_entry(:k_factor) }
  if is_command('s') { app.begin_entry(:shortest_section) }
  if is_command('d') { app.begin_entry(:die_opening) }
  if is_command('p') { app.begin_entry(:punch_thickness) }
  if is_command('c', help: "calibrate") { app.mode = :calibrating(Form.new(app.plan.part)) }
  if is_command('m', help: "marks") { app.mode = :reading_list }
  if is_command('i', help: "in/mm") { app.switch_unit() }
  if is_command('q', help: "quit") { ui.quit() }

  // Any other character begins a value, so that `,8` is refused whole and isn't taken for 8. This
  // has to come after the commands.
  ui.on_event(event => {
    :key(:char(first), :plain) = event else return false
    if first == ' ' or first.is_unsafe_to_print() { return false }
    app.begin_entry(:cell(app.column), "{first}")
    true
  })
}

// The value's input takes Enter itself, and reports it as `is_submitted`.
pub fn handle_entry_keys(edit app: App, is_submitted: Bool) {
  if is_submitted { _ = app.accept_entry() }
  if ui.is_pressed(:escape) { app.mode = :browsing }
}

pub fn handle_list_keys(edit app: App) {
  if ui.is_pressed(:escape, help: "back") or is_command('m') { app.mode = :browsing }
  if is_command('q', help: "quit and print") { ui.quit() }
}

// A capital does the same as its small letter, so Caps Lock makes no difference.
fn is_command(letter: Char, help: Str = "") -> Bool {
  ui.is_pressed(:char(letter), help: help) or ui.is_pressed(:char(letter.upper_ascii()))
}
