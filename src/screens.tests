// Helpers that run the view with no terminal, press its keys and read its screen.
import extra/term_ui as ui
import extra/tui { Frame }
import ./app { App }
import ./part { Part }
import ./view

// What a terminal sends for each key.
pub const up = "\x1b[A"
pub const down = "\x1b[B"
pub const right = "\x1b[C"
pub const left = "\x1b[D"
pub const home = "\x1b[H"
pub const end = "\x1b[F"
pub const page_down = "\x1b[6~"
pub const back_tab = "\x1b[Z"
pub const backspace = "\x7f"
pub const escape = "\x1b"

// What it sends for a click, where the top left corner is 1, 1.
pub fn click(column: Int, row: Int) -> Text { "\x1b[<0;{column};{row}M\x1b[<0;{column};{row}m" }

// The interface, on a screen of its own.
pub type Driver { pub app: App, session: ui.Session }

pub fn Driver.new(take part: Part, size: (Int, Int) = (80, 24)) -> Driver {
  Driver { app: App.new(part), session: ui.Session.new(size, view.theme) }
}

// The keys are handled at the next `render`. Esc and the key after it count as two, and not as Alt.
pub fn Driver.press(edit self, keys: Str) { @session.send_keys(keys, uses_alt: false) }

pub fn Driver.render(edit self) -> Frame {
  @session.render((edit provider) => with ui.View = edit provider { view.show(edit @app) })
}

pub data Outcome { app: App, frame: Frame, has_quit: Bool }

pub fn run_keys(keys: Str, part: Part = Part.bracket(), save_error: Text? = none) -> Outcome {
  var driver = Driver.new(part)
  driver.app.save_error = save_error
  driver.press(keys)
  frame = driver.render()
  Outcome { app: driver.app, frame, has_quit: driver.session.has_quit() }
}

pub fn part_after(keys: Str, part: Part = Part.bracket()) -> Part {
  run_keys(keys, part).app.plan.part
}

pub fn screen_after(keys: Str, part: Part = Part.bracket(), save_error: Text? = none) -> Text {
  run_keys(keys, part, save_error).frame.text()
}

pub fn screen_for(part: Part) -> Text { screen_after("", part) }

// The verdict is highlighted too, on a line below the table.
pub fn selected_after(keys: Str) -> Text {
  ui.highlighted_text(run_keys(keys).frame).cut_last('\n').0.trim()
}

// Ignores how many spaces there are between words.
pub fn shows(screen: Str, words: Str) -> Bool {
  screen.lines().any(line => line.words().list().join(" ").contains(words))
}

pub fn says_where_lengths_end(screen: Str) -> Bool {
  shows(screen, "Lengths beside bends over 90° end at the far side of the curve, not the corner.")
}

// Returns the lines in the leftmost panel, without its scrollbar or padding.
pub fn panel_lines(screen: Str) -> List<Str> {
  screen.lines().filter_map(line => {
    inside = (try line.strip_prefix("│")).cut_text("│").0
    inside.cut_text("┃").0.trim_prefix(" ").trim_end()
  })
}

// Returns the words in each row of the table that's in view.
pub fn table_rows(screen: Str) -> List<List<Str>> {
  panel_lines(screen)[1..].map(line => line.words().list()).filter(words => not words.is_empty())
}
