// The keys that are commands.
import extra/term_ui as ui

// A capital does the same as its small letter, so Caps Lock makes no difference.
pub fn is_pressed(letter: Char, help: Str = "") -> Bool {
  ui.is_pressed(:char(letter), help: help) or ui.is_pressed(:char(letter.upper_ascii()))
}
