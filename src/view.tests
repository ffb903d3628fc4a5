// A Session runs the view with no terminal.

// Returns the text on the screen after these keys are typed.
fn screen_after(keys: Str) -> Text {
  var app = App.new(Part.bracket()), session = ui.Session.new((80, 24))
  session.send_keys(keys)
  frame = session.render((edit provider) => with ui.View = edit provider { show(edit app) })
  frame.text()
}

// Ignores how many spaces there are between words.
fn shows(screen: Str, words: Str) -> Bool {
  screen.lines().any(line => line.words().list().join(" ").contains(words))
}

test "the table starts with a bracket" {
  screen = screen_after("")
  expect shows(screen, "# Outside Angle Way Radius Mark")
  expect shows(screen, "1 50 90° up 1.5 48.70")
  expect shows(screen, "2 30")
  expect shows(screen, "Cut 77.39 mm")
}
