// What the table's screen shows, and what every screen has.
import random
import ./app { Mode }
import ./handbook
import ./part { Part }
import ./samples { bent }
import ./screens {
  Driver, Outcome, down, page_down, run_keys, says_where_lengths_end, screen_after, screen_for,
  shows, table_rows, up,
}

test "the table starts with a bracket" {
  screen = screen_after("")
  expect shows(screen, "# Outside Angle Way Radius Mark")
  expect shows(screen, "1 50 90° up 1.5 48.70")
  expect shows(screen, "2 30")
  expect shows(screen, "READY TO CUT Flat length 77.39 mm")
}

test "a section that's too short is flagged until it or the tooling changes" {
  screen = screen_after("8\r")
  expect shows(screen, "!1 8 90°") and shows(screen, "DO NOT CUT Flat length 35.39 mm")
  expect shows(screen, "Section 1 is too short for the tooling, which needs 10.00 mm.")
  expect shows(screen_after("8\r{each("s8\r", "10\r", "u")}"), "READY TO CUT")
}

test "a part that can't be folded has no flat length or marks" {
  screen = screen_after("2\r")
  expect shows(screen, "!1 2 90° up 1.5 -") and not shows(screen, "Flat length")
  expect shows(screen, "Section 1 has no room for its bends. It needs 3.00 mm. (+1 more)")
}

test "a part stops being ready as soon as it crosses itself" {
  open_box = "aa{down}20\r"
  expect shows(screen_after(open_box), "READY TO CUT")

  screen = screen_after("{open_box}{up}30\r{down}60\r")
  expect shows(screen, "DO NOT CUT") and shows(screen, "section 4 runs into section 1")
  expect shows(screen, "!1 50") and shows(screen, "!4 60")
}

test "a part with several faults has each of its rows flagged, and its first reason shown" {
  screen = screen_for(bent([50, 8, 30, 50], die: 8))
  expect table_rows(screen).map(row => row[0]) == ["!1", "!2", "!3", "!4"]
  expect shows(screen, "The profile crosses itself: section 4 runs into section 1. (+2 more)")
}

fn color_after(keys: Str, words: Str) -> tui.Color? {
  run_keys(keys).frame
    .runs()
    .flat_map(line => line)
    .first_where(run => run.text.contains(words))?.style.color
}

test "only a part that's ready gets a green verdict" {
  expect color_after("", "READY TO CUT") == :green
  expect color_after(each("8\r", "2\r", "aa{down}20\r{up}30\r{down}60\r"), "DO NOT CUT") == :red
}

test "the table says where the lengths end beside a bend of 135°" {
  as_drawn = screen_after("\t135\r")
  expect says_where_lengths_end(as_drawn) and shows(as_drawn, "READY TO CUT Flat length 79.09 mm")

  corrected = screen_after("45.76\t135{down}25.76\r")
  expect says_where_lengths_end(corrected) and shows(corrected, "READY TO CUT Flat length 70.61 mm")
}

test "the table says where lengths end only while a bend is over 90°" {
  expect says_where_lengths_end(screen_after("\t{each("90.001", "170.001", "180")}\r"))
  expect not screen_after(each("", "\t90.001\ru", "\t135\rx")).contains("curve")
}

test "saying where lengths end hides no reason or refusal" {
  no_room = "\t135{down}2\r"
  screen = screen_after(no_room)
  expect says_where_lengths_end(screen) and shows(screen, "DO NOT CUT")
  expect shows(screen, "Section 2 has no room for its bends. It needs 3.00 mm. (+1 more)")

  refused = screen_after("{no_room}0\r")
  expect says_where_lengths_end(refused) and shows(refused, "DO NOT CUT")
  expect shows(refused, "That length has to be more than 0.")
  expect shows(refused, "Outside length of section 2 (mm): 0")
}

type BendCount = Int where 0 <= it <= 24

// A mode that's added has to be given a row here, and so gets the test below.
table keys_into(mode: Mode) -> Str {
  :browsing       => ""
  :typing(_)      => "t"
  :calibrating(_) => "c"
  :reading_list   => "m"
}

test "every screen has the verdict, the flat length and a failed save, however it's scrolled" (
  seed: u64,
  count: BendCount,
  mode: Mode,
  is_scrolled: Bool,
  is_saved: Bool,
) {
  var rng = random.new(seed)
  keys = keys_into(mode) + page_down.repeat(if is_scrolled { 2 } else { 0 })
  save_error: Text? = if is_saved { none } else { "the disk is full" }
  Outcome { app, frame, .. } = run_keys(keys, handbook.draw_part(edit rng, count), save_error)
  screen = frame.text()

  expect screen.contains(app.plan.verdict())
  total = app.plan.blank?.length else panic("a drawn part can be folded")
  expect screen.contains("{app.plan.part.unit.show(total)} mm")
  expect screen.contains("Not saved: the disk is full") != is_saved
}

test "every screen can be drawn at any size" (columns: u8, rows: u8) {
  var driver = Driver.new(Part.bracket(), (Int(columns), Int(rows)))
  driver.press(each("", "5", "c", "m"))
  _ = driver.render()
}
