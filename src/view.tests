// What the table's screen shows, and what every screen has.
import random
import ./app { Mode }
import ./bend { Angle, Bend, Material }
import ./brake { Brake }
import ./handbook
import ./part { Part }
import ./screens {
  Driver, Outcome, backspace, click, down, escape, home, left, page_down, part_after, right,
  run_keys, says_where_lengths_end, screen_after, selected_after, shows, table_rows, up,
}

test "the table starts with a bracket" {
  screen = screen_after("")
  expect shows(screen, "# Outside Angle Way Radius Mark")
  expect shows(screen, "1 50 90° up 1.5 48.70")
  expect shows(screen, "2 30")
  expect shows(screen, "READY TO CUT Flat length 77.39 mm")
}

test "the arrows and Tab go through the cells, and stop at the ends" {
  expect selected_after("{left}{up}") == "50"
  expect selected_after(right) == "90°"
  expect selected_after("\t\t") == "1.5"
  expect selected_after("\t\t\t\t\t") == "30"
  expect selected_after("{right}{down}") == "30"
  expect selected_after("{down}{left}") == "1.5"
}

test "typing replaces a cell, and moving on accepts it" {
  keys = "40\t45{right}3\rf{down}\r60\r"
  expect part_after(keys) == Part.new(40, [(Bend { angle: 45, direction: :down, radius: 3 }, 60)])
  expect part_after("40{down}60{up}70\r").sections == [70, 60]
  expect shows(screen_after("100\r"), "Flat length 127.39 mm")
}

test "Left goes back within a value, so that a correction stays in its cell" {
  keys = "{down}35{left}{backspace}4\r"
  expect part_after(keys) == Part.new(50, [(Bend {}, 45)])
  expect shows(screen_after(keys), "Flat length 92.39 mm")

  expect part_after("t12{left}.\r").material.thickness == 1.2
  expect shows(screen_after("t12{left}.\r"), "Flat length 77.79 mm")
}

test "Right stays within a value once Left or Home has been pressed in it" {
  expect part_after("35{each(left, home)}{right}{right}0\r") == Part.new(350, [(Bend {}, 30)])
}

test "until then Right accepts the value and moves on, whatever was pressed in the last one" {
  keys = each("60{right}45{right}2\r", "0{left}6\t45{right}2\r")
  expect part_after(keys) == Part.new(60, [(Bend { angle: 45, radius: 2 }, 30)])
  expect shows(screen_after(keys), "Flat length 89.19 mm")
}

test "a new value has its cursor at the end, even if it begins as the last one did" {
  expect part_after("3{left}{each("\t", "\r\t")}35\r") == Part.new(3, [(Bend { angle: 35 }, 30)])
}

const bend_1_angle = click(16, 5)
const bend_1_way = click(20, 5)
const section_2_length = click(11, 6)

test "a click selects the cell that the next number goes to" {
  expect selected_after(bend_1_angle) == "90°"
  expect part_after("{bend_1_angle}45\r") == Part.new(50, [(Bend { angle: 45 }, 30)])
  expect shows(screen_after("{bend_1_angle}45\r"), "Flat length 79.21 mm")
}

test "a click accepts what's being typed, on a cell or elsewhere in a row" {
  keys = "35{section_2_length}40\r"
  expect part_after(keys).sections == [35, 40] and shows(screen_after(keys), "Flat length 72.39 mm")
  expect part_after("{down}35{bend_1_way}40\r").sections == [40, 35]
}

test "a value that's refused stays open after a click" {
  keys = "0{section_2_length}"
  expect part_after(keys) == Part.bracket()
  expect shows(screen_after(keys), "That length has to be more than 0.")
  expect shows(screen_after(keys), "Outside length of section 1 (mm): 0")
  expect part_after("{keys}{backspace}60\r").sections == [60, 30]
}

test "a click in a table that's scrolled goes by the row that's shown there" {
  scrolled = "a".repeat(40)
  top = table_rows(screen_after(scrolled))[0][0].trim_prefix("!")
  expect top != "1"
  expect shows(
    screen_after("{scrolled}{click(17, 5)}4"),
    "Angle of bend {top} (degrees from flat): 4",
  )
}

test "the wheel moves only while nothing is being typed, and a click not under the dialog" {
  wheel = "\x1b[<65;11;5M"
  expect part_after("{wheel}7\r").sections == [50, 7]
  expect part_after("7{wheel}\r").sections == [7, 30]
  expect selected_after("c{click(5, 6)}{escape}") == "50"
}

test "t and k set the material" {
  expect part_after("t2\rk.33\r").material == Material { thickness: 2, k_factor: 0.33 }
}

test "d and p set the brake, in the part's unit" {
  expect shows(screen_after(each("", "d9\rd0\r", "d9\rp6\ruu")), "d Die none p Punch 10 mm")
  expect shows(screen_after("d9\rp1\r"), "d Die 9 mm p Punch 1 mm")
  expect shows(screen_after("id1/2\rp1/4\r"), "d Die 0.5 in p Punch 0.25 in")
  expect part_after("id1/2\rp1/4\r").brake == Brake { die_opening: 12.7, punch_thickness: 6.35 }
}

test "a punch of under 1 mm is refused" {
  keys = each("p0.5\r", "p0\r", "p0.999999\r", "ip0.039\r")
  expect part_after(keys).brake == Brake {}
  expect shows(screen_after(keys), "A punch has to be at least 1 mm thick.")
}

test "a refused value stays open to be corrected, and changes nothing" {
  keys = "\t200{each("\r", "\t", down)}"
  expect part_after(keys) == Part.bracket()
  expect shows(screen_after(keys), "A bend turns by more than 0° and at most 180°.")
  expect shows(screen_after(keys), "Angle of bend 1 (degrees from flat): 200")
  expect part_after("{keys}{backspace}\r").bends[0].angle == 20
}

test "Esc or an empty entry keeps the old value" {
  app = run_keys(each("99{escape}", "\r\r")).app
  expect app.plan.part == Part.bracket() and app.mode is :browsing
}

test "letters that are typed into a value aren't commands" {
  expect shows(screen_after("5fq\r"), "Type a length such as 12.5")
}

test "Caps Lock doesn't send a setting to the table" {
  expect part_after("D12\r") == part_after("d12\r")
  expect shows(screen_after("D12\r"), "READY TO CUT Flat length 77.39 mm Order: 1")
}

test "a value that starts with a stray key is refused whole" {
  keys = each("\t\t,8\r", "exit\r")
  expect part_after(keys) == Part.bracket()
  expect shows(screen_after(keys), "Type a length such as 12.5 or 1 3/16.")
  expect shows(screen_after("{keys}{escape}M"), "Marking list")
}

const commands_on_table = "acdfikmpqstux"

// What these keys leave on the screen and in the part, and whether they quit.
fn outcome_of(keys: Str) -> (Text, Part, Bool) {
  after = run_keys(keys)
  (after.frame.text(), after.app.plan.part, after.has_quit)
}

test "a capital does what its small letter's command does, on the table and in the marking list" {
  (before, letter) = (each("", "60\r", "m"), each(commands_on_table.char_list()))
  expect outcome_of("{before}{letter.upper_ascii()}") == outcome_of("{before}{letter}")
}

fn check_first_key(key: Char) {
  if commands_on_table.contains("{key.lower_ascii()}") { return }
  app = run_keys("\t\t{key}8").app
  expect app.plan.part == Part.bracket()
  expect app.mode is :typing(entry)
    and entry.field == :cell(:radius)
    and entry.text == if key == ' ' { "8" } else { "{key}8" }
  expect (part_after("\t\t{key}8\r") != Part.bracket()) == (key is '0'..='9' | '.' | '+' | ' ')
}

test "every key on the keyboard is a command or a space, or is kept with the digits after it" {
  keyboard = List.filled_by(95, i => Char(u8(32 + i))) + "½é−٫、".char_list()
  check_first_key(each(keyboard))
}

test "so is any other character that can be printed" (key: Char) {
  if not key.is_unsafe_to_print() { check_first_key(key) }
}

test "Page Down doesn't send a value to another row" {
  expect part_after("7{page_down}\r").sections == [7, 30]
}

test "a adds a bend and a section, ready to be typed in order" {
  expect part_after("{down}a45\t2\t20\r")
    == Part.new(50, [(Bend {}, 30), (Bend { angle: 45, radius: 2 }, 20)])
  expect part_after("a20\t45\r") == Part.new(50, [(Bend {}, 20), (Bend { angle: 45 }, 30)])
  expect part_after("xt2\ra") == part_after("t2\r\t\t2\r{left}{left}30\r")
}

test "x removes a row, but never the only one" {
  three = "a20\t45\r"
  expect part_after("{three}x") == Part.bracket()
  expect part_after("{three}{down}x") == Part.new(50, [(Bend {}, 20)])
  expect part_after("xx") == Part.new(30, [])
  expect shows(screen_after("xx"), "A part needs at least one section.")
}

test "u takes back one change at a time" {
  expect part_after("a20\rxu").sections == [50, 20, 30]
  expect part_after("a20\r20\rft3\ruuuu") == Part.bracket()
  expect selected_after("a\tu") == "30"
  expect shows(screen_after("u"), "There's nothing to undo.")
}

test "a long table scrolls to the selected row" {
  expect shows(screen_after("{"a".repeat(60)}77\r"), "61 77 90° up 1.5")
}

test "a section that's too short is flagged until it or the tooling changes" {
  screen = screen_after("8\r")
  expect shows(screen, "!1 8 90°") and shows(screen, "DO NOT CUT Flat length 35.39 mm")
  expect shows(screen, "Section 1 is too short for the tooling, which needs 10.00 mm.")
  expect shows(screen_after("8\r{each("s8\r", "10\r", "u")}"), "READY TO CUT")
}

test "a part that can't be folded has no flat length or marks" {
  screen = screen_after("2\r")
  expect shows(screen, "!1 2 90° up 1.5 -") and not shows(screen, "Flat length")
  expect shows(screen, "Section 1 has no room for its bends. It needs 3.00 mm. (+1 more)")
}

test "a part stops being ready as soon as it crosses itself" {
  open_box = "aa{down}20\r"
  expect shows(screen_after(open_box), "READY TO CUT")

  screen = screen_after("{open_box}{up}30\r{down}60\r")
  expect shows(screen, "DO NOT CUT") and shows(screen, "section 4 runs into section 1")
  expect shows(screen, "!1 50") and shows(screen, "!4 60")
}

fn color_after(keys: Str, words: Str) -> tui.Color? {
  run_keys(keys).frame
    .runs()
    .flat_map(line => line)
    .first_where(run => run.text.contains(words))?.style.color
}

test "only a part that's ready gets a green verdict" {
  expect color_after("", "READY TO CUT") == :green
  expect color_after(each("8\r", "2\r", "aa{down}20\r{up}30\r{down}60\r"), "DO NOT CUT") == :red
}

test "the table says where the lengths end beside a bend of 135°" {
  as_drawn = screen_after("\t135\r")
  expect says_where_lengths_end(as_drawn) and shows(as_drawn, "READY TO CUT Flat length 79.09 mm")

  corrected = screen_after("45.76\t135{down}25.76\r")
  expect says_where_lengths_end(corrected) and shows(corrected, "READY TO CUT Flat length 70.61 mm")
}

test "the table says where lengths end only while a bend is over 90°" {
  expect says_where_lengths_end(screen_after("\t{each("90.001", "170.001", "180")}\r"))
  expect not screen_after(each("", "\t90.001\ru", "\t135\rx")).contains("curve")
}

test "saying where lengths end hides no reason or refusal" {
  no_room = "\t135{down}2\r"
  screen = screen_after(no_room)
  expect says_where_lengths_end(screen) and shows(screen, "DO NOT CUT")
  expect shows(screen, "Section 2 has no room for its bends. It needs 3.00 mm. (+1 more)")

  refused = screen_after("{no_room}0\r")
  expect says_where_lengths_end(refused) and shows(refused, "DO NOT CUT")
  expect shows(refused, "That length has to be more than 0.")
  expect shows(refused, "Outside length of section 2 (mm): 0")
}

test "i changes how lengths are typed and shown, and not the part's size" {
  expect shows(screen_after("i"), "1 1.9685 90° up 0.0591 1.917")
  expect shows(screen_after("i"), "Flat length 3.047 in")
  expect part_after("ii") == Part.bracket()
  expect part_after("i1 1/2\r").sections == [38.1, 30]
  expect shows(screen_after("im"), "Flat length: 3.047 in")
  expect shows(screen_after("i1/4\r"), "which needs 0.394 in.")
  expect shows(screen_after("i2\r{down}1\rc2.9\r2\r1\r\r\r"), "Flat length 2.900 in")
}

type BendCount = Int where 0 <= it <= 24

// A mode that's added has to be given a row here, and so gets the test below.
table keys_into(mode: Mode) -> Str {
  :browsing       => ""
  :typing(_)      => "t"
  :calibrating(_) => "c"
  :reading_list   => "m"
}

test "every screen has the verdict, the flat length and a failed save, however it's scrolled" (
  seed: u64,
  count: BendCount,
  mode: Mode,
  is_scrolled: Bool,
  is_saved: Bool,
) {
  var rng = random.new(seed)
  keys = keys_into(mode) + page_down.repeat(if is_scrolled { 2 } else { 0 })
  save_error: Text? = if is_saved { none } else { "the disk is full" }
  Outcome { app, frame, .. } = run_keys(keys, handbook.draw_part(edit rng, count), save_error)
  screen = frame.text()

  expect screen.contains(app.plan.verdict())
  total = app.plan.blank?.length else panic("a drawn part can be folded")
  expect screen.contains("{app.plan.part.unit.show(total)} mm")
  expect screen.contains("Not saved: the disk is full") != is_saved
}

test "every screen can be drawn at any size" (columns: u8, rows: u8) {
  var driver = Driver.new(Part.bracket(), (Int(columns), Int(rows)))
  driver.press(each("", "5", "c", "m"))
  _ = driver.render()
}
