// The table's keys: moving and typing, then the commands, and then which keys are which.
import ./bend { Bend, Material }
import ./brake { Brake }
import ./part { Part }
import ./screens {
  backspace, down, escape, home, left, part_after, right, run_keys, screen_after, selected_after,
  shows, up,
}

test "the arrows and Tab go through the cells, and stop at the ends" {
  expect selected_after("{left}{up}") == "50"
  expect selected_after(right) == "90°"
  expect selected_after("\t\t") == "1.5"
  expect selected_after("\t\t\t\t\t") == "30"
  expect selected_after("{right}{down}") == "30"
  expect selected_after("{down}{left}") == "1.5"
}

test "typing replaces a cell, and moving on accepts it" {
  keys = "40\t45{right}3\rf{down}\r60\r"
  expect part_after(keys) == Part.new(40, [(Bend { angle: 45, direction: :down, radius: 3 }, 60)])
  expect part_after("40{down}60{up}70\r").sections == [70, 60]
  expect shows(screen_after("100\r"), "Flat length 127.39 mm")
}

test "Left goes back within a value, so that a correction stays in its cell" {
  keys = "{down}35{left}{backspace}4\r"
  expect part_after(keys) == Part.new(50, [(Bend {}, 45)])
  expect shows(screen_after(keys), "Flat length 92.39 mm")

  expect part_after("t12{left}.\r").material.thickness == 1.2
  expect shows(screen_after("t12{left}.\r"), "Flat length 77.79 mm")
}

test "Left with Shift stays put, and with Ctrl or Alt goes back a word" {
  (shift_left, alt_left, ctrl_left) = ("\x1b[1;2D", "\x1b[1;3D", "\x1b[1;5D")
  expect part_after("35{shift_left}0\r").sections == [350, 30]
  expect part_after("35{each(ctrl_left, alt_left)}1\r").sections == [135, 30]
}

test "Right stays within a value once Left or Home has been pressed in it" {
  expect part_after("35{each(left, home)}{right}{right}0\r") == Part.new(350, [(Bend {}, 30)])
}

test "until then Right accepts the value and moves on, whatever was pressed in the last one" {
  keys = each("60{right}45{right}2\r", "0{left}6\t45{right}2\r")
  expect part_after(keys) == Part.new(60, [(Bend { angle: 45, radius: 2 }, 30)])
  expect shows(screen_after(keys), "Flat length 89.19 mm")
}

test "a new value has its cursor at the end, even if it begins as the last one did" {
  expect part_after("3{left}{each("\t", "\r\t")}35\r") == Part.new(3, [(Bend { angle: 35 }, 30)])
}

test "a refused value stays open to be corrected, and changes nothing" {
  keys = "\t200{each("\r", "\t", down)}"
  expect part_after(keys) == Part.bracket()
  expect shows(screen_after(keys), "A bend turns by more than 0° and at most 180°.")
  expect shows(screen_after(keys), "Angle of bend 1 (degrees from flat): 200")
  expect part_after("{keys}{backspace}\r").bends[0].angle == 20
}

test "Esc or an empty entry keeps the old value" {
  app = run_keys(each("99{escape}", "\r\r")).app
  expect app.plan.part == Part.bracket() and app.mode is :browsing
}

test "a paste begins no value, but goes into one that's open" {
  paste = "\x1b[200~60\x1b[201~"
  app = run_keys(paste).app
  expect app.plan.part == Part.bracket() and app.mode is :browsing

  expect part_after("\r{paste}\r").sections == [60, 30]
  expect shows(screen_after("\r{paste}\r"), "Flat length 87.39 mm")
}

test "letters that are typed into a value aren't commands" {
  expect shows(screen_after("5fq\r"), "Type a length such as 12.5")
}

test "t and k set the material" {
  expect part_after("t2\rk.33\r").material == Material { thickness: 2, k_factor: 0.33 }
}

test "d and p set the brake, in the part's unit" {
  expect shows(screen_after(each("", "d9\rd0\r", "d9\rp6\ruu")), "d Die none p Punch 10 mm")
  expect shows(screen_after("d9\rp1\r"), "d Die 9 mm p Punch 1 mm")
  expect shows(screen_after("id1/2\rp1/4\r"), "d Die 0.5 in p Punch 0.25 in")
  expect part_after("id1/2\rp1/4\r").brake == Brake { die_opening: 12.7, punch_thickness: 6.35 }
}

test "a punch of under 1 mm is refused" {
  keys = each("p0.5\r", "p0\r", "p0.999999\r", "ip0.039\r")
  expect part_after(keys).brake == Brake {}
  expect shows(screen_after(keys), "A punch has to be at least 1 mm thick.")
}

test "a adds a bend and a section, ready to be typed in order" {
  expect part_after("{down}a45\t2\t20\r")
    == Part.new(50, [(Bend {}, 30), (Bend { angle: 45, radius: 2 }, 20)])
  expect part_after("a20\t45\r") == Part.new(50, [(Bend {}, 20), (Bend { angle: 45 }, 30)])
  expect part_after("xt2\ra") == part_after("t2\r\t\t2\r{left}{left}30\r")
}

test "x removes a row, but never the only one" {
  three = "a20\t45\r"
  expect part_after("{three}x") == Part.bracket()
  expect part_after("{three}{down}x") == Part.new(50, [(Bend {}, 20)])
  expect part_after("xx") == Part.new(30, [])
  expect shows(screen_after("xx"), "A part needs at least one section.")
}

test "u takes back one change at a time" {
  expect part_after("a20\rxu").sections == [50, 20, 30]
  expect part_after("a20\r20\rft3\ruuuu") == Part.bracket()
  expect selected_after("a\tu") == "30"
  expect shows(screen_after("u"), "There's nothing to undo.")
}

test "i changes how lengths are typed and shown, and not the part's size" {
  expect shows(screen_after("i"), "1 1.9685 90° up 0.0591 1.917")
  expect shows(screen_after("i"), "Flat length 3.047 in")
  expect part_after("ii") == Part.bracket()
  expect part_after("i1 1/2\r").sections == [38.1, 30]
  expect shows(screen_after("im"), "Flat length: 3.047 in")
  expect shows(screen_after("i1/4\r"), "which needs 0.394 in.")
  expect shows(screen_after("i2\r{down}1\rc2.9\r2\r1\r\r\r"), "Flat length 2.900 in")
}

test "Caps Lock doesn't send a setting to the table" {
  expect part_after("D12\r") == part_after("d12\r")
  expect shows(screen_after("D12\r"), "READY TO CUT Flat length 77.39 mm Order: 1")
}

test "a value that starts with a stray key is refused whole" {
  keys = each("\t\t,8\r", "exit\r")
  expect part_after(keys) == Part.bracket()
  expect shows(screen_after(keys), "Type a length such as 12.5 or 1 3/16.")
  expect shows(screen_after("{keys}{escape}M"), "Marking list")
}

const commands_on_table = "acdfikmpqstux"

// What these keys leave on the screen and in the part, and whether they quit.
fn outcome_of(keys: Str) -> (Text, Part, Bool) {
  after = run_keys(keys)
  (after.frame.text(), after.app.plan.part, after.has_quit)
}

test "a capital does what its small letter's command does, on the table and in the marking list" {
  (before, letter) = (each("", "60\r", "m"), each(commands_on_table.char_list()))
  expect outcome_of("{before}{letter.upper_ascii()}") == outcome_of("{before}{letter}")
}

fn check_first_key(key: Char) {
  if commands_on_table.contains("{key.lower_ascii()}") { return }
  app = run_keys("\t\t{key}8").app
  expect app.plan.part == Part.bracket()
  expect app.mode is :typing(entry)
    and entry.field == :cell(:radius)
    and entry.text == if key == ' ' { "8" } else { "{key}8" }
  expect (part_after("\t\t{key}8\r") != Part.bracket()) == (key is '0'..='9' | '.' | '+' | ' ')
}

test "every key on the keyboard is a command or a space, or is kept with the digits after it" {
  keyboard = List.filled_by(95, i => Char(u8(32 + i))) + "½é−٫、".char_list()
  check_first_key(each(keyboard))
}

test "so is any other character that can be printed" (key: Char) {
  if not key.is_unsafe_to_print() { check_first_key(key) }
}
