import random
import ./app { Mode }
import ./bend { Bend, Material }
import ./brake { Brake, PunchThickness }
import ./crossing
import ./handbook { is_rounding_of }
import ./length { Dimension }
import ./marking_list { listed_steps }
import ./order
import ./part { OutsideLength, Part }
import ./profile
import ./samples { bent, with_hems }
import ./screens {
  Driver, Outcome, backspace, click, down, escape, home, left, page_down, panel_lines, part_after,
  right, run_keys, says_where_lengths_end, screen_after, screen_for, selected_after, shows,
  table_rows, up,
}

test "the table starts with a bracket" {
  screen = screen_after("")
  expect shows(screen, "# Outside Angle Way Radius Mark")
  expect shows(screen, "1 50 90° up 1.5 48.70")
  expect shows(screen, "2 30")
  expect shows(screen, "READY TO CUT Flat length 77.39 mm")
}

test "the arrows and Tab go through the cells, and stop at the ends" {
  expect selected_after("{left}{up}") == "50"
  expect selected_after(right) == "90°"
  expect selected_after("\t\t") == "1.5"
  expect selected_after("\t\t\t\t\t") == "30"
  expect selected_after("{right}{down}") == "30"
  expect selected_after("{down}{left}") == "1.5"
}

test "typing replaces a cell, and moving on accepts it" {
  keys = "40\t45{right}3\rf{down}\r60\r"
  expect part_after(keys) == Part.new(40, [(Bend { angle: 45, direction: :down, radius: 3 }, 60)])
  expect part_after("40{down}60{up}70\r").sections == [70, 60]
  expect shows(screen_after("100\r"), "Flat length 127.39 mm")
}

test "Left goes back within a value, so that a correction stays in its cell" {
  keys = "{down}35{left}{backspace}4\r"
  expect part_after(keys) == Part.new(50, [(Bend {}, 45)])
  expect shows(screen_after(keys), "Flat length 92.39 mm")

  expect part_after("t12{left}.\r").material.thickness == 1.2
  expect shows(screen_after("t12{left}.\r"), "Flat length 77.79 mm")
}

test "Right stays within a value once Left or Home has been pressed in it" {
  expect part_after("35{each(left, home)}{right}{right}0\r") == Part.new(350, [(Bend {}, 30)])
}

test "until then Right accepts the value and moves on, whatever was pressed in the last one" {
  keys = each("60{right}45{right}2\r", "0{left}6\t45{right}2\r")
  expect part_after(keys) == Part.new(60, [(Bend { angle: 45, radius: 2 }, 30)])
  expect shows(screen_after(keys), "Flat length 89.19 mm")
}

test "a new value has its cursor at the end, even if it begins as the last one did" {
  expect part_after("3{left}{each("\t", "\r\t")}35\r") == Part.new(3, [(Bend { angle: 35 }, 30)])
}

const bend_1_angle = click(16, 5)
const bend_1_way = click(20, 5)
const section_2_length = click(11, 6)

test "a click selects the cell that the next number goes to" {
  expect selected_after(bend_1_angle) == "90°"
  expect part_after("{bend_1_angle}45\r") == Part.new(50, [(Bend { angle: 45 }, 30)])
  expect shows(screen_after("{bend_1_angle}45\r"), "Flat length 79.21 mm")
}

test "a click accepts what's being typed, on a cell or elsewhere in a row" {
  keys = "35{section_2_length}40\r"
  expect part_after(keys).sections == [35, 40] and shows(screen_after(keys), "Flat length 72.39 mm")
  expect part_after("{down}35{bend_1_way}40\r").sections == [40, 35]
}

test "a value that's refused stays open after a click" {
  keys = "0{section_2_length}"
  expect part_after(keys) == Part.bracket()
  expect shows(screen_after(keys), "That length has to be more than 0.")
  expect shows(screen_after(keys), "Outside length of section 1 (mm): 0")
  expect part_after("{keys}{backspace}60\r").sections == [60, 30]
}

test "a click in a table that's scrolled goes by the row that's shown there" {
  scrolled = "a".repeat(40)
  top = table_rows(screen_after(scrolled))[0][0].trim_prefix("!")
  expect top != "1"
  expect shows(
    screen_after("{scrolled}{click(17, 5)}4"),
    "Angle of bend {top} (degrees from flat): 4",
  )
}

test "the wheel moves only while nothing is being typed, and a click not under the dialog" {
  wheel = "\x1b[<65;11;5M"
  expect part_after("{wheel}7\r").sections == [50, 7]
  expect part_after("7{wheel}\r").sections == [7, 30]
  expect selected_after("c{click(5, 6)}{escape}") == "50"
}

test "t and k set the material" {
  expect part_after("t2\rk.33\r").material == Material { thickness: 2, k_factor: 0.33 }
}

test "d and p set the brake, in the part's unit" {
  expect shows(screen_after(each("", "d9\rd0\r", "d9\rp6\ruu")), "d Die none p Punch 10 mm")
  expect shows(screen_after("d9\rp1\r"), "d Die 9 mm p Punch 1 mm")
  expect shows(screen_after("id1/2\rp1/4\r"), "d Die 0.5 in p Punch 0.25 in")
  expect part_after("id1/2\rp1/4\r").brake == Brake { die_opening: 12.7, punch_thickness: 6.35 }
}

test "a punch of under 1 mm is refused" {
  keys = each("p0.5\r", "p0\r", "p0.999999\r", "ip0.039\r")
  expect part_after(keys).brake == Brake {}
  expect shows(screen_after(keys), "A punch has to be at least 1 mm thick.")
}

test "a refused value stays open to be corrected, and changes nothing" {
  keys = "\t200{each("\r", "\t", down)}"
  expect part_after(keys) == Part.bracket()
  expect shows(screen_after(keys), "A bend turns by more than 0° and at most 180°.")
  expect shows(screen_after(keys), "Angle of bend 1 (degrees from flat): 200")
  expect part_after("{keys}{backspace}\r").bends[0].angle == 20
}

test "Esc or an empty entry keeps the old value" {
  app = run_keys(each("99{escape}", "\r\r")).app
  expect app.plan.part == Part.bracket() and app.mode is :browsing
}

test "letters that are typed into a value aren't commands" {
  expect shows(screen_after("5fq\r"), "Type a length such as 12.5")
}

test "Caps Lock doesn't send a setting to the table" {
  expect part_after("D12\r") == part_after("d12\r")
  expect shows(screen_after("D12\r"), "READY TO CUT Flat length 77.39 mm Order: 1")
}

test "a value that starts with a stray key is refused whole" {
  keys = each("\t\t,8\r", "exit\r")
  expect part_after(keys) == Part.bracket()
  expect shows(screen_after(keys), "Type a length such as 12.5 or 1 3/16.")
  expect shows(screen_after("{keys}{escape}M"), "Marking list")
}

const commands_on_table = "acdfikmpqstux"

// What these keys leave on the screen and in the part, and whether they quit.
fn outcome_of(keys: Str) -> (Text, Part, Bool) {
  after = run_keys(keys)
  (after.frame.text(), after.app.plan.part, after.has_quit)
}

test "a capital does what its small letter's command does, on the table and in the marking list" {
  (before, letter) = (each("", "60\r", "m"), each(commands_on_table.char_list()))
  expect outcome_of("{before}{letter.upper_ascii()}") == outcome_of("{before}{letter}")
}

fn check_first_key(key: Char) {
  if commands_on_table.contains("{key.lower_ascii()}") { return }
  app = run_keys("\t\t{key}8").app
  expect app.plan.part == Part.bracket()
  expect app.mode is :typing(entry)
    and entry.field == :cell(:radius)
    and entry.text == if key == ' ' { "8" } else { "{key}8" }
  expect (part_after("\t\t{key}8\r") != Part.bracket()) == (key is '0'..='9' | '.' | '+' | ' ')
}

test "every key on the keyboard is a command or a space, or is kept with the digits after it" {
  keyboard = List.filled_by(95, i => Char(u8(32 + i))) + "½é−٫、".char_list()
  check_first_key(each(keyboard))
}

test "so is any other character that can be printed" (key: Char) {
  if not key.is_unsafe_to_print() { check_first_key(key) }
}

test "Page Down doesn't send a value to another row" {
  expect part_after("7{page_down}\r").sections == [7, 30]
}

test "a adds a bend and a section, ready to be typed in order" {
  expect part_after("{down}a45\t2\t20\r")
    == Part.new(50, [(Bend {}, 30), (Bend { angle: 45, radius: 2 }, 20)])
  expect part_after("a20\t45\r") == Part.new(50, [(Bend {}, 20), (Bend { angle: 45 }, 30)])
  expect part_after("xt2\ra") == part_after("t2\r\t\t2\r{left}{left}30\r")
}

test "x removes a row, but never the only one" {
  three = "a20\t45\r"
  expect part_after("{three}x") == Part.bracket()
  expect part_after("{three}{down}x") == Part.new(50, [(Bend {}, 20)])
  expect part_after("xx") == Part.new(30, [])
  expect shows(screen_after("xx"), "A part needs at least one section.")
}

test "u takes back one change at a time" {
  expect part_after("a20\rxu").sections == [50, 20, 30]
  expect part_after("a20\r20\rft3\ruuuu") == Part.bracket()
  expect selected_after("a\tu") == "30"
  expect shows(screen_after("u"), "There's nothing to undo.")
}

test "a long table scrolls to the selected row" {
  expect shows(screen_after("{"a".repeat(60)}77\r"), "61 77 90° up 1.5")
}

test "a section that's too short is flagged until it or the tooling changes" {
  screen = screen_after("8\r")
  expect shows(screen, "!1 8 90°") and shows(screen, "DO NOT CUT Flat length 35.39 mm")
  expect shows(screen, "Section 1 is too short for the tooling, which needs 10.00 mm.")
  expect shows(screen_after("8\r{each("s8\r", "10\r", "u")}"), "READY TO CUT")
}

test "a part that can't be folded has no flat length or marks" {
  screen = screen_after("2\r")
  expect shows(screen, "!1 2 90° up 1.5 -") and not shows(screen, "Flat length")
  expect shows(screen, "Section 1 has no room for its bends. It needs 3.00 mm. (+1 more)")
}

test "a part stops being ready as soon as it crosses itself" {
  open_box = "aa{down}20\r"
  expect shows(screen_after(open_box), "READY TO CUT")

  screen = screen_after("{open_box}{up}30\r{down}60\r")
  expect shows(screen, "DO NOT CUT") and shows(screen, "section 4 runs into section 1")
  expect shows(screen, "!1 50") and shows(screen, "!4 60")
}

fn color_after(keys: Str, words: Str) -> tui.Color? {
  run_keys(keys).frame
    .runs()
    .flat_map(line => line)
    .first_where(run => run.text.contains(words))?.style.color
}

test "only a part that's ready gets a green verdict" {
  expect color_after("", "READY TO CUT") == :green
  expect color_after(each("8\r", "2\r", "aa{down}20\r{up}30\r{down}60\r"), "DO NOT CUT") == :red
}

test "the table says where the lengths end beside a bend of 135°" {
  as_drawn = screen_after("\t135\r")
  expect says_where_lengths_end(as_drawn) and shows(as_drawn, "READY TO CUT Flat length 79.09 mm")

  corrected = screen_after("45.76\t135{down}25.76\r")
  expect says_where_lengths_end(corrected) and shows(corrected, "READY TO CUT Flat length 70.61 mm")
}

test "the table says where lengths end only while a bend is over 90°" {
  expect says_where_lengths_end(screen_after("\t{each("90.001", "170.001", "180")}\r"))
  expect not screen_after(each("", "\t90.001\ru", "\t135\rx")).contains("curve")
}

test "saying where lengths end hides no reason or refusal" {
  no_room = "\t135{down}2\r"
  screen = screen_after(no_room)
  expect says_where_lengths_end(screen) and shows(screen, "DO NOT CUT")
  expect shows(screen, "Section 2 has no room for its bends. It needs 3.00 mm. (+1 more)")

  refused = screen_after("{no_room}0\r")
  expect says_where_lengths_end(refused) and shows(refused, "DO NOT CUT")
  expect shows(refused, "That length has to be more than 0.")
  expect shows(refused, "Outside length of section 2 (mm): 0")
}

test "the brake isn't checked until there's a die, or once that's undone" {
  expect shows(screen_after(""), "READY TO CUT Flat length 77.39 mm brake not checked")
  expect shows(screen_after("d9\r"), "READY TO CUT Flat length 77.39 mm Order: 1")

  narrow = screen_after("d9\rd8.999\r")
  expect shows(narrow, "DO NOT CUT Flat length 77.39 mm") and shows(narrow, "!1 50")
  expect shows(narrow, "The die is too narrow. It needs 9.00 mm.")
  expect screen_after("d9\rd8.999\ruum") == screen_after("m")
}

test "eleven bends are ready again without a die" {
  ten = screen_for(samples.stairs(10))
  expect shows(ten, "READY TO CUT Flat length 303.93 mm Order: 1, 3, 7, 6, 2, 4, 10, 8, 5, 9")

  eleven = screen_for(samples.stairs(11))
  expect shows(eleven, "There are too many bends to find an order. The limit is 10.")
  expect shows(screen_after("d0\r", samples.stairs(11)), "READY TO CUT Flat length 331.32 mm")
}

test "the brake and the order hide no advice, refusal or failed save" {
  screen = screen_after("p0.5\r", bent([20, 15, 50], [-135, 90]), save_error: "the disk is full")
  expect shows(screen, "d Die 12 mm p Punch 10 mm") and says_where_lengths_end(screen)
  expect shows(screen, "READY TO CUT Flat length 81.48 mm Order: 2, 1")
  expect shows(screen, "A punch has to be at least 1 mm thick.")
  expect shows(screen, "Not saved: the disk is full")
  expect shows(screen, "Thickness of the punch (mm): 0.5")
}

test "the longest order fits beside the longest flat length" {
  longest = bent(List.filled(11, OutsideLength(100_000)), List.filled(10, 1))
  expect shows(
    screen_for(longest),
    "READY TO CUT Flat length 1099999.85 mm Order: 1, 2, 3, 4, 5, 6, 7, 8, 9, 10",
  )
}

test "a hemmed channel has its hems first on the screen and in the list, until there's no die" {
  channel = with_hems([12, 40, 150, 40, 12], [180, 90, 90, 180])
  Outcome { app, frame, .. } = run_keys("", channel)
  expect shows(frame.text(), "READY TO CUT Flat length 246.93 mm Order: 1, 4, 2, 3")
  expect table_rows(frame.text())[..4].map(row => row[5]) == ["11.54", "49.77", "197.16", "235.40"]
  expect listed_steps(app.plan) == [
    "Step 1: bend 1, marked face up. Bend to 135°, then close.",
    "Step 2: bend 4, marked face up. Bend to 135°, then close.",
    "Step 3: bend 2, marked face up.",
    "Step 4: bend 3, marked face up.",
  ]

  unchecked = run_keys("d0\r", channel)
  expect shows(unchecked.frame.text(), "READY TO CUT Flat length 246.93 mm brake not checked")
  expect listed_steps(unchecked.app.plan).is_empty()
}

test "opposite hems stay first when a wall is flipped" {
  part = with_hems([12, 60, 100, 60, 12], [180, 90, 90, -180])
  Outcome { app, frame, .. } = run_keys("", part)
  expect shows(frame.text(), "Order: 4, 1, 2, 3")
  expect listed_steps(app.plan) == [
    "Step 1: bend 4, marked face down. Bend to 135°, then close.",
    "Step 2: bend 1, marked face up. Bend to 135°, then close.",
    "Step 3: bend 2, marked face up.",
    "Step 4: bend 3, marked face up.",
  ]
  expect shows(screen_after("{down}{down}f", part), "Order: 1, 4, 3, 2")
}

test "a bend comes first only while it's over 135°" {
  sharpen = "{down}\t135.001\r"
  cases: List<(Text, Text)> = [("", "1, 2"), (sharpen, "2, 1"), ("{sharpen}u", "1, 2")]
  (keys, numbers) = each(cases)
  screen = screen_after(keys, bent([30, 80, 20], [90, -135], die: 9))
  expect shows(screen, "READY TO CUT Flat length 126.48 mm Order: {numbers}")
}

test "a ribbed panel's hems come before its ribs" {
  expect shows(
    screen_for(samples.ribbed_panel()),
    "READY TO CUT Flat length 395.84 mm Order: 1, 10, 2, 5, 6, 9, 3, 4, 7, 8",
  )
}

test "a step isn't given if its sheet can't be laid on the die" {
  under_centerline = screen_for(bent([50, 80, 50, 20], [90, 90, -90], die: 9))
  expect shows(under_centerline, "READY TO CUT Flat length 192.18 mm Order: 3, 1, 2")

  sharp = screen_for(bent([20, 15, 50], [-135, 90], die: 9))
  expect shows(sharp, "READY TO CUT Flat length 81.48 mm Order: 2, 1")
}

test "a tip that's just outside the opening lets the sheet lie on the die" {
  cases: List<(OutsideLength, Text)> = [(44.21, "3, 1, 2"), (44.19, "1, 2, 3")]
  (first, numbers) = each(cases)
  expect shows(screen_for(bent([first, 80, 50, 20], [90, 90, -90], die: 9)), "Order: {numbers}")
}

test "a hem that has to end up under another is closed first" {
  // The first hem leaves room for a thickness of metal under it, and the second is closed flat.
  small = screen_for(bent([50, 80, 50], [180, 180], radii: [1.5, 0], die: 9))
  expect shows(small, "READY TO CUT Flat length 179.86 mm Order: 2, 1")

  // The wrong order crosses only between 179° and 180° here.
  large = screen_for(bent([500, 800, 500], [180, 180], radii: [1.5, 0], die: 9))
  expect shows(large, "READY TO CUT Flat length 1799.86 mm Order: 2, 1")
}

test "hems that don't meet, or whose edges only touch, keep their order" {
  part = each(
    bent([30, 80, 40], [180, 180], radii: [1.5, 0], die: 9),
    with_hems([40, 80, 40], [180, 180]),
  )
  expect shows(screen_for(part), "READY TO CUT") and shows(screen_for(part), "Order: 1, 2")
}

test "a part isn't ready if every order closes a bend through other metal" {
  part = bent([20, 50, 100, 80], [-180, -180, -180], radii: [0, 3, 1.5], die: 9)
  expect shows(screen_for(part), "DO NOT CUT")
  expect shows(screen_for(part), "No order of bends works: bend 3 folds the part into itself.")
}

// The bracket's own bend, made in a strip that was 77.2 long.
const calibrating = "c77.2\r50\r30\r"

test "a test bend calibrates the table" {
  expect shows(screen_after(calibrating), "K-factor 0.358 (calibrated)")
  expect part_after(calibrating) == Part.bracket()

  screen = screen_after("{calibrating}\r\r")
  expect shows(screen, "K-factor 0.358 (calibrated)") and shows(screen, "Flat length 77.20 mm")
  expect not shows(screen, "test bend")
  expect part_after("{calibrating}\r\ru") == Part.bracket()
}

test "a test bend can have its own angle and radius" {
  expect shows(screen_after("c78.7\r50\r30\r60\r2"), "K-factor 0.412 (calibrated)")
}

const hem = Bend { angle: 180, radius: 0 }

fn suggests(part: Part, radius: Str) -> Bool {
  screen = screen_after("c", part)
  shows(screen, "Angle, in degrees from flat 90° │") and shows(screen, "Inside radius {radius} │")
}

test "the dialog suggests a square bend, and passes over a hem for its radius" {
  hemmed = Part.new(12, [(hem, 50), (Bend { radius: 2 }, 30)])
  expect suggests(hemmed, "2")

  screen = screen_after("{calibrating}\r\r", hemmed)
  expect shows(screen, "k K-factor 0.449 (calibrated)") and shows(screen, "Flat length 88.32 mm")
}

test "the dialog suggests the thickness if there's only a hem, or no bend" {
  hemmed = Part.new(12, [(hem, 50)])
  expect suggests(hemmed, "1.5") and suggests(part_after("xt3\r"), "3")
  expect shows(screen_after("{calibrating}\r\r", hemmed), "k K-factor 0.358 (calibrated)")
}

test "the suggested radius is from the first bend of at most 170°" {
  (angle, radius) = each(("10", "4"), ("170", "4"), ("170.001", "1.5"))
  expect suggests(part_after("t3\ra{up}\t{angle}\t4\r"), radius)
}

test "a hem can still be typed as the test bend" {
  screen = screen_after("c61\r12\r50\r180\r0\r", Part.new(12, [(hem, 50)]))
  expect shows(screen, "k K-factor 0.424 (calibrated)") and shows(screen, "Flat length 61.00 mm")
}

test "a test bend's radius is in the part's unit too" {
  in_inches = part_after("ic3.85\r2\r2\r90\r1/8\r").material
  expect in_inches.is_calibrated
  expect in_inches == part_after("c97.79\r50.8\r50.8\r90\r3.175\r").material
}

test "any test bend of at least 45° is given the length that was cut" (seed: u64) {
  var rng = random.new(seed)
  var strip = handbook.draw_part(edit rng, 1)
  strip.material = strip.material.with_k_factor(0.5)
  cut = handbook.millimeters(handbook.flat_length(strip))
  (turn, legs) = (strip.bends[0], strip.sections)

  // Its angle and radius are typed over the bracket's, or left out where its own part suggests
  // them.
  is_typed = each(true, false)
  var before = if is_typed { Part.bracket() } else { copy strip }
  before.material = strip.material.with_k_factor(0.1)
  angle = if is_typed or turn.angle != 90 { "{turn.angle}" } else { "" }
  radius = if is_typed or turn.angle > 170 { "{turn.radius}" } else { "" }
  var after = part_after("c{cut}\r{legs[0]}\r{legs[1]}\r{angle}\r{radius}\r", before)

  expect after.material.is_calibrated == (turn.angle >= 45)
  if turn.angle < 45 {
    expect after == before
    return
  }

  strip.material = after.material
  expect (handbook.flat_length(strip) - F64(cut)).abs() < 1e-8
  after.material = before.material
  expect after == before
}

test "a test bend that's canceled or refused changes nothing" {
  app = run_keys("{calibrating}{escape}").app
  expect app.plan.part == Part.bracket() and app.mode is :browsing

  keys = "c90\t50{down}30\r\r\r"
  expect part_after(keys) == Part.bracket() and shows(screen_after(keys), "K-factor above 1")
  expect shows(screen_after("c77\rabc\r30"), "First leg, outside: Type a length")
  expect shows(screen_after("c\r\r\r\r\r"), "Fill in the three lengths")
}

test "a test bend of under 45° changes neither the K-factor nor its label" {
  (earlier, label) = each(("", "0.440 (assumed)"), ("c77.2\r50\r30\r\r\r", "0.358 (calibrated)"))
  (blank, angle) = each(("79.9", "10"), ("70", "10"), ("79.2", "44.999"))
  keys = "{earlier}c{blank}\r50\r30\r{angle}\r\r"
  expect part_after(keys) == part_after(earlier)

  screen = screen_after(keys)
  expect shows(screen, "A test bend has to be at least 45°.") and not shows(screen, "below 0")
  expect shows(screen, "k K-factor {label}")
}

test "a test bend of exactly 45° is accepted, and the part's own bends may be slighter" {
  screen = screen_after("\t10\rc79.2\r50\r30\r45\r\r")
  expect shows(screen, "k K-factor 0.431 (calibrated)") and shows(screen, "READY TO CUT")
}

fn says_where_legs_end(screen: Str) -> Bool {
  shows(screen, "The legs end at the far side of the curve,")
    and shows(screen, "not at the corner where the outside faces would meet.")
}

test "the dialog says where the legs end only while its own angle is over 90°" {
  screen = screen_after("c79\r50\r30\r135")
  expect says_where_legs_end(screen) and shows(screen, "K-factor 0.415 (calibrated)")
  expect shows(screen_after("\t135\rc79\r50\r30\r135\r\r"), "Flat length 79.00 mm")

  // The lengths may still be blank, or wrong.
  expect says_where_legs_end(screen_after("c{each("", "abc")}\r\r\r{each("90.001", "180")}"))
}

test "the dialog says nothing of the legs for a square or invalid angle, whatever the part's is" {
  expect not screen_after("\t135\rc\r\r\r{each("", "90", "135{backspace}", "200")}")
    .contains("legs end")
}

test "the dialog at its tallest hides nothing under the table" {
  part = Part.new(50, [(Bend { angle: 135 }, 8)])
  screen = screen_after("c1/3\r50\r30\r135", part, save_error: "the disk is full")

  expect says_where_legs_end(screen)
    and shows(screen, "5 places.")
    and shows(screen, "Esc cancels.")
  expect says_where_lengths_end(screen) and shows(screen, "DO NOT CUT Flat length 57.09 mm")
  expect shows(screen, "Section 2 is too short for the tooling, which needs 10.00 mm.")
  expect shows(screen, "Not saved: the disk is full")
}

test "another thickness or a typed K-factor is no longer calibrated" {
  expect shows(screen_after("{calibrating}\r\rt2\r"), "K-factor 0.358 (assumed)")
  expect shows(screen_after("{calibrating}\r\rk.4\r"), "K-factor 0.400 (assumed)")
  expect shows(screen_after("{calibrating}\r\rt1.5\r"), "K-factor 0.358 (calibrated)")
}

test "m shows the marking list for the part as it is now" {
  screen = screen_after("m{escape}100\rm")
  expect shows(screen, "Flat length: 127.39 mm") and shows(screen, "1 98.70 up 90° 1.5")
  expect part_after("m5\rxa") == Part.bracket()
  expect shows(screen_after("mm"), "Side view")
}

test "the marking list's advice is in view as it opens, with nothing cut off" {
  expect panel_lines(screen_after("\t135\rm"))[6..10] == [
    "Lengths beside bends over 90° end at the far side of the curve,",
    "not at the corner where the outside faces would meet.",
    "If the drawing goes to the corner, shorten its lengths as you enter them.",
    "Bend 1: take 4.24 mm off each side.",
  ]
  expect shows(screen_after("\t135\rim"), "Bend 1: take 0.167 in off each side.")
  expect not screen_after(each("m", "\t90.001\rum", "\t135{down}2\rm")).contains("curve")
}

test "a marking list that was scrolled opens at its verdict again" {
  scrolled = "{"a".repeat(30)}m{page_down}"
  expect not panel_lines(screen_after(scrolled)).has("DO NOT CUT")
  expect panel_lines(screen_after("{scrolled}mm"))[0] == "DO NOT CUT"
}

test "the verdict and the flat length stay in view in a long marking list" {
  // The first is scrolled down, and the second has a page of reasons above its flat length.
  screen = screen_after(each("{"a".repeat(30)}m{page_down}", "s60\r{"a".repeat(30)}m"))
  expect shows(screen, "DO NOT CUT") and shows(screen, "Flat length")
}

test "i changes how lengths are typed and shown, and not the part's size" {
  expect shows(screen_after("i"), "1 1.9685 90° up 0.0591 1.917")
  expect shows(screen_after("i"), "Flat length 3.047 in")
  expect part_after("ii") == Part.bracket()
  expect part_after("i1 1/2\r").sections == [38.1, 30]
  expect shows(screen_after("im"), "Flat length: 3.047 in")
  expect shows(screen_after("i1/4\r"), "which needs 0.394 in.")
  expect shows(screen_after("i2\r{down}1\rc2.9\r2\r1\r\r\r"), "Flat length 2.900 in")
}

fn has_room(part: Part, section: Size) -> Bool { handbook.straight(part, section) > -1e-10 }

fn is_too_short(part: Part, section: Size) -> Bool {
  not has_room(part, section)
    or (part.bends.size > 0 and part.sections[section] < part.shortest_section)
}

// Checks the verdict, the reason, the advice and each row in view, without asking a Plan. The order
// has to be the marking list's too.
fn check_table_screen(screen: Str, app: App) {
  part = app.plan.part
  can_fold = every i in 0..part.sections.size { has_room(part, i) }
  collision = if can_fold { crossing.find(part) } else { none }
  crossed = if collision is some(pair) { [pair.first, pair.second] } else { List<profile.Place>() }
  first_short = List.filled_by(part.sections.size, i => is_too_short(part, i)).find(true)

  (die, thickness) = (part.brake.die_opening, part.material.thickness)
  misfits = part.bends.map(turn => 0 < die < max(thickness * 6, (turn.radius + thickness) * 2))
  is_sound = collision is none and first_short is none
  ordering: order.Outcome? = if is_sound and not misfits.has(true) and die > 0 {
    order.find(part)
  } else {
    none
  }

  is_ready = is_sound and (die == 0 or ordering is some(:found(_)))
  expect screen.contains("READY TO CUT") == is_ready and screen.contains("DO NOT CUT") != is_ready
  total = screen.cut_text("Flat length ").1?.words().first()
  expect (total is not none) == can_fold
  if total is some(shown) {
    expect is_rounding_of(shown, handbook.flat_length(part), part.unit)
  }

  if app.warning.is_empty() {
    expect screen.contains("The profile crosses itself") == (collision is not none)
    if collision is none and first_short is some(i) { expect screen.contains("\nSection {i + 1} ") }
    expect screen.contains("The die is too narrow.") == (is_sound and misfits.has(true))
    expect screen.contains("There are too many bends") == (ordering == :too_many_bends)
    expect screen.contains("No order of bends works") == (ordering is some(:stuck(_, _)))
  }

  expect screen.contains("brake not checked") == (die == 0)
  shown_order = screen.cut_text("Order: ").1?.cut('\n').0
  if ordering is some(:found(bends)) and not bends.is_empty() {
    expect shown_order == bends.map(i => "{i + 1}").join(", ")
  } else {
    expect shown_order is none
  }

  listed_order = listed_steps(app.plan).map(line => Text(line.words().list()[3].trim_suffix(",")))
  expect listed_order.join(", ") == (shown_order else "")

  expect says_where_lengths_end(screen) == part.bends.any(turn => turn.angle > 90)

  rows = table_rows(screen)
  top = (rows[0][0].trim_prefix("!").to_int() else panic("a row starts with its number")) - 1
  expect top <= app.row < top + rows.size and rows.size >= min(part.sections.size, 15)
  for offset, row in rows {
    i = top + offset
    is_flagged = is_too_short(part, i)
      or crossed.has(:section(i))
      or crossed.has(:bend(i))
      or misfits.get(i) == true
      or (ordering is some(:stuck(named, _)) and named == i)
    expect row[0] == if is_flagged { "!{i + 1}" } else { "{i + 1}" }
    expect row[1] == part.unit.show_entered(part.sections[i])
    expect row.size == if i < part.bends.size { 6 } else { 2 }

    next = part.bends.get(i) else continue
    expect row[2] == bend.angle_text(next.angle) and row[3] == next.direction.name
    expect row[4] == part.unit.show_entered(next.radius)
    expect if can_fold {
      is_rounding_of(row[5], handbook.centerline(part, i), part.unit)
    } else {
      row[5] == "-"
    }
  }
}

// Checks the screen at the start, and after each key.
fn press_any_keys(take part: Part, choices: [u8]) {
  typing: List<Str> = ["5", "90", "180", ".", "0", "\r", "\t", up, down, left, escape, backspace]
  keys = typing + [page_down, "a", "a", "x", "f", "u", "t", "k", "s", "d", "p", "c", "m", "i"]
  var driver = Driver.new(part)
  check_table_screen(driver.render().text(), driver.app)
  for choice in choices.first_items(40) {
    was_reading = driver.app.mode is :reading_list
    driver.press(keys[choice % keys.size])
    screen = driver.render().text()
    app = driver.app
    fresh = Plan.new(app.plan.part)
    if app.mode is :browsing | :typing(_) { check_table_screen(screen, app) }
    if app.mode is :reading_list {
      (list, in_view) = (marking_list.text(fresh), panel_lines(screen).join("\n"))
      expect if was_reading {
        list.contains(in_view.trim())
      } else {
        list.starts_with(in_view.trim())
      }
    }

    expect screen.contains("READY TO CUT") == fresh.is_ready()
    if fresh.blank is some(cut) { expect screen.contains(fresh.part.unit.show(cut.length)) }
  }
}

test "whatever keys are pressed, the screen is for the part as it is now" (choices: List<u8>) {
  press_any_keys(Part.bracket(), choices)
}

type BendCount = Int where 0 <= it <= 24

test "the flags and marks are right in every row of any part" (seed: u64, count: BendCount) {
  var rng = random.new(seed)
  press_any_keys(handbook.draw_part(edit rng, count), rng.bytes(12))
}

type BrakeCount = Int where 0 <= it <= 11

test "the flags and marks are right with a die too" (seed: u64, count: BrakeCount) {
  var rng = random.new(seed)
  press_any_keys(samples.draw(edit rng, count), rng.bytes(6))
}

// A mode that's added has to be given a row here, and so gets the test below.
table keys_into(mode: Mode) -> Str {
  :browsing       => ""
  :typing(_)      => "t"
  :calibrating(_) => "c"
  :reading_list   => "m"
}

test "every screen has the verdict, the flat length and a failed save, however it's scrolled" (
  seed: u64,
  count: BendCount,
  mode: Mode,
  is_scrolled: Bool,
  is_saved: Bool,
) {
  var rng = random.new(seed)
  keys = keys_into(mode) + page_down.repeat(if is_scrolled { 2 } else { 0 })
  save_error: Text? = if is_saved { none } else { "the disk is full" }
  Outcome { app, frame, .. } = run_keys(keys, handbook.draw_part(edit rng, count), save_error)
  screen = frame.text()

  expect screen.contains(app.plan.verdict())
  total = app.plan.blank?.length else panic("a drawn part can be folded")
  expect screen.contains("{app.plan.part.unit.show(total)} mm")
  expect screen.contains("Not saved: the disk is full") != is_saved
}

// A slow model of editing. Each row is a section and the bend after it, and the last has no bend.
data Sheet {
  rows: List<(Int, Bend?)>,
  thickness: Int,
  shortest: Int,
  die: Int = 0,
  punch: Int = 10,
}

type Value = Int where 1 <= it <= 180

type Edit =
  | outside(Value)
  | angle(Value)
  | radius(Value)
  | thickness(Value)
  | shortest(Value)
  | die(Value)
  | punch(Value)
  | refused
  | flip
  | add
  | remove
  | undo

fn Sheet.part(self) -> Part {
  folds = List.filled_by(@rows.size - 1, i => {
    (@rows[i].1 else panic("only the last has none"), OutsideLength(@rows[i + 1].0))
  })

  var part = Part.new(OutsideLength(@rows[0].0), folds)
  part.material = Material { thickness: bend.Thickness(@thickness) }
  part.shortest_section = Dimension(@shortest)
  part.brake = Brake { die_opening: Dimension(@die), punch_thickness: PunchThickness(@punch) }
  part
}

// Makes the edit in the model, and returns the keys that make it from the row's first cell.
fn Sheet.apply(edit self, row: Size, action: Edit) -> Text {
  (outside, next) = @rows[row]
  match (action, next) {
    (:outside(n), _) => {
      @rows[row] = (n, next)
      "{n}\r"
    }
    (:angle(n), some(turn)) => {
      @rows[row] = (outside, Bend { ..turn, angle: bend.Angle(n) })
      "\t{n}\t"
    }
    (:radius(n), some(turn)) => {
      @rows[row] = (outside, Bend { ..turn, radius: Dimension(n) })
      "\t\t{n}{down}"
    }
    (:angle(_) | :radius(_), none) => ""
    (:thickness(n), _) => {
      @thickness = n
      "t{n}\r"
    }
    (:shortest(n), _) => {
      @shortest = n
      "s{n}\r"
    }
    (:die(n), _) => {
      @die = n
      "d{n}\r"
    }
    (:punch(n), _) => {
      @punch = n
      "p{n}\r"
    }
    (:refused, _) => "0\r{down}{escape}"
    (:flip, some(turn)) => {
      @rows[row] =
        (outside, Bend { ..turn, direction: if turn.direction is :up { :down } else { :up } })
      "f"
    }
    (:flip, none) => "f"
    (:add, _) => {
      before = if row > 0 { @rows[row - 1].1 } else { none }
      @rows.insert(row, (outside, next else before else Bend { radius: Dimension(@thickness) }))
      "a"
    }
    (:remove, _) => {
      if @rows.size > 1 { _ = @rows.remove(row) }
      @rows[@rows.size - 1].1 = none
      "x"
    }
    (:undo, _) => "u"
  }
}

test "editing from the keyboard agrees with a plain list of rows" (edits: List<(u8, Edit)>) {
  rows: List<(Int, Bend?)> = [
    (50, Bend {}),
    (40, Bend { angle: 45 }),
    (30, Bend { radius: 3 }),
    (20, none),
  ]
  var sheet = Sheet { rows, thickness: 2, shortest: 10 }, past = List<Sheet>()
  var driver = Driver.new(sheet.part())
  for (choice, action) in edits.first_items(20) {
    row = choice % sheet.rows.size
    moves = up.repeat(driver.app.row) + left.repeat(2) + down.repeat(row)
    before = sheet
    driver.press(moves + sheet.apply(row, action))
    if sheet != before { past.push(before) }
    if action is :undo and past.pop() is some(previous) { sheet = previous }

    _ = driver.render()
    expect driver.app.plan.part == sheet.part() and driver.app.mode is :browsing
  }
}

test "every screen can be drawn at any size" (columns: u8, rows: u8) {
  var driver = Driver.new(Part.bracket(), (Int(columns), Int(rows)))
  driver.press(each("", "5", "c", "m"))
  _ = driver.render()
}
