// Clicking in the table, and scrolling it.
import ./bend { Bend }
import ./part { Part }
import ./screens {
  backspace, click, down, escape, page_down, part_after, screen_after, selected_after, shows,
  table_rows,
}

const bend_1_angle = click(16, 5)
const bend_1_way = click(20, 5)
const section_2_length = click(11, 6)
const wheel_down = "\x1b[<65;11;5M"

test "a click selects the cell that the next number goes to" {
  expect selected_after(bend_1_angle) == "90°"
  expect part_after("{bend_1_angle}45\r") == Part.new(50, [(Bend { angle: 45 }, 30)])
  expect shows(screen_after("{bend_1_angle}45\r"), "Flat length 79.21 mm")
}

test "a click accepts what's being typed, on a cell or elsewhere in a row" {
  keys = "35{section_2_length}40\r"
  expect part_after(keys).sections == [35, 40] and shows(screen_after(keys), "Flat length 72.39 mm")
  expect part_after("{down}35{bend_1_way}40\r").sections == [40, 35]
}

test "a value that's refused stays open after a click" {
  keys = "0{section_2_length}"
  expect part_after(keys) == Part.bracket()
  expect shows(screen_after(keys), "That length has to be more than 0.")
  expect shows(screen_after(keys), "Outside length of section 1 (mm): 0")
  expect part_after("{keys}{backspace}60\r").sections == [60, 30]
}

test "a click accepts a setting too, which is undone apart from the cell" {
  keys = "t2{section_2_length}40\r"
  expect part_after(keys).material.thickness == 2 and part_after(keys).sections == [50, 40]
  expect shows(screen_after(keys), "Flat length 86.74 mm")
  expect shows(screen_after("{keys}U"), "Flat length 76.74 mm")
  expect shows(screen_after("{keys}UU"), "Flat length 77.39 mm")
}

test "a setting that's refused stays open after a click" {
  keys = "p0.5{section_2_length}"
  expect part_after(keys) == Part.bracket()
  expect shows(screen_after(keys), "A punch has to be at least 1 mm thick.")
  expect shows(screen_after(keys), "Thickness of the punch (mm): 0.5")
}

test "a warning lasts until the next key or click, and the wheel leaves it" {
  expect shows(screen_after("u{wheel_down}"), "There's nothing to undo.")
  expect not shows(screen_after("u{each(section_2_length, down, " ")}"), "nothing to undo")
}

test "a click in a table that's scrolled goes by the row that's shown there" {
  scrolled = "a".repeat(40)
  top = table_rows(screen_after(scrolled))[0][0].trim_prefix("!")
  expect top != "1"
  expect shows(
    screen_after("{scrolled}{click(17, 5)}4"),
    "Angle of bend {top} (degrees from flat): 4",
  )
}

test "the wheel moves only while nothing is being typed, and a click not under the dialog" {
  expect part_after("{wheel_down}7\r").sections == [50, 7]
  expect part_after("7{wheel_down}\r").sections == [7, 30]
  expect selected_after("c{click(5, 6)}{escape}") == "50"
}

test "Page Down doesn't send a value to another row" {
  expect part_after("7{page_down}\r").sections == [7, 30]
}

test "a long table scrolls to the selected row" {
  expect shows(screen_after("{"a".repeat(60)}77\r"), "61 77 90° up 1.5")
}
