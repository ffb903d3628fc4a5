// The marking list, as `m` shows it on the screen.
import ./part { Part }
import ./screens { down, escape, page_down, panel_lines, part_after, screen_after, shows }

test "m shows the marking list for the part as it is now" {
  screen = screen_after("m{escape}100\rm")
  expect shows(screen, "Flat length: 127.39 mm") and shows(screen, "1 98.70 up 90° 1.5")
  expect part_after("m5\rxa") == Part.bracket()
  expect shows(screen_after("mm"), "Side view")
}

test "the marking list's advice is in view as it opens, with nothing cut off" {
  expect panel_lines(screen_after("\t135\rm"))[6..10] == [
    "Lengths beside bends over 90° end at the far side of the curve,",
    "not at the corner where the outside faces would meet.",
    "If the drawing goes to the corner, shorten its lengths as you enter them.",
    "Bend 1: take 4.24 mm off each side.",
  ]
  expect shows(screen_after("\t135\rim"), "Bend 1: take 0.167 in off each side.")
  expect not screen_after(each("m", "\t90.001\rum", "\t135{down}2\rm")).contains("curve")
}

test "a marking list that was scrolled opens at its verdict again" {
  scrolled = "{"a".repeat(30)}m{page_down}"
  expect not panel_lines(screen_after(scrolled)).has("DO NOT CUT")
  expect panel_lines(screen_after("{scrolled}mm"))[0] == "DO NOT CUT"
}

test "the verdict and the flat length stay in view in a long marking list" {
  // The first is scrolled down, and the second has a page of reasons above its flat length.
  screen = screen_after(each("{"a".repeat(30)}m{page_down}", "s60\r{"a".repeat(30)}m"))
  expect shows(screen, "DO NOT CUT") and shows(screen, "Flat length")
}
