// What the table's screen says about the brake and the order.
import ./length { Dimension }
import ./marking_list { listed_steps }
import ./part { OutsideLength }
import ./samples { bent, with_hems }
import ./screens {
  Outcome, down, run_keys, says_where_lengths_end, screen_after, screen_for, shows, table_rows,
}

test "the brake isn't checked until there's a die, or once that's undone" {
  expect shows(screen_after(""), "READY TO CUT Flat length 77.39 mm brake not checked")
  expect shows(screen_after("d9\r"), "READY TO CUT Flat length 77.39 mm Order: 1")

  narrow = screen_after("d9\rd8.999\r")
  expect shows(narrow, "DO NOT CUT Flat length 77.39 mm") and shows(narrow, "!1 50")
  expect shows(narrow, "The die is too narrow. It needs 9.00 mm.")
  expect screen_after("d9\rd8.999\ruum") == screen_after("m")
}

test "a die that's typed in inches is judged in inches, and keeps its size in millimeters" {
  narrow = screen_after("ID11/32\r")
  expect shows(narrow, "DO NOT CUT") and shows(narrow, "The die is too narrow. It needs 0.355 in.")
  expect shows(screen_after("ID11/32\rD3/8\r"), "READY TO CUT Flat length 3.047 in Order: 1")
  expect shows(screen_after("ID11/32\rD3/8\rI"), "d Die 9.525 mm")
}

test "eleven bends are ready again without a die" {
  ten = screen_for(samples.stairs(10))
  expect shows(ten, "READY TO CUT Flat length 303.93 mm Order: 1, 3, 7, 6, 2, 4, 10, 8, 5, 9")

  eleven = screen_for(samples.stairs(11))
  expect shows(eleven, "There are too many bends to find an order. The limit is 10.")
  expect shows(screen_after("d0\r", samples.stairs(11)), "READY TO CUT Flat length 331.32 mm")
}

test "the brake and the order hide no advice, refusal or failed save" {
  screen = screen_after("p0.5\r", bent([20, 15, 50], [-135, 90]), save_error: "the disk is full")
  expect shows(screen, "d Die 12 mm p Punch 10 mm") and says_where_lengths_end(screen)
  expect shows(screen, "READY TO CUT Flat length 81.48 mm Order: 2, 1")
  expect shows(screen, "A punch has to be at least 1 mm thick.")
  expect shows(screen, "Not saved: the disk is full")
  expect shows(screen, "Thickness of the punch (mm): 0.5")
}

test "the longest order fits beside the longest flat length" {
  longest = bent(List.filled(11, OutsideLength(100_000)), List.filled(10, 1))
  expect shows(
    screen_for(longest),
    "READY TO CUT Flat length 1099999.85 mm Order: 1, 2, 3, 4, 5, 6, 7, 8, 9, 10",
  )
}

test "a hemmed channel has its hems first on the screen and in the list, until there's no die" {
  channel = with_hems([12, 40, 150, 40, 12], [180, 90, 90, 180])
  Outcome { app, frame, .. } = run_keys("", channel)
  expect shows(frame.text(), "READY TO CUT Flat length 246.93 mm Order: 1, 4, 2, 3")
  expect table_rows(frame.text())[..4].map(row => row[5]) == ["11.54", "49.77", "197.16", "235.40"]
  expect listed_steps(app.plan) == [
    "Step 1: bend 1, marked face up. Bend to 135°, then close.",
    "Step 2: bend 4, marked face up. Bend to 135°, then close.",
    "Step 3: bend 2, marked face up.",
    "Step 4: bend 3, marked face up.",
  ]

  unchecked = run_keys("d0\r", channel)
  expect shows(unchecked.frame.text(), "READY TO CUT Flat length 246.93 mm brake not checked")
  expect listed_steps(unchecked.app.plan).is_empty()
}

test "opposite hems stay first when a wall is flipped" {
  part = with_hems([12, 60, 100, 60, 12], [180, 90, 90, -180])
  Outcome { app, frame, .. } = run_keys("", part)
  expect shows(frame.text(), "Order: 4, 1, 2, 3")
  expect listed_steps(app.plan) == [
    "Step 1: bend 4, marked face down. Bend to 135°, then close.",
    "Step 2: bend 1, marked face up. Bend to 135°, then close.",
    "Step 3: bend 2, marked face up.",
    "Step 4: bend 3, marked face up.",
  ]
  expect shows(screen_after("{down}{down}f", part), "Order: 1, 4, 3, 2")
}

test "a bend comes first only while it's over 135°" {
  past_135 = "{down}\t135.001\r"
  cases: List<(Text, Text)> = [("", "1, 2"), (past_135, "2, 1"), ("{past_135}u", "1, 2")]
  (keys, numbers) = each(cases)
  screen = screen_after(keys, bent([30, 80, 20], [90, -135], die: 9))
  expect shows(screen, "READY TO CUT Flat length 126.48 mm Order: {numbers}")
}

test "a ribbed panel's hems come before its ribs" {
  expect shows(
    screen_for(samples.ribbed_panel()),
    "READY TO CUT Flat length 395.84 mm Order: 1, 10, 2, 5, 6, 9, 3, 4, 7, 8",
  )
}

test "a step isn't given if its sheet can't be laid on the die" {
  under_centerline = screen_for(bent([50, 80, 50, 20], [90, 90, -90], die: 9))
  expect shows(under_centerline, "READY TO CUT Flat length 192.18 mm Order: 3, 1, 2")

  folded_back = screen_for(bent([20, 15, 50], [-135, 90], die: 9))
  expect shows(folded_back, "READY TO CUT Flat length 81.48 mm Order: 2, 1")
}

test "a tip that's just outside the opening lets the sheet lie on the die" {
  cases: List<(OutsideLength, Text)> = [(44.21, "3, 1, 2"), (44.19, "1, 2, 3")]
  (first, numbers) = each(cases)
  expect shows(screen_for(bent([first, 80, 50, 20], [90, 90, -90], die: 9)), "Order: {numbers}")
}

test "a hem that has to end up under another is closed first" {
  // The first hem leaves room for a thickness of metal under it, and the second is closed flat.
  small = screen_for(bent([50, 80, 50], [180, 180], radii: [1.5, 0], die: 9))
  expect shows(small, "READY TO CUT Flat length 179.86 mm Order: 2, 1")

  // The wrong order crosses only between 179° and 180° here.
  large = screen_for(bent([500, 800, 500], [180, 180], radii: [1.5, 0], die: 9))
  expect shows(large, "READY TO CUT Flat length 1799.86 mm Order: 2, 1")
}

test "so is one that's bent down, from either edge" {
  cases: List<(List<Dimension>, Text, Text)> = [
    ([1.5, 0], "2, 1", "50.39 130.32"),
    ([0, 1.5], "1, 2", "49.54 129.47"),
  ]
  (radii, numbers, marks) = each(cases)
  screen = screen_for(bent([50, 80, 50], [-180, -180], radii, die: 9))
  expect shows(screen, "READY TO CUT Flat length 179.86 mm Order: {numbers}")
  expect table_rows(screen)[..2].map(row => row[5]).join(" ") == marks
}

test "hems that don't meet, or whose edges only touch, keep their order" {
  part = each(
    bent([30, 80, 40], [180, 180], radii: [1.5, 0], die: 9),
    with_hems([40, 80, 40], [180, 180]),
  )
  expect shows(screen_for(part), "READY TO CUT") and shows(screen_for(part), "Order: 1, 2")
}

test "a part isn't ready if every order closes a bend through other metal" {
  part = bent([20, 50, 100, 80], [-180, -180, -180], radii: [0, 3, 1.5], die: 9)
  expect shows(screen_for(part), "DO NOT CUT")
  expect shows(screen_for(part), "No order of bends works: bend 3 folds the part into itself.")
}
