// The calibration dialog, from its keys to the table's new K-factor.
import random
import ./handbook
import ./screens {
  backspace, down, escape, part_after, run_keys, says_where_lengths_end, screen_after, shows, up,
}

// The bracket's own bend, made in a strip that was 77.2 long.
const calibrating = "c77.2\r50\r30\r"

test "a test bend calibrates the table" {
  expect shows(screen_after(calibrating), "K-factor 0.358 (calibrated)")
  expect part_after(calibrating) == Part.bracket()

  screen = screen_after("{calibrating}\r\r")
  expect shows(screen, "K-factor 0.358 (calibrated)") and shows(screen, "Flat length 77.20 mm")
  expect not shows(screen, "test bend")
  expect part_after("{calibrating}\r\ru") == Part.bracket()
}

test "a test bend can have its own angle and radius" {
  expect shows(screen_after("c78.7\r50\r30\r60\r2"), "K-factor 0.412 (calibrated)")
}

const hem = Bend { angle: 180, radius: 0 }

fn suggests(part: Part, radius: Str) -> Bool {
  screen = screen_after("c", part)
  shows(screen, "Angle, in degrees from flat 90° │") and shows(screen, "Inside radius {radius} │")
}

test "the dialog suggests a square bend, and passes over a hem for its radius" {
  hemmed = Part.new(12, [(hem, 50), (Bend { radius: 2 }, 30)])
  expect suggests(hemmed, "2")

  screen = screen_after("{calibrating}\r\r", hemmed)
  expect shows(screen, "k K-factor 0.449 (calibrated)") and shows(screen, "Flat length 88.32 mm")
}

test "the dialog suggests the thickness if there's only a hem, or no bend" {
  hemmed = Part.new(12, [(hem, 50)])
  expect suggests(hemmed, "1.5") and suggests(part_after("xt3\r"), "3")
  expect shows(screen_after("{calibrating}\r\r", hemmed), "k K-factor 0.358 (calibrated)")
}

test "the suggested radius is from the first bend of at most 170°" {
  (angle, radius) = each(("10", "4"), ("170", "4"), ("170.001", "1.5"))
  expect suggests(part_after("t3\ra{up}\t{angle}\t4\r"), radius)
}

test "a hem can still be typed as the test bend" {
  screen = screen_after("c61\r12\r50\r180\r0\r", Part.new(12, [(hem, 50)]))
  expect shows(screen, "k K-factor 0.424 (calibrated)") and shows(screen, "Flat length 61.00 mm")
}

test "a test bend's radius is in the part's unit too" {
  in_inches = part_after("ic3.85\r2\r2\r90\r1/8\r").material
  expect in_inches.is_calibrated
  expect in_inches == part_after("c97.79\r50.8\r50.8\r90\r3.175\r").material
}

test "any test bend of at least 45° is given the length that was cut" (seed: u64) {
  var rng = random.new(seed)
  var strip = handbook.draw_part(edit rng, 1)
  strip.material = strip.material.with_k_factor(0.5)
  cut = handbook.millimeters(handbook.flat_length(strip))
  (turn, legs) = (strip.bends[0], strip.sections)

  // Its angle and radius are typed over the bracket's, or left out where its own part suggests
  // them.
  is_typed = each(true, false)
  var before = if is_typed { Part.bracket() } else { copy strip }
  before.material = strip.material.with_k_factor(0.1)
  angle = if is_typed or turn.angle != 90 { "{turn.angle}" } else { "" }
  radius = if is_typed or turn.angle > 170 { "{turn.radius}" } else { "" }
  var after = part_after("c{cut}\r{legs[0]}\r{legs[1]}\r{angle}\r{radius}\r", before)

  expect after.material.is_calibrated == (turn.angle >= 45)
  if turn.angle < 45 {
    expect after == before
    return
  }

  strip.material = after.material
  expect (handbook.flat_length(strip) - F64(cut)).abs() < 1e-8
  after.material = before.material
  expect after == before
}

test "a test bend that's canceled or refused changes nothing" {
  app = run_keys("{calibrating}{escape}").app
  expect app.plan.part == Part.bracket() and app.mode is :browsing

  keys = "c90\t50{down}30\r\r\r"
  expect part_after(keys) == Part.bracket() and shows(screen_after(keys), "K-factor above 1")
  expect shows(screen_after("c77\rabc\r30"), "First leg, outside: Type a length")
  expect shows(screen_after("c\r\r\r\r\r"), "Fill in the three lengths")
}

test "a test bend of under 45° changes neither the K-factor nor its label" {
  (earlier, label) = each(("", "0.440 (assumed)"), ("c77.2\r50\r30\r\r\r", "0.358 (calibrated)"))
  (blank, angle) = each(("79.9", "10"), ("70", "10"), ("79.2", "44.999"))
  keys = "{earlier}c{blank}\r50\r30\r{angle}\r\r"
  expect part_after(keys) == part_after(earlier)

  screen = screen_after(keys)
  expect shows(screen, "A test bend has to be at least 45°.") and not shows(screen, "below 0")
  expect shows(screen, "k K-factor {label}")
}

test "a test bend of exactly 45° is accepted, and the part's own bends may be slighter" {
  screen = screen_after("\t10\rc79.2\r50\r30\r45\r\r")
  expect shows(screen, "k K-factor 0.431 (calibrated)") and shows(screen, "READY TO CUT")
}

fn says_where_legs_end(screen: Str) -> Bool {
  shows(screen, "The legs end at the far side of the curve,")
    and shows(screen, "not at the corner where the outside faces would meet.")
}

test "the dialog says where the legs end only while its own angle is over 90°" {
  screen = screen_after("c79\r50\r30\r135")
  expect says_where_legs_end(screen) and shows(screen, "K-factor 0.415 (calibrated)")
  expect shows(screen_after("\t135\rc79\r50\r30\r135\r\r"), "Flat length 79.00 mm")

  // The lengths may still be blank, or wrong.
  expect says_where_legs_end(screen_after("c{each("", "abc")}\r\r\r{each("90.001", "180")}"))
}

test "the dialog says nothing of the legs for a square or invalid angle, whatever the part's is" {
  expect not screen_after("\t135\rc\r\r\r{each("", "90", "135{backspace}", "200")}")
    .contains("legs end")
}

test "the dialog at its tallest hides nothing under the table" {
  part = Part.new(50, [(Bend { angle: 135 }, 8)])
  screen = screen_after("c1/3\r50\r30\r135", part, save_error: "the disk is full")

  expect says_where_legs_end(screen)
    and shows(screen, "5 places.")
    and shows(screen, "Esc cancels.")
  expect says_where_lengths_end(screen) and shows(screen, "DO NOT CUT Flat length 57.09 mm")
  expect shows(screen, "Section 2 is too short for the tooling, which needs 10.00 mm.")
  expect shows(screen, "Not saved: the disk is full")
}

test "another thickness or a typed K-factor is no longer calibrated" {
  expect shows(screen_after("{calibrating}\r\rt2\r"), "K-factor 0.358 (assumed)")
  expect shows(screen_after("{calibrating}\r\rk.4\r"), "K-factor 0.400 (assumed)")
  expect shows(screen_after("{calibrating}\r\rt1.5\r"), "K-factor 0.358 (calibrated)")
}
