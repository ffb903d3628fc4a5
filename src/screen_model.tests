// Presses random keys, and compares each screen with what its part should show.
import random
import ./app { App }
import ./bend
import ./crossing
import ./handbook { is_rounding_of }
import ./marking_list { listed_steps }
import ./order
import ./part { Part }
import ./plan { Plan }
import ./profile
import ./samples
import ./screens {
  Driver, backspace, down, escape, left, page_down, panel_lines, says_where_lengths_end, table_rows,
  up,
}

fn has_room(part: Part, section: Size) -> Bool { handbook.straight(part, section) > -1e-10 }

fn is_too_short(part: Part, section: Size) -> Bool {
  not has_room(part, section)
    or (part.bends.size > 0 and part.sections[section] < part.shortest_section)
}

// Checks the verdict, the reason, the advice and each row in view, without asking a Plan. The order
// has to be the marking list's too.
fn check_table_screen(screen: Str, app: App) {
  part = app.plan.part
  can_fold = every i in 0..part.sections.size { has_room(part, i) }
  first_crossing = if can_fold { crossing.find(part) } else { none }
  crossed = if first_crossing is some(pair) {
    [pair.first, pair.second]
  } else {
    List<profile.Place>()
  }

  first_short = List.filled_by(part.sections.size, i => is_too_short(part, i)).find(true)

  (die, thickness) = (part.brake.die_opening, part.material.thickness)
  misfits = part.bends.map(turn => 0 < die < max(thickness * 6, (turn.radius + thickness) * 2))
  is_sound = first_crossing is none and first_short is none
  ordering: order.Outcome? = if is_sound and not misfits.has(true) and die > 0 {
    order.find(part)
  } else {
    none
  }

  is_ready = is_sound and (die == 0 or ordering is some(:found(_)))
  expect screen.contains("READY TO CUT") == is_ready and screen.contains("DO NOT CUT") != is_ready
  total = screen.cut_text("Flat length ").1?.words().first()
  expect (total is not none) == can_fold
  if total is some(shown) {
    expect is_rounding_of(shown, handbook.flat_length(part), part.unit)
  }

  if app.warning.is_empty() {
    expect screen.contains("The profile crosses itself") == (first_crossing is not none)
    if first_crossing is none and first_short is some(i) {
      expect screen.contains("\nSection {i + 1} ")
    }

    expect screen.contains("The die is too narrow.") == (is_sound and misfits.has(true))
    expect screen.contains("There are too many bends") == (ordering == :too_many_bends)
    expect screen.contains("No order of bends works") == (ordering is some(:stuck(_, _)))
  }

  expect screen.contains("brake not checked") == (die == 0)
  shown_order = screen.cut_text("Order: ").1?.cut('\n').0
  if ordering is some(:found(bends)) and not bends.is_empty() {
    expect shown_order == bends.map(i => "{i + 1}").join(", ")
  } else {
    expect shown_order is none
  }

  listed_order = listed_steps(app.plan).map(line => Text(line.words().list()[3].trim_suffix(",")))
  expect listed_order.join(", ") == (shown_order else "")

  expect says_where_lengths_end(screen) == part.bends.any(turn => turn.angle > 90)

  rows = table_rows(screen)
  top = (rows[0][0].trim_prefix("!").to_int() else panic("a row starts with its number")) - 1
  expect top <= app.row < top + rows.size and rows.size >= min(part.sections.size, 15)
  for offset, row in rows {
    i = top + offset
    is_flagged = is_too_short(part, i)
      or crossed.has(:section(i))
      or crossed.has(:bend(i))
      or misfits.get(i) == true
      or (ordering is some(:stuck(named, _)) and named == i)
    expect row[0] == if is_flagged { "!{i + 1}" } else { "{i + 1}" }
    expect row[1] == part.unit.show_entered(part.sections[i])
    expect row.size == if i < part.bends.size { 6 } else { 2 }

    next = part.bends.get(i) else continue
    expect row[2] == bend.angle_text(next.angle) and row[3] == next.direction.name
    expect row[4] == part.unit.show_entered(next.radius)
    expect if can_fold {
      is_rounding_of(row[5], handbook.centerline(part, i), part.unit)
    } else {
      row[5] == "-"
    }
  }
}

// Checks the screen at the start, and after each key.
fn press_any_keys(take part: Part, choices: [u8]) {
  typing: List<Str> = ["5", "90", "180", ".", "0", "\r", "\t", up, down, left, escape, backspace]
  keys = typing + [page_down, "a", "a", "x", "f", "u", "t", "k", "s", "d", "p", "c", "m", "i"]
  var driver = Driver.new(part)
  check_table_screen(driver.render().text(), driver.app)
  for choice in choices.first_items(40) {
    was_reading = driver.app.mode is :reading_list
    driver.press(keys[choice % keys.size])
    screen = driver.render().text()
    app = driver.app
    fresh = Plan.new(app.plan.part)
    if app.mode is :browsing | :typing(_) { check_table_screen(screen, app) }
    if app.mode is :reading_list {
      (list, in_view) = (marking_list.text(fresh), panel_lines(screen).join("\n"))
      expect if was_reading {
        list.contains(in_view.trim())
      } else {
        list.starts_with(in_view.trim())
      }
    }

    expect screen.contains("READY TO CUT") == fresh.is_ready()
    if fresh.blank is some(cut) { expect screen.contains(fresh.part.unit.show(cut.length)) }
  }
}

test "whatever keys are pressed, the screen is for the part as it is now" (choices: List<u8>) {
  press_any_keys(Part.bracket(), choices)
}

type BendCount = Int where 0 <= it <= 24

test "the flags and marks are right in every row of any part" (seed: u64, count: BendCount) {
  var rng = random.new(seed)
  press_any_keys(handbook.draw_part(edit rng, count), rng.bytes(12))
}

type BrakeCount = Int where 0 <= it <= 11

test "the flags and marks are right with a die too" (seed: u64, count: BrakeCount) {
  var rng = random.new(seed)
  press_any_keys(samples.draw(edit rng, count), rng.bytes(6))
}
