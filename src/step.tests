import random { Rng }
import ./handbook
import ./part { OutsideLength }
import ./samples { bent, with_hems }
import ./solids { Solid }

test "each side has to reach the die's edge" {
  // A right angle needs the opening over √2, which is 14.1421356 here.
  expect failure(bent(each([50, 14.142136], [14.142136, 50]), die: 20), 0, []) is none
  expect failure(bent(each([50, 14.142135], [14.142135, 50]), die: 20), 0, []) == :cannot_span
}

test "a flat that's exactly as long as the span is enough" {
  // The span is 20 − 3√3, and the first bend's setback is 9 / √3, which is also 3√3.
  middle: OutsideLength = each(23, 22.999999)
  part = bent([50, middle, 50], [-60, 120], radii: [7.5, 1.5], die: 20)
  expect failure(part, 1, []) == if middle == 23 { none } else { :cannot_span }
}

test "a bend that's still flat helps to span the die, and one that's folded doesn't" {
  channel = bent([100, 10, 100])
  expect failure(channel, 0, unmade: [1]) is none and failure(channel, 1, unmade: [0]) is none
  expect failure(channel, each(0, 1), []) == :cannot_span

  // Past the bend there's a straight of 4, an allowance of 3.39 and a straight of 7.
  expect failure(bent([50, 10, 10], die: 24.59), 0, unmade: [1]) is none
  expect failure(bent([50, 10, 10], die: 24.6), 0, unmade: [1]) == :cannot_span
}

test "a flange may touch the punch, and no more" {
  // Its tip touches at 38.5 − 5√2, which is 31.428932.
  expect failure(bent([100, 40, each(31.4, 31.428933)]), 0, []) is none
  expect failure(bent([100, 40, each(31.4304, 31.5)], each([90, 90], [-90, -90])), 0, [])
    == :hits_punch
}

test "a hem spans the die as a bend of 135° would" {
  expect failure(with_hems([12, 50, 30], [180, 90], die: 12), 0, unmade: [1]) == :cannot_span
  expect failure(with_hems([12, 50, 30], [180, 90], die: 9), 0, unmade: [1]) is none
}

test "a closed hem that reaches into the V hits the tool on its side" {
  expect failure(with_hems([45, 50, 30], [180, 90], die: 12), 1, []) == :hits_punch
  expect failure(with_hems([45, 50, 30], [-180, 90], die: 12), 1, []) == :hits_die
  expect failure(with_hems([30, 50, 30], [each(180, -180), 90], die: 12), 1, []) is none
}

test "at the start, a flange may touch the side of the die, and no more" {
  // Its tip touches at 50 − 3 + 1.69646 − 4.5, where 1.69646 is half of bend 3's allowance.
  tip: OutsideLength = each(44.196, 44.198)
  angles: List<Int> = each([90, 90, -90], [-90, -90, 90])
  expect failure(bent([tip, 80, 50, 20], angles, die: 9), 2, [])
    == if tip == 44.196 { none } else { :hits_die }
}

test "a bend that clears the tools at 135° can still close into the part" {
  expect failure(bent([50, 20, 80, 80], [180, -180, 180]), 2, unmade: [1]) == :folds_into_itself
}

// By how much the shorter side spans the die. It goes by where each bend starts and ends on the
// blank.
fn spare_span(part: Part, index: Size, unmade: [Size]) -> F64 {
  half_widths = part.bends.map(turn => handbook.allowance(turn, part.material) / 2.0)
  middle = handbook.centerline(part, index)
  var nearest = min(middle, handbook.flat_length(part) - middle)
  for i, half_width in half_widths {
    if i == index or unmade.has(i) { continue }
    nearest = min(nearest, (handbook.centerline(part, i) - middle).abs() - half_width)
  }

  half_angle = (min(F64(part.bends[index].angle), 135.0) / 2.0).to_radians()
  to_corner = (F64(part.bends[index].radius) + F64(part.material.thickness)) * half_angle.tan()
  nearest - half_widths[index] + to_corner - F64(part.brake.die_opening) / 2.0 / half_angle.cos()
}

// The part as the punch leaves it.
fn after_stroke(take part: Part, index: Size) -> Part {
  if part.bends[index].angle > 135 {
    part.set_bend(index, Bend { ..part.bends[index], angle: 135 })
  }

  part
}

fn share(metal: [Solid], obstacles: [Solid], diameter: F64) -> Bool {
  metal.any(a => obstacles.any(b => a != b and a.shares(b, diameter)))
}

// Nothing that comes before the failure overlaps by more than NOTES.md allows, and the failure
// itself is no false alarm.
fn check_failure(part: Part, index: Size, unmade: [Size]) {
  found = failure(part, index, unmade)
  if found == :cannot_span {
    expect spare_span(part, index, unmade) < 0.0
    return
  }

  expect spare_span(part, index, unmade) > -1e-8

  stroke = after_stroke(part, index)
  laid = solids.of(part, unmade + [index])
  (metal, finished) = (solids.of(stroke, unmade), solids.of(part, unmade))
  (punch, die) = solids.tools(stroke, metal, index)
  for kind in [Failure.hits_punch, :hits_die, :folds_into_itself] {
    diameter = if found == kind { 1e-6 } else { 0.001 }
    is_hit = match kind {
      :hits_punch => share(metal, punch, diameter)
      :hits_die => share(laid, [solids.die_at_start(part, laid, index)], diameter)
        or share(metal, die, diameter)
      else => share(finished, finished, diameter)
        or share(metal, metal, diameter)
        or solids.pass_through(part, metal, index, diameter)
    }

    expect is_hit == (found == kind)
    if is_hit { return }
  }
}

// Returns two parts that differ in one section, and that section. The step fails for `kind` in the
// first alone.
fn draw_pair(edit rng: Rng, kind: Failure, index: Size, unmade: [Size]) -> (Part, Part, Size) {
  loop {
    part = samples.draw(edit rng, 5)
    if failure(part, index, unmade) != kind { continue }
    section = rng.below(part.sections.size)
    var other = part
    handbook.draw_section(edit rng, edit other, section)
    if failure(other, index, unmade) != kind { return (part, other, section) }
  }
}

test "it agrees with an exact model of the metal and the tools" (seed: u64) {
  var rng = random.new(seed)
  part = samples.draw(edit rng, 6)
  for index in 0..6 {
    check_failure(
      part,
      index,
      List.filled_by(6, i => Size(i)).filter(i => i != index and rng.below(3) == 0),
    )
  }
}

test "it agrees with that model right up to where each failure begins" (seed: u64, kind: Failure) {
  var rng = random.new(seed)
  var bends: List<Size> = [0, 1, 2, 3, 4]
  rng.shuffle(edit bends)
  (index, unmade) = (bends[0], bends.last_items(rng.below(3)))

  (failing, other, section) = draw_pair(edit rng, kind, index, unmade)
  check_boundary(failing, other, section, index, unmade)
}

// Two parts differ in one section, and their step ends differently. This checks both sides of the
// length at which that changes.
fn check_boundary(failing: Part, other: Part, section: Size, index: Size, unmade: [Size]) {
  kind = failure(failing, index, unmade)
  (inside, outside) = samples.narrow_to_boundary(failing, other, section, part => {
    failure(part, index, unmade) == kind
  })

  check_failure(inside, index, unmade)
  check_failure(outside, index, unmade)
}

// Draws a part that doesn't cross itself, though the model says that closing bend `index` does. Its
// step clears the tools, so there's nothing else wrong with it.
fn draw_blocked_closing(edit rng: Rng, bend_count: Size, index: Size) -> Part {
  loop {
    var part = samples.draw(edit rng, bend_count)
    angle: Angle = if rng.below(2) == 0 { 180 } else { Angle(136 + rng.below(44)) }
    part.set_bend(index, Bend { ..part.bends[index], angle })
    if flat.unfold(part) is none { continue }
    if crossing.find(part) is not none { continue }
    if failure(part, index, []) is some(:cannot_span | :hits_punch | :hits_die) { continue }

    metal = solids.of(after_stroke(part, index))
    if share(metal, metal, 0.001) or solids.pass_through(part, metal, index, 0.001) { return part }
  }
}

type ClosingCount = Int where 2 <= it <= 5

// Few drawn steps go wrong in the closing alone, so this looks for them.
test "no bend is closed through other metal, right up to where it would clear it" (
  seed: u64,
  count: ClosingCount,
) {
  var rng = random.new(seed)
  index = rng.below(count)
  blocked = draw_blocked_closing(edit rng, count, index)
  expect failure(blocked, index, []) == :folds_into_itself

  for section in 0..blocked.sections.size {
    var other = copy blocked
    handbook.draw_section(edit rng, edit other, section)
    if failure(other, index, []) is none { check_boundary(blocked, other, section, index, []) }
  }
}
