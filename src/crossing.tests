import random
import vectors { vec2 }
import ./bend { Angle, Bend, Direction }
import ./flat
import ./handbook
import ./length { Dimension }
import ./part { OutsideLength }
import ./profile { Point }
import ./samples
import ./solids

// Every bend is the same. The sheet is 1.5 thick.
fn coil(sections: List<OutsideLength>, bend: Bend = Bend {}) -> Part {
  Part.new(sections[0], sections[1..].map(outside => (bend, outside)))
}

test "a loop crosses, and a spiral doesn't" {
  expect find(coil([50, 30, 30, 50])) == Crossing { first: :section(0), second: :section(3) }
  expect find(coil([50, 45, 40, 35, 30, 25, 20])) is none
}

test "a tube may close, but the thickness counts" {
  // The last side stops on top of the first. Their center lines are still 0.75 apart.
  expect find(coil([40, 40, 40, 38.5])) is none
  expect find(coil([40, 40, 40, 38.501])) is not none
}

test "a closed hem only touches" {
  expect find(coil([50, 10], Bend { angle: 180, radius: 0, direction: each(:up, :down) })) is none
}

test "a hem that folds back into itself crosses" {
  expect find(coil([50, 20, 10], Bend { angle: 180, radius: 0 })) is not none
}

test "a hem may wrap tightly around another, curve against curve" {
  inner = (Bend { angle: 180, radius: 0 }, OutsideLength(20))
  fits = Part.new(10, [
    inner,
    (Bend { angle: 180, radius: 0.75 }, 21.5),
    (Bend { angle: 180, radius: 1.5 }, 10),
  ])
  expect find(fits) is none

  var tight = fits
  tight.set_section(2, 21.499)
  expect find(tight) is not none
}

test "a ring may close, but not lap itself, at any size" {
  radius: Dimension = each(0, 10, 40_000)
  half = Bend { angle: 180, radius }
  outside = OutsideLength(radius + 1.5)
  across = OutsideLength(outside * 2)
  expect find(coil([outside, across, outside], half)) is none
  expect find(coil([outside, across, across, outside], half)) is not none
  expect find(coil([outside, across, OutsideLength(outside + 0.001)], half)) is not none
}

// A ring of equal bends, with no more straight between them than `extra`.
fn fine_ring(bend: Bend, count: Size, extra: F64) -> Part {
  setback = handbook.setback(bend, 0.01)
  end = OutsideLength(handbook.millimeters(setback))
  side = OutsideLength(handbook.millimeters(2.0 * setback + extra))
  var ring = coil([end] + List.filled(count - 1, side) + [end], bend)
  ring.material = ring.material.with_thickness(0.01)
  ring
}

test "a ring can't lap itself by being made of very short pieces" {
  // Each of these pieces is shorter than the overlap that's put down to rounding.
  bend = Bend { angle: 2, radius: each(0, 0.002) }
  extra = each(0.0, 0.0003)
  expect find(fine_ring(bend, 179, extra)) is none
  expect find(fine_ring(bend, 190, extra)) is not none
}

test "an edge may sit in the hollow of a curve" {
  // The last bend is centered on (9, 9.75), and curls around the reference edge. That edge's
  // lower corner, (0, -0.75), is 13.83 from the center: past the curve's chord, but not its face.
  around: List<(Bend, OutsideLength)> = [(Bend {}, 26), (Bend {}, 46.5)]
  curl = Bend { angle: 180, radius: 14 }
  expect find(Part.new(40, around + [(curl, 16)])) is none

  // A little more of the first section reaches the face.
  longer = Part.new(40.3, around + [(curl, 16)])
  expect find(longer) == Crossing { first: :section(0), second: :bend(2) }
}

test "a part can cross itself on the way to a shape that doesn't" {
  (up, down) = (Bend { angle: 180 }, Bend { angle: 180, direction: :down })
  part = Part.new(50, [(up, 20), (down, 80), (up, 80)])
  expect find(part) is none and find(part, unmade: [0]) is none
  expect find(part, unmade: [1]) == Crossing { first: :section(0), second: :section(3) }
}

type Small = Int where 0 <= it <= 12
type FoldCount = Int where 0 <= it <= 5
type Eighths = Int where 1 <= it <= 8

// A bend and the straight after it, small enough that parts often run into themselves.
data Fold { eighths: Eighths, is_down: Bool, radius: Small, straight: Small }

fn Fold.bend(self) -> Bend {
  direction: Direction = if @is_down { :down } else { :up }
  Bend { angle: Angle(Angle(22.5) * @eighths), direction, radius: Dimension(@radius) }
}

// Each section is given its straight, and room for its bends.
fn part_of(folds: [Fold]) -> Part {
  var part = Part.new(1, folds.map(fold => (fold.bend(), OutsideLength(1))))
  for i in 0..part.sections.size {
    straight = if i == 0 { 10 } else { folds[i - 1].straight }
    taken = Int(flat.taken_by_bends(part, i) / length.exact(1)) + 1
    part.set_section(i, OutsideLength(taken + straight))
  }

  part
}

// A slow model that shares no geometry with the code. It walks down the middle of the metal in
// small steps, and returns each point with how far along it is.
fn walk(part: Part) -> List<(Point, F64)> {
  var trail = List<(Point, F64)>()
  var at: Point = vec2(0.0, 0.0)
  var heading = 0.0
  var along = 0.0
  for i in 0..part.sections.size {
    var stretches: List<(F64, F64)> = [(length.to_mm(flat.straight(part, i)), 0.0)]
    if part.bends.get(i) is some(bend) {
      turn = F64(bend.angle).to_radians()
      stretches.push(
        (turn * (F64(bend.radius) + 0.75), if bend.direction is :up { turn } else { -turn })
      )
    }

    for (distance, turn) in stretches {
      steps = (distance / 0.1).ceil()
      for _ in 0..steps.to_int_clamped() {
        mean = heading + turn / steps / 2.0
        at += vec2(mean.cos(), mean.sin()) * (distance / steps)
        (heading, along) = (heading + turn / steps, along + distance / steps)
        trail.push((at, along))
      }
    }
  }

  trail
}

// How close the middle of the metal comes to a part of itself that's more than a hem's curve away.
// With `margin`, that much of each end is left out.
fn closest_approach(part: Part, margin: F64) -> F64 {
  trail = walk(part)
  total = trail[trail.size - 1].1
  inner = trail.filter(step => margin <= step.1 <= total - margin)
  var closest = F64.infinity()
  for i, (a, a_along) in inner {
    for (b, b_along) in inner[..i] {
      if a_along - b_along > 2.4 { closest = min(closest, (a - b).length()) }
    }
  }

  closest
}

test "it agrees with a walk along the metal" (folds: [Fold; 5], count: FoldCount) {
  part = part_of(folds[..count])

  // The sheet is 1.5 thick, and the walk is good to about a step.
  if find(part) is none {
    expect closest_approach(part, margin: 0.75) > 1.49
  } else {
    expect closest_approach(part, margin: 0.0) < 1.7
  }
}

test "a part crosses or not, whichever way it's mirrored" (folds: List<Fold>) {
  mirrored = folds.map(fold => Fold { ..fold, is_down: not fold.is_down })
  expect (find(part_of(folds)) is none) == (find(part_of(mirrored)) is none)
}

// Returns whether the part crosses itself, once the exact model has agreed.
fn crosses(part: Part, unmade: [Size] = []) -> Bool {
  found = find(part, unmade)
  metal = solids.of(part, unmade)
  for i, later in metal {
    if found is some(pair) and pair.second == later.place {
      // It's no false alarm, and the two places that it names do meet. One of those may be a
      // straight with no length, so the overlap itself can be in its neighbor.
      expect any j in 0..metal.size { metal[..j].any(earlier => earlier.shares(metal[j], 1e-6)) }
      expect metal[..i].any(earlier => earlier.place == pair.first and earlier.shares(later, -1e-6))
      return true
    }

    // Nothing before that overlaps by more than NOTES.md allows.
    expect not metal[..i].any(earlier => earlier.shares(later, 0.001))
  }

  expect found is none
  false
}

// Returns a part that's clear of itself and one that isn't, which differ in that one section.
fn draw_clear_and_crossed(edit rng: random.Rng) -> (Part, Part, Size) {
  loop {
    part = handbook.draw_part(edit rng, 2 + rng.below(5))
    section = rng.below(part.sections.size)
    var other = part
    handbook.draw_section(edit rng, edit other, section)
    match (crosses(part), crosses(other)) {
      (false, true) => return (part, other, section)
      (true, false) => return (other, part, section)
      else => {}
    }
  }
}

test "it agrees with an exact model in any sheet, right up to where a crossing begins" (seed: u64) {
  var rng = random.new(seed)
  (first, second, section) = draw_clear_and_crossed(edit rng)
  (clear, crossed) = samples.narrow_to_boundary(first, second, section, part => find(part) is none)
  expect crosses(crossed) and not crosses(clear)
}

test "it agrees with the exact model while some bends still lie flat" (seed: u64) {
  var rng = random.new(seed)
  part = handbook.draw_part(edit rng, 8)
  _ = crosses(part, List.filled_by(8, i => Size(i)).filter(_ => rng.below(3) == 0))
}
