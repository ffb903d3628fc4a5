import random
import ./bend { Bend, Material }
import ./handbook
import ./part { OutsideLength, Part }

fn drawn(part: Part, size: (Int, Int)) -> Frame {
  var frame = Frame.new(size)
  draw(edit frame, Plan.new(part), :section(0))
  frame
}

test "a Z is drawn to scale, with its reference edge and its short section labeled" {
  z = Part.new(30, [(Bend { radius: 4 }, 20), (Bend { direction: :down }, 8)])
  expect drawn(z, (30, 9)).text().lines() == [
    "                        !3",
    "                     ⢀⣤⣤⣤⣤",
    "                     ⣿⠁",
    "                     ⣿",
    "                   2 ⣿",
    "                     ⣿",
    "                   ⢀⣰⡟",
    "ref ⠛⠛⠛⠛⠛⠛⠛⠛⠛⠛⠛⠛⠛⠛⠛⠛⠉",
    "           1",
  ]
}

// The side view's size on a screen of 80 by 24.
const usual_size = (40, 17)

// Its size above the line that says where lengths end.
const size_with_advice = (40, 16)

fn labels(part: Part, size: (Int, Int) = usual_size) -> List<Text> {
  drawn(part, size).text().words().map(word => Text(word))
}

test "a short step between two long sections is flagged" {
  step =
    Part.new(20, [(Bend {}, 8), (Bend { direction: :down }, 400), (Bend { direction: :down }, 50)])
  expect labels(step).has("!2")
}

test "the reference edge is labeled when it's hemmed" {
  hem = Bend { angle: 180, radius: 0 }
  tray = Part.new(12, [(hem, 30), (Bend {}, 400), (Bend {}, 30), (hem, 12)])
  expect labels(tray).has("ref")
}

test "flags that have no room beside their sections stay close to them" {
  down = Bend { direction: :down }
  rib = Part.new(300, [(Bend {}, 8), (down, 8), (down, 8), (Bend {}, 300)])
  expect drawn(rib, (40, 6)).text().lines() == [
    "",
    "                    !3",
    "                !2 ⢀⡀",
    "ref ⠉⠉⠉⠉⠉⠉⠉⠉⠉⠉⠉⠉⠉⠉⠉⠉⠉⠉⠉⠉⠉⠉⠉⠉⠉⠉⠉⠉⠉⠉⠉⠉",
    "           1       !4       5",
  ]
}

type BendCount = Int where 0 <= it <= 30

test "the reference edge and the first ten flagged sections are always labeled" (
  seed: u64,
  count: BendCount,
) {
  var rng = random.new(seed)
  var part = handbook.draw_part(edit rng, count)

  // One long section crowds the others together.
  part.set_section(rng.below(count + 1), OutsideLength(rng.between(1, 2_000)))
  part.shortest_section = part.sections[rng.below(count + 1)]

  plan = Plan.new(part)
  flagged = List.filled_by(count + 1, i => i).filter(i => plan.is_flagged(:section(i)))
  flags = flagged.map(i => "!{i + 1}")
  shown = labels(part, each(usual_size, size_with_advice))
  expect shown.count(word => word == "ref") == 1
  for flag in flags.first_items(10) { expect shown.count(word => word == flag) == 1 }
  for word in shown { expect word.starts_with("!") == flags.has(word) }
}

test "any part can be drawn at any size" (
  first: OutsideLength,
  folds: [(Bend, OutsideLength); 3],
  material: Material,
  columns: u8,
  rows: u8,
) {
  var part = Part.new(first, folds)
  part.material = material
  _ = drawn(part, (Int(columns % 48), Int(rows % 16)))
}
