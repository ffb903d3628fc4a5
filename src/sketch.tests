import ./bend { Bend, Material }
import ./part { OutsideLength, Part }

fn drawn(part: Part, size: (Int, Int)) -> Frame {
  var frame = Frame.new(size)
  draw(edit frame, Plan.new(part), :section(0))
  frame
}

test "a Z is drawn to scale, with its reference edge and its short section labeled" {
  z = Part.new(30, [(Bend { radius: 4 }, 20), (Bend { direction: :down }, 8)])
  expect drawn(z, (30, 9)).text().lines() == [
    "                        !3",
    "                     ⢀⣤⣤⣤⣤",
    "                     ⣿⠁",
    "                     ⣿",
    "                   2 ⣿",
    "                     ⣿",
    "                   ⢀⣰⡟",
    "ref ⠛⠛⠛⠛⠛⠛⠛⠛⠛⠛⠛⠛⠛⠛⠛⠛⠉",
    "           1",
  ]
}

test "any part can be drawn at any size" (
  first: OutsideLength,
  folds: [(Bend, OutsideLength); 3],
  material: Material,
  columns: u8,
  rows: u8,
) {
  var part = Part.new(first, folds)
  part.material = material
  _ = drawn(part, (Int(columns % 48), Int(rows % 16)))
}
