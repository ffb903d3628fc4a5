// These measure the folded profile, as someone would measure the finished part.
import random
import ./bend { Angle, Bend, Direction }
import ./handbook

// Returns the width and the height of the box that the metal just fits in.
fn overall_size(part: Part) -> (Text, Text) {
  var points = List<Point>()
  for piece in fold(part) {
    for step in 0..=900 {
      for side in [-0.5, 0.5] {
        points.push(piece.point_at(F64(step) / 900.0, side * piece.thickness))
      }
    }
  }

  (extent(points.map(point => point.x)), extent(points.map(point => point.y)))
}

fn extent(values: List<F64>) -> Text {
  sorted = values.sorted_by(value => value)
  (sorted[sorted.size - 1] - sorted[0]).to_fixed(3)
}

test "a channel and a Z measure what was entered" {
  channel = Part.new(20, [(Bend { radius: 4 }, 60), (Bend { radius: 2 }, 15)])
  expect overall_size(channel) == ("20.000", "60.000")

  // The two flanges share the thickness of the web.
  z = Part.new(20, [(Bend {}, 60), (Bend { direction: :down }, 15)])
  expect overall_size(z) == ("33.500", "60.000")
}

test "past a right angle, a length reaches the far side of the curve" {
  part = Part.new(50, [(Bend { angle: each(91, 135, 180), radius: 3 }, 20)])
  expect overall_size(part).0 == "50.000"
}

test "up to a right angle, the lengths reach the corner of the outside faces" (
  angle: Angle,
  direction: Direction,
) {
  bend = Bend { angle: min(angle, 90), direction, radius: 5 }
  last = fold(Part.new(50, [(bend, 30)]))[2]
  up = if direction is :up { 1.0 } else { -1.0 }
  corner = vec2(50.0, -0.75 * up)
  expected = corner + unit_vector(bend.radians() * up) * 30.0
  expect (last.point_at(1.0, -0.75 * up) - expected).length() < 1e-9
}

test "with no bend made, the profile is the blank" (seed: u64) {
  var rng = random.new(seed)
  part = handbook.draw_part(edit rng, 3)
  end = fold(part, unmade: [0, 1, 2])[6].point_at(1.0)
  expect (end - vec2(handbook.flat_length(part), 0.0)).length() < 1e-9
}
