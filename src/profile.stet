// The folded part as it's seen from the side, in millimeters. It starts at the reference edge, at
// the origin, and sets off to the right with its marked face on top.
import vectors { Vec2, vec2 }
import ./flat
import ./length
import ./part { Part }

pub type Point = Vec2<F64>

// Each case holds an index into the part.
pub type Place = section(Size) | bend(Size)

pub Place is Shown {
  fn text(self) -> Text {
    match self {
      :section(i) => "section {i + 1}"
      :bend(i) => "bend {i + 1}"
    }
  }
}

// A straight or curved stretch of metal. `start` and `length` go by the middle of its thickness.
// Angles are in radians, counterclockwise, and `turn` is 0 for a straight.
pub data Piece { place: Place, start: Point, heading: F64, length: F64, turn: F64, thickness: F64 }

pub fn unit_vector(angle: F64) -> Point { vec2(angle.cos(), angle.sin()) }

pub fn Piece.heading_at(self, fraction: F64) -> F64 { @heading + @turn * fraction }

// Returns the point that's `fraction` of the way along, and `offset` to the left of the middle.
pub fn Piece.point_at(self, fraction: F64, offset: F64 = 0.0) -> Point {
  half_turn = @turn * fraction / 2.0
  arc = @length * fraction
  chord = if half_turn == 0.0 { arc } else { arc * half_turn.sin() / half_turn }
  middle = @start + unit_vector(@heading + half_turn) * chord
  middle + unit_vector(@heading_at(fraction)).perpendicular() * offset
}

pub fn Piece.halves(self) -> [Piece; 2] {
  first = Piece { ..self, length: @length / 2.0, turn: @turn / 2.0 }
  [first, Piece { ..first, start: @point_at(0.5), heading: @heading_at(0.5) }]
}

// Returns the pieces in order. None of them turns by more than a right angle.
pub fn fold(part: Part) -> List<Piece> {
  thickness = F64(part.material.thickness)
  var pieces = List<Piece>(), start: Point = vec2(0.0, 0.0), heading = 0.0
  for i in 0..part.sections.size {
    // A section that has no room for its bends still has to be drawn, so that it can be flagged.
    portion = length.to_mm(max(flat.straight(part, i), 0))
    straight = Piece { place: :section(i), start, heading, length: portion, turn: 0.0, thickness }
    pieces.push(straight)

    bend = part.bends.get(i) else break
    curve = Piece {
      place: :bend(i),
      start: straight.point_at(1.0),
      heading,
      length: bend.radians() * (F64(bend.radius) + thickness / 2.0),
      turn: if bend.direction is :up { bend.radians() } else { -bend.radians() },
      thickness,
    }

    if bend.angle > 90 { pieces.extend(curve.halves()) } else { pieces.push(curve) }
    (start, heading) = (curve.point_at(1.0), curve.heading_at(1.0))
  }

  pieces
}
