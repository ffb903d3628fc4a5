// The folded part as it's seen from the side, in millimeters. It starts at the reference edge, at
// the origin, and sets off to the right with its marked face on top.
import vectors { Vec2, vec2 }
import ./bend { Bend, Material }
import ./flat
import ./length { Length }
import ./part { Part }

pub type Point = Vec2<F64>

// Each case holds an index into the part.
pub type Place = section(Size) | bend(Size)

pub Place is Shown {
  fn text(self) -> Text {
    match self {
      :section(i) => "section {i + 1}"
      :bend(i) => "bend {i + 1}"
    }
  }
}

// A straight or curved stretch of metal. `start` and `length` go by the middle of its thickness.
// Angles are in radians, counterclockwise, and `turn` is 0 for a straight.
pub data Piece { place: Place, start: Point, heading: F64, length: F64, turn: F64, thickness: F64 }

pub fn unit_vector(angle: F64) -> Point { vec2(angle.cos(), angle.sin()) }

pub fn Piece.heading_at(self, fraction: F64) -> F64 { @heading + @turn * fraction }

// Returns the point that's `fraction` of the way along, and `offset` to the left of the middle.
pub fn Piece.point_at(self, fraction: F64, offset: F64 = 0.0) -> Point {
  half_turn = @turn * fraction / 2.0
  arc = @length * fraction
  chord = if half_turn == 0.0 { arc } else { arc * half_turn.sin() / half_turn }
  middle = @start + unit_vector(@heading + half_turn) * chord
  middle + unit_vector(@heading_at(fraction)).perpendicular() * offset
}

pub fn Piece.halves(self) -> [Piece; 2] {
  claim carries_on(result[0], result[1])

  first = Piece { ..self, length: @length / 2.0, turn: @turn / 2.0 }
  [first, Piece { ..first, start: first.point_at(1.0), heading: first.heading_at(1.0) }]
}

pub fn Piece.turned(self, pivot: Point, angle: F64) -> Piece {
  Piece {
    ..self,
    start: pivot + (@start - pivot).rotate(unit_vector(angle)),
    heading: @heading + angle,
  }
}

// Returns the pieces in order. None of them turns by more than a right angle. The bends in `unmade`
// lie flat, each as long as its allowance.
pub fn fold(part: Part, unmade: [Size] = []) -> List<Piece> {
  // Every section and every bend has its metal, in order, and there's no other.
  claim result.map(piece => piece.place) == places_before(part, unmade, part.sections.size)
  claim every piece in result { has_its_shape(piece, part, unmade) }

  // The metal is one strip, with no gap or kink between its pieces.
  claim every i in 1..result.size { carries_on(result[i - 1], result[i]) }

  thickness = F64(part.material.thickness)
  var pieces = List<Piece>(), start: Point = vec2(0.0, 0.0), heading = 0.0
  for i in 0..part.sections.size {
    invariant pieces.map(piece => piece.place) == places_before(part, unmade, i)
    invariant every piece in pieces { has_its_shape(piece, part, unmade) }
    invariant every j in 1..pieces.size { carries_on(pieces[j - 1], pieces[j]) }
    invariant if pieces.last() is some(last) {
      identical(start, last.point_at(1.0)) and identical(heading, last.heading_at(1.0))
    }

    // A section that has no room for its bends still has to be drawn, so that it can be flagged.
    portion = length.to_mm(max(flat.straight(part, i), 0))
    straight = Piece { place: :section(i), start, heading, length: portion, turn: 0.0, thickness }
    prove if pieces.last() is some(last) { carries_on(last, straight) }
    pieces.push(straight)
    prove every j in 1..pieces.size { carries_on(pieces[j - 1], pieces[j]) }

    bend = part.bends.get(i) else break

    // Multiplying by a sign is exact.
    prove identical(1.0 * bend.radians(), bend.radians())
      and identical(-1.0 * bend.radians(), -bend.radians())
    var curve = Piece {
      place: :bend(i),
      start: straight.point_at(1.0),
      heading: straight.heading_at(1.0),
      length: bend.radians() * (F64(bend.radius) + thickness / 2.0),
      turn: bend.direction.sign() * bend.radians(),
      thickness,
    }

    is_made = not unmade.has(i)
    if not is_made {
      (curve.length, curve.turn) = (allowance_in_mm(bend, part.material), 0.0)
    }

    prove carries_on(straight, curve) and carries_on(straight, curve.halves()[0])
    if is_made and bend.angle > 90 { pieces.extend(curve.halves()) } else { pieces.push(curve) }
    last = pieces[pieces.size - 1]
    (start, heading) = (last.point_at(1.0), last.heading_at(1.0))
  }

  pieces
}

fn allowance_in_mm(turn: Bend, material: Material) -> F64 {
  length.to_mm(bend.allowance(turn, material))
}

// The first `count` sections, each with the bend after it. A bend that's folded past a right angle
// comes twice.
spec fn places_before(part: Part, unmade: [Size], count: Size) -> [Place] {
  claim every i in 0..count { result.has(:section(i)) }
  claim every i in 0..min(count, part.bends.size) { result.has(:bend(i)) }

  if count == 0 { return [] }
  i = count - 1
  up_to_section = places_before(part, unmade, i) + [Place.section(i)]
  bend = part.bends.get(i) else return up_to_section
  is_halved = bend.angle > 90 and not unmade.has(i)
  up_to_section + if is_halved { [Place.bend(i), Place.bend(i)] } else { [Place.bend(i)] }
}

spec fn has_its_shape(piece: Piece, part: Part, unmade: [Size]) -> Bool {
  thickness = F64(part.material.thickness)
  identical(piece.thickness, thickness) and match piece.place {
    :section(i) => i < part.sections.size and is_straight_of(piece, flat.straight(part, i))
    :bend(i) if unmade.has(i) => i < part.bends.size
      and piece.turn == 0.0
      and identical(piece.length, allowance_in_mm(part.bends[i], part.material))
    :bend(i) => i < part.bends.size and is_curve_of(piece, part.bends[i], thickness)
  }
}

spec fn is_straight_of(piece: Piece, portion: Length) -> Bool {
  piece.turn == 0.0 and identical(piece.length, length.to_mm(max(portion, 0)))
}

spec fn is_curve_of(piece: Piece, bend: Bend, thickness: F64) -> Bool {
  arc = bend.radians() * (F64(bend.radius) + thickness / 2.0)
  turn = if bend.direction is :up { bend.radians() } else { -bend.radians() }
  share = if bend.angle > 90 { (arc / 2.0, turn / 2.0) } else { (arc, turn) }
  identical((piece.length, piece.turn), share)
}

spec fn carries_on(earlier: Piece, later: Piece) -> Bool {
  opaque

  identical(later.start, earlier.point_at(1.0))
    and identical(later.heading, earlier.heading_at(1.0))
}
