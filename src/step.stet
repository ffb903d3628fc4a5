// One step at the brake, which makes one bend.
import ./bend { Angle, Bend }
import ./crossing
import ./flat
import ./hull { Hull }
import ./length { Length }
import ./part { Part }
import ./profile { Piece, Place }
import ./swing
import ./vee { Tool, Vee }

// The punch goes no further than this. A bend past it is closed afterward, in the same step.
pub const max_stroke: Angle = 135

// The span is worked out in floats, which mustn't turn away a flat that's exactly long enough.
const span_rounding = 1e-9

pub table Failure   | phrase: Str {
  cannot_span       | "can't span the die"
  hits_punch        | "hits the punch"
  hits_die          | "hits the die"
  folds_into_itself | "folds the part into itself"
}

// The part at the end of the stroke: the bend's V, and the metal on each side of its curve. The
// tools are shaped to that curve, so it only touches them, and is left out.
type StrokeEnd { vee: Vee, before: List<Hull>, after: List<Hull> }

pub fn needs_closing(turn: Bend) -> Bool { turn.angle > max_stroke }

// Returns the first thing that goes wrong in making bend `index`, if the bends in `unmade` are left
// for later and all the others have been made.
pub fn failure(part: Part, index: Size, unmade: [Size]) -> Failure? {
  // No step that passes leaves the part crossing itself, even if it's closed after the stroke.
  claim if result is none { crossing.find(part, unmade) is none }

  if not spans_die(part, index, unmade) { return :cannot_span }

  end = StrokeEnd.new(part, index, unmade)
  if end.hits(:punch, F64(part.brake.punch_thickness)) { return :hits_punch }
  if end.hits(:die, F64(part.brake.die_opening)) { return :hits_die }
  if starts_in_die(part, index, unmade) { return :hits_die }
  if crossing.find(part, unmade) is not none { return :folds_into_itself }
  if end.closes_through_metal(part.bends[index]) { return :folds_into_itself }
  none
}

// The bend as the punch leaves it, before any closing.
fn as_punched(turn: Bend) -> Bend { Bend { ..turn, angle: min(turn.angle, max_stroke) } }

fn spans_die(part: Part, index: Size, unmade: [Size]) -> Bool {
  half_angle = as_punched(part.bends[index]).radians() / 2.0
  outside_radius = F64(part.bends[index].radius) + F64(part.material.thickness)
  needed =
    (F64(part.brake.die_opening) / 2.0 - outside_radius * half_angle.sin()) / half_angle.cos()

  // The flat metal runs back to section `first`, and on to section `last`.
  var first: Size = index, last: Size = index + 1
  while first > 0 and unmade.has(first - 1) { first -= 1 }
  while unmade.has(last) { last += 1 }

  shorter = min(flat_metal(part, first, index), flat_metal(part, index + 1, last))
  length.to_mm(shorter) >= needed - span_rounding
}

// The straights of the sections from `first` to `last`, and the allowances between them.
fn flat_metal(part: Part, first: Size, last: Size) -> Length {
  var total = flat.straight(part, last)
  for i in first..last {
    total += flat.straight(part, i) + bend.allowance(part.bends[i], part.material)
  }

  total
}

fn StrokeEnd.new(take part: Part, index: Size, unmade: [Size]) -> StrokeEnd {
  // A setback is the same at any angle from 90° up, so this keeps the straights as they are.
  part.set_bend(index, as_punched(part.bends[index]))

  pieces = profile.fold(part, unmade)
  curve = find_piece(pieces, :bend(index))
  next_section = find_piece(pieces, :section(index + 1))
  StrokeEnd {
    vee: Vee.at_end(part.bends[index], pieces[curve]),
    before: pieces[..curve].map(piece => Hull.new(piece)),
    after: pieces[next_section..].map(piece => Hull.new(piece)),
  }
}

fn StrokeEnd.hits(self, tool: Tool, width: F64) -> Bool {
  @before.any(hull => @vee.metal_hits(tool, width, hull))
    or @after.any(hull => @vee.metal_hits(tool, width, hull))
}

// Whether metal is in the die's way as the sheet is laid on it, with the bend still flat.
fn starts_in_die(part: Part, index: Size, unmade: [Size]) -> Bool {
  pieces = profile.fold(part, unmade + [index])
  vee = Vee.at_start(part.bends[index], pieces[find_piece(pieces, :bend(index))])
  opening = F64(part.brake.die_opening)
  pieces.any(piece => vee.metal_hits(:die, opening, Hull.new(piece)))
}

// Closing turns all that's after the curve about its center, until the bend is `finished`. The
// curve itself only grows, so the search for a crossing in the finished part covers it.
fn StrokeEnd.closes_through_metal(self, finished: Bend) -> Bool {
  if not needs_closing(finished) { return false }

  angle = (finished.radians() - as_punched(finished).radians()) * finished.direction.sign()
  swing.is_blocked(@before, @after, @vee.center, angle)
}

// Returns the position of a place's first piece.
fn find_piece(pieces: [Piece], place: Place) -> Size {
  pieces.find_where(piece => piece.place == place) else panic("every section and bend has metal")
}
