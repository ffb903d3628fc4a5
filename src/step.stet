// One step at the brake, which makes one bend.
import ./bend { Angle, Bend }
import ./crossing
import ./flat
import ./hull { Hull }
import ./length { Length }
import ./part { Part }
import ./profile { Piece }
import ./swing
import ./vee { Vee }

// The punch goes no further than this. A sharper bend is closed afterward, in the same step.
pub const max_stroke: Angle = 135

// The span is worked out in floats, which mustn't turn away a flat that's exactly long enough.
const span_rounding = 1e-9

pub table Failure   | phrase: Str {
  cannot_span       | "can't span the die"
  hits_punch        | "hits the punch"
  hits_die          | "hits the die"
  folds_into_itself | "folds the part into itself"
}

pub fn needs_closing(turn: Bend) -> Bool { turn.angle > max_stroke }

// Returns the first thing that goes wrong in making bend `index`, if the bends in `unmade` are left
// for later and all the others have been made.
pub fn failure(part: Part, index: Size, unmade: [Size]) -> Failure? {
  // No step that passes leaves the part crossing itself, even if it's closed after the stroke.
  claim if result is none { crossing.find(part, unmade) is none }

  // A setback is the same at any angle from 90° up, so this keeps the straights as they are.
  var stroke = part
  stroke.set_bend(index, Bend {
    ..part.bends[index],
    angle: min(part.bends[index].angle, max_stroke),
  })

  if not spans_die(stroke, index, unmade) { return :cannot_span }

  pieces = profile.fold(stroke, unmade)
  at = find_bend(pieces, index)
  curve = pieces[at]
  vee = Vee.at_end(stroke.bends[index], curve)

  // The tools are shaped to the bend's own curve, so that only touches them.
  hulls = pieces.filter(piece => piece.place != curve.place).map(piece => Hull.new(piece))
  (punch, die) = (F64(part.brake.punch_thickness), F64(part.brake.die_opening))
  if hulls.any(hull => vee.metal_hits(:punch, punch, hull)) { return :hits_punch }
  if hulls.any(hull => vee.metal_hits(:die, die, hull)) { return :hits_die }
  if starts_in_die(part, index, unmade) { return :hits_die }
  if crossing.find(part, unmade) is not none { return :folds_into_itself }
  if not needs_closing(part.bends[index]) { return none }

  // Closing turns all that's after the curve about its center, which is the hulls from `at` on. The
  // curve itself only grows, and the finished part has the whole of it.
  closing = part.bends[index].radians() - stroke.bends[index].radians()
  if swing.is_blocked(hulls[..at], hulls[at..], vee.center, closing * curve.turn.sign()) {
    return :folds_into_itself
  }

  none
}

// Returns the position of the bend's first piece.
fn find_bend(pieces: [Piece], index: Size) -> Size {
  pieces.find_where(piece => piece.place == :bend(index)) else panic("every bend has metal")
}

// Whether metal is in the die's way as the sheet is laid on it, with the bend still flat.
fn starts_in_die(part: Part, index: Size, unmade: [Size]) -> Bool {
  pieces = profile.fold(part, unmade + [index])
  vee = Vee.at_start(part.bends[index], pieces[find_bend(pieces, index)])
  pieces.any(piece => vee.metal_hits(:die, F64(part.brake.die_opening), Hull.new(piece)))
}

fn spans_die(part: Part, index: Size, unmade: [Size]) -> Bool {
  half_angle = part.bends[index].radians() / 2.0
  outside_radius = F64(part.bends[index].radius) + F64(part.material.thickness)
  needed =
    (F64(part.brake.die_opening) / 2.0 - outside_radius * half_angle.sin()) / half_angle.cos()

  // The flat metal runs back to section `first`, and on to section `last`.
  var first: Size = index, last: Size = index + 1
  while first > 0 and unmade.has(first - 1) { first -= 1 }
  while unmade.has(last) { last += 1 }

  shorter = min(flat_metal(part, first, index), flat_metal(part, index + 1, last))
  length.to_mm(shorter) >= needed - span_rounding
}

// The straights of the sections from `first` to `last`, and the allowances between them.
fn flat_metal(part: Part, first: Size, last: Size) -> Length {
  var total = flat.straight(part, last)
  for i in first..last {
    total += flat.straight(part, i) + bend.allowance(part.bends[i], part.material)
  }

  total
}
