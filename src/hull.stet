// Tells whether two pieces of metal overlap.
//
// Each piece is wrapped in a convex hull, and two hulls are apart if their shadows on some axis
// are. A curve's hull is larger than the curve, so where hulls overlap the curve is halved until
// they come apart or the difference is too small to matter. A doubt can then only cause a false
// alarm, and never a miss. Pieces that join end to end only touch, so they need no special case.
import ./profile { Piece, Point, unit_vector }

// Metal may overlap by this many millimeters, so that rounding can't turn a touch into a crossing.
pub const max_overlap = 0.0005

// Two hulls this close to their curves can't add up to `max_overlap` between them.
pub const max_slack = max_overlap / 4.0

// `axes` has the normal of each side, and `slack` is how far the hull strays from the metal.
pub type Hull {
  pub readonly piece: Piece,
  pub readonly corners: [Point; 5],
  pub readonly axes: [Point; 5],
  slack: F64,
}

// A curve's hull has its two ends, the chord of its inside, and the two tangents of its outside.
pub fn Hull.new(piece: Piece) -> Hull {
  if piece.turn == 0.0 { return Hull.of_straight(piece) }

  half = piece.thickness / 2.0
  sweep = piece.turn.abs()
  slack = (piece.length / sweep + half) * (1.0 / (sweep / 2.0).cos() - 1.0)
  corners = [
    piece.point_at(0.0, half),
    piece.point_at(0.0, -half),
    piece.point_at(1.0, half),
    piece.point_at(1.0, -half),
    piece.point_at(0.5, -piece.turn.sign() * (half + slack)),
  ]
  (start, end) = (unit_vector(piece.heading), unit_vector(piece.heading_at(1.0)))
  chord = unit_vector(piece.heading_at(0.5))
  axes = [start, end, start.perpendicular(), end.perpendicular(), chord.perpendicular()]
  Hull { piece, corners, axes, slack }
}

// Most pieces are straight, and need only one sine and cosine, which is where a search's time goes.
//
// A rectangle needs only four corners and two axes, but every hull has a curve's five of each, so
// that none needs a list. The spare places hold the midpoint and the same axes again, which change
// no answer.
fn Hull.of_straight(piece: Piece) -> Hull {
  along = unit_vector(piece.heading)
  across = along.perpendicular()
  (start, end) = (piece.start, piece.start + along * piece.length)
  to_face = across * (piece.thickness / 2.0)
  Hull {
    piece,
    corners: [start + to_face, start - to_face, end + to_face, end - to_face, start.mix(end, 0.5)],
    axes: [along, along, across, across, across],
    slack: 0.0,
  }
}

// Whether it's close enough to its metal to stand for it.
pub fn Hull.is_tight(self) -> Bool { @slack <= max_slack }

pub fn Hull.shadow(self, axis: Point) -> (F64, F64) {
  var low = F64.infinity(), high = -F64.infinity()
  for corner in @corners {
    (low, high) = (min(low, corner.dot(axis)), max(high, corner.dot(axis)))
  }

  (low, high)
}

// Two pieces can't overlap by more than they're long, so very short ones are allowed less than
// `max_overlap`, or a run of them could lie right inside another. Any such run has bends in it, so
// this leaves out two straights, which may have no length at all.
pub fn allowed_overlap(a: Piece, b: Piece) -> F64 {
  if a.length + b.length >= 8.0 * max_overlap { return max_overlap }
  if a.turn == 0.0 and b.turn == 0.0 { return max_overlap }

  // This still covers their slack, since no curve's middle has a radius under 0.005 mm.
  (a.length + b.length) / 8.0
}

fn are_apart_along(a: Hull, b: Hull, axis: Point, allowed: F64) -> Bool {
  (a_low, a_high) = a.shadow(axis)
  (b_low, b_high) = b.shadow(axis)
  min(a_high - b_low, b_high - a_low) <= allowed
}

pub fn are_apart(a: Hull, b: Hull) -> Bool {
  allowed = allowed_overlap(a.piece, b.piece)
  a.axes.any(axis => are_apart_along(a, b, axis, allowed))
    or b.axes.any(axis => are_apart_along(a, b, axis, allowed))
}

// Whether the metal in two hulls overlaps.
pub fn overlap(a: Hull, b: Hull) -> Bool { not are_apart(a, b) and confirm_overlap(a, b, overlap) }

// Looks closer at two hulls that aren't apart. If both are tight, their metal overlaps too.
// Otherwise `overlaps` is asked about each half of the looser one.
pub fn confirm_overlap(a: Hull, b: Hull, overlaps: fn(Hull, Hull) -> Bool) -> Bool {
  if a.is_tight() and b.is_tight() { return true }

  (looser, tighter) = if a.slack > b.slack { (a, b) } else { (b, a) }
  looser.piece.halves().any(half => overlaps(Hull.new(half), tighter))
}
