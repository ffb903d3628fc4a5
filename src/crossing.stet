// Finds where a folded profile would pass through itself, as it lies or as part of it turns.
//
// Each piece is wrapped in a convex hull, and two hulls are apart if their shadows on some axis
// are. A curve's hull is larger than the curve, so where hulls overlap the curve is halved until
// they come apart or the difference is too small to matter. A doubt can then only cause a false
// alarm, and never a miss. Pieces that join end to end only touch, so they need no special case.
import ./part { Part }
import ./profile { Piece, Place, Point, unit_vector }

// Metal may overlap by this many millimeters, so that rounding can't turn a touch into a crossing.
pub const max_overlap = 0.0005

// Two hulls this close to their curves can't add up to `max_overlap` between them.
const max_slack = max_overlap / 4.0

pub data Crossing { first: Place, second: Place }

// `axes` has the normal of each side, and `slack` is how far the hull strays from the metal.
pub type Hull {
  pub readonly piece: Piece,
  pub readonly corners: [Point; 5],
  axes: [Point; 5],
  slack: F64,
}

// A curve's hull has its two ends, the chord of its inside, and the two tangents of its outside.
pub fn Hull.new(piece: Piece) -> Hull {
  if piece.turn == 0.0 { return Hull.of_straight(piece) }

  half = piece.thickness / 2.0
  sweep = piece.turn.abs()
  slack = (piece.length / sweep + half) * (1.0 / (sweep / 2.0).cos() - 1.0)
  corners = [
    piece.point_at(0.0, half),
    piece.point_at(0.0, -half),
    piece.point_at(1.0, half),
    piece.point_at(1.0, -half),
    piece.point_at(0.5, -piece.turn.sign() * (half + slack)),
  ]
  (start, end) = (unit_vector(piece.heading), unit_vector(piece.heading_at(1.0)))
  chord = unit_vector(piece.heading_at(0.5))
  axes = [start, end, start.perpendicular(), end.perpendicular(), chord.perpendicular()]
  Hull { piece, corners, axes, slack }
}

// Most pieces are straight, and need only one sine and cosine, which is where a search's time goes.
fn Hull.of_straight(piece: Piece) -> Hull {
  along = unit_vector(piece.heading)
  across = along.perpendicular()
  (start, end) = (piece.start, piece.start + along * piece.length)
  to_face = across * (piece.thickness / 2.0)
  Hull {
    piece,
    corners: [start + to_face, start - to_face, end + to_face, end - to_face, start.mix(end, 0.5)],
    axes: [along, along, across, across, across],
    slack: 0.0,
  }
}

// Whether it's close enough to its metal to stand for it.
pub fn Hull.is_tight(self) -> Bool { @slack <= max_slack }

fn Hull.shadow(self, axis: Point) -> (F64, F64) {
  var low = F64.infinity(), high = -F64.infinity()
  for corner in @corners {
    (low, high) = (min(low, corner.dot(axis)), max(high, corner.dot(axis)))
  }

  (low, high)
}

// Two pieces can't overlap by more than they're long, so very short ones are allowed less than
// `max_overlap`, or a run of them could lie right inside another. Any such run has bends in it, so
// this leaves out two straights, which may have no length at all.
fn allowed_overlap(a: Piece, b: Piece) -> F64 {
  if a.length + b.length >= 8.0 * max_overlap { return max_overlap }
  if a.turn == 0.0 and b.turn == 0.0 { return max_overlap }

  // This still covers their slack, since no curve's middle has a radius under 0.005 mm.
  (a.length + b.length) / 8.0
}

fn are_apart_along(a: Hull, b: Hull, axis: Point, allowed: F64) -> Bool {
  (a_low, a_high) = a.shadow(axis)
  (b_low, b_high) = b.shadow(axis)
  min(a_high - b_low, b_high - a_low) <= allowed
}

fn are_apart(a: Hull, b: Hull) -> Bool {
  allowed = allowed_overlap(a.piece, b.piece)
  a.axes.any(axis => are_apart_along(a, b, axis, allowed))
    or b.axes.any(axis => are_apart_along(a, b, axis, allowed))
}

fn overlap(a: Hull, b: Hull) -> Bool {
  if are_apart(a, b) { return false }
  if a.is_tight() and b.is_tight() { return true }

  (looser, tighter) = if a.slack > b.slack { (a, b) } else { (b, a) }
  [first, second] = looser.piece.halves()
  overlap(Hull.new(first), tighter) or overlap(Hull.new(second), tighter)
}

// Returns the first piece that runs into an earlier one, and that earlier one. The bends in
// `unmade` lie flat.
pub fn find(part: Part, unmade: [Size] = []) -> Crossing? {
  spec pieces = profile.fold(part, unmade)

  // All of the metal is searched, and no pair of its pieces is left out.
  claim (result is none) == every later in 0..pieces.size {
    every earlier in 0..later {
      not overlap(Hull.new(pieces[earlier]), Hull.new(pieces[later]))
    }
  }

  // The places that it names are those of two pieces that overlap.
  claim if result is some(pair) {
    any later in 0..pieces.size {
      any earlier in 0..later {
        overlap(Hull.new(pieces[earlier]), Hull.new(pieces[later]))
          and pair == Crossing { first: pieces[earlier].place, second: pieces[later].place }
      }
    }
  }

  hulls = profile.fold(part, unmade).map(piece => Hull.new(piece))
  for later in 0..hulls.size {
    for earlier in 0..later {
      if overlap(hulls[earlier], hulls[later]) {
        prove overlap(Hull.new(pieces[earlier]), Hull.new(pieces[later]))
        prove hulls[earlier].piece.place == pieces[earlier].place
          and hulls[later].piece.place == pieces[later].place
        return Crossing { first: hulls[earlier].piece.place, second: hulls[later].piece.place }
      }
    }
  }

  none
}

// A turn about `pivot`, of up to `leeway` radians each way. `limit` is that angle's direction.
type Swing { pivot: Point, leeway: F64, limit: Point }

fn Swing.new(pivot: Point, leeway: F64) -> Swing {
  Swing { pivot, leeway, limit: unit_vector(leeway) }
}

// The farthest that a point gets along an axis.
fn Swing.farthest(self, point: Point, axis: Point) -> F64 {
  arm = point - @pivot
  (along, across) = (arm.dot(axis), arm.cross(axis).abs())
  passes_axis = across * @limit.x <= along * @limit.y
  @pivot.dot(axis) + if passes_axis { arm.length() } else { along * @limit.x + across * @limit.y }
}

// Whether one of `still`'s sides keeps `turning` out for the whole swing.
fn Swing.stays_out(self, still: Hull, turning: Hull) -> Bool {
  allowed = allowed_overlap(still.piece, turning.piece)
  still.axes.any(axis => {
    (low, high) = still.shadow(axis)
    turning.corners.all(corner => @farthest(corner, axis) <= low + allowed)
      or turning.corners.all(corner => -@farthest(corner, -axis) >= high - allowed)
  })
}

// Whether two pieces overlap anywhere in the swing. It doesn't matter which of them turns. A swing
// is halved as a curve is, until it's clear or is too small to matter.
fn Swing.has_overlap(self, a: Hull, b: Hull) -> Bool {
  if @stays_out(a, b) or @stays_out(b, a) { return false }

  if are_apart(a, b) {
    if b.corners.all(corner => (corner - @pivot).length() * @leeway <= max_slack) { return false }
    half = Swing.new(@pivot, @leeway / 2.0)
    return [-half.leeway, half.leeway].any(angle => {
      half.has_overlap(a, Hull.new(b.piece.turned(@pivot, angle)))
    })
  }

  if a.is_tight() and b.is_tight() { return true }
  (looser, tighter) = if a.slack > b.slack { (a, b) } else { (b, a) }
  looser.piece.halves().any(half => @has_overlap(Hull.new(half), tighter))
}

// Whether any of `moving` runs into any of `fixed` as it turns about `pivot`, from where it lies.
// The angle is in radians, counterclockwise.
pub fn collides(fixed: [Hull], moving: [Hull], pivot: Point, angle: F64) -> Bool {
  swing = Swing.new(pivot, angle.abs() / 2.0)
  moving.any(hull => {
    halfway = Hull.new(hull.piece.turned(pivot, angle / 2.0))
    fixed.any(other => swing.has_overlap(other, halfway))
  })
}
