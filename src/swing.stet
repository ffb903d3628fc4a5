// Tells whether metal runs into other metal as it turns, as it does while a bend is closed.
import ./hull { Hull, allowed_overlap, are_apart, confirm_overlap, max_slack }
import ./profile { Point, unit_vector }

// A turn about `pivot`, of up to `leeway` radians each way. `limit` is that angle's direction.
type Swing { pivot: Point, leeway: F64, limit: Point }

fn Swing.new(pivot: Point, leeway: F64) -> Swing {
  Swing { pivot, leeway, limit: unit_vector(leeway) }
}

// The farthest that a point gets along an axis.
fn Swing.farthest(self, point: Point, axis: Point) -> F64 {
  arm = point - @pivot
  (along, across) = (arm.dot(axis), arm.cross(axis).abs())
  passes_axis = across * @limit.x <= along * @limit.y
  @pivot.dot(axis) + if passes_axis { arm.length() } else { along * @limit.x + across * @limit.y }
}

// Whether one of `still`'s sides keeps `turning` out for the whole swing.
fn Swing.stays_out(self, still: Hull, turning: Hull) -> Bool {
  allowed = allowed_overlap(still.piece, turning.piece)
  still.axes.any(axis => {
    (low, high) = still.shadow(axis)
    turning.corners.all(corner => @farthest(corner, axis) <= low + allowed)
      or turning.corners.all(corner => -@farthest(corner, -axis) >= high - allowed)
  })
}

// Whether two pieces overlap anywhere in the swing. It doesn't matter which of them turns. A swing
// is halved as a curve is, until it's clear or is too small to matter.
fn Swing.has_overlap(self, a: Hull, b: Hull) -> Bool {
  if @stays_out(a, b) or @stays_out(b, a) { return false }

  if are_apart(a, b) {
    if b.corners.all(corner => (corner - @pivot).length() * @leeway <= max_slack) { return false }
    half = Swing.new(@pivot, @leeway / 2.0)
    return [-half.leeway, half.leeway].any(angle => {
      half.has_overlap(a, Hull.new(b.piece.turned(@pivot, angle)))
    })
  }

  confirm_overlap(a, b, (half, other) => @has_overlap(half, other))
}

// Whether any of `moving` runs into any of `fixed` as it turns about `pivot`, from where it lies.
// The angle is in radians, counterclockwise.
pub fn is_blocked(fixed: [Hull], moving: [Hull], pivot: Point, angle: F64) -> Bool {
  swing = Swing.new(pivot, angle.abs() / 2.0)
  moving.any(hull => {
    halfway = Hull.new(hull.piece.turned(pivot, angle / 2.0))
    fixed.any(other => swing.has_overlap(other, halfway))
  })
}
