// The V that a bend makes between the punch and the die, and whether other metal hits those tools.
import vectors { vec2 }
import ./bend { Bend }
import ./hull { Hull, max_overlap }
import ./profile { Piece, Point, unit_vector }

pub type Tool = punch | die

// The bend at the start or the end of the stroke, where it lies in the profile. `center` is its
// curve's center, and `up` points from there along the punch.
//
// The brake's own coordinates have their origin at that center, and y upward. In those, `side` is
// the direction in which the V's right side rises.
pub type Vee {
  pub readonly center: Point,
  up: Point,
  side: Point,
  inside_radius: F64,
  outside_radius: F64,
}

// `curve` is the bend's first piece.
pub fn Vee.at_end(turn: Bend, curve: Piece) -> Vee {
  inward = turn.direction.sign()
  (radius, half_angle) = (F64(turn.radius), turn.radians() / 2.0)
  Vee {
    center: curve.point_at(0.0, inward * (radius + curve.thickness / 2.0)),
    up: unit_vector(curve.heading + inward * half_angle).perpendicular() * inward,
    side: unit_vector(half_angle),
    inside_radius: radius,
    outside_radius: radius + curve.thickness,
  }
}

// At the start, the V's sides are level, and its center is on the centerline of the upper face.
pub fn Vee.at_start(turn: Bend, strip: Piece) -> Vee {
  inward = turn.direction.sign()
  Vee {
    center: strip.point_at(0.5, inward * strip.thickness / 2.0),
    up: unit_vector(strip.heading).perpendicular() * inward,
    side: unit_vector(0.0),
    inside_radius: 0.0,
    outside_radius: strip.thickness,
  }
}

// Whether the metal in `hull` overlaps a tool that's `width` across. As in the search for a
// crossing, a curve is halved until its hulls are clear or are close enough to it.
pub fn Vee.metal_hits(self, tool: Tool, width: F64, hull: Hull) -> Bool {
  if not @hull_reaches(tool, width, hull) { return false }
  hull.is_tight() or hull.piece.halves().any(half => @metal_hits(tool, width, Hull.new(half)))
}

// Whether the hull itself overlaps the tool. A curve's hull is larger than the curve, so its metal
// may still be clear.
//
// A tool has no end, so it can't lie inside a hull. If they overlap, a line between two of the
// hull's corners enters the tool.
fn Vee.hull_reaches(self, tool: Tool, width: F64, hull: Hull) -> Bool {
  reach = width / 2.0 - max_overlap

  // The tool's left half is its right half in a mirror.
  for right in [@up.perpendicular(), -@up.perpendicular()] {
    corners =
      hull.corners.map(corner => vec2((corner - @center).dot(right), (corner - @center).dot(@up)))
    for i, a in corners {
      for b in corners[..i] {
        if clip(a, b, reach) is some((start, end)) and @is_past_face(tool, start, end) {
          return true
        }
      }
    }
  }

  false
}

// Returns the part of a line where x is from 0 to `reach`.
fn clip(a: Point, b: Point, reach: F64) -> (Point, Point)? {
  (left, right) = if a.x < b.x { (a, b) } else { (b, a) }
  if right.x < 0.0 or left.x > reach { return none }
  run = right.x - left.x
  start = if left.x < 0.0 { left.mix(right, -left.x / run) } else { left }
  end = if right.x > reach { left.mix(right, (reach - left.x) / run) } else { right }
  (start, end)
}

// Whether a line in the right half goes past the V's face on the tool's side. Along such a line,
// `depth` is greatest at an end, and least at an end or where it's nearest to the center.
fn Vee.is_past_face(self, tool: Tool, start: Point, end: Point) -> Bool {
  [start, end, nearest_to_origin(start, end)].any(point => match tool {
    :punch => @depth(point) < @inside_radius - max_overlap
    :die => @depth(point) > @outside_radius + max_overlap
  })
}

// How far below the center a point in the right half is, measured square to the V's faces. Each
// face is where this equals its radius. Rounding can leave a point just left of the middle, which
// mustn't count as under the curve if it's above a level V.
fn Vee.depth(self, point: Point) -> F64 {
  is_under_curve = point.y < 0.0 and point.dot(@side) < 0.0
  if is_under_curve { point.length() } else { point.cross(@side) }
}

fn nearest_to_origin(start: Point, end: Point) -> Point {
  along = (end - start).normalize_or_zero()
  start + along * (-start.dot(along)).clamp(0.0, (end - start).length())
}
