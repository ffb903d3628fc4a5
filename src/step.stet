// One step at the brake, which makes one bend.
import vectors { vec2 }
import ./bend { Angle, Bend }
import ./crossing
import ./flat
import ./hull { Hull, max_overlap }
import ./length { Length }
import ./part { Part }
import ./profile { Piece, Point, unit_vector }
import ./swing

// The punch goes no further than this. A sharper bend is closed afterward, in the same step.
pub const max_stroke: Angle = 135

// The span is worked out in floats, which mustn't turn away a flat that's exactly long enough.
const span_rounding = 1e-9

pub table Failure   | phrase: Str {
  cannot_span       | "can't span the die"
  hits_punch        | "hits the punch"
  hits_die          | "hits the die"
  folds_into_itself | "folds the part into itself"
}

type Tool = punch | die

// The bend at the start or the end of the stroke, where it lies in the profile. `center` is its
// curve's center, and `up` points from there along the punch.
//
// The brake's own coordinates have their origin at that center, and y upward. In those, `side` is
// the direction in which the V's right side rises.
type Vee { center: Point, up: Point, side: Point, inside_radius: F64, outside_radius: F64 }

pub fn needs_closing(turn: Bend) -> Bool { turn.angle > max_stroke }

// Returns the first thing that goes wrong in making bend `index`, if the bends in `unmade` are left
// for later and all the others have been made.
pub fn failure(part: Part, index: Size, unmade: [Size]) -> Failure? {
  // No step that passes leaves the part crossing itself, even if it's closed after the stroke.
  claim if result is none { crossing.find(part, unmade) is none }

  // A setback is the same at any angle from 90° up, so this keeps the straights as they are.
  var stroke = part
  stroke.set_bend(index, Bend {
    ..part.bends[index],
    angle: min(part.bends[index].angle, max_stroke),
  })

  if not spans_die(stroke, index, unmade) { return :cannot_span }

  pieces = profile.fold(stroke, unmade)
  at = find_bend(pieces, index)
  curve = pieces[at]
  vee = Vee.new(stroke.bends[index], curve)

  // The tools are shaped to the bend's own curve, so that only touches them.
  hulls = pieces.filter(piece => piece.place != curve.place).map(piece => Hull.new(piece))
  (punch, die) = (F64(part.brake.punch_thickness), F64(part.brake.die_opening))
  if hulls.any(hull => vee.is_hit(:punch, punch, hull)) { return :hits_punch }
  if hulls.any(hull => vee.is_hit(:die, die, hull)) { return :hits_die }
  if starts_in_die(part, index, unmade) { return :hits_die }
  if crossing.find(part, unmade) is not none { return :folds_into_itself }
  if not needs_closing(part.bends[index]) { return none }

  // Closing turns all that's after the curve about its center, which is the hulls from `at` on. The
  // curve itself only grows, and the finished part has the whole of it.
  closing = part.bends[index].radians() - stroke.bends[index].radians()
  if swing.is_blocked(hulls[..at], hulls[at..], vee.center, closing * curve.turn.sign()) {
    return :folds_into_itself
  }

  none
}

// Returns the position of the bend's first piece.
fn find_bend(pieces: [Piece], index: Size) -> Size {
  pieces.find_where(piece => piece.place == :bend(index)) else panic("every bend has metal")
}

// Whether metal is in the die's way as the sheet is laid on it, with the bend still flat.
fn starts_in_die(part: Part, index: Size, unmade: [Size]) -> Bool {
  pieces = profile.fold(part, unmade + [index])
  vee = Vee.flat(part.bends[index], pieces[find_bend(pieces, index)])
  pieces.any(piece => vee.is_hit(:die, F64(part.brake.die_opening), Hull.new(piece)))
}

fn spans_die(part: Part, index: Size, unmade: [Size]) -> Bool {
  half_angle = part.bends[index].radians() / 2.0
  outside_radius = F64(part.bends[index].radius) + F64(part.material.thickness)
  needed =
    (F64(part.brake.die_opening) / 2.0 - outside_radius * half_angle.sin()) / half_angle.cos()

  // The flat metal runs back to section `first`, and on to section `last`.
  var first: Size = index, last: Size = index + 1
  while first > 0 and unmade.has(first - 1) { first -= 1 }
  while unmade.has(last) { last += 1 }

  shorter = min(flat_metal(part, first, index), flat_metal(part, index + 1, last))
  length.to_mm(shorter) >= needed - span_rounding
}

// The straights of the sections from `first` to `last`, and the allowances between them.
fn flat_metal(part: Part, first: Size, last: Size) -> Length {
  var total = flat.straight(part, last)
  for i in first..last {
    total += flat.straight(part, i) + bend.allowance(part.bends[i], part.material)
  }

  total
}

// `curve` is the bend's first piece.
fn Vee.new(turn: Bend, curve: Piece) -> Vee {
  inward = if turn.direction is :up { 1.0 } else { -1.0 }
  (radius, half_angle) = (F64(turn.radius), turn.radians() / 2.0)
  Vee {
    center: curve.point_at(0.0, inward * (radius + curve.thickness / 2.0)),
    up: unit_vector(curve.heading + inward * half_angle).perpendicular() * inward,
    side: unit_vector(half_angle),
    inside_radius: radius,
    outside_radius: radius + curve.thickness,
  }
}

// At the start, the V's sides are level, and its center is on the centerline of the upper face.
fn Vee.flat(turn: Bend, strip: Piece) -> Vee {
  inward = if turn.direction is :up { 1.0 } else { -1.0 }
  Vee {
    center: strip.point_at(0.5, inward * strip.thickness / 2.0),
    up: unit_vector(strip.heading).perpendicular() * inward,
    side: unit_vector(0.0),
    inside_radius: 0.0,
    outside_radius: strip.thickness,
  }
}

// Whether the metal in `hull` overlaps a tool that's `width` across. As in the search for a
// crossing, a curve is halved until its hulls are clear or are close enough to it.
fn Vee.is_hit(self, tool: Tool, width: F64, hull: Hull) -> Bool {
  if not @is_entered(tool, width, hull) { return false }
  hull.is_tight() or hull.piece.halves().any(half => @is_hit(tool, width, Hull.new(half)))
}

// A tool has no end, so it can't lie inside a hull. If they overlap, a line between two of the
// hull's corners enters the tool.
fn Vee.is_entered(self, tool: Tool, width: F64, hull: Hull) -> Bool {
  reach = width / 2.0 - max_overlap

  // The tool's left half is its right half in a mirror.
  for right in [@up.perpendicular(), -@up.perpendicular()] {
    corners =
      hull.corners.map(corner => vec2((corner - @center).dot(right), (corner - @center).dot(@up)))
    for i, a in corners {
      for b in corners[..i] {
        if clip(a, b, reach) is some((start, end)) and @is_past_face(tool, start, end) {
          return true
        }
      }
    }
  }

  false
}

// Returns the part of a line where x is from 0 to `reach`.
fn clip(a: Point, b: Point, reach: F64) -> (Point, Point)? {
  (left, right) = if a.x < b.x { (a, b) } else { (b, a) }
  if right.x < 0.0 or left.x > reach { return none }
  run = right.x - left.x
  start = if left.x < 0.0 { left.mix(right, -left.x / run) } else { left }
  end = if right.x > reach { left.mix(right, (reach - left.x) / run) } else { right }
  (start, end)
}

// Whether a line in the right half goes past the V's face on the tool's side. Along such a line,
// `depth` is greatest at an end, and least at an end or where it's nearest to the center.
fn Vee.is_past_face(self, tool: Tool, start: Point, end: Point) -> Bool {
  [start, end, nearest_to_origin(start, end)].any(point => match tool {
    :punch => @depth(point) < @inside_radius - max_overlap
    :die => @depth(point) > @outside_radius + max_overlap
  })
}

// How far below the center a point in the right half is, measured square to the V's faces. Each
// face is where this equals its radius. Rounding can leave a point just left of the middle, which
// mustn't count as under the curve if it's above a level V.
fn Vee.depth(self, point: Point) -> F64 {
  is_under_curve = point.y < 0.0 and point.dot(@side) < 0.0
  if is_under_curve { point.length() } else { point.cross(@side) }
}

fn nearest_to_origin(start: Point, end: Point) -> Point {
  along = (end - start).normalize_or_zero()
  start + along * (-start.dot(along)).clamp(0.0, (end - start).length())
}
