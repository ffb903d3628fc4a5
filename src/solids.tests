// An exact model of the folded metal, to compare the search for a crossing and the brake's steps
// against. It has no hulls and no halving: each section and bend is the region inside four lines or
// circles.
import math { pi }
import vectors { vec2 }
import ./handbook
import ./part { Part }
import ./profile { Place, Point }

// The metal is where `point · normal >= level`, or inside a circle, or outside one.
type Side =
  | line(normal: Point, level: F64)
  | within(center: Point, radius: F64)
  | beyond(center: Point, radius: F64)

pub type Solid { pub place: Place, sides: List<Side> }

// It follows the face that isn't marked, and goes around each bend's center.
pub fn of(part: Part, unmade: [Size] = []) -> List<Solid> {
  thickness = F64(part.material.thickness)
  var solids = List<Solid>(), at: Point = vec2(0.0, 0.0), degrees = 0.0
  for i in 0..part.sections.size {
    (ahead, left) = (toward(degrees), toward(degrees + 90.0))
    end = at + ahead * handbook.straight(part, i)
    faces = [through(at, left), through(at + left * thickness, -left)]
    solids.push(Solid {
      place: :section(i),
      sides: faces + [through(at, ahead), through(end, -ahead)],
    })

    bend = part.bends.get(i) else break
    if unmade.has(i) {
      at = end + ahead * handbook.allowance(bend, part.material)
      solids.push(Solid {
        place: :bend(i),
        sides: faces + [through(end, ahead), through(at, -ahead)],
      })

      continue
    }

    radius = F64(bend.radius)
    to_center = if bend.direction is :up { radius + thickness } else { -radius }
    center = end + left * to_center
    degrees += if bend.direction is :up { F64(bend.angle) } else { -F64(bend.angle) }
    at = center - toward(degrees + 90.0) * to_center
    ends = [through(center, ahead), through(center, -toward(degrees))]
    solids.push(Solid {
      place: :bend(i),
      sides: ends + [Side.within(center, radius + thickness), :beyond(center, radius)],
    })
  }

  solids
}

// The punch and the die as they close on one of the bends in `metal`. Each is made of several
// solids.
pub fn tools(part: Part, metal: [Solid], index: Size) -> (List<Solid>, List<Solid>) {
  place = Place.bend(index)
  curve = metal.first_where(solid => solid.place == place) else panic("every bend has a solid")
  [:line(ahead, _), :line(back, _), :within(center, outside), :beyond(_, inside)] =
    curve.sides else panic("that bend is folded")

  // These point from each of the V's sides toward the punch.
  inward = if part.bends[index].direction is :up { 1.0 } else { -1.0 }
  normals: List<Point> = [ahead.perpendicular() * inward, -back.perpendicular() * inward]
  up = (normals[0] + normals[1]).normalize_or_zero()

  above_nose = through(center - normals[0] * inside, up)
  punch: List<List<Side>> = [
    [:within(center, inside)],
    [above_nose] + normals.map(normal => through(center - normal * inside, normal)),
  ]
  under_curve: List<Side> = [
    through(center, ahead),
    through(center, back),
    :beyond(center, outside),
  ]
  die = [under_curve]
    + normals.map(normal => List.filled(1, through(center - normal * outside, -normal)))

  punch_walls = walls(center, up.perpendicular(), F64(part.brake.punch_thickness))
  die_walls = walls(center, up.perpendicular(), F64(part.brake.die_opening))
  (
    punch.map(sides => Solid { place, sides: sides + punch_walls }),
    die.map(sides => Solid { place, sides: sides + die_walls }),
  )
}

// The die under one of the bends in `metal`, which still lies flat on it.
pub fn die_at_start(part: Part, metal: [Solid], index: Size) -> Solid {
  place = Place.bend(index)
  strip = metal.first_where(solid => solid.place == place) else panic("every bend has a solid")
  [:line(left, unmarked), :line(right, marked), :line(ahead, start), :line(_, end)] =
    strip.sides else panic("that bend is flat")

  below: Side = if part.bends[index].direction is :up {
    :line(-left, -unmarked)
  } else {
    :line(-right, -marked)
  }

  on_centerline = ahead * ((start - end) / 2.0)
  Solid { place, sides: [below] + walls(on_centerline, ahead, F64(part.brake.die_opening)) }
}

fn walls(center: Point, across: Point, width: F64) -> List<Side> {
  [across, -across].map(normal => through(center - normal * (width / 2.0), normal))
}

// Whether a round wire this thick would fit inside both. If they share any room, that room has a
// corner where two of their sides meet.
pub fn Solid.shares(self, other: Solid, diameter: F64) -> Bool {
  not corners(@core(diameter) + other.core(diameter)).is_empty()
}

// Whether such a wire would fit inside metal on both sides of a bend, at some angle after 135° and
// before the bend's own. `metal` has that bend at 135°, and what follows it turns about its center.
//
// It tries no angles, and so can miss none. If two solids meet and part again, then the farthest
// point from the center that they ever share is an outermost point of one of them.
pub fn pass_through(part: Part, metal: [Solid], index: Size, diameter: F64) -> Bool {
  at = metal.find_where(solid => solid.place == :bend(index)) else panic("every bend has a solid")
  [_, _, :within(center, _), _] = metal[at].sides else panic("that bend is folded")
  way = if part.bends[index].direction is :up { 1.0 } else { -1.0 }
  sweep = (F64(part.bends[index].angle) - 135.0) * pi / 180.0

  metal[..at].any(fixed => metal[at + 1..].any(moving => {
    (a, b) = (fixed.core(diameter), moving.core(diameter))
    outermost(b, center).any(point => turns_into(point, a, center, way, sweep))
      or outermost(a, center).any(point => turns_into(point, b, center, -way, sweep))
  }))
}

// The points that have no others beside them that are farther from `center`, and perhaps more.
fn outermost(sides: [Side], center: Point) -> List<Point> {
  var points = corners(sides)
  for side in sides {
    :within(own, radius) = side else continue
    points.push(own + (own - center) * (radius / (own - center).length()))
  }

  points.filter(point => holds(sides, point))
}

// Whether a point reaches a solid's edge as it turns about `center`, counterclockwise if `way`
// is 1.
fn turns_into(point: Point, sides: [Side], center: Point, way: F64, sweep: F64) -> Bool {
  arm = point - center
  sides.flat_map(side => meetings(side, :within(center, arm.length()))).any(end => {
    angle = way * arm.cross(end - center).atan2(arm.dot(end - center))
    holds(sides, end) and 0.0 <= angle <= sweep
  })
}

// Where the middle of a round wire can be, if the wire is inside it.
fn Solid.core(self, diameter: F64) -> List<Side> {
  @sides.map(side => side.moved_in(diameter / 2.0))
}

fn corners(sides: [Side]) -> List<Point> {
  var points = List<Point>()
  for i, first in sides {
    for second in sides[..i] { points.append(meetings(first, second)) }
  }

  points.filter(point => holds(sides, point))
}

fn holds(sides: [Side], point: Point) -> Bool { sides.all(side => side.depth(point) >= -1e-9) }

fn toward(degrees: F64) -> Point {
  vec2((degrees * pi / 180.0).cos(), (degrees * pi / 180.0).sin())
}

fn through(point: Point, normal: Point) -> Side { :line(normal, point.dot(normal)) }

fn Side.depth(self, point: Point) -> F64 {
  match self {
    :line(normal, level) => point.dot(normal) - level
    :within(center, radius) => radius - (point - center).length()
    :beyond(center, radius) => (point - center).length() - radius
  }
}

fn Side.moved_in(self, distance: F64) -> Side {
  match self {
    :line(normal, level) => :line(normal, level + distance)
    :within(center, radius) => :within(center, radius - distance)
    :beyond(center, radius) => :beyond(center, radius + distance)
  }
}

// Sides that don't meet give points that are NaN or infinite, which no solid holds.
fn meetings(first: Side, second: Side) -> List<Point> {
  match (first, second) {
    (:line(normal, level), :line(other, other_level)) => {
      (foot, along) = (normal * level, normal.perpendicular())
      [foot + along * ((other_level - foot.dot(other)) / along.dot(other))]
    }
    (:line(normal, level), :within(center, radius) | :beyond(center, radius)) => {
      gap = level - center.dot(normal)
      half_chord = normal.perpendicular() * ((radius - gap) * (radius + gap)).sqrt()
      [center + normal * gap + half_chord, center + normal * gap - half_chord]
    }
    (_, :line(_, _)) => meetings(second, first)
    (:within(a, a_radius) | :beyond(a, a_radius), :within(b, b_radius) | :beyond(b, b_radius)) => {
      apart = (b - a).length()
      gap = (apart + (a_radius - b_radius) * (a_radius + b_radius) / apart) / 2.0
      meetings(through(a + (b - a) * (gap / apart), (b - a) / apart), first)
    }
  }
}
