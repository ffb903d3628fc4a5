// Draws the side view to scale, in Braille dots. A cell has two by four of them, so they're about
// square.
import vectors { vec2 }
import extra/tui { Frame, Style }
import ./part { Part }
import ./plan { Plan }
import ./profile { Piece, Place, Point }

// The cells that are left around the drawing, for its labels.
const margin_columns = 4
const margin_rows = 1

// This many flagged sections are labeled even if there's no room beside them. The margins alone
// hold that many, and more would bury the drawing.
const sure_flags = 10

const blank_braille = 0x2800
const dot_bits: [[u8; 2]; 4] = [[0x01, 0x08], [0x02, 0x10], [0x04, 0x20], [0x40, 0x80]]

// A cell has one color, so where pieces share it, the later of these wins.
table Emphasis | style: Style {
  plain        | Style {}
  selected     | Style { color: :cyan, bold: true }
  flagged      | Style { color: :red, bold: true }
}

type Cell { dots: u8 = 0, emphasis: Emphasis = :plain }

// `scale` is in dots to the millimeter, and `center` is the point in the middle of the frame.
// `cells` has those that are in use, by column and row.
type Sketch { columns: Int, rows: Int, scale: F64, center: Point, cells: Map<(Int, Int), Cell> }

pub fn draw(edit frame: Frame, plan: Plan, selected: Place) {
  pieces = profile.fold(plan.part)
  var sketch = Sketch.fitted(pieces, frame.columns, frame.rows) else return
  for piece in pieces { sketch.fill(piece, emphasis(plan, selected, piece.place)) }
  for (column, row), cell in sketch.cells {
    glyph = Char.of(blank_braille + u32(cell.dots)) else panic("that's a Braille pattern")
    frame.put(column, row, "{glyph}", cell.emphasis.style)
  }

  // A crowded drawing may lose a plain number, so the labels that matter go first.
  (edge, dim) = (vec2(0.0, 0.0), Style { dim: true })
  if not sketch.label(edit frame, "ref", edge, vec2(-1.0, 0.0), dim) {
    sketch.label_nearest(edit frame, "ref", edge, dim)
  }

  flagged = pieces.filter(piece => piece.place is :section(_) and plan.is_flagged(piece.place))
  for rank, piece in flagged {
    (text, style) = ("!{section_of(piece) + 1}", Emphasis.flagged.style)
    if not sketch.label_section(edit frame, text, piece, plan.part, style) and rank < sure_flags {
      sketch.label_nearest(edit frame, text, piece.point_at(0.5), style)
    }
  }

  for piece in pieces {
    if piece.place is not :section(_) or plan.is_flagged(piece.place) { continue }
    style = emphasis(plan, selected, piece.place).style
    _ = sketch.label_section(edit frame, "{section_of(piece) + 1}", piece, plan.part, style)
  }
}

fn section_of(piece: Piece) -> Size {
  :section(index) = piece.place else panic("only a section is labeled")
  index
}

fn emphasis(plan: Plan, selected: Place, place: Place) -> Emphasis {
  if plan.is_flagged(place) { :flagged } else if place == selected { :selected } else { :plain }
}

// Returns none if the margins leave no room.
fn Sketch.fitted(pieces: [Piece], columns: Int, rows: Int) -> Sketch? {
  if columns <= 2 * margin_columns or rows <= 2 * margin_rows { return none }

  var low: Point = vec2(0.0, 0.0), high: Point = vec2(0.0, 0.0)
  for piece in pieces {
    for eighth in 0..=8 {
      for side in [-0.5, 0.5] {
        point = piece.point_at(F64(eighth) / 8.0, side * piece.thickness)
        (low, high) = (low.min(point), high.max(point))
      }
    }
  }

  width = F64(2 * (columns - 2 * margin_columns) - 1)
  height = F64(4 * (rows - 2 * margin_rows) - 1)
  scale = min(width / (high.x - low.x), height / (high.y - low.y))
  Sketch { columns, rows, scale, center: low.mix(high, 0.5), cells: Map() }
}

// Returns the dot's column and row. Rows count down from the top.
fn Sketch.dot_at(self, point: Point) -> (Int, Int) {
  offset = (point - @center) * @scale
  (x, y) = (F64(@columns) + offset.x, F64(2 * @rows) - offset.y)

  // Rounding first keeps a line that lies between two rows of dots from wavering between them.
  (x.round_to(6).floor().to_int_clamped(), y.round_to(6).floor().to_int_clamped())
}

fn Sketch.fill(edit self, piece: Piece, emphasis: Emphasis) {
  outer_length = piece.length + piece.turn.abs() * piece.thickness / 2.0
  steps = (2.0 * outer_length * @scale).to_int_clamped() + 1

  // A sheet that's thinner than a dot is one line, down its middle.
  layers = (piece.thickness * @scale).round().to_int_clamped(1)
  for layer in 0..layers {
    offset = ((F64(layer) + 0.5) / F64(layers) - 0.5) * piece.thickness
    for step in 0..=steps {
      (x, y) = @dot_at(piece.point_at(F64(step) / F64(steps), offset))
      edit cell = @cells.get_or_insert((x.floor_div(2), y.floor_div(4)), Cell {})
      cell.dots |= dot_bits[y.floor_mod(4)][x.floor_mod(2)]
      if Int(emphasis) > Int(cell.emphasis) { cell.emphasis = emphasis }
    }
  }
}

// Writes `text` beside the middle of a section. Returns false if neither side has room.
fn Sketch.label_section(
  edit self,
  edit frame: Frame,
  text: Str,
  piece: Piece,
  part: Part,
  style: Style,
) -> Bool {
  // The outside of a bend is the likelier to have room, and it tells a hem's two layers apart.
  nearest = part.bends.get(section_of(piece)) else part.bends.last()
  left = profile.unit_vector(piece.heading).perpendicular()
  outward = if nearest?.direction == :down { left } else { -left }
  for side in [outward, -outward] {
    face = piece.point_at(0.5) + side * (piece.thickness / 2.0)
    if @label(edit frame, text, face, side, style) { return true }
  }

  false
}

// Writes `text` in the first free cells that are a little way from `point` in `direction`. Returns
// false if there aren't any.
fn Sketch.label(
  edit self,
  edit frame: Frame,
  text: Str,
  point: Point,
  direction: Point,
  style: Style,
) -> Bool {
  for dots_away in 2..=6 {
    (x, y) = @dot_at(point + direction * (F64(dots_away) / @scale))
    row = y.floor_div(4)
    first = x.floor_div(2) - if direction.x < -0.5 { text.size - 1 } else { 0 }
    if not @has_room(text, first, row) { continue }
    @write(edit frame, text, first, row, style)
    return true
  }

  false
}

// Writes `text` as close to `point` as there's room, in any direction.
fn Sketch.label_nearest(edit self, edit frame: Frame, text: Str, point: Point, style: Style) {
  var free = List<(Int, Int)>()
  for row in 0..@rows {
    for first in 0..@columns {
      if @has_room(text, first, row) { free.push((first, row)) }
    }
  }

  (x, y) = @dot_at(point)
  (first, row) = free.min_by(((first, row)) => {
    (2 * first + text.size - x).pow(2) + (4 * row + 2 - y).pow(2)
  }) else return

  @write(edit frame, text, first, row, style)
}

fn Sketch.has_room(self, text: Str, first: Int, row: Int) -> Bool {
  end = first + text.size
  if first < 0 or end > @columns or not 0 <= row < @rows { return false }

  // A blank on each side keeps two numbers from reading as one.
  not any column in first - 1..end + 1 { @cells.has((column, row)) }
}

fn Sketch.write(edit self, edit frame: Frame, text: Str, first: Int, row: Int, style: Style) {
  frame.put(first, row, text, style)
  for column in first..first + text.size { @cells[(column, row)] = Cell {} }
}
