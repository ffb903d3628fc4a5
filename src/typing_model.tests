// Compares where typed numbers end up with a slow model of the table's keys and clicks.
import ./bend { Angle, Bend }
import ./length { Dimension }
import ./part { OutsideLength, Part }
import ./screens { Driver }

type Digit = Int where 0 <= it <= 9

type Row = Int where 0 <= it <= 2

// How far a click is along the table's headings. The marks come last, and are at least 6 wide.
const headings = " # Outside Angle Way  Radius "
type Offset = Int where 0 <= it < headings.size + 6

type Action =
  | digit(Digit)
  | left
  | right
  | home
  | end
  | backspace
  | enter
  | escape
  | tab
  | back_tab
  | up
  | down
  | setting
  | click(Row, Offset)

// The value that's being typed, on each side of the cursor. `slot` is where it's meant to go.
type Draft { slot: Size, before: Text = "", after: Text = "", has_gone_back: Bool = false }

// `values` has the cells of three rows in reading order, and then the shortest section.
type Model {
  values: List<Int> = [50, 90, 2, 40, 45, 3, 30, 10],
  selected: Size = 0,
  draft: Draft? = none,
}

const last_cell = 6
const setting_slot = 7

fn Model.part(self) -> Part {
  folds = List.filled_by(2, row => {
    turn = Bend { angle: Angle(@values[3 * row + 1]), radius: Dimension(@values[3 * row + 2]) }
    (turn, OutsideLength(@values[3 * row + 3]))
  })

  var part = Part.new(OutsideLength(@values[0]), folds)
  part.shortest_section = Dimension(@values[setting_slot])
  part
}

// Returns false if the value is refused.
fn Model.accept(edit self) -> Bool {
  draft = @draft else return true
  text = draft.before + draft.after
  if not text.is_empty() {
    (least, most) = match draft.slot {
      0 | 3 | 6 => (1, 100_000)
      1 | 4 => (1, 180)
      else => (0, 100_000)
    }

    value = text.to_int() else return false
    if not (least <= value <= most) { return false }
    @values[draft.slot] = value
  }

  @draft = none
  true
}

fn Model.move_to(edit self, cell: Int) {
  if @accept() and cell >= 0 { @selected = min(cell, last_cell) }
}

// Returns false if the action isn't one that stays within the value.
fn Draft.apply(edit self, action: Action) -> Bool {
  match action {
    :digit(n) => @before.add("{n}")
    :setting => @before.add("s")
    :backspace => _ = @before.pop()
    :left => if @before.pop() is some(last) { @after = "{last}{@after}" }
    :home => (@before, @after) = ("", @before + @after)
    :end => (@before, @after) = (@before + @after, "")
    :right if @has_gone_back => {
      next = @after.first_bytes(1)
      (@before, @after) = (@before + next, Text(@after.trim_prefix(next)))
    }
    else => return false
  }

  if action is :left | :home { @has_gone_back = true }
  true
}

fn Model.apply(edit self, action: Action) {
  if edit @draft is some(draft) and draft.apply(action) { return }
  match action {
    :digit(n) => @draft = Draft { slot: @selected, before: "{n}" }
    :setting => @draft = Draft { slot: setting_slot }
    :enter => if @draft is none { @draft = Draft { slot: @selected } } else { _ = @accept() }
    :escape => @draft = none
    :backspace => {}
    :left | :back_tab => @move_to(@selected - 1)
    :right | :tab => @move_to(@selected + 1)
    :up => @move_to(@selected - 3)
    :down => @move_to(@selected + 3)
    :home => @move_to(@selected % 3)
    :end => @move_to(last_cell)
    :click(row, offset) => @move_to(3 * row + (column_at(offset) else @selected % 3))
  }
}

fn column_at(offset: Offset) -> Int? {
  titles: List<Str> = ["Outside", "Angle", "Radius"]
  titles.find_where(title => {
    start = headings.find_bytes(title) else panic("it's a heading")
    start <= offset < start + title.size
  })
}

fn keys_for(action: Action) -> Text {
  match action {
    :digit(n) => "{n}"
    :setting => "s"
    :left => screens.left
    :right => screens.right
    :home => screens.home
    :end => screens.end
    :backspace => screens.backspace
    :enter => "\r"
    :escape => screens.escape
    :tab => "\t"
    :back_tab => screens.back_tab
    :up => screens.up
    :down => screens.down
    :click(row, offset) => screens.click(offset + 2, row + 5)
  }
}

fn check(edit driver: Driver, model: Model) {
  expect driver.render().text().lines()[3].starts_with("│{headings}")
  app = driver.app
  expect app.plan.part == model.part()
  expect 3 * app.row + Int(app.column) == model.selected
  open: Text? = if app.mode is :typing(entry) { entry.text } else { none }
  expect open == model.draft.map(draft => draft.before + draft.after)
}

// Each action has a digit before it or not, so that values are often open. Keys that come fast are
// all handled before the next frame is drawn.
test "a number goes whole into the cell that was chosen, or is refused" (
  steps: List<(Digit?, Action)>,
  is_fast: Bool,
) {
  var actions = List<Action>()
  for (digit, action) in steps.first_items(40) {
    if digit is some(n) { actions.push(:digit(n)) }
    actions.push(action)
  }

  var model = Model {}
  var driver = Driver.new(model.part())
  for action in actions {
    driver.press(keys_for(action))
    model.apply(action)
    if not is_fast { check(edit driver, model) }
  }

  check(edit driver, model)
}
