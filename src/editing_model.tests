// Compares editing from the keyboard with a slow model, which is a plain list of rows.
import ./bend { Bend, Material }
import ./brake { Brake, PunchThickness }
import ./length { Dimension }
import ./part { OutsideLength, Part }
import ./screens { Driver, down, escape, left, up }

// Each row is a section and the bend after it, and the last has no bend.
data Sheet {
  rows: List<(Int, Bend?)>,
  thickness: Int,
  shortest: Int,
  die: Int = 0,
  punch: Int = 10,
}

type Value = Int where 1 <= it <= 180

type Edit =
  | outside(Value)
  | angle(Value)
  | radius(Value)
  | thickness(Value)
  | shortest(Value)
  | die(Value)
  | punch(Value)
  | refused
  | flip
  | add
  | remove
  | undo

fn Sheet.part(self) -> Part {
  folds = List.filled_by(@rows.size - 1, i => {
    (@rows[i].1 else panic("only the last has none"), OutsideLength(@rows[i + 1].0))
  })

  var part = Part.new(OutsideLength(@rows[0].0), folds)
  part.material = Material { thickness: bend.Thickness(@thickness) }
  part.shortest_section = Dimension(@shortest)
  part.brake = Brake { die_opening: Dimension(@die), punch_thickness: PunchThickness(@punch) }
  part
}

// Makes the edit in the model, and returns the keys that make it from the row's first cell.
fn Sheet.apply(edit self, row: Size, action: Edit) -> Text {
  (outside, next) = @rows[row]
  match (action, next) {
    (:outside(n), _) => {
      @rows[row] = (n, next)
      "{n}\r"
    }
    (:angle(n), some(turn)) => {
      @rows[row] = (outside, Bend { ..turn, angle: bend.Angle(n) })
      "\t{n}\t"
    }
    (:radius(n), some(turn)) => {
      @rows[row] = (outside, Bend { ..turn, radius: Dimension(n) })
      "\t\t{n}{down}"
    }
    (:angle(_) | :radius(_), none) => ""
    (:thickness(n), _) => {
      @thickness = n
      "t{n}\r"
    }
    (:shortest(n), _) => {
      @shortest = n
      "s{n}\r"
    }
    (:die(n), _) => {
      @die = n
      "d{n}\r"
    }
    (:punch(n), _) => {
      @punch = n
      "p{n}\r"
    }
    (:refused, _) => "0\r{down}{escape}"
    (:flip, some(turn)) => {
      @rows[row] =
        (outside, Bend { ..turn, direction: if turn.direction is :up { :down } else { :up } })
      "f"
    }
    (:flip, none) => "f"
    (:add, _) => {
      before = if row > 0 { @rows[row - 1].1 } else { none }
      @rows.insert(row, (outside, next else before else Bend { radius: Dimension(@thickness) }))
      "a"
    }
    (:remove, _) => {
      if @rows.size > 1 { _ = @rows.remove(row) }
      @rows[@rows.size - 1].1 = none
      "x"
    }
    (:undo, _) => "u"
  }
}

test "editing from the keyboard agrees with a plain list of rows" (edits: List<(u8, Edit)>) {
  rows: List<(Int, Bend?)> = [
    (50, Bend {}),
    (40, Bend { angle: 45 }),
    (30, Bend { radius: 3 }),
    (20, none),
  ]
  var sheet = Sheet { rows, thickness: 2, shortest: 10 }, past = List<Sheet>()
  var driver = Driver.new(sheet.part())
  for (choice, action) in edits.first_items(20) {
    row = choice % sheet.rows.size
    moves = up.repeat(driver.app.row) + left.repeat(2) + down.repeat(row)
    before = sheet
    driver.press(moves + sheet.apply(row, action))
    if sheet != before { past.push(before) }
    if action is :undo and past.pop() is some(previous) { sheet = previous }

    _ = driver.render()
    expect driver.app.plan.part == sheet.part() and driver.app.mode is :browsing
  }
}
