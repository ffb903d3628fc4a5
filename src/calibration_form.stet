// The dialog in which a member enters a test bend.
import extra/term_ui as ui
import extra/tui { Style }
import ./bend { Angle, Bend, Material, Thickness }
import ./calibration { TestBend }
import ./length { Unit }
import ./part { Part }
import ./typed { Refusal }

table Question | title: Str {
  blank        | "Strip's length before bending"
  first_leg    | "First leg, outside"
  second_leg   | "Second leg, outside"
  angle        | "Angle, in degrees from flat"
  radius       | "Inside radius"
}

// `answers` has what's typed for each Question, in order. An angle or a radius that's left blank is
// taken from `suggested`.
pub type Form { answers: [Text; 5], suggested: Bend, thickness: Thickness, unit: Unit }

pub type Outcome = open | canceled | calibrated(Material)

// It suggests a square bend with the part's own radius, since a test is best made with the same
// tooling. A hem is pressed flat, so its radius isn't the tooling's.
pub fn Form.new(part: Part) -> Form {
  claim result.suggested.angle == 90
  claim match part.bends.find_where(turn => turn.angle <= 170) {
    some(i) => result.suggested.radius == part.bends[i].radius
    none => result.suggested.radius == part.material.thickness
  }

  radius =
    part.bends.first_where(turn => not turn.is_hem_like())?.radius else part.material.thickness
  Form {
    answers: ["", "", "", "", ""],
    suggested: Bend { angle: 90, radius },
    thickness: part.material.thickness,
    unit: part.unit,
  }
}

fn Form.placeholder(self, question: Question) -> Text {
  match question {
    :blank | :first_leg | :second_leg => "?"
    :angle => bend.angle_text(@suggested.angle)
    :radius => @unit.show_entered(@suggested.radius)
  }
}

// Returns none if the line is blank.
fn Form.answer<T: Owned>(self, question: Question, parse: fn(Str) -> T fails Refusal) -> T? {
  text = @answers[Int(question)]
  if text.is_blank() { return none }
  parse(text) catch refusal {
    fail Refusal { message: "{question.title}: {refusal.message}" }
  }
}

fn Form.angle(self) -> Angle { @answer(:angle, typed.angle) else @suggested.angle }

// Returns none until the three lengths are filled in.
fn Form.material(self) -> Material? {
  // Whatever else is typed, an angle of under 45° gives nothing to apply.
  claim if @angle() returns angle and angle < 45 { fails or result is none }

  strip = TestBend {
    blank: try @answer(:blank, text => typed.outside_length(text, @unit)),
    first_leg: try @answer(:first_leg, text => typed.outside_length(text, @unit)),
    second_leg: try @answer(:second_leg, text => typed.outside_length(text, @unit)),
    bend: Bend {
      angle: @angle(),
      radius: @answer(:radius, text => typed.dimension(text, @unit)) else @suggested.radius,
    },
  }

  calibration.calibrate(strip, @thickness) catch reason { fail Refusal { message: reason.message } }
}

pub fn show(edit form: Form) -> Outcome {
  var outcome: Outcome = :open
  ui.dialog("calibration", "Calibrate from a test bend", width: :fixed(60), gap: 1, () => {
    sheet = "{form.unit.label_entered(form.thickness)} sheet"
    ui.text(
      "Measure a strip of your {sheet}, bend it once, and measure it again in {form.unit.name}."
    )
    is_submitted = questions(edit form)
    material = preview(form)
    if is_submitted and material is some(found) { outcome = :calibrated(found) }
    if ui.is_pressed(:escape) { outcome = :canceled }
    ui.label("Enter on the last line applies it. Esc cancels.", style: Style { dim: true })
  })

  outcome
}

// Returns true when Enter is pressed on the last one.
fn questions(edit form: Form) -> Bool {
  var is_submitted = false
  ui.column(() => {
    for i, question in Question.all {
      ui.row(gap: 1, () => {
        ui.label(question.title, width: :fixed(30))
        placeholder = form.placeholder(question)
        if ui.text_input(question.name, edit form.answers[i], placeholder: placeholder) {
          if Question.all.get(i + 1) is some(next) {
            ui.focus(next.name)
          } else {
            is_submitted = true
          }
        }
      })
    }

    where_legs_end(form)
  })

  is_submitted
}

// This doesn't wait for the lengths, since it says how to measure them.
fn where_legs_end(form: Form) {
  angle = form.angle() catch _ { return }  // `preview` reports an angle that can't be read.
  if not Bend { angle }.is_past_square() { return }
  ui.text(
    "The legs end at the far side of the curve,\nnot at the corner where the outside faces would meet.",
    style: Style { color: :cyan },
  )
}

// Shows the K-factor that the answers give, or why they don't give one.
fn preview(form: Form) -> Material? {
  material = form.material() catch refusal {
    ui.text(refusal.message, style: Style { color: :yellow })
    return none
  }

  if material is some(found) {
    ui.label("K-factor {found.k_factor_text()}", style: Style { color: :green, bold: true })
  } else {
    ui.label("Fill in the three lengths to see the K-factor.")
  }

  material
}
