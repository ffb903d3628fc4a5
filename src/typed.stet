// Reads the numbers that a member types. A number is either kept exactly or refused.
import ./bend { Angle, Degrees, KFactor, Ratio, Thickness }
import ./brake { PunchThickness }
import ./length { Dimension, Millimeters, Unit }
import ./part { OutsideLength }

pub data Refusal { message: Text }

// Reads a number such as 12.5, 3/16 or 1 3/16, as its numerator and denominator.
fn fraction(text: Str) -> (i128, i128)? {
  (before, some(after)) = text.cut('/') else return ((try Ratio.read(text)).units, Ratio(1).units)
  (whole, top) = match before.words().list() {
    [top] => ("0", top)
    [whole, top] => (whole, top)
    else => return none
  }

  denominator = try digits(after)
  if denominator == 0 { return none }
  (try digits(whole) * denominator + try digits(top), denominator)
}

fn digits(text: Str) -> i128? { i128(try u32.of(try text.parse_digits(10))) }

pub fn dimension(text: Str, unit: Unit) -> Dimension {
  (numerator, denominator) = fraction(text.trim())
    else fail Refusal { message: "Type a length such as 12.5 or 1 3/16." }

  out_of_range = Refusal { message: "A length can be from 0 to 100 meters." }
  scaled = numerator * unit.size.units
  millionths = Int.of(scaled / denominator) else fail out_of_range
  mm = Dimension.of(Millimeters.units(millionths)) else fail out_of_range
  if scaled % denominator != 0 {
    fail Refusal { message: "That can't be kept exactly. Type a decimal with up to 5 places." }
  }

  mm
}

pub fn outside_length(text: Str, unit: Unit) -> OutsideLength {
  OutsideLength.of(dimension(text, unit))
    else fail Refusal { message: "That length has to be more than 0." }
}

pub fn thickness(text: Str, unit: Unit) -> Thickness {
  Thickness.of(dimension(text, unit))
    else fail Refusal { message: "The thinnest sheet is 0.01 mm." }
}

pub fn punch_thickness(text: Str, unit: Unit) -> PunchThickness {
  PunchThickness.of(dimension(text, unit))
    else fail Refusal { message: "A punch has to be at least 1 mm thick." }
}

pub fn angle(text: Str) -> Angle {
  degrees = Degrees.read(text.trim())
    else fail Refusal { message: "Type an angle such as 22.5, with up to 3 decimal places." }
  Angle.of(degrees) else fail Refusal { message: "A bend turns by more than 0° and at most 180°." }
}

pub fn k_factor(text: Str) -> KFactor {
  refusal = Refusal { message: "Type a K-factor from 0 to 1, such as 0.44." }
  KFactor.of(Ratio.read(text.trim()) else fail refusal) else fail refusal
}
