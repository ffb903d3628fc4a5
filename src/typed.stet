// Reads the numbers that a member types. A number is either kept exactly or refused.
import ./bend { Angle, Degrees, KFactor, Ratio, Thickness }
import ./length { Dimension, Millimeters }
import ./part { OutsideLength }

pub data Refusal { message: Text }

pub fn dimension(text: Str) -> Dimension {
  mm = Millimeters.read(text.trim())
    else fail Refusal { message: "Type a length such as 12.5, with up to 6 decimal places." }
  Dimension.of(mm) else fail Refusal { message: "A length can be from 0 to 100 meters." }
}

pub fn outside_length(text: Str) -> OutsideLength {
  OutsideLength.of(dimension(text))
    else fail Refusal { message: "That length has to be more than 0." }
}

pub fn thickness(text: Str) -> Thickness {
  Thickness.of(dimension(text)) else fail Refusal { message: "The thinnest sheet is 0.01 mm." }
}

pub fn angle(text: Str) -> Angle {
  degrees = Degrees.read(text.trim())
    else fail Refusal { message: "Type an angle such as 22.5, with up to 3 decimal places." }
  Angle.of(degrees) else fail Refusal { message: "A bend turns by more than 0° and at most 180°." }
}

pub fn k_factor(text: Str) -> KFactor {
  refusal = Refusal { message: "Type a K-factor from 0 to 1, such as 0.44." }
  KFactor.of(Ratio.read(text.trim()) else fail refusal) else fail refusal
}

test "each number is accepted up to the ends of its range" {
  expect outside_length(" 12.5 ") == 12.5 and outside_length("100000") == 100_000
  expect dimension("0") == 0 and thickness(".01") == 0.01
  expect angle("0.001") == 0.001 and angle("180") == 180
  expect k_factor("0") == 0 and k_factor("1") == 1
}

test "anything else is refused, and never rounded" {
  expect outside_length(each("0", "-5", "100000.1", "1.0000001", "1,5", "nan", "1e99")) fails _
  expect dimension("-0.1") fails _
  expect thickness("0.009") fails _
  expect angle(each("0", "-90", "180.001", "1.0001", "")) fails _
  expect k_factor(each("-0.1", "1.1", "k")) fails _
}
