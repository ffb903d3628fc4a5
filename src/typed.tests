test "each number is accepted up to the ends of its range" {
  expect outside_length(" 12.5 ", :millimeters) == 12.5
    and outside_length("100000", :millimeters) == 100_000
  expect dimension("0", :millimeters) == 0 and thickness(".01", :millimeters) == 0.01
  expect angle("0.001") == 0.001 and angle("180") == 180
  expect k_factor("0") == 0 and k_factor("1") == 1
}

test "anything else is refused, and never rounded" {
  expect outside_length(
    each("0", "-5", "100000.1", "1.0000001", "1,5", "nan", "1e99"),
    :millimeters,
  ) fails _
  expect dimension("-0.1", :millimeters) fails _
  expect thickness("0.009", :millimeters) fails _
  expect angle(each("0", "-90", "180.001", "1.0001", "")) fails _
  expect k_factor(each("-0.1", "1.1", "k")) fails _
}

test "inches and fractions are converted exactly" {
  expect dimension("2", :inches) == 50.8
  expect dimension(each("1/64", ".015625"), :inches) == 0.396875
  expect dimension("1 3/16", :inches) == 30.1625
  expect dimension("2 1/2", :millimeters) == 2.5
  expect dimension(
    each("1/3", "1/0", "1/", "/2", "1 2 3/4", "-1/2", "1.5/2", "3938"),
    :inches,
  ) fails _
}

test "a length that's shown in millimeters reads back the same" (value: Dimension) {
  expect dimension(Unit.millimeters.show_entered(value), :millimeters) == value
}

test "no text makes it panic" (text: Text, whole: u32, top: u32, bottom: u32, unit: Unit) {
  _ = dimension(text, unit) catch _ {}
  _ = dimension("{whole} {top}/{bottom}", unit) catch _ {}
}
