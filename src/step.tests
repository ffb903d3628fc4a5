import ./part { OutsideLength }
import ./samples { bent, hemmed }

test "each side has to reach the die's edge" {
  // A right angle needs the opening over √2, which is 14.1421356 here.
  expect failure(bent(each([50, 14.142136], [14.142136, 50]), die: 20), 0, []) is none
  expect failure(bent(each([50, 14.142135], [14.142135, 50]), die: 20), 0, []) == :cannot_span
}

test "a flat that's exactly as long as the span is enough" {
  // The span is 20 − 3√3, and the first bend's setback is 9 / √3, which is also 3√3.
  middle: OutsideLength = each(23, 22.999999)
  var part = bent([50, middle, 50], [-60, 120], die: 20)
  part.set_bend(0, Bend { ..part.bends[0], radius: 7.5 })
  expect failure(part, 1, []) == if middle == 23 { none } else { :cannot_span }
}

test "a bend that's still flat helps to span the die, and one that's folded doesn't" {
  channel = bent([100, 10, 100])
  expect failure(channel, 0, unmade: [1]) is none and failure(channel, 1, unmade: [0]) is none
  expect failure(channel, each(0, 1), []) == :cannot_span

  // Past the bend there's a straight of 4, an allowance of 3.39 and a straight of 7.
  expect failure(bent([50, 10, 10], die: 24.59), 0, unmade: [1]) is none
  expect failure(bent([50, 10, 10], die: 24.6), 0, unmade: [1]) == :cannot_span
}

test "a flange may touch the punch, and no more" {
  // Its tip touches at 38.5 − 5√2, which is 31.428932.
  expect failure(bent([100, 40, each(31.4, 31.428933)]), 0, []) is none
  expect failure(bent([100, 40, each(31.4304, 31.5)], each([90, 90], [-90, -90])), 0, [])
    == :hits_punch
}

test "a hem spans the die as a bend of 135° would" {
  expect failure(hemmed(12, :up, die: 12), 0, unmade: [1]) == :cannot_span
  expect failure(hemmed(12, :up, die: 9), 0, unmade: [1]) is none
}

test "a closed hem that reaches into the V hits the tool on its side" {
  expect failure(hemmed(45, :up, die: 12), 1, []) == :hits_punch
  expect failure(hemmed(45, :down, die: 12), 1, []) == :hits_die
  expect failure(hemmed(30, each(:up, :down), die: 12), 1, []) is none
}

test "a bend that clears the tools at 135° can still close into the part" {
  expect failure(bent([50, 20, 80, 80], [180, -180, 180]), 2, unmade: [1]) == :folds_into_itself
}
