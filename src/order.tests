import random
import ./samples { bent, with_hems }

// These two number the bends from 1, as a member does.
fn in_order(numbers: List<Size>) -> Outcome { :found(numbers.map(n => Size(n - 1))) }
fn stuck_at(number: Size, failure: Failure) -> Outcome { :stuck(number - 1, failure) }

test "a single bend works if it spans the die" {
  expect find(bent([50, 14.15], die: 20)) == in_order([1])
  expect find(bent([50, 14.14], die: 20)) == stuck_at(1, :cannot_span)
}

test "a channel's short wall is bent first, if it then clears the punch" {
  expect find(bent([100, 40, 31.4])) == in_order([2, 1])
  expect find(bent([100, 10, 100])) == stuck_at(2, :cannot_span)

  var deeper = bent([100, 40, 31.5])
  expect find(deeper) == stuck_at(2, :hits_punch)
  deeper.brake.punch_thickness = 6
  expect find(deeper) == in_order([2, 1])
}

test "a hat is turned over once, and a channel's lips come before its walls" {
  expect find(bent([20, 30, 60, 30, 20], [90, -90, -90, 90])) == in_order([1, 4, 2, 3])
  expect find(bent([15, 40, 80, 40, 15])) == in_order([1, 2, 4, 3])
}

test "the larger bend is made while its neighbor is flat, unless it's then in the die's way" {
  expect find(bent([30, 14, 50], [30, -90], die: 20)) == in_order([2, 1])
  expect find(bent([30, 12, 50], [90, -135])) == stuck_at(2, :cannot_span)
}

test "a hem needs a die that it spans, and waits if it would hit the die" {
  expect find(with_hems([12, 50, 30], [180, 90], die: 12)) == stuck_at(1, :cannot_span)
  expect find(with_hems([12, 50, 30], [180, 90], die: 9)) == in_order([1, 2])
  expect find(with_hems([45, 50, 30], [-180, 90], die: 12)) == in_order([2, 1])
}

test "a channel's hems are closed before its walls are bent" {
  expect find(with_hems([12, 40, 150, 40, 12], [180, 90, 90, 180])) == in_order([1, 4, 2, 3])
}

test "the hems come first even if that turns the sheet over more" {
  expect find(with_hems([12, 60, 100, 60, 12], [180, 90, -90, -180])) == in_order([1, 4, 3, 2])
}

test "after the hems, it goes by the turnovers of the whole order, and then by the lowest bends" {
  expect find(with_hems([12, 60, 100, 60, 12], [180, 90, 90, -180])) == in_order([4, 1, 2, 3])
  expect find(with_hems([12, 100, 12], [180, -180])) == in_order([1, 2])
  expect find(bent([20, 30, 60, 30, 20], [90, -90, -90, 90], die: 9)) == in_order([1, 4, 2, 3])
  expect find(samples.ribbed_panel()) == in_order([1, 10, 2, 5, 6, 9, 3, 4, 7, 8])
}

test "a hem that has to wait doesn't hold back another, and waits no longer than it must" {
  expect find(with_hems([45, 50, 150, 40, 12], [-180, 90, 90, 180])) == in_order([4, 2, 1, 3])
}

test "the fewest waits win, even if that means setting up for closing twice" {
  part = with_hems([45, 50, 80, 12], [-180, 90, -180])
  expect find(part) == in_order([3, 2, 1])

  // Bend 2 first, and then both hems together, would work too.
  expect all_runs(part, [1]).any(run => run.size == 3)
}

test "the bend that's named is the lowest one left after the longest run" {
  expect find(bent([50, 20, 80, 80], [180, -180, 180])) == stuck_at(1, :hits_die)
  expect find(bent([50, 20, 60, 20, 150], [135, -90, -180, 180])) == stuck_at(2, :hits_punch)
  expect find(bent([50, 30, 40, 80, 150], [90, -45, 180, -180])) == stuck_at(3, :folds_into_itself)
}

test "ten bends get an order, and eleven are too many" {
  expect find(samples.stairs(10)) == in_order([1, 3, 7, 6, 2, 4, 10, 8, 5, 9])
  expect find(samples.stairs(11)) == :too_many_bends
}

// A slow model. It lists every run that works and starts with `run`, and remembers nothing.
fn all_runs(part: Part, run: List<Size>) -> List<List<Size>> {
  var runs: List<List<Size>> = [run]
  for next in left_after(part, run) {
    longer = run + [next]
    if step.failure(part, next, left_after(part, longer)) is none {
      runs.append(all_runs(part, longer))
    }
  }

  runs
}

fn left_after(part: Part, run: [Size]) -> List<Size> {
  List.filled_by(part.bends.size, i => Size(i)).filter(i => not run.has(i))
}

fn slow_waits(angles: [bend.Angle]) -> Int {
  var total = 0
  for at, angle in angles {
    if angle > 135 { total += angles[..at].count(earlier => earlier <= 135) }
  }

  total
}

// Each sort leaves ties as they were, so the last one counts most.
fn slow_find(part: Part) -> Outcome {
  runs = all_runs(part, []).sorted()
  orders = runs.filter(run => run.size == part.bends.size)
  by_turnovers = orders.sorted_by(run => {
    var faces = run.map(i => part.bends[i].direction)
    faces.dedup()
    faces.size
  })

  by_waits = by_turnovers.sorted_by(run => slow_waits(run.map(i => part.bends[i].angle)))
  if by_waits.first() is some(order) { return :found(order) }

  left = left_after(part, runs.sorted_by(run => -run.size)[0])
  :stuck(left[0], step.failure(part, left[0], left[1..]) else panic("no run is longer"))
}

type BendCount = Int where 0 <= it <= 6

test "it agrees with trying every order" (seed: u64, count: BendCount) {
  var rng = random.new(seed)
  part = samples.draw(edit rng, count)
  expect find(part) == slow_find(part)
}

test "it agrees with trying every order when many bends have to be closed" (
  seed: u64,
  count: BendCount,
) {
  var rng = random.new(seed)
  var part = samples.draw(edit rng, count)
  angles: List<bend.Angle> = [45, 90, 135, 135.001, 150, 180]
  for i in 0..count {
    part.set_bend(i, Bend { ..part.bends[i], angle: angles[rng.below(angles.size)] })
  }

  expect find(part) == slow_find(part)
}
