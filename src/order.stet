// Finds the order in which to make a part's bends. A run is some of them, made one after another.
part proofs/order

import ./bend { Bend, Direction }
import ./part { Part }
import ./step { Failure }

// The search takes over twice as long for each bend that's added.
pub const max_bends = 10

// Bends are given by their indexes in the part.
pub type Outcome = found(List<Size>) | stuck(next: Size, Failure) | too_many_bends

// The best run that starts with a step, by that step's bend and the bends that it leaves unmade.
// It's empty if the step fails. Many runs lead to the same step, and this has it tried only once.
type Known = Map<(Size, List<Size>), List<Size>>

// Whether each bend in `run` is still to be made when its turn comes, and none of its steps fails.
pub spec fn works(part: Part, unmade: [Size], run: [Size]) -> Bool {
  claim if result { run.size <= unmade.size and run.all_distinct(i => i) }
  claim if result {
    every i in run { unmade.has(i) and run.count_of(i) == 1 }
  }

  first = run.first() else return true
  rest = unmade.filter(i => i != first)
  unmade.has(first) and step.failure(part, first, rest) is none and works(part, rest, run[1..])
}

// Whether `run` has every bend exactly once, and none of its steps fails.
pub spec fn is_order(part: Part, run: [Size]) -> Bool {
  works(part, all_bends(part), run) and every i in 0..part.bends.size { run.count_of(i) == 1 }
}

// How often a run turns the sheet over, after a step that bent it `previous`.
pub spec fn turnovers_spec(bends: [Bend], previous: Direction?, run: [Size]) -> Int {
  first = run.first() else return 0
  next = bends.get(first) else return 0
  later = turnovers_spec(bends, next.direction, run[1..])
  if previous is none or previous == next.direction { later } else { later + 1 }
}

// A bend of over 135° has to be closed. This doesn't call `step.needs_closing`, since it checks it.
spec fn needs_closing_spec(bends: [Bend], index: Size) -> Bool {
  index < bends.size and bends[index].angle > 135
}

spec fn count_closings(bends: [Bend], run: [Size]) -> Int {
  run.count(i => needs_closing_spec(bends, i))
}

// A run has a wait for each pair of its bends in which only the later one has to be closed.
spec fn waits_spec(bends: [Bend], run: [Size]) -> Int {
  claim result >= 0

  first = run.first() else return 0
  later = waits_spec(bends, run[1..])
  if needs_closing_spec(bends, first) { later } else { later + count_closings(bends, run[1..]) }
}

spec fn closes_first(bends: [Bend], run: [Size]) -> Bool {
  every at in 1..run.size {
    if needs_closing_spec(bends, run[at]) { needs_closing_spec(bends, run[at - 1]) }
  }
}

// Fewer waits count for more than fewer turnovers.
spec fn is_as_good(bends: [Bend], previous: Direction?, run: [Size], other: [Size]) -> Bool {
  waits_spec(bends, run) < waits_spec(bends, other)
    or (waits_spec(bends, run) == waits_spec(bends, other)
      and turnovers_spec(bends, previous, run) <= turnovers_spec(bends, previous, other))
}

pub fn find(part: Part) -> Outcome {
  claim (result is :too_many_bends) == (part.bends.size > 10)
  claim if result is :found(run) { is_order(part, run) }

  // It's stuck only if no order works, and no order is better than the one found.
  claim if result is :stuck(next, _) {
    next < part.bends.size and every other: List<Size> { not is_order(part, other) }
  }

  claim if result is :found(run) {
    every other: List<Size> {
      if is_order(part, other) { is_as_good(part.bends, none, run, other) }
    }
  }

  // No hem is closed with a wall standing, unless every order that works has one that is.
  claim if result is :found(run) {
    every other: List<Size> {
      if is_order(part, other) and closes_first(part.bends, other) { closes_first(part.bends, run) }
    }
  }

  if part.bends.size > max_bends { return :too_many_bends }

  bends = all_bends(part)
  var known: Known = Map()
  run = best_run(part, bends, none, edit known)
  proof is_order_if_full(part, run)
  prove every other: List<Size> {
    if is_order(part, other) { other.size == bends.size }
  } by {
    is_order_if_full(part, other)  // So if the longest run falls short, there's no order.
  }

  prove every other: List<Size> {
    closes_first(part.bends, other) == (waits_spec(part.bends, other) == 0)
  } by {
    closes_first_if_no_waits(part.bends, other)
  }

  left = bends.filter(i => not run.has(i))
  next = left.first() else return :found(run)
  :stuck(next, step.failure(part, next, left[1..]) else panic("no run is longer"))
}

fn all_bends(part: Part) -> List<Size> {
  claim result.size == part.bends.size and every i in 0..result.size { result[i] == i }

  List.filled_by(part.bends.size, i => Size(i))
}

// Returns the longest run of the bends in `unmade` that works. If several make them all, it's the
// one that costs least, after a step that bent it `previous`. Any tie goes to the lowest bends.
fn best_run(part: Part, unmade: [Size], previous: Direction?, edit known: Known) -> List<Size> {
  proved require is_right(known, part)
  claim is_right(known, part)
  claim is_best(part, unmade, previous, result)

  var best = List<Size>()
  for at, first in unmade {
    invariant is_right(known, part) and works(part, unmade, best)
    invariant beats_all(part, unmade, previous, best, unmade[..at])

    rest = unmade.filter(i => i != first)
    key = (first, rest)
    if not known.has(key) {
      var run = List<Size>()
      if step.failure(part, first, rest) is none {
        run = [first] + best_run(part, rest, part.bends[first].direction, edit known)
      }

      prove is_best_from(part, first, rest, run)
      known[key] = run
    }

    run = known[key]
    proof best_from_step(part, unmade, previous, first, run)
    is_better = run.size > best.size
      or (run.size == unmade.size
        and cost(part.bends, previous, run) < cost(part.bends, previous, best))
    if is_better { best = run }
  }

  best
}

fn cost(bends: [Bend], previous: Direction?, run: [Size]) -> (Int, Int) {
  (waits(bends, run), turnovers(bends, previous, run))
}

// A bend that has to be closed waits once for each earlier bend that doesn't. Some parts can only
// be made with a wait, as when a closed hem would hit the die in a later step.
fn waits(bends: [Bend], run: [Size]) -> Int {
  claim result == waits_spec(bends, run)

  first = bends[run.first() else return 0]
  later = waits(bends, run[1..])
  if step.needs_closing(first) { return later }
  later + run[1..].count(i => step.needs_closing(bends[i]))
}

fn turnovers(bends: [Bend], previous: Direction?, run: [Size]) -> Int {
  claim result == turnovers_spec(bends, previous, run)

  direction = bends[run.first() else return 0].direction
  turnovers(bends, direction, run[1..]) + if previous == direction.opposite() { 1 } else { 0 }
}
