// Finds the order in which to make a part's bends. A run is some of them, made one after another.
import ./bend { Bend, Direction }
import ./part { Part }
import ./step { Failure }

// The search takes twice as long for each bend that's added.
pub const max_bends = 10

// Bends are given by their indexes in the part.
pub type Outcome = found(List<Size>) | stuck(next: Size, Failure) | too_many_bends

// The best run that starts with a step, by that step's bend and the bends that it leaves unmade.
// It's empty if the step fails. Many runs lead to the same step, and this has it tried only once.
type Known = Map<(Size, List<Size>), List<Size>>

pub fn find(part: Part) -> Outcome {
  if part.bends.size > max_bends { return :too_many_bends }

  bends = List.filled_by(part.bends.size, i => Size(i))
  var known: Known = Map()
  run = best_run(part, bends, none, edit known)
  left = bends.filter(i => not run.has(i))
  next = left.first() else return :found(run)
  :stuck(next, step.failure(part, next, left[1..]) else panic("no run is longer"))
}

// Returns the longest run of the bends in `unmade` that works. If several make them all, it's the
// one that turns the sheet over least, after a step that bent it `previous`. Any tie goes to the
// lowest bends.
fn best_run(part: Part, unmade: [Size], previous: Direction?, edit known: Known) -> List<Size> {
  var best = List<Size>()
  for first in unmade {
    rest = unmade.filter(i => i != first)
    key = (first, rest)
    if not known.has(key) {
      var run = List<Size>()
      if step.failure(part, first, rest) is none {
        run = [first] + best_run(part, rest, part.bends[first].direction, edit known)
      }

      known[key] = run
    }

    run = known[key]
    is_better = run.size > best.size
      or (run.size == unmade.size
        and turnovers(part.bends, previous, run) < turnovers(part.bends, previous, best))
    if is_better { best = run }
  }

  best
}

// How often a run turns the sheet over, after a step that bent it `previous`.
fn turnovers(bends: [Bend], previous: Direction?, run: [Size]) -> Int {
  direction = bends[run.first() else return 0].direction
  turnovers(bends, direction, run[1..]) + if previous == direction.opposite() { 1 } else { 0 }
}
