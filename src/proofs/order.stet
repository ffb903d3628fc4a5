// Why the search finds the best run, though it tries each step only once.
part of order

// Whether `run` is as good as every run that works and starts with one of `firsts`.
spec fn beats_all(
  part: Part,
  unmade: [Size],
  previous: Direction?,
  run: [Size],
  firsts: [Size],
) -> Bool {
  every other: List<Size> {
    if works(part, unmade, other) and other.size > 0 and firsts.has(other[0]) {
      other.size <= run.size
        and (other.size < unmade.size or is_as_good(part.bends, previous, run, other))
    }
  }
}

spec fn is_best(part: Part, unmade: [Size], previous: Direction?, run: [Size]) -> Bool {
  works(part, unmade, run) and beats_all(part, unmade, previous, run, unmade)
}

spec fn is_best_from(part: Part, first: Size, rest: [Size], run: [Size]) -> Bool {
  if step.failure(part, first, rest) is not none { return run.is_empty() }
  first < part.bends.size
    and run.first() == first
    and is_best(part, rest, part.bends[first].direction, run[1..])
}

spec fn is_right(known: Known, part: Part) -> Bool {
  every key, run in known { is_best_from(part, key.0, key.1, run) }
}

// The best way on from a step is the same whatever came before it.
proof fn best_from_step(
  part: Part,
  unmade: [Size],
  previous: Direction?,
  first: Size,
  run: [Size],
) {
  require unmade.has(first), is_best_from(part, first, unmade.filter(i => i != first), run)
  claim works(part, unmade, run)
  claim beats_all(part, unmade, previous, run, [first])

  // However a run goes on to make them all, the same number of closings come after this step.
  rest = unmade.filter(i => i != first)
  prove every later: List<Size> {
    if works(part, rest, later) and later.size == rest.size {
      count_closings(part.bends, later) == count_closings(part.bends, rest)
    }
  } by {
    full_run_has_every_closing(part, rest, later)
  }
}

proof fn full_run_has_every_closing(part: Part, unmade: [Size], run: [Size]) {
  require works(part, unmade, run), run.size == unmade.size
  claim count_closings(part.bends, run) == count_closings(part.bends, unmade)

  if run.first() is some(first) {
    full_run_has_every_closing(part, unmade.filter(i => i != first), run[1..])
    closings_without(part.bends, unmade, first)
  }
}

proof fn closings_without(bends: [Bend], unmade: [Size], made: Size) {
  spec rest = unmade.filter(i => i != made)
  claim count_closings(bends, unmade) - count_closings(bends, rest)
    == if needs_closing_spec(bends, made) { unmade.size - rest.size } else { 0 }

  if unmade.size > 0 { closings_without(bends, unmade[..unmade.size - 1], made) }
}

proof fn is_order_if_full(part: Part, run: [Size]) {
  claim is_order(part, run) == (works(part, all_bends(part), run) and run.size == part.bends.size)

  if works(part, all_bends(part), run) { pigeonhole_in_range(run, i => i, 0, part.bends.size) }

  if is_order(part, run) { pigeonhole(all_bends(part), i => i, run) }
}

proof fn closes_first_if_no_waits(bends: [Bend], run: [Size]) {
  claim closes_first(bends, run) == (waits_spec(bends, run) == 0)

  if run.size > 0 { closes_first_if_no_waits(bends, run[1..]) }
}
