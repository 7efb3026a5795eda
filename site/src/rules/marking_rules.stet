// What a fair mark is, for each kind of question. None of this is built into the page.
part of marking

// Every cycle notation for the answer is accepted, and nothing else is.
pub spec fn is_fair_to_cycles(given: Mark, problem: Problem, written: [Cycle]) -> Bool {
  meant = cycles.product(written, problem.direction)
  match given {
    :right => is_notation_for(written, problem.target())
    :wrong(mistake) => are_disjoint(written)
      and not is_notation_for(written, problem.target())
      and meant != problem.target()
      and mistake.reports(problem, :permutation(meant), written)
    :overlapping(point, is_equal) => cycles.is_in_two(written, point)
      and not are_disjoint(written)
      and is_equal == (meant == problem.target())
    :not_a_swap(_) => false
  }
}

// Any swaps will do if they make the permutation in the course's direction.
pub spec fn is_fair_to_swaps(given: Mark, problem: Problem, written: [Cycle]) -> Bool {
  meant = cycles.product(written, problem.direction)
  are_swaps = every cycle in written { cycle.points.size <= 2 }
  match given {
    :right => are_swaps and meant == problem.target()
    :wrong(mistake) => are_swaps
      and meant != problem.target()
      and mistake.reports(problem, :permutation(meant), written)
    :not_a_swap(long) => written.has(long) and long.points.size > 2
    :overlapping(_, _) => false
  }
}

// The one count that's accepted is the first that restores the start.
pub spec fn is_fair_to_count(given: Mark, problem: Problem, count: notation.Count) -> Bool {
  is_first = restores_start(problem.target(), count)
    and every fewer in 1..count { not restores_start(problem.target(), fewer) }
  match given {
    :right => is_first
    :wrong(mistake) => not is_first and mistake.reports(problem, :count(count), [])
    else => false
  }
}

spec fn Mistake.reports(self, problem: Problem, answer: Answer, written: [Cycle]) -> Bool {
  @answer == answer and @written == written and @slip == slips.diagnose(problem, answer)
}

// From the keys that she presses to the mark: any spelling of any cycle notation is right if it's
// one for the answer, and wrong if it's one for another permutation.
pub proof fn every_notation_is_accepted(
  problem: Problem,
  typed: Str,
  written: List<Cycle>,
  hers: Permutation,
) {
  require not problem.is_about_order() and not problem.is_about_swaps()
  require notation.is_spelling_of(typed, written) and cycles.are_within(written, problem.size)
  require is_notation_for(written, hers)
  claim if hers == problem.target() {
    mark(problem, typed) is :right
  } else {
    mark(problem, typed) is :wrong(mistake) and mistake.answer == :permutation(hers)
  }

  notation_has_one_meaning(written, hers, problem.target())
  notation_has_one_meaning(written, hers, cycles.product(written, problem.direction))
}

// Whatever the dealt question, an answer that would be right in the other direction is wrong in
// hers, and she's told why.
pub proof fn backward_is_always_caught(problem: Problem, typed: Str) {
  spec mirrored = Problem { ..problem, direction: problem.direction.opposite() }

  require problem.question is :product(_) | :inverse_of_product(_) | :into_swaps(_)
  require mark(mirrored, typed) succeeds and mark(mirrored, typed) is :right

  claim mark(problem, typed) is :wrong(mistake) and mistake.slip == Slip.backward

  written = notation.read_cycles(typed, problem.size)
  meant = cycles.product(written, problem.direction)
  if problem.question is :into_swaps(_) {
    cycles.swaps_read_backward(written, problem.direction)
  } else {
    notation_has_one_meaning(written, meant, mirrored.target())
  }

  slips.backward_is_wrong_and_named(problem, meant)
}
