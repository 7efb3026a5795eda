// Marking an answer. What counts is the permutation that it stands for, and never its spelling.
import ./cycles { Cycle, are_disjoint, is_notation_for, notation_has_one_meaning }
import ./notation
import ./permutation { Permutation, Point, last_point, restores_start }
import ./problem { Answer, Pair, Problem }
import ./slips { Slip }

// `written` is what she wrote, and is empty if she gave a count.
pub data Mistake { answer: Answer, written: List<Cycle>, slip: Slip? }

// The last two are neither right nor wrong, since they aren't yet in the form that was asked for.
pub type Mark =
  | right
  | wrong(Mistake)
  | overlapping(point: Point, is_equal: Bool)
  | not_a_swap(Cycle)

// Fails with `notation.Unreadable` if the text isn't an answer.
pub fn mark(problem: Problem, typed: Str) -> Mark {
  if problem.form().asks_for_count() { return mark_count(problem, notation.read_count(typed)) }
  written = notation.read_cycles(typed, problem.size)
  if problem.form() == :into_swaps {
    mark_swaps(problem, written)
  } else {
    mark_cycles(problem, written)
  }
}

fn mark_cycles(problem: Problem, written: [Cycle]) -> Mark {
  // Every cycle notation for the answer is accepted, and nothing else is.
  claim (result is :right) == is_notation_for(written, problem.target())

  meant = cycles.product(written, problem.direction)

  // Disjoint cycles are a notation for their own product, and for nothing else.
  proof if are_disjoint(written) { notation_has_one_meaning(written, meant, problem.target()) }
  if cycles.shared_point(written) is some(point) {
    return :overlapping(point, meant == problem.target())
  }

  if meant == problem.target() { :right } else { wrong(problem, :permutation(meant), written) }
}

fn mark_swaps(problem: Problem, written: [Cycle]) -> Mark {
  // Any swaps will do if they make the permutation in the course's direction.
  claim (result is :right)
    == (written.all(cycle => cycle.points.size <= 2)
      and cycles.product(written, problem.direction) == problem.target())

  if written.first_where(cycle => cycle.points.size > 2) is some(long) { return :not_a_swap(long) }
  meant = cycles.product(written, problem.direction)
  if meant == problem.target() { :right } else { wrong(problem, :permutation(meant), written) }
}

fn mark_count(problem: Problem, count: notation.Count) -> Mark {
  // The one count that's accepted is the first that restores the start.
  claim (result is :right)
    == (restores_start(problem.target(), count)
      and every fewer in 1..count { not restores_start(problem.target(), fewer) })

  if count == problem.target().order() { :right } else { wrong(problem, :count(count), []) }
}

fn wrong(problem: Problem, answer: Answer, written: [Cycle]) -> Mark {
  :wrong(Mistake { answer, written, slip: slips.diagnose(problem, answer) })
}

// Whatever the product, an answer in the other direction is wrong, and she's told why.
pub proof fn backward_is_always_caught(problem: Problem, pair: Pair, written: [Cycle]) {
  require problem.question == :product(pair)
  require is_notation_for(written, pair.product(problem.direction.opposite()))
  claim if mark_cycles(problem, written) returns marked {
    marked is :wrong(mistake) and mistake.slip == Slip.backward
  }

  notation_has_one_meaning(
    written,
    cycles.product(written, problem.direction),
    pair.product(problem.direction.opposite()),
  )
  slips.backward_is_wrong_and_named(problem, pair.product(problem.direction.opposite()))
}
