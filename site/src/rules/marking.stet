// Marking an answer. What counts is the permutation that it stands for, and never its spelling.
import ./cycles { Cycle, are_disjoint, is_notation_for, notation_has_one_meaning }
import ./notation
import ./permutation { Permutation, Point, restores_start }
import ./problem { Answer, Problem }
import ./slips { Slip }

part marking_rules

// `written` is what she wrote, and is empty if she gave a count.
pub data Mistake { answer: Answer, written: List<Cycle>, slip: Slip? }

// It's a wrong answer to this problem, of the kind that was asked for, and has the right diagnosis.
pub fn Mistake.is_made_on(self, problem: Problem) -> Bool {
  @answer != problem.solution() and @slip == slips.diagnose(problem, @answer) and match @answer {
    :count(count) => problem.answered_as().asks_for_count() and 1 <= count <= 999
    :permutation(hers) => not problem.answered_as().asks_for_count()
      and hers == cycles.product(@written, problem.direction)
  }
}

// The last two are neither right nor wrong, since they aren't yet in the form that was asked for.
pub type Mark =
  | right
  | wrong(Mistake)
  | overlapping(point: Point, is_equal: Bool)
  | not_a_swap(Cycle)

// Fails with `notation.Unreadable` if the text isn't an answer.
pub fn mark(problem: Problem, typed: Str) -> Mark {
  // Text is refused only if it can't be read as the kind of answer that was asked for.
  claim succeeds
    == if problem.is_about_order() {
      notation.read_count(typed) succeeds
    } else {
      notation.read_cycles(typed, problem.size) succeeds
    }

  claim if succeeds {
    if problem.is_about_order() {
      is_fair_to_count(result, problem, notation.read_count(typed))
    } else if problem.is_about_swaps() {
      is_fair_to_swaps(result, problem, notation.read_cycles(typed, problem.size))
    } else {
      is_fair_to_cycles(result, problem, notation.read_cycles(typed, problem.size))
    }
  }

  // A right answer is never called wrong.
  claim if succeeds and result is :wrong(mistake) { mistake.is_made_on(problem) }

  // Whatever she types, she gets a mark or some advice.
  claim never panics
  claim terminates

  if problem.answered_as().asks_for_count() {
    return mark_count(problem, notation.read_count(typed))
  }

  written = notation.read_cycles(typed, problem.size)
  if problem.answered_as() == :into_swaps {
    mark_swaps(problem, written)
  } else {
    mark_cycles(problem, written)
  }
}

fn mark_cycles(problem: Problem, written: [Cycle]) -> Mark {
  claim is_fair_to_cycles(result, problem, written)

  meant = cycles.product(written, problem.direction)

  // Disjoint cycles are a notation for their own product, and for nothing else.
  proof if are_disjoint(written) { notation_has_one_meaning(written, meant, problem.target()) }
  if cycles.shared_point(written) is some(point) {
    return :overlapping(point, meant == problem.target())
  }

  if meant == problem.target() { :right } else { wrong(problem, :permutation(meant), written) }
}

fn mark_swaps(problem: Problem, written: [Cycle]) -> Mark {
  claim is_fair_to_swaps(result, problem, written)

  if written.first_where(cycle => cycle.points.size > 2) is some(long) { return :not_a_swap(long) }
  meant = cycles.product(written, problem.direction)
  if meant == problem.target() { :right } else { wrong(problem, :permutation(meant), written) }
}

fn mark_count(problem: Problem, count: notation.Count) -> Mark {
  claim is_fair_to_count(result, problem, count)

  if count == problem.target().order() { :right } else { wrong(problem, :count(count), []) }
}

fn wrong(problem: Problem, answer: Answer, written: [Cycle]) -> Mark {
  :wrong(Mistake { answer, written, slip: slips.diagnose(problem, answer) })
}
