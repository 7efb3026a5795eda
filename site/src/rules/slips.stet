// The shortcuts that students take, and the answers that each one leads to.
import ./cycles
import ./problem { Answer, Form, Problem }

// If two slips would explain an answer, it's put down to the one that's higher here.
pub table Slip       | title: Str {
  backward           | "Composing backward"
  one_cycle          | "Stopping after one cycle"
  added_lengths      | "Adding the lengths"
  multiplied_lengths | "Multiplying the lengths"
  wrong_way_round    | "Going the wrong way round"
  not_multiplied_out | "Measuring before multiplying"
}

pub table can_happen(slip: Slip, form: Form) -> Bool {
  :backward                             | :product or :inverse_of_product or :into_swaps => true
  :one_cycle                            | _                           => true
  :added_lengths or :multiplied_lengths | :order or :order_of_product => true
  :wrong_way_round                      | :inverse or :inverse_of_product or :power or :into_cycles => true
  :not_multiplied_out                   | :order_of_product           => true
  _                                     | _                           => false
}

// The answers that someone who takes the shortcut might give. On some problems, they'd be right.
pub fn Slip.answers(self, problem: Problem) -> List<Answer> {
  if not can_happen(self, problem.form()) { return [] }
  match self {
    :backward => [composed_backward(problem)]
    :one_cycle => stopped_early(problem)
    :added_lengths => [:count(cycles.lengths_of(problem.target()).sum())]
    :multiplied_lengths => [:count(multiply_all(cycles.lengths_of(problem.target())))]
    :wrong_way_round => gone_the_wrong_way(problem)
    :not_multiplied_out => measured_as_written(problem)
  }
}

fn composed_backward(problem: Problem) -> Answer {
  // Swaps that make the target in the other direction make its inverse in this one.
  if problem.form() == :into_swaps { return :permutation(problem.target().inverse()) }
  Problem { ..problem, direction: problem.direction.opposite() }.solution()
}

// She has one of the cycles, or all of them but one.
fn stopped_early(problem: Problem) -> List<Answer> {
  all = cycles.cycles_of(problem.target())
  if problem.form().asks_for_count() { return all.map(cycle => Answer.count(cycle.points.size)) }
  var answers = all.map(cycle => Answer.permutation(cycle.permutation()))
  if all.size > 2 {
    for cycle in all {
      answers.push(:permutation(problem.target().then(cycle.permutation().inverse())))
    }
  }

  answers
}

fn multiply_all(lengths: [Int]) -> Int {
  var total = 1
  for length in lengths { total *= length }

  total
}

// She didn't reverse the cycles, dropped an exponent's sign, or read two rows from the bottom up.
fn gone_the_wrong_way(problem: Problem) -> List<Answer> {
  if problem.question is :power(_, exponent) and exponent > 0 { return [] }
  [:permutation(problem.target().inverse())]
}

// She takes the least common multiple of the factors' cycle lengths, though the cycles overlap.
fn measured_as_written(problem: Problem) -> List<Answer> {
  pair = problem.pair() else return []
  (left, right) = (pair.left.order(), pair.right.order())
  [:count(left / left.gcd(right) * right)]
}

// True if the shortcut can be taken on this problem, and every answer that it gives is wrong.
pub fn Slip.fails_on(self, problem: Problem) -> Bool {
  answers = @answers(problem)
  not answers.is_empty() and not answers.has(problem.solution())
}

pub fn diagnose(problem: Problem, wrong: Answer) -> Slip? {
  claim match result {
    some(slip) => slip.answers(problem).has(wrong) and can_happen(slip, problem.form())
    none => every slip: Slip { not slip.answers(problem).has(wrong) }
  }

  Slip.all.first_where(slip => slip.answers(problem).has(wrong))
}

// True if no wrong answer could have come from two shortcuts, as 4 could from (1 2)(3 4).
pub fn tells_slips_apart(problem: Problem) -> Bool {
  Slip.all.all(slip => {
    slip.answers(problem)
      .all(answer => answer == problem.solution() or diagnose(problem, answer) == slip)
  })
}
