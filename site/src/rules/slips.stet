// The shortcuts that students take, and the answers that each one leads to.
//
// The page says "shortcut" for four things that the code keeps apart:
// - A slip is the kind of shortcut, such as composing backward.
// - A trap is the slip that a problem was dealt to defeat (dealer.stet and round.stet).
// - A habit is what her progress keeps for a slip on one form of question: how often she has been
//   caught, and how many problems she owes (progress.stet).
// - A catch is a slip that she has taken on one problem of her own, which is kept so that it isn't
//   counted twice (catches.stet). In the drill, a Round keeps these itself, as `caught`.
import ./cycles { Cycle }
import ./direction { Direction }
import ./homework { Homework }
import ./permutation { Permutation, after_repeats, last_point }
import ./problem { Answer, Exponent, Form, Pair, Problem }

part slip_meanings

// If two slips would explain an answer, it's put down to the one that's higher here.
pub table Slip       | title: Str {
  backward           | "Composing backward"
  one_cycle          | "Stopping after one cycle"
  added_lengths      | "Adding the lengths"
  multiplied_lengths | "Multiplying the lengths"
  wrong_way_round    | "Going the wrong way round"
  not_multiplied_out | "Measuring before multiplying"
}

pub table can_happen(slip: Slip, form: Form) -> Bool {
  :backward                             | :product or :inverse_of_product or :into_swaps => true
  :one_cycle                            | _                           => true
  :added_lengths or :multiplied_lengths | :order or :order_of_product => true
  :wrong_way_round                      | :inverse or :inverse_of_product or :power or :into_cycles => true
  :not_multiplied_out                   | :order_of_product           => true
  _                                     | _                           => false
}

// The form of question in which she owes problems for taking this shortcut.
pub fn Slip.owed_in(self, problem: Problem) -> Form {
  if problem.question is not :homework(_) { return problem.answered_as() }
  match self {
    :backward => :product
    :wrong_way_round => :inverse
    :not_multiplied_out => :order_of_product
    else => problem.answered_as()
  }
}

// The answers that someone who takes the shortcut might give. On some problems, they'd be right.
pub fn Slip.answers(self, problem: Problem) -> List<Answer> {
  claim every answer: Answer { result.has(answer) == @leads_to(problem, answer) }
  claim never panics
  claim terminates

  if problem.question is :homework(own) { return @answers_to_homework(problem, own) }
  if not can_happen(self, problem.answered_as()) { return [] }
  match self {
    :backward => [composed_backward(problem)]
    :one_cycle => stopped_early(problem)
    :added_lengths => sums_of_lengths(problem)
    :multiplied_lengths => [product_of_lengths(problem)]
    :wrong_way_round => gone_the_wrong_way(problem)
    :not_multiplied_out => measured_as_written(problem)
  }
}

fn Slip.answers_to_homework(self, problem: Problem, own: Homework) -> List<Answer> {
  proved require problem.question == :homework(own)
  claim every answer: Answer { result.has(answer) == @leads_to(problem, answer) }
  claim never panics
  claim terminates

  match (self, own.asked) {
    (:backward, :cycles) => [:permutation(own.other_way)]
    (:backward, :order) => [:count(own.other_way.order())]

    // Swaps that make something in the other direction make its inverse in this one.
    (:backward, :swaps) => [
      :permutation(own.other_way.inverse()), :permutation(own.sigma.inverse()),
    ]
    (:one_cycle, _) => stopped_early(problem)
    (:added_lengths, :order) if own.sigma != permutation.identity() => sums_of_lengths(problem)
    (:multiplied_lengths, :order) => [product_of_lengths(problem)]
    (:wrong_way_round, :cycles) if own.exponents.any(exponent => exponent < 0) => [
      :permutation(own.sigma.inverse()),
    ]
    (:not_multiplied_out, :order) => first_common_multiple(own.factor_orders)
    else => []
  }
}

// The list is empty if that's more than she can answer.
fn first_common_multiple(orders: [Size]) -> List<Answer> {
  proved require every order in orders { order >= 1 }
  claim every answer: Answer {
    result.has(answer) == (answer is :count(count) and is_first_common_multiple(count, orders))
  }

  for count in 1..=999 {
    if orders.any(order => count % order != 0) { continue }
    proof only_one_is_first(count, orders)
    return [:count(count)]
  }

  []
}

fn composed_backward(problem: Problem) -> Answer {
  proved require can_happen(:backward, problem.answered_as())
    and problem.question is not :homework(_)
  claim every answer: Answer {
    (answer == result) == (answer is :permutation(hers) and is_backward(problem, hers))
  }

  // Swaps that make the target in the other direction make its inverse in this one.
  if problem.answered_as() == :into_swaps { return :permutation(problem.target().inverse()) }
  mirrored = Problem { ..problem, direction: problem.direction.opposite() }
  proof if problem.question is :inverse_of_product(pair) {
    only_one_undoes(pair, mirrored.direction, mirrored.target())
  }

  mirrored.solution()
}

// She has one of the answer's cycles, or all of them but one, or has raised only one of σ's.
fn stopped_early(problem: Problem) -> List<Answer> {
  claim every answer: Answer { result.has(answer) == is_stopped_early(problem, answer) }

  if problem.question is :power(sigma, exponent) {
    return some_cycles_of(problem.target()) + each_cycle_raised(sigma, exponent)
  }

  if not problem.answered_as().asks_for_count() { return some_cycles_of(problem.target()) }
  cycles.cycles_of(problem.target()).map(cycle => Answer.count(cycle.points.size))
}

fn some_cycles_of(target: Permutation) -> List<Answer> {
  claim every answer: Answer {
    result.has(answer) == (answer is :permutation(hers) and is_part_of(hers, target))
  }

  all = cycles.cycles_of(target)
  single = all.map(cycle => Answer.permutation(cycle.permutation()))
  prove every hers: Permutation {
    every cycle in all {
      (hers == cycle.permutation()) == keeps_only(hers, target, cycle)
    }
  } by {
    is_kept_alone(hers, target, cycle)
  }

  prove every answer: Answer {
    single.has(answer)
      == (answer is :permutation(hers) and any cycle in all { keeps_only(hers, target, cycle) })
  }

  if all.size <= 2 { return single }
  all_but_one = all.map(cycle => Answer.permutation(without(target, cycle)))
  prove every answer: Answer {
    all_but_one.has(answer)
      == (answer is :permutation(hers) and any cycle in all { leaves_out(hers, target, cycle) })
  }

  single + all_but_one
}

fn each_cycle_raised(sigma: Permutation, exponent: Exponent) -> List<Answer> {
  claim every answer: Answer {
    result.has(answer) == (answer is :permutation(hers) and raises_only_one(hers, sigma, exponent))
  }

  all = cycles.cycles_of(sigma)
  prove every hers: Permutation {
    every cycle in all {
      (hers == cycle.permutation().power(exponent))
        == keeps_only(hers, sigma.power(exponent), cycle)
    }
  } by {
    is_raised_alone(hers, sigma, exponent, cycle)
  }

  all.map(cycle => Answer.permutation(cycle.permutation().power(exponent)))
}

fn without(sigma: Permutation, cycle: Cycle) -> Permutation {
  proved require cycles.follows(cycle, sigma)
  claim every hers: Permutation { (hers == result) == leaves_out(hers, sigma, cycle) }

  prove every point in 1..=last_point {
    cycle.points.has(point) == cycle.points.has(sigma.image(point))
  } by {
    cycles.is_closed(cycle, sigma, point)
  }

  sigma.then(cycle.permutation().inverse())
}

// If she writes fixed points too, then the lengths add up to however many numbers she has written.
fn sums_of_lengths(problem: Problem) -> List<Answer> {
  claim every answer: Answer {
    result.has(answer) == (answer is :count(count) and is_sum_of_lengths(problem, count))
  }

  points = permutation.points_up_to(last_point)
  [
    :count(cycles.lengths_of(problem.target()).sum()),
    :count(points.count(point => problem.involves(point))),
    :count(points.last_where(point => problem.involves(point)) else 0),
  ]
}

fn product_of_lengths(problem: Problem) -> Answer {
  :count(multiply_all(cycles.lengths_of(problem.target())))
}

fn multiply_all(lengths: [Int]) -> Int {
  proved require lengths.size <= last_point
    and every length in lengths { 1 <= length <= last_point }
  claim result == multiplied_together(lengths)
  claim never panics

  var total = 1
  for at, length in lengths {
    invariant total == multiplied_together(lengths[..at]) and 1 <= total <= 9.power(at)

    total *= length
  }

  total
}

// She didn't reverse the cycles, dropped an exponent's sign, or read two rows from the bottom up.
fn gone_the_wrong_way(problem: Problem) -> List<Answer> {
  proved require can_happen(:wrong_way_round, problem.answered_as())
  claim every answer: Answer {
    result.has(answer) == (answer is :permutation(hers) and is_wrong_way_round(problem, hers))
  }

  if problem.question is :power(_, exponent) and exponent > 0 { return [] }
  [:permutation(problem.target().inverse())]
}

// She takes the least common multiple of the factors' cycle lengths, though the cycles overlap.
fn measured_as_written(problem: Problem) -> List<Answer> {
  proved require problem.answered_as() == :order_of_product
  claim every answer: Answer {
    result.has(answer) == is_measured_as_written(problem, answer)
  }

  pair = problem.pair() else return []
  [:count(least_common_multiple(pair.left.order(), pair.right.order()))]
}

fn least_common_multiple(a: Size, b: Size) -> Int {
  proved require 1 <= a <= permutation.order_bound and 1 <= b <= permutation.order_bound
  claim every count: Int { (count == result) == is_least_common_multiple(count, a, b) }
  claim never panics

  multiple = a / a.gcd(b) * b
  prove every fewer in 1..multiple { fewer % a != 0 or fewer % b != 0 } by {
    no_smaller_multiple(a, b, a.gcd(b), multiple, fewer)
  }

  proof only_one_is_least(multiple, a, b)
  multiple
}

// True if the shortcut can be taken on this problem, and every answer that it gives is wrong.
pub fn Slip.fails_on(self, problem: Problem) -> Bool {
  claim result
    == ((any answer: Answer { @leads_to(problem, answer) })
      and not @leads_to(problem, problem.solution()))

  answers = @answers(problem)
  not answers.is_empty() and not answers.has(problem.solution())
}

pub fn diagnose(problem: Problem, wrong: Answer) -> Slip? {
  // She's told of the first shortcut that leads to her answer, and never of one that doesn't.
  claim match result {
    some(named) => named.leads_to(problem, wrong)
      and can_happen(named, named.owed_in(problem))
      and every slip: Slip { Int(slip) >= Int(named) or not slip.leads_to(problem, wrong) }
    none => every slip: Slip { not slip.leads_to(problem, wrong) }
  }

  Slip.all.first_where(slip => slip.answers(problem).has(wrong))
}

// True if no wrong answer could have come from two shortcuts, as 4 could from (1 2)(3 4).
pub fn tells_slips_apart(problem: Problem) -> Bool {
  claim result == names_every_slip(problem)

  Slip.all.all(slip => {
    slip.answers(problem)
      .all(answer => answer == problem.solution() or diagnose(problem, answer) == slip)
  })
}
