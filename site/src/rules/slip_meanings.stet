// What each shortcut means, point by point. The claims hold the predictions to this, so keep it
// apart from the code that makes them. None of it is built into the page.
part of slips

// True if someone who takes the shortcut could give this answer.
pub spec fn Slip.leads_to(self, problem: Problem, answer: Answer) -> Bool {
  lengths = cycles.cycles_of(problem.target()).map(cycle => cycle.points.size)
  match self {
    :backward if problem.question is :homework(own) => is_backward_on_homework(own, answer)
    :backward => answer is :permutation(hers) and is_backward(problem, hers)
    :one_cycle => is_stopped_early(problem, answer)

    // The identity has no lengths to add.
    :added_lengths if problem.question is :homework(_) and lengths.is_empty() => false
    :added_lengths =>
      problem.is_about_order() and answer is :count(count) and is_sum_of_lengths(problem, count)
    :multiplied_lengths =>
      problem.is_about_order() and answer is :count(count) and count == multiplied_together(lengths)
    :wrong_way_round => answer is :permutation(hers) and is_wrong_way_round(problem, hers)
    :not_multiplied_out if problem.question is :homework(own) => own.asked == :order
      and answer is :count(count)
      and is_first_common_multiple(count, own.factor_orders)
    :not_multiplied_out => is_measured_as_written(problem, answer)
  }
}

// Whichever shortcut she takes, if it gives a wrong answer, then that's the one that she's told of.
pub spec fn names_every_slip(problem: Problem) -> Bool {
  every slip: Slip {
    every answer: Answer {
      if slip.leads_to(problem, answer) and answer != problem.solution() {
        diagnose(problem, answer) == slip
      }
    }
  }
}

// On a dealt problem, composing backward never happens to work, and is never put down to another
// shortcut.
pub proof fn backward_is_wrong_and_named(problem: Problem, hers: Permutation) {
  require Slip.backward.leads_to(problem, :permutation(hers))
    and problem.question is not :homework(_)
  claim hers != problem.target()
  claim diagnose(problem, :permutation(hers)) == Slip.backward
}

// If stopping after one cycle is said to fail on a power, then raising just one of σ's cycles never
// gives the answer.
pub proof fn one_cycle_is_not_the_power(
  problem: Problem,
  sigma: Permutation,
  exponent: Exponent,
  cycle: Cycle,
) {
  require problem.question == :power(sigma, exponent) and Slip.one_cycle.fails_on(problem)
  require cycles.cycles_of(sigma).has(cycle)
  claim cycle.permutation().power(exponent) != problem.target()

  is_raised_alone(problem.target(), sigma, exponent, cycle)
}

spec fn is_backward(problem: Problem, hers: Permutation) -> Bool {
  other_way = problem.direction.opposite()
  every point in 1..=last_point {
    match problem.question {
      :product(pair) => hers.image(point) == pair.sends(point, other_way)
      :inverse_of_product(pair) => hers.image(pair.sends(point, other_way)) == point
      :into_swaps(given) => hers.image(given.sigma.image(point)) == point
      else => false
    }
  }
}

// It would be right in the other direction, or it's swaps that make the result when they're read
// that way.
spec fn is_backward_on_homework(own: Homework, answer: Answer) -> Bool {
  match (own.asked, answer) {
    (:cycles, :permutation(hers)) => hers == own.other_way
    (:order, :count(count)) => count == own.other_way.order()
    (:swaps, :permutation(hers)) => undoes(hers, own.other_way) or undoes(hers, own.sigma)
    else => false
  }
}

spec fn undoes(hers: Permutation, sigma: Permutation) -> Bool {
  every point in 1..=last_point { hers.image(sigma.image(point)) == point }
}

spec fn is_stopped_early(problem: Problem, answer: Answer) -> Bool {
  match answer {
    :count(count) => problem.is_about_order()
      and any cycle in cycles.cycles_of(problem.target()) { count == cycle.points.size }
    :permutation(hers) => (not problem.is_about_order() and is_part_of(hers, problem.target()))
      or (problem.question is :power(sigma, exponent) and raises_only_one(hers, sigma, exponent))
  }
}

// One cycle of σ may become several cycles of the power, or none.
spec fn raises_only_one(hers: Permutation, sigma: Permutation, exponent: Exponent) -> Bool {
  any cycle in cycles.cycles_of(sigma) { keeps_only(hers, sigma.power(exponent), cycle) }
}

spec fn is_part_of(hers: Permutation, target: Permutation) -> Bool {
  all = cycles.cycles_of(target)
  (any cycle in all { keeps_only(hers, target, cycle) })
    or (all.size > 2 and any cycle in all { leaves_out(hers, target, cycle) })
}

spec fn keeps_only(hers: Permutation, target: Permutation, cycle: Cycle) -> Bool {
  every point in 1..=last_point {
    hers.image(point) == if cycle.points.has(point) { target.image(point) } else { point }
  }
}

spec fn leaves_out(hers: Permutation, target: Permutation, cycle: Cycle) -> Bool {
  every point in 1..=last_point {
    hers.image(point) == if cycle.points.has(point) { point } else { target.image(point) }
  }
}

// She writes no fixed points, or those that the question involves, or all up to its highest number.
spec fn is_sum_of_lengths(problem: Problem, count: Int) -> Bool {
  is_highest = 0 <= count <= last_point and every point in 1..=last_point {
    if point >= count { problem.involves(point) == (point == count) }
  }

  count == cycles.cycles_of(problem.target()).map(cycle => cycle.points.size).sum()
    or count == permutation.points_up_to(last_point).count(point => problem.involves(point))
    or is_highest
}

spec fn is_wrong_way_round(problem: Problem, hers: Permutation) -> Bool {
  could_turn_round = match problem.question {
    :inverse(_) | :inverse_of_product(_) | :into_cycles(_) => true
    :power(_, exponent) => exponent <= 0
    :homework(own) => own.asked == :cycles and any exponent in own.exponents { exponent < 0 }
    else => false
  }

  could_turn_round and undoes(hers, problem.target())
}

spec fn is_measured_as_written(problem: Problem, answer: Answer) -> Bool {
  problem.question is :order_of_product(pair)
    and answer is :count(count)
    and is_least_common_multiple(count, pair.left.order(), pair.right.order())
}

spec fn multiplied_together(lengths: [Int]) -> Int {
  last = lengths.last() else return 1
  multiplied_together(lengths[..lengths.size - 1]) * last
}

spec fn is_least_common_multiple(count: Int, a: Int, b: Int) -> Bool {
  require a >= 1 and b >= 1

  count >= 1
    and count % a == 0
    and count % b == 0
    and every fewer in 1..count { fewer % a != 0 or fewer % b != 0 }
}

// No answer is above 999.
spec fn is_first_common_multiple(count: Int, orders: [Size]) -> Bool {
  require every order in orders { order >= 1 }

  1 <= count <= 999
    and is_common_multiple(count, orders)
    and every fewer in 1..count { not is_common_multiple(fewer, orders) }
}

spec fn is_common_multiple(count: Int, orders: [Size]) -> Bool {
  require every order in orders { order >= 1 }

  every order in orders { count % order == 0 }
}

proof fn only_one_is_first(first: Int, orders: [Size]) {
  require (every order in orders { order >= 1 }) and is_first_common_multiple(first, orders)
  claim every count: Int { (count == first) == is_first_common_multiple(count, orders) }
}

proof fn only_one_undoes(pair: Pair, direction: Direction, inverse: Permutation) {
  require every point in 1..=last_point { inverse.image(pair.sends(point, direction)) == point }
  claim every hers: Permutation {
    (hers == inverse)
      == every point in 1..=last_point { hers.image(pair.sends(point, direction)) == point }
  } by {
    prove every point in 1..=last_point { pair.sends(inverse.image(point), direction) == point }
  }
}

proof fn is_kept_alone(hers: Permutation, target: Permutation, cycle: Cycle) {
  require cycles.follows(cycle, target)
  claim (hers == cycle.permutation()) == keeps_only(hers, target, cycle)
}

proof fn is_raised_alone(hers: Permutation, sigma: Permutation, exponent: Exponent, cycle: Cycle) {
  require cycles.follows(cycle, sigma)
  claim (hers == cycle.permutation().power(exponent))
    == keeps_only(hers, sigma.power(exponent), cycle)

  prove every point in 1..=last_point {
    cycle.points.has(point) == cycle.points.has(sigma.image(point))
  } by {
    cycles.is_closed(cycle, sigma, point)
  }

  if exponent < 0 {
    repeats_agree(cycle, cycle.permutation().inverse(), sigma.inverse(), -exponent)
  } else {
    repeats_agree(cycle, cycle.permutation(), sigma, exponent)
  }
}

proof fn repeats_agree(cycle: Cycle, alone: Permutation, whole: Permutation, times: Size) {
  require every point in 1..=last_point {
    cycle.points.has(point) == cycle.points.has(whole.image(point))
      and alone.image(point) == if cycle.points.has(point) { whole.image(point) } else { point }
  }

  claim every point in 1..=last_point {
    cycle.points.has(point) == cycle.points.has(after_repeats(whole, point, times))
      and after_repeats(alone, point, times)
        == if cycle.points.has(point) { after_repeats(whole, point, times) } else { point }
  }

  if times > 0 { repeats_agree(cycle, alone, whole, times - 1) }
}

proof fn only_one_is_least(least: Int, a: Int, b: Int) {
  require a >= 1 and b >= 1 and is_least_common_multiple(least, a, b)
  claim every count: Int { (count == least) == is_least_common_multiple(count, a, b) }
}

// A smaller common multiple would either leave a remainder that's smaller still, or divide this one
// and so show a common divisor that's larger than the greatest.
proof fn no_smaller_multiple(a: Int, b: Int, greatest: Int, multiple: Int, fewer: Int) {
  require a >= 1 and b >= 1 and greatest >= 1 and a % greatest == 0 and b % greatest == 0
  require every divisor: Int {
    if divisor > 0 and a % divisor == 0 and b % divisor == 0 { greatest % divisor == 0 }
  }

  require a <= Int.max_value() and 1 <= fewer < multiple
  require multiple == a / greatest * b and multiple == b / greatest * a
  decreases fewer
  claim fewer % a != 0 or fewer % b != 0

  if fewer % a != 0 or fewer % b != 0 { return }
  (times, rest) = (multiple / fewer, multiple % fewer)
  if rest > 0 {
    prove rest == (b / greatest - times * (fewer / a)) * a
    prove rest == (a / greatest - times * (fewer / b)) * b
    no_smaller_multiple(a, b, greatest, multiple, rest)
  } else {
    prove b == fewer / a * (times * greatest) and a == fewer / b * (times * greatest)
    prove greatest % (times * greatest) == 0
  }
}
