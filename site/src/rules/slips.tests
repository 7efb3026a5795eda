import ./notation { parse }
import ./problem { pair, posed, swaps_question }

fn written(text: Str) -> Answer { :permutation(parse(text)) }

test "the other direction's answer is put down to composing backward" {
  factors = pair("(1 3 2)", "(2 4)")
  expect diagnose(posed(:product(factors)), written("(1 3 4 2)")) == :backward
  expect diagnose(posed(:product(factors), direction: :left_to_right), written("(1 3 2 4)"))
    == :backward
  expect diagnose(posed(:inverse_of_product(factors)), written("(1 2 4 3)")) == :backward
  expect diagnose(posed(swaps_question("(1 2 3)")), written("(1 3 2)")) == :backward
}

test "some of the right cycles are put down to stopping early" {
  problem = posed(:inverse(parse("(1 2 3)(4 5)(6 7 8)")))
  for part in ["(1 3 2)", "(4 5)", "(1 3 2)(4 5)"] {
    expect diagnose(problem, written(part)) == :one_cycle
  }

  expect diagnose(problem, written("(1 2 3)")) is none
}

test "each wrong order has its own explanation" {
  problem = posed(:order(parse("(1 2)(3 4 5 6)")))
  expect diagnose(problem, :count(2)) == :one_cycle
  expect diagnose(problem, :count(6)) == :added_lengths
  expect diagnose(problem, :count(8)) == :multiplied_lengths
  expect diagnose(problem, :count(7)) is none
  expect diagnose(posed(:order_of_product(pair("(1 2)", "(2 3)"))), :count(2))
    == :not_multiplied_out
}

test "a power only goes the wrong way round if it's negative" {
  sigma = parse("(1 2 3 4 5)")
  expect diagnose(posed(:power(sigma, -2)), written("(1 3 5 2 4)")) == :wrong_way_round
  expect diagnose(posed(:power(sigma, 3)), written("(1 3 5 2 4)")) is none
}

test "a shortcut that happens to work doesn't fail" {
  expect not Slip.one_cycle.fails_on(posed(:inverse(parse("(1 2 3)"))))
  expect not Slip.one_cycle.fails_on(posed(:order(parse("(1 2)(3 4 5 6)"))))
  expect not Slip.added_lengths.fails_on(posed(:order(parse("(3 4 5)"))))
  expect not Slip.multiplied_lengths.fails_on(posed(:order(parse("(1 2)(3 4 5)"))))
  expect not Slip.added_lengths.fails_on(posed(:inverse(parse("(1 2)(3 4 5)"))))
  expect Slip.added_lengths.fails_on(posed(:order(parse("(1 2)(3 4 5)"))))
}

test "two and two can't tell adding from multiplying" {
  expect not tells_slips_apart(posed(:order(parse("(1 2)(3 4)"))))
  expect tells_slips_apart(posed(:order(parse("(1 2)(3 4 5)"))))
}

test "on a power, the one cycle that she stops after may be one of σ's" {
  expect not Slip.one_cycle.fails_on(posed(:power(parse("(1 2 3 4)"), 2)))
  expect not Slip.one_cycle.fails_on(posed(:power(parse("(1 2 3 4)(5 6)"), 2)))
  expect Slip.one_cycle.fails_on(posed(:power(parse("(1 2 3 4)(5 6)"), 3)))
  expect diagnose(posed(:power(parse("(1 2 3 4)(5 6 7 8)"), 2)), written("(1 3)(2 4)"))
    == :one_cycle
  expect diagnose(posed(:power(parse("(1 2)(3 4 5)"), 2)), written("(1)(2)")) == :one_cycle
}

test "the lengths that she adds may include the cycles of one" {
  // This product is (1 2)(3 4 5)(6), and 2 + 3 + 1 is its order.
  expect not Slip.added_lengths.fails_on(posed(:order_of_product(pair("(1 6 2)(3 4 5)", "(1 6)"))))
  problem = posed(:order(parse("(1 7)(3 4 5)")))
  expect diagnose(problem, :count(7)) == :added_lengths and diagnose(problem, :count(8)) is none
}
