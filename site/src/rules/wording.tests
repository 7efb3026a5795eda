import ./direction { Direction }
import ./notation { parse }
import ./problem { pair, posed, swaps_question }

test "a power's method says which way to go, and what cancels" {
  sigma = parse("(1 2 3 4 5)")
  expect method(posed(:power(sigma, -2))) == "Each number moves 2 places back round its own cycle."
  expect method(posed(:power(sigma, 27)))
    == "Each number moves 27 places on round its own cycle. Every 5 repeats restore the start, so σ²⁷ = σ²."
}

test "the order of a product is explained from the product" {
  expect method(posed(:order_of_product(pair("(1 2)", "(2 3)"))))
    == "Multiply first: στ = (1 2 3). That's a single cycle of 3, so it's first home after 3 repeats."
}

test "the swaps that are shown start from the course's side" {
  (direction, swaps, side) = each(
    (Direction.right_to_left, "(1 3)(1 2)", "right"),
    (Direction.left_to_right, "(1 2)(1 3)", "left"),
  )

  problem = posed(swaps_question("(1 2 3)"), direction: direction)
  expect solution(problem) == swaps and method(problem).ends_with("starting from the {side}.")
}
