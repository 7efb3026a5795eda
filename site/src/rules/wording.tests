import ./direction { Direction }
import ./notation { parse }
import ./problem { pair, posed, swaps_question }

test "a power's method says which way to go, and what cancels" {
  sigma = parse("(1 2 3 4 5)")
  expect method(posed(:power(sigma, -2))) == "Each number moves 2 places back round its own cycle."
  expect method(posed(:power(sigma, 27)))
    == "Each number moves 27 places on round its own cycle. Every 5 repeats restore the start, so σ²⁷ = σ²."
}

test "the order of a product is explained from the product" {
  expect method(posed(:order_of_product(pair("(1 2)", "(2 3)"))))
    == "Multiply first: στ = (1 2 3). That's a single cycle of 3, so it's first home after 3 repeats."
}

test "the swaps that are shown start from the course's side" {
  (direction, swaps, side) = each(
    (Direction.right_to_left, "(1 3)(1 2)", "right"),
    (Direction.left_to_right, "(1 2)(1 3)", "left"),
  )

  problem = posed(swaps_question("(1 2 3)"), direction: direction)
  expect solution(problem) == swaps and method(problem).ends_with("starting from the {side}.")
}

test "each question is put in its own words" {
  (sigma, factors) = (parse("(1 2 3)"), pair("(1 2)", "(2 3)"))
  for (question, name, asked) in [
    (problem.Question.product(factors), "στ", "Write στ as disjoint cycles."),
    (:inverse(sigma), "σ⁻¹", "Write σ⁻¹ as disjoint cycles."),
    (:inverse_of_product(factors), "(στ)⁻¹", "Write (στ)⁻¹ as disjoint cycles."),
    (:power(sigma, -20), "σ⁻²⁰", "Write σ⁻²⁰ as disjoint cycles."),
    (:order(sigma), "order of σ", "How many repeats of σ does it take to restore the start?"),
    (
      :order_of_product(factors),
      "order of στ",
      "How many repeats of στ does it take to restore the start?",
    ),
    (:into_cycles(sigma), "σ", "Factor σ into disjoint cycles."),
    (swaps_question("(1 2 3)"), "σ", "Factor σ into swaps, which are cycles of two."),
  ] {
    expect unknown(posed(question)) == name and instruction(posed(question)) == asked
  }
}

test "the inverse of a product reverses its factors, in either direction" (direction: Direction) {
  problem = posed(:inverse_of_product(pair("(1 2)", "(2 3)")), direction: direction)
  expect method(problem).ends_with("so (στ)⁻¹ = τ⁻¹σ⁻¹.")
}

test "an unfinished answer is told what's left, and is called equal only if it is" {
  product = posed(:product(pair("(1 2)", "(2 3)")))
  expect unfinished(marking.mark(product, "(1 2)(2 3)"))
    == "That's equal to the answer, but 2 is in two cycles. Multiply them out to finish."
  expect unfinished(marking.mark(product, "(2 3)(1 2)"))
    == "2 is in two cycles. In the answer, a number appears only once."
  expect unfinished(marking.mark(posed(swaps_question("(1 2 3)")), "(4 5)(1 2 3)"))
    == "(1 2 3) isn't a swap. Use only cycles of two, like (1 2)."
}
