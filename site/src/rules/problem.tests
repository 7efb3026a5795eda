import ./notation { parse, write }

pub fn pair(left: Str, right: Str) -> Pair {
  Pair.of(parse(left), parse(right)) else panic("the two commute")
}

pub fn swaps_question(sigma: Str) -> Question {
  :into_swaps(Asymmetric.of(parse(sigma)) else panic("it's its own inverse"))
}

pub fn posed(question: Question, direction: Direction = :right_to_left) -> Problem {
  Problem { question, size: 9, direction }
}

test "a product and its inverse follow the course's direction" {
  factors = pair("(1 3 2)", "(2 4)")
  expect write(posed(:product(factors)).target()) == "(1 3 2 4)"
  expect write(posed(:product(factors), direction: :left_to_right).target()) == "(1 3 4 2)"
  expect write(posed(:inverse_of_product(factors)).target()) == "(1 4 2 3)"
  expect write(posed(:inverse_of_product(factors), direction: :left_to_right).target())
    == "(1 2 4 3)"
}

test "powers may be negative or large" {
  sigma = parse("(1 2 3 4)(5 6 7)")
  expect write(posed(:power(sigma, 2)).target()) == "(1 3)(2 4)(5 7 6)"
  expect write(posed(:power(sigma, -3)).target()) == "(1 2 3 4)"
  expect write(posed(:power(sigma, 100)).target()) == "(5 6 7)"
}

test "the order of a product is that of the product, and not of its factors" {
  expect posed(:order_of_product(pair("(1 2)", "(2 3)"))).solution() == :count(3)
}

test "permutations that commute can't be a pair, even if they overlap" {
  for other in ["(4 5)", "(1 3 2)", "(1 2 3)", "e"] {
    expect Pair.of(parse("(1 2 3)"), parse(other)) is none
  }

  expect Pair.of(parse("(1 2)(3 4)"), parse("(1 3)(2 4)")) is none
  expect Asymmetric.of(parse("(1 2)(3 4)")) is none
}
