import ./permutation { from_swaps }

test "a cycle has no point twice" { expect Cycle([1, 3, 1]) fails Repeated { point: 1 } }

test "a cycle sends each point to the next, and the last to the first" {
  sigma = Cycle([1, 3, 2]).permutation()
  expect [sigma.image(1), sigma.image(3), sigma.image(2), sigma.image(4)] == [3, 2, 1, 4]
}

test "overlapping cycles are multiplied in the course's direction" {
  written = [Cycle([1, 2]), Cycle([2, 3])]
  expect cycles_of(product(written, :right_to_left)) == [Cycle([1, 2, 3])]
  expect cycles_of(product(written, :left_to_right)) == [Cycle([1, 3, 2])]
  expect shared_point(written) == 2
}

test "the usual notation starts low, and leaves out fixed points" {
  sigma = product([Cycle([9, 4]), Cycle([5]), Cycle([7, 2, 3])], :left_to_right)
  expect cycles_of(sigma) == [Cycle([2, 3, 7]), Cycle([4, 9])]
  expect cycles_of(permutation.identity()).is_empty()
}

test "a permutation is the product of its swaps" (
  swaps: List<(Point, Point)>,
  direction: Direction,
) {
  sigma = from_swaps(swaps)
  factors = swaps_of(sigma, direction)
  expect factors.all(factor => factor.points.size == 2)
  expect product(factors, direction) == sigma
}

test "the order is the least common multiple of the lengths" (swaps: List<(Point, Point)>) {
  sigma = from_swaps(swaps)
  var multiple = 1
  for length in lengths_of(sigma) { multiple = multiple / multiple.gcd(length) * length }

  expect sigma.order() == multiple
}
