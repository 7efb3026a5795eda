// Any list of swaps makes a permutation, and every permutation can be made that way.
pub fn from_swaps(swaps: [(Point, Point)]) -> Permutation {
  var total = identity()
  for (a, b) in swaps { total = total.then(swap(a, b)) }

  total
}

test "`then` applies its receiver first" {
  expect swap(1, 2).then(swap(2, 3)).images == [3, 1, 2, 4, 5, 6, 7, 8, 9]
}

test "an inverse undoes its permutation, from either side" (swaps: List<(Point, Point)>) {
  sigma = from_swaps(swaps)
  expect sigma.then(sigma.inverse()) == identity()
  expect sigma.inverse().then(sigma) == identity()
}

test "exponents add" (swaps: List<(Point, Point)>, a: i8, b: i8) {
  sigma = from_swaps(swaps)
  expect sigma.power(a).then(sigma.power(b)) == sigma.power(Int(a) + b)
}

test "the order is the first repeat that restores the start" {
  expect identity().order() == 1
  expect from_swaps([(1, 2), (3, 4), (4, 5)]).order() == 6
  expect from_swaps([(1, 2), (3, 4), (4, 5), (5, 6)]).order() == 4
  expect from_swaps([(1, 2), (2, 3), (3, 4), (5, 6), (6, 7), (7, 8), (8, 9)]).order() == 20
}

test "the first difference is the lowest" {
  expect swap(4, 7).first_difference(identity()) == 4
  expect swap(4, 7).first_difference(swap(7, 4)) is none
}
