// Courses disagree about which factor of a product acts first. Other files ask this one to turn
// the order in which factors are written into the order in which they act.
import ./permutation { Permutation, Point, last_point }

pub table Direction | label: Str      | first_factor: Str {
  right_to_left     | "right to left" | "right"
  left_to_right     | "left to right" | "left"
}

pub fn Direction.opposite(self) -> Direction {
  claim result != self

  if self == :right_to_left { :left_to_right } else { :right_to_left }
}

// The product that's written with `left` on the left and `right` on the right.
pub fn Direction.multiply(self, left: Permutation, right: Permutation) -> Permutation {
  claim every point in 1..=last_point {
    result.image(point) == match self {
      :right_to_left => left.image(right.image(point))
      :left_to_right => right.image(left.image(point))
    }
  }

  match self {
    :right_to_left => right.then(left)
    :left_to_right => left.then(right)
  }
}

// Puts factors that are in their written order into the order in which they act, or back again.
pub fn Direction.acting_order<T: Copy>(self, written: [T]) -> List<T> {
  claim result.size == written.size
  claim every turn in 0..written.size {
    identical(
      result[turn],
      written[if self == :left_to_right { turn } else { written.size - 1 - turn }],
    )
  }

  match self {
    :right_to_left => written.reversed()
    :left_to_right => written.list()
  }
}

// True if both directions give the same product, so that it can't show which one was used.
pub fn commute(a: Permutation, b: Permutation) -> Bool {
  claim result
    == every point in 1..=last_point { a.image(b.image(point)) == b.image(a.image(point)) }

  a.then(b).first_difference(b.then(a)) is none
}

test "the two directions disagree about (1 2)(2 3)" {
  (left, right) = (permutation.swap(1, 2), permutation.swap(2, 3))
  expect Direction.right_to_left.multiply(left, right).image(1) == 2
  expect Direction.left_to_right.multiply(left, right).image(1) == 3
  expect not commute(left, right)
  expect commute(left, permutation.swap(3, 4))
}

test "from right to left, the last factor acts first" {
  expect Direction.right_to_left.acting_order([1, 2, 3]) == [3, 2, 1]
  expect Direction.left_to_right.acting_order([1, 2, 3]) == [1, 2, 3]
}
