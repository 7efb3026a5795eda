// What the drill or her homework can ask, and what the right answer is.
import ./cycles
import ./direction { Direction, commute }
import ./homework { Homework }
import ./permutation { Permutation, Point, last_point }

// The two factors of a product, as they're written. Every dealt question about a product holds one
// of these, so none of them can have the same answer in both directions.
pub type Pair { pub readonly left: Permutation, pub readonly right: Permutation }
  claim any point in 1..=last_point {
    @left.image(@right.image(point)) != @right.image(@left.image(point))
  }

pub fn Pair.of(left: Permutation, right: Permutation) -> Pair? {
  claim (result is none) == commute(left, right)

  if commute(left, right) { none } else { Pair { left, right } }
}

pub fn Pair.product(self, direction: Direction) -> Permutation { direction.multiply(@left, @right) }

// What a textbook means by the product.
pub spec fn Pair.sends(self, point: Point, direction: Direction) -> Point {
  match direction {
    :right_to_left => @left.image(@right.image(point))
    :left_to_right => @right.image(@left.image(point))
  }
}

pub proof fn directions_disagree(pair: Pair) {
  claim pair.product(:right_to_left) != pair.product(:left_to_right)
}

// A permutation to be factored into swaps. Swaps that are read the other way make the inverse, so
// one that's its own inverse couldn't show which way they were meant.
pub type Asymmetric { pub readonly sigma: Permutation }
  claim @sigma != @sigma.inverse()

pub fn Asymmetric.of(sigma: Permutation) -> Asymmetric? {
  if sigma == sigma.inverse() { none } else { Asymmetric { sigma } }
}

pub type Exponent = Int where -999 <= it <= 999

pub type Question =
  | product(Pair)
  | inverse(Permutation)
  | inverse_of_product(Pair)
  | power(Permutation, Exponent)
  | order(Permutation)
  | order_of_product(Pair)
  | into_cycles(Permutation)
  | into_swaps(Asymmetric)
  | homework(Homework)

// A dealt question without its numbers.
pub type Form =
  | product
  | inverse
  | inverse_of_product
  | power
  | order
  | order_of_product
  | into_cycles
  | into_swaps

pub fn Form.asks_for_count(self) -> Bool { self is :order | :order_of_product }

// The problem is about the numbers from 1 to `size`.
pub data Problem { question: Question, size: Point, direction: Direction }

// What an answer means, however it was written.
pub type Answer = permutation(Permutation) | count(Int)

// A dealt question is answered as its own form. Her homework has no form, so it takes the one whose
// answer is written the same way: (1 2 3)⁻¹ as disjoint cycles is answered as a product is.
pub fn Problem.answered_as(self) -> Form {
  match @question {
    :product(_) => :product
    :inverse(_) => :inverse
    :inverse_of_product(_) => :inverse_of_product
    :power(_, _) => :power
    :order(_) => :order
    :order_of_product(_) => :order_of_product
    :into_cycles(_) => :into_cycles
    :into_swaps(_) => :into_swaps
    :homework(own) => own.asked.answered_as
  }
}

pub fn Problem.pair(self) -> Pair? {
  match @question {
    :product(pair) | :inverse_of_product(pair) | :order_of_product(pair) => pair
    else => none
  }
}

// The permutation that the question starts from, which is the product if it gives two.
pub fn Problem.subject(self) -> Permutation {
  match @question {
    :product(pair) | :inverse_of_product(pair) | :order_of_product(pair) => pair.product(@direction)
    :inverse(sigma) | :power(sigma, _) | :order(sigma) | :into_cycles(sigma) => sigma
    :into_swaps(given) => given.sigma
    :homework(own) => own.sigma
  }
}

// True if this number is written in a cycle that the question gives.
pub fn Problem.involves(self, point: Point) -> Bool {
  if @question is :homework(own) { return own.numbers.has(point) }
  pair = @pair() else return @subject().moves(point)
  pair.left.moves(point) or pair.right.moves(point)
}

// The permutation that has to be written down, or whose order has to be found.
pub fn Problem.target(self) -> Permutation {
  claim every point in 1..=last_point {
    match @question {
      :product(pair) | :order_of_product(pair) =>
        result.image(point) == pair.sends(point, @direction)
      :inverse_of_product(pair) => result.image(pair.sends(point, @direction)) == point
      :inverse(sigma) => result.image(sigma.image(point)) == point
      :power(sigma, exponent) => result.image(point) == sigma.power(exponent).image(point)
      :order(sigma) | :into_cycles(sigma) => result.image(point) == sigma.image(point)
      :into_swaps(given) => result.image(point) == given.sigma.image(point)
      :homework(own) => result.image(point) == own.sigma.image(point)
    }
  }

  claim never panics
  claim terminates

  match @question {
    :inverse(_) | :inverse_of_product(_) => @subject().inverse()
    :power(sigma, exponent) => sigma.power(exponent)
    else => @subject()
  }
}

// It uses only the numbers that her keypad and the diagrams have.
pub spec fn Problem.fits_its_size(self) -> Bool {
  match @question {
    :product(pair) | :inverse_of_product(pair) | :order_of_product(pair) =>
      pair.left.is_within(@size) and pair.right.is_within(@size)
    :inverse(sigma) | :power(sigma, _) | :order(sigma) | :into_cycles(sigma) =>
      sigma.is_within(@size)
    :into_swaps(given) => given.sigma.is_within(@size)
    :homework(_) => @size == last_point
  }
}

pub proof fn answer_fits_too(problem: Problem) {
  require problem.fits_its_size()
  claim problem.target().is_within(problem.size)

  if problem.question is :power(sigma, exponent) {
    step = if exponent < 0 { sigma.inverse() } else { sigma }
    prove every point in problem.size + 1..=last_point {
      sigma.power(exponent).image(point) == point
    } by {
      cycles.stays_put(step, point, exponent.abs())
    }
  }
}

pub spec fn Problem.is_about_order(self) -> Bool {
  @question is :order(_) | :order_of_product(_)
    or (@question is :homework(own) and own.asked == :order)
}

pub spec fn Problem.is_about_swaps(self) -> Bool {
  @question is :into_swaps(_) or (@question is :homework(own) and own.asked == :swaps)
}

pub fn Problem.solution(self) -> Answer {
  claim match result {
    :count(count) => @is_about_order() and count == @target().order()
    :permutation(sigma) => not @is_about_order() and sigma == @target()
  }

  if @answered_as().asks_for_count() { :count(@target().order()) } else { :permutation(@target()) }
}
