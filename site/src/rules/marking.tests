import random
import ./direction { Direction }
import ./notation { parse }
import ./permutation { Permutation, from_swaps }
import ./problem { pair, posed, swaps_question }

pub fn mistake_in(problem: Problem, typed: Str) -> Mistake {
  :wrong(mistake) = mark(problem, typed) else panic("that isn't a wrong answer")
  mistake
}

// Makes up an answer of the kind that's asked for, which may happen to be right. Swaps are written
// as they come, so they may be spelled either way round.
pub fn an_answer(problem: Problem, swaps: [(Point, Point)], count: notation.Count) -> Text {
  hers = swaps.filter(((a, b)) => a != b and max(a, b) <= problem.size)
  match problem.answered_as() {
    :order | :order_of_product => "{count}"
    :into_swaps => "()" + hers.map(((a, b)) => "({a} {b})").join("")
    else => notation.write(from_swaps(hers))
  }
}

// Writes a permutation with its cycles in any order, from any starting points, and with any of its
// fixed points.
fn any_spelling(sigma: Permutation, seed: Int) -> Text {
  var rng = random.new(seed), groups = cycles.cycles_of(sigma).map(cycle => cycle.points)
  for point in 1..=9 {
    if not sigma.moves(point) and rng.chance(0.5) { groups.push([point]) }
  }

  rng.shuffle(edit groups)
  var text = "()"
  for edit group in groups {
    group.rotate_left(rng.below(group.size))
    gap = rng.choice(["", " ", ",", ", "]) else ""
    text.add("({group.map(point => "{point}").join(gap)})")
  }

  text
}

test "every spelling of the answer is right" (
  swaps: List<(Point, Point)>,
  seed: Int,
  direction: Direction,
) {
  sigma = from_swaps(swaps)
  expect mark(posed(:inverse(sigma), direction: direction), any_spelling(sigma.inverse(), seed))
    is :right
}

test "no spelling of another permutation is right" (
  a: List<(Point, Point)>,
  b: List<(Point, Point)>,
  seed: Int,
) {
  (sigma, other) = (from_swaps(a), from_swaps(b))
  expect (mark(posed(:into_cycles(sigma)), any_spelling(other, seed)) is :wrong(_))
    == (sigma != other)
}

test "a slip is recognized however it's spelled" {
  problem = posed(:product(pair("(1 3 2)", "(2 4)")))
  expect mark(problem, "(4 2 1 3)(5)") is :wrong(Mistake { slip: some(:backward), .. })
}

test "copying the question out isn't an answer, and isn't a mistake" {
  problem = posed(:product(pair("(1 3 2)", "(2 4)")))
  expect mark(problem, "(1 3 2)(2 4)") == :overlapping(2, true)
  expect mark(problem, "(2 4)(1 3 2)") == :overlapping(2, false)
}

test "any swaps that make the permutation are right" {
  problem = posed(swaps_question("(1 2 3)"))
  for text in ["(1 3)(1 2)", "(1 2)(2 3)", "(4 5)(2 1)(3 2)(5 4)"] {
    expect mark(problem, text) is :right
  }

  expect mark(problem, "(1 2 3)") == :not_a_swap(Cycle([1, 2, 3]))
  expect mark(posed(swaps_question("(1 2 3)"), direction: :left_to_right), "(1 2)(1 3)") is :right
}

test "swaps in the other direction are never right" (
  swaps: List<(Point, Point)>,
  direction: Direction,
) {
  given = problem.Asymmetric.of(from_swaps(swaps)) else return
  backward = notation.write_cycles(cycles.swaps_of(given.sigma, direction.opposite()))
  expect mark(posed(:into_swaps(given), direction: direction), backward)
    is :wrong(Mistake { slip: some(:backward), .. })
}

test "a multiple of the order isn't the order" {
  problem = posed(:order(parse("(1 2)(3 4 5)")))
  expect mark(problem, "6") is :right
  expect mark(problem, "12") is :wrong(Mistake { slip: none, .. })
}
