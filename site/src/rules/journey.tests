import random
import ./dealer { Level, Request }
import ./direction { Direction }
import ./formula_reader { any_row, defined }
import ./homework { Asked, entered }
import ./marking { an_answer, mistake_in }
import ./notation { parse }
import ./problem { Form, pair, posed, swaps_question }

pub fn traced(problem: Problem, typed: Str) -> Journey {
  for_mistake(problem, mistake_in(problem, typed))
}

fn Journey.names(self) -> List<Text> { @layers.map(layer => layer.name()) }

test "a product is traced through its factors in the course's direction" {
  factors = pair("(1 3 2)", "(2 4)")
  leftward = traced(posed(:product(factors)), "(1 3 4 2)")
  expect leftward.names() == ["τ", "σ"] and leftward.stops() == [2, 4, 4] and leftward.expected == 1
  rightward = traced(posed(:product(factors), direction: :left_to_right), "(1 3 2 4)")
  expect rightward.names() == ["σ", "τ"]
    and rightward.stops() == [2, 1, 1]
    and rightward.expected == 4
}

test "an inverse is traced there and back" {
  journey = traced(posed(:inverse(parse("(1 2)(3 4 5)"))), "(1 2)")
  expect journey.names() == ["σ", "yours"]
    and journey.stops() == [3, 4, 4]
    and journey.expected == 3
}

test "each layer is named for what it does" {
  factors = pair("(1 3 2)", "(2 4)")
  (direction, names) =
    each((Direction.right_to_left, "σ⁻¹ τ⁻¹"), (Direction.left_to_right, "τ⁻¹ σ⁻¹"))
  layers = layers_of_solution(posed(:inverse_of_product(factors), direction: direction))
  expect layers.map(layer => layer.name()).join(" ") == names
  expect traced(posed(:order_of_product(factors), direction: direction), "2").names()
    == ["στ", "στ"]
}

test "a factoring is traced through her own swaps" {
  journey = traced(posed(swaps_question("(1 2 3)")), "(1 2)(1 3)")
  expect journey.names() == ["(1 3)", "(1 2)"]
    and journey.stops() == [1, 3, 3]
    and journey.expected == 2
  expect traced(posed(swaps_question("(1 2 3)")), "e").stops() == [1, 1]
}

test "a large power leaves out the repeats that cancel" {
  journey = traced(posed(:power(parse("(1 2 3)(4 5)"), -20)), "(1 3 2)")
  expect journey.names() == ["σ⁻¹", "σ⁻¹"] and journey.stops() == [1, 3, 2]
}

test "a wrong order is traced by a point that it leaves away from home" {
  problem = posed(:order(parse("(1 2)(3 4 5)")))
  expect traced(problem, "5").stops() == [1, 2, 1, 2, 1, 2]
  expect traced(problem, "2").stops() == [3, 4, 5]
  expect traced(problem, "998").stops() == [3, 4, 5]
  expect traced(problem, "12").stops() == [3, 4, 5, 3]
}

test "every wrong answer has a journey" (
  request: (Form, Level, Direction),
  seed: Int,
  swaps: List<(Point, Point)>,
  count: notation.Count,
) {
  (form, level, direction) = request
  problem = dealer.deal(Request { form, level, direction }, [], seed)
  expect combined(layers_of_solution(problem)) == problem.target()

  typed = an_answer(problem, swaps, count)
  if marking.mark(problem, typed) is :right { return }
  journey = traced(problem, typed)
  is_multiple = form.asks_for_count() and count % problem.target().order() == 0
  expect not journey.layers.is_empty() and journey.stops().all(stop => stop <= problem.size)
  expect (journey.stops().last() == journey.expected) == is_multiple
}

test "her own problem is traced through its layers, its result's repeats or her swaps" {
  expect traced(entered("(st)^-1"), "e").names() == ["σ⁻¹", "τ⁻¹"]
  expect traced(entered("sts^-1", asked: :order), "3").names() == ["π", "π", "π"]
  expect traced(entered("(1 2)(2 3)(3 4)(4 5)(5 6)", asked: :order), "1").names() == ["π"]
  expect traced(entered("st", asked: :swaps), "(1 2)(8 9)").names() == ["(8 9)", "(1 2)"]
}

test "the repeats of her problem are headed π, unless it's just one name" {
  for (typed, heading) in [
    ("s", "σ"), (" τ ", "τ"), ("r", "ρ"), ("st", "π"), ("s^-1", "π"), ("[s]", "π"), ("(1 2)", "π"),
  ] {
    row = formula_reader.read(typed, defined(rho: "(8 9)"))
    problem = homework.pose(row, :order, :right_to_left)?.problem() else panic("too many layers")
    expect traced(problem, "1").names() == [heading]
  }
}

test "the identity has a number to trace, even when it has no layers" {
  outside = traced(entered("(1 2 3)(1 3 2)"), "(8 9)")
  expect outside.stops() == [8, 8, 8] and outside.expected == 9
  nothing = traced(entered("(1 2 3)^3"), "(1 2 3)")
  expect nothing.stops() == [1] and nothing.expected == 2
  expect traced(entered("(1 2 3)(1 3 2)", asked: :order), "3").stops() == [1, 1]
}

test "every wrong answer to her own problem has a journey" (
  request: (Asked, Direction),
  seed: Int,
  swaps: List<(Point, Point)>,
  count: notation.Count,
) {
  (asked, direction) = request
  var rng = random.new(seed)
  problem = homework.pose(any_row(edit rng, defined()), asked, direction)?.problem() else return
  typed = an_answer(problem, swaps, count)
  if marking.mark(problem, typed) is :right { return }
  journey = traced(problem, typed)
  is_multiple = asked == :order and count % problem.target().order() == 0
  expect (journey.stops().last() == journey.expected) == is_multiple
}
