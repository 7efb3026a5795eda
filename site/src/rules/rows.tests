import random
import ../student
import ./dealer { Level, Request }
import ./direction { Direction }
import ./formula_reader { any_row, defined }
import ./homework { Asked, entered, spelled_out }
import ./journey { traced }
import ./marking { an_answer }
import ./notation
import ./problem { Form }

fn rows_for(typed: Str, asked: Asked, answer: Str) -> List<Point> {
  problem = entered(typed, asked: asked)
  rows_of_trace(problem, traced(problem, answer))
}

// σ is (1 2 3), and τ is (1 4)(2 5).
test rows_for {
  "(9 5)(5 2)", :cycles, "e"             => [2, 5, 9]
  "t(7)", :cycles, "e"                   => [1, 2, 4, 5, 7]
  "[[s]^0(8 9)(8 9)](5 6)", :cycles, "e" => [1, 2, 3, 5, 6, 8, 9]
  "(4 6)(4 6)", :order, "2"              => [4, 6]
}

test "her answer adds only the rows that its trace needs" {
  expect rows_for("s", :cycles, "(1 2 3)(7 8 9)") == [1, 2, 3, 7, 8]
  expect rows_for("s", :cycles, "(1 9 8)") == [1, 2, 3, 9]
  expect rows_for("s", :cycles, "(1 3 2)(8 9)") == [1, 2, 3]
  expect rows_for("s", :swaps, "(1 2)(5 6)(5 6)(9)") == [1, 2, 3, 5, 6]
}

test "her problem has the rows that are written in it, and a trace adds only numbers that she wrote" (
  request: (Asked, Direction),
  seed: Int,
  swaps: List<(Point, Point)>,
  count: notation.Count,
) {
  (asked, direction) = request
  var rng = random.new(seed)
  factors = any_row(edit rng, defined(rho: "(6)(8 9)"))
  problem = homework.pose(factors, asked, direction)?.problem() else return
  written = Set.of(student.numbers_in(spelled_out(factors))).keys().sorted()
  expect rows_of_problem(problem).map(point => Int(point)) == written

  typed = an_answer(problem, swaps, count)
  if marking.mark(problem, typed) is :right { return }
  added = rows_of_trace(problem, traced(problem, typed)).filter(point => not written.has(point))
  expect added.all(point => asked != :order and student.numbers_in(typed).has(point))
}

test "a dealt problem's trace has every row up to its size" (
  request: (Form, Level, Direction),
  seed: Int,
  swaps: List<(Point, Point)>,
  count: notation.Count,
) {
  (form, level, direction) = request
  problem = dealer.deal(Request { form, level, direction }, [], seed)
  typed = an_answer(problem, swaps, count)
  if marking.mark(problem, typed) is :right { return }
  expect rows_of_trace(problem, traced(problem, typed)) == points_up_to(problem.size)
}
