import random
import ../student
import ./dealer
import ./direction { Direction }
import ./formula_reader { any_row, defined }
import ./homework { Asked }
import ./marking { an_answer, mistake_in }
import ./notation { parse }
import ./problem { pair, posed, swaps_question }
import ./slips

test "a hint points at the place in the cycle" {
  problem = posed(:product(pair("(1 3 2)", "(2 4)")))
  layer = layering.layer_named("σ", parse("(1 3 2)"))
  expect layer_in_full(problem, layer) == "σ = (1 3 2)"
  expect step_hint(problem, layer, 3) == "In (1 3 2), 3 is followed by 2."
  expect step_hint(problem, layer, 2) == "2 is last in (1 3 2), so it wraps round to 1."
  expect step_hint(problem, layer, 4) == "Nothing here moves 4, so it stays where it is."
}

test "the trace of a two-row table doesn't give away its cycles" {
  layer = layering.layer_named("σ", parse("(1 3 2)"))
  problem = posed(:into_cycles(layer.sigma))
  expect layer_in_full(problem, layer) == "σ"
  expect step_hint(problem, layer, 3) == "Find 3 in the top row: 2 is below it."
}

test "a diagnosis shows the sum that she did" {
  problem = posed(:order(parse("(1 2)(3 4 5 6)")))
  expect diagnosis(problem, mistake_in(problem, "6")).starts_with("That's 2 + 4. ")
  expect diagnosis(problem, mistake_in(problem, "8")).starts_with("That's 2 × 4. ")
}

test "a sum that she's said to have done comes to her answer" (seed: Int, level: dealer.Level) {
  for form in [Form.order, :order_of_product] {
    problem = dealer.deal(dealer.Request { form, level, direction: :right_to_left }, [], seed)
    for count in 1..=9 {
      :wrong(mistake) = marking.mark(problem, "{count}") else continue
      if mistake.slip != slips.Slip.added_lengths { continue }
      (said, _) = diagnosis(problem, mistake).cut('.')
      expect said.words().list().filter_map(word => word.to_int()).sum() == count
    }
  }
}

test "a diagram with fewer layers than repeats says why" {
  sigma = parse("(1 2)(3 4 5)")
  for (question, typed, note) in [
    (problem.Question.power(sigma, -20), "e", "Every 6 repeats restore the start, so σ⁻²⁰ = σ⁻²."),
    (:order(sigma), "20", "Whole laps of its cycle change nothing, so your 20 repeats come to 2."),
  ] {
    mistake = mistake_in(posed(question), typed)
    expect setup(posed(question), mistake, journey.for_mistake(posed(question), mistake)) == note
  }
}

test "a diagnosis of composing backward names the course's own direction" {
  product = posed(:product(pair("(1 2)", "(2 3)")), direction: :left_to_right)
  expect diagnosis(product, mistake_in(product, "(1 2 3)"))
    == "That's τσ. Your course multiplies left to right, so in στ, σ acts first."
  swaps = posed(swaps_question("(1 2 3)"))
  expect diagnosis(swaps, mistake_in(swaps, "(1 2)(1 3)"))
    == "Those swaps make σ if they're read left to right, but your course multiplies right to left."
}

test "each diagnosis says what she wrote in place of the answer" {
  (sigma, factors) = (parse("(1 2 3 4 5)(6 7)"), pair("(1 3 2)", "(2 4)"))
  for (question, typed, said) in [
    (
      problem.Question.inverse_of_product(factors),
      "(1 2 4 3)",
      "That's the inverse of τσ. Your course multiplies right to left, so in στ, τ acts first.",
    ),
    (:inverse_of_product(factors), "(1 3 2 4)", "That's the shuffle itself."),
    (:power(sigma, -2), "(1 3 5 2 4)", "That's σ². A negative power"),
    (:power(sigma, 2), "(6)(7)", "What you have is right, but there's more. Follow every number"),
    (:into_cycles(sigma), "(5 4 3 2 1)(6 7)", "That reads from the bottom row up."),
    (:into_cycles(sigma), "(6 7)", "What you have is right, but there's more."),
    (swaps_question("(1 2 3)(4 5)"), "(4 5)", "Those swaps make part of σ"),
    (:order(sigma), "5", "That many repeats bring one cycle home"),
    (
      :order_of_product(factors),
      "6",
      "That's the least common multiple of the lengths in σ and τ.",
    ),
    (:order(sigma), "9", "That isn't a shortcut that this page knows"),
  ] {
    expect diagnosis(posed(question), mistake_in(posed(question), typed)).starts_with(said)
  }
}

test "the trace of an inverse says which number has to come back" {
  problem = posed(:inverse(parse("(1 2)(3 4 5)")))
  mistake = mistake_in(problem, "(1 2)")
  expect setup(problem, mistake, journey.for_mistake(problem, mistake))
    == "If your answer is the inverse, it will bring 3 back."
}

// The hint that a tutor would give, who could see nothing but the words of the question.
fn hint_from_words(asked: Str, from: Int) -> Text {
  written = asked.split(')').list().map(student.numbers_in)
  cycle = written.first_where(numbers => numbers.size > 1 and numbers.has(from))
    else return "Nothing here moves {from}, so it stays where it is."
  (spelled, at) = (student.spell([cycle]), cycle.find(from) else panic("it was just found"))
  if asked.starts_with("the inverse of ") {
    back = cycle[(at + cycle.size - 1) % cycle.size]
    "{spelled} sends {back} to {from}, so its inverse takes {from} back to {back}."
  } else if at == cycle.size - 1 {
    "{from} is last in {spelled}, so it wraps round to {cycle[0]}."
  } else {
    "In {spelled}, {from} is followed by {cycle[at + 1]}."
  }
}

fn expect_hints_follow_words(problem: Problem, typed: Str) {
  :wrong(mistake) = marking.mark(problem, typed) else return
  for layer in journey.for_mistake(problem, mistake).layers {
    for from in permutation.points_up_to(problem.size) {
      expect step_hint(problem, layer, from) == hint_from_words(layer_in_full(problem, layer), from)
    }
  }
}

test "every hint on her own problem is true of the cycle as its question spells it" (
  request: (Asked, Direction),
  seed: Int,
  swaps: List<(Point, Point)>,
  count: notation.Count,
) {
  (asked, direction) = request
  var rng = random.new(seed)
  row = any_row(edit rng, defined(sigma: "(3 1 2)", tau: "(5 2)(9)(4 1)"))
  problem = homework.pose(row, asked, direction)?.problem() else return
  expect_hints_follow_words(problem, an_answer(problem, swaps, count))
}

test "every hint in the drill is true of the cycle as its question spells it" (
  request: (Form, dealer.Level, Direction),
  seed: Int,
  swaps: List<(Point, Point)>,
  count: notation.Count,
) {
  (form, level, direction) = request

  // That question shows two rows, and no cycles.
  if form == :into_cycles { return }
  problem = dealer.deal(dealer.Request { form, level, direction }, [], seed)
  expect_hints_follow_words(problem, an_answer(problem, swaps, count))
}
