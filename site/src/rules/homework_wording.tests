import ./coaching { conclusion, layer_in_full, setup, step_hint }
import ./homework { Asked, entered, own_problem }
import ./journey { traced }
import ./marking { mistake_in }
import ./solution_layers { layers_of_solution }

test "the solution says when the direction made no difference, and only then" {
  same = "The direction made no difference: it comes to"
  for (typed, asked, said) in [
    ("(1 2)(3 4 5)^2", Asked.cycles, "{same} (1 2)(3 5 4) either way."),
    ("[(1 2)(3 4 5)]^2", :order, "{same} (3 5 4) either way."),
    ("(1 2)(3 4)", :swaps, "{same} (1 2)(3 4) either way."),
    ("s", :swaps, "{same} (1 2 3) either way. Your swaps still have to be read right to left."),
    (
      "(1 2)(2 3)",
      :order,
      "The direction made no difference to the order, though left to right the product would be (1 3 2).",
    ),
    ("(1 2)(2 3)", :cycles, ""),
    ("(1 2)(2 3)", :swaps, ""),
    ("(1 2)(2 3)(1 2 3)", :order, ""),
  ] {
    expect (indifference(own_problem(typed, asked: asked)) else "") == said
  }
}

test "the solution speaks of her problem, and of the identity" {
  expect wording.unknown(entered("sts^-1", asked: :order)) == "order of στσ⁻¹"
  expect wording.method(entered("ts", asked: :order))
    .starts_with("Multiply first: τσ = (1 5 2 3 4). ")
  expect wording.method(entered("(1 2 3)", asked: :swaps)).starts_with("That's one way of many.")
  for (asked, solution, ending) in [
    (Asked.cycles, "e", "no cycles to write."),
    (:order, "1", "One repeat restores the start."),
    (:swaps, "e", "It needs no swaps."),
  ] {
    problem = entered("s^3", asked: asked)
    expect wording.solution(problem) == solution and wording.method(problem).ends_with(ending)
  }
}

test "a power's repeats are explained only if some exponent isn't -1" {
  repeats = "A power's repeats are laid out in turn, less any whole laps."
  inverse = "An inverse runs in reverse."
  for (typed, said) in [
    ("sts^-1", inverse),
    ("[st]^-1 t^-1", inverse),
    ("[s^-1]^-1", ""),
    ("s^1", repeats),
    ("s t^0", repeats),
    ("s^-2", "{repeats} {inverse}"),
    ("[s^2 t]^-1", "{repeats} {inverse}"),
    ("[tt]^-1", "Whole laps of a power change nothing, and that leaves no layers."),
  ] {
    expect (typed, about_layers(own_problem(typed)) else "") == (typed, said)
  }
}

test "a diagnosis of her homework speaks of her own problem" {
  course =
    "Your course multiplies right to left, so in a product, the factor on the right acts first."
  for (typed, asked, answer, said) in [
    (
      "sts^-1",
      Asked.cycles,
      "(1 5)(3 4)",
      "That's στσ⁻¹ if it's multiplied left to right. {course}",
    ),
    (
      "(1 2)(2 3)s",
      :order,
      "1",
      "That's the order of (1 2)(2 3)σ if it's multiplied left to right. {course}",
    ),
    (
      "s(3 4)",
      :swaps,
      "(1 2)(1 3)(1 4)",
      "Those swaps make σ(3 4) if they're read left to right, but your course",
    ),
    (
      "s(3 4)",
      :swaps,
      "(1 2)(1 4)(1 3)",
      "Those swaps make σ(3 4) only if both are read left to right. {course}",
    ),
    ("t", :swaps, "(1 4)", "Those swaps make part of τ, but"),
    ("(1 2 3)^-1", :cycles, "(1 2 3)", "That's the inverse of (1 2 3)⁻¹. A negative exponent"),
    ("t(6 7 8)(9)", :order, "8", "That's 2 + 2 + 3 + 1. "),
    (
      "s(3 4 5)(6 7)",
      :order,
      "6",
      "That's the least common multiple of the factors' orders, lcm(3, 2). The rule is only for disjoint cycles, and the factors of σ(3 4 5)(6 7) overlap",
    ),
  ] {
    problem = entered(typed, asked: asked)
    expect coaching.diagnosis(problem, mistake_in(problem, answer)).first_chars(said.char_count())
      == said
  }
}

test "the trace of her own inverse doesn't write out the solution" {
  (typed, in_full) = each(("s^-1", "σ = (1 2 3)"), ("(1 2 3)^-1", "(1 2 3)"))
  problem = entered(typed)
  layer = layers_of_solution(problem)[0]
  expect layer_in_full(problem, layer) == "the inverse of {in_full}"
  expect step_hint(problem, layer, 1) == "(1 2 3) sends 3 to 1, so its inverse takes 1 back to 3."
  expect step_hint(problem, layer, 4) == "Nothing here moves 4, so it stays where it is."
}

test "the repeats of her own product are given multiplied out, as in the drill" {
  problem = entered("(1 2)(2 3)", asked: :order)
  trace = traced(problem, "2")
  expect layer_in_full(problem, trace.layers[0]) == "π = (1 2 3)"
}

test "she's told what π is, as well as why there are fewer layers than repeats" {
  (typed, meaning) = each(("(1 2)(2 3)", "Here π is (1 2)(2 3). "), ("s", ""))
  problem = entered(typed, asked: :order)
  mistake = mistake_in(problem, "20")
  expect setup(problem, mistake, journey.for_mistake(problem, mistake))
    == "{meaning}Whole laps of its cycle change nothing, so your 20 repeats come to 2."
}

test "the trace of her homework says what it has shown" {
  for (typed, asked, answer, before, after) in [
    ("st", Asked.cycles, "e", "", "So στ sends 1 to 4, but your answer leaves 1 where it is."),
    (
      "s^-4",
      :cycles,
      "e",
      "A power's repeats are laid out in turn, less any whole laps. An inverse runs in reverse.",
      "So σ⁻⁴ sends 1 to 3, but your answer leaves 1 where it is.",
    ),
    (
      "s^3",
      :cycles,
      "(1 2 3)",
      "Whole laps of a power change nothing, and that leaves no layers.",
      "So σ³ leaves 1 where it is, but your answer sends 1 to 2.",
    ),
    (
      "s^3",
      :order,
      "3",
      "Here π is σ³.",
      "1 is home every repeat. Your 3 does bring every number home, but a smaller count does too.",
    ),
    ("t", :swaps, "(1 2)", "", "Your product sends 1 to 2, but τ sends 1 to 4."),
  ] {
    problem = entered(typed, asked: asked)
    mistake = mistake_in(problem, answer)
    trace = journey.for_mistake(problem, mistake)
    expect (setup(problem, mistake, trace) else "", conclusion(problem, mistake, trace))
      == (before, after)
  }
}
