import test_tabs { BrowserTab, css, open_tab }
import ../student {
  answer, change_direction, compose_backward, drawn_direction, drawn_layer, start_homework, text_of,
  verdict,
}

with test_tabs

fn conjugate() -> BrowserTab {
  start_homework("sts^-1", sigma: "(1 2 3)", tau: "(1 4)(2 5)")
}

test "she walks a number through her own problem, and sees the solution only once she's right" {
  tab = start_homework("(1 2 3)(2 4)(1 4 5)")
  expect verdict(tab, "(1 5)(2 3 4)") == "Composing backward"
  expect text_of(tab, ".layer-name") == "(1 4 5)|(2 4)|(1 2 3)"
  expect drawn_direction(tab, ".homework") == "right to left"
  expect drawn_layer(tab, 1) == student.shuffle_from("(1 4 5)")
  tab.click("Go to 4")
  tab.press("2")
  tab.click("Go to 3")
  expect text_of(tab, ".conclusion")
    == "So (1 2 3)(2 4)(1 4 5) sends 1 to 3, but your answer sends 1 to 5."
  expect not tab.screen().contains("(1 3)(2 4 5)")

  tab.click("Correct my answer")
  expect tab.is_focused("Your answer")
  expect verdict(tab, "(524)(3,1)") == "Right"
  expect text_of(tab, ".result") == "(1 2 3)(2 4)(1 4 5) = (1 3)(2 4 5)"
  expect text_of(tab, ".indifference") == "" and tab.is_focused("Enter another problem")
  tab.press("enter")
  expect tab.is_focused("Your problem")
}

test "a change of direction clears the mark and keeps her text, and a reload keeps the problem" {
  tab = conjugate()
  expect text_of(tab, ".reading p") == "στσ⁻¹|where σ = (1 2 3), τ = (1 4)(2 5)"
  expect verdict(tab, "(2 4)") == "Stopping after one cycle"
  expect verdict(tab, "(2 4)(3 5)") == "Right"
  change_direction(tab, "right to left", "left to right")
  expect text_of(tab, ".verdict, .result") == "" and tab.value("Your answer") == "(2 4)(3 5)"
  tab.click("Check")
  expect text_of(tab, ".verdict") == "Composing backward"
  expect drawn_direction(tab, ".homework") == "left to right"
  expect verdict(tab, "(1 5)(3 4)") == "Right"

  tab.type("Define ρ", "(6 7")
  tab.click("Swaps")
  other = open_tab("/")
  other.click("Homework")
  expect other.value("Your problem") == ""
  other.type("Your problem", "(8 9)")
  tab.reload()
  tab.click("Homework")
  expect ["Your problem", "Define σ", "Define τ", "Define ρ"].map(field => tab.value(field))
    == ["sts^-1", "(1 2 3)", "(1 4)(2 5)", "(6 7"]
  expect text_of(tab, ".homework [aria-pressed=true]") == "Swaps"
}

test "any change clears the mark, the trace and the solution for good, and keeps her answer" {
  set_time_limit(120s)
  (tab, typed) = (conjugate(), each("(2 4)", "(2 4)(3 5)", "(2 4)(3 5)(2)"))
  other = open_tab("/")
  for change in ["problem", "definition", "asked", "direction"] {
    answer(tab, typed)
    expect text_of(tab, ".verdict, .advice") != ""
    for is_undone in [false, true] {
      match change {
        "problem" => tab.type("Your problem", if is_undone { "sts^-1" } else { "sts^" })
        "definition" => tab.type("Define τ", if is_undone { "(1 4)(2 5)" } else { "(1 4)" })
        "asked" => tab.click(if is_undone { "Disjoint cycles" } else { "The order" })
        _ if is_undone => change_direction(other, "left to right", "right to left")
        else => change_direction(other, "right to left", "left to right")
      }

      expect text_of(tab, ".verdict, .advice, .diagram") == "" and tab.value("Your answer") == typed
    }
  }
}

test "a solution that she asks for says when the direction made no difference" {
  (problem, result) = each(
    ("(1 2)(3 4 5)^2", "(1 2)(3 4 5)² = (1 2)(3 5 4)"),
    ("[(1 2)(3 4 5)]^2", "[(1 2)(3 4 5)]² = (3 5 4)"),
  )
  tab = start_homework(problem)
  expect text_of(tab, ".result") == ""
  tab.click("Show the solution")
  expect text_of(tab, ".verdict") == "The solution" and text_of(tab, ".result") == result
  expect text_of(tab, ".indifference").starts_with("The direction made no difference")
}

test "each wrong order is traced" {
  tab = start_homework("(1 2 3)(3 4 5)(6 7)", asked: "The order")
  for (count, named, route) in [
    ("6", "Measuring before multiplying", "1 → 2 → 3 → 4 → 5 → 1 → 2"),
    ("7", "Adding the lengths", "1 → 2 → 3 → 4 → 5 → 1 → 2 → 3"),
    ("5", "Stopping after one cycle", "6 → 7 → 6 → 7 → 6 → 7"),
    ("20", "Not quite", "1 → 2 → 3 → 4 → 5 → 1"),
  ] {
    expect verdict(tab, count) == named
    tab.click("Walk it for me")
    expect text_of(tab, ".route") == route
  }

  expect verdict(tab, "10") == "Right" and text_of(tab, ".cycle .label") == "(1 2 3 4 5)|(6 7)"
}

test "she can try other swaps once she's right, and each is marked for itself" {
  tab = start_homework("(1 2 3)(3 4)", asked: "Swaps")
  expect verdict(tab, "(1 2)(2 3)(3 4)") == "Right" and verdict(tab, "(1 4)(1 3)(1 2)") == "Right"
  expect verdict(tab, "(1 2 3 4)") == "The solution"
  expect text_of(tab, ".advice").starts_with("(1 2 3 4) isn't a swap.")
  expect verdict(tab, "(1 2)(1 4)(1 3)") == "Composing backward"
  expect text_of(tab, ".layer-name") == "(1 3)|(1 4)|(1 2)"
}

test "the identity is marked, traced and solved, even when it unrolls to nothing" {
  tab = start_homework("(1 2 3)^3")
  expect verdict(tab, "(1 2 3)") == "Not quite" and text_of(tab, ".layer") == ""
  expect text_of(tab, ".filled") == "1" and text_of(tab, ".expected") == "2"
  expect text_of(tab, ".conclusion")
    == "So (1 2 3)³ leaves 1 where it is, but your answer sends 1 to 2."
  expect verdict(tab, "(1)(9)") == "Right" and text_of(tab, ".result") == "(1 2 3)³ = e"

  tab.type("Your problem", "(1 2 3)(1 3 2)")
  tab.click("The order")
  expect verdict(tab, "3") == "Measuring before multiplying"
  tab.click("Go to 1")
  expect text_of(tab, ".conclusion").starts_with("1 is home every repeat.")
  expect verdict(tab, "1") == "Right" and text_of(tab, ".chart") == ""
}

test "a problem that's refused gets advice, and can't be marked or solved" {
  five_and_four = "(1 2 3 4)(5 6 7 8 9)"
  (problem, sigma, advice) = each(
    ("sr", "(1 2)", "Define ρ first"),
    ("s", "(1 2)(2 3)", "2 is in two cycles. Define a name as disjoint cycles."),
    ("[(1 2)(2 3)", "", "missing its closing “]”"),
    ("s^19 s^19 s^19 s^4", five_and_four, "more than 60 layers"),
    ("s".pad_start(501), five_and_four, "too long"),
    ("s", five_and_four.pad_start(501), "too long"),
  )

  tab = start_homework(problem, asked: each("Disjoint cycles", "The order", "Swaps"), sigma: sigma)
  expect text_of(tab, ".refusal").contains(advice) and not tab.is_visible("Show the solution")
  expect tab.value("Your problem") == problem and tab.value("Define σ") == sigma
  expect verdict(tab, "e") == "" and text_of(tab, ".advice") == "Finish the problem first."
}

test "a bad definition doesn't stop a problem that has no use for it, and an answer has 500 characters" {
  tab = start_homework("(1 2)", sigma: "(1 2)(2 3)")
  expect text_of(tab, ".refusal").contains("2 is in two cycles.")
  expect verdict(tab, "(2 1)".pad_start(501)) == "" and text_of(tab, ".advice").contains("too long")
  expect verdict(tab, "(2 1)".pad_start(500)) == "Right"
}

test "moving between screens loses nothing" {
  tab = conjugate()
  answer(tab, "e")
  tab.click("Go to 1")
  tab.type("Your answer", "(2 4")
  tab.click("Drill")
  tab.type("Your answer", "(1 2")
  tab.click("Workbench")
  tab.type("Power", "-1")
  tab.click("Homework")
  expect tab.value("Your answer") == "(2 4" and text_of(tab, ".route") == "2 → 1"
  tab.click("Drill")
  expect tab.value("Your answer") == "(1 2"
  tab.click("Workbench")
  expect tab.value("Power") == "-1"
}

test "on a phone, she can answer on the keypad and walk sixty layers" {
  set_time_limit(120s)
  tab = start_homework("s^19 s^19 s^19 s^3", sigma: "(1 2 3 4)(5 6 7 8 9)")
  tab.resize(360, 740)
  for number in ["8", "9"] { tab.click(css(".homework .number-key", text: number)) }
  tab.click("Close the cycle")
  tab.click("Check")
  expect tab.texts(css(".layer")).size == 60 and not tab.overflows_horizontally(css("html"))
  for step in ["Go to 9", "Go to 5", "Go to 6", "Walk it for me"] {
    tab.click(step)
    expect 0.0 < tab.bounding_box(css("#homework-trace-traveler")).x < 320.0
  }

  for screen in ["Drill", "Homework"] { tab.click(screen) }
  expect 0.0 < tab.bounding_box(css("#homework-trace-traveler")).x < 320.0
  expect verdict(tab, "e") == "Right" and 0.0 < tab.bounding_box(css("#homework-verdict")).y < 700.0
}

test "on a phone, the verdict and then each next column are in sight, however wide the layers" {
  set_time_limit(120s)
  tab = start_homework("(1 2 3 4 5 6 7 8 9)^-4")
  if each(false, true) { change_direction(tab, "right to left", "left to right") }
  tab.resize(360, 740)
  answer(tab, "e")
  expect 0.0 < tab.bounding_box(css(".homework .verdict")).y < 700.0
  for step in ["Go to 9", "Go to 8", "Go to 7", "Go to 6"] {
    for shown in [step, css("#homework-trace-traveler")] {
      expect 30.0 < tab.bounding_box(shown).x < 300.0
    }

    tab.click(step)
  }
}

test "the longest problems fit a phone, whatever is asked" {
  set_time_limit(120s)
  problem =
    each("{"[".repeat(248)}st{"]".repeat(248)}^2", "(1 2)".repeat(59) + "(1 2 3 4 5 6 7 8 9)^-1")
  tab = start_homework(problem, sigma: "(1 2)(3 4)(5 6)(7 8)(9)", tau: "(1 2 3 4 5 6 7 8 9)")
  tab.resize(360, 740)
  for (asked, wrong) in [("Disjoint cycles", "(1 9)"), ("The order", "23"), ("Swaps", "(1 9)")] {
    tab.click(asked)
    expect verdict(tab, wrong) == "Not quite"
    for step in ["Walk it for me", "Show the solution", "Homework"] {
      expect not tab.overflows_horizontally(css("html"))
      tab.click(step)
    }
  }
}

// Each shortcut that she owes problems for, as the page lists it.
fn owing(tab: BrowserTab) -> Text { text_of(tab, ".owing .title, .owing small, .owed-in") }

test "a shortcut is counted once on a problem, and being right neither pays it off nor scores" {
  tab = start_homework("(1 2 3)(2 4)(1 4 5)")
  once = "Composing backward|Caught 1 time · 3 to go|Owed in Products"
  for text in ["(1 5)(2 3 4)", "(1 5)(2 3 4)", "(8 9)", "(524)(3,1)"] {
    answer(tab, text)
    expect owing(tab) == once and text_of(tab, ".score") == ""
  }

  // It's still that problem when she has spelled it another way, or reloaded.
  tab.type("Your problem", "(123) (24) (145)")
  tab.type("Define ρ", "(1 2)")
  tab.reload()
  tab.click("Homework")
  answer(tab, "(1 5)(2 3 4)")
  expect owing(tab) == once

  tab.click("Drill")
  expect text_of(tab, ".trap") == "On this one, composing backward won't work."
  tab.click("Start over")
  tab.click("Forget them")
  expect owing(tab) == "" and not tab.is_visible("Start over")
}

test "another definition, question or direction is another problem, and is counted" {
  tab = conjugate()
  answer(tab, "(2 4)")
  tab.type("Define τ", "(1 4)(2 6)")
  answer(tab, "(2 4)")
  tab.click("Swaps")
  answer(tab, "(2 4)")
  change_direction(tab, "right to left", "left to right")
  answer(tab, "(3 4)")
  expect owing(tab) == "Stopping after one cycle|Caught 4 times · 3 to go|Owed in Factoring"
}

test "text that can't be marked leaves her trace and her shortcut as they were" {
  tab = start_homework("(1 2)(1 3)")
  answer(tab, "(1 2 3)")
  tab.click("Go to 3")
  for (typed, advice) in [
    ("(1 2", "A cycle is missing its closing parenthesis."),
    ("(1 2)(2 3)", "2 is in two cycles. In the answer, a number appears only once."),
  ] {
    answer(tab, typed)
    expect text_of(tab, ".advice") == advice
    expect text_of(tab, ".hers") == "(1 2 3)" and text_of(tab, ".route") == "1 → 3"
    expect owing(tab) == "Composing backward|Caught 1 time · 3 to go|Owed in Products"
  }
}

data Slipped { problem: Text, asked: Text, answer: Text, title: Text, topic: Text }

fn ways_to_slip() -> List<Slipped> {
  (three_cycles, cycles, order) = ("(1 2 3)(3 4 5)(6 7)", "Disjoint cycles", "The order")
  [
    ("[(1 2)(2 3)]^-1", cycles, "(1 2 3)", "Composing backward", "Products"),
    ("(1 2)(2 3)(1 2 3)", order, "1", "Composing backward", "Products"),
    ("(1 2 3)(3 4)", "Swaps", "(1 2)(1 3)(1 4)", "Composing backward", "Products"),
    ("((1 2)(3 4 5))⁻¹", cycles, "(1 2)(3 4 5)", "Going the wrong way round", "Inverses"),
    (three_cycles, cycles, "(6 7)", "Stopping after one cycle", "Products"),
    (three_cycles, order, "5", "Stopping after one cycle", "Order"),
    (three_cycles, "Swaps", "(6 7)", "Stopping after one cycle", "Factoring"),
    (three_cycles, order, "7", "Adding the lengths", "Order"),
    ("(1 2)(3 4 5 6)", order, "8", "Multiplying the lengths", "Order"),
    (three_cycles, order, "6", "Measuring before multiplying", "Order"),
  ].map(((problem, asked, typed, title, topic)) => Slipped {
    problem,
    asked,
    answer: typed,
    title,
    topic,
  })
}

test "each shortcut is owed and drilled in its own topic, and no other is owed with it" {
  slipped = each(ways_to_slip())
  tab = start_homework(slipped.problem, asked: slipped.asked)
  answer(tab, slipped.answer)
  expect owing(tab) == "{slipped.title}|Caught 1 time · 3 to go|Owed in {slipped.topic}"
  tab.click("Drill this shortcut")
  expect text_of(tab, "[aria-selected=true]") == slipped.topic and tab.is_focused("Your answer")
  for _ in 0..3 {
    expect text_of(tab, ".trap") == "On this one, {slipped.title.lower_ascii()} won't work."
    answer(tab, student.work_out(tab))
    tab.click("Next problem")
  }

  expect owing(tab) == "" and text_of(tab, ".score") == "3 of 3 right first time"
}

test "the button deals a fresh problem for its own shortcut, though she has taken a later one" {
  tab = start_homework("(1 2 3)(2 4)(1 4 5)")
  expect verdict(tab, "(8 9)") == "Not quite" and not tab.is_visible("Drill this shortcut")
  answer(tab, "(1 5)(2 3 4)")
  tab.click("Drill")
  while student.cycles_in(student.product(tab)).size < 2 { tab.click("Skip") }
  before = text_of(tab, ".given .math")
  answer(tab, student.spell(student.cycles_in(student.product(tab))[..1]))
  for owed in [3, 2] {
    tab.click("Homework")
    tab.click("Drill this shortcut")
    expect text_of(tab, ".trap") == "On this one, composing backward won't work."
    expect text_of(tab, ".given .math") != before
    expect text_of(tab, ".owing small") == "Caught 1 time · {owed} to go|Caught 1 time · 3 to go"
    answer(tab, student.work_out(tab))
  }
}

test "homework in one tab leaves the score and the debts that the drill makes in another" {
  homework = start_homework("(1 2)(2 3)")
  drilling = open_tab("/")
  compose_backward(drilling)
  drilling.click("Skip")
  answer(drilling, student.work_out(drilling))
  for (text, tally) in [
    ("(1 2 3)", "Caught 1 time · 2 to go"),
    ("e", "Caught 1 time · 2 to go"),
    ("(1 3 2)", "Caught 2 times · 3 to go"),
  ] {
    answer(homework, text)
    if homework.is_visible("Show the solution") { homework.click("Show the solution") }
    for tab in [homework, drilling] {
      expect text_of(tab, ".owing small, .score") == "{tally}|1 of 2 right first time"
    }
  }
}

test "progress that was saved before there was homework still opens" {
  tab = open_tab("/")
  tab.store(
    :local,
    "permutation-drill",
    `{"direction":"left_to_right","topic":"powers","level":"hard","progress":{"habits":[{"slip":"backward","form":"into_swaps","times_caught":4,"owed":1}],"tried":9,"right":5}}`,
  )
  tab.reload()
  tab.click("Homework")
  expect owing(tab) == "Composing backward|Caught 4 times · 1 to go|Owed in Factoring"
  expect text_of(tab, ".score") == "5 of 9 right first time"
}

test "a shortcut that an earlier page saved for a problem is a repeat on that problem" {
  tab = open_tab("/")
  tab.store(
    :session,
    "permutation-homework",
    `{"entry":{"problem":"s(3 4)","sigma":"(1 2 3)","tau":"","rho":"","asked":"cycles"},"catches":{"all":[{"problem":"product σ(3 4) where σ = (1 2 3) right_to_left","slip":"backward"}]}}`,
  )
  tab.store(
    :local,
    "permutation-drill",
    `{"direction":"right_to_left","topic":"products","level":"gentle","progress":{"habits":[{"slip":"backward","form":"product","times_caught":1,"owed":3}],"tried":0,"right":0}}`,
  )
  tab.reload()
  tab.click("Homework")
  expect tab.value("Your problem") == "s(3 4)" and tab.value("Define σ") == "(1 2 3)"
  expect verdict(tab, "(1 2 4 3)") == "Composing backward"
  expect owing(tab) == "Composing backward|Caught 1 time · 3 to go|Owed in Products"
}

test "random clicking and typing on her homework breaks nothing" {
  set_time_limit(120s)
  tab = conjugate()
  answer(tab, "(2 4)")
  tab.run_random_steps(100)
}
