import test_tabs { BrowserTab, css }
import ../student { answer, compose_backward, cycles_in, given, start, text_of, work_out }

with test_tabs

fn followed(tab: BrowserTab) -> Int { student.numbers_in(text_of(tab, ".setup strong"))[0] }

fn sends(from: Int, to: Int) -> Text {
  if from == to { "leaves {from} where it is" } else { "sends {from} to {to}" }
}

test "she walks a number through the factors, and sees her answer part from it" {
  direction = each("right to left", "left to right")
  tab = start(direction: direction, level: "Standard")
  (sigma, tau) = (given(tab), given(tab, at: 1))
  (first, second) = if direction == "right to left" { (tau, sigma) } else { (sigma, tau) }
  compose_backward(tab, course: direction)
  expect text_of(tab, ".hers") == work_out(tab, direction: student.opposite(direction))
  from = followed(tab)
  (middle, end) = (first[from - 1], second[first[from - 1] - 1])
  hers = first[second[from - 1] - 1]

  expect student.shuffle_from(text_of(tab, ".step").cut_text(" send").0) == first
  tab.click("Go to {middle}")
  expect text_of(tab, ".step").ends_with("send {middle}?") and tab.count(css(".lit")) == 1
  tab.click("Go to {end}")
  expect text_of(tab, ".route") == "{from} → {middle} → {end}"
  expect text_of(tab, ".filled") == "{from}|{middle}|{end}"
    and text_of(tab, ".expected") == "{hers}"
  expect text_of(tab, ".conclusion")
    == "So στ {sends(from, end)}, but your answer {sends(from, hers)}."
  expect tab.is_focused("Try a fresh problem")
}

test "a wrong step gets a hint and goes nowhere, and the number keys work" {
  tab = start()
  compose_backward(tab)
  from = followed(tab)
  middle = given(tab, at: 1)[from - 1]
  tab.click("Go to {middle % 5 + 1}")
  expect text_of(tab, ".hint").starts_with("Not {middle % 5 + 1}. ")
    and text_of(tab, ".route") == "{from}"
  tab.press("{middle}")
  expect tab.count(css(".hint")) == 0
  tab.press("9")
  tab.press("{given(tab)[middle - 1]}")
  tab.press("1")
  expect text_of(tab, ".route") == "{from} → {middle} → {given(tab)[middle - 1]}"
}

test "a second wrong answer starts its own trace, and a right one ends the round" {
  tab = start()
  answer(tab, "e")
  expect text_of(tab, ".verdict") == "Not quite"
  tab.click("Walk it for me")
  tab.click("Correct my answer")
  expect tab.is_focused("Your answer")
  compose_backward(tab)
  expect text_of(tab, ".verdict") == "Composing backward" and tab.count(css(".filled")) == 1
  answer(tab, work_out(tab))
  expect text_of(tab, ".verdict") == "Right"
}

test "added lengths are walked in full, and leave the number away from home" {
  tab = start(topic: "Order", level: "Hard")
  sigma = given(tab)
  sum = cycles_in(sigma).sum(cycle => cycle.size)
  answer(tab, "{sum}")
  expect text_of(tab, ".verdict") == "Adding the lengths" and tab.count(css(".layer")) == sum
  from = followed(tab)
  var at = from
  for _ in 0..sum {
    at = sigma[at - 1]
    tab.click("Go to {at}")
  }

  lap = cycles_in(sigma).first_where(cycle => cycle.has(from))?.size else 0
  expect at != from and text_of(tab, "small.picked") == "{sum}"
  expect text_of(tab, ".conclusion")
    == "{from} is home every {lap} repeats. After your {sum}, it's at {at}, so the start isn't restored."
}

test "a multiple of the order is told that it isn't the first" {
  tab = start(topic: "Order")
  answer(tab, "{student.order(given(tab)) * 10}")
  tab.click("Walk it for me")
  expect text_of(tab, ".conclusion").ends_with("but a smaller count does too.")
}

test "a wrong inverse fails to bring its number back" {
  tab = start(topic: "Inverses")
  sigma = given(tab)
  answer(tab, student.write(sigma))
  expect text_of(tab, ".verdict") == "Going the wrong way round"
    and text_of(tab, ".layer-name") == "σ|yours"
  from = followed(tab)
  tab.click("Walk it for me")
  expect text_of(tab, ".conclusion")
    == "An inverse has to bring {from} back, but with yours it ends at {sigma[sigma[from - 1] - 1]}."
}

test "swaps in the other direction are traced through her own swaps" {
  tab = start(topic: "Factoring")
  student.skip_to_swaps(tab)
  sigma = given(tab)
  typed = student.swaps(sigma, direction: "left to right")
  answer(tab, typed)
  expect text_of(tab, ".verdict") == "Composing backward"
  expect tab.texts(css(".layer-name")).reversed().join("") == typed
  from = followed(tab)
  tab.click("Walk it for me")
  expect text_of(tab, ".conclusion")
    == "Your product {sends(from, student.undo(sigma)[from - 1])}, but σ {sends(from, sigma[from - 1])}."
}

test "on a phone, a long diagram keeps the traveling number in sight" {
  tab = start(direction: each("right to left", "left to right"), topic: "Order", level: "Hard")
  tab.resize(360, 740)
  answer(tab, "{cycles_in(given(tab)).sum(cycle => cycle.size)}")
  expect tab.overflows_horizontally(css(".diagram"))
  expect 0.0 < tab.bounding_box(css("#trace-traveler")).x < 320.0
  tab.click("Walk it for me")
  expect 0.0 < tab.bounding_box(css("#trace-traveler")).x < 320.0
}

test "a number that's pressed to change the browser's tab takes no step" {
  (tab, modifier) = (start(), each("ctrl", "alt", "meta"))
  compose_backward(tab)
  before = text_of(tab, ".coach")
  for number in 1..=9 {
    tab.press("{modifier}+{number}")
    expect text_of(tab, ".coach") == before
  }
}

test "her homework's trace speaks of a power's repeats only if it has a power" {
  (problem, typed, said) = each(
    ("sts^-1", "(2 4)", "Follow 3 along its string. An inverse runs in reverse."),
    (
      "(1 2)(4)(6 7)^2",
      "(1 2)(6 7)",
      "Follow 6 along its string. A power's repeats are laid out in turn, less any whole laps.",
    ),
  )

  tab = student.start_homework(problem, sigma: "(1 2 3)", tau: "(1 4)(2 5)")
  answer(tab, typed)
  expect text_of(tab, ".setup") == said
}

test "a hint spells the cycle as its question does" {
  (problem, asked, typed, question, picked, hint) = each(
    (
      "(1 2)(3 4 1)",
      "Disjoint cycles",
      "(1 2)",
      "Where does (3 4 1) send 1?",
      "2",
      "Not 2. 1 is last in (3 4 1), so it wraps round to 3.",
    ),
    (
      "(1 2 3)",
      "Swaps",
      "(2 1)",
      "Where does (2 1) send 2?",
      "3",
      "Not 3. In (2 1), 2 is followed by 1.",
    ),
    (
      "(3 4 1)^-1",
      "Disjoint cycles",
      "(1 3 4)",
      "Where does the inverse of (3 4 1) send 1?",
      "3",
      "Not 3. (3 4 1) sends 4 to 1, so its inverse takes 1 back to 4.",
    ),
    (
      "(1 2 3)^-1",
      "The order",
      "2",
      "Where does π = (1 3 2) send 1?",
      "2",
      "Not 2. In (1 3 2), 1 is followed by 3.",
    ),
  )

  tab = student.start_homework(problem, asked: asked)
  answer(tab, typed)
  tab.click("Go to {picked}")
  expect text_of(tab, ".step") == question and text_of(tab, ".hint") == hint
}

test "each kind of layer is headed, asked about and hinted at in its own words" {
  (problem, typed, heading, question, hint) = each(
    (
      "[(3 4 1)^-1]^-1",
      "(1 4 3)",
      "(3 4 1)",
      "Where does (3 4 1) send 1?",
      "Not 4. 1 is last in (3 4 1), so it wraps round to 3.",
    ),
    (
      "s^-1",
      "(1 3)",
      "σ⁻¹",
      "Where does the inverse of σ = (1 3 4) send 1?",
      "Not 3. (1 3 4) sends 4 to 1, so its inverse takes 1 back to 4.",
    ),
    (
      "(1 2)(3)",
      "e",
      "(3)|(1 2)",
      "Where does (3) send 1?",
      "Not 3. Nothing here moves 1, so it stays where it is.",
    ),
  )

  tab = student.start_homework(problem, sigma: "(3 4 1)")
  expect text_of(tab, ".where") == if problem == "s^-1" { "where σ = (3 4 1)" } else { "" }
  answer(tab, typed)
  expect text_of(tab, ".layer-name") == heading and text_of(tab, ".step") == question
  tab.click("Go to {student.numbers_in(hint)[0]}")
  expect text_of(tab, ".hint") == hint
}

test "an answer with no swaps is traced through one layer, which is headed e" {
  tab = student.start_homework("(1 2 3)", asked: "Swaps")
  answer(tab, "e")
  expect text_of(tab, ".layer-name") == "e" and text_of(tab, ".step") == "Where does e send 1?"
  tab.click("Go to 1")
  expect text_of(tab, ".conclusion")
    == "Your product leaves 1 where it is, but (1 2 3) sends 1 to 2."
}

test "a count is walked in full up to 9, and charted up to 24" {
  laps = " Whole laps of its cycle change nothing, so your"
  (count, route, note, charted) = each(
    ("9", "4 → 5 → 4 → 5 → 4 → 5 → 4 → 5 → 4 → 5", "", "9"),
    ("10", "1 → 2", "{laps} 10 repeats come to 1.", "10"),
    ("24", "1 → 2 → 3 → 1", "", "24"),
    ("25", "1 → 2", "{laps} 25 repeats come to 1.", ""),
  )

  tab = student.start_homework("(1 2 3)(4 5)", asked: "The order")
  answer(tab, count)
  tab.click("Walk it for me")
  expect text_of(tab, ".route") == route and tab.count(css(".layer")) == route.count("→")
  expect text_of(tab, ".setup")
    == "Follow {route.first_chars(1)} along its string. Here π is (1 2 3)(4 5).{note}"
  expect text_of(tab, "small.picked") == charted
}

test "in the drill, text that can't be marked leaves a walked trace and the score as they were" {
  tab = start()
  answer(tab, "e")
  tab.click("Walk it for me")
  walked = text_of(tab, "#trace")
  answer(tab, "(1 2")
  expect text_of(tab, ".advice") == "A cycle is missing its closing parenthesis."
  expect text_of(tab, "#trace") == walked and tab.is_visible("Try a fresh problem")
  expect text_of(tab, ".score") == "0 of 1 right first time"
}
