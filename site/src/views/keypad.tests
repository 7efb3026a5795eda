import test_tabs { BrowserTab, css, wait }
import ../sight { is_in_sight, tap_keys, tap_spot }
import ../student { start, start_homework, text_of }

with test_tabs

test "an answer can be written on the keypad alone" {
  tab = start()
  for cycle in student.cycles_in(student.product(tab)) {
    for number in cycle { tab.click(css(".number-key", text: "{number}")) }
    tab.click("Close the cycle")
  }

  tab.click("Open a cycle")
  tab.click("Erase")
  tab.click("Check")
  expect text_of(tab, ".verdict") == "Right" and tab.count(css(".keypad")) == 0
}

test "a count has no keypad, and its own advice" {
  tab = start(topic: "Order")
  expect tab.count(css(".keypad")) == 0
  student.answer(tab, "(1 2)")
  expect text_of(tab, ".advice") == "Write a whole number of repeats, from 1 to 999."
}

test "the keypad has each of the level's numbers" {
  (level, keys) =
    each(("Gentle", "1|2|3|4|5"), ("Standard", "1|2|3|4|5|6|7"), ("Hard", "1|2|3|4|5|6|7|8|9"))
  expect text_of(start(level: level), ".number-key") == keys
}

test "the keypad corrects the number at the caret" {
  tab = start()
  tab.type("Your answer", "(1 2 4)(4 5)")
  for _ in 0..6 { tab.press("left") }
  tab.click("Erase")
  tab.click(css(".number-key", text: "3"))
  expect tab.value("Your answer") == "(1 2 3)(4 5)"
}

test "wherever the caret or the selection is, the keypad changes the numbers there and no others" {
  set_time_limit(120s)
  (text, selected, erased) = each(
    ("(1 2)(3 4)", 0, "(1 2)(3 "),
    ("(1 2)(3 4)", 2, "(1 2)(3 "),
    ("(123)∘(4)", 0, "(1 2 3)∘("),
  )
  tab = start(level: "Standard")
  for start_at in 0..=text.char_count() - selected {
    tab.type("Your answer", text)
    for _ in start_at..text.char_count() { tab.press("left") }
    for _ in 0..selected { tab.press("shift+right") }
    for number in ["6", "7"] { tab.click(css(".number-key", text: number)) }

    (before, after) =
      (text.first_chars(start_at), text[text.first_chars(start_at + selected).size..])
    numbers = tab.value("Your answer")
      .replace("(", " ")
      .replace(")", " ")
      .replace("∘", " ")
      .words()
      .list()
      .filter_map(word => word.to_int())
    expect numbers == student.numbers_in("{before}67{after}")
  }

  tab.type("Your answer", text)
  for _ in 0..2 { tab.press("shift+left") }
  tab.click("Erase")
  expect tab.value("Your answer") == erased
}

// `place` is Homework, or a level of the drill.
fn start_at(place: Str, width: Int, height: Int) -> BrowserTab {
  tab = if place == "Homework" { start_homework("(1 2)(1 3)") } else { start(level: place) }
  tab.resize(width, height)
  tab
}

// She finds Erase once, and doesn't look again.
fn erase_on_one_spot(tab: BrowserTab, times: Int) {
  tab.hover("Erase")
  spot = tab.bounding_box("Erase")
  for _ in 0..times {
    tap_spot(tab, spot)
    wait(700ms)
  }
}

test "after advice, two taps on one spot erase twice, and give nothing up" {
  set_time_limit(120s)
  (place, width, height) = each(
    ("Gentle", 390, 844),
    ("Standard", 360, 667),
    ("Gentle", 1280, 900),
    ("Homework", 390, 844),
  )
  tab = start_at(place, width, height)
  question = text_of(tab, ".given .math, .as-read")
  tap_keys(tab, "(1 2 1)")
  tab.tap("Check")
  expect is_in_sight(tab, css(".advice", showing: "1 is in the same cycle twice."), (width, height))
  erase_on_one_spot(tab, 2)
  expect tab.value("Your answer") == "(1 2" and text_of(tab, ".score, .verdict") == ""
  expect text_of(tab, ".given .math, .as-read") == question
}

test "when she's asked to multiply out, three taps on one spot erase a cycle" {
  tab = start_at("Homework", 360, 667)
  tap_keys(tab, "(1 3 2)(1)")
  tab.tap("Check")
  expect is_in_sight(tab, css(".advice", showing: "Multiply them out"), (360, 667))
  erase_on_one_spot(tab, 3)
  expect tab.value("Your answer") == "(1 3 2)" and text_of(tab, ".verdict") == ""
  tab.tap("Check")
  expect text_of(tab, ".verdict") == "Right"
}

// With the keypad near the top, these windows reach the end of the page. The page then slides down
// if it gets any shorter.
test "no key moves the keys, whatever was said or drawn before, and wherever the page is scrolled" {
  set_time_limit(120s)
  (width, height) = each((320, 900), (412, 915), (1280, 500))
  place = each("Gentle", "Homework")
  tab = start_at(place, width, height)
  var answers: List<Text> = ["", "(1 2 1)", "(1 2)".repeat(8) + "(1)", "(1 2 3 4 5)"]
  if place == "Homework" { answers.push("(1 3 2)") }
  for typed in answers {
    for keypad_top in [height - 200, 100] {
      sight.paste_answer(tab, typed)
      tab.click("Check")
      sight.scroll_until(tab, css(".keypad"), keypad_top)
      keys = tab.bounding_boxes(css(".keypad button"))
      for character in "⌫⌫⌫(11)".chars {
        tab.click(sight.key_for(character))
        expect tab.bounding_boxes(css(".keypad button")) == keys
      }
    }
  }
}

test "on a phone, the end of a long answer is in sight as she writes and erases it" {
  set_time_limit(120s)
  tab = start_at(each("Homework", "Hard"), 360, 667)
  is_homework = tab.is_visible("Your problem")
  if is_homework {
    tab.type("Your problem", "(1 2 3 4 5 6 7)")
    tab.click("Swaps")
  }

  tap_keys(tab, "(1 7)(1 6)(1 5)(1 4)(1 3)(1 2)")
  expect sight.answer_in_sight(tab).1.ends_with("(1 3)(1 2)")
  tab.tap("Erase")
  expect sight.answer_in_sight(tab).1.ends_with("(1 3)(1 2")
  tab.tap("Close the cycle")
  expect tab.value("Your answer") == "(1 7)(1 6)(1 5)(1 4)(1 3)(1 2)"
  if is_homework {
    tab.tap("Check")
    expect text_of(tab, ".verdict") == "Right"
  }
}

test "after any key, the place where she's writing is in sight, wherever the field was scrolled" {
  set_time_limit(120s)
  tab = start_at(each("Homework", "Hard"), 320, 667)
  text = "(1 2)(1 3)(1 4)(1 5)(1 6)(1 7)(1 8)(1 9)(2 3)(2 4)"

  // The caret has this much after it. If it's none, the field hasn't got the focus.
  tail: Int? = each(none, some(0), some(25), some(45))
  for (character, scrolled) in [
    ('9', -999.0), ('9', 999.0), ('⌫', -999.0), ('⌫', 999.0), ('(', 0.0),
  ] {
    sight.paste_answer(tab, text)
    if tail is some(steps) {
      for _ in 0..steps { tab.press("left") }
    } else {
      tab.focus("Check")
    }

    tab.scroll_by("Your answer", scrolled, 0.0)
    tab.click(sight.key_for(character))

    // The part that shows has the character before the caret, and reaches the caret.
    (_, shown, after) = sight.answer_in_sight(tab)
    expect after.size <= (tail else 0) < after.size + shown.size
  }
}

test "if she can reach a key, she can see the field, and the key doesn't have to move for that" {
  tab = start_at(each("Homework", "Hard"), 360, 500)
  sight.scroll_until(tab, css(".keypad"), 10)
  spot = tab.bounding_box("Open a cycle")
  tap_spot(tab, spot)
  expect tab.value("Your answer") == "(" and is_in_sight(tab, "Your answer", (360, 500))
  expect tab.bounding_box("Open a cycle") == spot
}

test "when she goes back to correct her answer, the field and all its keys are in sight" {
  tab = start_at(each("Homework", "Hard"), 360, 500)

  // The more rings there are, the further the field can follow her down the page.
  student.answer(tab, each("(1 9)(2 8)", "(1 9)(2 8)(3)(4)(5)(6)(7)"))
  for step in ["Walk it for me", "Correct my answer"] { tab.click(step) }
  field = tab.bounding_box("Your answer")
  expect tab.is_focused("Your answer") and is_in_sight(tab, css(".answer, .keypad"), (360, 500))
  expect tab.bounding_box(css(".keypad")).y > field.y + field.height
}
