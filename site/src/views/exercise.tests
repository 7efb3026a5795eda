import test_tabs { BrowserTab, css, open_tab }
import ../sight
import ../student { compose_backward, start, text_of }

with test_tabs

test "an answer can be written on the keypad alone" {
  tab = start()
  for cycle in student.cycles_in(student.product(tab)) {
    for number in cycle { tab.click(css(".number-key", text: "{number}")) }
    tab.click("Close the cycle")
  }

  tab.click("Open a cycle")
  tab.click("Erase")
  tab.click("Check")
  expect text_of(tab, ".verdict") == "Right" and tab.count(css(".keypad")) == 0
}

test "the givens and what she's writing are drawn as rings" {
  tab = start(level: "Hard")
  expect student.numbers_in(text_of(tab, ".given text"))
    == student.numbers_in(text_of(tab, ".given .math"))
  expect tab.count(css(".given svg")) == text_of(tab, ".given .math").count("(")
  tab.type("Your answer", "(4 1)(9 2 5")
  expect text_of(tab, ".draft text") == "4|1|9|2|5" and tab.count(css(".draft svg")) == 2
}

test "a count has no keypad, and its own advice" {
  tab = start(topic: "Order")
  expect tab.count(css(".keypad")) == 0
  student.answer(tab, "(1 2)")
  expect text_of(tab, ".advice") == "Write a whole number of repeats, from 1 to 999."
}

test "a ring reads clockwise from the top, as its arrows point" {
  tab = start()
  tab.type("Your answer", "(1 2 3 4)")
  centers = [1, 2, 3, 4].map(number => {
    bead = css(".draft .point-{number} circle")
    ["cx", "cy"].map(name => (tab.attribute(bead, name) else "").to_float() else -1.0)
  })

  expect centers == [[0.0, -30.0], [30.0, 0.0], [0.0, 30.0], [-30.0, 0.0]]
  expect tab.attribute(css(".draft .point-1 .arc"), "d") == "M 14.4 -26.3 A 30 30 0 0 1 26.3 -14.4"
}

test "the keypad has each of the level's numbers" {
  (level, keys) =
    each(("Gentle", "1|2|3|4|5"), ("Standard", "1|2|3|4|5|6|7"), ("Hard", "1|2|3|4|5|6|7|8|9"))
  expect text_of(start(level: level), ".number-key") == keys
}

test "there's room for the longest answers" {
  tab = start(topic: "Factoring", level: "Hard")
  student.skip_to_swaps(tab)
  swaps = student.work_out(tab)
  student.answer(tab, swaps + "(1 9)".repeat((20 - swaps.count("(")) / 2 * 2))
  expect text_of(tab, ".verdict") == "Right"
}

test "two rows are read aloud as they're drawn" {
  tab = start(topic: "Factoring", level: "Hard")
  for _ in 0..3 {
    tab.click("Skip")
    while tab.count(css(".matrix")) == 0 { tab.click("Skip") }
    expect student.numbers_in(text_of(tab, ".matrix .top")) == student.unshuffled
    for at, image in student.given(tab) {
      expect tab.attribute(css(".matrix div:nth-child({at + 1})"), "aria-label")
        == "{at + 1} goes to {image}"
    }
  }
}

test "a right answer isn't marked wrong for having more than twenty swaps" {
  tab = start(topic: "Factoring", level: "Hard")
  student.skip_to_swaps(tab)
  tab.paste("Your answer", "(1 9)".repeat(20) + student.work_out(tab))
  tab.click("Check")
  expect text_of(tab, ".verdict") == "Right"
}

test "the keypad corrects the number at the caret" {
  tab = start()
  tab.type("Your answer", "(1 2 4)(4 5)")
  for _ in 0..6 { tab.press("left") }
  tab.click("Erase")
  tab.click(css(".number-key", text: "3"))
  expect tab.value("Your answer") == "(1 2 3)(4 5)"
}

test "wherever the caret or the selection is, the keypad changes the numbers there and no others" {
  set_time_limit(120s)
  (text, selected, erased) = each(
    ("(1 2)(3 4)", 0, "(1 2)(3 "),
    ("(1 2)(3 4)", 2, "(1 2)(3 "),
    ("(123)∘(4)", 0, "(1 2 3)∘("),
  )
  tab = start(level: "Standard")
  for start_at in 0..=text.char_count() - selected {
    tab.type("Your answer", text)
    for _ in start_at..text.char_count() { tab.press("left") }
    for _ in 0..selected { tab.press("shift+right") }
    for number in ["6", "7"] { tab.click(css(".number-key", text: number)) }

    (before, after) =
      (text.first_chars(start_at), text[text.first_chars(start_at + selected).size..])
    numbers = tab.value("Your answer")
      .replace("(", " ")
      .replace(")", " ")
      .replace("∘", " ")
      .words()
      .list()
      .filter_map(word => word.to_int())
    expect numbers == student.numbers_in("{before}67{after}")
  }

  tab.type("Your answer", text)
  for _ in 0..2 { tab.press("shift+left") }
  tab.click("Erase")
  expect tab.value("Your answer") == erased
}

test "on a phone, the fresh problem after a trace, a shortcut or a solution is in sight" {
  set_time_limit(120s)
  (width, height) = each((360, 667), (390, 844))
  tab = start()
  tab.resize(width, height)
  match each("trace", "shortcut", "solution") {
    "trace" => {
      compose_backward(tab)
      for step in ["Walk it for me", "Try a fresh problem"] { tab.tap(step) }
    }
    "shortcut" => {
      tab.tap("Homework")
      tab.type("Your problem", "(1 2)(1 3)")
      student.answer(tab, "(1 2 3)")
      tab.tap("Drill this shortcut")
    }
    else => {
      student.answer(tab, student.work_out(tab))
      sight.scroll_until(tab, "Next problem", 0)
      tab.tap("Next problem")
    }
  }

  expect sight.is_in_sight(tab, css(".instruction, .given, #answer"), (width, height))
}

// The question and its permutations are in sight, and so is the field if they'd all fit.
fn shows_question(tab: BrowserTab, window: (Int, Int)) -> Bool {
  field = tab.bounding_box("Your answer")
  is_room = field.y + field.height - tab.bounding_box(css(".instruction")).y <= F64(window.1 - 2)
  sight.is_in_sight(tab, css(".instruction, .given"), window)
    and (not is_room or sight.is_in_sight(tab, "Your answer", window))
}

// She presses the button when it's `top` pixels down the window.
fn deals_in_sight(tab: BrowserTab, button: Str, top: Int, window: (Int, Int)) -> Bool {
  sight.scroll_until(tab, button, top)
  tab.click(button)
  shows_question(tab, window)
}

test "however a problem is dealt, and wherever the page was scrolled, its question is in sight" {
  set_time_limit(120s)
  window = each((320, 568), (412, 667), (1280, 400))
  top = each(0, window.1 - 60)
  tab = open_tab("/")
  tab.resize(window.0, window.1)
  other = open_tab("/")

  for step in ["Multiply right to left", "Hard", "Skip"] {
    expect deals_in_sight(tab, step, top, window)
  }

  student.answer(tab, student.work_out(tab))
  expect deals_in_sight(tab, "Next problem", top, window)

  compose_backward(tab)
  tab.click("Walk it for me")
  for step in ["Try a fresh problem", "Order", "Practice in Products"] {
    expect deals_in_sight(tab, step, top, window)
  }

  tab.click("Homework")
  tab.type("Your problem", "(1 2)(1 3)")
  student.answer(tab, "(1 2 3)")
  expect deals_in_sight(tab, "Drill this shortcut", top, window)

  tab.click("Start over")
  expect deals_in_sight(tab, "Forget them", top, window)

  direction_button = css(".masthead > button")
  tab.click(direction_button)
  expect deals_in_sight(tab, "Multiply left to right", top, window)

  // A problem that's dealt while she's on another screen is in sight when she comes back.
  tab.click("Homework")
  for step in [direction_button, "Multiply right to left"] { other.click(step) }
  expect deals_in_sight(tab, "Drill", top, window)

  sight.scroll_until(tab, css(".drill aside h2"), top)
  for step in [direction_button, "Multiply left to right"] { other.click(step) }
  expect shows_question(tab, window)

  sight.scroll_until(tab, css(".drill aside h2"), top)
  tab.reload()
  expect shows_question(tab, window)
}

test "a fresh problem shows its banner if there's room, and its instruction even if there's none" {
  (height, shown) = each((667, ".trap, .instruction, .given, #answer"), (250, ".instruction"))
  tab = start()
  tab.resize(360, height)
  compose_backward(tab)
  for step in ["Walk it for me", "Try a fresh problem"] { tab.click(step) }
  expect tab.count(css(".trap")) == 1 and sight.is_in_sight(tab, css(shown), (360, height))
}
