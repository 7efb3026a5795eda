import test_tabs { BrowserTab, css, open_tab }
import ../sight
import ../student { compose_backward, start, text_of }

with test_tabs

test "the givens and what she's writing are drawn as rings" {
  tab = start(level: "Hard")
  expect student.numbers_in(text_of(tab, ".given text"))
    == student.numbers_in(text_of(tab, ".given .math"))
  expect tab.count(css(".given svg")) == text_of(tab, ".given .math").count("(")
  tab.type("Your answer", "(4 1)(9 2 5")
  expect text_of(tab, ".draft text") == "4|1|9|2|5" and tab.count(css(".draft svg")) == 2
}

test "a ring reads clockwise from the top, as its arrows point" {
  tab = start()
  tab.type("Your answer", "(1 2 3 4)")
  centers = [1, 2, 3, 4].map(number => {
    bead = css(".draft .point-{number} circle")
    ["cx", "cy"].map(name => (tab.attribute(bead, name) else "").to_float() else -1.0)
  })

  expect centers == [[0.0, -30.0], [30.0, 0.0], [0.0, 30.0], [-30.0, 0.0]]
  expect tab.attribute(css(".draft .point-1 .arc"), "d") == "M 14.4 -26.3 A 30 30 0 0 1 26.3 -14.4"
}

test "two rows are read aloud as they're drawn" {
  tab = start(topic: "Factoring", level: "Hard")
  for _ in 0..3 {
    tab.click("Skip")
    while tab.count(css(".matrix")) == 0 { tab.click("Skip") }
    expect student.numbers_in(text_of(tab, ".matrix .top")) == student.unshuffled
    for at, image in student.given(tab) {
      expect tab.attribute(css(".matrix div:nth-child({at + 1})"), "aria-label")
        == "{at + 1} goes to {image}"
    }
  }
}

test "a right answer isn't marked wrong for having more than twenty swaps" {
  tab = start(topic: "Factoring", level: "Hard")
  student.skip_to_swaps(tab)
  tab.paste("Your answer", "(1 9)".repeat(20) + student.work_out(tab))
  tab.click("Check")
  expect text_of(tab, ".verdict") == "Right"
}

test "on a phone, the fresh problem after a trace, a shortcut or a solution is in sight" {
  set_time_limit(120s)
  (width, height) = each((360, 667), (390, 844))
  tab = start()
  tab.resize(width, height)
  match each("trace", "shortcut", "solution") {
    "trace" => {
      compose_backward(tab)
      for step in ["Walk it for me", "Try a fresh problem"] { tab.tap(step) }
    }
    "shortcut" => {
      tab.tap("Homework")
      tab.type("Your problem", "(1 2)(1 3)")
      student.answer(tab, "(1 2 3)")
      tab.tap("Drill this shortcut")
    }
    else => {
      student.answer(tab, student.work_out(tab))
      sight.scroll_until(tab, "Next problem", 0)
      tab.tap("Next problem")
    }
  }

  expect sight.is_in_sight(tab, css(".instruction, .given, #answer"), (width, height))
}

// The question and its permutations are in sight, and so is the field if they'd all fit.
fn shows_question(tab: BrowserTab, window: (Int, Int)) -> Bool {
  field = tab.bounding_box("Your answer")
  is_room = field.y + field.height - tab.bounding_box(css(".instruction")).y <= F64(window.1 - 2)
  sight.is_in_sight(tab, css(".instruction, .given"), window)
    and (not is_room or sight.is_in_sight(tab, "Your answer", window))
}

// She presses the button when it's `top` pixels down the window.
fn deals_in_sight(tab: BrowserTab, button: Str, top: Int, window: (Int, Int)) -> Bool {
  sight.scroll_until(tab, button, top)
  tab.click(button)
  shows_question(tab, window)
}

test "however a problem is dealt, and wherever the page was scrolled, its question is in sight" {
  set_time_limit(120s)
  window = each((320, 568), (412, 667), (1280, 400))
  top = each(0, window.1 - 60)
  tab = open_tab("/")
  tab.resize(window.0, window.1)
  other = open_tab("/")

  for step in ["Multiply right to left", "Hard", "Skip"] {
    expect deals_in_sight(tab, step, top, window)
  }

  student.answer(tab, student.work_out(tab))
  expect deals_in_sight(tab, "Next problem", top, window)

  compose_backward(tab)
  tab.click("Walk it for me")
  for step in ["Try a fresh problem", "Order", "Practice in Products"] {
    expect deals_in_sight(tab, step, top, window)
  }

  tab.click("Homework")
  tab.type("Your problem", "(1 2)(1 3)")
  student.answer(tab, "(1 2 3)")
  expect deals_in_sight(tab, "Drill this shortcut", top, window)

  tab.click("Start over")
  expect deals_in_sight(tab, "Forget them", top, window)

  direction_button = css(".masthead > button")
  tab.click(direction_button)
  expect deals_in_sight(tab, "Multiply left to right", top, window)

  // A problem that's dealt while she's on another screen is in sight when she comes back.
  tab.click("Homework")
  for step in [direction_button, "Multiply right to left"] { other.click(step) }
  expect deals_in_sight(tab, "Drill", top, window)

  sight.scroll_until(tab, css(".drill aside h2"), top)
  for step in [direction_button, "Multiply left to right"] { other.click(step) }
  expect shows_question(tab, window)

  sight.scroll_until(tab, css(".drill aside h2"), top)
  tab.reload()
  expect shows_question(tab, window)
}

test "a fresh problem shows its banner if there's room, and its instruction even if there's none" {
  (height, shown) = each((667, ".trap, .instruction, .given, #answer"), (250, ".instruction"))
  tab = start()
  tab.resize(360, height)
  compose_backward(tab)
  for step in ["Walk it for me", "Try a fresh problem"] { tab.click(step) }
  expect tab.count(css(".trap")) == 1 and sight.is_in_sight(tab, css(shown), (360, height))
}
