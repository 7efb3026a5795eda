import test_tabs { css, open_tab }
import ./student { answer, start, text_of, work_out }

with test_tabs

test "the README's example runs as it's shown" {
  tab = open_tab("/")
  for step in ["Multiply right to left", "Homework"] { tab.click(step) }
  tab.type("Your problem", "(1 2)(1 3)")
  expect student.verdict(tab, "(1 2 3)") == "Composing backward"
  expect text_of(tab, ".step") == "Where does (1 3) send 1?"
  tab.click("Go to 3")
  expect text_of(tab, ".step") == "Where does (1 2) send 3?"
  tab.press("3")
  expect text_of(tab, ".conclusion") == "So (1 2)(1 3) sends 1 to 3, but your answer sends 1 to 2."
  tab.click("Drill this shortcut")
  for _ in 0..3 {
    expect text_of(tab, ".trap") == "On this one, composing backward won't work."
    answer(tab, work_out(tab))
    tab.click("Next problem")
  }

  expect text_of(tab, ".drill .cleared small") == "Caught 1 time · cleared"
}

test "right answers are accepted, in every topic and both directions" {
  set_time_limit(120s)
  for direction in ["right to left", "left to right"] {
    tab = open_tab("/", browser: direction)
    tab.click("Multiply {direction}")
    for topic in Topic.all {
      tab.click(topic.label)
      for level in ["Gentle", "Standard", "Hard", "Hard"] {
        tab.click(level)
        answer(tab, work_out(tab, direction: direction))
        expect text_of(tab, ".verdict") == "Right"
        tab.click("Next problem")
      }
    }
  }
}

test "the other direction's product is named as composing backward" {
  tab = start(direction: "left to right")
  student.compose_backward(tab, course: "left to right")
  expect text_of(tab, ".verdict") == "Composing backward"
}

test "text that can't be marked gets advice, which goes when she types again" {
  tab = start()
  tab.click("Check")
  expect text_of(tab, ".advice") == "Write an answer first."
  answer(tab, "(1 2 8)")
  expect text_of(tab, ".advice") == "8 isn't one of the numbers 1 to 5."
  answer(tab, tab.texts(css(".given .math")).map(given => given.cut('=').1 else "").join(""))
  expect text_of(tab, ".advice").starts_with("That's equal to the answer, but")
  expect tab.count(css(".verdict")) == 0
  tab.type("Your answer", "(")
  expect not tab.is_visible(css(".advice", text: "equal"))
}

test "the keyboard is enough to answer and go on" {
  tab = start()
  before = text_of(tab, ".given .math")
  tab.type("Your answer", work_out(tab))
  tab.press("enter")
  expect tab.is_focused("Next problem")
  tab.press("enter")
  expect text_of(tab, ".given .math") != before
  expect tab.is_focused("Your answer") and tab.value("Your answer") == ""
}

test "the direction, topic and level are still there after a reload" {
  tab = start(direction: "left to right", topic: "Factoring", level: "Hard")
  tab.reload()
  expect text_of(tab, "[aria-selected=true]") == "Factoring"
  expect text_of(tab, ".choices [aria-pressed=true]") == "Hard"
  tab.click("Products")
  answer(tab, work_out(tab, direction: "left to right"))
  expect text_of(tab, ".verdict") == "Right"
}

test "the arrow keys go along the topics, and keep the focus there" {
  tab = start()
  tab.focus("Products")
  tab.press("right")
  tab.press("right")
  expect tab.is_focused("Powers") and text_of(tab, "[aria-selected=true]") == "Powers"
}

test "every screen fits a phone" {
  set_time_limit(120s)
  tab = open_tab("/")
  tab.resize(360, 740)
  expect not tab.overflows_horizontally(css("html"))
  for step in ["Multiply right to left", "Hard"] { tab.click(step) }
  for topic in Topic.all {
    tab.click(topic.label)
    answer(tab, if text_of(tab, ".instruction").starts_with("How many") { "23" } else { "(1 9)" })
    expect not tab.overflows_horizontally(css("html"))
    tab.click("Show the solution")
    expect not tab.overflows_horizontally(css("html"))
  }

  tab.click("Workbench")
  expect not tab.overflows_horizontally(css("html"))
}

test "random clicking and typing breaks nothing" {
  set_time_limit(120s)
  tab = start(topic: "Mixed")
  answer(tab, "(1 2)")
  tab.run_random_steps(150)
}

// There are fewer than 100 gentle inverses, so chance alone would repeat one many times here.
test "a question isn't asked again until eleven others have been" {
  set_time_limit(120s)
  tab = start(topic: "Inverses")
  var asked = List<Text>()
  for _ in 0..400 {
    question = text_of(tab, ".given .math")
    expect not asked.last_items(11).has(question)
    asked.push(question)
    tab.click("Skip")
  }
}

test "text of any length stays in its field, and is either used whole or refused as too long" {
  set_time_limit(120s)
  tab = start(topic: "Factoring", level: "Hard")
  student.skip_to_swaps(tab)
  (sigma, swaps) = (student.given(tab), work_out(tab))

  // These cancel in pairs, so the swaps that matter come last.
  length = each(100, 101, 300, 500, 501, 20_000)
  text = ("(1 9)(1 9)".repeat((length - swaps.size) / 10) + swaps).pad_start(length)
  refusal = if length > 500 { "That's too long. Keep it to 500 characters." } else { "" }

  tab.paste("Your answer", text.first_chars(length - 1))
  tab.click("Close the cycle")
  tab.click("Check")
  expect tab.value("Your answer") == text and text_of(tab, ".advice") == refusal
  expect text_of(tab, ".score") == if length > 500 { "" } else { "1 of 1 right first time" }

  tab.click("Workbench")
  tab.type("Cycles to multiply", "")
  tab.paste("Cycles to multiply", text)
  expect tab.value("Cycles to multiply") == text
  if length > 500 {
    expect text_of(tab, ".workbench [role=status]") == refusal and tab.count(css("dd")) == 0
  } else {
    expect student.shuffle_from(tab.texts(css("dd.math"))[0]) == sigma
  }
}
