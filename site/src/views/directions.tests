import test_tabs { css, open_tab }
import ../student {
  answer, change_direction, compose_backward, drawn_direction, start, text_of, work_out,
}

with test_tabs

test "the first screen shows what each direction makes of the same product" {
  tab = open_tab("/")
  expect tab.texts(css(".example")) == ["(1 2)(2 3) = (1 2 3)", "(1 2)(2 3) = (1 3 2)"]
  expect text_of(tab, ".right_to_left .filled") == "1|1|2"
    and text_of(tab, ".left_to_right .filled") == "1|2|3"
  expect not tab.is_visible("Check")
  tab.click("Multiply left to right")
  expect tab.is_visible("Check") and tab.is_focused("Your answer")
}

test "each choice on the first screen is described and drawn in its own direction" {
  tab = open_tab("/")
  for (nth, direction, side) in [(1, "right to left", "right"), (2, "left to right", "left")] {
    choice = ".directions section:nth-child({nth})"
    expect text_of(tab, "{choice} button") == "Multiply {direction}"
    expect text_of(tab, "{choice} .example + p") == "The factor on the {side} acts first."
    expect drawn_direction(tab, choice) == direction
  }
}

test "the trace, the solution and the workbench are all drawn in the course's direction" {
  (direction, other, side) =
    each(("right to left", "left to right", "right"), ("left to right", "right to left", "left"))
  tab = start(direction: direction)
  compose_backward(tab, course: direction)
  expect drawn_direction(tab, "#trace") == direction
  expect text_of(tab, ".layer-head small") == "1st|2nd"
  tab.click("Show the solution")
  expect drawn_direction(tab, ".drill") == direction
  expect tab.is_visible("Pick a number on the {side} to follow its string.")
  tab.click("Workbench")
  expect drawn_direction(tab, ".workbench") == direction
  expect tab.is_visible("If you multiplied {other}")
}

test "changing the direction in the middle of a trace leaves nothing in the old one" {
  tab = start()
  compose_backward(tab)
  change_direction(tab, "right to left", "left to right")
  expect tab.count(css(".verdict, dialog")) == 0 and tab.value("Your answer") == ""
  expect tab.is_visible("Multiplying left to right")
  answer(tab, work_out(tab, direction: "left to right"))
  expect text_of(tab, ".verdict") == "Right"
}

test "keeping the direction keeps the problem and what's typed" {
  tab = start()
  tab.type("Your answer", "(1 2")
  change_direction(tab, "right to left", "right to left")
  tab.click("Multiplying right to left")
  tab.press("escape")
  expect tab.value("Your answer") == "(1 2" and tab.count(css("dialog")) == 0
}

test "another tab follows a change of direction" {
  first = start()
  second = open_tab("/")
  change_direction(second, "right to left", "left to right")
  expect first.is_visible("Multiplying left to right")
  answer(first, work_out(first, direction: "left to right"))
  expect text_of(first, ".verdict") == "Right"
}

test "saved text that can't be read starts her afresh" {
  tab = start()
  tab.store(:local, "permutation-drill", `{"direction":"upward"}`)
  tab.reload()
  tab.click("Multiply right to left")
  expect tab.is_visible("Check")
}
