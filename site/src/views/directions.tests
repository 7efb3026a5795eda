import test_tabs { css, open_tab }
import ../student { answer, start, text_of, work_out }

with test_tabs

test "the first screen shows what each direction makes of the same product" {
  tab = open_tab("/")
  expect tab.texts(css(".example")) == ["(1 2)(2 3) = (1 2 3)", "(1 2)(2 3) = (1 3 2)"]
  expect text_of(tab, ".right_to_left .filled") == "1|1|2"
    and text_of(tab, ".left_to_right .filled") == "1|2|3"
  expect not tab.is_visible("Check")
  tab.click("Multiply left to right")
  expect tab.is_visible("Check") and tab.is_focused("Your answer")
}

test "changing the direction in the middle of a trace leaves nothing in the old one" {
  tab = start()
  answer(tab, work_out(tab, direction: "left to right"))
  tab.click("Multiplying right to left")
  tab.click("Multiply left to right")
  expect tab.count(css(".verdict, dialog")) == 0 and tab.value("Your answer") == ""
  expect tab.is_visible("Multiplying left to right")
  answer(tab, work_out(tab, direction: "left to right"))
  expect text_of(tab, ".verdict") == "Right"
}

test "keeping the direction keeps the problem and what's typed" {
  tab = start()
  tab.type("Your answer", "(1 2")
  tab.click("Multiplying right to left")
  tab.click("Multiply right to left")
  tab.click("Multiplying right to left")
  tab.press("escape")
  expect tab.value("Your answer") == "(1 2" and tab.count(css("dialog")) == 0
}

test "another tab follows a change of direction" {
  first = start()
  second = open_tab("/")
  second.click("Multiplying right to left")
  second.click("Multiply left to right")
  expect first.is_visible("Multiplying left to right")
  answer(first, work_out(first, direction: "left to right"))
  expect text_of(first, ".verdict") == "Right"
}

test "saved text that can't be read starts her afresh" {
  tab = start()
  tab.store(:local, "permutation-drill", `{"direction":"upward"}`)
  tab.reload()
  tab.click("Multiply right to left")
  expect tab.is_visible("Check")
}
