import test_tabs
import ../student { answer, drawn_rows, given, start }

with test_tabs

test "a drill problem keeps a row for a number that it leaves alone" {
  tab = start(topic: "Inverses")
  while [1, 2, 3, 4, 5].all(number => given(tab)[number - 1] != number) { tab.click("Skip") }
  answer(tab, "e")
  expect drawn_rows(tab) == [1, 2, 3, 4, 5]
  tab.click("Show the solution")
  expect drawn_rows(tab) == [1, 2, 3, 4, 5]
}

test "the workbench has every row up to its highest number" {
  tab = start()
  tab.click("Workbench")
  tab.type("Cycles to multiply", "(2 5)(5 7)")
  expect drawn_rows(tab) == [1, 2, 3, 4, 5, 6, 7]
}
