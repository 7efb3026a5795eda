import test_tabs { css }
import ../student { start, text_of }

with test_tabs

test "an answer can be written on the keypad alone" {
  tab = start()
  for cycle in student.cycles_in(student.product(tab)) {
    for number in cycle { tab.click(css(".number-key", text: "{number}")) }
    tab.click("Close the cycle")
  }

  tab.click("Open a cycle")
  tab.click("Erase")
  tab.click("Check")
  expect text_of(tab, ".verdict") == "Right" and tab.count(css(".keypad")) == 0
}

test "the givens and what she's writing are drawn as rings" {
  tab = start(level: "Hard")
  expect student.numbers_in(text_of(tab, ".given text"))
    == student.numbers_in(text_of(tab, ".given .math"))
  expect tab.count(css(".given svg")) == text_of(tab, ".given .math").count("(")
  tab.type("Your answer", "(4 1)(9 2 5")
  expect text_of(tab, ".draft text") == "4|1|9|2|5" and tab.count(css(".draft svg")) == 2
}

test "a count has no keypad, and its own advice" {
  tab = start(topic: "Order")
  expect tab.count(css(".keypad")) == 0
  student.answer(tab, "(1 2)")
  expect text_of(tab, ".advice") == "Write a whole number of repeats, from 1 to 999."
}

test "a ring reads clockwise from the top, as its arrows point" {
  tab = start()
  tab.type("Your answer", "(1 2 3 4)")
  centers = [1, 2, 3, 4].map(number => {
    bead = css(".draft .point-{number} circle")
    ["cx", "cy"].map(name => (tab.attribute(bead, name) else "").to_float() else -1.0)
  })

  expect centers == [[0.0, -30.0], [30.0, 0.0], [0.0, 30.0], [-30.0, 0.0]]
  expect tab.attribute(css(".draft .point-1 .arc"), "d") == "M 14.4 -26.3 A 30 30 0 0 1 26.3 -14.4"
}
