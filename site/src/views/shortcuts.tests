import test_tabs { BrowserTab, css, open_tab }
import ../student { answer, cycles_in, given, start, text_of, work_out }

with test_tabs

fn solve_and_go_on(tab: BrowserTab) {
  answer(tab, work_out(tab))
  tab.click("Next problem")
}

fn compose_backward(tab: BrowserTab) {
  answer(tab, work_out(tab, direction: "left to right"))
  tab.click("Walk it for me")
  tab.click("Try a fresh problem")
}

test "a shortcut brings fresh problems, until three are solved at the first try" {
  tab = start()
  expect tab.count(css(".trap")) == 0
  compose_backward(tab)
  for owed in reverse 1..=3 {
    expect text_of(tab, ".trap") == "On this one, composing backward won't work."
    expect text_of(tab, ".owing small") == "Caught 1 time · {owed} to go"
    expect tab.count(css(".earned")) == 3 - owed
    answer(tab, work_out(tab))
    if owed == 1 {
      expect text_of(tab, ".trap").starts_with("You've cleared it")
    }

    tab.click("Next problem")
  }

  expect tab.count(css(".trap")) == 0
    and text_of(tab, ".cleared small") == "Caught 1 time · cleared"
  expect text_of(tab, ".score") == "3 of 4 right first time"
}

test "skipping, peeking and correcting don't clear a shortcut" {
  tab = start()
  compose_backward(tab)
  tab.click("Skip")
  tab.click("Show the solution")
  tab.click("Next problem")
  answer(tab, "e")
  answer(tab, "e")
  solve_and_go_on(tab)
  tab.reload()
  expect text_of(tab, ".owing small") == "Caught 1 time · 3 to go" and tab.count(css(".trap")) == 1
  expect text_of(tab, ".score") == "0 of 3 right first time"
}

test "someone who always stops after one cycle never gets away with it again" {
  tab = start()
  while cycles_in(student.product(tab)).size < 2 { tab.click("Skip") }
  var asked = List<Text>()
  for _ in 0..10 {
    expect not asked.has(text_of(tab, ".given .math"))
    asked.push(text_of(tab, ".given .math"))
    answer(tab, student.spell(cycles_in(student.product(tab))[..1]))
    expect text_of(tab, ".verdict") == "Stopping after one cycle"
    tab.click("Skip")
  }

  expect text_of(tab, ".owing small") == "Caught 10 times · 3 to go"
}

test "a shortcut waits in its own topic, and comes up in Mixed" {
  tab = start(topic: "Order")
  answer(tab, "{cycles_in(given(tab)).sum(cycle => cycle.size)}")
  tab.click("Powers")
  expect tab.count(css(".trap")) == 0
  tab.click("Practice in Order")
  expect text_of(tab, ".trap") == "On this one, adding the lengths won't work."
  tab.click("Mixed")
  expect text_of(tab, ".trap") == "On this one, adding the lengths won't work."
}

test "two tabs add to the same record" {
  first = start()
  second = open_tab("/")
  answer(first, work_out(first))
  answer(second, work_out(second, direction: "left to right"))
  for tab in [first, second] { expect text_of(tab, ".score") == "1 of 2 right first time" }
}

test "starting over asks first" {
  tab = start()
  compose_backward(tab)
  tab.click("Start over")
  tab.press("escape")
  expect tab.count(css(".owing")) == 1
  tab.click("Start over")
  tab.click("Forget them")
  expect tab.count(css(".owing, .trap, .score")) == 0
}
