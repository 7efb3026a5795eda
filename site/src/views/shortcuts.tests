import random
import test_tabs { BrowserTab, css, open_tab }
import ../student { answer, compose_backward, cycles_in, given, start, text_of, work_out }

with test_tabs

fn solve_and_go_on(tab: BrowserTab) {
  answer(tab, work_out(tab))
  tab.click("Next problem")
}

fn compose_backward_and_go_on(tab: BrowserTab) {
  compose_backward(tab)
  tab.click("Walk it for me")
  tab.click("Try a fresh problem")
}

test "a shortcut brings fresh problems, until three are solved at the first try" {
  tab = start()
  expect tab.count(css(".trap")) == 0
  compose_backward_and_go_on(tab)
  for owed in reverse 1..=3 {
    expect text_of(tab, ".trap") == "On this one, composing backward won't work."
    expect text_of(tab, ".owing small") == "Caught 1 time · {owed} to go"
    expect tab.count(css(".earned")) == 3 - owed
    answer(tab, work_out(tab))
    if owed == 1 {
      expect text_of(tab, ".trap").starts_with("You've cleared it")
    }

    tab.click("Next problem")
  }

  expect tab.count(css(".trap")) == 0
    and text_of(tab, ".cleared small") == "Caught 1 time · cleared"
  expect text_of(tab, ".score") == "3 of 4 right first time"
}

test "skipping, peeking and correcting don't clear a shortcut" {
  tab = start()
  compose_backward_and_go_on(tab)
  tab.click("Skip")
  tab.click("Show the solution")
  tab.click("Next problem")
  answer(tab, "e")
  answer(tab, "e")
  solve_and_go_on(tab)
  tab.reload()
  expect text_of(tab, ".owing small") == "Caught 1 time · 3 to go" and tab.count(css(".trap")) == 1
  expect text_of(tab, ".score") == "0 of 3 right first time"
}

test "someone who always stops after one cycle never gets away with it again" {
  tab = start()
  while cycles_in(student.product(tab)).size < 2 { tab.click("Skip") }
  var asked = List<Text>()
  for _ in 0..10 {
    expect not asked.has(text_of(tab, ".given .math"))
    asked.push(text_of(tab, ".given .math"))
    answer(tab, student.spell(cycles_in(student.product(tab))[..1]))
    expect text_of(tab, ".verdict") == "Stopping after one cycle"
    tab.click("Skip")
  }

  expect text_of(tab, ".owing small") == "Caught 10 times · 3 to go"
}

test "a shortcut waits in its own topic, and comes up in Mixed" {
  tab = start(topic: "Order")
  answer(tab, "{cycles_in(given(tab)).sum(cycle => cycle.size)}")
  tab.click("Powers")
  expect tab.count(css(".trap")) == 0
  tab.click("Practice in Order")
  expect text_of(tab, ".trap") == "On this one, adding the lengths won't work."
  tab.click("Mixed")
  expect text_of(tab, ".trap") == "On this one, adding the lengths won't work."
}

test "two tabs add to the same progress" {
  first = start()
  second = open_tab("/")
  answer(first, work_out(first))
  compose_backward(second)
  for tab in [first, second] { expect text_of(tab, ".score") == "1 of 2 right first time" }
}

type Move = solve | compose_backward | guess | mistype | peek | go_on | reload

// It starts with a slip, so that there's something to pay off, and favors the moves that do that.
fn session(seed: Int) -> List<(Int, Move)> {
  var rng = random.new(seed), moves: List<(Int, Move)> = [(0, :compose_backward), (0, :go_on)]
  choices = Move.all.list() + [Move.solve, :go_on].repeat(4)
  for _ in 0..100 { moves.push((rng.below(2), choices[rng.below(choices.size)])) }

  moves
}

// What one tab's problem has come to, in the model below.
data Seat { is_aimed: Bool, is_tried: Bool = false, is_caught: Bool = false, is_over: Bool = false }

test "whatever she does in two tabs, her score and her shortcut agree with a plain tally" {
  set_time_limit(120s)
  moves = session(each(0..4))
  tabs = [start(), open_tab("/")]
  var tried = 0, right = 0, caught = 0, owed = 0, was_cleared = false
  var seats = [Seat { is_aimed: false }, Seat { is_aimed: false }]

  for (which, move) in moves {
    tab = tabs[which]
    edit seat = seats[which]
    if seat.is_over and move is not :go_on | :reload { continue }
    make(tab, move, is_over: seat.is_over)

    if move is :solve | :compose_backward | :guess | :peek and not seat.is_tried {
      seat.is_tried = true
      tried += 1
      if move == :solve { right += 1 }
      if move == :solve and seat.is_aimed and owed > 0 { owed -= 1 }
    }

    if move == :compose_backward and not seat.is_caught {
      seat.is_caught = true
      caught += 1
    }

    if move == :compose_backward { owed = 3 }
    if move is :solve | :peek { seat.is_over = true }
    if move is :go_on | :reload { seat = Seat { is_aimed: owed > 0 } }

    was_cleared = was_cleared or owed == 0
    expect (tab.count(css(".trap")) == 1) == seat.is_aimed
    for shown in tabs {
      expect text_of(shown, ".score") == "{right} of {tried} right first time"
      expect text_of(shown, "aside li small")
        == "Caught {caught.with_noun("time", "times")} · {if owed == 0 { "cleared" } else { "{owed} to go" }}"
    }
  }

  expect was_cleared
}

fn make(tab: BrowserTab, move: Move, is_over: Bool = false) {
  match move {
    :solve => answer(tab, work_out(tab))
    :compose_backward => compose_backward(tab)
    :guess => answer(tab, "e")
    :mistype => answer(tab, "(1 2)(2 3)")
    :peek => tab.click("Show the solution")
    :go_on => tab.click(if is_over { "Next problem" } else { "Skip" })
    :reload => tab.reload()
  }
}

test "starting over asks first" {
  tab = start()
  compose_backward_and_go_on(tab)
  tab.click("Start over")
  tab.press("escape")
  expect tab.count(css(".owing")) == 1
  tab.click("Start over")
  tab.click("Forget them")
  expect tab.count(css(".owing, .trap, .score")) == 0
}

test "a shortcut that's taken in a second topic is still drilled in the first" {
  tab = start()
  compose_backward_and_go_on(tab)
  tab.click("Factoring")
  student.skip_to_swaps(tab)
  compose_backward_and_go_on(tab)
  for topic in ["Products", "Factoring", "Products"] {
    tab.click(topic)
    expect text_of(tab, ".trap") == "On this one, composing backward won't work."
    solve_and_go_on(tab)
  }

  expect tab.count(css(".trap")) == 0
    and text_of(tab, ".cleared small") == "Caught 2 times · cleared"
}

test "the fresh problem is for the shortcut that she has just traced, even if it's a repeat" {
  tab = start()
  while cycles_in(student.product(tab)).size < 2 { tab.click("Skip") }
  compose_backward(tab)
  answer(tab, student.spell(cycles_in(student.product(tab))[..1]))
  compose_backward_and_go_on(tab)
  expect text_of(tab, ".trap") == "On this one, composing backward won't work."
  expect text_of(tab, ".owing small") == "Caught 1 time · 3 to go|Caught 1 time · 3 to go"
}

test "a shortcut that she repeats is owed again, though another tab has cleared it" {
  first = start()
  compose_backward(first)
  second = open_tab("/")
  for _ in 0..3 { solve_and_go_on(second) }
  compose_backward_and_go_on(first)
  expect text_of(first, ".trap") == "On this one, composing backward won't work."
}
