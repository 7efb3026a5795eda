import test_tabs { BrowserTab, css }
import ../sight { is_in_sight }
import ../student {
  answer, change_direction, drawn_layer, drawn_rows, given, shuffle_from, start, start_homework,
  text_of, verdict,
}

with test_tabs

test "a drill problem keeps a row for a number that it leaves alone" {
  tab = start(topic: "Inverses")
  while [1, 2, 3, 4, 5].all(number => given(tab)[number - 1] != number) { tab.click("Skip") }
  answer(tab, "e")
  expect drawn_rows(tab) == [1, 2, 3, 4, 5]
  tab.click("Show the solution")
  expect drawn_rows(tab) == [1, 2, 3, 4, 5]
}

test "the workbench has every row up to its highest number" {
  tab = start()
  tab.click("Workbench")
  tab.type("Cycles to multiply", "(2 5)(5 7)")
  expect drawn_rows(tab) == [1, 2, 3, 4, 5, 6, 7]
}

test "the trace and the solution of her homework have only its own rows" {
  tab = start_homework("(1 2)(1 3)")
  for (typed, mark) in [("(1 2 3)", "Composing backward"), ("(1 3 2)", "Right")] {
    expect verdict(tab, typed) == mark and text_of(tab, ".bead") == "1|2|3|1|2|3|1|2|3"
    expect drawn_layer(tab, 1) == shuffle_from("(1 3)")
    expect drawn_layer(tab, 2) == shuffle_from("(1 2)")
  }

  expect text_of(tab, ".number-key") == "1|2|3|4|5|6|7|8|9"
}

test "on a small phone, the verdict, the whole diagram and its button are in sight together" {
  tab = start_homework("(1 2)(1 3)")
  tab.resize(360, 667)
  answer(tab, "(1 2 3)")
  diagram = css(".homework .diagram")
  for shown in [css(".homework .verdict"), diagram, "Walk it for me"] {
    expect is_in_sight(tab, shown, (360, 667))
  }

  expect not tab.overflows_horizontally(diagram)
}

test "a definition that the problem doesn't use adds no rows" {
  tab = start_homework("sts^-1", sigma: "(1 2 3)", tau: "(1 4)(2 5)")
  tab.type("Define ρ", "(8 9)")
  answer(tab, "(2 4)")
  tab.click("Walk it for me")
  expect text_of(tab, ".route") == "3 → 2 → 5 → 5" and drawn_rows(tab) == [1, 2, 3, 4, 5]
}

test "rows that skip numbers are walked in both directions, and a key with no row does nothing" {
  tab = start_homework("(2 5)(5 9)")
  expect verdict(tab, "(2 9 5)") == "Composing backward" and drawn_rows(tab) == [2, 5, 9]
  before = tab.screen()
  for idle in ["7", "1", "0"] {
    tab.press(idle)
    expect tab.screen() == before
  }

  tab.press("9")
  tab.press("7")
  expect text_of(tab, ".hint").starts_with("Not 9. ")
  tab.press("2")
  tab.press("5")
  expect text_of(tab, ".route") == "2 → 2 → 5" and text_of(tab, ".expected") == "9"
  expect [1, 2].map(layer => drawn_layer(tab, layer)) == ["(5 9)", "(2 5)"].map(shuffle_from)

  change_direction(tab, "right to left", "left to right")
  expect verdict(tab, "(2 9 5)") == "Right" and drawn_rows(tab) == [2, 5, 9]
  tab.click("Follow 2")
  expect text_of(tab, ".route") == "2 → 5 → 9" and text_of(tab, ".filled.point-2") == "2|5|9"
  expect [1, 2].map(layer => drawn_layer(tab, layer)) == ["(2 5)", "(5 9)"].map(shuffle_from)
}

fn middle_of(tab: BrowserTab, selector: Str) -> F64 {
  box = tab.bounding_box(css(selector))
  box.y + box.height / 2.0
}

test "skipped numbers leave no gaps, and each string has its own number's color" {
  tab = start_homework("(2 5)(5 9)")
  tab.click("Show the solution")
  strings = ".homework .layer:nth-child(2) .strings"
  box = tab.bounding_box(css(strings))
  expect tab.attribute(css("{strings} svg"), "viewBox") == "0 0 100 30"
  for at, number in [2, 5, 9] {
    bead = ".homework .beads:first-child .slot:nth-child({at + 1}) .point-{number}"
    expect (middle_of(tab, bead) - box.y - box.height * (F64(at) + 0.5) / 3.0).abs() < 0.5
    expect tab.count(css("{strings} path:nth-child({at + 1}).point-{number}")) == 1
  }
}

test "a fixed point and a cycle that cancels out keep their rows" {
  tab = start_homework("(1 2)(4)(6 7)^2")
  expect verdict(tab, "(1 2)(6 7)") == "Not quite" and drawn_rows(tab) == [1, 2, 4, 6, 7]
  tab.click("Walk it for me")
  expect text_of(tab, ".filled") == "6|6|6"
}

test "an order is traced through layers that are headed π, or by the problem's one name" {
  tab = start_homework("(1 2 3)(3 4 5)(6 7)", asked: "The order", sigma: "(1 2)(3 4 5)")
  expect verdict(tab, "7") == "Adding the lengths" and drawn_rows(tab) == [1, 2, 3, 4, 5, 6, 7]
  expect text_of(tab, ".layer-name") == "π|π|π|π|π|π|π"
  expect text_of(tab, ".setup") == "Follow 1 along its string. Here π is (1 2 3)(3 4 5)(6 7)."

  tab.type("Your problem", "s")
  expect verdict(tab, "5") == "Adding the lengths" and drawn_rows(tab) == [1, 2, 3, 4, 5]
  expect text_of(tab, ".layer-name") == "σ|σ|σ|σ|σ" and not tab.screen().contains("π")
}

test "her swaps and the solution's are drawn on her problem's rows" {
  tab = start_homework("(3 4 6)", asked: "Swaps")
  expect verdict(tab, "(3 4)(3 6)") == "Composing backward" and drawn_rows(tab) == [3, 4, 6]
  tab.click("Walk it for me")
  expect text_of(tab, ".route") == "3 → 6 → 6" and text_of(tab, ".expected") == "4"
  expect verdict(tab, "(3 6)(3 4)") == "Right" and drawn_rows(tab) == [3, 4, 6]
}

test "an answer that strays outside her problem can still be walked to its dashed ring" {
  (asked, typed, rows, stops, ring) = each(
    ("Disjoint cycles", "(3 4 6)(8 9)", "3 4 6 8 9", "8|8", "9"),
    ("Disjoint cycles", "(3 7)", "3 4 6 7", "3|4", "7"),
    ("Swaps", "(6 9)(3 9)", "3 4 6 9", "3|9|6", "4"),
  )

  tab = start_homework("(3 4 6)", asked: asked)
  expect verdict(tab, typed) == "Not quite" and drawn_rows(tab) == student.numbers_in(rows)
  for stop in student.numbers_in(stops)[1..] { tab.press("{stop}") }
  expect text_of(tab, ".filled") == stops and text_of(tab, ".expected") == ring
  tab.click("Show the solution")
  expect drawn_rows(tab) == [3, 4, 6]
}

test "a problem with no numbers is traced on one row, and its solution has no diagram" {
  tab = start_homework("s", asked: "The order", sigma: "e")
  expect verdict(tab, "2") == "Not quite" and drawn_rows(tab) == [1]
  tab.press("1")
  expect text_of(tab, ".route") == "1 → 1"
  expect verdict(tab, "1") == "Right" and tab.count(css(".homework figure")) == 0
}
