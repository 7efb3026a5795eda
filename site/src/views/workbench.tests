import test_tabs { css, open_tab }
import ../student { change_direction, start, text_of }

with test_tabs

test "the workbench multiplies in the course's direction, and follows a change" {
  tab = start()
  tab.click("Workbench")
  tab.type("Cycles to multiply", "(1 2)(2 3)(5 6)")
  expect tab.texts(css("dd.math"))
    == ["(1 2 3)(5 6)", "(1 3 2)(5 6)", "6", "(1 3)(1 2)(5 6)", "(1 3 2)(5 6)"]
  expect tab.is_visible("As swaps, an odd number") and text_of(tab, ".power") == "σ² = (1 3 2)"
  tab.click("Follow 3")
  expect text_of(tab, ".route") == "3 → 3 → 2 → 1"

  change_direction(tab, "right to left", "left to right")
  expect tab.texts(css("dd.math"))
    == ["(1 3 2)(5 6)", "(1 2 3)(5 6)", "6", "(1 3)(1 2)(5 6)", "(1 2 3)(5 6)"]
  expect text_of(tab, ".route") == "3 → 3 → 2 → 2"
  tab.type("Power", "-1")
  expect text_of(tab, ".power") == "σ⁻¹ = (1 2 3)(5 6)"
}

test "the identity, nothing and nonsense each get something sensible" {
  tab = start()
  tab.click("Workbench")
  tab.type("Cycles to multiply", "e")
  expect tab.texts(css("dd.math")) == ["e", "e", "1", "e", "the same"]
  expect tab.is_visible("As swaps, an even number")
  tab.type("Cycles to multiply", "")
  expect tab.is_visible("Write some cycles, such as (1 2)(2 3).")
  tab.type("Cycles to multiply", "(1 2")
  expect tab.is_visible("A cycle is missing its closing parenthesis.") and tab.count(css("dd")) == 0
}

test "a power is taken with the slider, and can't be typed" {
  tab = start()
  tab.click("Workbench")
  tab.type("Cycles to multiply", "(1 2)^2")
  expect tab.is_visible("“^” doesn't belong there. Cycles look like (1 3 2)(4 5).")
  tab.type("Cycles to multiply", "(1 2 3)(4 5)")
  for (exponent, shown) in [("-20", "σ⁻²⁰ = (1 2 3)"), ("0", "σ⁰ = e")] {
    tab.type("Power", exponent)
    expect text_of(tab, ".power") == shown
  }
}

test "a visit to the workbench keeps a half-written answer" {
  tab = start()
  tab.type("Your answer", "(1 2")
  tab.click("Workbench")
  expect not tab.is_visible("Check")
  tab.click("Drill")
  expect tab.is_visible("Check") and tab.value("Your answer") == "(1 2"
}

test "the last of twenty-one swaps is multiplied too" {
  tab = start()
  tab.click("Workbench")
  tab.type("Cycles to multiply", "")
  tab.paste("Cycles to multiply", "(1 2)".repeat(20) + "(3 4)")
  expect tab.texts(css("dd.math"))[0] == "(3 4)"
}

test "each tab's workbench keeps its own cycles through a reload" {
  benches = [(start(), "(7 8 9)(1 7"), (open_tab("/"), "")]
  for (tab, text) in benches {
    tab.click("Workbench")
    tab.type("Cycles to multiply", text)
  }

  for (tab, text) in benches {
    tab.reload()
    tab.click("Workbench")
    expect tab.value("Cycles to multiply") == text
  }
}
