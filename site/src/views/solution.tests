import test_tabs { css }
import ../student { drawn_layer, given, start, text_of }

with test_tabs

test "a product's diagram has the strings of each factor, in the order in which they act" {
  tab = start(level: "Hard")
  tab.click("Show the solution")
  (sigma, tau) = (given(tab), given(tab, at: 1))
  expect text_of(tab, ".layer-name") == "τ|σ"
  expect drawn_layer(tab, 1) == tau and drawn_layer(tab, 2) == sigma
  expect student.shuffle_from(text_of(tab, ".result")) == student.product(tab)
  expect text_of(tab, ".method").contains("right to left, so in στ, τ acts first")

  tab.click("Follow 4")
  expect text_of(tab, ".route") == "4 → {tau[3]} → {sigma[tau[3] - 1]}"
  expect text_of(tab, ".filled") == "4|{tau[3]}|{sigma[tau[3] - 1]}"
  tab.click("Follow 4")
  expect tab.count(css(".lit")) == 0
}

test "on screen, σ is left of τ and the strings start on the course's side" {
  direction = each("right to left", "left to right")
  tab = start(direction: direction)
  tab.click("Show the solution")
  sigma = tab.bounding_box(css(".layer-name", text: "σ"))
  tau = tab.bounding_box(css(".layer-name", text: "τ"))
  expect sigma.x < tau.x
  expect (tab.bounding_box("Follow 1").x > tau.x) == (direction == "right to left")
}

test "the lit string runs from the number that was picked, in the course's direction" {
  (direction, entry, exit) = each(("right to left", 100, 0), ("left to right", 0, 100))
  tab = start(direction: direction, topic: "Inverses")
  tab.click("Show the solution")
  to = student.undo(given(tab))[2] * 10 - 5
  tab.click("Follow 3")
  expect tab.attribute(css(".lit path"), "d") == "M {entry} 25 C 50 25 50 {to} {exit} {to}"
}

test "the solution that's shown is right, and so is its diagram" {
  set_time_limit(120s)
  direction = each("right to left", "left to right")
  tab = start(direction: direction, level: "Hard")
  for topic in ["Inverses", "Powers", "Factoring"] {
    tab.click(topic)
    for _ in 0..4 {
      tab.click("Show the solution")
      var drawn = student.unshuffled
      for layer in 1..=tab.count(css(".layer")) {
        drawn = student.first_then(drawn, drawn_layer(tab, layer))
      }

      result = text_of(tab, ".result").cut('=').1 else ""
      if text_of(tab, ".instruction").contains("swaps") {
        written = tab.texts(css(".layer-name"))
        expect drawn == given(tab)
        expect result.trim()
          == (if direction == "right to left" { written.reversed() } else { written }).join("")
      } else {
        expect drawn == student.shuffle_from(student.work_out(tab, direction: direction))
        expect drawn == student.shuffle_from(result)
      }

      tab.click("Next problem")
    }
  }
}

test "an order's chart shows each cycle home at its multiples, and all of them at the end" {
  tab = start(topic: "Order")
  tab.click("Show the solution")
  order = student.order(given(tab))
  expect text_of(tab, ".result") == "order of σ = {order}"
    and text_of(tab, "small.picked") == "{order}"
  lengths = tab.texts(css(".cycle .label")).map(label => student.numbers_in(label).size)
  expect text_of(tab, ".method")
    .ends_with("lcm({lengths.map(length => "{length}").join(", ")}) = {order}.")
  expect lengths.sorted() == student.cycles_in(given(tab)).map(cycle => cycle.size).sorted()
  for row, length in lengths {
    for count in 1..=order {
      dot = css(".lane:nth-child({row + 2}) .home:nth-child({count + 1})")
      expect (tab.count(dot) == 1) == (count % length == 0)
    }
  }
}
