// A student for the page tests. She reads the problem off the page and works it out for herself,
// with none of the page's own code. To her, a shuffle is a list of where 1 to 9 go.
import test_tabs { BrowserTab, css, open_tab }

pub const unshuffled: List<Int> = [1, 2, 3, 4, 5, 6, 7, 8, 9]

pub fn start(
  direction: Str = "right to left",
  topic: Str = "Products",
  level: Str = "Gentle",
) -> BrowserTab {
  tab = open_tab("/")
  tab.click("Multiply {direction}")
  tab.click(level)
  tab.click(topic)
  tab
}

pub fn start_homework(
  problem: Str,
  asked: Str = "Disjoint cycles",
  sigma: Str = "",
  tau: Str = "",
) -> BrowserTab {
  tab = start()
  tab.click("Homework")
  tab.type("Your problem", problem)
  tab.type("Define σ", sigma)
  tab.type("Define τ", tau)
  tab.click(asked)
  tab
}

pub fn answer(tab: BrowserTab, text: Str) {
  tab.type("Your answer", text)
  tab.click("Check")
}

pub fn verdict(tab: BrowserTab, text: Str) -> Text {
  answer(tab, text)
  text_of(tab, ".verdict")
}

// She answers a product or swaps as if her course multiplied the other way.
pub fn compose_backward(tab: BrowserTab, course: Str = "right to left") {
  answer(tab, work_out(tab, direction: opposite(course)))
}

pub fn opposite(direction: Str) -> Text {
  if direction == "right to left" { "left to right" } else { "right to left" }
}

// Factoring also deals two rows to write as cycles.
pub fn skip_to_swaps(tab: BrowserTab) {
  while not text_of(tab, ".instruction").contains("swaps") { tab.click("Skip") }
}

pub fn change_direction(tab: BrowserTab, from: Str, to: Str) {
  tab.click("Multiplying {from}")
  tab.click("Multiply {to}")
}

pub fn text_of(tab: BrowserTab, selector: Str) -> Text { tab.texts(css(selector)).join("|") }

pub fn numbers_in(text: Str) -> List<Int> {
  text.bytes.filter(byte => byte.is_digit()).map(byte => Int(byte - '0'))
}

// Reads disjoint cycles.
pub fn shuffle_from(text: Str) -> List<Int> {
  var shuffle = unshuffled
  for part in text.split(')') {
    cycle = numbers_in(part)
    for at, number in cycle { shuffle[number - 1] = cycle[(at + 1) % cycle.size] }
  }

  shuffle
}

// σ is given first, and then τ.
pub fn given(tab: BrowserTab, at: Int = 0) -> List<Int> {
  bottom_row = numbers_in(text_of(tab, ".matrix .bottom"))
  if not bottom_row.is_empty() { return bottom_row + unshuffled[bottom_row.size..].list() }
  shuffle_from(tab.texts(css(".given .math"))[at])
}

pub fn first_then(first: [Int], second: [Int]) -> List<Int> {
  first.map(number => second[number - 1])
}

pub fn undo(shuffle: [Int]) -> List<Int> {
  unshuffled.map(number => (shuffle.find(number) else panic("that isn't a shuffle")) + 1)
}

pub fn product(tab: BrowserTab, direction: Str = "right to left") -> List<Int> {
  (sigma, tau) = (given(tab), given(tab, at: 1))
  if direction == "right to left" { first_then(tau, sigma) } else { first_then(sigma, tau) }
}

// She starts from the highest number, so that her spelling is never the page's.
pub fn cycles_in(shuffle: [Int]) -> List<List<Int>> {
  var found = List<List<Int>>()
  for number in reverse 1..=9 {
    if shuffle[number - 1] == number or found.any(cycle => cycle.has(number)) { continue }
    var cycle: List<Int> = [number], next = shuffle[number - 1]
    while next != number {
      cycle.push(next)
      next = shuffle[next - 1]
    }

    found.push(cycle)
  }

  found
}

pub fn spell(cycles: [List<Int>]) -> Text {
  cycles.map(cycle => "({cycle.map(number => "{number}").join(" ")})").join("")
}

pub fn write(shuffle: [Int]) -> Text { spell(cycles_in(shuffle)) }

pub fn order(shuffle: [Int]) -> Int {
  var multiple = 1
  for cycle in cycles_in(shuffle) { multiple = multiple / multiple.gcd(cycle.size) * cycle.size }

  multiple
}

// She swaps neighbors in each cycle, which isn't how the page does it.
pub fn swaps(shuffle: [Int], direction: Str = "right to left") -> Text {
  var found = List<List<Int>>()
  for cycle in cycles_in(shuffle) {
    for at in 1..cycle.size { found.push([cycle[at - 1], cycle[at]]) }
  }

  spell(if direction == "right to left" { found } else { found.reversed() })
}

fn power(shuffle: [Int], raised: Str) -> List<Int> {
  var exponent = 0, total = unshuffled
  for character in raised.chars {
    if "⁰¹²³⁴⁵⁶⁷⁸⁹".char_list().find(character) is some(digit) { exponent = exponent * 10 + digit }
  }

  for _ in 0..exponent { total = first_then(total, shuffle) }

  if raised.contains("⁻") { undo(total) } else { total }
}

// The right answer to whatever problem is showing.
pub fn work_out(tab: BrowserTab, direction: Str = "right to left") -> Text {
  asked = text_of(tab, ".instruction")
  subject = if asked.contains("στ") { product(tab, direction: direction) } else { given(tab) }
  if asked.starts_with("How many") { return "{order(subject)}" }
  if asked.contains("swaps") { return swaps(subject, direction: direction) }
  is_raised = asked.starts_with("Write") and not asked.starts_with("Write στ ")
  write(if is_raised { power(subject, asked) } else { subject })
}

// The numbers down a diagram's first column.
pub fn drawn_rows(tab: BrowserTab) -> List<Int> {
  numbers_in(text_of(tab, ".beads:first-child .bead"))
}

// Where each string of a diagram's layer leads, read from the rows at the two ends of its curve.
pub fn drawn_layer(tab: BrowserTab, layer: Int) -> List<Int> {
  rows = drawn_rows(tab)
  var shuffle = unshuffled
  for string in 1..=rows.size {
    path = css(".layer:nth-child({2 * layer}) .strings svg:not(.lit) path:nth-child({string})")
    ["M", _, from, .., to] =
      (tab.attribute(path, "d") else "").words().list() else panic("not a curve")
    shuffle[rows[(from.to_int() else -1) / 10] - 1] = rows[(to.to_int() else -1) / 10]
  }

  shuffle
}

// The way that the diagram inside `part` runs, if its layout, its strings and its arrows all agree.
pub fn drawn_direction(tab: BrowserTab, part: Str) -> Text {
  first_layer = "{part} .layer:nth-child(2)"
  string = tab.attribute(css("{first_layer} .strings svg:not(.lit) path:first-child"), "d") else ""
  arrow = tab.attribute(css("{first_layer} .layer-head path:first-child"), "d") else ""
  signs = [
    tab.count(css("{part} .diagram.right_to_left")) == 1,
    string.starts_with("M 100 "),
    arrow.contains("M19 12H5"),
  ]

  match signs.count(is_leftward => is_leftward) {
    0 => "left to right"
    3 => "right to left"
    else => "both ways"
  }
}
