import ./permutation { from_swaps }

// The permutation that some disjoint cycles stand for, for tests to write their examples with.
pub fn parse(text: Str) -> Permutation {
  written = read_cycles(text, 9) catch problem { panic("{problem.advice()}") }
  cycles.product(written, :right_to_left)
}

test "the usual ways to write cycles all read the same" {
  for text in ["(1 3 2)(4 5)", "(1,3,2)(4,5)", "(132)(45)", " ( 1, 3  2 ) (45) ", "(132)∘(4 5)"] {
    expect read_cycles(text, 5) == [Cycle([1, 3, 2]), Cycle([4, 5])]
  }

  expect read_cycles("(1\u{2009}3\u{a0}2)", 5) == [Cycle([1, 3, 2])]
}

test "the identity has several names" {
  for text in ["e", "ID", "ε", "()", "(1)", "(1)(2)(3)"] { expect write(parse(text)) == "e" }
}

test "text that isn't cycle notation is refused, with the reason" {
  expect read_cycles("  ", 5) fails :blank
  expect read_cycles("1 3 2", 5) fails :no_parentheses
  expect read_cycles("(1 3) 2", 5) fails :no_parentheses
  expect read_cycles("(1 3", 5) fails :unclosed
  expect read_cycles("(1 3 (2 4)", 5) fails :unclosed
  expect read_cycles("(1 3))", 5) fails :stray(")")
  expect read_cycles("(1 → 3)", 5) fails :stray("→")
  expect read_cycles("(1 -3)", 5) fails :stray("-")
  expect read_cycles("(1 6)", 5) fails :out_of_range("6", 5)
  expect read_cycles("(10)", 5) fails :out_of_range("0", 5)
  expect read_cycles("(12 3)", 5) fails :out_of_range("12", 5)
  expect read_cycles("(1 99999999999999999999)", 5) fails :out_of_range(_, 5)
  expect read_cycles("(1 3 2 1)", 5) fails :repeated(1)
}

test "what's written reads back" (swaps: List<(Point, Point)>) {
  sigma = from_swaps(swaps)
  expect parse(write(sigma)) == sigma
}

test "any text is either read or explained" (text: Text) {
  _ = read_cycles(text, 9) catch problem {
    expect not problem.advice().is_blank()
    return
  }
}

// A reader that takes one byte at a time. It returns none for text that has to be refused.
fn plainly_read(text: Str, last: Int) -> List<List<Int>>? {
  var found = List<List<Int>>(), inside: Text? = none
  if not text.trim().starts_with("(") { return none }
  for byte in text.bytes {
    if inside is some(so_far) {
      if byte == '(' { return none }
      if byte == ')' { found.push(try plainly_read_cycle(so_far, last)) }
      inside = if byte == ')' { none } else { "{so_far}{Char(byte)}" }
    } else if byte == '(' {
      inside = ""
    } else if byte is not ' ' | ',' {
      return none
    }
  }

  if inside is none { found.filter(points => not points.is_empty()) } else { none }
}

fn plainly_read_cycle(inside: Str, last: Int) -> List<Int>? {
  spaced = inside.replace(",", " ")
  words = spaced.words().list()
  points = if words is [digits] {
    digits.bytes.map(digit => Int(digit - '0'))
  } else {
    words.map(word => word.to_int() else 0)
  }

  if points.all(point => 1 <= point <= last) and Set.of(points).size == points.size {
    points
  } else {
    none
  }
}

fn every_text(pieces: [Str], longest: Int) -> List<Text> {
  if longest == 0 { return [""] }
  every_text(pieces, longest - 1).flat_map(text => pieces.map(piece => "{text}{piece}")) + [""]
}

// The claims say that every spelling is read. This shows that other text is never read as something
// else.
test "every short text is read as a plain reader reads it, or is refused by both" {
  set_time_limit(120s)
  insides = every_text(["0", "1", "2", "3", "4", " ", ","], 5).map(inside => "({inside})")
  for text in insides + every_text(["(", ")", " ", ",", "1", "(3 2)"], 5) {
    read: List<List<Int>>? = read_cycles(text, 3).map(cycle => cycle.points) catch _ { none }
    expect (text, read) == (text, plainly_read(text, 3))
  }
}

test "a count is a whole number from 1 up" {
  expect read_count(" 12 ") == 12
  expect read_count("") fails :blank
  for text in ["0", "-6", "2.5", "six", "(1 2)", "1000"] {
    expect read_count(text) fails :not_a_count
  }
}

test "exponents are raised" {
  expect superscript(-1) == "⁻¹" and superscript(2027) == "²⁰²⁷"
}
