import random { Rng }

pub fn defined(sigma: Str = "(1 2 3)", tau: Str = "(1 4)(2 5)", rho: Str = "") -> List<Definition> {
  [(Name.sigma, sigma), (Name.tau, tau), (Name.rho, rho)].filter_map(
    ((name, typed)) => read_definition(name, typed) catch _ { panic("a bad definition") }
  )
}

fn shown(typed: Str) -> Text {
  formula.write(read(typed, defined())) catch why { why.advice() }
}

test shown {
  "sts^-1"                       => "στσ⁻¹"
  " σ τ ∘ σ⁻¹ "                  => "στσ⁻¹"
  "(132)( 4,5 ) ^ −12"           => "(1 3 2)(4 5)⁻¹²"
  "((1 2)(3 4 5))⁻¹"             => "((1 2)(3 4 5))⁻¹"
  "[(s t^2)^999 (7)]⁻⁹⁹⁹s^0t^01" => "[(στ²)⁹⁹⁹(7)]⁻⁹⁹⁹σ⁰τ¹"
  "sr"                           => "Define ρ first, as disjoint cycles."
  "[(1 2)(2 3)"                  => "A “[” is missing its closing “]”."
  "(1 2)^"                       => "An exponent needs a whole number, as in ^2 or ^-1."
  "(1 2)^1000"                   => "An exponent has to be from -999 to 999."
  "(1 2)^2^3"                    => "A factor takes one exponent. To raise a power, group it, as in [s^2]^3."
  "(1 10)"                       => "10 isn't one of the numbers 1 to 9."
}

test "an exponent raises only the factor before it" {
  expect read("(1 2)(3 4 5)^2", []) == [
    Factor { base: :cycle(Cycle([1, 2])) },
    Factor { base: :cycle(Cycle([3, 4, 5])), exponent: 2 },
  ]
}

test "text that isn't a problem is refused, with the reason" {
  for (typed, why) in [
    (" \u{2009}", Refusal.blank),
    ("[s,t]", :stray(",")),
    ("s-1", :stray("-")),
    ("e", :stray("e")),
    ("s^1.5", :stray(".")),
    ("s2", :unreadable(:no_parentheses)),
    ("s^2 3", :unreadable(:no_parentheses)),
    ("[1 2]", :unreadable(:no_parentheses)),
    ("(1 2", :unreadable(:unclosed)),
    ("(1 (2 3))", :unreadable(:unclosed)),
    ("(1 2]", :unreadable(:unclosed)),
    ("(1 s)", :unreadable(:stray("s"))),
    ("(1 2 1)", :unreadable(:repeated(1))),
    ("(st]", :unclosed(:round)),
    ("st)", :unopened(:round)),
    ("]", :unopened(:square)),
    ("s()", :empty_brackets),
    ("[ ]^2", :empty_brackets),
    ("^2", :no_base),
    ("s(²)", :no_base),
    ("s^t", :no_exponent),
    ("s^(2)", :no_exponent),
    ("s⁻", :no_exponent),
    ("s^-1000", :large_exponent),
    ("s¹⁰⁰⁰", :large_exponent),
    ("s^99999999999999999999", :large_exponent),
    ("s^2³", :second_exponent),
    ("s² ³", :second_exponent),
    ("s⁻¹⁻¹", :second_exponent),
  ] {
    refusal: Refusal? = {
      _ = read(typed, defined())
      none
    } catch found {
      found
    }

    expect (typed, refusal) == (typed, some(why))
  }
}

test "a name is defined by disjoint cycles, or not at all" {
  expect read_definition(:tau, "(12)(3)")?.written == [Cycle([1, 2]), Cycle([3])]
  expect read_definition(:tau, "e")?.written == List<Cycle>()
  expect read_definition(:tau, " ") is none
  expect read_definition(:sigma, "(1 2)(2 3)") fails :overlapping(2)
  expect read_definition(:sigma, "t") fails :unreadable(:stray("t"))
}

test "500 characters are read whole, however deep they go, and 501 are refused" {
  deepest = "{"[".repeat(249)}σ²{"]".repeat(249)}"
  expect shown(deepest) == deepest
  expect read("(".repeat(500), []) fails :unclosed(:round)
  expect read("{deepest} ", defined()) fails :unreadable(:too_long)
  expect read_definition(:rho, "(1 2)".pad_start(500)) is not none
  expect read_definition(:rho, "(1 2)".pad_start(501)) fails :unreadable(:too_long)
}

// A row of up to three factors, with groups that go `depth` deep.
pub fn any_row(edit rng: Rng, definitions: [Definition], depth: Int = 2) -> List<Factor> {
  var row = List<Factor>()
  for _ in 0..=rng.below(3) {
    var points = permutation.points_up_to(if rng.chance(0.7) { 5 } else { 9 })
    rng.shuffle(edit points)
    base: Base = match rng.below(if depth > 0 { 4 } else { 3 }) {
      0 | 1 => :cycle(Cycle(points[..=rng.below(5)]) catch _ { panic("a repeated point") })
      2 => :named(definitions[rng.below(definitions.size)])
      else => :group(Brackets.all[rng.below(2)], any_row(edit rng, definitions, depth: depth - 1))
    }

    reach = if rng.chance(0.8) { 3 } else { 999 }
    exponent = Exponent.of(rng.between(-reach, reach))
    row.push(Factor { base, exponent: if rng.chance(0.5) { exponent } else { none } })
  }

  row
}

// Spells it as she would on a keyboard.
pub fn typed_out(row: [Factor]) -> Text {
  var text = ""
  for factor in row {
    text.add(match factor.base {
      :cycle(cycle) => "({cycle.points.map(point => "{point}").join("")})"
      :named(definition) => definition.name.letter
      :group(brackets, inside) => "{brackets.open}{typed_out(inside)}{brackets.close}"
    })

    if factor.exponent is some(exponent) { text.add("^{exponent}") }
  }

  text
}

test "a problem reads the same as she types it and as the page shows it" (seed: Int) {
  var rng = random.new(seed)
  definitions = defined(rho: "(6 7 8 9)")
  row = any_row(edit rng, definitions)
  expect read(typed_out(row), definitions) == row
  expect read(formula.write(row), definitions) == row
}

// The pieces are spelled as the page spells them, so anything that's read has to come back whole.
test "no short text is read as something else" {
  pieces: List<Text> = ["(", ")", "[", "]", "(1 2)", "σ", "⁻", "²", "3", ","]
  var texts: List<Text> = [""], readable = 0
  for _ in 0..4 {
    texts = texts.flat_map(text => pieces.map(piece => "{text}{piece}"))
    for text in texts {
      row = read(text, defined()) catch _ { continue }
      expect formula.write(row) == text.replace(",", "")
      readable += 1
    }
  }

  expect readable > 100
}

test "any text is either read or explained" (text: Text) { expect not shown(text).is_blank() }
