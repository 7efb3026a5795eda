// Reading cycle notation as people type it, and writing it out.
import unicode
import ./cycles { Cycle, are_within }
import ./permutation { Permutation, Point, last_point }

part spelling

// Why some text isn't an answer at all. None of these counts as a wrong answer.
pub type Unreadable =
  | blank
  | no_parentheses
  | unclosed
  | stray(Text)
  | out_of_range(number: Text, last: Point)
  | repeated(Point)
  | not_a_count
  | too_long

pub fn Unreadable.advice(self) -> Text {
  match self {
    :blank => "Write an answer first."
    :no_parentheses => "Put each cycle in parentheses, as in (1 3 2)."
    :unclosed => "A cycle is missing its closing parenthesis."
    :stray(text) => "“{text}” doesn't belong there. Cycles look like (1 3 2)(4 5)."
    :out_of_range(number, last) => "{number} isn't one of the numbers 1 to {last}."
    :repeated(point) => "{point} is in the same cycle twice. A cycle closes by itself."
    :not_a_count => "Write a whole number of repeats, from 1 to 999."
    :too_long => "That's too long. Keep it to {longest_text} characters."
  }
}

// This is room for a hundred swaps. Each cycle gets a ring or a layer, and more would be slow to
// draw. fields.stet holds her text to it.
pub const longest_text = 500

const identity_names: List<Text> = ["e", "ε", "i", "id", "identity"]
const separators = ascii_set(" ,")

// Reads cycles of the numbers up to `last`, such as "(1 3 2)(4 5)", "(1,3,2) (4,5)" or "(132)(45)".
pub fn read_cycles(typed: Str, last: Point) -> List<Cycle> {
  // However she spells some cycles, those are the ones that are read.
  claim every written: List<Cycle> {
    if is_spelling_of(typed, written) and are_within(written, last) {
      succeeds and result == written
    }
  }

  claim if succeeds { are_within(result, last) }

  plain = with_plain_spaces(typed)
  text = plain.trim_start()
  prove if typed == "e" { text == "e" and text.trim().lower_ascii() == "e" }
  if text.is_blank() { fail Unreadable.blank }
  if identity_names.has(text.trim().lower_ascii()) { return [] }

  var found = List<Cycle>(), rest = text
  while not rest.is_empty() {
    invariant every written: List<Cycle> {
      if is_spelling_of(typed, written) and are_within(written, last) {
        found.size <= written.size
          and found == written[..found.size]
          and spells(rest, written[found.size..])
      }
    }

    opened = rest.strip_prefix("(") else fail outside_a_cycle(rest)
    (inside, some(after)) = opened.cut(')') else fail Unreadable.unclosed
    if inside.has('(') { fail Unreadable.unclosed }
    cycle = read_cycle(inside, last)
    if not cycle.points.is_empty() { found.push(cycle) }
    rest = after.trim_start_chars(separators)
  }

  found
}

// Text that's pasted from notes may have thin spaces, or a sign for multiplication.
pub fn with_plain_spaces(typed: Str) -> Text {
  claim if is_plain(typed) { result == typed }

  var text = ""
  for character in typed.chars {
    invariant if is_plain(typed) { text + _rest == typed }

    is_space = unicode.trim("{character}").is_empty() or character is '∘' | '·' | '⋅' | '*'
    text.push_char(if is_space { ' ' } else { character })
  }

  text
}

fn outside_a_cycle(rest: Str) -> Unreadable {
  if rest[0].is_digit() { :no_parentheses } else { :stray(rest.first_chars(1)) }
}

pub fn read_cycle(inside: Str, last: Point) -> Cycle {
  claim if succeeds {
    every point in result.points { point <= last }
  }

  claim every cycle: Cycle {
    if spells_cycle(inside, cycle) and (every point in cycle.points { point <= last }) {
      succeeds and result == cycle
    }
  }

  for character in inside.chars {
    if character is not '0'..='9' | ' ' | ',' { fail Unreadable.stray("{character}") }
  }

  var numbers = numbers_in(inside)

  // With no separators, as in (132), each digit is a number.
  if numbers is [digits] { numbers = digits.bytes.map(digit => "{Char(digit)}") }
  prove if is_run_together(inside) or is_spaced_out(inside) {
    are_each_one_of(numbers, numerals(inside))
  }

  points = numbers.map(number => read_point(number, last))
  Cycle(points) catch repeat { fail Unreadable.repeated(repeat.point) }
}

// Each run of digits.
fn numbers_in(inside: Str) -> List<Text> {
  claim if is_spaced_out(inside) { are_each_one_of(result, numerals(inside)) }
  claim if is_run_together(inside) and inside.size > 0 { result == [inside] }
  claim if inside.size == 0 { result.is_empty() }

  var numbers = List<Text>()
  for at, byte in inside.bytes {
    invariant if at > 0 and is_numeral(inside[at - 1]) { numbers.size > 0 }
    invariant if is_spaced_out(inside) { are_each_one_of(numbers, numerals(inside.bytes[..at])) }
    invariant if is_run_together(inside) {
      if at == 0 {
        numbers.is_empty()
      } else {
        numbers.size == 1 and numbers[0] == inside.bytes[..at]
      }
    }

    if not byte.is_digit() { continue }
    if at == 0 or not inside[at - 1].is_digit() { numbers.push("") }
    numbers[numbers.size - 1].push(byte)
  }

  numbers
}

fn read_point(number: Str, last: Point) -> Point {
  claim if succeeds { result <= last }
  claim if number.size == 1 and '1' <= number[0] <= '0' + last {
    succeeds and result == number[0] - '0'
  }

  if number.to_int() is some(value) and 1 <= value <= last { return value }
  fail Unreadable.out_of_range(number, last)
}

// No permutation here has an order above 20, so this leaves room for any honest mistake.
pub type Count = Int where 1 <= it <= 999

pub fn read_count(typed: Str) -> Count {
  claim every count: Count {
    if typed == "{count}" { succeeds and result == count }
  }

  text = unicode.trim(typed)
  if text.is_empty() { fail Unreadable.blank }
  Count.of(text.to_int() else fail Unreadable.not_a_count) else fail Unreadable.not_a_count
}

pub fn write_cycle(cycle: Cycle) -> Text {
  claim spells_bracketed(result, cycle)

  digits = cycle.points.map(point => "{point}")
  proof joined_is_spaced_out(digits)
  inside = digits.join(" ")
  prove spells_cycle(inside, cycle)
  "({inside})"
}

pub fn write_cycles(written: [Cycle]) -> Text {
  spec has_no_empty_cycle = every cycle in written { cycle.points.size > 0 }
  claim if has_no_empty_cycle { is_spelling_of(result, written) }

  if written.is_empty() { return "e" }
  parts = written.map(write_cycle)
  proof if has_no_empty_cycle { written_side_by_side(parts, written) }
  parts.join("")
}

pub fn write(sigma: Permutation) -> Text {
  // What the page writes reads back as a cycle notation for the same permutation.
  claim cycles.is_notation_for(read_cycles(result, last_point), sigma)
  claim is_spelling_of(result, cycles.cycles_of(sigma))

  write_cycles(cycles.cycles_of(sigma))
}

pub const raised_digits: List<Text> = ["⁰", "¹", "²", "³", "⁴", "⁵", "⁶", "⁷", "⁸", "⁹"]

pub fn superscript(exponent: Int) -> Text {
  "{exponent}".bytes.map(byte => if byte == '-' { "⁻" } else { raised_digits[byte - '0'] }).join("")
}
