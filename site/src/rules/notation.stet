// Reading cycle notation as people type it, and writing it out.
import unicode
import ./cycles { Cycle }
import ./permutation { Permutation, Point }

// Why some text isn't an answer at all. None of these counts as a wrong answer.
pub type Unreadable =
  | blank
  | no_parentheses
  | unclosed
  | stray(Text)
  | out_of_range(number: Text, last: Point)
  | repeated(Point)
  | not_a_count

pub fn Unreadable.advice(self) -> Text {
  match self {
    :blank => "Write an answer first."
    :no_parentheses => "Put each cycle in parentheses, as in (1 3 2)."
    :unclosed => "A cycle is missing its closing parenthesis."
    :stray(text) => "“{text}” doesn't belong there. Cycles look like (1 3 2)(4 5)."
    :out_of_range(number, last) => "{number} isn't one of the numbers 1 to {last}."
    :repeated(point) => "{point} is in the same cycle twice. A cycle closes by itself."
    :not_a_count => "Write a whole number of repeats, from 1 to 999."
  }
}

const identity_names: List<Text> = ["e", "ε", "i", "id", "identity"]
const separators = ascii_set(" ,")

// Reads cycles of the numbers up to `last`, such as "(1 3 2)(4 5)", "(1,3,2) (4,5)" or "(132)(45)".
pub fn read_cycles(typed: Str, last: Point) -> List<Cycle> {
  text = with_plain_spaces(typed)
  if text.is_blank() { fail Unreadable.blank }
  if identity_names.has(text.trim().lower_ascii()) { return [] }

  var found = List<Cycle>(), rest = text.trim()
  while not rest.is_empty() {
    opened = rest.strip_prefix("(") else fail outside_a_cycle(rest)
    (inside, some(after)) = opened.cut(')') else fail Unreadable.unclosed
    if inside.has('(') { fail Unreadable.unclosed }
    cycle = read_cycle(inside, last)
    if not cycle.points.is_empty() { found.push(cycle) }
    rest = after.trim_start_chars(separators)
  }

  found
}

// Text that's pasted from notes may have thin spaces, or a sign for multiplication.
fn with_plain_spaces(typed: Str) -> Text {
  var text = ""
  for character in typed.chars {
    is_gap = unicode.trim("{character}").is_empty() or character is '∘' | '·' | '⋅' | '*'
    text.push_char(if is_gap { ' ' } else { character })
  }

  text
}

fn outside_a_cycle(rest: Str) -> Unreadable {
  if rest[0].is_digit() { :no_parentheses } else { :stray(rest.first_chars(1)) }
}

fn read_cycle(inside: Str, last: Point) -> Cycle {
  for character in inside.chars {
    if character is not '0'..='9' | ' ' | ',' { fail Unreadable.stray("{character}") }
  }

  var numbers: List<Text> =
    inside.split_in(separators).filter(word => word != "").map(word => "{word}")

  // With no separators, as in (132), each digit is a number.
  if numbers is [digits] { numbers = digits.char_list().map(digit => "{digit}") }
  points = numbers.map(number => read_point(number, last))
  Cycle(points) catch repeat { fail Unreadable.repeated(repeat.point) }
}

fn read_point(number: Str, last: Point) -> Point {
  if number.to_int() is some(value) and 1 <= value <= last { return value }
  fail Unreadable.out_of_range(number, last)
}

// No permutation here has an order above 20, so this leaves room for any honest mistake.
pub type Count = Int where 1 <= it <= 999

pub fn read_count(typed: Str) -> Count {
  text = unicode.trim(typed)
  if text.is_empty() { fail Unreadable.blank }
  Count.of(text.to_int() else fail Unreadable.not_a_count) else fail Unreadable.not_a_count
}

pub fn write_cycle(cycle: Cycle) -> Text { "({cycle.points.map(point => "{point}").join(" ")})" }

pub fn write_cycles(written: [Cycle]) -> Text {
  if written.is_empty() { "e" } else { written.map(write_cycle).join("") }
}

pub fn write(sigma: Permutation) -> Text { write_cycles(cycles.cycles_of(sigma)) }

const raised_digits: List<Text> = ["⁰", "¹", "²", "³", "⁴", "⁵", "⁶", "⁷", "⁸", "⁹"]

pub fn superscript(exponent: Int) -> Text {
  "{exponent}".bytes.map(byte => if byte == '-' { "⁻" } else { raised_digits[byte - '0'] }).join("")
}
