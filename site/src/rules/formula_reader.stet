// Reading a problem and its definitions as she types them.
import scan { Scanner }
import ./cycles { Cycle }
import ./fields
import ./formula { Base, Brackets, Definition, Factor, Name }
import ./notation { Unreadable, raised_digits }
import ./permutation { Point, last_point }
import ./problem { Exponent }
import ./unrolling { most_layers }

// Why some text isn't a problem, or isn't a definition.
pub type Refusal =
  | blank
  | unreadable(Unreadable)
  | stray(Text)
  | unclosed(Brackets)
  | unopened(Brackets)
  | empty_brackets
  | no_base
  | no_exponent
  | large_exponent
  | second_exponent
  | undefined(Name)
  | overlapping(Point)
  | too_many_layers

pub fn Refusal.advice(self) -> Text {
  match self {
    :blank => "Write a problem from your textbook, such as (1 2 3)(2 4) or sts^-1."
    :unreadable(why) => why.advice()
    :stray(text) => {
      "“{text}” doesn't belong there. A problem is a row of cycles, the names s, t and r, and groups in brackets."
    }
    :unclosed(brackets) => "A “{brackets.open}” is missing its closing “{brackets.close}”."
    :unopened(brackets) => "A “{brackets.close}” has no “{brackets.open}” to match it."
    :empty_brackets => "Those brackets have nothing in them."
    :no_base => "An exponent goes after the factor that it raises, as in (1 2 3)^2."
    :no_exponent => "An exponent needs a whole number, as in ^2 or ^-1."
    :large_exponent => "An exponent has to be from -999 to 999."
    :second_exponent => "A factor takes one exponent. To raise a power, group it, as in [s^2]^3."
    :undefined(name) => "Define {name.symbol} first, as disjoint cycles."
    :overlapping(point) => "{point} is in two cycles. Define a name as disjoint cycles."
    :too_many_layers => "That unrolls to more than {most_layers} layers, which is too many to trace. Try a part of it."
  }
}

// This is none if she has left the name undefined.
pub fn read_definition(name: Name, typed: Str) -> Definition? {
  claim if succeeds and result is some(definition) {
    definition.name == name and cycles.are_disjoint(definition.written)
  }

  written = fields.read_cycles(typed) catch why {
    if why == :blank { return none }
    fail Refusal.unreadable(why)
  }

  if cycles.shared_point(written) is some(point) { fail Refusal.overlapping(point) }
  Definition { name, written }
}

pub fn read(typed: Str, definitions: [Definition]) -> List<Factor> fails Refusal {
  // The limit on its length also limits how deep the groups go.
  plain = fields.plain_text(typed) catch why { fail Refusal.unreadable(why) }
  if plain.is_blank() { fail Refusal.blank }

  var input = scan.new(plain)
  row = read_row(edit input, definitions)
  if closing(input) is some(brackets) { fail Refusal.unopened(brackets) }
  row
}

// Reads up to a closing bracket, or the end.
fn read_row(edit input: Scanner, definitions: [Definition]) -> List<Factor> fails Refusal {
  var row = List<Factor>()
  while input.skip_to_token() is not none and closing(input) is none {
    base = read_base(edit input, definitions)
    exponent = read_exponent(edit input)
    if read_exponent(edit input) is not none { fail Refusal.second_exponent }
    row.push(Factor { base, exponent })
  }

  row
}

fn closing(input: Scanner) -> Brackets? {
  Brackets.all.first_where(brackets => input.peek_byte() == brackets.close[0])
}

const digits = ascii_set("0123456789")
const brackets_of_any_kind = ascii_set("()[]")

fn read_base(edit input: Scanner, definitions: [Definition]) -> Base fails Refusal {
  for name in Name.all {
    if input.eat(name.symbol) or input.eat(name.letter) {
      return :named(
        definitions.first_where(each => each.name == name) else fail Refusal.undefined(name)
      )
    }
  }

  for brackets in Brackets.all {
    if not input.eat(brackets.open) { continue }
    if brackets == :round and input.skip_to_token() is some('0'..='9') {
      return :cycle(read_cycle(edit input))
    }

    inside = read_row(edit input, definitions)
    if not input.eat(brackets.close) { fail Refusal.unclosed(brackets) }
    if inside.is_empty() { fail Refusal.empty_brackets }
    return :group(brackets, inside)
  }

  if read_exponent(edit input) is not none { fail Refusal.no_base }
  next = input.peek() else panic("a row went past the end of its text")

  // Even a comma is refused, since a textbook's [σ, τ] is a commutator and not a product.
  fail if next.is_digit() { Refusal.unreadable(:no_parentheses) } else { Refusal.stray("{next}") }
}

// Reads on from a cycle's first number.
fn read_cycle(edit input: Scanner) -> Cycle {
  inside = input.eat_until_one_of(brackets_of_any_kind)
  if not input.eat(")") { fail Refusal.unreadable(:unclosed) }
  notation.read_cycle(inside, last_point) catch why { fail Refusal.unreadable(why) }
}

fn read_exponent(edit input: Scanner) -> Exponent? {
  var is_negative = false, number = ""
  if input.eat_token("^") {
    // Text that's pasted from a book has a true minus sign.
    is_negative = input.eat_token("-") or input.eat_token("−")
    number = input.eat_word(digits)
  } else {
    is_negative = input.eat_token("⁻")
    while raised_digits.find_where(raised => input.eat(raised)) is some(digit) {
      number.add("{digit}")
    }

    if not is_negative and number.is_empty() { return none }
  }

  if number.is_empty() { fail Refusal.no_exponent }
  size = number.to_int() else fail Refusal.large_exponent
  Exponent.of(if is_negative { -size } else { size }) else fail Refusal.large_exponent
}
