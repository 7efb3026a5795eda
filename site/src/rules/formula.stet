// A problem as a textbook prints it, such as (1 2 3)[στ²]⁻¹.
import ./cycles { Cycle }
import ./notation
import ./permutation { Point, last_point }
import ./problem { Exponent }
import ./unrolling { is_written_in, is_written_in_base }

pub table Name | symbol: Str | letter: Str {
  sigma        | "σ"         | "s"
  tau          | "τ"         | "t"
  rho          | "ρ"         | "r"
}

pub table Brackets | open: Str | close: Str {
  round            | "("       | ")"
  square           | "["       | "]"
}

pub data Definition { name: Name, written: List<Cycle> }

pub type Base = cycle(Cycle) | named(Definition) | group(Brackets, List<Factor>)

pub data Factor { base: Base, exponent: Exponent? = none }

// This is saved as well as shown, since it's part of the key by which catches.stet knows a problem.
pub fn write(row: [Factor]) -> Text {
  var text = ""
  for factor in row {
    text.add(match factor.base {
      :cycle(cycle) => notation.write_cycle(cycle)
      :named(definition) => definition.name.symbol
      :group(brackets, inside) => "{brackets.open}{write(inside)}{brackets.close}"
    })

    if factor.exponent is some(exponent) { text.add(notation.superscript(exponent)) }
  }

  text
}

// Each factor, and those that are inside it.
pub fn at_any_depth(row: [Factor]) -> List<Factor> {
  claim every point in 1..=last_point { has_number(result, point) == is_written_in(row, point) }

  var all = List<Factor>()
  for factor in row {
    all.push(factor)
    if factor.base is :group(_, inside) { all.append(at_any_depth(inside)) }
  }

  all
}

// The number is written in one of these cycles or definitions. Groups aren't looked into.
spec fn has_number(factors: [Factor], point: Point) -> Bool {
  any factor in factors {
    factor.base is not :group(_, _) and is_written_in_base(factor.base, point)
  }
}

pub fn numbers_in(factors: [Factor]) -> List<Point> {
  claim every point in 1..=last_point { result.has(point) == has_number(factors, point) }

  var numbers = List<Point>()
  for factor in factors { numbers.append(factor.base.numbers()) }

  numbers
}

// The numbers that are written in a cycle or a definition. A group has none of its own.
fn Base.numbers(self) -> List<Point> {
  claim every point in 1..=last_point {
    result.has(point) == (self is not :group(_, _) and is_written_in_base(self, point))
  }

  match self {
    :cycle(cycle) => cycle.points
    :named(definition) => definition.written.flat_map(cycle => cycle.points)
    :group(_, _) => []
  }
}
