// A problem as a textbook prints it, such as (1 2 3)[στ²]⁻¹.
import ./cycles { Cycle }
import ./notation
import ./permutation { Point }
import ./problem { Exponent }

pub table Name | symbol: Str | letter: Str {
  sigma        | "σ"         | "s"
  tau          | "τ"         | "t"
  rho          | "ρ"         | "r"
}

pub table Brackets | open: Str | close: Str {
  round            | "("       | ")"
  square           | "["       | "]"
}

pub data Definition { name: Name, written: List<Cycle> }

pub type Base = cycle(Cycle) | named(Definition) | group(Brackets, List<Factor>)

pub data Factor { base: Base, exponent: Exponent? = none }

pub fn write(row: [Factor]) -> Text {
  var text = ""
  for factor in row {
    text.add(match factor.base {
      :cycle(cycle) => notation.write_cycle(cycle)
      :named(definition) => definition.name.symbol
      :group(brackets, inside) => "{brackets.open}{write(inside)}{brackets.close}"
    })

    if factor.exponent is some(exponent) { text.add(notation.superscript(exponent)) }
  }

  text
}

// Each factor, and those that are inside it.
pub fn at_any_depth(row: [Factor]) -> List<Factor> {
  var all = List<Factor>()
  for factor in row {
    all.push(factor)
    if factor.base is :group(_, inside) { all.append(at_any_depth(inside)) }
  }

  all
}

// The numbers that are written in a cycle or a definition. A group has none of its own.
pub fn Base.numbers(self) -> List<Point> {
  match self {
    :cycle(cycle) => cycle.points
    :named(definition) => definition.written.flat_map(cycle => cycle.points)
    :group(_, _) => []
  }
}
