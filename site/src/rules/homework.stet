// A problem of her own. It's worked out once, in the course's direction, as it's posed.
import ./cycles { Cycle }
import ./direction { Direction }
import ./formula { Definition, Factor, Name }
import ./layering { Layer }
import ./marking
import ./notation
import ./permutation { Permutation, Point, last_point }
import ./problem { Exponent, Form, Problem }
import ./rows { rows_of_problem }
import ./slips { Slip }
import ./unrolling { is_written_in, layers_in, product_of, unroll, unroll_factor, value_of }

part homework_rules

// She answers as she does for a dealt question of that form.
pub table Asked | label: Str        | answered_as: Form {
  cycles        | "Disjoint cycles" | :product
  order         | "The order"       | :order
  swaps         | "Swaps"           | :into_swaps
}

// `other_way` is what it would come to in the other direction. `definitions`, `numbers` and
// `exponents` are those that the problem uses, at any depth.
pub type Homework {
  pub readonly asked: Asked,
  pub readonly direction: Direction,
  pub readonly text: Text,
  pub readonly sigma: Permutation,
  pub readonly other_way: Permutation,
  pub readonly layers: List<Layer>,
  pub readonly factor_orders: List<Size>,
  pub readonly definitions: List<Definition>,
  pub readonly numbers: List<Point>,
  pub readonly exponents: List<Exponent>,
}
  claim layering.combined(@layers) == @sigma and @layers.size <= 60
  claim every order in @factor_orders { order >= 1 }
  claim every point in 1..=last_point { @numbers.has(point) or layering.is_idle(@layers, point) }

// It's marked and traced as one more kind of question.
pub fn Homework.problem(self) -> Problem {
  claim result.question == :homework(self)
  claim result.size == last_point and result.direction == @direction

  Problem { question: :homework(self), size: last_point, direction: @direction }
}

// This is none if the problem unrolls to too many layers.
pub fn pose(row: [Factor], asked: Asked, direction: Direction) -> Homework? {
  claim (result is none) == (layers_in(row, direction) > 60)
  claim if result is some(own) {
    own.direction == direction
      and own.asked == asked
      and own.sigma == product_of(row, direction)
      and own.other_way == product_of(row, direction.opposite())
      and own.layers.size == layers_in(row, direction)
      and (every point in 1..=last_point { own.numbers.has(point) == is_written_in(row, point) })
      and own.factor_orders.size == row.size
      and every at in 0..row.size {
        own.factor_orders[at] == value_of(row[at], direction).order()
      }
  }

  unrolled = unroll(row, direction)
  layers = try unrolled.layers
  factors = formula.at_any_depth(row)
  Homework {
    asked,
    direction,
    text: formula.write(row),
    sigma: unrolled.sigma,
    other_way: unroll(row, direction.opposite()).sigma,
    layers,
    factor_orders: row.map(factor => unroll_factor(factor, direction).sigma.order()),
    definitions: Name.all.filter_map(name => definition_of(name, factors)),
    numbers: formula.numbers_in(factors),
    exponents: factors.filter_map(factor => factor.exponent),
  }
}

fn definition_of(name: Name, factors: [Factor]) -> Definition? {
  for factor in factors {
    if factor.base is :named(definition) and definition.name == name { return definition }
  }

  none
}
