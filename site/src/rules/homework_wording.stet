// All that's said of her own problem, where that isn't what's said of a dealt one.
import ./cycles { Cycle }
import ./direction { Direction }
import ./formula { Name }
import ./homework { Homework }
import ./notation
import ./permutation { Point }
import ./problem { Answer }
import ./slips { Slip }
import ./wording

// The names that it uses, as they were read.
pub fn definitions(own: Homework) -> Text {
  each =
    own.definitions.map(given => "{given.name.symbol} = {notation.write_cycles(given.written)}")
  if each.is_empty() { "" } else { "where {each.join(", ")}" }
}

// How the solution is reached, in a sentence or two.
pub fn method(own: Homework) -> Text {
  if own.sigma == permutation.identity() {
    return "Every number ends where it started, so that's the identity, e. " + match own.asked {
      :cycles => "It has no cycles to write."
      :order => "One repeat restores the start."
      :swaps => "It needs no swaps."
    }
  }

  is_multiplied = own.text == notation.write(own.sigma)
  first = if is_multiplied { "" } else { "{wording.multiplied_first(own.text, own.sigma)} " }
  match own.asked {
    :cycles => "{which_side_acts_first(own.direction)} Follow a number through every layer, then follow the number that it lands on, until the cycle closes."
    :order => first + wording.order_method(own.sigma)
    :swaps => first + wording.swaps_method(own.direction)
  }
}

fn which_side_acts_first(direction: Direction) -> Text {
  "Your course multiplies {direction.label}, so in a product, the factor on the {direction.first_factor} acts first."
}

// Says that the direction made no difference, if it made none.
pub fn indifference(own: Homework) -> Text? {
  if own.sigma != own.other_way {
    if own.asked != :order or own.sigma.order() != own.other_way.order() { return none }
    return "The direction made no difference to the order, though {own.direction.opposite().label} the product would be {notation.write(own.other_way)}."
  }

  said = "The direction made no difference: it comes to {notation.write(own.sigma)} either way."
  if own.asked != :swaps or own.sigma == own.sigma.inverse() { return said }
  "{said} Your swaps still have to be read {own.direction.label}."
}

// This is none where she's told just what she would be in the drill.
pub fn diagnosis(own: Homework, slip: Slip, hers: Answer) -> Text? {
  match slip {
    :backward => backward(own, hers)
    :wrong_way_round => {
      "That's the inverse of {own.text}. A negative exponent goes round each cycle the other way."
    }
    :not_multiplied_out => {
      orders = Set.of(own.factor_orders).keys().map(order => "{order}")
      "That's the least common multiple of the factors' orders, lcm({orders.join(", ")}). The rule is only for disjoint cycles, and the factors of {own.text} overlap, so multiply them first."
    }
    :one_cycle | :added_lengths | :multiplied_lengths => none
  }
}

fn backward(own: Homework, hers: Answer) -> Text? {
  (other_way, rule) = (own.direction.opposite().label, which_side_acts_first(own.direction))
  match own.asked {
    :cycles => "That's {own.text} if it's multiplied {other_way}. {rule}"
    :order => "That's the order of {own.text} if it's multiplied {other_way}. {rule}"

    // Only her swaps are backward, as they can be in the drill.
    :swaps if hers == :permutation(own.sigma.inverse()) => none
    :swaps => "Those swaps make {own.text} only if both are read {other_way}. {rule}"
  }
}

// Says what the layers of its trace stand for, where that isn't plain.
pub fn about_layers(own: Homework) -> Text? {
  match own.asked {
    :cycles => unrolled_powers(own)
    :order => stand_in(own).map(letter => "Here {letter} is {own.text}.")
    :swaps => none
  }
}

// Says what has become of the exponents, if it has any.
fn unrolled_powers(own: Homework) -> Text? {
  if own.exponents.is_empty() { return none }
  if own.layers.is_empty() {
    return "Whole laps of a power change nothing, and that leaves no layers."
  }

  var said = List<Text>()
  if own.exponents.any(exponent => exponent != -1) {
    said.push("A power's repeats are laid out in turn, less any whole laps.")
  }

  if own.layers.any(layer => layer.is_inverse) { said.push("An inverse runs in reverse.") }
  if said.is_empty() { none } else { said.join(" ") }
}

// A letter to head each of its repeats, unless it's just one name. Whole problems side by side
// would read as one long product.
pub fn stand_in(own: Homework) -> Text? {
  if Name.all.any(name => own.text == name.symbol) { none } else { "π" }
}

// A step through an inverse is asked for, and hinted at, by what it's the inverse of.
pub fn inverse_of(undone: Str) -> Text { "the inverse of {undone}" }

pub fn inverse_hint(undone: Cycle, from: Point, to: Point) -> Text {
  "{notation.write_cycle(undone)} sends {to} to {from}, so its inverse takes {from} back to {to}."
}
