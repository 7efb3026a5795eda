// How a problem is put into words.
import ./cycles
import ./direction { Direction }
import ./formula { Name }
import ./homework { Homework }
import ./marking { Mark }
import ./notation
import ./permutation { Permutation, Point }
import ./problem { Problem, answer_fits_too }

// What the answer stands for, as in "στ" or "σ⁻¹".
pub fn unknown(problem: Problem) -> Text {
  match problem.question {
    :product(_) => "στ"
    :inverse(_) => "σ⁻¹"
    :inverse_of_product(_) => "(στ)⁻¹"
    :power(_, exponent) => "σ{notation.superscript(exponent)}"
    :order(_) => "order of σ"
    :order_of_product(_) => "order of στ"
    :into_cycles(_) | :into_swaps(_) => "σ"
    :homework(own) => if own.asked == :order {
      "order of {subject(problem)}"
    } else {
      subject(problem)
    }
  }
}

// What to call the permutation that the question starts from.
pub fn subject(problem: Problem) -> Text {
  match problem.question {
    :homework(own) => own.text
    else => if problem.pair() is none { "σ" } else { "στ" }
  }
}

// A letter to head each repeat of her homework, unless it's just one name. Whole problems side by
// side would read as one long product.
pub fn stand_in(problem: Problem) -> Text? {
  :homework(own) = problem.question else return none
  if Name.all.any(name => own.text == name.symbol) { none } else { "π" }
}

// The names that her homework uses, as they were read.
pub fn definitions(own: Homework) -> Text {
  each =
    own.definitions.map(given => "{given.name.symbol} = {notation.write_cycles(given.written)}")
  if each.is_empty() { "" } else { "where {each.join(", ")}" }
}

pub fn instruction(problem: Problem) -> Text {
  match problem.form() {
    :product | :inverse | :inverse_of_product | :power =>
      "Write {unknown(problem)} as disjoint cycles."
    :order | :order_of_product =>
      "How many repeats of {subject(problem)} does it take to restore the start?"
    :into_cycles => "Factor σ into disjoint cycles."
    :into_swaps => "Factor {subject(problem)} into swaps, which are cycles of two."
  }
}

pub fn solution(problem: Problem) -> Text {
  // Every problem can be answered: typing in the solution that's shown is marked right.
  claim if problem.fits_its_size() { marking.mark(problem, result) is :right }

  target = problem.target()
  proof if problem.fits_its_size() { answer_fits_too(problem) }
  match problem.form() {
    :order | :order_of_product => "{target.order()}"
    :into_swaps => notation.write_cycles(cycles.swaps_of(target, problem.direction))
    else => {
      text = notation.write(target)
      prove if problem.fits_its_size() {
        notation.read_cycles(text, problem.size) == cycles.cycles_of(target)
      }

      text
    }
  }
}

// What's still to do, for an answer that can't be called right or wrong yet.
pub fn unfinished(mark: Mark) -> Text? {
  match mark {
    :overlapping(point, true) => {
      "That's equal to the answer, but {point} is in two cycles. Multiply them out to finish."
    }
    :overlapping(point, false) =>
      "{point} is in two cycles. In the answer, a number appears only once."
    :not_a_swap(cycle) =>
      "{notation.write_cycle(cycle)} isn't a swap. Use only cycles of two, like (1 2)."
    :right | :wrong(_) => none
  }
}

pub fn route(stops: [Point]) -> Text { stops.map(stop => "{stop}").join(" → ") }

// How the solution is reached, in a sentence or two.
pub fn method(problem: Problem) -> Text {
  match problem.question {
    :product(_) => {
      "{which_acts_first(problem)} Follow a number through both, then follow the number that it lands on, until the cycle closes."
    }
    :inverse(_) =>
      "The inverse runs every string the other way, so each cycle is written in reverse."
    :inverse_of_product(_) => "The last thing done is the first to be undone, so (στ)⁻¹ = τ⁻¹σ⁻¹."
    :power(sigma, exponent) => power_method(sigma, exponent)
    :order(sigma) => order_method(sigma)
    :order_of_product(_) => "{multiplied_first(problem)} {order_method(problem.target())}"
    :into_cycles(_) => {
      "Follow a number until it comes home. Then start again from one that's left, until none is."
    }
    :into_swaps(_) => swaps_method(problem.direction)
    :homework(own) => homework_method(problem, own)
  }
}

fn multiplied_first(problem: Problem) -> Text {
  "Multiply first: {subject(problem)} = {notation.write(problem.target())}."
}

fn swaps_method(direction: Direction) -> Text {
  "That's one way of many. In each cycle, swap the first number with each of the others in turn, starting from the {direction.first_factor}."
}

fn homework_method(problem: Problem, own: Homework) -> Text {
  if own.sigma == permutation.identity() {
    return "Every number ends where it started, so that's the identity, e. " + match own.asked {
      :cycles => "It has no cycles to write."
      :order => "One repeat restores the start."
      :swaps => "It needs no swaps."
    }
  }

  first = if own.text == notation.write(own.sigma) { "" } else { "{multiplied_first(problem)} " }
  match own.asked {
    :cycles => "{which_acts_first(problem)} Follow a number through every layer, then follow the number that it lands on, until the cycle closes."
    :order => first + order_method(own.sigma)
    :swaps => first + swaps_method(problem.direction)
  }
}

// Says that the direction made no difference to her homework, if it made none.
pub fn indifference(problem: Problem) -> Text? {
  :homework(own) = problem.question else return none
  if own.sigma != own.other_way {
    if own.asked != :order or own.sigma.order() != own.other_way.order() { return none }
    return "The direction made no difference to the order, though {problem.direction.opposite().label} the product would be {notation.write(own.other_way)}."
  }

  said = "The direction made no difference: it comes to {notation.write(own.sigma)} either way."
  if own.asked != :swaps or own.sigma == own.sigma.inverse() { return said }
  "{said} Your swaps still have to be read {problem.direction.label}."
}

pub fn which_acts_first(problem: Problem) -> Text {
  if problem.question is :homework(_) {
    return "Your course multiplies {problem.direction.label}, so in a product, the factor on the {problem.direction.first_factor} acts first."
  }

  first = problem.direction.acting_order(["σ", "τ"])[0]
  "Your course multiplies {problem.direction.label}, so in στ, {first} acts first."
}

fn power_method(sigma: Permutation, exponent: Int) -> Text {
  way = if exponent < 0 { "back" } else { "on" }
  steps = "Each number moves {exponent.abs()} places {way} round its own cycle."
  if cancelled_repeats(sigma, exponent) is some(note) { "{steps} {note}" } else { steps }
}

// Says why a power's diagram has fewer layers than its exponent, if it has.
pub fn cancelled_repeats(sigma: Permutation, exponent: Int) -> Text? {
  order = sigma.order()
  if exponent.abs() < order { return none }
  (asked, left) = (notation.superscript(exponent), notation.superscript(exponent % order))
  "Every {order} repeats restore the start, so σ{asked} = σ{left}."
}

// Says what has become of the exponents in her homework's diagram, if it has any.
pub fn unrolled_powers(own: Homework) -> Text? {
  if own.exponents.is_empty() { return none }
  if own.layers.is_empty() {
    return "Whole laps of a power change nothing, and that leaves no layers."
  }

  var said = List<Text>()
  if own.exponents.any(exponent => exponent != -1) {
    said.push("A power's repeats are laid out in turn, less any whole laps.")
  }

  if own.layers.any(layer => layer.is_inverse) { said.push("An inverse runs in reverse.") }
  if said.is_empty() { none } else { said.join(" ") }
}

fn order_method(sigma: Permutation) -> Text {
  lengths = cycles.lengths_of(sigma).map(length => "{length}")
  if lengths is [only] {
    return "That's a single cycle of {only}, so it's first home after {only} repeats."
  }

  "The cycles are first home together at the least common multiple of their lengths: lcm({lengths.join(", ")}) = {sigma.order()}."
}
