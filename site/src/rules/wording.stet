// How a problem and its solution are put into words. What's said only of her own problem is in
// homework_wording.stet, and what's said of a wrong answer is in coaching.stet.
import ./cycles
import ./direction { Direction }
import ./homework_wording
import ./marking { Mark }
import ./notation
import ./permutation { Permutation, Point }
import ./problem { Problem, answer_fits_too }

// What the answer stands for, as in "στ" or "σ⁻¹".
pub fn unknown(problem: Problem) -> Text {
  match problem.question {
    :inverse(_) => "σ⁻¹"
    :inverse_of_product(_) => "(στ)⁻¹"
    :power(_, exponent) => "σ{notation.superscript(exponent)}"
    _ if problem.answered_as().asks_for_count() => "order of {subject(problem)}"
    else => subject(problem)
  }
}

// What to call the permutation that the question starts from.
pub fn subject(problem: Problem) -> Text {
  match problem.question {
    :homework(own) => own.text
    else => if problem.pair() is none { "σ" } else { "στ" }
  }
}

pub fn instruction(problem: Problem) -> Text {
  match problem.answered_as() {
    :product | :inverse | :inverse_of_product | :power =>
      "Write {unknown(problem)} as disjoint cycles."
    :order | :order_of_product =>
      "How many repeats of {subject(problem)} does it take to restore the start?"
    :into_cycles => "Factor σ into disjoint cycles."
    :into_swaps => "Factor {subject(problem)} into swaps, which are cycles of two."
  }
}

pub fn solution(problem: Problem) -> Text {
  // Every problem can be answered: typing in the solution that's shown is marked right.
  claim if problem.fits_its_size() { marking.mark(problem, result) is :right }

  target = problem.target()
  proof if problem.fits_its_size() { answer_fits_too(problem) }
  match problem.answered_as() {
    :order | :order_of_product => "{target.order()}"
    :into_swaps => notation.write_cycles(cycles.swaps_of(target, problem.direction))
    else => {
      text = notation.write(target)
      prove if problem.fits_its_size() {
        notation.read_cycles(text, problem.size) == cycles.cycles_of(target)
      }

      text
    }
  }
}

// What's still to do, for an answer that can't be called right or wrong yet.
pub fn unfinished(mark: Mark) -> Text? {
  match mark {
    :overlapping(point, true) => {
      "That's equal to the answer, but {point} is in two cycles. Multiply them out to finish."
    }
    :overlapping(point, false) =>
      "{point} is in two cycles. In the answer, a number appears only once."
    :not_a_swap(cycle) =>
      "{notation.write_cycle(cycle)} isn't a swap. Use only cycles of two, like (1 2)."
    :right | :wrong(_) => none
  }
}

pub fn route(stops: [Point]) -> Text { stops.map(stop => "{stop}").join(" → ") }

// How the solution is reached, in a sentence or two.
pub fn method(problem: Problem) -> Text {
  match problem.question {
    :product(_) => {
      "{which_acts_first(problem.direction)} Follow a number through both, then follow the number that it lands on, until the cycle closes."
    }
    :inverse(_) =>
      "The inverse runs every string the other way, so each cycle is written in reverse."
    :inverse_of_product(_) => "The last thing done is the first to be undone, so (στ)⁻¹ = τ⁻¹σ⁻¹."
    :power(sigma, exponent) => power_method(sigma, exponent)
    :order(sigma) => order_method(sigma)
    :order_of_product(_) =>
      "{multiplied_first("στ", problem.target())} {order_method(problem.target())}"
    :into_cycles(_) => {
      "Follow a number until it comes home. Then start again from one that's left, until none is."
    }
    :into_swaps(_) => swaps_method(problem.direction)
    :homework(own) => homework_wording.method(own)
  }
}

pub fn multiplied_first(name: Str, product: Permutation) -> Text {
  "Multiply first: {name} = {notation.write(product)}."
}

pub fn swaps_method(direction: Direction) -> Text {
  "That's one way of many. In each cycle, swap the first number with each of the others in turn, starting from the {direction.first_factor}."
}

pub fn which_acts_first(direction: Direction) -> Text {
  first = direction.acting_order(["σ", "τ"])[0]
  "Your course multiplies {direction.label}, so in στ, {first} acts first."
}

fn power_method(sigma: Permutation, exponent: Int) -> Text {
  way = if exponent < 0 { "back" } else { "on" }
  steps = "Each number moves {exponent.abs()} places {way} round its own cycle."
  if cancelled_repeats(sigma, exponent) is some(note) { "{steps} {note}" } else { steps }
}

// Says why a power's diagram has fewer layers than its exponent, if it has.
pub fn cancelled_repeats(sigma: Permutation, exponent: Int) -> Text? {
  order = sigma.order()
  if exponent.abs() < order { return none }
  (asked, left) = (notation.superscript(exponent), notation.superscript(exponent % order))
  "Every {order} repeats restore the start, so σ{asked} = σ{left}."
}

pub fn order_method(sigma: Permutation) -> Text {
  lengths = cycles.lengths_of(sigma).map(length => "{length}")
  if lengths is [only] {
    return "That's a single cycle of {only}, so it's first home after {only} repeats."
  }

  "The cycles are first home together at the least common multiple of their lengths: lcm({lengths.join(", ")}) = {sigma.order()}."
}
