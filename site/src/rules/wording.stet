// How a problem is put into words.
import ./cycles
import ./marking { Mark }
import ./notation
import ./problem { Problem }

// What the answer stands for, as in "στ" or "σ⁻¹".
pub fn unknown(problem: Problem) -> Text {
  match problem.question {
    :product(_) => "στ"
    :inverse(_) => "σ⁻¹"
    :inverse_of_product(_) => "(στ)⁻¹"
    :power(_, exponent) => "σ{notation.superscript(exponent)}"
    :order(_) => "order of σ"
    :order_of_product(_) => "order of στ"
    :into_cycles(_) | :into_swaps(_) => "σ"
  }
}

pub fn instruction(problem: Problem) -> Text {
  match problem.form() {
    :product | :inverse | :inverse_of_product | :power =>
      "Write {unknown(problem)} as disjoint cycles."
    :order => "How many repeats of σ first restore the start?"
    :order_of_product => "How many repeats of στ first restore the start?"
    :into_cycles => "Factor σ into disjoint cycles."
    :into_swaps => "Factor σ into swaps, which are cycles of two."
  }
}

pub fn solution(problem: Problem) -> Text {
  target = problem.target()
  match problem.form() {
    :order | :order_of_product => "{target.order()}"
    :into_swaps => notation.write_cycles(cycles.swaps_of(target, problem.direction))
    else => notation.write(target)
  }
}

// What's still to do, for an answer that can't be called right or wrong yet.
pub fn unfinished(mark: Mark) -> Text? {
  match mark {
    :overlapping(point, true) => {
      "That's equal to the answer, but {point} is in two cycles. Multiply them out to finish."
    }
    :overlapping(point, false) =>
      "{point} is in two cycles. In the answer, a number appears only once."
    :not_a_swap(cycle) =>
      "{notation.write_cycle(cycle)} isn't a swap. Use only cycles of two, like (1 2)."
    :right | :wrong(_) => none
  }
}
