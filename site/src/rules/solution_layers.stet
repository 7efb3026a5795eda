// The layers that a problem's solution is drawn with.
import ./cycles
import ./layering { Layer, combined, layer_named, layers_of_cycles, repeated, undone }
import ./permutation { Permutation }
import ./problem { Exponent, Problem }

// The layers that make the problem's target. A power leaves out the repeats that cancel.
pub fn layers_of_solution(problem: Problem) -> List<Layer> {
  claim combined(result) == problem.target()
  claim if problem.question is :product(_) | :order_of_product(_) { are_given_by(result, problem) }
  claim if problem.question is :homework(own) and own.asked != :swaps { result == own.layers }
  claim never panics
  claim terminates

  given = layers_of_subject(problem)
  match problem.question {
    :inverse(_) | :inverse_of_product(_) => undone(given)
    :power(sigma, exponent) => layers_of_power(sigma, exponent)
    _ if problem.answered_as() == :into_swaps => {
      layers_of_cycles(cycles.swaps_of(problem.target(), problem.direction), problem.direction)
    }
    :homework(own) => own.layers
    else => given
  }
}

pub fn layers_of_subject(problem: Problem) -> List<Layer> {
  claim combined(result) == problem.subject()
  claim are_given_by(result, problem)
  claim never panics
  claim terminates

  pair = problem.pair() else return [layer_named("σ", problem.subject())]
  written = [layer_named("σ", pair.left), layer_named("τ", pair.right)]
  problem.direction.acting_order(written)
}

// The layers are the permutations that the problem gives, by their names, in the course's
// direction.
pub spec fn are_given_by(layers: [Layer], problem: Problem) -> Bool {
  match problem.question {
    :product(pair) | :inverse_of_product(pair) | :order_of_product(pair) => {
      (sigma_at, tau_at) = if problem.direction == :right_to_left { (1, 0) } else { (0, 1) }
      layers.size == 2
        and layers[sigma_at].is_named("σ", pair.left)
        and layers[tau_at].is_named("τ", pair.right)
    }
    else => layers.size == 1 and layers[0].is_named("σ", problem.subject())
  }
}

fn layers_of_power(sigma: Permutation, exponent: Exponent) -> List<Layer> {
  claim combined(result) == sigma.power(exponent)

  given = layer_named("σ", sigma)
  proof permutation.power_less_laps(sigma, exponent)
  repeated(if exponent < 0 { given.undone() } else { given }, exponent.abs() % sigma.order())
}
