// The one number whose journey through a string diagram shows a mistake.
import ./coaching
import ./cycles { Cycle }
import ./layering { Layer, are_layers_of, combined, destination, layer_named, repeated }
import ./marking { Mistake }
import ./permutation { Permutation, Point, after_repeats, last_point, restores_start }
import ./problem { Problem }
import ./solution_layers { are_given_by, layers_of_solution, layers_of_subject }

// If her answer were right, `start` would end at `expected`.
pub data Journey { layers: List<Layer>, start: Point, expected: Point }

pub fn Journey.stops(self) -> List<Point> {
  claim result.size == @layers.size + 1 and result[0] == @start and result[@layers.size] == @end()
  claim every at in 0..@layers.size { result[at + 1] == @layers[at].sigma.image(result[at]) }

  layering.stops(@layers, @start)
}

pub fn Journey.end(self) -> Point {
  claim result == destination(@layers, @start)

  combined(@layers).image(@start)
}

pub fn for_mistake(problem: Problem, mistake: Mistake) -> Journey {
  require mistake.is_made_on(problem)

  // The element that she's given to trace is always one that shows the mistake.
  claim if mistake.answer is :permutation(_) { result.end() != result.expected }
  claim match mistake.answer {
    :permutation(hers) => result.tries_permutation(problem, hers, mistake.written)
    :count(count) => result.tries_count(problem.target(), count)
  }

  // There always is such an element.
  claim never panics
  claim terminates

  hers = match mistake.answer {
    :permutation(sigma) => sigma
    :count(count) => return for_count(problem, count)
  }

  match problem.answered_as() {
    :inverse | :inverse_of_product => {
      there_and_back = layers_of_subject(problem) + [layer_named("yours", hers)]
      prove every point in 1..=last_point {
        combined(there_and_back).image(problem.target().image(point)) == hers.image(point)
      }

      parting(there_and_back, permutation.identity())
    }
    :into_swaps =>
      parting(layering.layers_of_cycles(mistake.written, problem.direction), problem.target())
    else => parting(layers_of_solution(problem), hers)
  }
}

// The journey sets her own answer against the problem's own permutations.
spec fn Journey.tries_permutation(
  self,
  problem: Problem,
  hers: Permutation,
  written: [Cycle],
) -> Bool {
  (right_image, her_image) = (problem.target().image(@start), hers.image(@start))
  match problem.question {
    :inverse(_) | :inverse_of_product(_) => @layers.size >= 2
      and are_given_by(@layers[..@layers.size - 1], problem)
      and @layers[@layers.size - 1].sigma == hers
      and @end() == hers.image(problem.subject().image(@start))
      and @expected == @start
    _ if problem.is_about_swaps() => (written.is_empty()
        or are_layers_of(@layers, written, problem.direction))
      and @end() == her_image
      and @expected == right_image
    else =>
      @layers == layers_of_solution(problem) and @end() == right_image and @expected == her_image
  }
}

// The point ends where her count of repeats leaves it. That's away from home, unless her count
// brings every point home, and then it's seen to come home sooner.
spec fn Journey.tries_count(self, sigma: Permutation, count: Int) -> Bool {
  @layers.size >= 1
    and (every layer in @layers { layer.sigma == sigma })
    and @expected == @start
    and (sigma.moves(@start) or sigma == permutation.identity())
    and @end() == after_repeats(sigma, @start, count)
    and if restores_start(sigma, count) { @layers.size < count } else { @end() != @start }
}

fn parting(take layers: List<Layer>, expected: Permutation) -> Journey {
  require combined(layers) != expected

  start = combined(layers).first_difference(expected) else never
  Journey { layers, start, expected: expected.image(start) }
}

// Every sum of cycle lengths is this short, so that mistake is always walked in full.
const longest_walk = last_point

// Follows a point that her count of repeats leaves away from home. If there's none, her count is a
// multiple of the order, and this goes once round the longest cycle. The identity has only cycles
// of one, so it takes the lowest number that the problem has, if there's any.
fn for_count(problem: Problem, count: Int) -> Journey {
  proved require 1 <= count <= 999 and count != problem.target().order()
  claim result.tries_count(problem.target(), count)
  claim never panics
  claim terminates

  sigma = problem.target()
  layer = layer_named(coaching.name_of_repeat(problem), sigma)
  if sigma.power(count).first_difference(permutation.identity()) is some(stray) {
    orbit = cycles.orbit(sigma, stray)
    lap = orbit.points.size
    repeats = if count <= longest_walk { count } else { count % lap }
    proof {
      cycles.home_at_multiples(orbit, sigma, 0, lap)
      permutation.whole_laps_cancel(sigma, stray, lap, count)
    }

    return Journey { layers: repeated(layer, repeats), start: stray, expected: stray }
  }

  all = cycles.cycles_of(sigma)
  lowest = permutation.points_up_to(last_point).first_where(point => problem.involves(point)) else 1
  longest = all.max_by(cycle => cycle.points.size) else cycles.orbit(sigma, lowest)
  start = longest.points[0]
  proof cycles.home_at_multiples(longest, sigma, 0, longest.points.size)
  prove after_repeats(sigma, start, count) == start
  prove after_repeats(sigma, start, longest.points.size) == start
  Journey { layers: repeated(layer, longest.points.size), start, expected: start }
}
