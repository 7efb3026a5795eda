// The layers of a string diagram, and the one element whose journey through them shows a mistake.
import ./coaching
import ./cycles { Cycle }
import ./direction { Direction }
import ./marking { Mistake }
import ./notation
import ./permutation { Permutation, Point, after_repeats, last_point, restores_start }
import ./problem { Exponent, Problem }

part journey_lemmas

// How a layer's factor is written. A cycle keeps its spelling, and `identity` is a product of no
// cycles.
pub type Label = cycle(Cycle) | named(Text) | identity

// One factor of a product, or its inverse. `sigma` is what the layer does. Lists of layers are
// always in the order in which they act.
pub type Layer {
  pub readonly label: Label,
  pub readonly is_inverse: Bool = false,
  pub readonly sigma: Permutation,
}
  claim if @label is :cycle(written) {
    cycles.is_notation_for([written], if @is_inverse { @sigma.inverse() } else { @sigma })
  }
  claim if @label is :identity { cycles.is_notation_for([], @sigma) }

pub fn layer_named(name: Str, sigma: Permutation) -> Layer {
  claim result.is_named(name, sigma)

  Layer { label: :named(name), sigma }
}

pub fn layer_of_cycle(cycle: Cycle) -> Layer {
  Layer { label: :cycle(cycle), sigma: cycle.permutation() }
}

pub fn Layer.undone(self) -> Layer {
  Layer { label: @label, is_inverse: not @is_inverse, sigma: @sigma.inverse() }
}

// What heads the layer in a diagram.
pub fn Layer.name(self) -> Text {
  factor: Text = match @label {
    :cycle(cycle) => notation.write_cycle(cycle)
    :named(name) => name
    :identity => "e"
  }

  if @is_inverse { "{factor}⁻¹" } else { factor }
}

pub spec fn Layer.is_named(self, name: Str, sigma: Permutation) -> Bool {
  @label is :named(given) and given == name and not @is_inverse and @sigma == sigma
}

// Where a point is once it has been through all the layers.
spec fn destination(layers: [Layer], start: Point) -> Point {
  last = layers.last() else return start
  last.sigma.image(destination(layers[..layers.size - 1], start))
}

// No layer moves the point, so its string is a straight line.
pub spec fn is_idle(layers: [Layer], point: Point) -> Bool {
  every layer in layers { layer.sigma.image(point) == point }
}

// Where a point is before the first layer, and after each one.
pub fn stops(layers: [Layer], start: Point) -> List<Point> {
  claim result.size == layers.size + 1
  claim every at in 0..=layers.size { result[at] == destination(layers[..at], start) }

  var found: List<Point> = [start]
  for at, layer in layers { found.push(layer.sigma.image(found[at])) }

  found
}

pub fn combined(layers: [Layer]) -> Permutation {
  claim every point in 1..=last_point { result.image(point) == destination(layers, point) }

  var total = permutation.identity()
  for layer in layers { total = total.then(layer.sigma) }

  total
}

pub fn layers_of_cycles(written: [Cycle], direction: Direction) -> List<Layer> {
  claim combined(result) == cycles.product(written, direction)
  claim if not written.is_empty() { are_layers_of(result, written, direction) }
  claim every point in 1..=last_point { cycles.mentions(written, point) or is_idle(result, point) }
  claim never panics
  claim terminates

  if written.is_empty() {
    return [Layer { label: :identity, sigma: permutation.identity() }]
  }

  layers = direction.acting_order(written.map(layer_of_cycle))
  proof layers_multiply(layers, written, direction)
  layers
}

// Each cycle has a layer with its own name, and the one on the course's side comes first.
spec fn are_layers_of(layers: [Layer], written: [Cycle], direction: Direction) -> Bool {
  layers.size == written.size and every turn in 0..layers.size {
    cycle = written[if direction == :left_to_right { turn } else { written.size - 1 - turn }]
    layers[turn].name() == notation.write_cycle(cycle) and layers[turn].sigma == cycle.permutation()
  }
}

fn layers_of_subject(problem: Problem) -> List<Layer> {
  claim combined(result) == problem.subject()
  claim are_given_by(result, problem)
  claim never panics
  claim terminates

  pair = problem.pair() else return [layer_named("σ", problem.subject())]
  written = [layer_named("σ", pair.left), layer_named("τ", pair.right)]
  problem.direction.acting_order(written)
}

// The layers are the permutations that the problem gives, by their names, in the course's
// direction.
spec fn are_given_by(layers: [Layer], problem: Problem) -> Bool {
  match problem.question {
    :product(pair) | :inverse_of_product(pair) | :order_of_product(pair) => {
      (sigma_at, tau_at) = if problem.direction == :right_to_left { (1, 0) } else { (0, 1) }
      layers.size == 2
        and layers[sigma_at].is_named("σ", pair.left)
        and layers[tau_at].is_named("τ", pair.right)
    }
    else => layers.size == 1 and layers[0].is_named("σ", problem.subject())
  }
}

pub fn undone(layers: [Layer]) -> List<Layer> {
  claim result.size == layers.size and combined(result) == combined(layers).inverse()

  back = layers.reversed().map(layer => layer.undone())
  proof retraces(layers, back)
  back
}

fn repeated(layer: Layer, times: Size) -> List<Layer> {
  claim result.size == times and every each in result { each == layer }
  claim every point in 1..=last_point {
    destination(result, point) == after_repeats(layer.sigma, point, times)
  }

  layers = List.filled(times, layer)
  proof same_layer_repeats(layers, layer.sigma)
  layers
}

// The layers that make the problem's target. A power leaves out the repeats that cancel.
pub fn layers_of_solution(problem: Problem) -> List<Layer> {
  claim combined(result) == problem.target()
  claim if problem.question is :product(_) | :order_of_product(_) { are_given_by(result, problem) }
  claim if problem.question is :homework(own) and own.asked != :swaps { result == own.layers }
  claim never panics
  claim terminates

  given = layers_of_subject(problem)
  match problem.question {
    :inverse(_) | :inverse_of_product(_) => undone(given)
    :power(sigma, exponent) => layers_of_power(sigma, exponent)
    _ if problem.form() == :into_swaps => {
      layers_of_cycles(cycles.swaps_of(problem.target(), problem.direction), problem.direction)
    }
    :homework(own) => own.layers
    else => given
  }
}

fn layers_of_power(sigma: Permutation, exponent: Exponent) -> List<Layer> {
  claim combined(result) == sigma.power(exponent)

  given = layer_named("σ", sigma)
  proof permutation.power_less_laps(sigma, exponent)
  repeated(if exponent < 0 { given.undone() } else { given }, exponent.abs() % sigma.order())
}

// If her answer were right, `start` would end at `expected`.
pub data Journey { layers: List<Layer>, start: Point, expected: Point }

pub fn Journey.stops(self) -> List<Point> {
  claim result.size == @layers.size + 1 and result[0] == @start and result[@layers.size] == @end()
  claim every at in 0..@layers.size { result[at + 1] == @layers[at].sigma.image(result[at]) }

  stops(@layers, @start)
}

pub fn Journey.end(self) -> Point {
  claim result == destination(@layers, @start)

  combined(@layers).image(@start)
}

pub fn for_mistake(problem: Problem, mistake: Mistake) -> Journey {
  require mistake.is_made_on(problem)

  // The element that she's given to trace is always one that shows the mistake.
  claim if mistake.answer is :permutation(_) { result.end() != result.expected }
  claim match mistake.answer {
    :permutation(hers) => result.tries_permutation(problem, hers, mistake.written)
    :count(count) => result.tries_count(problem.target(), count)
  }

  // There always is such an element.
  claim never panics
  claim terminates

  hers = match mistake.answer {
    :permutation(sigma) => sigma
    :count(count) => return for_count(problem, count)
  }

  match problem.form() {
    :inverse | :inverse_of_product => {
      there_and_back = layers_of_subject(problem) + [layer_named("yours", hers)]
      prove every point in 1..=last_point {
        combined(there_and_back).image(problem.target().image(point)) == hers.image(point)
      }

      parting(there_and_back, permutation.identity())
    }
    :into_swaps => parting(layers_of_cycles(mistake.written, problem.direction), problem.target())
    else => parting(layers_of_solution(problem), hers)
  }
}

// The journey sets her own answer against the problem's own permutations.
spec fn Journey.tries_permutation(
  self,
  problem: Problem,
  hers: Permutation,
  written: [Cycle],
) -> Bool {
  (right_image, her_image) = (problem.target().image(@start), hers.image(@start))
  match problem.question {
    :inverse(_) | :inverse_of_product(_) => @layers.size >= 2
      and are_given_by(@layers[..@layers.size - 1], problem)
      and @layers[@layers.size - 1].sigma == hers
      and @end() == hers.image(problem.subject().image(@start))
      and @expected == @start
    _ if problem.is_about_swaps() => (written.is_empty()
        or are_layers_of(@layers, written, problem.direction))
      and @end() == her_image
      and @expected == right_image
    else =>
      @layers == layers_of_solution(problem) and @end() == right_image and @expected == her_image
  }
}

// The point ends where her count of repeats leaves it. That's away from home, unless her count
// brings every point home, and then it's seen to come home sooner.
spec fn Journey.tries_count(self, sigma: Permutation, count: Int) -> Bool {
  @layers.size >= 1
    and (every layer in @layers { layer.sigma == sigma })
    and @expected == @start
    and (sigma.moves(@start) or sigma == permutation.identity())
    and @end() == after_repeats(sigma, @start, count)
    and if restores_start(sigma, count) { @layers.size < count } else { @end() != @start }
}

fn parting(take layers: List<Layer>, expected: Permutation) -> Journey {
  require combined(layers) != expected

  start = combined(layers).first_difference(expected) else never
  Journey { layers, start, expected: expected.image(start) }
}

// Every sum of cycle lengths is this short, so that mistake is always walked in full.
const longest_walk = last_point

// Follows a point that her count of repeats leaves away from home. If there's none, her count is a
// multiple of the order, and this goes once round the longest cycle. The identity has only cycles
// of one, so it takes the lowest number that the problem has, if there's any.
fn for_count(problem: Problem, count: Int) -> Journey {
  proved require 1 <= count <= 999 and count != problem.target().order()
  claim result.tries_count(problem.target(), count)
  claim never panics
  claim terminates

  sigma = problem.target()
  layer = layer_named(coaching.name_of_repeat(problem), sigma)
  if sigma.power(count).first_difference(permutation.identity()) is some(stray) {
    orbit = cycles.orbit(sigma, stray)
    lap = orbit.points.size
    repeats = if count <= longest_walk { count } else { count % lap }
    proof {
      cycles.home_at_multiples(orbit, sigma, 0, lap)
      permutation.whole_laps_cancel(sigma, stray, lap, count)
    }

    return Journey { layers: repeated(layer, repeats), start: stray, expected: stray }
  }

  all = cycles.cycles_of(sigma)
  lowest = permutation.points_up_to(last_point).first_where(point => problem.involves(point)) else 1
  longest = all.max_by(cycle => cycle.points.size) else cycles.orbit(sigma, lowest)
  start = longest.points[0]
  proof cycles.home_at_multiples(longest, sigma, 0, longest.points.size)
  Journey { layers: repeated(layer, longest.points.size), start, expected: start }
}
