// The layers of a string diagram, and where they take a point.
import ./cycles { Cycle }
import ./direction { Direction }
import ./notation
import ./permutation { Permutation, Point, after_repeats, last_point }

part layer_lemmas

// How a layer's factor is written. A cycle keeps its spelling, and `identity` is a product of no
// cycles.
pub type Label = cycle(Cycle) | named(Text) | identity

// One factor of a product, or its inverse. `sigma` is what the layer does. Lists of layers are
// always in the order in which they act.
pub type Layer {
  pub readonly label: Label,
  pub readonly is_inverse: Bool = false,
  pub readonly sigma: Permutation,
}
  claim if @label is :cycle(written) {
    cycles.is_notation_for([written], if @is_inverse { @sigma.inverse() } else { @sigma })
  }
  claim if @label is :identity { cycles.is_notation_for([], @sigma) }

pub fn layer_named(name: Str, sigma: Permutation) -> Layer {
  claim result.is_named(name, sigma)

  Layer { label: :named(name), sigma }
}

pub fn layer_of_cycle(cycle: Cycle) -> Layer {
  Layer { label: :cycle(cycle), sigma: cycle.permutation() }
}

pub fn Layer.undone(self) -> Layer {
  Layer { label: @label, is_inverse: not @is_inverse, sigma: @sigma.inverse() }
}

// What heads the layer in a diagram.
pub fn Layer.name(self) -> Text {
  factor: Text = match @label {
    :cycle(cycle) => notation.write_cycle(cycle)
    :named(name) => name
    :identity => "e"
  }

  if @is_inverse { "{factor}⁻¹" } else { factor }
}

pub spec fn Layer.is_named(self, name: Str, sigma: Permutation) -> Bool {
  @label is :named(_) and not @is_inverse and @name() == name and @sigma == sigma
}

// Where a point is once it has been through all the layers.
pub spec fn destination(layers: [Layer], start: Point) -> Point {
  last = layers.last() else return start
  last.sigma.image(destination(layers[..layers.size - 1], start))
}

// No layer moves the point, so its string is a straight line.
pub spec fn is_idle(layers: [Layer], point: Point) -> Bool {
  every layer in layers { layer.sigma.image(point) == point }
}

// Where a point is before the first layer, and after each one.
pub fn stops(layers: [Layer], start: Point) -> List<Point> {
  claim result.size == layers.size + 1
  claim every at in 0..=layers.size { result[at] == destination(layers[..at], start) }

  var found: List<Point> = [start]
  for at, layer in layers { found.push(layer.sigma.image(found[at])) }

  found
}

pub fn combined(layers: [Layer]) -> Permutation {
  claim every point in 1..=last_point { result.image(point) == destination(layers, point) }

  var total = permutation.identity()
  for layer in layers { total = total.then(layer.sigma) }

  total
}

pub fn layers_of_cycles(written: [Cycle], direction: Direction) -> List<Layer> {
  claim combined(result) == cycles.product(written, direction)
  claim if not written.is_empty() { are_layers_of(result, written, direction) }
  claim every point in 1..=last_point { cycles.mentions(written, point) or is_idle(result, point) }
  claim never panics
  claim terminates

  if written.is_empty() {
    return [Layer { label: :identity, sigma: permutation.identity() }]
  }

  layers = direction.acting_order(written.map(layer_of_cycle))
  proof layers_multiply(layers, written, direction)
  layers
}

// Each cycle has a layer with its own name, and the one on the course's side comes first.
pub spec fn are_layers_of(layers: [Layer], written: [Cycle], direction: Direction) -> Bool {
  layers.size == written.size and every turn in 0..layers.size {
    cycle = written[if direction == :left_to_right { turn } else { written.size - 1 - turn }]
    layers[turn].name() == notation.write_cycle(cycle) and layers[turn].sigma == cycle.permutation()
  }
}

pub fn undone(layers: [Layer]) -> List<Layer> {
  claim result.size == layers.size and combined(result) == combined(layers).inverse()

  back = layers.reversed().map(layer => layer.undone())
  proof retraces(layers, back)
  back
}

pub fn repeated(layer: Layer, times: Size) -> List<Layer> {
  claim result.size == times and every each in result { each == layer }
  claim every point in 1..=last_point {
    destination(result, point) == after_repeats(layer.sigma, point, times)
  }

  layers = List.filled(times, layer)
  proof same_layer_repeats(layers, layer.sigma)
  layers
}
