// Facts about layers that the claims rest on. None of this is built into the page.
part of layering

proof fn first_layer_acts_first(layers: [Layer]) {
  require layers.size > 0
  claim every point in 1..=last_point {
    destination(layers, point) == destination(layers[1..], layers[0].sigma.image(point))
  }

  if layers.size > 1 { first_layer_acts_first(layers[..layers.size - 1]) }
}

proof fn layers_multiply(layers: [Layer], written: [Cycle], direction: Direction) {
  require are_layers_of(layers, written, direction)
  decreases written.size
  claim every point in 1..=last_point {
    destination(layers, point) == cycles.taken_through(written, direction, point)
  }

  if written.is_empty() { return }
  others = written[..written.size - 1]
  if direction == :left_to_right {
    layers_multiply(layers[..layers.size - 1], others, direction)
  } else {
    first_layer_acts_first(layers)
    layers_multiply(layers[1..], others, direction)
  }
}

// Undoing each layer, from the last to the first, takes every point back to where it started.
proof fn retraces(layers: [Layer], back: [Layer]) {
  require back.size == layers.size
  require every at in 0..back.size {
    back[at].sigma == layers[layers.size - 1 - at].sigma.inverse()
  }

  claim every point in 1..=last_point { destination(layers, destination(back, point)) == point }

  if layers.is_empty() { return }
  first_layer_acts_first(back)
  retraces(layers[..layers.size - 1], back[1..])
}

proof fn same_layer_repeats(layers: [Layer], sigma: Permutation) {
  require every layer in layers { layer.sigma == sigma }
  claim every point in 1..=last_point {
    destination(layers, point) == after_repeats(sigma, point, layers.size)
  }

  if layers.size > 0 { same_layer_repeats(layers[..layers.size - 1], sigma) }
}

// Two lists of layers that are joined act one after the other.
pub proof fn act_in_turn(first: [Layer], second: [Layer]) {
  claim every point in 1..=last_point {
    destination(first + second, point) == destination(second, destination(first, point))
  }

  if second.size > 0 { act_in_turn(first, second[..second.size - 1]) }
}

pub proof fn idle_points_stay(layers: [Layer]) {
  claim every point in 1..=last_point {
    if is_idle(layers, point) { destination(layers, point) == point }
  }

  if layers.size > 0 { idle_points_stay(layers[..layers.size - 1]) }
}
