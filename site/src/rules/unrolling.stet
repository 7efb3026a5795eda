// What a formula comes to, and the layers that it unrolls to.
import ./cycles
import ./direction { Direction }
import ./formula { Base, Factor }
import ./layering { Layer, combined }
import ./permutation { Permutation, Point, after_repeats, last_point }

part formula_meanings

pub const most_layers = 60

// The layers are none if there'd be too many. The result is still needed then, since a power of it
// may be all whole laps, and unroll to nothing.
pub type Unrolled { pub readonly sigma: Permutation, pub readonly layers: List<Layer>? }
  claim if @layers is some(layers) { layers.size <= most_layers and combined(layers) == @sigma }

pub fn unroll(row: [Factor], direction: Direction) -> Unrolled {
  claim result.sigma == product_of(row, direction) and result.has_layers(layers_in(row, direction))
  claim every point in 1..=last_point { is_written_in(row, point) or result.leaves_idle(point) }

  var total = Unrolled { sigma: permutation.identity(), layers: [] }
  for at, factor in row {
    // The total is that of the factors so far, as they're written, whichever of them acts first.
    invariant total.sigma == product_of(row[..at], direction)
    invariant total.has_layers(layers_in(row[..at], direction))
    invariant every point in 1..=last_point {
      is_written_in(row[..at], point) or total.leaves_idle(point)
    }

    next = unroll_factor(factor, direction)
    [first, second] = direction.acting_order([total, next]) else never
    total = first.then(second)
  }

  total
}

pub fn unroll_factor(factor: Factor, direction: Direction) -> Unrolled {
  claim result.sigma == value_of(factor, direction)
  claim result.has_layers(layers_in_factor(factor, direction))
  claim every point in 1..=last_point {
    is_written_in_base(factor.base, point) or result.leaves_idle(point)
  }

  base = unroll_base(factor.base, direction)
  exponent = factor.exponent else return base
  step = if exponent < 0 { base.undone() } else { base }
  var total = Unrolled { sigma: permutation.identity(), layers: [] }
  for done in 0..exponent.abs() % base.sigma.order() {
    invariant every point in 1..=last_point {
      total.sigma.image(point) == after_repeats(step.sigma, point, done)
    }

    invariant total.has_layers(done * layers_in_base(factor.base, direction))
    invariant every point in 1..=last_point {
      is_written_in_base(factor.base, point) or total.leaves_idle(point)
    }

    total = total.then(step)
  }

  proof permutation.power_less_laps(base.sigma, exponent)
  total
}

fn unroll_base(base: Base, direction: Direction) -> Unrolled {
  claim result.sigma == value_of_base(base, direction)
  claim result.has_layers(layers_in_base(base, direction))
  claim every point in 1..=last_point {
    is_written_in_base(base, point) or result.leaves_idle(point)
  }

  layer = match base {
    :cycle(cycle) => layering.layer_of_cycle(cycle)
    :named(given) =>
      layering.layer_named(given.name.symbol, cycles.product(given.written, direction))
    :group(_, inside) => return unroll(inside, direction)
  }

  Unrolled { sigma: layer.sigma, layers: [layer] }
}

fn Unrolled.then(take self, next: Unrolled) -> Unrolled {
  sigma = @sigma.then(next.sigma)
  if @layers is some(first)
      and next.layers is some(second)
      and first.size + second.size <= most_layers {
    proof layering.act_in_turn(first, second)
    return Unrolled { sigma, layers: first + second }
  }

  Unrolled { sigma, layers: none }
}

fn Unrolled.undone(self) -> Unrolled {
  Unrolled { sigma: @sigma.inverse(), layers: @layers.map(layers => layering.undone(layers)) }
}
