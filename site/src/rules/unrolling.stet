// What a formula comes to, and the layers that it unrolls to.
import ./cycles
import ./direction { Direction }
import ./formula { Base, Factor }
import ./journey { Layer, combined }
import ./notation
import ./permutation { Permutation }
import ./problem { Exponent }

part formula_meanings

pub const most_layers = 60

// The layers are none if there'd be too many. The result is still needed then, since a power of it
// may be all whole laps, and unroll to nothing.
pub type Unrolled { pub readonly sigma: Permutation, pub readonly layers: List<Layer>? }
  claim if @layers is some(layers) { layers.size <= most_layers and combined(layers) == @sigma }

pub fn unroll(row: [Factor], direction: Direction) -> Unrolled {
  claim result.sigma == product_of(row, direction) and result.has_layers(layers_in(row, direction))

  var total = Unrolled { sigma: permutation.identity(), layers: [] }
  for at, factor in row {
    invariant total.sigma == product_of(row[..at], direction)
    invariant total.has_layers(layers_in(row[..at], direction))

    base = unroll_base(factor.base, direction)
    next = if factor.exponent is some(exponent) { base.raised(exponent) } else { base }
    [first, second] = direction.acting_order([total, next]) else never
    total = first.then(second)
  }

  total
}

fn unroll_base(base: Base, direction: Direction) -> Unrolled {
  claim result.sigma == value_of_base(base, direction)
  claim result.has_layers(layers_in_base(base, direction))

  layer = match base {
    :cycle(cycle) => Layer { name: notation.write_cycle(cycle), sigma: cycle.permutation() }
    :named(given) => Layer {
      name: given.name.symbol,
      sigma: cycles.product(given.written, direction),
    }
    :group(_, inside) => return unroll(inside, direction)
  }

  Unrolled { sigma: layer.sigma, layers: [layer] }
}

fn Unrolled.then(take self, next: Unrolled) -> Unrolled {
  sigma = @sigma.then(next.sigma)
  if @layers is some(first)
      and next.layers is some(second)
      and first.size + second.size <= most_layers {
    proof journey.act_in_turn(first, second)
    return Unrolled { sigma, layers: first + second }
  }

  Unrolled { sigma, layers: none }
}

fn Unrolled.raised(self, exponent: Exponent) -> Unrolled {
  claim result.sigma == @sigma.power(exponent)

  step = if exponent < 0 {
    Unrolled { sigma: @sigma.inverse(), layers: @layers.map(layers => journey.undone(layers)) }
  } else {
    self
  }

  var total = Unrolled { sigma: permutation.identity(), layers: [] }
  for _ in 0..exponent.abs() % @sigma.order() { total = total.then(step) }

  proof permutation.power_less_laps(@sigma, exponent)
  total
}
