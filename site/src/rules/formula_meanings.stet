// What a textbook means by a formula. The claims hold the unrolling to this, so keep the two apart.
// None of it is built into the page.
part of unrolling

pub spec fn product_of(row: [Factor], direction: Direction) -> Permutation {
  rightmost = row.last() else return permutation.identity()
  direction.multiply(product_of(row[..row.size - 1], direction), value_of(rightmost, direction))
}

// An exponent raises its own factor, and no other.
pub spec fn value_of(factor: Factor, direction: Direction) -> Permutation {
  base = value_of_base(factor.base, direction)
  if factor.exponent is some(exponent) { base.power(exponent) } else { base }
}

spec fn value_of_base(base: Base, direction: Direction) -> Permutation {
  match base {
    :cycle(cycle) => cycle.permutation()
    :named(given) => cycles.product(given.written, direction)
    :group(_, inside) => product_of(inside, direction)
  }
}

// Each cycle or name is a layer, and a power repeats its factor's layers, less its whole laps.
pub spec fn layers_in(row: [Factor], direction: Direction) -> Int {
  claim result >= 0

  rightmost = row.last() else return 0
  lap = value_of_base(rightmost.base, direction).order()
  repeats = if rightmost.exponent is some(exponent) { exponent.abs() % lap } else { 1 }
  layers_in(row[..row.size - 1], direction) + repeats * layers_in_base(rightmost.base, direction)
}

spec fn layers_in_base(base: Base, direction: Direction) -> Int {
  claim result >= 0

  if base is :group(_, inside) { layers_in(inside, direction) } else { 1 }
}

pub spec fn Unrolled.has_layers(self, count: Int) -> Bool {
  if @layers is some(layers) { layers.size == count } else { count > 60 }
}
