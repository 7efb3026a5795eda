// What a textbook means by a formula. The claims hold the unrolling to this, so keep the two apart.
// None of it is built into the page.
part of unrolling

pub spec fn product_of(row: [Factor], direction: Direction) -> Permutation {
  rightmost = row.last() else return permutation.identity()
  direction.multiply(product_of(row[..row.size - 1], direction), value_of(rightmost, direction))
}

// An exponent raises its own factor, and no other.
pub spec fn value_of(factor: Factor, direction: Direction) -> Permutation {
  base = value_of_base(factor.base, direction)
  if factor.exponent is some(exponent) { base.power(exponent) } else { base }
}

spec fn value_of_base(base: Base, direction: Direction) -> Permutation {
  match base {
    :cycle(cycle) => cycle.permutation()
    :named(given) => cycles.product(given.written, direction)
    :group(_, inside) => product_of(inside, direction)
  }
}

pub spec fn layers_in(row: [Factor], direction: Direction) -> Int {
  claim result >= 0

  rightmost = row.last() else return 0
  layers_in(row[..row.size - 1], direction) + layers_in_factor(rightmost, direction)
}

// A power repeats its base's layers, less its whole laps.
pub spec fn layers_in_factor(factor: Factor, direction: Direction) -> Int {
  claim result >= 0

  once = layers_in_base(factor.base, direction)
  exponent = factor.exponent else return once
  exponent.abs() % value_of_base(factor.base, direction).order() * once
}

// Each cycle or name is a layer.
spec fn layers_in_base(base: Base, direction: Direction) -> Int {
  claim result >= 0

  if base is :group(_, inside) { layers_in(inside, direction) } else { 1 }
}

pub spec fn Unrolled.has_layers(self, count: Int) -> Bool {
  if @layers is some(layers) { layers.size == count } else { count > 60 }
}

// The number is written in the row, or in a definition that it uses, whatever the exponents are.
pub spec fn is_written_in(row: [Factor], point: Point) -> Bool {
  rightmost = row.last() else return false
  is_written_in(row[..row.size - 1], point) or is_written_in_base(rightmost.base, point)
}

pub spec fn is_written_in_base(base: Base, point: Point) -> Bool {
  match base {
    :cycle(cycle) => cycle.points.has(point)
    :named(given) => cycles.mentions(given.written, point)
    :group(_, inside) => is_written_in(inside, point)
  }
}

pub spec fn Unrolled.leaves_idle(self, point: Point) -> Bool {
  if @layers is some(layers) { layering.is_idle(layers, point) }
}
