// Facts about cycles that the claims rest on. None of this is built into the page.
part of cycles

// No cycle notation stands for two permutations.
pub proof fn notation_has_one_meaning(written: [Cycle], meant: Permutation, other: Permutation) {
  require is_notation_for(written, meant)
  claim is_notation_for(written, other) == (meant == other)
}

// Two products that are written side by side are multiplied as any two factors are.
proof fn side_by_side(left: [Cycle], right: [Cycle], direction: Direction) {
  claim every point in 1..=last_point {
    taken_through(left + right, direction, point) == match direction {
      :right_to_left => taken_through(left, direction, taken_through(right, direction, point))
      :left_to_right => taken_through(right, direction, taken_through(left, direction, point))
    }
  }

  if right.size > 0 { side_by_side(left, right[..right.size - 1], direction) }
}

// Writing the factors in the opposite order is the same as multiplying in the opposite direction.
pub proof fn reversed_is_mirrored(written: [Cycle], direction: Direction) {
  claim every point in 1..=last_point {
    taken_through(written.reversed(), direction, point)
      == taken_through(written, direction.opposite(), point)
  }

  if written.size > 0 {
    others = written[..written.size - 1]
    reversed_is_mirrored(others, direction)
    side_by_side([written[written.size - 1]], others.reversed(), direction)
  }
}

// The first few swaps make a cycle of the points that they've reached.
proof fn swaps_in_turn(cycle: Cycle, swaps: [Cycle], done: Size) {
  require swaps.size == cycle.points.size - 1 and done <= swaps.size
  require every at in 0..swaps.size { swaps[at].points == [cycle.points[0], cycle.points[at + 1]] }
  claim every at in 0..cycle.points.size {
    taken_through(swaps[..done], :left_to_right, cycle.points[at])
      == cycle.points[if at < done { at + 1 } else if at == done { 0 } else { at }]
  }

  claim every point in 1..=last_point {
    cycle.points.has(point) or taken_through(swaps[..done], :left_to_right, point) == point
  }

  if done > 0 { swaps_in_turn(cycle, swaps, done - 1) }
}

// Swaps that are read in the other direction make the inverse.
pub proof fn swaps_read_backward(swaps: [Cycle], direction: Direction) {
  require every swap in swaps { swap.points.size <= 2 }
  claim product(swaps, direction) == product(swaps, direction.opposite()).inverse()

  swaps_undo_themselves(swaps, direction)
}

proof fn swaps_undo_themselves(swaps: [Cycle], direction: Direction) {
  require every swap in swaps { swap.points.size <= 2 }
  claim every point in 1..=last_point {
    taken_through(swaps, direction, taken_through(swaps, direction.opposite(), point)) == point
  }

  if swaps.size > 0 { swaps_undo_themselves(swaps[..swaps.size - 1], direction) }
}

// A cycle that a permutation follows holds both a point and its image, or neither.
pub proof fn is_closed(cycle: Cycle, sigma: Permutation, point: Point) {
  require follows(cycle, sigma)
  claim cycle.points.has(point) == cycle.points.has(sigma.image(point))

  if cycle.points.find(point) is some(at) { prove sigma.image(point) == cycle.after(at) }
  if cycle.points.find(sigma.image(point)) is some(at) {
    prove sigma.image(cycle.before(at)) == sigma.image(point)
  }
}

proof fn orbit_stays_apart(found: [Cycle], cycle: Cycle, sigma: Permutation, at: Size) {
  require at < cycle.points.size and not mentions(found, cycle.points[0])
  require follows(cycle, sigma) and every other in found { follows(other, sigma) }
  claim not mentions(found, cycle.points[at])

  if at > 0 {
    orbit_stays_apart(found, cycle, sigma, at - 1)
    prove every other in found { not other.points.has(cycle.points[at]) } by {
      is_closed(other, sigma, cycle.points[at - 1])
    }
  }
}

// A cycle that shares no point with the earlier ones is simply added to them, in either direction.
proof fn next_cycle_joins(cycles: [Cycle], at: Size, total: Permutation, direction: Direction) {
  require at < cycles.size and are_disjoint(cycles) and is_notation_for(cycles[..at], total)
  claim is_notation_for(cycles[..at + 1], direction.multiply(total, cycles[at].permutation()))

  next = direction.multiply(total, cycles[at].permutation())
  prove every other in cycles[..at] { follows(other, next) } by {
    prove every point in other.points { not cycles[at].points.has(point) }
  }
}

// Each repeat takes a point one place further round its cycle.
proof fn goes_round(cycle: Cycle, sigma: Permutation, at: Size, times: Size) {
  require follows(cycle, sigma) and at < cycle.points.size
  claim after_repeats(sigma, cycle.points[at], times)
    == cycle.points[(at + times) % cycle.points.size]

  if times > 0 { goes_round(cycle, sigma, at, times - 1) }
}

pub proof fn home_at_multiples(cycle: Cycle, sigma: Permutation, at: Size, times: Size) {
  require follows(cycle, sigma) and at < cycle.points.size
  claim (after_repeats(sigma, cycle.points[at], times) == cycle.points[at])
    == (times % cycle.points.size == 0)

  goes_round(cycle, sigma, at, times)
}

// The start is restored at the common multiples of the cycles' lengths, and at no other count.
pub proof fn restored_at_common_multiples(sigma: Permutation, times: Size) {
  claim restores_start(sigma, times) == every length in lengths_of(sigma) { times % length == 0 }

  all = cycles_of(sigma)
  prove every cycle in all {
    every at in 0..cycle.points.size {
      (after_repeats(sigma, cycle.points[at], times) == cycle.points[at])
        == (times % cycle.points.size == 0)
    }
  } by {
    // Each cycle keeps its own time, whatever the others do.
    home_at_multiples(cycle, sigma, at, times)
  }

  prove every point in 1..=last_point {
    sigma.moves(point) or after_repeats(sigma, point, times) == point
  } by {
    stays_put(sigma, point, times)
  }

  if restores_start(sigma, times) {
    prove every cycle in all { times % cycle.points.size == 0 } by {
      home_at_multiples(cycle, sigma, 0, times)
    }
  }
}

pub proof fn stays_put(sigma: Permutation, point: Point, times: Size) {
  claim sigma.moves(point) or after_repeats(sigma, point, times) == point

  if times > 0 { stays_put(sigma, point, times - 1) }
}

// Every length but 7 divides 360, every length but 5 divides 504, and there's no room for both.
pub proof fn restored_soon(sigma: Permutation) {
  claim restores_start(sigma, 360) or restores_start(sigma, 504)

  restored_at_common_multiples(sigma, 360)
  restored_at_common_multiples(sigma, 504)
  all = cycles_of(sigma)
  prove every later in 0..all.size {
    every earlier in 0..later {
      all[earlier].points.size + all[later].points.size <= last_point
    }
  } by {
    pigeonhole_in_range(all[earlier].points + all[later].points, point => point, 1, last_point + 1)
  }
}

// The rule that the page teaches gives the order that it marks by.
pub proof fn order_is_least_common_multiple(sigma: Permutation, fewer: Size) {
  claim every length in lengths_of(sigma) { sigma.order() % length == 0 }
  claim if 1 <= fewer < sigma.order() {
    any length in lengths_of(sigma) { fewer % length != 0 }
  }

  // The order restores the start, so it's a common multiple. No smaller count does, so none is.
  restored_at_common_multiples(sigma, sigma.order())
  restored_at_common_multiples(sigma, fewer)
}

pub proof fn product_is_within(written: [Cycle], direction: Direction, last: Point) {
  require are_within(written, last)
  claim every point in last + 1..=last_point { taken_through(written, direction, point) == point }

  if written.size > 0 {
    product_is_within(written[..written.size - 1], direction, last)
  }
}
