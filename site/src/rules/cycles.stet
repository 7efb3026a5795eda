// Cycles, and how a list of them stands for a permutation.
import ./direction { Direction }
import ./permutation { Permutation, Point, after_repeats, last_point, restores_start }

part cycle_lemmas

// Each point goes to the one after it, and the last goes back to the first.
pub type Cycle { pub readonly points: List<Point> }
  claim every later in 0..@points.size {
    every earlier in 0..later { @points[earlier] != @points[later] }
  }

pub data Repeated { point: Point }

pub fn Cycle.new(take points: List<Point>) -> Cycle {
  claim if succeeds { result.points == points }
  claim fails == any later in 0..points.size { points[..later].has(points[later]) }

  for at, point in points {
    if points[..at].has(point) { fail Repeated { point } }
  }

  Cycle { points }
}

pub fn Cycle.after(self, at: Size) -> Point {
  require at < @points.size
  claim result == @points[(at + 1) % @points.size]

  if at + 1 == @points.size { @points[0] } else { @points[at + 1] }
}

fn Cycle.before(self, at: Size) -> Point {
  require at < @points.size

  if at == 0 { @points[@points.size - 1] } else { @points[at - 1] }
}

fn Cycle.image(self, point: Point) -> Point {
  if @points.find(point) is some(at) { @after(at) } else { point }
}

fn Cycle.source(self, point: Point) -> Point {
  if @points.find(point) is some(at) { @before(at) } else { point }
}

pub fn Cycle.permutation(self) -> Permutation {
  claim follows(self, result)
  claim every point in 1..=last_point { @points.has(point) or result.image(point) == point }

  points = permutation.points_up_to(last_point)
  permutation.from_tables(points.map(point => @image(point)), points.map(point => @source(point)))
}

// The permutation sends each of the cycle's points to the next one.
pub spec fn follows(cycle: Cycle, permutation: Permutation) -> Bool {
  every at in 0..cycle.points.size { permutation.image(cycle.points[at]) == cycle.after(at) }
}

pub fn mentions(cycles: [Cycle], point: Point) -> Bool {
  cycles.any(cycle => cycle.points.has(point))
}

pub spec fn are_disjoint(cycles: [Cycle]) -> Bool {
  every later in 0..cycles.size {
    every point in cycles[later].points { not mentions(cycles[..later], point) }
  }
}

pub spec fn are_within(written: [Cycle], last: Point) -> Bool {
  every cycle in written {
    every point in cycle.points { point <= last }
  }
}

// What it means for `cycles` to be a cycle notation for a permutation. It says nothing about which
// cycle comes first, where each one starts, or whether fixed points are written.
pub spec fn is_notation_for(cycles: [Cycle], permutation: Permutation) -> Bool {
  are_disjoint(cycles)
    and (every cycle in cycles { follows(cycle, permutation) })
    and every point in 1..=last_point { mentions(cycles, point) or not permutation.moves(point) }
}

pub spec fn is_in_two(cycles: [Cycle], point: Point) -> Bool {
  any later in 0..cycles.size {
    cycles[later].points.has(point) and mentions(cycles[..later], point)
  }
}

pub fn shared_point(cycles: [Cycle]) -> Point? {
  claim (result is none) == are_disjoint(cycles)
  claim if result is some(point) { is_in_two(cycles, point) }

  for at, cycle in cycles {
    if cycle.points.first_where(point => mentions(cycles[..at], point)) is some(point) {
      return point
    }
  }

  none
}

// Where a point ends up if it's taken through the cycles one by one, in that direction.
pub spec fn taken_through(cycles: [Cycle], direction: Direction, point: Point) -> Point {
  rightmost = cycles.last() else return point
  others = cycles[..cycles.size - 1]
  match direction {
    :right_to_left => taken_through(others, direction, rightmost.image(point))
    :left_to_right => rightmost.image(taken_through(others, direction, point))
  }
}

// Multiplies cycles that are written side by side. They may overlap.
pub fn product(cycles: [Cycle], direction: Direction) -> Permutation {
  claim every point in 1..=last_point {
    result.image(point) == taken_through(cycles, direction, point)
  }

  claim if are_disjoint(cycles) { is_notation_for(cycles, result) }

  var total = permutation.identity()
  for at, cycle in cycles {
    invariant every point in 1..=last_point {
      total.image(point) == taken_through(cycles[..at], direction, point)
    }

    // Disjoint cycles don't disturb each other, so the ones so far spell out the total.
    invariant if are_disjoint(cycles) { is_notation_for(cycles[..at], total) }

    proof if are_disjoint(cycles) { next_cycle_joins(cycles, at, total, direction) }
    total = direction.multiply(total, cycle.permutation())
  }

  total
}

// The cycle that `start` is in, beginning there.
pub fn orbit(sigma: Permutation, start: Point) -> Cycle {
  claim result.points.first() == start and follows(result, sigma)
  claim result.points.size <= last_point
  claim never panics
  claim terminates

  var points: List<Point> = [start], next = sigma.image(start)
  while next != start {
    invariant points.first() == start and next == sigma.image(points[points.size - 1])
    invariant every at in 1..points.size { points[at] == sigma.image(points[at - 1]) }
    decreases last_point - points.size

    points.push(next)
    proof pigeonhole_in_range(points, point => point, 1, last_point + 1)
    next = sigma.image(next)
  }

  Cycle { points }
}

// The usual notation: each cycle starts at its lowest point, and fixed points are left out.
pub fn cycles_of(sigma: Permutation) -> List<Cycle> {
  claim is_notation_for(result, sigma)
  claim every cycle in result {
    every point in cycle.points { sigma.moves(point) }
  }

  claim result.size <= last_point and every cycle in result { 2 <= cycle.points.size <= last_point }
  claim never panics
  claim terminates

  var found = List<Cycle>()
  for point in 1..=last_point {
    invariant are_disjoint(found) and every cycle in found { follows(cycle, sigma) }
    invariant every lower in 1..point { mentions(found, lower) or not sigma.moves(lower) }

    if not sigma.moves(point) or mentions(found, point) { continue }
    cycle = orbit(sigma, point)
    prove every at in 0..cycle.points.size { not mentions(found, cycle.points[at]) } by {
      orbit_stays_apart(found, cycle, sigma, at)
    }

    found.push(cycle)
  }

  found
}

pub fn lengths_of(sigma: Permutation) -> List<Int> {
  cycles_of(sigma).map(cycle => cycle.points.size)
}

// One way to write a permutation as a product of swaps.
pub fn swaps_of(sigma: Permutation, direction: Direction) -> List<Cycle> {
  claim every swap in result { swap.points.size == 2 }
  claim product(result, direction) == sigma
  claim every swap in result {
    every point in swap.points { sigma.moves(point) }
  }

  all = cycles_of(sigma)
  var swaps = List<Cycle>()
  for at, cycle in all {
    invariant every point in 1..=last_point {
      taken_through(swaps, direction, point) == taken_through(all[..at], direction, point)
    }

    more = cycle.swaps(direction)
    proof side_by_side(swaps, more, direction)
    swaps.extend(more)
  }

  proof notation_has_one_meaning(all, product(all, direction), sigma)
  swaps
}

// The first point is swapped with each of the others in turn.
fn Cycle.swaps(self, direction: Direction) -> List<Cycle> {
  require @points.size > 0
  claim every swap in result {
    swap.points.size == 2 and every point in swap.points { @points.has(point) }
  }

  claim every point in 1..=last_point { taken_through(result, direction, point) == @image(point) }

  in_turn = @points[1..].map(other => Cycle { points: [@points[0], other] })
  proof swaps_in_turn(self, in_turn, in_turn.size)
  proof reversed_is_mirrored(in_turn, direction)
  direction.acting_order(in_turn)
}
