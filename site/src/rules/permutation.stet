// Permutations of the numbers 1 to 9. One that shuffles fewer numbers leaves the others fixed.
import ./cycles

// With nine at most, every number is one digit, so a textbook's (132) has only one reading.
pub const last_point = 9

pub type Point = Int where 1 <= it <= last_point

// `images` says where each point goes, and `sources` says where it came from. Each undoes the
// other, so no two points can land in the same place.
pub type Permutation { images: List<Point>, sources: List<Point> }
  where images.size == last_point and sources.size == last_point
  claim every point in 1..=last_point { @sources[@images[point - 1] - 1] == point }
  claim every point in 1..=last_point { @images[@sources[point - 1] - 1] == point }

pub fn points_up_to(last: Point) -> List<Point> {
  claim result.size == last and every i in 0..last { result[i] == i + 1 }

  List.filled_by(last, i => Point(i + 1))
}

pub fn identity() -> Permutation {
  claim every point in 1..=last_point { result.image(point) == point }

  Permutation { images: points_up_to(last_point), sources: points_up_to(last_point) }
}

pub fn from_tables(take images: List<Point>, take sources: List<Point>) -> Permutation {
  proved require images.size == last_point and sources.size == last_point
  proved require every point in 1..=last_point { sources[images[point - 1] - 1] == point }
  proved require every point in 1..=last_point { images[sources[point - 1] - 1] == point }

  Permutation { images, sources }
}

// Exchanges two points, and leaves the rest alone.
pub fn swap(a: Point, b: Point) -> Permutation {
  claim result.image(a) == b and result.image(b) == a
  claim every point in 1..=last_point { point == a or point == b or result.image(point) == point }

  var images = points_up_to(last_point)
  images.swap(a - 1, b - 1)
  Permutation { images, sources: images }
}

pub fn Permutation.image(self, point: Point) -> Point { @images[point - 1] }

pub fn Permutation.source(self, point: Point) -> Point { @sources[point - 1] }

pub fn Permutation.moves(self, point: Point) -> Bool { @image(point) != point }

// It shuffles only the numbers up to `last`.
pub spec fn Permutation.is_within(self, last: Point) -> Bool {
  every point in last + 1..=last_point { @image(point) == point }
}

// Applies this permutation first, and `next` after it. This doesn't depend on any convention.
pub fn Permutation.then(self, next: Permutation) -> Permutation {
  claim every point in 1..=last_point { result.image(point) == next.image(@image(point)) }

  Permutation {
    images: @images.map(point => next.image(point)),
    sources: next.sources.map(point => @source(point)),
  }
}

pub fn Permutation.inverse(self) -> Permutation {
  claim every point in 1..=last_point { result.image(@image(point)) == point }
  claim every point in 1..=last_point { @image(result.image(point)) == point }

  Permutation { images: @sources, sources: @images }
}

// Returns the lowest point that the two send to different places.
pub fn Permutation.first_difference(self, other: Permutation) -> Point? {
  claim if result is some(point) { @image(point) != other.image(point) } else { self == other }

  points_up_to(last_point).first_where(point => @image(point) != other.image(point))
}

// Where a point is once `permutation` has been applied `times` times.
pub spec fn after_repeats(permutation: Permutation, point: Point, times: Int) -> Point {
  if times <= 0 {
    point
  } else {
    permutation.image(after_repeats(permutation, point, times - 1))
  }
}

fn Permutation.repeated(self, times: Size) -> Permutation {
  claim every point in 1..=last_point { result.image(point) == after_repeats(self, point, times) }

  var total = identity()
  for _ in 0..times { total = total.then(self) }

  total
}

pub fn Permutation.power(self, exponent: Int) -> Permutation {
  require -Size.largest() <= exponent <= Size.largest()
  spec step = if exponent < 0 { @inverse() } else { self }
  claim never panics
  claim terminates
  claim every point in 1..=last_point {
    result.image(point) == after_repeats(step, point, exponent.abs())
  }

  if exponent < 0 { @inverse().repeated(-exponent) } else { @repeated(exponent) }
}

pub spec fn restores_start(permutation: Permutation, times: Int) -> Bool {
  every point in 1..=last_point { after_repeats(permutation, point, times) == point }
}

// No order is really above 20, but this bound is easy to prove, and is enough for the claims.
pub const order_bound = 504

// The fewest repeats that bring every point home. They're counted out, which takes 20 at most, so
// the answer doesn't rest on the rule about least common multiples that the page teaches.
pub fn Permutation.order(self) -> Size {
  claim result >= 1 and restores_start(self, result)
  claim every fewer in 1..result { not restores_start(self, fewer) }
  claim result <= order_bound
  claim never panics
  claim terminates

  proof cycles.restored_soon(self)
  var times: Size = 1, total = self
  while total.first_difference(identity()) is not none {
    invariant every point in 1..=last_point {
      total.image(point) == after_repeats(self, point, times)
    }

    // The loop would have stopped at any smaller count that restored the start.
    invariant every fewer in 1..times { not restores_start(self, fewer) }
    decreases order_bound - times

    total = total.then(self)
    times += 1
  }

  times
}

proof fn repeats_add(sigma: Permutation, point: Point, first: Size, more: Size) {
  claim after_repeats(sigma, after_repeats(sigma, point, first), more)
    == after_repeats(sigma, point, first + more)

  if more > 0 { repeats_add(sigma, point, first, more - 1) }
}

// If a point is home after `lap` repeats, then only the repeats that are left over move it.
pub proof fn whole_laps_cancel(sigma: Permutation, point: Point, lap: Size, times: Size) {
  require lap >= 1 and after_repeats(sigma, point, lap) == point
  decreases times
  claim after_repeats(sigma, point, times % lap) == after_repeats(sigma, point, times)

  if times < lap { return }

  // The first lap brings the point home, and the rest start again from there.
  repeats_add(sigma, point, lap, times - lap)
  whole_laps_cancel(sigma, point, lap, times - lap)
}

pub proof fn inverse_undoes_repeats(sigma: Permutation, times: Size) {
  claim every point in 1..=last_point {
    after_repeats(sigma.inverse(), after_repeats(sigma, point, times), times) == point
  }

  if times == 0 { return }
  inverse_undoes_repeats(sigma, times - 1)
  prove every point in 1..=last_point {
    after_repeats(sigma.inverse(), point, times)
      == after_repeats(sigma.inverse(), sigma.inverse().image(point), times - 1)
  } by {
    repeats_add(sigma.inverse(), point, 1, times - 1)
  }
}

// Whole laps can be left out of a power, whichever way it goes round.
pub proof fn power_less_laps(sigma: Permutation, exponent: Int) {
  require -999 <= exponent <= 999

  spec step = if exponent < 0 { sigma.inverse() } else { sigma }
  claim every point in 1..=last_point {
    after_repeats(step, point, exponent.abs() % sigma.order())
      == after_repeats(step, point, exponent.abs())
  } by {
    inverse_undoes_repeats(sigma, sigma.order())
    whole_laps_cancel(step, point, sigma.order(), exponent.abs())
  }
}
