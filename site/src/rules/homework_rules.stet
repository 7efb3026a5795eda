// The whole way from her problem, as it was read, to the mark. None of this is built into the page.
part of homework

// Any spelling of any cycle notation for what her problem comes to is right.
pub proof fn every_notation_for_it_is_accepted(
  row: List<Factor>,
  direction: Direction,
  typed: Str,
  written: List<Cycle>,
) {
  require notation.is_spelling_of(typed, written)
  require cycles.is_notation_for(written, product_of(row, direction))
  claim if pose(row, :cycles, direction) returns some(own) {
    marking.mark(own.problem(), typed) is :right
  }
}

// Whatever she types, it's right just when it's read as the answer in her course's direction.
pub proof fn nothing_else_is_accepted(
  row: List<Factor>,
  asked: Asked,
  direction: Direction,
  typed: Str,
) {
  spec sigma = product_of(row, direction)
  claim if pose(row, asked, direction) returns some(own)
      and marking.mark(own.problem(), typed) returns mark {
    (mark is :right) == match asked {
      :cycles => cycles.is_notation_for(notation.read_cycles(typed, last_point), sigma)
      :order => notation.read_count(typed) == sigma.order()
      :swaps => {
        written = notation.read_cycles(typed, last_point)
        (every cycle in written { cycle.points.size <= 2 })
          and cycles.product(written, direction) == sigma
      }
    }
  }
}

// An answer that would be right in the other direction is either right in hers too, or named as
// composing backward.
pub proof fn backward_is_never_missed(
  row: List<Factor>,
  asked: Asked,
  direction: Direction,
  typed: Str,
) {
  claim if pose(row, asked, direction) returns some(own)
      and pose(row, asked, direction.opposite()) returns some(mirrored)
      and marking.mark(mirrored.problem(), typed) returns :right {
    mark = marking.mark(own.problem(), typed)
    mark is :right or (mark is :wrong(mistake) and mistake.slip == Slip.backward)
  }

  if asked != :order and notation.read_cycles(typed, last_point) returns written {
    if asked == :swaps and (every cycle in written { cycle.points.size <= 2 }) {
      cycles.swaps_read_backward(written, direction)
    } else if cycles.are_disjoint(written) {
      cycles.notation_has_one_meaning(
        written,
        cycles.product(written, direction),
        product_of(row, direction.opposite()),
      )
    }
  }
}

// Her problem has a row for each number that's written in it, and for no other.
pub proof fn rows_are_the_written_numbers(
  row: List<Factor>,
  asked: Asked,
  direction: Direction,
  point: Point,
) {
  claim if pose(row, asked, direction) returns some(own) {
    rows_of_problem(own.problem()).has(point) == is_written_in(row, point)
  }
}
