import random
import ../student
import ./formula_reader { any_row, defined }
import ./unrolling { unroll_by_hand, shuffle_of }

pub fn own_problem(typed: Str, asked: Asked = :cycles) -> Homework {
  row = formula_reader.read(typed, defined()) catch why { panic("{why.advice()}") }
  pose(row, asked, :right_to_left) else panic("too many layers")
}

pub fn entered(typed: Str, asked: Asked = :cycles) -> Problem {
  own_problem(typed, asked: asked).problem()
}

fn name_of_mark(problem: Problem, answer: Str) -> Text {
  match marking.mark(problem, answer) catch _ { return "unreadable" } {
    :right => "right"
    :wrong(mistake) => mistake.slip?.name else "wrong"
    else => "unfinished"
  }
}

fn marked(typed: Str, asked: Asked, answer: Str) -> Text {
  name_of_mark(entered(typed, asked: asked), answer)
}

test marked {
  "(1 2 3)(2 4)(1 4 5)", :cycles, "(1 5)(2 3 4)"        => "backward"
  "(1 2 3)(2 4)(1 4 5)", :cycles, "(524)(3,1)"          => "right"
  "(1 2 3)(2 4)(1 4 5)", :cycles, "(1 2 3)(2 4)(1 4 5)" => "unfinished"
  "sts^-1", :cycles, "(2 4)"                            => "one_cycle"
  "sts^-1", :cycles, "(2 4)(3 5)"                       => "right"
  "((1 2)(3 4 5))⁻¹", :cycles, "(1 2)(3 4 5)"           => "wrong_way_round"
  "[(1 2)(2 3)]^-1", :cycles, "(1 2 3)"                 => "backward"
  "(1 2 3)(3 4 5)(6 7)", :order, "10"                   => "right"
  "(1 2 3)(3 4 5)(6 7)", :order, "6"                    => "not_multiplied_out"
  "(1 2 3)(3 4 5)(6 7)", :order, "7"                    => "added_lengths"
  "(1 2 3)(3 4 5)(6 7)", :order, "5"                    => "one_cycle"
  "(1 2 3)(3 4 5)(6 7)", :order, "20"                   => "wrong"
  "(1 2 3)(3 4)", :swaps, "(1 2)(2 3)(3 4)"             => "right"
  "(1 2 3)(3 4)", :swaps, "(1 4)(1 3)(1 2)"             => "right"
  "(1 2 3)(3 4)", :swaps, "(1 2)(1 3)(1 4)"             => "backward"
  "(1 2 3)(3 4)", :swaps, "(1 2)(1 4)(1 3)"             => "backward"
  "(1 2 3)(3 4)", :swaps, "(1 2 3 4)"                   => "unfinished"
  "(1 2 3)(1 3 2)", :cycles, "e"                        => "right"
  "(1 2 3)(1 3 2)", :cycles, "(1)(9)"                   => "right"
  "(1 2 3)(1 3 2)", :cycles, "(8 9)"                    => "wrong"
  "(1 2 3)(1 3 2)", :order, "1"                         => "right"
  "(1 2 3)(1 3 2)", :order, "3"                         => "not_multiplied_out"
  "(1 2 3)(1 3 2)", :swaps, "e"                         => "right"
  "(1 2 3)^3", :cycles, "(1 2 3)"                       => "wrong"
}

test "each shortcut stops where its meaning does" {
  // Raising one of the base's cycles counts only in the drill.
  expect marked("[(1 2 3 4)(5 6 7 8)]^2", :cycles, "(1 3)(2 4)") == "wrong"
  expect marked("[(1 2 3)^-1]^-1", :cycles, "(1 3 2)") == "wrong_way_round"
  expect marked("[(1 2 3)^-1(4 5)]", :cycles, "(1 2 3)(4 5)") == "wrong_way_round"
  expect marked("(1 2 3)^2(4 5)^0", :cycles, "(1 2 3)") == "wrong"
  expect marked("[(1 2 3)(3 4 5)](6 7)", :order, "6") == "wrong"
  expect ["6", "12"].map(count => marked("(1 2 3 4)^2(1 2 5)", :order, count))
    == ["not_multiplied_out", "wrong"]

  // τ is defined, but its 4 and 5 aren't in this problem. The 9 is, though nothing moves it.
  expect ["2", "3", "4", "5", "9"].map(count => marked("s(1 2)(9)", :order, count))
    == ["right", "wrong", "added_lengths", "wrong", "added_lengths"]
}

test "with three factors, the order can be the other direction's" {
  // From left to right, this comes to the identity.
  expect marked("(1 2)(2 3)(1 2 3)", :order, "1") == "backward"
  expect marked("(1 2)(2 3)(1 2 3)", :order, "3") == "right"
}

// A slow model of the mark for a count, from README.md's table of shortcuts.
fn count_by_hand(row: [Factor], direction: Direction, count: Int) -> Text {
  sigma = shuffle_of(unroll_by_hand(row, direction))
  lengths = student.cycles_in(sigma).map(cycle => cycle.size)
  written = Set.of(student.numbers_in(spelled_out(row))).keys()
  var product = 1, multiple = 1
  for length in lengths { product *= length }
  for factor in row {
    order = student.order(shuffle_of(unroll_by_hand([factor], direction)))
    multiple = multiple * order / multiple.gcd(order)
  }

  first_that_fits([
    (count == student.order(sigma), "right"),
    (count == student.order(shuffle_of(unroll_by_hand(row, direction.opposite()))), "backward"),
    (lengths.has(count), "one_cycle"),
    (
      not lengths.is_empty() and [lengths.sum(), written.size, written.max() else 0].has(count),
      "added_lengths",
    ),
    (count == product, "multiplied_lengths"),
    (count == multiple, "not_multiplied_out"),
  ])
}

fn first_that_fits(marks: [(Bool, Str)]) -> Text {
  marks.first_where(((fits, _)) => fits)?.1 else "wrong"
}

// Its cycles and its definitions, without its exponents.
pub fn spelled_out(row: [Factor]) -> Text {
  row
    .map(factor => match factor.base {
      :cycle(cycle) => notation.write_cycle(cycle)
      :named(given) => notation.write_cycles(given.written)
      :group(_, inside) => spelled_out(inside)
    })
    .join("")
}

test "any count is marked as it would be by hand" (seed: Int, direction: Direction) {
  var rng = random.new(seed)
  row = any_row(edit rng, defined())
  problem = pose(row, :order, direction)?.problem() else return
  for count in 1..=60 {
    expect (count, name_of_mark(problem, "{count}"))
      == (count, count_by_hand(row, direction, count))
  }
}

test "any likely cycles or swaps are marked as they would be by hand" (
  seed: Int,
  direction: Direction,
) {
  var rng = random.new(seed)
  row = any_row(edit rng, defined())
  as_cycles = pose(row, :cycles, direction)?.problem() else return
  as_swaps = pose(row, :swaps, direction)?.problem() else panic("what's asked changed the layers")
  sigma = shuffle_of(unroll_by_hand(row, direction))
  other_way = shuffle_of(unroll_by_hand(row, direction.opposite()))
  all = student.cycles_in(sigma)
  parts = all.map(cycle => student.shuffle_from(student.spell([cycle])))
    + all
      .filter(_ => all.size > 1)
      .map(cycle => student.shuffle_from(student.spell(all.filter(other => other != cycle))))
  has_minus = formula.write(row).contains("⁻")
  others = [sigma, other_way, student.unshuffled, student.shuffle_from("(1 2)")] + parts

  for hers in others + others.map(student.undo) {
    expect name_of_mark(as_cycles, "()" + student.write(hers)) == first_that_fits([
      (hers == sigma, "right"),
      (hers == other_way, "backward"),
      (parts.has(hers), "one_cycle"),
      (has_minus and hers == student.undo(sigma), "wrong_way_round"),
    ])

    expect name_of_mark(as_swaps, "()" + student.swaps(hers, direction: direction.label))
      == first_that_fits([
        (hers == sigma, "right"),
        ([sigma, other_way].has(student.undo(hers)), "backward"),
        (parts.has(hers), "one_cycle"),
      ])
  }
}
