import random
import ../student
import ./formula { Definition }
import ./formula_reader { any_row, defined }
import ./notation

fn unrolled(typed: Str, direction: Direction = :right_to_left, sigma: Str = "(1 2 3)") -> Unrolled {
  unroll(formula_reader.read(typed, defined(sigma: sigma)), direction)
}

fn worked(typed: Str, direction: Direction) -> (Text, Text) {
  found = unrolled(typed, direction: direction)
  names = found.layers?.map(layer => layer.name()).join(" ") else "too many"
  (notation.write(found.sigma), names)
}

test worked {
  "(1 2 3)(2 4)(1 4 5)", :right_to_left => ("(1 3)(2 4 5)", "(1 4 5) (2 4) (1 2 3)")
  "(1 2 3)(2 4)(1 4 5)", :left_to_right => ("(1 5)(2 3 4)", "(1 2 3) (2 4) (1 4 5)")
  "sts^-1", :right_to_left              => ("(2 4)(3 5)", "σ⁻¹ τ σ")
  "sts^-1", :left_to_right              => ("(1 5)(3 4)", "σ τ σ⁻¹")
  "(1 2)(3 4 5)^2", :right_to_left      => ("(1 2)(3 5 4)", "(3 4 5) (3 4 5) (1 2)")
  "[(1 2)(3 4 5)]^2", :right_to_left    => ("(3 5 4)", "(3 4 5) (1 2) (3 4 5) (1 2)")
  "(1 2 3 4 5 6 7)^100", :right_to_left => ("(1 3 5 7 2 4 6)", "(1 2 3 4 5 6 7) (1 2 3 4 5 6 7)")
  "(st)^-1", :right_to_left             => ("(1 3 5 2 4)", "σ⁻¹ τ⁻¹")
  "[s^-1 (1 2)]^-1", :right_to_left     => ("(2 3)", "σ (1 2)⁻¹")
  "(1 2 3)^3 s^0", :right_to_left       => ("e", "")
}

test "sixty layers are unrolled, and more aren't unless they cancel as whole laps" {
  (typed, layers) = each(
    ("s^19 s^19 s^19 s^3", 60),
    ("s^19 s^19 s^19 s^4", -1),
    ("[s^15]^-3 s^15", 60),
    ("[s^19 s^2]^3", -1),
    ("[s^19 s^19 s^19 s^4]^20 s", 1),
    ("[s^19 s^19 s^19 s^4]^0", 0),
  )

  expect (unrolled(typed, sigma: "(1 2 3 4)(5 6 7 8 9)").layers?.size else -1) == layers
}

test "a tower of powers is worked out without being unrolled" {
  tower = "{"[".repeat(124)}s{"]¹⁹".repeat(124)}"
  found = unrolled(tower, sigma: "(1 2 3 4)(5 6 7 8 9)")
  expect found.layers is none and notation.write(found.sigma) == "(1 2 3 4)(5 6 7 8 9)"
}

// A slow model of README.md's rules for layers, with the pretend student's arithmetic. It returns
// each layer's name and shuffle, in the order in which they act.
pub fn unroll_by_hand(row: [Factor], direction: Direction) -> List<(Text, List<Int>)> {
  var all = List<(Text, List<Int>)>()
  for factor in if direction == :right_to_left { row.reversed() } else { row.list() } {
    var once: List<(Text, List<Int>)> = match factor.base {
      :cycle(cycle) => [(spelled([cycle]), student.shuffle_from(spelled([cycle])))]
      :named(given) => [(given.name.symbol, student.shuffle_from(spelled(given.written)))]
      :group(_, inside) => unroll_by_hand(inside, direction)
    }

    var repeats = 1
    if factor.exponent is some(exponent) {
      repeats = exponent.abs() % student.order(shuffle_of(once))
      if exponent < 0 {
        once = once.reversed()
          .map(((name, shuffle)) => ("{name}⁻¹".replace("⁻¹⁻¹", ""), student.undo(shuffle)))
      }
    }

    for _ in 0..repeats { all.extend(once) }
  }

  all
}

fn spelled(written: [cycles.Cycle]) -> Text {
  student.spell(written.map(cycle => cycle.points.map(point => Int(point))))
}

pub fn shuffle_of(layers: [(Text, List<Int>)]) -> List<Int> {
  var total = student.unshuffled
  for (_, shuffle) in layers { total = student.first_then(total, shuffle) }

  total
}

fn as_shuffle(sigma: Permutation) -> List<Int> {
  permutation.points_up_to(9).map(point => Int(sigma.image(point)))
}

test "any problem unrolls as it does by hand" (seed: Int, direction: Direction) {
  var rng = random.new(seed)
  row = any_row(edit rng, defined(rho: "(1 2 3 4)(5 6 7 8 9)"))
  (found, expected) = (unroll(row, direction), unroll_by_hand(row, direction))
  expect as_shuffle(found.sigma) == shuffle_of(expected)
  expect found.layers?.map(layer => (layer.name(), as_shuffle(layer.sigma)))
    == if expected.size <= 60 { some(expected) } else { none }
}
