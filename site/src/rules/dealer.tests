import ./marking
import ./notation
import ./solution_layers { layers_of_solution }
import ./wording

fn every_request() -> List<Request> {
  var requests = List<Request>()
  for form in Form.all {
    traps = Slip.all.filter(slip => slips.can_happen(slip, form)).map(slip => some(slip)) + [none]
    for level in Level.all {
      for trap in traps {
        requests.extend(Direction.all.map(direction => Request { form, level, direction, trap }))
      }
    }
  }

  requests
}

test "every request can be met, many times running without a repeat" {
  set_time_limit(120s)
  for request in every_request() {
    var recent = List<Question>()
    for seed in 0..=questions_remembered {
      problem = deal(request, recent, seed)
      expect problem.size >= request.level.size
      expect permutation.points_up_to(9)[problem.size..]
        .all(point => not problem.subject().moves(point))
      recent.push(problem.question)
    }
  }
}

test "copying the question never answers it, and no diagram of a power is a chore" (seed: Int) {
  for level in Level.all {
    for form in [Form.inverse, :inverse_of_product, :power, :order] {
      problem = deal(Request { form, level, direction: :right_to_left }, [], seed)
      if form == :order {
        expect notation.write(problem.subject()).count("(") >= 2
      } else {
        expect problem.target() != problem.subject()
        expect 1 <= layers_of_solution(problem).size <= 5
      }
    }
  }
}

// Each shortcut is taken here as a student would take it, and not by the code that predicts it.
test "composing backward is caught on its problems" (
  seed: Int,
  level: Level,
  direction: Direction,
) {
  problem = deal(Request { form: :product, level, direction, trap: Slip.backward }, [], seed)
  pair = problem.pair() else panic("a product has a pair")
  typed = notation.write(direction.multiply(pair.right, pair.left))
  expect marking.mark(problem, typed) is :wrong(marking.Mistake { slip: some(:backward), .. })
}

test "stopping after one cycle is caught on its problems" (seed: Int, level: Level) {
  for form in [Form.product, :inverse, :power, :into_cycles] {
    problem =
      deal(Request { form, level, direction: :left_to_right, trap: Slip.one_cycle }, [], seed)
    (first_cycle, _) = notation.write(problem.target()).cut(')')
    expect marking.mark(problem, "{first_cycle})")
      is :wrong(marking.Mistake { slip: some(:one_cycle), .. })
  }
}

test "adding the lengths is caught on its problems" (seed: Int, level: Level) {
  problem = deal(
    Request { form: :order, level, direction: :right_to_left, trap: Slip.added_lengths },
    [],
    seed,
  )
  digits_written = notation.write(problem.subject()).bytes.count(byte => byte.is_digit())
  expect marking.mark(problem, "{digits_written}")
    is :wrong(marking.Mistake { slip: some(:added_lengths), .. })
}

// What she'd type if she took `cycle` to be all of the shuffle that she's working on.
fn from_one_cycle(problem: Problem, cycle: Cycle) -> Text {
  alone = cycle.permutation()
  match problem.question {
    :product(_) | :into_cycles(_) => notation.write(alone)
    :inverse(_) | :inverse_of_product(_) => notation.write(alone.inverse())
    :power(_, exponent) => notation.write(alone.power(exponent))
    :order(_) | :order_of_product(_) => "{cycle.points.size}"
    :into_swaps(_) => notation.write_cycles(cycles.swaps_of(alone, problem.direction))
    :homework(_) => panic("homework was dealt")
  }
}

// The ways to take a shortcut with a pencil, starting from the question and not from its answer.
fn ways_to_take(slip: Slip, problem: Problem) -> List<Text> {
  subject = problem.subject()
  givens: List<Permutation> = if problem.pair() is some(pair) {
    [pair.left, pair.right]
  } else {
    [subject]
  }

  printed = givens.flat_map(given => cycles.cycles_of(given))
  match slip {
    :backward => [wording.solution(Problem { ..problem, direction: problem.direction.opposite() })]
    :one_cycle => cycles.cycles_of(subject).map(cycle => from_one_cycle(problem, cycle))
    :added_lengths => {
      // She writes no fixed points, those that she sees, or all of them up to the highest.
      seen = permutation.points_up_to(9).filter(point => cycles.mentions(printed, point))
      [List<Point>(), seen, permutation.points_up_to(seen.max() else 1)].map(numbers => {
        "{cycles.lengths_of(subject).sum() + numbers.count(point => not subject.moves(point))}"
      })
    }
    :multiplied_lengths => {
      var total = 1
      for length in cycles.lengths_of(subject) { total *= length }
      ["{total}"]
    }
    :wrong_way_round => match problem.question {
      :power(sigma, exponent) => [notation.write(sigma.power(exponent.abs()))]
      :into_cycles(sigma) => [notation.write(sigma.inverse())]
      else => [notation.write(subject)]
    }
    :not_multiplied_out => {
      var count = 1
      while printed.any(cycle => count % cycle.points.size != 0) { count += 1 }
      ["{count}"]
    }
  }
}

test "however she takes a shortcut, it fails on every kind of problem that's aimed at it" {
  set_time_limit(120s)
  for request in every_request() {
    slip = request.trap else continue
    for seed in 0..20 {
      problem = deal(request, [], seed)
      for typed in ways_to_take(slip, problem) {
        named = if marking.mark(problem, typed) is :wrong(mistake) { mistake.slip } else { none }
        expect (request, seed, typed, named) == (request, seed, typed, request.trap)
      }
    }
  }
}

// The first questions that are drawn stand for the recent ones, which some requests feel,
// having only twenty in all. With one fit in 200 draws, the chance that `max_tries` all miss is
// below 1 in 10^43.
test "no request is so rare that the dealer could run out of tries" {
  set_time_limit(120s)
  var rng = random.new(1)
  for request in every_request() {
    var recent = List<Question>(), fitting = 0
    for _ in 0..2_000 {
      problem = try_once(edit rng, request) else continue
      if recent.has(problem.question) { continue }
      if recent.size < questions_remembered { recent.push(problem.question) } else { fitting += 1 }
      if fitting == 10 { break }
    }

    expect fitting == 10
  }
}
