import ./journey
import ./marking
import ./notation

fn every_request() -> List<Request> {
  var requests = List<Request>()
  for form in Form.all {
    traps = Slip.all.filter(slip => slips.can_happen(slip, form)).map(slip => some(slip)) + [none]
    for level in Level.all {
      for trap in traps {
        requests.extend(Direction.all.map(direction => Request { form, level, direction, trap }))
      }
    }
  }

  requests
}

test "every request can be met, many times running without a repeat" {
  set_time_limit(120s)
  for request in every_request() {
    var recent = List<Question>()
    for seed in 0..12 {
      problem = deal(request, recent, seed)
      expect problem.size >= request.level.size
      expect permutation.points_up_to(9)[problem.size..]
        .all(point => not problem.subject().moves(point))
      recent.push(problem.question)
    }
  }
}

test "copying the question never answers it, and no diagram of a power is a chore" (seed: Int) {
  for level in Level.all {
    for form in [Form.inverse, :inverse_of_product, :power, :order] {
      problem = deal(Request { form, level, direction: :right_to_left }, [], seed)
      if form == :order {
        expect notation.write(problem.subject()).count("(") >= 2
      } else {
        expect problem.target() != problem.subject()
        expect 1 <= journey.layers_of_solution(problem).size <= 5
      }
    }
  }
}

// Each shortcut is taken here as a student would take it, and not by the code that predicts it.
test "composing backward is caught on its problems" (
  seed: Int,
  level: Level,
  direction: Direction,
) {
  problem = deal(Request { form: :product, level, direction, trap: Slip.backward }, [], seed)
  pair = problem.pair() else panic("a product has a pair")
  typed = notation.write(direction.multiply(pair.right, pair.left))
  expect marking.mark(problem, typed) is :wrong(marking.Mistake { slip: some(:backward), .. })
}

test "stopping after one cycle is caught on its problems" (seed: Int, level: Level) {
  for form in [Form.product, :inverse, :power, :into_cycles] {
    problem =
      deal(Request { form, level, direction: :left_to_right, trap: Slip.one_cycle }, [], seed)
    (first_cycle, _) = notation.write(problem.target()).cut(')')
    expect marking.mark(problem, "{first_cycle})")
      is :wrong(marking.Mistake { slip: some(:one_cycle), .. })
  }
}

test "adding the lengths is caught on its problems" (seed: Int, level: Level) {
  problem = deal(
    Request { form: :order, level, direction: :right_to_left, trap: Slip.added_lengths },
    [],
    seed,
  )
  digits_written = notation.write(problem.subject()).bytes.count(byte => byte.is_digit())
  expect marking.mark(problem, "{digits_written}")
    is :wrong(marking.Mistake { slip: some(:added_lengths), .. })
}

// The first eleven questions that are drawn stand for the recent ones, which some requests feel,
// having only twenty in all. With one fit in 200 draws, the chance that `max_tries` all miss is
// below 1 in 10^43.
test "no request is so rare that the dealer could run out of tries" {
  set_time_limit(120s)
  var rng = random.new(1)
  for request in every_request() {
    var recent = List<Question>(), fitting = 0
    for _ in 0..2_000 {
      problem = try_once(edit rng, request) else continue
      if recent.has(problem.question) { continue }
      if recent.size < 11 { recent.push(problem.question) } else { fitting += 1 }
      if fitting == 10 { break }
    }

    expect fitting == 10
  }
}
