import ./problem { pair, posed }

fn start() -> Round {
  Round(posed(:product(pair("(1 3 2)", "(2 4)"))), Slip.backward)
}

fn Round.try_text(edit self, typed: Str) -> List<Event> { @answer(marking.mark(@problem, typed)) }

test "a right first try passes, once" {
  var round = start()
  expect round.try_text("(1 3 2)(2 4)").is_empty()
  expect round.try_text("(1 3 2 4)") == [:passed(Slip.backward)]
  expect round.try_text("(1 3 2 4)").is_empty() and round.give_up().is_empty()
  expect round.stage == :solved
}

test "a slip is caught at any try, but only once, and a correction earns nothing" {
  var round = start()
  expect round.try_text("(1 2)") == [:missed]
  expect round.try_text("(1 3 4 2)") == [:slipped(:backward, :product)]
  expect round.try_text("(3 4 2 1)").is_empty()
  expect round.try_text("(1 3 2 4)").is_empty() and round.stage == :solved
}

test "looking at the solution is a miss, and ends the round" {
  var round = start()
  expect round.give_up() == [:missed]
  expect round.try_text("(1 3 2 4)").is_empty() and round.stage == :shown
}
