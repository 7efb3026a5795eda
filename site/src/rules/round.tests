import ./notation
import ./problem { pair, posed }

fn start() -> Round {
  Round(posed(:product(pair("(1 3 2)", "(2 4)"))), Slip.backward)
}

fn Round.try_text(edit self, typed: Str) -> List<Event> { @answer(marking.mark(@problem, typed)) }

test "a right first try passes, once" {
  var round = start()
  expect round.try_text("(1 3 2)(2 4)").is_empty()
  expect round.try_text("(1 3 2 4)") == [:passed(Slip.backward)]
  expect round.try_text("(1 3 2 4)").is_empty() and round.give_up().is_empty()
  expect round.stage == :solved
}

test "a slip is caught at any try, but is new only once, and a correction earns nothing" {
  var round = start()
  expect round.try_text("(1 2)") == [:missed]
  expect round.try_text("(1 3 4 2)") == [:slipped(:backward, :product)]
  expect round.try_text("(3 4 2 1)") == [:slipped_again(:backward, :product)]
  expect round.try_text("(1 3 2 4)").is_empty() and round.stage == :solved
}

test "looking at the solution is a miss, and ends the round" {
  var round = start()
  expect round.give_up() == [:missed]
  expect round.try_text("(1 3 2 4)").is_empty() and round.stage == :shown
}

test "a shortcut that's taken twice on a problem is counted once, and the latest one is next" {
  var round = Round(posed(:inverse(notation.parse("(1 2 3)(4 5)"))), none), progress = Progress {}
  for typed in ["(4 5)", "(1 2 3)(4 5)", "(1 3 2)"] {
    mark = marking.mark(round.problem, typed)
    progress = progress_after(progress, round, mark)
    _ = round.answer(mark)
  }

  expect progress.habits.map(habit => (habit.slip, habit.times_caught, habit.owed))
    == [(Slip.one_cycle, 1, 3), (Slip.wrong_way_round, 1, 3)]
  choices = Choices { topic: :mixed, level: :gentle, direction: :left_to_right }
  expect Round.next(progress, choices, [], 0).trap == Slip.one_cycle
}

test "each topic asks every kind of question that it has, and no other" {
  (topic, level, forms) = each(
    (Topic.products, Level.hard, "product"),
    (Topic.inverses, Level.gentle, "inverse"),
    (Topic.inverses, Level.standard, "inverse inverse_of_product"),
    (Topic.powers, Level.gentle, "power"),
    (Topic.orders, Level.gentle, "order"),
    (Topic.orders, Level.hard, "order order_of_product"),
    (Topic.factoring, Level.gentle, "into_cycles into_swaps"),
    (Topic.mixed, Level.gentle, "product inverse power order into_cycles into_swaps"),
  )

  choices = Choices { topic, level, direction: :right_to_left }
  asked =
    List.filled_by(40, seed => Round.next(Progress {}, choices, [], seed).problem.answered_as())
  expect Form.all.filter(form => asked.has(form)).map(form => "{form.name}").join(" ") == forms
}
