import ./problem { pair, posed }

test "a cycle that's still open is counted" {
  expect cycles_so_far("(1 2)(3 5", 5) == [Cycle([1, 2]), Cycle([3, 5])]
  expect cycles_so_far("(1 2)(3 x", 5).is_empty()
}

test "the limit is on what she has typed, and not on the text once its cycle is closed" {
  expect cycles_so_far("(1 2".pad_start(500), 5) == [Cycle([1, 2])]
  expect cycles_so_far("(1 2)".pad_end(501), 5).is_empty()
}

test "an answer gets a mark, advice, or both if it's unfinished" {
  problem = posed(:product(pair("(1 2)", "(2 3)")))
  expect check_answer(problem, "(1 2 3)".pad_start(500)) == Checked { mark: :right, advice: none }
  expect check_answer(problem, "(1 2 3)".pad_start(501))
    == Checked { mark: none, advice: "That's too long. Keep it to 500 characters." }
  expect check_answer(problem, "(1 2)(2 3)")
    is Checked { mark: some(:overlapping(2, true)), advice: some(_) }
}
