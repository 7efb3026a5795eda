// The whole way from an answer to her record, and on to her next problem.
part of round

// Her record once a mark has been taken in. The page makes the same two calls, but saves between
// them, so only claims and tests use this.
fn record_after(record: Progress, round: Round, mark: Mark) -> Progress {
  spec is_first_try = round.stage is :untried and mark is :right | :wrong(_)
  spec is_pass = is_first_try and mark is :right
  claim result.is_scored(record, if is_first_try { 1 } else { 0 }, if is_pass { 1 } else { 0 })

  // A pass pays off one problem of the shortcut that it was dealt for, a shortcut puts her three
  // problems in debt, and nothing else changes what she owes.
  claim if is_pass and round.trap is some(slip) {
    is_paid_off(result.habits, record.habits, slip)
  } else if mark is :wrong(mistake) and mistake.slip is some(slip) and round.is_open() {
    is_caught(result, record, slip, round.problem.form(), is_repeat: round.caught.has(slip))
  } else {
    result.habits == record.habits
  }

  var playing = round, after = record
  after.record_all(playing.answer(mark))
  after
}

// Whatever she has done before, the shortcut that she has just taken brings a fresh problem on
// which it fails.
pub proof fn a_shortcut_brings_its_problem(
  record: Progress,
  round: Round,
  mark: Mark,
  slip: Slip,
  choices: Choices,
  recent: [Question],
  seed: Int,
) {
  require round.is_open() and mark is :wrong(mistake) and mistake.slip == slip
  require choices.topic.covers(round.problem.form())
  claim if record_after(record, round, mark) returns after
      and Round.next(after, choices, recent, seed) returns next {
    next.trap == slip and slip.fails_on(next.problem) and not recent.has(next.problem.question)
  }
}
