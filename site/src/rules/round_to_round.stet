// The whole way from an answer to her progress, and on to her next problem.
part of round

// Her progress once a mark has been taken in. The page makes the same two calls, but saves between
// them, so only claims and tests use this.
fn progress_after(progress: Progress, round: Round, mark: Mark) -> Progress {
  spec is_first_try = round.stage is :untried and mark is :right | :wrong(_)
  spec is_pass = is_first_try and mark is :right
  claim result.is_scored(progress, if is_first_try { 1 } else { 0 }, if is_pass { 1 } else { 0 })

  // A pass pays off one problem of the shortcut that it was dealt for, a shortcut puts her three
  // problems in debt, and nothing else changes what she owes.
  claim if is_pass and round.trap is some(slip) {
    is_paid_off(result.habits, progress.habits, slip)
  } else if mark is :wrong(mistake) and mistake.slip is some(slip) and round.is_open() {
    is_caught(
      result,
      progress,
      slip,
      round.problem.answered_as(),
      is_repeat: round.caught.has(slip),
    )
  } else {
    result.habits == progress.habits
  }

  var playing = round, after = progress
  after.record_all(playing.answer(mark))
  after
}

// Whatever she has done before, the shortcut that she has just taken brings a fresh problem on
// which it fails.
pub proof fn a_shortcut_brings_its_problem(
  progress: Progress,
  round: Round,
  mark: Mark,
  slip: Slip,
  choices: Choices,
  recent: [Question],
  seed: Int,
) {
  require round.is_open() and mark is :wrong(mistake) and mistake.slip == slip
  require choices.topic.covers(round.problem.answered_as())
  claim if progress_after(progress, round, mark) returns after
      and Round.next(after, choices, recent, seed) returns next {
    next.trap == slip and slip.fails_on(next.problem) and not recent.has(next.problem.question)
  }
}
