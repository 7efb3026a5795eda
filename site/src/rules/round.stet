// One problem, from when it's dealt until it's solved or its solution is shown.
import random
import ./dealer { Level, Request }
import ./direction { Direction }
import ./marking { Mark, Mistake }
import ./permutation
import ./problem { Form, Problem, Question }
import ./progress { Event, Progress, Topic, is_caught, is_paid_off }
import ./slips { Slip }

part round_to_round

pub type Stage = untried | mistaken(Mistake) | solved | shown

// `trap` is the shortcut that the problem was chosen to defeat.
pub type Round {
  pub readonly problem: Problem,
  pub readonly trap: Slip?,
  pub readonly stage: Stage = :untried,
  pub readonly wrong_tries: Size = 0,
  caught: List<Slip> = [],
}
  claim if @trap is some(slip) { slip.fails_on(@problem) }
  claim if @stage is :untried { @caught.is_empty() }
  claim every method { @problem == old @problem and @trap == old @trap }

fn Round.new(problem: Problem, trap: Slip?) -> Round {
  proved require if trap is some(slip) { slip.fails_on(problem) }

  Round { problem, trap }
}

// What she has chosen to practice.
pub data Choices { topic: Topic, level: Level, direction: Direction }

// Starts her next round, which is aimed at a shortcut if she owes problems for one in this topic.
pub fn Round.next(progress: Progress, choices: Choices, recent: [Question], seed: Int) -> Round {
  claim result.problem.fits_its_size() and result.problem.target() != permutation.identity()
  claim slips.names_every_slip(result.problem)
  claim result.stage == :untried and not recent.has(result.problem.question)
  claim result.problem.direction == choices.direction
    and choices.topic.covers(result.problem.answered_as())
  claim match progress.due(choices.topic) {
    some(habit) => result.trap == habit.slip and result.problem.answered_as() == habit.form
    none => result.trap is none
  }

  var rng = random.new(seed)
  forms = choices.topic.forms(choices.level)
  due = progress.due(choices.topic)
  form = due?.form else forms[rng.below(forms.size)]
  request = Request { form, level: choices.level, direction: choices.direction, trap: due?.slip }
  Round(dealer.deal(request, recent, rng.below(1_000_000_000)), request.trap)
}

// Starts a round for the shortcut that she has asked to drill, whatever else she owes.
pub fn Round.aimed_at(
  slip: Slip,
  form: Form,
  choices: Choices,
  recent: [Question],
  seed: Int,
) -> Round {
  claim result.trap == slip and result.problem.answered_as() == form
  claim result.problem.fits_its_size() and result.problem.target() != permutation.identity()
  claim slips.names_every_slip(result.problem)
  claim result.stage == :untried and not recent.has(result.problem.question)
  claim result.problem.direction == choices.direction

  request = Request { form, level: choices.level, direction: choices.direction, trap: slip }
  Round(dealer.deal(request, recent, seed), request.trap)
}

pub fn Round.is_over(self) -> Bool { @stage is :solved | :shown }

spec fn Round.is_open(self) -> Bool { @stage is :untried | :mistaken(_) }

spec fn Round.catches(self, mark: Mark, slip: Slip) -> Bool {
  @is_open() and mark is :wrong(mistake) and mistake.slip == slip
}

// Takes in the mark for an answer, and returns what it means for her progress.
pub fn Round.answer(edit self, mark: Mark) -> List<Event> {
  // A problem is scored once, at the first real answer, and only a right one earns credit.
  claim every trap: Slip? {
    result.has(:passed(trap)) == (old @stage is :untried and mark is :right and trap == @trap)
  }

  claim result.has(:missed) == (old @stage is :untried and mark is :wrong(_))

  // A shortcut is reported whenever she takes it, and as new only the first time on this problem.
  claim every slip: Slip {
    every form: Form {
      is_taken = old @catches(mark, slip) and form == @problem.answered_as()
      result.has(:slipped(slip, form)) == (is_taken and not old @caught.has(slip))
        and result.has(:slipped_again(slip, form)) == (is_taken and old @caught.has(slip))
    }
  }

  claim result.size <= 1 or result is [:missed, :slipped(_, _)]
  claim every slip: Slip {
    @caught.has(slip) == (old @caught.has(slip) or old @catches(mark, slip))
  }

  claim match mark {
    :right if old @is_open() => @stage == :solved
    :wrong(mistake) if old @is_open() =>
      @stage == :mistaken(mistake) and @wrong_tries == old @wrong_tries + 1
    else => identical(self, old self)
  }

  if @is_over() { return [] }
  is_first_try = @stage is :untried
  var events = List<Event>()
  match mark {
    :right => {
      @stage = :solved
      if is_first_try { events.push(:passed(@trap)) }
    }
    :wrong(mistake) => {
      @stage = :mistaken(mistake)
      @wrong_tries += 1
      if is_first_try { events.push(:missed) }
      slip = mistake.slip else return events
      if @caught.has(slip) {
        events.push(:slipped_again(slip, @problem.answered_as()))
      } else {
        @caught.push(slip)
        events.push(:slipped(slip, @problem.answered_as()))
      }
    }
    :overlapping(_, _) | :not_a_swap(_) => {}
  }

  events
}

pub fn Round.give_up(edit self) -> List<Event> {
  claim if old @is_open() { @stage == :shown } else { identical(self, old self) }
  claim if old @stage is :untried { result == [:missed] } else { result.is_empty() }

  if @is_over() { return [] }
  was_untried = @stage is :untried
  @stage = :shown
  if was_untried { [:missed] } else { [] }
}
