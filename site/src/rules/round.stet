// One problem, from when it's dealt until it's solved or its solution is shown.
import ./marking { Mark, Mistake }
import ./problem { Problem }
import ./progress { Event }
import ./slips { Slip }

pub type Stage = untried | mistaken(Mistake) | solved | shown

// `trap` is the shortcut that the problem was chosen to defeat.
pub type Round {
  pub readonly problem: Problem,
  pub readonly trap: Slip?,
  pub readonly stage: Stage = :untried,
  pub readonly wrong_tries: Size = 0,
  caught: List<Slip> = [],
}

pub fn Round.new(problem: Problem, trap: Slip?) -> Round { Round { problem, trap } }

pub fn Round.is_over(self) -> Bool { @stage is :solved | :shown }

// Takes in the mark for an answer, and returns what it means for her progress.
pub fn Round.answer(edit self, mark: Mark) -> List<Event> {
  // A problem is scored once, at the first real answer, and only a right one earns credit.
  claim result.any(event => event is :passed(_)) == (old @stage is :untried and mark is :right)
  claim result.has(:missed) == (old @stage is :untried and mark is :wrong(_))
  claim if mark is :right | :wrong(_) { @stage is not :untried } else { @stage == old @stage }

  if @is_over() { return [] }
  is_first_try = @stage is :untried
  var events = List<Event>()
  match mark {
    :right => {
      @stage = :solved
      if is_first_try { events.push(:passed(@trap)) }
    }
    :wrong(mistake) => {
      @stage = :mistaken(mistake)
      @wrong_tries += 1
      if is_first_try { events.push(:missed) }
      if mistake.slip is some(slip) and not @caught.has(slip) {
        @caught.push(slip)
        events.push(:slipped(slip, @problem.form()))
      }
    }
    :overlapping(_, _) | :not_a_swap(_) => {}
  }

  events
}

pub fn Round.give_up(edit self) -> List<Event> {
  claim @is_over() and result.all(event => event == :missed)

  if @is_over() { return [] }
  was_untried = @stage is :untried
  @stage = :shown
  if was_untried { [:missed] } else { [] }
}
