// The state of her homework. Other files can read it, and change it only by calling the functions
// here.
import json { Json }
import storage
import ./drill
import ./rules/catches { Catches }
import ./rules/entry { Entry }
import ./rules/fields
import ./rules/formula { Name }
import ./rules/homework { Asked }
import ./rules/marking { Mistake }
import ./rules/problem { Problem }
import ./rules/progress { Progress }

data Kept { entry: Entry = Entry {}, catches: Catches = Catches {} }

Kept is Json

// Each tab keeps its own, through a reload.
live kept = storage.slot("permutation-homework", Kept {}, area: :session)

pub live entered = @kept.value.entry
pub live reading = drill.course_direction.map(direction => @entered.read(direction))

// What she's shown below her answer. Only a right answer's solution is headed "Right".
pub type Feedback = trace(Mistake) | right | solution

// A mark is kept with the problem that it was given for.
pub data Outcome { problem: Problem, feedback: Feedback }

pub var outcome: Outcome? = none
pub var answers_marked = 0

// Why her answer couldn't be marked.
pub var advice: Text? = none

// After every event, any mark, trace or solution is for the problem that's showing.
tested claim if @outcome is some(shown) {
  @reading is some(:posed(own)) and own.problem() == shown.problem
}

// The direction may change in another tab.
task clear_on_change {
  restart on @entered, drill.course_direction

  @outcome = none
  @advice = none
}

pub fn write_problem(text: Str) { @kept.change(saved => saved.entry.problem = text) }

pub fn define(name: Name, text: Str) { @kept.change(saved => saved.entry.definition(name) = text) }

pub fn ask_for(asked: Asked) { @kept.change(saved => saved.entry.asked = asked) }

pub fn check(typed: Str) {
  // It changes her progress only by `Progress.owe`, which keeps her score and all that she owes.
  claim never uses Progress.record except [Progress.owe]
  claim never uses drill.forget_progress

  some(:posed(own)) = @reading else {
    @advice = "Finish the problem first."
    return
  }

  problem = own.problem()
  checked = fields.check_answer(problem, typed)
  @advice = checked.advice
  feedback: Feedback = match checked.mark {
    some(:right) => :right
    some(:wrong(mistake)) => :trace(mistake)
    some(:overlapping(_, _) | :not_a_swap(_)) | none => return
  }

  @outcome = Outcome { problem, feedback }
  @answers_marked += 1
  if feedback is :trace(mistake) and mistake.slip is some(slip) {
    is_repeat = @kept.change(saved => saved.catches.note(own, slip))
    drill.owe(slip, slip.owed_in(problem), is_repeat)
  }
}

// She may go on to try another answer, and "Right" mustn't seem to be about that one.
pub fn rewrite_answer() {
  @advice = none
  if edit @outcome is some(shown) and shown.feedback is :right { shown.feedback = :solution }
}

pub fn show_solution() {
  claim never uses Progress.record

  if @reading is some(:posed(own)) {
    @outcome = Outcome { problem: own.problem(), feedback: :solution }
  }
}
