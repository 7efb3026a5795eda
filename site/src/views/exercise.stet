// One round of the drill: the question, her answer, and what comes of it.
import ../drill
import ../rules/fields
import ../rules/round { Round }
import ../rules/wording
import ./answer_form { AnswerForm, return_to_answer }
import ./question { Question }
import ./shortcuts { TrapBanner }
import ./solution { Solution }
import ./trace { Trace }

// It holds the shortcut's banner and the question.
const posed_id: HtmlName = "posed"

// `is_showing` is false while she's on another screen.
pub view Exercise(round: Round, is_showing: Bool) {
  var advice: Text? = none

  fn check(typed: Str) {
    checked = fields.check_answer(round.problem, typed)
    @advice = checked.advice
    if checked.mark is some(mark) { drill.answer(mark) }
  }

  // Each problem has an Exercise of its own, however it was dealt. Where these don't all fit on the
  // screen, the later ones win.
  task come_into_view {
    await until is_showing
    Window.scroll_into_view(posed_id)
    Window.scroll_into_view(drill.answer_id)
    question.scroll_into_view()
  }

  problem = round.problem

  <section class="sheet" aria-label="Problem">
    <div id={posed_id} class="posed">
      <TrapBanner round={round} progress={drill.progress}/>
      <Question problem={problem}/>
    </div>
    <AnswerForm
      id={drill.answer_id}
      unknown={wording.unknown(problem)}
      is_count={problem.answered_as().asks_for_count()}
      size={problem.size}
      advice={@advice}
      is_over={round.is_over()}
      on.check={check(value)}
      on.rewrite={@advice = none}
    />
    if not round.is_over() {
      <footer>
        <button class="ghost small" on.click={drill.show_solution()}>"Show the solution"</button>
        <button class="ghost small" on.click={drill.next_problem()}>"Skip"</button>
      </footer>
    }
  </section>
  match round.stage {
    :untried => {}
    :mistaken(mistake) => {
      <Trace key={round.wrong_tries} id="trace" problem={problem} mistake={mistake}>
        view onward(is_walked) {
          if is_walked {
            <button on.click={return_to_answer(drill.answer_id)}>"Correct my answer"</button>
            <button class="primary" autofocus on.click={drill.next_problem()}>
              "Try a fresh problem"
            </button>
          }
        }
      </Trace>
    }
    :solved | :shown => {
      <Solution id="verdict" problem={problem} is_solved={round.stage is :solved}>
        <button
          class="primary"
          aria-describedby="verdict"
          autofocus
          on.click={drill.next_problem()}
        >
          "Next problem"
        </button>
      </Solution>
    }
  }
}
