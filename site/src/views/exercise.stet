// One round of the drill: the question, her answer, and what comes of it.
import ../drill
import ../rules/marking
import ../rules/notation
import ../rules/round { Round }
import ../rules/wording
import ./answer_form { AnswerForm }
import ./question { Question }
import ./shortcuts { TrapBanner }
import ./solution { Solution }
import ./trace { Trace }

pub view Exercise(round: Round) {
  var advice: Text? = none

  fn check(typed: Str) {
    mark = {
      notation.check_length(typed)
      marking.mark(round.problem, typed)
    } catch unreadable {
      @advice = unreadable.advice()
      return
    }

    @advice = wording.unfinished(mark)
    drill.answer(mark)
  }

  problem = round.problem

  <section class="sheet" aria-label="Problem">
    <TrapBanner round={round} record={drill.record}/>
    <Question problem={problem}/>
    <AnswerForm
      id="answer"
      unknown={wording.unknown(problem)}
      is_count={problem.form().asks_for_count()}
      size={problem.size}
      advice={@advice}
      is_over={round.is_over()}
      on.check={check(value)}
      on.rewrite={@advice = none}
    />
    if not round.is_over() {
      <footer>
        <button class="ghost small" on.click={drill.show_solution()}>"Show the solution"</button>
        <button class="ghost small" on.click={drill.next_problem()}>"Skip"</button>
      </footer>
    }
  </section>
  match round.stage {
    :untried => {}
    :mistaken(mistake) => {
      <Trace key={round.wrong_tries} id="trace" problem={problem} mistake={mistake}>
        view onward(is_walked) {
          if is_walked {
            <button on.click={Window.focus("answer")}>"Correct my answer"</button>
            <button class="primary" autofocus on.click={drill.next_problem()}>
              "Try a fresh problem"
            </button>
          }
        }
      </Trace>
    }
    :solved | :shown => {
      <Solution id="verdict" problem={problem} is_solved={round.stage is :solved}>
        <button
          class="primary"
          aria-describedby="verdict"
          autofocus
          on.click={drill.next_problem()}
        >
          "Next problem"
        </button>
      </Solution>
    }
  }
}
