// One round of the drill: the question, her answer, and what comes of it.
import ../drill
import ../rules/marking
import ../rules/round { Round }
import ../rules/wording
import ./question { Question }
import ./shortcuts { TrapBanner }
import ./solution { Solution }
import ./trace { Trace }

pub view Exercise(round: Round) {
  var typed = ""

  // Why what's typed couldn't be marked.
  var advice: Text? = none

  fn check() {
    mark = marking.mark(round.problem, @typed) catch unreadable {
      @advice = unreadable.advice()
      return
    }

    @advice = wording.unfinished(mark)
    drill.answer(mark)
  }

  <section class="sheet" aria-label="Problem">
    <TrapBanner round={round} record={drill.record}/>
    <Question problem={round.problem}/>
    <form class="answer" on.submit={check()}>
      <span class="math" aria-hidden="true">"{wording.unknown(round.problem)} ="</span>
      <input
        id="answer"
        class="math"
        aria-label="Your answer"
        aria-describedby="advice"
        autocomplete="off"
        autocapitalize="off"
        spellcheck="false"
        maxlength="100"
        autofocus
        disabled={round.is_over()}
        value={edit @typed}
        on.input={@advice = none}
      />
      <button class="primary" disabled={round.is_over()}>"Check"</button>
    </form>
    <p id="advice" class="advice" role="status">{@advice else ""}</p>
    if not round.is_over() {
      <div class="row">
        <button class="ghost small" on.click={drill.show_solution()}>"Show the solution"</button>
        <button class="ghost small" on.click={drill.next_problem()}>"Skip"</button>
      </div>
    }
  </section>
  match round.stage {
    :untried => {}
    :mistaken(mistake) => <Trace key={round.wrong_tries} problem={round.problem} mistake={mistake}/>
    :solved | :shown => <Solution round={round}/>
  }
}
