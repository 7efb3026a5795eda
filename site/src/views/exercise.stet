// One round of the drill: the question, her answer, and what comes of it.
import browser
import ../drill
import ../rules/marking
import ../rules/notation
import ../rules/problem { Problem }
import ../rules/round { Round }
import ../rules/typing { Selection }
import ../rules/wording
import ./keypad { Keypad }
import ./question { Question }
import ./rings { Rings }
import ./shortcuts { TrapBanner }
import ./solution { Solution }
import ./trace { Trace }

pub view Exercise(round: Round) {
  <section class="sheet" aria-label="Problem">
    <TrapBanner round={round} record={drill.record}/>
    <Question problem={round.problem}/>
    <AnswerForm problem={round.problem} is_over={round.is_over()}/>
    if not round.is_over() {
      <footer>
        <button class="ghost small" on.click={drill.show_solution()}>"Show the solution"</button>
        <button class="ghost small" on.click={drill.next_problem()}>"Skip"</button>
      </footer>
    }
  </section>
  match round.stage {
    :untried => {}
    :mistaken(mistake) => <Trace key={round.wrong_tries} problem={round.problem} mistake={mistake}/>
    :solved | :shown => <Solution round={round}/>
  }
}

view AnswerForm(problem: Problem, is_over: Bool) {
  var typed = ""

  // Why what's typed couldn't be marked.
  var advice: Text? = none

  fn check() {
    mark = {
      notation.check_length(@typed)
      marking.mark(problem, @typed)
    } catch unreadable {
      @advice = unreadable.advice()
      return
    }

    @advice = wording.unfinished(mark)
    drill.answer(mark)
  }

  fn press(key: typing.Key) {
    selection = selection_in_answer()
    (before, after) = (selection else Selection { before: @typed }).press(key)
    @typed = before + after
    if selection is not none { Window.place_caret("answer", before) }
    @advice = none
  }

  is_count = problem.form().asks_for_count()

  <form class="answer" hidden={is_over and @typed.is_blank()} on.submit={check()}>
    <span class="math" aria-hidden="true">"{wording.unknown(problem)} ="</span>
    <input
      id="answer"
      class="math"
      aria-label="Your answer"
      aria-describedby="advice"
      inputmode={if is_count { "numeric" } else { "none" }}
      autocomplete="off"
      spellcheck="false"
      disabled={is_over}
      value={edit @typed}
      on.input={@advice = none}
    />
    if not is_over { <button class="primary">"Check"</button> }
  </form>
  <p id="advice" class="advice" role="status">
    if not is_over { {@advice else ""} }
  </p>
  if not is_count and not is_over {
    <div class="writing">
      <Keypad size={problem.size} on.press={press(value)}/>
      <div class="draft"><Rings written={typing.cycles_so_far(@typed, problem.size)}/></div>
    </div>
  }
}

// This is none unless the field has the focus, since she can't see its caret otherwise.
fn selection_in_answer() -> Selection? {
  field = try document.query_selector("#answer:focus")?.as<HTMLInputElement>()
  text = field.value

  // The browser counts in UTF-16 units.
  start = String.slice(text, 0, try field.selection_start).size
  end = String.slice(text, 0, try field.selection_end).size
  Selection { before: text[..start], selected: text[start..end], after: text[end..] }
}
