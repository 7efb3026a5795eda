// She enters a problem from her textbook, answers it, and is marked and traced.
import ../drill
import ../notebook { Outcome }
import ../rules/entry { Reading }
import ../rules/formula { Name }
import ../rules/homework { Asked }
import ../rules/homework_wording
import ../rules/permutation { last_point }
import ./answer_form { AnswerForm, return_to_answer }
import ./shortcuts { Tally }
import ./solution { Solution }
import ./trace { Trace }

// `on.drill` is called once a problem is waiting for her in the drill.
pub view Homework(on.drill) {
  reading = notebook.reading else return
  is_count = notebook.entered.asked == :order

  <div class="desk">
    <div class="work">
      <section class="sheet" aria-label="Your homework">
        <h2>"Enter a problem from your textbook."</h2>
        <Fields reading={reading}/>
        <AnswerForm
          id="homework-answer"
          unknown={if is_count { "order" } else { "" }}
          is_count={is_count}
          size={last_point}
          advice={notebook.advice}
          on.check={notebook.check(value)}
          on.rewrite={notebook.rewrite_answer()}
        />
        if reading is :posed(_) and notebook.outcome?.feedback is not some(:right | :solution) {
          <footer>
            <button class="ghost small" on.click={notebook.show_solution()}>
              "Show the solution"
            </button>
          </footer>
        }
      </section>
      if notebook.outcome is some(outcome) {
        <Marked key={notebook.answers_marked} outcome={outcome} on.drill={on.drill()}/>
      }
    </div>
    <Tally progress={drill.progress}>
      view whereabouts(topic) { <span class="owed-in">"Owed in {topic.label}"</span> }
      view actions() {}
    </Tally>
  </div>
}

view Fields(reading: Reading) {
  <div class="field">
    <Field
      id="homework-problem"
      aria-label="Your problem"
      aria-describedby="reading"
      text={notebook.entered.problem}
      on.write={notebook.write_problem(value)}
    />
    <small class="muted">
      "Use cycles, brackets and exponents such as ^-1. Type s, t and r for σ, τ and ρ, and define those you need."
    </small>
  </div>
  <div class="definitions">
    for name in Name.all {
      <div class="field">
        <div class="entry">
          <span class="math" aria-hidden="true">"{name.symbol} ="</span>
          <Field
            aria-label="Define {name.symbol}"
            aria-describedby="refusal-{name.name}"
            text={notebook.entered.definition(name)}
            on.write={notebook.define(name, value)}
          />
        </div>
        <p id="refusal-{name.name}" class="refusal" role="status">
          {notebook.entered.refusal_of(name)?.advice() else ""}
        </p>
      </div>
    }
  </div>
  <div class="segmented" role="group" aria-label="What's asked">
    for asked in Asked.all {
      <button aria-pressed={asked == notebook.entered.asked} on.click={notebook.ask_for(asked)}>
        {asked.label}
      </button>
    }
  </div>
  <div id="reading" class="reading" role="status">
    match reading {
      :posed(own) => {
        <p class="math as-read">{own.text}</p>
        <p class="math where">{homework_wording.definitions(own)}</p>
      }
      :refused(why) => <p class={if why == :blank { "muted" } else { "refusal" }}>
        {why.advice()}
      </p>
    }
  </div>
}

// A phone's keyboard would otherwise capitalize "sts", or correct it to a word.
view Field(text: Str, on.write: Text, ...input) {
  <input
    class="math"
    autocomplete="off"
    autocapitalize="none"
    autocorrect="off"
    spellcheck="false"
    value={text}
    on.input={on.write(value)}
    ...
  />
}

view Marked(outcome: Outcome, on.drill) {
  if outcome.feedback is :trace(mistake) {
    <Trace id="homework-trace" problem={outcome.problem} mistake={mistake}>
      view onward(is_walked) {
        if is_walked {
          <button on.click={return_to_answer("homework-answer")}>"Correct my answer"</button>
        }
        if mistake.slip is some(slip) {
          <button
            class="primary"
            on.click={
              drill.practice(slip, slip.owed_in(outcome.problem))
              on.drill()
            }
          >
            "Drill this shortcut"
          </button>
        }
      }
    </Trace>
  } else {
    <Solution
      id="homework-verdict"
      problem={outcome.problem}
      is_solved={outcome.feedback is :right}
    >
      <button
        aria-describedby="homework-verdict"
        autofocus
        on.click={Window.focus("homework-problem")}
      >
        "Enter another problem"
      </button>
    </Solution>
  }
}
