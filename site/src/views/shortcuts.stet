// Her score, and the shortcuts that she has been caught taking.
import icons { Icon }
import widgets/dialog
import ../drill
import ../rules/progress { Habit, Progress, Topic, problems_to_clear, topic_of }
import ../rules/round { Round }
import ../rules/slips { Slip }

pub view Shortcuts(progress: Progress) {
  action start_over() {
    skip if running

    detail = "This forgets your score and your shortcuts, and keeps your course's direction."
    if await dialog.confirm(
      "Start over?",
      detail: detail,
      accept: "Forget them",
      is_destructive: true,
    ) {
      drill.forget_progress()
    }
  }

  <Tally progress={progress}>
    view whereabouts(topic) {
      if drill.topic != topic and drill.topic != :mixed {
        <button class="link small" on.click={drill.choose_topic(topic)}>
          "Practice in {topic.label}"
        </button>
      }
    }
    view actions() {
      // Homework can leave her with shortcuts and no score.
      if progress.tried > 0 or not progress.habits.is_empty() {
        <button class="link small" on.click={start_over()}>"Start over"</button>
      }
    }
  </Tally>
}

// `whereabouts` follows each shortcut that she owes problems for, given the topic that they're in.
pub view Tally(progress: Progress, whereabouts: view(Topic), actions: view()) {
  <aside class="sheet" aria-label="Your progress">
    <div>
      <h2>"Tempting shortcuts"</h2>
      <p class="muted">
        "Take one, and you'll get problems that it fails on, until you've solved {problems_to_clear} at the first try."
      </p>
    </div>
    <ul>
      for slip in Slip.all {
        <Shortcut slip={slip} habit={progress.habit(slip)} whereabouts={whereabouts}/>
      }
    </ul>
    <footer>
      if progress.tried > 0 {
        <p class="score">
          <strong>"{progress.right} of {progress.tried}"</strong>" right first time"
        </p>
      }
      actions()
    </footer>
  </aside>
}

view Shortcut(slip: Slip, habit: Habit?, whereabouts: view(Topic)) {
  <li class.owing={(habit?.owed else 0) > 0} class.cleared={habit?.owed == 0}>
    <Icon
      name={match habit?.owed {
        none => icons.circle_dashed
        some(0) => icons.circle_check
        some(_) => icons.target
      }}
    />
    <div>
      <span class="title">{slip.title}</span>
      if habit is some(caught) {
        <small>
          "Caught {caught.times_caught.with_noun("time", "times")} · "
          if caught.owed == 0 { "cleared" } else { "{caught.owed} to go" }
        </small>
        if caught.owed > 0 { whereabouts(topic_of(caught.form)) }
      }
    </div>
  </li>
}

// Says which shortcut a problem was chosen to defeat, and how far she is from clearing it.
pub view TrapBanner(round: Round, progress: Progress) {
  slip = round.trap else return
  passed = problems_to_clear - (progress.habit(slip)?.owed else return)

  <p class="trap" class.cleared={passed == problems_to_clear}>
    if passed == problems_to_clear {
      "You've cleared it: no more {slip.title.lower_ascii()}."
    } else {
      "On this one, {slip.title.lower_ascii()} won't work."
    }
    <span class="pips" role="img" aria-label="{passed} of {problems_to_clear} solved">
      for pip in 0..problems_to_clear { <i class.earned={pip < passed}></i> }
    </span>
  </p>
}
