import icons { Icon }
import widgets/dialog
import widgets/tabs
import ./drill
import ./rules/dealer { Level }
import ./rules/direction { Direction }
import ./rules/fields
import ./rules/marking
import ./rules/notation
import ./rules/progress { Topic }
import ./rules/round { Round }
import ./views/directions { Directions, Welcome }
import ./views/exercise { Exercise }
import ./views/homework { Homework }
import ./views/shortcuts { Shortcuts }
import ./views/workbench { Workbench }

// These hold for every handler and task on the page, including any that's added later.
claim before drill.answer(mark) {
  any marking.mark(_, _) returned marked { marked == mark }
}

claim before drill.forget_progress() { dialog.confirm returned true }
claim never uses dealer.deal except [Round.next, Round.aimed_at]

// Her text is read only by way of fields.stet, which refuses it if it's too long.
claim never uses notation.read_count except [fields.check_answer]

claim never uses notation.read_cycles except [
  fields.check_answer,
  fields.read_cycles,
  fields.cycles_so_far,
]

table Screen | label: Str {
  drill      | "Drill"
  workbench  | "Workbench"
  homework   | "Homework"
}

view Page() {
  var screen = Screen.drill
  var opened: List<Screen> = [:drill]

  fn show(chosen: Screen) {
    @screen = chosen
    if not @opened.has(chosen) { @opened.push(chosen) }
  }

  <header class="masthead">
    <h1>"Composing Permutations " <em>"by Hand"</em></h1>
    if drill.course_direction is some(direction) {
      <nav class="segmented">
        for choice in Screen.all {
          <button aria-pressed={choice == @screen} on.click={show(choice)}>{choice.label}</button>
        }
      </nav>
      <DirectionButton direction={direction}/>
    }
  </header>
  <main>
    if drill.course_direction is some(direction) {
      // A screen that she leaves is only hidden, so that it keeps a half-written answer or a
      // half-walked trace.
      <div class="drill" hidden={@screen != :drill}><Drill is_showing={@screen == :drill}/></div>
      if @opened.has(:workbench) {
        <div hidden={@screen != :workbench}><Workbench direction={direction}/></div>
      }
      if @opened.has(:homework) {
        <div class="homework" hidden={@screen != :homework}>
          <Homework on.drill={show(:drill)}/>
        </div>
      }
    } else {
      <Welcome on.choose={drill.choose_direction(value)}/>
    }
  </main>
  <dialog.ConfirmDialog/>
}

view DirectionButton(direction: Direction) {
  var is_choosing = false

  <button aria-haspopup="dialog" on.click={@is_choosing = true}>
    <Icon name={icons.arrow_left_right}/>
    <span><span class="wide-only">"Multiplying "</span>{direction.label}</span>
  </button>
  if @is_choosing {
    <dialog.Dialog
      class="wide-dialog"
      aria-label="Your course's direction"
      on.close={@is_choosing = false}
    >
      <h2>"Which way does your course multiply?"</h2>
      <p class="muted">"If you change it, the drill deals a new problem."</p>
      <Directions
        chosen={direction}
        on.choose={
          drill.choose_direction(value)
          @is_choosing = false
        }
      />
    </dialog.Dialog>
  }
}

view Drill(is_showing: Bool) {
  <div class="choices">
    <tabs.Tabs
      id="topics"
      aria-label="Topic"
      items={Topic.all}
      selected={drill.topic}
      on.select={drill.choose_topic(value)}
    >
      view label(topic) { {topic.label} }
    </tabs.Tabs>
    <div class="segmented" role="group" aria-label="Level">
      for level in Level.all {
        <button aria-pressed={level == drill.level} on.click={drill.choose_level(level)}>
          {level.label}
        </button>
      }
    </div>
  </div>
  <tabs.Panel id="topics" class="desk">
    <div class="work">
      if drill.current is some(round) {
        <Exercise key={drill.rounds_dealt} round={round} is_showing={is_showing}/>
      }
    </div>
    <Shortcuts progress={drill.progress}/>
  </tabs.Panel>
}
