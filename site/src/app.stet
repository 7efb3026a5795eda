import widgets/dialog
import widgets/tabs
import ./drill
import ./rules/dealer { Level }
import ./rules/direction { Direction }
import ./rules/progress { Topic }
import ./views/exercise { Exercise }
import ./views/shortcuts { Shortcuts }

view Page() {
  <header class="masthead">
    <h1>"Composing Permutations " <em>"by Hand"</em></h1>
  </header>
  <main>
    if drill.course_direction is none {
      for choice in Direction.all {
        <button on.click={drill.choose_direction(choice)}>"Multiply {choice.label}"</button>
      }
    } else {
      <Drill/>
    }
  </main>
  <dialog.ConfirmDialog/>
}

view Drill() {
  <div class="choices">
    <tabs.Tabs
      id="topics"
      aria-label="Topic"
      items={Topic.all}
      selected={drill.topic}
      on.select={drill.choose_topic(value)}
    >
      view label(topic) { {topic.label} }
    </tabs.Tabs>
    <div class="segmented" role="group" aria-label="Level">
      for level in Level.all {
        <button aria-pressed={level == drill.level} on.click={drill.choose_level(level)}>
          {level.label}
        </button>
      }
    </div>
  </div>
  <tabs.Panel id="topics" class="desk">
    <div class="work">
      if drill.current is some(round) { <Exercise key={drill.rounds_dealt} round={round}/> }
    </div>
    <Shortcuts record={drill.record}/>
  </tabs.Panel>
}
