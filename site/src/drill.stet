// The drill's state. Other files can read it, and change it only by calling the functions here.
import json { Json }
import storage
import ./rules/dealer { Level, questions_remembered }
import ./rules/direction { Direction }
import ./rules/marking { Mark }
import ./rules/problem { Form, Question }
import ./rules/progress { Event, Progress, Topic, topic_of }
import ./rules/round { Choices, Round }
import ./rules/slips { Slip }

// The direction is none until she has said which one her course uses.
data Saved {
  direction: Direction? = none,
  topic: Topic = :products,
  level: Level = :gentle,
  progress: Progress = Progress {},
}

Saved is Json

// The id of the field that takes the focus for a new problem.
pub const answer_id: HtmlName = "answer"

live store = storage.slot("permutation-drill", Saved {})

pub live course_direction = @store.value.direction
pub live progress = @store.value.progress

// Each tab has its own topic and level, and starts with the last that were chosen.
pub var topic = @store.value.topic
pub var level = @store.value.level

pub var current: Round? = none
pub var rounds_dealt = 0
var recent: List<Question> = []

// After every event, the problem that's showing is in the course's direction and in her topic.
tested claim if @current is some(round) and @course_direction is some(direction) {
  round.problem.direction == direction and @topic.covers(round.problem.answered_as())
}

// This deals the first problem. It also deals a new one when the direction changes, even in another
// tab, so that nothing on the page is left in the old direction.
task follow_direction {
  run while @course_direction is not none
  restart on @course_direction

  next_problem()
}

pub fn next_problem() {
  deal()
  Window.focus(answer_id)
}

pub fn practice(slip: Slip, form: Form) {
  set_topic(topic_of(form))
  deal(aim: (slip, form))
  Window.focus(answer_id)
}

fn deal(aim: (Slip, Form)? = none) {
  direction = @course_direction else return
  choices = Choices { topic: @topic, level: @level, direction }
  seed = Random.below(1_000_000_000)
  next = match aim {
    some((slip, form)) => Round.aimed_at(slip, form, choices, @recent, seed)
    none => Round.next(@progress, choices, @recent, seed)
  }

  @recent = @recent.last_items(questions_remembered - 1).list() + [next.problem.question]
  @current = next
  @rounds_dealt += 1
}

pub fn answer(mark: Mark) {
  if edit @current is some(playing) { save(playing.answer(mark)) }
}

pub fn show_solution() {
  if edit @current is some(playing) { save(playing.give_up()) }
}

pub fn owe(slip: Slip, form: Form, is_repeat: Bool) {
  @store.change(saved => saved.progress.owe(slip, form, is_repeat))
}

fn save(events: [Event]) { @store.change(saved => saved.progress.record_all(events)) }

pub fn choose_direction(direction: Direction) {
  @store.change(saved => saved.direction = direction)
}

pub fn choose_topic(chosen: Topic) {
  if chosen == @topic { return }
  set_topic(chosen)

  // The focus stays where it is, since she may be going along the topics with the arrow keys.
  deal()
}

fn set_topic(chosen: Topic) {
  @topic = chosen
  @store.change(saved => saved.topic = chosen)
}

pub fn choose_level(chosen: Level) {
  if chosen == @level { return }
  @level = chosen
  @store.change(saved => saved.level = chosen)
  next_problem()
}

pub fn forget_progress() {
  @store.change(saved => saved.progress = Progress {})
  next_problem()
}
