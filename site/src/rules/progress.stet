// What the drill remembers about a student, and how that chooses her next problem.
import ./dealer { Level }
import ./problem { Form }
import ./slips { Slip, can_happen }

pub table Topic | label: Str {
  products      | "Products"
  inverses      | "Inverses"
  powers        | "Powers"
  orders        | "Order"
  factoring     | "Factoring"
  mixed         | "Mixed"
}

pub table topic_of(form: Form) -> Topic {
  :product                        => :products
  :inverse or :inverse_of_product => :inverses
  :power                          => :powers
  :order or :order_of_product     => :orders
  :into_cycles or :into_swaps     => :factoring
}

pub fn Topic.covers(self, form: Form) -> Bool { self == :mixed or self == topic_of(form) }

// The gentle level leaves out the questions that take two steps.
pub fn Topic.forms(self, level: Level) -> List<Form> {
  Form.all.filter(form => {
    @covers(form) and (level != :gentle or form is not :inverse_of_product | :order_of_product)
  })
}

// A shortcut is cleared by getting this many of its problems right at the first try.
pub const problems_to_clear = 3

pub type Owed = Int where 0 <= it <= problems_to_clear

// A shortcut that she has been caught taking on a question of this form.
pub data Habit { slip: Slip, form: Form, times_caught: Size, owed: Owed }
  where can_happen(slip, form)

// The habits are listed with the most recently caught first. A shortcut has one for each form that
// it was taken on, and the first of those has its total count and its largest debt.
pub data Progress { habits: List<Habit> = [], tried: Size = 0, right: Size = 0 }

// Only the first try at a problem is a pass or a miss, but a slip may come at any try. One that she
// repeats on the same problem is drilled just the same, and isn't counted twice.
pub type Event =
  | passed(trap: Slip?)
  | missed
  | slipped(slip: Slip, form: Form)
  | slipped_again(slip: Slip, form: Form)

pub fn Progress.record(edit self, event: Event) {
  claim @tried == old @tried + if event is :passed(_) | :missed { 1 } else { 0 }
  claim @right == old @right + if event is :passed(_) { 1 } else { 0 }
  claim match event {
    :passed(some(slip)) => is_paid_off(@habits, old @habits, slip)
    :passed(none) | :missed => @habits == old @habits
    :slipped(slip, form) => is_caught(self, old self, slip, form, is_repeat: false)
    :slipped_again(slip, form) => is_caught(self, old self, slip, form, is_repeat: true)
  }

  // She's never let off a problem, in any topic, except by passing one for that shortcut.
  claim every habit in old @habits { event == :passed(habit.slip) or @still_owes(habit) }

  match event {
    :passed(trap) => {
      @tried += 1
      @right += 1
      if trap is some(slip) { @pay_off(slip) }
    }
    :missed => @tried += 1
    :slipped(slip, form) => @catch_taking(slip, form, (@habit(slip)?.times_caught else 0) + 1)

    // She may have started over in another tab since the first time.
    :slipped_again(slip, form) => @catch_taking(slip, form, @habit(slip)?.times_caught else 1)
  }
}

pub fn Progress.record_all(edit self, events: [Event]) {
  claim @follows_from(old self, events)

  for event in events { @record(event) }
}

// All that homework does to her progress.
pub fn Progress.owe(edit self, slip: Slip, form: Form, is_repeat: Bool) {
  claim is_caught(self, old self, slip, form, is_repeat)

  // Her score is as it was, and she owes no less of anything.
  claim @is_scored(old self, 0, 0)
  claim every habit in old @habits { @still_owes(habit) }

  @record(if is_repeat { :slipped_again(slip, form) } else { :slipped(slip, form) })
}

// What `record` does, for the few events that one answer can bring.
spec fn Progress.follows_from(self, before: Progress, events: [Event]) -> Bool {
  match events {
    [] => self == before
    [:missed] => @is_scored(before, 1, 0) and @habits == before.habits
    [:passed(none)] => @is_scored(before, 1, 1) and @habits == before.habits
    [:passed(some(slip))] => @is_scored(before, 1, 1) and is_paid_off(@habits, before.habits, slip)
    [:slipped(slip, form)] =>
      @is_scored(before, 0, 0) and is_caught(self, before, slip, form, is_repeat: false)
    [:slipped_again(slip, form)] =>
      @is_scored(before, 0, 0) and is_caught(self, before, slip, form, is_repeat: true)
    [:missed, :slipped(slip, form)] =>
      @is_scored(before, 1, 0) and is_caught(self, before, slip, form, is_repeat: false)
    else => true
  }
}

spec fn Progress.still_owes(self, before: Habit) -> Bool {
  before.owed == 0 or any habit in @habits {
    habit.slip == before.slip and habit.form == before.form and habit.owed >= before.owed
  }
}

pub spec fn Progress.is_scored(self, before: Progress, tries: Int, passes: Int) -> Bool {
  @tried == before.tried + tries and @right == before.right + passes
}

// She owes one problem fewer for this shortcut, if she owed any, and nothing else has changed.
pub spec fn is_paid_off(now: [Habit], before: [Habit], slip: Slip) -> Bool {
  now.size == before.size and every at in 0..now.size {
    now[at].slip == before[at].slip
      and now[at].form == before[at].form
      and now[at].times_caught == before[at].times_caught
      and now[at].owed
        == if before[at].slip == slip { max(before[at].owed - 1, 0) } else { before[at].owed }
  }
}

// The shortcut is at the head of her list with the full three to go, and the others are as they
// were.
pub spec fn is_caught(
  now: Progress,
  before: Progress,
  slip: Slip,
  form: Form,
  is_repeat: Bool,
) -> Bool {
  so_far = before.habit(slip)?.times_caught
  now.habits.first() is some(latest)
    and latest.slip == slip
    and latest.form == form
    and latest.owed == 3
    and latest.times_caught == (if is_repeat { so_far else 1 } else { (so_far else 0) + 1 })
    and now.habits[1..] == before.habits.filter(habit => (habit.slip, habit.form) != (slip, form))
}

fn Progress.pay_off(edit self, slip: Slip) {
  for edit habit in @habits {
    if habit.slip == slip and habit.owed > 0 { habit.owed -= 1 }
  }
}

fn Progress.catch_taking(edit self, slip: Slip, form: Form, times_caught: Size) {
  // Her very next problem is aimed at this slip, unless she changes the topic.
  claim every topic: Topic {
    if topic.covers(form) { @due(topic) is some(habit) and habit.slip == slip }
  }

  @habits.retain(habit => habit.slip != slip or habit.form != form)
  @habits.insert(0, Habit { slip, form, times_caught, owed: problems_to_clear })
}

pub fn Progress.habit(self, slip: Slip) -> Habit? {
  @habits.first_where(habit => habit.slip == slip)
}

// The habit that the next problem in this topic should be aimed at.
pub fn Progress.due(self, topic: Topic) -> Habit? {
  // No shortcut that she owes problems for is forgotten, and none that she has cleared comes back.
  claim match result {
    some(habit) => @habits.has(habit) and habit.owed > 0 and topic.covers(habit.form)
    none => every habit in @habits { habit.owed == 0 or not topic.covers(habit.form) }
  }

  @habits.first_where(habit => habit.owed > 0 and topic.covers(habit.form))
}

test "a slip is cleared by three passes at its own problems, and by nothing else" {
  var progress = Progress {}
  progress.record(:slipped(:backward, :product))
  for event in [Event.passed(none), :passed(Slip.one_cycle), :missed] { progress.record(event) }
  expect progress.due(:products)?.owed == 3
  for _ in 0..3 { progress.record(:passed(Slip.backward)) }
  expect progress.due(:mixed) is none and progress.habit(:backward)?.owed == 0
  expect (progress.right, progress.tried) == (5, 6)
}

test "slipping again starts the count over" {
  var progress = Progress {}
  for event in [
    Event.slipped(:backward, :product),
    :passed(Slip.backward),
    :slipped(:backward, :into_swaps),
  ] {
    progress.record(event)
  }

  expect progress.habits == [
    Habit { slip: :backward, form: :into_swaps, times_caught: 2, owed: 3 },
    Habit { slip: :backward, form: :product, times_caught: 1, owed: 2 },
  ]
}

test "the latest slip comes first, within the topic that she chose" {
  var progress = Progress {}
  progress.record(:slipped(:backward, :product))
  progress.record(:slipped(:added_lengths, :order))
  expect progress.due(:mixed)?.slip == Slip.added_lengths
  expect progress.due(:products)?.slip == Slip.backward
  expect progress.due(:powers) is none
}

test "every topic has something to ask at every level" (topic: Topic, level: Level) {
  expect not topic.forms(level).is_empty()
}
