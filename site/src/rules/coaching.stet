// What the page says about a wrong answer, before, during and after the trace. Where her own
// problem needs other words, they come from homework_wording.stet.
import ./cycles { Cycle }
import ./homework_wording
import ./journey { Journey }
import ./layering { Layer }
import ./marking { Mistake }
import ./notation
import ./permutation { Point }
import ./problem { Form, Problem }
import ./wording

pub fn her_answer(mistake: Mistake) -> Text {
  if mistake.answer is :count(count) { "{count}" } else { notation.write_cycles(mistake.written) }
}

pub fn diagnosis(problem: Problem, mistake: Mistake) -> Text {
  slip = mistake.slip
    else return "That isn't a shortcut that this page knows, but one number will show where it goes astray."
  if problem.question is :homework(own)
      and homework_wording.diagnosis(own, slip, mistake.answer) is some(said) {
    return said
  }

  lengths = cycles.lengths_of(problem.target()).map(length => "{length}")
  match slip {
    :backward => backward(problem)
    :one_cycle => stopped_early(problem.answered_as(), wording.subject(problem))
    :added_lengths => {
      :count(sum) = mistake.answer else panic("a sum of lengths is a count")
      fixed_points = " + 1".repeat(sum - cycles.lengths_of(problem.target()).sum())
      "That's {lengths.join(" + ")}{fixed_points}. But the cycles don't take turns. They all move at once, and have to be home at once."
    }
    :multiplied_lengths => {
      "That's {lengths.join(" × ")}. But some of the lengths share a factor, so the cycles meet at home sooner."
    }
    :wrong_way_round => wrong_way_round(problem)
    :not_multiplied_out => {
      "That's the least common multiple of the lengths in σ and τ. The rule is only for disjoint cycles, and these overlap, so multiply them first."
    }
  }
}

fn backward(problem: Problem) -> Text {
  match problem.answered_as() {
    :into_swaps => {
      "Those swaps make {wording.subject(problem)} if they're read {problem.direction.opposite().label}, but your course multiplies {problem.direction.label}."
    }
    :inverse_of_product => "That's the inverse of τσ. {wording.which_acts_first(problem.direction)}"
    else => "That's τσ. {wording.which_acts_first(problem.direction)}"
  }
}

fn stopped_early(form: Form, name: Str) -> Text {
  match form {
    :order | :order_of_product =>
      "That many repeats bring one cycle home, but every cycle has to be home at once."
    :into_swaps =>
      "Those swaps make part of {name}, but every one of its cycles needs swaps of its own."
    :power => "What you have is right, but there's more. Follow every number, in every cycle of σ."
    else => "What you have is right, but there's more. When a cycle closes, start again from a number that's left."
  }
}

fn wrong_way_round(problem: Problem) -> Text {
  match problem.question {
    :power(_, exponent) => {
      "That's σ{notation.superscript(-exponent)}. A negative power goes round each cycle the other way."
    }
    :into_cycles(_) => "That reads from the bottom row up. Each number goes to the one below it."
    else => "That's the shuffle itself. Its inverse goes round each cycle the other way."
  }
}

// Says why the diagram has the layers that it has, where that isn't plain.
pub fn setup(problem: Problem, mistake: Mistake, trace: Journey) -> Text? {
  said = [about_layers(problem, trace), laps_left_out(mistake, trace)].filter_map(part => part)
  if said.is_empty() { none } else { said.join(" ") }
}

fn about_layers(problem: Problem, trace: Journey) -> Text? {
  match problem.question {
    :inverse(_) | :inverse_of_product(_) =>
      "If your answer is the inverse, it will bring {trace.start} back."
    :power(sigma, exponent) => wording.cancelled_repeats(sigma, exponent)
    :homework(own) => homework_wording.about_layers(own)
    else => none
  }
}

fn laps_left_out(mistake: Mistake, trace: Journey) -> Text? {
  :count(count) = mistake.answer else return none
  if count <= trace.layers.size or trace.end() == trace.start { return none }
  "Whole laps of its cycle change nothing, so your {count} repeats come to {trace.layers.size}."
}

// What heads each layer in the trace for an order.
pub fn name_of_repeat(problem: Problem) -> Text {
  if problem.question is :homework(own) and homework_wording.stand_in(own) is some(letter) {
    return letter
  }

  wording.subject(problem)
}

// A layer's name, with its cycles where they'd help her to take the next step.
pub fn layer_in_full(problem: Problem, layer: Layer) -> Text {
  if hides_its_cycles(problem, layer) {
    return homework_wording.inverse_of(layer_in_full(problem, layer.undone()))
  }

  is_spelled_out = layer.label is not :named(_) and not layer.is_inverse

  // Writing out σ's cycles would answer the question that asks for them.
  if is_spelled_out or problem.answered_as() == :into_cycles { return layer.name() }
  "{layer.name()} = {notation.write_cycles(cycles_shown(layer))}"
}

// A step's question and its hint both take their cycles from here, so that they're spelled alike.
fn cycles_shown(layer: Layer) -> List<Cycle> {
  claim cycles.is_notation_for(result, layer.sigma)

  if layer.label is :cycle(cycle) and not layer.is_inverse { return [cycle] }
  cycles.cycles_of(layer.sigma)
}

// Her homework may be no more than one inverse, and then its cycles would be the solution.
fn hides_its_cycles(problem: Problem, layer: Layer) -> Bool {
  layer.is_inverse and problem.question is :homework(_)
}

pub fn step_hint(problem: Problem, layer: Layer, from: Point) -> Text {
  to = layer.sigma.image(from)
  if problem.answered_as() == :into_cycles {
    return "Find {from} in the top row: {to} is below it."
  }

  is_hidden = hides_its_cycles(problem, layer)
  all = cycles_shown(if is_hidden { layer.undone() } else { layer })
  cycle = all.first_where(each => each.points.size > 1 and each.points.has(from))
    else return "Nothing here moves {from}, so it stays where it is."
  if is_hidden {
    homework_wording.inverse_hint(cycle, from, to)
  } else if cycle.points.last() == from {
    "{from} is last in {notation.write_cycle(cycle)}, so it wraps round to {to}."
  } else {
    "In {notation.write_cycle(cycle)}, {from} is followed by {to}."
  }
}

// What the journey has shown.
pub fn conclusion(problem: Problem, mistake: Mistake, trace: Journey) -> Text {
  (start, end) = (trace.start, trace.end())
  if mistake.answer is :count(count) { return count_conclusion(problem, count, trace) }
  match problem.answered_as() {
    :inverse | :inverse_of_product =>
      "An inverse has to bring {start} back, but with yours it ends at {end}."
    :into_swaps => "Your product {sends(start, end)}, but {wording.subject(problem)} {sends(start, trace.expected)}."
    else => "So {wording.unknown(problem)} {sends(start, end)}, but your answer {sends(start, trace.expected)}."
  }
}

fn sends(from: Point, to: Point) -> Text {
  if from == to { "leaves {from} where it is" } else { "sends {from} to {to}" }
}

fn count_conclusion(problem: Problem, count: Int, trace: Journey) -> Text {
  lap = cycles.orbit(problem.target(), trace.start).points.size
  rhythm = "{trace.start} is home every {if lap == 1 { "repeat" } else { "{lap} repeats" }}"
  if trace.end() == trace.start {
    "{rhythm}. Your {count} does bring every number home, but a smaller count does too."
  } else {
    "{rhythm}. After your {count}, it's at {trace.end()}, so the start isn't restored."
  }
}
