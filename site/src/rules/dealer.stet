// Making up problems. Candidates are drawn at random until one is worth asking.
import random { Rng }
import ./cycles { Cycle }
import ./direction { Direction }
import ./permutation { Permutation, Point }
import ./problem { Answer, Asymmetric, Exponent, Form, Pair, Problem, Question }
import ./slips { Slip }

pub table Level | label: Str | size: Point {
  gentle        | "Gentle"   | 5
  standard      | "Standard" | 7
  hard          | "Hard"     | 9
}

// `trap` is a shortcut that has to fail on the problem.
pub data Request { form: Form, level: Level, direction: Direction, trap: Slip? = none }

// The string diagram of a power has a layer for each repeat, and more than this would be a chore.
const max_layers = 5

// A question isn't asked again until this many others have been. Some requests have only twenty.
pub const questions_remembered = 11

// A test checks that even the rarest kind of problem takes only a small part of this.
const max_tries = 20_000

// Returns a problem that isn't one of the `recent` ones.
pub fn deal(request: Request, recent: [Question], seed: Int) -> Problem {
  claim result.direction == request.direction and result.answered_as() == request.form
  claim not recent.has(result.question)

  // Only homework can hold factors that commute, or swaps that read the same both ways.
  claim result.question is not :homework(_)
  claim result.fits_its_size() and result.size >= request.level.size
  claim if request.trap is some(slip) { slip.fails_on(result) }
  claim slips.names_every_slip(result) and result.target() != permutation.identity()

  // She can take the shortcut, but she can't get it right that way, which is what the problem is
  // for.
  claim if request.trap is some(slip) {
    (any answer: Answer { slip.leads_to(result, answer) })
      and not slip.leads_to(result, result.solution())
  }

  var rng = random.new(seed)
  for _ in 0..max_tries {
    problem = try_once(edit rng, request) else continue
    if not recent.has(problem.question) { return problem }
  }

  panic("no problem fits the request")
}

fn try_once(edit rng: Rng, request: Request) -> Problem? {
  size = size_for(request)
  question = try draw_question(edit rng, request, size)
  problem = Problem { question, size, direction: request.direction }
  if request.trap is some(slip) and not slip.fails_on(problem) { return none }
  if is_worth_asking(problem) { problem } else { none }
}

// Six numbers are the fewest on which adding, multiplying and the least common multiple all differ.
// They're also the fewest on which two cycles of σ outlast a gentle power.
fn size_for(request: Request) -> Point {
  needs_six =
    request.form.asks_for_count() or (request.form == :power and request.trap == Slip.one_cycle)
  if needs_six { max(request.level.size, 6) } else { request.level.size }
}

fn is_worth_asking(problem: Problem) -> Bool {
  target = problem.target()
  has_a_point = match problem.question {
    :inverse(_) | :inverse_of_product(_) => target != problem.subject()
    :power(sigma, exponent) => target != sigma and exponent.abs() % sigma.order() <= max_layers
    :order(sigma) => cycles.cycles_of(sigma).size > 1
    else => true
  }

  has_a_point and target != permutation.identity() and slips.tells_slips_apart(problem)
}

fn draw_question(edit rng: Rng, request: Request, size: Point) -> Question? {
  claim if result is some(question) {
    problem = Problem { question, size, direction: request.direction }
    problem.answered_as() == request.form
      and problem.fits_its_size()
      and question is not :homework(_)
  }

  sigma = draw_permutation(edit rng, size)
  tau = draw_permutation(edit rng, size)
  match request.form {
    :product => Question.product(try Pair.of(sigma, tau))
    :inverse => Question.inverse(sigma)
    :inverse_of_product => Question.inverse_of_product(try Pair.of(sigma, tau))
    :power => Question.power(sigma, try rng.choice(exponents(request.level)))
    :order => Question.order(sigma)
    :order_of_product => Question.order_of_product(try Pair.of(sigma, tau))
    :into_cycles => Question.into_cycles(sigma)
    :into_swaps => Question.into_swaps(try Asymmetric.of(sigma))
  }
}

fn exponents(level: Level) -> List<Exponent> {
  match level {
    :gentle => [2, 2, 3, -2]
    :standard => [2, 3, 4, 5, -2, -3]
    :hard => [3, 4, -2, -3, -5, 14, 27, 50, 100, 365, -20]
  }
}

// Shuffles the numbers, and cuts at least half of them into cycles. That looks more like a
// textbook's exercises than a uniform choice would, which is mostly one long cycle.
fn draw_permutation(edit rng: Rng, size: Point) -> Permutation {
  claim result.is_within(size)

  var points = permutation.points_up_to(size), drawn = List<Cycle>()
  rng.shuffle(edit points)
  while points.size >= 2 and (points.size > size / 2 or rng.chance(0.7)) {
    invariant cycles.are_within(drawn, size) and every point in points { point <= size }

    length = rng.between(2, min(points.size, size / 2 + 2))
    cut = points.split_off(points.size - length)
    drawn.push(Cycle(cut) catch _ { panic("a shuffle repeated a point") })
  }

  proof cycles.product_is_within(drawn, :left_to_right, size)

  // The cycles are disjoint, so either direction would do.
  cycles.product(drawn, :left_to_right)
}
