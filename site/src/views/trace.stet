// After a wrong answer, she walks one number through the string diagram, a layer at a time.
import ../rules/coaching
import ../rules/journey { Journey }
import ../rules/marking { Mistake }
import ../rules/permutation { Point }
import ../rules/problem { Problem }
import ../rules/rows { rows_of_trace }
import ../rules/wording
import ./diagram { Diagram, Lit }
import ./homecomings { Homecomings }

// A longer chart of repeats wouldn't fit.
const longest_chart = 24

// `onward` draws the buttons that lead on, given whether the walk is over.
pub view Trace(id: HtmlName, problem: Problem, mistake: Mistake, onward: view(Bool)) {
  var walked: Size = 0
  var wrong_pick: Point? = none
  live trace = journey.for_mistake(problem, mistake)
  live stops = @trace.stops()
  live rows = rows_of_trace(problem, @trace)

  fn pick(point: Point) {
    next = @stops.get(@walked + 1) else return
    if point == next { walk_to(@walked + 1) } else { @wrong_pick = point }
  }

  fn walk_to(column: Size) {
    @walked = column
    @wrong_pick = none

    // On a phone, a long diagram scrolls sideways, and a layer may be most of the screen's width.
    Window.scroll_into_view("{id}-traveler")
    Window.scroll_into_view("{id}-ahead")
  }

  // If it's taller than the screen, the verdict is the part to show.
  task come_into_view {
    Window.scroll_into_view(id)
    Window.scroll_into_view("{id}-header")
  }

  <section
    id={id}
    class="sheet wrong"
    aria-label="Trace"
    tabindex="-1"
    autofocus
    on.keydown={
      // Shift is allowed, since some keyboards need it for their numbers.
      if event.ctrl or event.alt or event.meta { return }
      if event.key.to_int() is some(digit) and Point.of(digit) is some(point) and @rows.has(point) {
        pick(point)
      }
    }
  >
    <header id="{id}-header">
      <div>
        if mistake.slip is not none { <p class="eyebrow">"Not quite. This looks like"</p> }
        <h2 class="verdict">{mistake.slip?.title else "Not quite"}</h2>
      </div>
      <div>
        <p class="eyebrow">"You wrote"</p>
        <p class="math hers">{coaching.her_answer(mistake)}</p>
      </div>
    </header>
    <p class="diagnosis">{coaching.diagnosis(problem, mistake)}</p>
    <Coach
      problem={problem}
      mistake={mistake}
      trace={@trace}
      walked={@walked}
      wrong_pick={@wrong_pick}
    />
    <figure>
      <Walk
        id={id}
        problem={problem}
        trace={@trace}
        rows={@rows}
        walked={@walked}
        wrong_pick={@wrong_pick}
        on.pick={pick(value)}
      />
      <figcaption>
        <span class="math route">{wording.route(@stops[..@walked + 1])}</span>
        if @walked < @trace.layers.size { <span class="math onward">" → ?"</span> }
        if @walked == @trace.layers.size and @trace.end() != @trace.expected {
          <span class="legend">
            "For your answer to be right, {@trace.start} had to end in the dashed ring."
          </span>
        }
      </figcaption>
    </figure>
    is_walked = @walked == @trace.layers.size
    if is_walked and mistake.answer is :count(count) and count <= longest_chart {
      <Homecomings sigma={problem.target()} repeats={count}/>
    }
    <footer>
      if not is_walked {
        <button class="ghost small" on.click={walk_to(@trace.layers.size)}>"Walk it for me"</button>
      }
      onward(is_walked)
    </footer>
  </section>
}

// Asks for the next step, or says what the journey has shown.
view Coach(problem: Problem, mistake: Mistake, trace: Journey, walked: Size, wrong_pick: Point?) {
  from = trace.stops()[walked]

  <div class="coach" role="status">
    <p class="setup">
      <strong>"Follow {trace.start} along its string. "</strong>
      {coaching.setup(problem, mistake, trace) else ""}
    </p>
    if trace.layers.get(walked) is some(layer) {
      <p class="math step">
        "Where does " <span>{coaching.layer_in_full(problem, layer)}</span> " send {from}?"
      </p>
      if wrong_pick is some(picked) {
        <p class="hint">"Not {picked}. {coaching.step_hint(problem, layer, from)}"</p>
      } else {
        <p class="muted">"Pick it in the next column, or press its number."</p>
      }
    } else {
      <p class="math conclusion">{coaching.conclusion(problem, mistake, trace)}</p>
    }
  </div>
}

// The diagram, with the next column's numbers as buttons.
view Walk(
  id: HtmlName,
  problem: Problem,
  trace: Journey,
  rows: List<Point>,
  walked: Size,
  wrong_pick: Point?,
  on.pick: Point,
) {
  stops = trace.stops()
  is_done = walked == trace.layers.size

  <Diagram
    layers={trace.layers}
    rows={rows}
    direction={problem.direction}
    lit={Lit { start: trace.start, layers_walked: walked }}
    is_gray={true}
  >
    view bead(column, point) {
      if column == walked + 1 {
        <button
          id={if point == stops[walked] { "{id}-ahead" }}
          class="plain bead choice"
          class.missed={wrong_pick == point}
          aria-label="Go to {point}"
          on.click={on.pick(point)}
        >
          "{point}"
        </button>
      } else if column <= walked and stops[column] == point {
        <span
          id={if column == walked { "{id}-traveler" }}
          class="bead filled point-{trace.start}"
          aria-hidden="true"
        >
          "{point}"
        </span>
      } else {
        is_expected = is_done and column == walked and point == trace.expected
        <span class="bead" class.expected={is_expected} aria-hidden="true">"{point}"</span>
      }
    }
  </Diagram>
}
