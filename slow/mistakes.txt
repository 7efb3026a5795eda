# Mistakes for slow/planted.py. Each has a title, a file under site/src, the right text and the wrong.

# Mistakes in what's drawn or said, of kinds that once got past the tests.

built: strings start on the wrong side
views/diagram.stet
- { (100, 0) } else { (0, 100) }
+ { (0, 100) } else { (100, 0) }

built: rings run counterclockwise
views/rings.stet
- ((radius * angle.sin()
+ ((radius * -angle.sin()

built: a ring's arrow bends the wrong way
views/rings.stet
- 0 {is_long} 1 {tip.0}
+ 0 {is_long} 0 {tip.0}

built: the diagnosis of swaps names the wrong direction
rules/coaching.stet
- read {problem.direction.opposite().label}
+ read {problem.direction.label}

built: a power's method goes the wrong way
rules/wording.stet
- { "back" } else { "on" }
+ { "on" } else { "back" }

built: a product's order is explained from one factor
rules/wording.stet
- {order_method(problem.target())}
+ {order_method(problem.pair()?.left else problem.target())}

built: the sample swaps start from the wrong side
rules/wording.stet
- {direction.first_factor}
+ {direction.opposite().first_factor}

# The rules.

rule: factors act in the written order
rules/direction.stet
- => written.reversed()
+ => written.list()

rule: the sample swaps ignore the direction
rules/cycles.stet
- more = cycle.swaps(direction)
+ more = cycle.swaps(:right_to_left)

rule: swaps go to the marker for disjoint cycles
rules/marking.stet
- if problem.answered_as() == :into_swaps {
+ if problem.answered_as() == :into_cycles {

rule: a wrong answer isn't diagnosed
rules/marking.stet
- written, slip: slips.diagnose(problem, answer) }
+ written, slip: none }

rule: the reader turns a cycle round
rules/notation.stet
- Cycle(points) catch
+ Cycle(points.reversed()) catch

rule: the reader refuses 9
rules/notation.stet
- 1 <= value <= last {
+ 1 <= value <= min(last, 8) {

rule: the writer drops a cycle
rules/notation.stet
- parts = written.map(write_cycle)
+ parts = written.first_items(3).map(write_cycle)

rule: stopping one cycle short isn't predicted for three cycles
rules/slips.stet
- if all.size <= 2 {
+ if all.size <= 3 {

rule: the sum of the lengths is one too many
rules/slips.stet
- .sum()),
+ .sum() + 1),

rule: the dealer doesn't tell shortcuts apart
rules/dealer.stet
-  and slips.tells_slips_apart(problem)
+

rule: a factor moves a number that's off the keypad
rules/dealer.stet
- tau = draw_permutation(edit rng, size)
+ tau = draw_permutation(edit rng, max(size, 6))

rule: a pass credits no trap
rules/round.stet
- events.push(:passed(@trap))
+ events.push(:passed(none))

rule: a slip is put down to products
rules/round.stet
- events.push(:slipped(slip, @problem.answered_as()))
+ events.push(:slipped(slip, :product))

rule: a pass pays off every shortcut
rules/progress.stet
- if habit.slip == slip and habit.owed > 0 {
+ if (habit.slip == slip or habit.owed == 1) and habit.owed > 0 {

rule: an inverse's layers aren't reversed
rules/layering.stet
- layers.reversed().map(
+ layers.map(

rule: the trace expects the inverse of her answer
rules/journey.stet
- parting(layers_of_solution(problem), hers)
+ parting(layers_of_solution(problem), hers.inverse())

rule: a long count is cut short
rules/journey.stet
- else { count % lap }
+ else { 1 }

# What the proofs leave to the tests.

dealer: an inverse may be the shuffle itself
rules/dealer.stet
- => target != problem.subject()
+ => true

dealer: an order may have a single cycle
rules/dealer.stet
- cycles.cycles_of(sigma).size > 1
+ cycles.cycles_of(sigma).size > 0

dealer: a power may have a long diagram
rules/dealer.stet
- const max_layers = 5
+ const max_layers = 20

dealer: a power may be the shuffle itself
rules/dealer.stet
- target != sigma and exponent
+ exponent

wording: the inverse of a product is asked for as the product
rules/wording.stet
- => "(στ)⁻¹"
+ => "στ"

wording: the order of a product is labeled as that of σ
rules/wording.stet
- => "order of {subject(problem)}"
+ => "order of σ"

wording: the inverse of a product keeps its factors' order
rules/wording.stet
- = τ⁻¹σ⁻¹.
+ = σ⁻¹τ⁻¹.

wording: overlapping cycles are always called equal
rules/wording.stet
- "{point} is in two cycles. In the answer
+ "That's equal to the answer, but {point} is in two cycles. In the answer

wording: a long cycle gets no advice
rules/wording.stet
- "{notation.write_cycle(cycle)} isn't a swap. Use only cycles of two, like (1 2)."
+ if cycle.points.is_empty() { "" } else { none }

wording: an inverse's layer isn't named as one
rules/layering.stet
- "{factor}⁻¹"
+ "{factor}"

wording: a product's repeats are named σ
rules/coaching.stet
-   wording.subject(problem)
+   wording.subject(problem).trim_suffix("τ")

coaching: a dropped sign is shown with its sign
rules/coaching.stet
- superscript(-exponent)
+ superscript(exponent)

coaching: a backward inverse is called that of στ
rules/coaching.stet
- the inverse of τσ
+ the inverse of στ

coaching: an inverse is said to bring back the wrong number
rules/coaching.stet
- it will bring {trace.start} back
+ it will bring {trace.end()} back

coaching: a cycle's lap is given as the order
rules/coaching.stet
- lap = cycles.orbit(problem.target(), trace.start).points.size
+ lap = problem.target().order()

page: the diagram of a solution is mirrored
views/solution.stet
- direction={problem.direction}
+ direction={problem.direction.opposite()}

page: the diagram of a trace is mirrored
views/trace.stet
- direction={problem.direction}
+ direction={problem.direction.opposite()}

page: the workbench multiplies in the other direction
views/workbench.stet
- direction={direction}/> }
+ direction={direction.opposite()}/> }

page: the workbench draws its strings from the wrong side
views/workbench.stet
-             direction={direction}
+             direction={direction.opposite()}

page: the arrows point the wrong way
views/diagram.stet
- { icons.arrow_left } else { icons.arrow_right }
+ { icons.arrow_right } else { icons.arrow_left }

page: the layers are numbered from the end
views/diagram.stet
- {ordinal(at + 1)}
+ {ordinal(layers.size - at)}

page: the first screen names the wrong factor
views/directions.stet
- {direction.first_factor}
+ {direction.opposite().first_factor}

page: she's told to start on the wrong side
views/explorer.stet
- {direction.first_factor}
+ {direction.opposite().first_factor}

page: the workbench names the wrong other direction
views/workbench.stet
- {direction.opposite().label}
+ {direction.label}

page: two rows are read aloud backward
views/question.stet
- goes to {sigma.image(point)}
+ goes to {sigma.source(point)}

page: the keypad lacks the highest number
views/writing_area.stet
- <Keypad size={size}
+ <Keypad size={min(size, 8)}

page: an answer may only be short
rules/notation.stet
- const longest_text = 500
+ const longest_text = 30

page: the score isn't saved after a look at the solution
drill.stet
- { save(playing.give_up()) }
+ { _ = playing.give_up() }

page: recent questions are soon forgotten
rules/dealer.stet
- const questions_remembered = 11
+ const questions_remembered = 9

page: more recent questions are remembered than some requests have
rules/dealer.stet
- const questions_remembered = 11
+ const questions_remembered = 25

page: the level is ignored
drill.stet
- level: @level, direction }
+ level: :gentle, direction }

page: a change of direction keeps the problem
drill.stet
-   restart on @course_direction
+

page: a double click starts over without asking
views/shortcuts.stet
- on.click={start_over()}
+ on.dblclick={drill.forget_progress()} on.click={start_over()}

rule: a second slip on one problem is counted again
rules/round.stet
-         @caught.push(slip)
+

# Homework.

homework: a minus sign is dropped
rules/formula_reader.stet
- { -size } else { size }
+ { size } else { size }

homework: an inverted group keeps its direction
rules/unrolling.stet
- if exponent < 0 { base.undone() }
+ if exponent < -1 { base.undone() }

homework: the sixtieth layer is refused
rules/unrolling.stet
- first.size + second.size <= most_layers
+ first.size + second.size < most_layers

homework: an exponent inside a group is overlooked
rules/homework.stet
- exponents: factors.filter_map
+ exponents: row.filter_map

homework: swaps for the other direction's product aren't named
rules/slips.stet
- :permutation(own.other_way.inverse()),
+ :permutation(own.other_way),

homework: composing backward is owed in Factoring
rules/slips.stet
- :backward => :product
+ :backward => :into_swaps

homework: a shortcut counts again each time
notebook.stet
- slip.owed_in(problem), is_repeat)
+ slip.owed_in(problem), is_repeat and slip != :backward)

homework: a shortcut is scored as a miss
rules/progress.stet
-   @record(if is_repeat
+   if not is_repeat { @record(:missed) }; @record(if is_repeat

homework: a change of direction keeps the mark
notebook.stet
- restart on @entered, drill.course_direction
+ restart on @entered

homework: the button drills her latest shortcut
drill.stet
- deal(aim: (slip, form))
+ deal(aim: (@progress.habits.first()?.slip else slip, form))

homework: the trace writes out an inverse
rules/coaching.stet
- layer.is_inverse and problem.question is :homework(_)
+ layer.is_inverse and problem.question is :power(_, 0)

homework: the wrong factor is said to act first
rules/homework_wording.stet
- {direction.first_factor}
+ {direction.opposite().first_factor}

homework: the next column is left off a phone's screen
views/trace.stet
- Window.scroll_into_view("{id}-ahead")
+

# The rows of homework's diagrams, and what's said above them.

rows: a number inside a group has none
rules/homework.stet
- formula.numbers_in(factors)
+ formula.numbers_in(row)

rows: her swaps get rows only along the walk
rules/rows.stet
- layer.sigma.moves(point)
+ layer.sigma.moves(point) and trace.stops().has(point)

rows: a key with no row is a wrong step
views/trace.stet
- and @rows.has(point)
+ and point <= problem.size

rows: a string is drawn as if no number were skipped
views/diagram.stet
- rows_above * row_height
+ max(rows_above, point - 1) * row_height

wording: the repeats of σ⁻¹ aren't headed π
rules/homework_wording.stet
- own.text == name.symbol
+ own.text.starts_with(name.symbol)

wording: a negative power's repeats aren't explained
rules/homework_wording.stet
- exponent != -1
+ exponent > -1

# What she can see and touch.

sight: the page gets shorter when a key takes away the advice
views/writing_area.stet
- { @held.height } else { 0.0 }
+ { @held.height / 2.0 } else { 0.0 }

sight: the advice is left below the screen
views/writing_area.stet
- Window.scroll_into_view(id)
+ Window.scroll_into_view(id.trim_suffix("-advice"))

sight: a fresh problem shows only its field
views/exercise.stet
- Window.scroll_into_view(posed_id)
+ Window.scroll_into_view(drill.answer_id); if is_showing { return }

sight: the field scrolls to its end, and not to its caret
views/answer_form.stet
- @before_caret = before
+ @before_caret = @typed

sight: the field is left over its keypad
views/answer_form.stet
- writing_area.scroll_to_keys(id)
+

sight: a contrast theme paints over the chart
views/homecomings.css
- forced-color-adjust: none;
+

sight: an inverse's hint forgets how its cycle was spelled
rules/layering.stet
- Layer { label: @label,
+ Layer { label: if @label is :cycle(cycle) { :named(notation.write_cycle(cycle)) } else { @label },
