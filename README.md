# Composing Permutations by Hand

A drill for someone learning cycle notation. It asks for products, inverses, powers, orders and factorings, names the shortcut behind a wrong answer, and has you follow one number through a string diagram to see where it went astray. It's one web page, with no server.

    stet run --watch    # serves it at http://127.0.0.1:8080
    stet release        # writes the site to site/dist

It's written in Stet, whose pages are experimental. It needs Node 22.15 or later to build, and has only been tried in Chromium.

## Using it

1. Say which way your course multiplies. The button at the top changes that later.
2. Pick a topic and a level, and type an answer or use the keypad. `(1 3 2)(4 5)`, `(5,4)(2,1,3)` and `(132)(45)(6)` are all the same answer.
3. If it's wrong, walk one number through the diagram, by clicking or with the number keys. Then correct your answer, or go on.
4. If you took a shortcut, the next problems in that topic, and in Mixed, are ones on which it fails, until you've solved three at the first try.

The page knows six shortcuts: composing backward, stopping after one cycle, adding lengths, multiplying lengths, going round a cycle the wrong way, and taking the least common multiple of cycles that overlap. The Workbench multiplies any cycles that you give it. Your choices, score and shortcuts are saved in the browser, and a reload deals a new problem.

## Where the brief was silent

- **Cycle notation means disjoint cycles.** Otherwise copying out the question would be a right answer. Overlapping cycles are never marked wrong, though: you're asked to finish, and told if they already equal the answer. Text that can't be read costs nothing either.
- **Factoring is of two kinds:** from two rows into disjoint cycles, and from cycles into swaps. Any swaps that make the permutation are right.
- **The numbers go up to 9,** so that `(132)` has one reading.
- **Only the first try is scored.** Showing the solution before you've tried is a miss, and skipping isn't.

## The rules, and how each is kept

| Rule | Proved | Only tested |
|-|-|-|
| Every cycle notation for the answer is accepted. | When the question asks for disjoint cycles, a list of cycles is marked right exactly when it's a cycle notation for the answer, whatever their order, their starting points or the fixed points that are written. | Turning typed text into that list, and choosing the marker that suits the question. |
| The course's direction holds everywhere. | Products, their inverses and orders, and your swaps are all multiplied in the problem's direction, and a problem is dealt in the direction that was asked for. | That the page asks for the chosen direction, and follows a change, even from another tab. That the diagrams, sentences and sample swaps follow it. |
| A question that tests the direction never uses two permutations that commute. | No question can hold such a pair. The other direction's product is always marked wrong, as composing backward. A permutation to be factored into swaps is never its own inverse. | That this makes swaps in the other direction wrong. |
| The order is the fewest repeats that restore the start. | That count is marked right, and no other is. | That it's the least common multiple of the lengths. |
| A shortcut brings fresh problems on which it fails. | A shortcut that's just been caught is the next one due. A problem that's dealt for it isn't among the recent ones, and none of the answers predicted for the shortcut is right. The dealer keeps that rule by checking each problem that it draws. | Predicting a shortcut's answers, that the dealer always finds a problem, and that three passes clear a shortcut. |
| The traced number shows the mistake. | For a wrong permutation, it doesn't end where your answer needs it to. That's checked on every call. | That there always is such a number, that the diagram's layers are the right ones, and the trace of a wrong order. |

It's also proved that no permutation sends two numbers to the same place, that inverses undo and powers repeat, and that a problem earns credit only if its first answer is right. The proofs cover calls that return, and say nothing about what's drawn. For that, page tests read back the diagrams, rings, charts and scores, and compare them with a pretend student who does her own arithmetic.

    stet prove --thorough
    stet test --thorough --scripts

## The code

- site/src/rules/ has the mathematics, the marking and the wording, with no state or views.
- site/src/drill.stet has the state, and site/src/app.stet and site/src/views/ draw it.
- site/src/student.tests is the pretend student.

The page uses Stet's look, tabs, dialogs and icons. It leaves out extra/data_table, since the two-row notation and the chart of repeats are a formula and a picture, with no records to sort or select.
