# Composing Permutations by Hand

A drill for someone learning cycle notation. It asks for products, inverses, powers, orders and factorings, names the shortcut behind a wrong answer, and has you follow one number through a string diagram to see where it went astray. It does the same for problems from your own textbook. It's one web page, with no server.

    stet run --watch    # serves it at http://127.0.0.1:8080
    stet release        # writes the site to site/dist

It's written in Stet, whose pages are experimental. It needs Node 22.15 or later to build, and has only been tried in Chromium.

## Using it

1. Say which way your course multiplies. The button at the top changes that later.
2. Pick a topic and a level, and type an answer or use the keypad. `(1 3 2)(4 5)`, `(5,4)(2,1,3)` and `(45)(321)` are all the same answer.
3. If it's wrong, walk one number through the diagram, by clicking or with the number keys. Then correct your answer, or go on.
4. If you took a shortcut, the next problems in that topic, and in Mixed, are ones on which it fails, until you've solved three at the first try. If you owe problems for several shortcuts, the latest comes first, and each problem is aimed at just one.

The page knows six shortcuts: composing backward, stopping after one cycle, adding lengths, multiplying lengths, going round a cycle the wrong way, and taking the least common multiple of cycles that overlap. The Workbench multiplies the cycles that you give it, and keeps them until its tab is closed. Your choices, score and shortcuts are saved in the browser, and a reload deals a new problem.

## Homework

On the Homework screen you enter a problem from your textbook, and choose whether it asks for disjoint cycles, the order or swaps. Your answer is marked and traced as in the drill, and may use any of 1 to 9. The solution appears only when you're right or ask for it, and says when the direction made no difference. Homework never changes your score, and never lessens what you owe.

**The problem** is a row of factors, such as `(1 2 3)[s t^2]^-1`. A factor is a cycle, one of the names σ, τ and ρ (typed `s`, `t` and `r`), or a row in round or square brackets. You define the names that you need, as disjoint cycles. A factor may have one exponent, from -999 to 999, written `^-1` or `⁻¹`.

**The trace** for disjoint cycles has a layer for each cycle or name, or its inverse, in the order in which they act. A power is unrolled, less its whole laps, and an inverted group runs in reverse. Whatever is asked, a problem that unrolls to more than 60 layers is refused. You're told how a power's repeats are laid out only if the problem has an exponent other than -1. The trace for an order repeats the whole problem, so its layers are headed π, and you're told above the diagram what π is. A problem that's just σ, τ or ρ keeps that name.

**The rows** of the trace and the solution are the numbers that are written in the problem, or in a definition that it uses, even as a fixed point or in a cycle that cancels out. They're in rising order and evenly spaced, and each string has its own number's color. The key of a number that has no row does nothing. The drill and the Workbench skip no rows.

**Shortcuts** are judged from the problem's result. If several fit, the first here is named. It's counted once per problem, you owe three drill problems for it, and "Drill this shortcut" deals one.

| Shortcut | In homework, it's | Owed in |
|-|-|-|
| Composing backward | an answer that would be right in the other direction, or swaps that make the result when they're read the other way | Products |
| Stopping after one cycle | one of the result's cycles, or all but one, or the length of one | Products, Order or Factoring, by what was asked |
| Adding the lengths | their sum, unless the result is the identity | Order |
| Multiplying the lengths | their product | Order |
| Going the wrong way round | the result's inverse, if disjoint cycles are asked for and some exponent is negative | Inverses |
| Measuring before multiplying | the least common multiple of the outermost factors' orders | Order |

Changing the problem, a definition, what's asked or the direction clears the mark, the trace and the solution, and keeps your text. The problem, the definitions and what's asked last until the tab is closed. Moving between screens loses nothing.

Where the ticket on idle rows was silent, these were chosen, and the owner has yet to settle them:

- **A trace adds the rows that your answer makes it need.** An answer may use numbers that the problem doesn't. Such a number gets a row if it's the one that's traced, if it has the dashed ring, or if one of your swaps moves it. Otherwise a string would lead nowhere, or the mistake couldn't be seen. The solution never adds a row.
- **A wrong order for the identity follows the problem's lowest number,** so that 1 needs no idle row.
- **A problem with no numbers,** such as σ when that's defined as `e`, has no diagram in its solution. A wrong order for it follows 1, on one row.
- **A trace with no layers still says why,** even if every exponent is -1, as in `[(1 2)(1 2)]^-1`.

## Decisions

The owner has settled these.

- **A reload deals a new drill problem,** as a change of topic or level does, and a half-written answer goes with the old one. It also forgets the recent questions, which each tab keeps for itself, so one that you've just seen can come up again. At Gentle that can be about one time in twenty.
- **Overlapping cycles don't cost a try,** and you're told whether they equal the answer. So you can test a guess by adding `(1)` to it, and composing backward isn't named until you've multiplied out.
- **Gentle asks a two-step question** while you owe problems for a shortcut that you took on the inverse or the order of a product.
- **Stopping after two of four cycles isn't a shortcut.** It's marked wrong and traced, but not named, unless those two come from one cycle of a dealt power's σ.
- **Cycle notation means disjoint cycles.** Otherwise copying out the question would be a right answer. Overlapping cycles are never marked wrong, though: you're asked to finish, and told if they already equal the answer. Text that can't be read costs nothing either.
- **Factoring is of two kinds:** from two rows into disjoint cycles, and from cycles into swaps. Any swaps that make the permutation are right.
- **The numbers go up to 9,** so that `(132)` has one reading.
- **Only the first try is scored.** Showing the solution before you've tried is a miss, and skipping isn't. A shortcut that you repeat on one problem is counted once.
- **Stopping after one cycle** means giving one of the answer's cycles, or all but one. On a dealt power, it also means raising just one of σ's.
- **Adding the lengths** may count fixed points as 1s: all those that the question involves, or all up to its highest number.
- **Gentle has five numbers,** or six for an order and for a power that's aimed at stopping after one cycle.
- **A field takes 500 characters.** Longer text is refused, and never cut short.

And for Homework:

- **"Once per problem" lasts as long as the tab.** A problem is the same after a reload, or if you come back to it, so long as it's read the same way, with the same definitions, question and direction. As in the drill, a repeat isn't counted but puts you back to three to go.
- **You can go on answering** once you're right or have seen the solution. "Start over" is only in the drill.
- **A bad definition gets advice at once,** and stops only a problem that uses that name.
- **A comma between factors is refused,** since a textbook's [σ, τ] is a commutator. So are `e` and empty brackets, though a name may be defined as `e`.
- **The fixed points that may be added as 1s** go by the numbers written in the problem and in the definitions that it uses.
- **If the two directions give different products with the same order,** the solution to an order says both things.
- **The trace never writes out an inverse's cycles,** since they may be the solution.

## The rules, and how each is kept

| Rule | Proved | Only tested |
|-|-|-|
| Every cycle notation for the answer is accepted. | When the question asks for disjoint cycles, any that the marker is given with the problem's numbers are marked right when they make the answer, and wrong when they make anything else. That holds whatever their order, their starting points or the fixed points that are written, and whether a cycle's numbers are spaced out by blanks and commas or all run together. Overlapping cycles are neither right nor wrong. | Pasted signs such as thin spaces and ∘, `()` and the identity's names other than `e`. That other text is refused, and with what advice. The keypad. |
| Every problem can be answered. | A problem that's dealt uses only the numbers up to its size, and typing in the solution that's shown is marked right. Whatever you type, marking it ends in a mark or a refusal, and never in a crash. | That the keypad has those numbers, and the field hands over all of your text, up to its limit. |
| The course's direction holds everywhere. | Products, their inverses and orders, your swaps and the sample swaps are all multiplied in the problem's direction, and a problem is dealt in the direction that was asked for. A diagram's layers make the answer, and a dealt product's are its factors in the order in which they act. | That the page asks for the chosen direction, and follows a change, even from another tab. That the drawings, the sentences and the workbench follow it. |
| A question that tests the direction never uses two permutations that commute. | No question that's dealt can hold such a pair, or ask for the swaps of a permutation that's its own inverse. For a dealt product, inverse of a product or swaps, any text that would be right in the other direction is marked wrong, as composing backward. | |
| The order is the fewest repeats that restore the start. | That count is marked right, and any other up to 999 is marked wrong. It's the least common multiple of the cycles' lengths. | Reading a count that has blanks round it, and refusing what isn't a count. |
| A wrong answer is checked against the shortcuts. | Your answer is put down to a shortcut exactly when one leads to it, going by the meanings in slip_meanings.stet. On a problem that was dealt, no two shortcuts lead to the same wrong answer, which the dealer checks for each one that it draws. | That those meanings match how a shortcut is taken by hand. The sentence that explains each shortcut. |
| A shortcut brings fresh problems on which it fails. | Whenever you take a shortcut, you owe three problems for it, and one that's dealt straight afterward in that topic or in Mixed is aimed at it. No answer but a pass at that shortcut lessens what you owe for it in any topic. On an aimed problem the shortcut can be taken, and every answer that it leads to by those meanings is wrong. No problem is one of the recent ones that the dealer was given. The dealer keeps those two rules by checking each problem that it draws. | That the dealer always finds a problem, and that copying out the question never answers it. That a tab remembers the last eleven until it's reloaded, that the level is followed, and which questions a topic has. |
| Only the first try is scored. | A problem adds one try at its first right or wrong answer, and one pass if that's right. A pass pays off one problem of the shortcut that it was aimed at, and no other answer pays off any. Showing the solution first is reported as a miss. | That the page hands each mark to the problem that it's for, and saves the result, even with two tabs. |
| The traced number shows the mistake. | Every wrong answer has such a number, in the drill and in homework, even if the problem comes to the identity. For a permutation, it goes through the problem's own layers, or your own swaps, and doesn't end where your answer needs it to. For a count, it ends where that many repeats leave it. That's away from home unless your count restores the start, and then it's seen to come home sooner. | The walk on the page, and what's said about it. That the page passes a mistake along with its own problem is checked on every call. |
| Homework accepts every notation for the right answer, and nothing else. | Once a problem has been read, it comes to the product of its factors in the direction given, with each exponent raising its own factor. Text is marked right exactly when it's read as a cycle notation for that, as its order, or as swaps that make it, and every spelling of such cycles is read. What would be right in the other direction is either right or named as composing backward. The problem is refused exactly when it has over 60 layers, and otherwise its layers make its result. | Reading the problem and its definitions, and the advice. The layers' names and order, and finding its negative exponents, which are compared with a slow model. That a change clears the mark, which is checked after every event of the page tests. |
| Every number that your problem uses has a row, and each string leads to the row that its layer sends it to. | Once a problem has been read, its rows are just the numbers that are written in it or in a definition that it uses, in rising order. A trace has those rows, and adds just the traced number, the dashed ring and what its layers move. In a trace, and in homework's solution, every layer sends each number that has a row to one that has a row, and moves no other. | That the page draws those rows, evenly spaced, with each string in its color and ending on the right one. That a key with no row does nothing. That a trace adds only numbers from your answer, and none in the drill. The heading π, and what's said about it and about powers. |
| Homework never changes your score, and never lessens what you owe. | Recording one of its shortcuts keeps your score, leaves you owing three for that shortcut, and lessens no other debt. Checking an answer and showing the solution call none of the drill's other ways to score, or to start over. "Drill this shortcut" deals a problem on which the shortcut fails, whatever else you owe. | That the screen's other controls leave your record alone. Which topic a shortcut is owed in, and telling one problem from another. |

It's also proved that no permutation sends two numbers to the same place, that inverses undo and powers repeat, and that a permutation which the page writes out reads back the same. No handler passes `drill.answer` a mark that the marker didn't give, or calls `drill.forget_progress` unless you've confirmed. Those two rest on Stet's experimental model of a page, and don't stop new code in drill.stet from going round those functions.

Marking and finding the traced number are proved to return, but most of the other proofs cover only calls that do. None says anything about what's drawn. For that, page tests read back the diagrams, rings, charts and scores, and compare them with a pretend student who does her own arithmetic. After each of their events, they also check that the problem is in the course's direction and in the chosen topic.

    stet prove --thorough
    stet test --thorough --scripts
    python3 slow/planted.py    # plants each mistake in slow/mistakes.txt, and sees it caught: about 35 minutes

## The code

- site/src/rules/ has the mathematics, the marking and the wording, with no state or views.
- In that folder, spelling.stet, marking_rules.stet, slip_meanings.stet, round_to_round.stet, formula_meanings.stet and homework_rules.stet say what the claims mean, and the two files of lemmas only help to prove them.
- Homework is read by formula_reader.stet, worked out by unrolling.stet, and posed by homework.stet as one more kind of question, so it shares the drill's marking and trace. rows.stet says which numbers a problem's diagrams have.
- site/src/drill.stet and site/src/notebook.stet have the state of the drill and of homework, and site/src/app.stet and site/src/views/ draw them.
- site/src/student.tests is the pretend student.

The page uses Stet's look, tabs, dialogs and icons. It leaves out extra/data_table, since the two-row notation and the chart of repeats are a formula and a picture, with no records to sort or select.
