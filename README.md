# Composing Permutations by Hand

A drill for someone learning cycle notation. It asks for products, inverses, powers, orders and factorings, names the shortcut behind a wrong answer, and has you follow one number through a string diagram to see where it went astray. It does the same for problems from your own textbook. It's one web page, with no server.

    stet run --watch    # serves it at http://127.0.0.1:8080
    stet release        # writes the site to site/dist

It's written in Stet, whose pages are experimental. It needs Node 22.15 or later to build, and has only been tried in Chromium.

## Using it

1. Say which way your course multiplies. The button at the top changes that later.
2. Pick a topic and a level, and type an answer or use the keypad. `(1 3 2)(4 5)`, `(5,4)(2,1,3)` and `(45)(321)` are all the same answer.
3. If it's wrong, walk one number through the diagram, by clicking or with the number keys. Then correct your answer, or go on.
4. If you took a shortcut, the next problems in that topic, and in Mixed, are ones on which it fails, until you've solved three at the first try. If you owe problems for several shortcuts, the latest comes first, and each problem is aimed at just one.

The page knows six shortcuts: composing backward, stopping after one cycle, adding lengths, multiplying lengths, going round a cycle the wrong way, and taking the least common multiple of cycles that overlap. The Workbench multiplies the cycles that you give it, and keeps them until its tab is closed. Your choices, score and shortcuts are saved in the browser, and a reload deals a new problem.

## What stays in sight

- **The keys stay still.** Advice appears below the keypad, and Check scrolls to it. A key clears the advice, but its room, and that of any rings that you erase, is kept until the next Check.
- **A new problem is scrolled into sight,** however it was dealt. On a short screen the instruction and the permutations come first, then the field, and then the shortcut's banner. One that's dealt while you're on another screen is scrolled to when you come back.
- **The place where you're writing shows after every key.** The field scrolls to its caret, and stays at the top of the screen for as long as any key is showing.
- **With forced colors,** the chart's dots and lines, the beads of the number that you follow, and the pips for problems solved take the theme's colors.
- **A hint spells a cycle as its question does.** A cycle that you wrote in a problem, or as a swap, keeps your spelling in both. A name's cycles start from their lowest numbers in both, however you defined it.

## Homework

On the Homework screen you enter a problem from your textbook, and choose whether it asks for disjoint cycles, the order or swaps. Your answer is marked and traced as in the drill, and may use any of 1 to 9. The solution appears only when you're right or ask for it, and says when the direction made no difference. Homework never changes your score, and never lessens what you owe.

**The problem** is a row of factors, such as `(1 2 3)[s t^2]^-1`. A factor is a cycle, one of the names σ, τ and ρ (typed `s`, `t` and `r`), or a row in round or square brackets. You define the names that you need, as disjoint cycles. A factor may have one exponent, from -999 to 999, written `^-1` or `⁻¹`.

**The trace** for disjoint cycles has a layer for each cycle or name, or its inverse, in the order in which they act. A power is unrolled, less its whole laps, and an inverted group runs in reverse. Whatever is asked, a problem that unrolls to more than 60 layers is refused. You're told how a power's repeats are laid out only if the problem has an exponent other than -1. The trace for an order repeats the whole problem, so its layers are headed π, and you're told above the diagram what π is. A problem that's just σ, τ or ρ keeps that name.

**The rows** of the trace and the solution are the numbers that are written in the problem, or in a definition that it uses, even as a fixed point or in a cycle that cancels out. They're in rising order and evenly spaced, and each string has its own number's color. The key of a number that has no row does nothing. The drill and the Workbench skip no rows.

**Shortcuts** are judged from the problem's result. If several fit, the first here is named. It's counted once per problem, you owe three drill problems for it, and "Drill this shortcut" deals one.

| Shortcut | In homework, it's | Owed in |
|-|-|-|
| Composing backward | an answer that would be right in the other direction, or swaps that make the result when they're read the other way | Products |
| Stopping after one cycle | one of the result's cycles, or all but one, or the length of one | Products, Order or Factoring, by what was asked |
| Adding the lengths | their sum, unless the result is the identity | Order |
| Multiplying the lengths | their product | Order |
| Going the wrong way round | the result's inverse, if disjoint cycles are asked for and some exponent is negative | Inverses |
| Measuring before multiplying | the least common multiple of the outermost factors' orders | Order |

Changing the problem, a definition, what's asked or the direction clears the mark, the trace and the solution, and keeps your text. The problem, the definitions and what's asked last until the tab is closed. Moving between screens loses nothing.

## Decisions

The owner has settled these.

- **A reload deals a new drill problem,** as a change of topic or level does, and a half-written answer goes with the old one. It also forgets the recent questions, which each tab keeps for itself, so one that you've just seen can come up again. At Gentle that can be about one time in twenty.
- **Overlapping cycles don't cost a try,** and you're told whether they equal the answer. So you can test a guess by adding `(1)` to it, and composing backward isn't named until you've multiplied out.
- **Gentle asks a two-step question** while you owe problems for a shortcut that you took on the inverse or the order of a product.
- **Stopping after two of four cycles isn't a shortcut.** It's marked wrong and traced, but not named, unless those two come from one cycle of a dealt power's σ.
- **Cycle notation means disjoint cycles.** Otherwise copying out the question would be a right answer. Overlapping cycles are never marked wrong, though: you're asked to finish, and told if they already equal the answer. Text that can't be read costs nothing either.
- **Factoring is of two kinds:** from two rows into disjoint cycles, and from cycles into swaps. Any swaps that make the permutation are right.
- **The numbers go up to 9,** so that `(132)` has one reading.
- **Only the first try is scored.** Showing the solution before you've tried is a miss, and skipping isn't. A shortcut that you repeat on one problem is counted once.
- **A pass pays off its shortcut in every topic** where you owe for it.
- **The six shortcuts are all that are recognized,** and the order in which they're named stays, even where a later one is likelier.
- **Stopping after one cycle** means giving one of the answer's cycles, or all but one. On a dealt power, it also means raising just one of σ's.
- **Adding the lengths** may count fixed points as 1s: all those that the question involves, or all up to its highest number.
- **Gentle has five numbers,** or six for an order and for a power that's aimed at stopping after one cycle.
- **A field takes 500 characters.** Longer text is refused, and never cut short.
- **A long chart of repeats may scroll sideways.**

And for Homework:

- **"Once per problem" lasts as long as the tab.** A problem is the same after a reload, or if you come back to it, so long as it's read the same way, with the same definitions, question and direction. As in the drill, a repeat isn't counted but puts you back to three to go.
- **You can go on answering** once you're right or have seen the solution. "Start over" is only in the drill.
- **A bad definition gets advice at once,** and stops only a problem that uses that name.
- **A comma between factors is refused,** since a textbook's [σ, τ] is a commutator. So are `e` and empty brackets, though a name may be defined as `e`.
- **The fixed points that may be added as 1s** go by the numbers written in the problem and in the definitions that it uses.
- **If the two directions give different products with the same order,** the solution to an order says both things.
- **The trace for disjoint cycles or swaps never writes out an inverse's cycles,** since they may be the solution. The trace for an order may write out π's, even if π is an inverse, since they aren't what's asked.
- **Only a bare σ, τ or ρ heads its own repeats.** `[s]` and `s^1` are headed π.
- **A problem that was already waiting in the drill isn't aimed** at a shortcut that you then take on Homework.
- **A trace adds the rows that your answer makes it need.** An answer may use numbers that the problem doesn't. Such a number gets a row if it's the one that's traced, if it has the dashed ring, or if one of your swaps moves it. Otherwise a string would lead nowhere, or the mistake couldn't be seen. The solution never adds a row.
- **A wrong order for the identity follows the problem's lowest number,** so that 1 needs no idle row.
- **A problem with no numbers,** such as σ when that's defined as `e`, has no diagram in its solution. A wrong order for it follows 1, on one row.
- **A trace with no layers still says why,** even if every exponent is -1, as in `[(1 2)(1 2)]^-1`.

## The rules, and how each is kept

The proofs are about the functions that deal, mark, score and trace. **How the page uses them is only tested:** that each button calls the right one with your text, your direction and the problem that's showing, that the result is saved, and all that's drawn or said. Marking and finding the traced number are proved to finish. Most other proofs say only that a result is right if there is one.

| Rule | Proved | Only tested |
|-|-|-|
| Every cycle notation for the answer is accepted. | When disjoint cycles are asked for, they're marked right if they make the answer, and wrong if they don't. Their order, their starting points and any written fixed points make no difference. A cycle's numbers may be spaced out by blanks and commas, or all run together. Overlapping cycles are neither right nor wrong. | Pasted signs such as thin spaces and ∘, `()`, and names for the identity other than `e`. Refusing other text, and the advice. The keypad. |
| Every problem can be answered. | A dealt problem uses only the numbers that an answer to it may use. Typing in the solution is marked right. Marking never crashes, whatever you type. | That the keypad has those numbers. The limit of 500 characters. |
| The course's direction holds everywhere. | A problem is dealt in the direction that's asked for. Its products, your swaps and the solution's swaps are all multiplied that way. The solution's layers make the permutation in question, and a dealt product's are in the order in which they act. | Following a change of direction, even from another tab. The Workbench. |
| A question that tests the direction never uses two permutations that commute. | No dealt question has such a pair, or asks for the swaps of a permutation that's its own inverse. On a dealt product, inverse of a product or swaps, an answer that would be right in the other direction is marked wrong, as composing backward. | |
| The order is the fewest repeats that restore the start. | That count is marked right, and any other from 1 to 999 is marked wrong. It's the least common multiple of the cycles' lengths. | Reading a count that has blanks round it, and refusing what isn't a count. |
| A wrong answer is checked against the shortcuts. | A shortcut is named exactly when one leads to your answer, as slip_meanings.stet defines them. The dealer checks each problem, so that no two shortcuts lead to the same wrong answer. | That those definitions match how a shortcut is taken by hand. |
| A shortcut brings fresh problems on which it fails. | When you take a shortcut in the drill, you owe three problems for it, and the next one dealt in that topic or in Mixed is aimed at it. The dealer checks each problem: an aimed one lets you take the shortcut but never get it right that way, and none is on the list of recent questions. | That the dealer always finds a problem, and that copying out the question never answers it. That the list has the tab's last eleven. That the level is followed, and which questions a topic has. |
| Only the first try is scored. | A problem counts as one try, at your first right or wrong answer, and as a pass if that's right. Showing the solution first is a miss. A pass on an aimed problem pays off one problem for its shortcut, in every topic where you owe for it. No other answer pays off any. | Keeping the score across two tabs. |
| The traced number shows the mistake. | Every wrong answer has such a number, in the drill and in Homework, even if the problem comes to the identity. For cycles or swaps, it doesn't end where your answer needs it to. For an order, your count leaves it away from home. If your count is a multiple of the order, it comes home sooner instead. | The walk on the page. That a mistake is traced on its own problem is checked on every call. |
| Homework accepts every notation for the right answer, and nothing else. | Once a problem has been read, its result is the product of its factors in your direction, with each exponent raising its own factor. An answer is right exactly when it's a cycle notation for that result, its order, or swaps that make it, whichever was asked. One that would be right in the other direction is either right or named as composing backward. The problem is refused exactly when it has over 60 layers, and otherwise its layers make its result. | Reading the problem and its definitions, and the advice. The layers' names and order, and finding the negative exponents. That a change clears the mark. |
| Every number that your problem uses has a row, and each string leads to the row that its layer sends it to. | Once a Homework problem has been read, its rows are just the numbers written in it or in a definition that it uses, in rising order. A trace adds only the traced number, the number with the dashed ring, and any that its layers move. In a trace and in Homework's solution, no layer moves a number to or from a missing row. | Drawing the rows evenly spaced, with each string in its color and ending on the right row. That a key with no row does nothing. That the added rows come from your answer, and that the drill adds none. The heading π. |
| A hint is true of the cycle as you were just shown it. | The cycles that a step's question and its hint are given are a cycle notation for that layer. | That they keep your spelling, that both use them, and the hint's words. |
| The keys stay still, and you can see a new question, the place where you're writing, and the chart in a contrast theme. | | All of it, in Chromium, in windows from 320 to 1280 pixels wide. No real phone or contrast theme was tried. |
| Homework never changes your score, and never lessens what you owe. | Recording a shortcut keeps your score, leaves you owing three for it, and lessens no other debt. Checking an answer and showing the solution use none of the drill's other ways to score. A problem that's dealt for a chosen shortcut is one on which it fails, whatever else you owe. | That a named shortcut does get recorded, once per problem and in the right topic. That "Drill this shortcut" asks for that shortcut's problem. That the screen's other controls leave your record alone. |

It's also proved that no permutation sends two numbers to the same place, that inverses undo and powers repeat, and that a permutation which the page writes out reads back the same.

Two things are proved of the page itself: the drill's answers are scored only by marks that the marker gave, and "Start over" forgets nothing until you've confirmed. Both rest on Stet's experimental model of a page, and new code in drill.stet could go round them.

The page tests read back the diagrams, rings, charts and scores, and compare them with a pretend student who does her own arithmetic. After each event, they check that the problem is in the course's direction and the chosen topic, and that Homework's mark is for the problem that's showing.

    stet prove --thorough
    stet test --thorough --scripts
    python3 slow/planted.py    # plants each mistake in slow/mistakes.txt, and sees it caught: about 80 minutes

## The code

- site/src/rules/ has the mathematics, the marking and the wording, with no state or views.
- In that folder, spelling.stet, marking_rules.stet, slip_meanings.stet, round_to_round.stet, formula_meanings.stet and homework_rules.stet say what the claims mean, and the two files of lemmas only help to prove them.
- Homework is read by formula_reader.stet, worked out by unrolling.stet, and posed by homework.stet as one more kind of question, so it shares the drill's marking and trace. rows.stet says which numbers a problem's diagrams have.
- site/src/drill.stet and site/src/notebook.stet have the state of the drill and of homework, and site/src/app.stet and site/src/views/ draw them.
- site/src/student.tests is the pretend student, and sight.tests finds what she can see and touch.
- site/test/ has scripts for what a page test can't see: forced colors, pixels and scroll bars. They drive Chromium from Python 3.

The page uses Stet's look, tabs, dialogs and icons. It leaves out extra/data_table, since the two-row notation and the chart of repeats are a formula and a picture, with no records to sort or select.
