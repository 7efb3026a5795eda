# Composing Permutations by Hand

This is a drill for someone learning cycle notation. It asks for products, inverses, powers, orders and factorings, and names the shortcut behind a wrong answer. You follow one number through a string diagram to see where it went astray, and then get fresh problems on which that shortcut fails. It's one web page, with no server.

The page has three screens. The Drill deals problems by topic and level, Homework marks a problem from your own textbook, and the Workbench multiplies any cycles that you give it.

## Start it

    stet run --watch    # serves it at http://127.0.0.1:8080
    stet release        # writes the site to site/dist

It's written in Stet, whose pages are experimental. It needs Node 22.15 or later to build, and has only been tried in Chromium.

## An example

The drill's problems are random, so this example starts on Homework.

1. Click "Multiply right to left", and then "Homework".
2. Enter the problem `(1 2)(1 3)`. Answer `(1 2 3)`, by typing or with the keypad, and click "Check".
3. The page says "Composing backward", and asks "Where does (1 3) send 1?" Click 3 in the next column, or press that key.
4. It asks "Where does (1 2) send 3?" Pick 3 again, and it says "So (1 2)(1 3) sends 1 to 3, but your answer sends 1 to 2."
5. Click "Drill this shortcut". The drill deals a fresh product, and says "On this one, composing backward won't work." Solve three of those at the first try, and the shortcut is cleared.

## What's proved, and what's only tested

The proofs are about the functions that deal, mark, score and trace. **How the page uses them is only tested:** that each control calls the right one with your text, direction and problem, that the result is saved, and all that's drawn, said or scrolled to. Marking and finding the traced number are proved to finish without crashing. Most other proofs say only that a result is right if there is one.

**Marking.** It's proved that disjoint cycles are right if they make the answer and wrong if they don't, whatever their order, starting points, spacing and written fixed points, and that overlapping cycles are neither. Swaps are right just when they make the permutation. The one count that's right is the fewest repeats that restore the start, which is the least common multiple of the cycles' lengths. Typing in the solution is marked right. Pasted signs such as ∘, other spellings of the identity than `e`, blanks round a count, the keypad, and refusing text that's unreadable or too long are only tested.

**Direction.** It's proved that a problem is dealt in the direction that's asked for, and that its products, your swaps and the solution's swaps are multiplied that way. No dealt question uses two permutations that commute, or asks for the swaps of one that's its own inverse. So on a dealt product, inverse of a product or swaps, the other direction's answer is always wrong, and named as composing backward. Following a change of direction, and the Workbench, are only tested.

**Shortcuts.** It's proved that a shortcut is named exactly when one leads to your answer, as slip_meanings.stet defines them. That those definitions match how a shortcut is taken by hand is only tested.

**Dealing.** It's proved that a problem uses only the numbers that an answer to it may use. After a shortcut in the drill, the next problem in that topic or in Mixed is aimed at it, and so is one that's dealt for a chosen shortcut. The dealer checks every problem: an aimed one lets you take the shortcut but never get it right that way, no two shortcuts lead to the same wrong answer, and it isn't a recent question. It's only tested that the dealer always finds a problem, that copying out the question never answers it, that the right questions count as recent, and that each level and topic has the questions that it should.

**Scoring.** It's proved that only the first try is scored, that a shortcut leaves you owing three problems, and that only a pass on an aimed problem pays one off. Checking Homework and showing its solution never change your score or lessen a debt. It's only tested that the score is kept across two tabs, that Homework records a shortcut once and in the right topic, and that its other controls leave your progress alone.

**Traces and diagrams.** It's proved that every wrong answer has a number that shows the mistake. That number doesn't end where your answer needs it to, or, if your count is a multiple of the order, it comes home sooner. A solution's layers make the permutation in question, and a dealt product's are in the order in which they act. The cycles given to a step's question and hint are a notation for its layer. Homework's rows are the numbers written in the problem, a trace adds only those that it needs, and no string in a trace or in Homework's solution leads to a missing row. That a mistake is traced on its own problem is checked on every call. The walk, the hints' spelling, and that added rows come only from your answer are only tested.

**Homework.** Once a problem has been read, it's proved that its result is the product of its factors in your direction, with each exponent raising its own factor, and that an answer is right exactly when it gives that result as asked. The other direction's answer is either right or named as composing backward. The problem is refused exactly when it has over 60 layers, and otherwise they make its result. Reading the problem and its definitions, finding its negative exponents, and the layers' names and order are only tested.

It's also proved that no permutation sends two numbers to the same place, that inverses undo and powers repeat, and that what the page writes out reads back the same. Two things are proved of the page itself: the drill scores only marks that the marker gave, and "Start over" forgets nothing until you've confirmed. Both rest on Stet's experimental model of a page, and new code in drill.stet could go round them.

The page tests compare what's shown with a pretend student who does her own arithmetic. They use windows from 320 to 1280 pixels wide, but no real phone or contrast theme has been tried.

    stet prove --thorough
    stet test --thorough --scripts
    python3 slow/planted.py    # plants each mistake in slow/mistakes.txt, and sees it caught: about 80 minutes

## The rules

Where there was a choice to make, the owner has settled it.

### Answers

- Your course's direction holds on every screen and in every tab, and the button at the top changes it.
- The numbers go up to 9, so that `(132)` has one reading. `(1 3 2)(4 5)`, `(5,4)(2,1,3)` and `(45)(321)` are the same answer. A count is from 1 to 999.
- Cycle notation means disjoint cycles, or else copying out the question would answer it. If yours overlap, you're asked to finish, and told whether they already equal the answer. That costs no try and names no shortcut, so you can test a guess by adding `(1)`. Text that can't be read costs nothing either.
- Factoring is from two rows into disjoint cycles, or from cycles into swaps. Any swaps that make the permutation are right.
- A field takes 500 characters. Longer text is refused, and never cut short.

### Shortcuts

The page knows these six, and names the first that fits, even if a later one is likelier. Any other wrong answer is traced but not named. On Homework they're judged from the problem's result.

| Shortcut | What you gave | From Homework, it's owed in |
|-|-|-|
| Composing backward | The other direction's answer, or swaps that make the result when they're read the other way. | Products |
| Stopping after one cycle | One of the answer's cycles, all but one, or the length of one. On a dealt power, raising just one of σ's cycles counts too. Two of four cycles otherwise don't. | Products, Order or Factoring, by what was asked |
| Adding the lengths | Their sum, unless the result is the identity. It may count fixed points as 1s: all that are written in the problem or a definition that it uses, or all up to the highest of those. | Order |
| Multiplying the lengths | Their product. | Order |
| Going the wrong way round | The answer's inverse, for an inverse, a negative power or two rows. On Homework, disjoint cycles must be asked for, and some exponent must be negative. | Inverses |
| Measuring before multiplying | The least common multiple of the outermost factors' orders. | Order |

### Your score, and what you owe

- Only the first try at a drill problem is scored. Showing the solution before you've tried is a miss, and skipping isn't. Homework never changes your score, and never lessens what you owe.
- When you take a shortcut, you owe three drill problems on which it fails. They're dealt in its topic and in Mixed. Each is aimed at one shortcut, and the latest comes first.
- Solving one at the first try pays off one problem for that shortcut, in every topic where you owe for it.
- A shortcut that you repeat on one problem is counted once, but puts you back to three to go. A Homework problem stays the same problem for as long as the tab is open, if it's read the same way, with the same definitions, question and direction.
- On Homework, "Drill this shortcut" deals an aimed problem at once. One that was already waiting in the drill isn't aimed.
- "Start over" is only in the drill. It asks, and then forgets your score and shortcuts.

### Dealing

- A reload, or a change of topic, level or direction, deals a new problem, and a half-written answer goes with the old one.
- A tab doesn't repeat any of its last eleven questions. A reload forgets them, so at Gentle a recent one then comes up about one time in twenty.
- Gentle has five numbers, or six for an order and for a power that's aimed at stopping after one cycle. It asks for the inverse or the order of a product only while you owe problems for one.

### Homework

- A problem is a row of factors, such as `(1 2 3)[s t^2]^-1`. A factor is a cycle, one of the names σ, τ and ρ (typed `s`, `t` and `r`), or a row in round or square brackets. It may have one exponent, from -999 to 999, written `^-1` or `⁻¹`.
- A comma between factors is refused, since a textbook's [σ, τ] is a commutator. So are `e`, empty brackets, and a problem that unrolls to more than 60 layers, whatever is asked.
- You define each name as disjoint cycles, or as `e`. A bad definition gets advice at once, and stops only a problem that uses it.
- You choose whether the problem asks for disjoint cycles, the order or swaps. Your answer may use any of 1 to 9.
- The solution appears only when you're right or ask for it, and you can go on answering afterward. It says when the direction made no difference. If the two directions give different products with the same order, the solution to an order says both things.
- Changing the problem, a definition, what's asked or the direction clears the mark, the trace and the solution, and keeps your text.

### Traces and diagrams

- **Layers.** Homework's trace for disjoint cycles has a layer for each cycle or name, or its inverse, in the order in which they act. A power is unrolled, less its whole laps, and an inverted group runs in reverse. You're told how repeats are laid out only if some exponent isn't -1, but a trace with no layers always says why.
- **Orders.** Homework's trace for an order repeats the whole problem, and tells you that it's headed π. Only a bare σ, τ or ρ heads its own repeats, so `[s]` and `s^1` don't. A wrong order for the identity follows the problem's lowest number, or 1 if it has none.
- **Inverses.** Homework's trace for disjoint cycles or swaps never writes out an inverse's cycles, since they may be the solution. The trace for an order may write out π's, even if π is an inverse.
- **Hints.** A hint spells a cycle as its question does. A cycle that you wrote in a problem, or as a swap, keeps your spelling, and a name's cycles start from their lowest numbers.
- **Rows.** Rows are in rising order and evenly spaced, and each string has its own number's color. The drill and the Workbench skip none. Homework has a row for each number that's written in the problem or in a definition that it uses, even as a fixed point or in a cycle that cancels out. With no numbers, its solution has no diagram. A trace also has a row for the traced number, the one with the dashed ring, and any that your swaps move. The key of a number with no row does nothing.

### What's kept

- Your direction, topic, level, score and shortcuts are saved in the browser.
- Homework's problem, definitions and question, and the Workbench's cycles, last until the tab is closed. Moving between screens loses nothing.

### What stays in sight

- The keys stay still. Advice appears below the keypad, and Check scrolls to it. A key clears the advice, but its room, and that of any rings that you erase, is kept until the next Check.
- After every key, the field scrolls to its caret. It stays at the top of the screen for as long as any key is showing.
- A new problem is scrolled into sight, at once or when you come back to the drill. On a short screen the instruction and the permutations come first, then the field, and then the shortcut's banner.
- A long chart of repeats may scroll sideways.
- With forced colors, the chart's dots and lines, the beads of the number that you follow, and the pips for problems solved take the theme's colors.

## A known bug

The Workbench heads its 111th, 112th and 113th layers "111st", "112nd" and "113rd".

## The code

- site/src/rules/ has the mathematics, the marking and the words, with no state or views. The top of slips.stet explains the code's four words for a shortcut.
- There, fields.stet reads what you type, marking.stet marks it, and journey.stet finds the number to trace through the layers of layering.stet. The words are in wording.stet, coaching.stet and homework_wording.stet.
- Homework is read by formula_reader.stet, worked out by unrolling.stet, and posed by homework.stet as one more kind of question.
- spelling.stet, round_to_round.stet and the files that end in _meanings or _rules say what the claims mean. Keep them, the tests' slow models and the pretend student in site/src/student.tests apart from the code that they check.
- site/src/drill.stet and site/src/notebook.stet have the state of the drill and of Homework, and site/src/app.stet and site/src/views/ draw them.
- site/test/ has Python 3 scripts that drive Chromium, for what a page test can't see: forced colors, pixels and scroll bars.

The page uses Stet's look, tabs, dialogs and icons. It leaves out extra/data_table, since the two-row notation and the chart of repeats are a formula and a picture, with no records to sort or select.
