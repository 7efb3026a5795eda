# Reviews

## 2027-01-09, at fce700c

Two small bugs were found. No wrong mark, wrong diagram, lost score or crash was.

### What was tried

Everything was tried on the built page in Chromium, in both directions, on a desktop's screen and at 360 by 667.

- About 650 random Homework problems and 1,000 dealt ones, against separate arithmetic: the mark, the score, the rows, where each drawn string ends, the dashed ring, and the walk by click and by key.
- Most of the ticket's cases, the identity, a name defined as `e`, 60 and 61 layers, 249 nested brackets, 100 swaps, and pasted or malformed text.
- "Drill this shortcut" for every shortcut at every level, with 25 skips each.
- Two tabs, a change of direction or "Start over" in the other one, reloads, double clicks, and storage that's full, blocked or cut short.

### Bugs

**1. On a phone, the answer field doesn't follow the keypad, so the end of a long answer is written out of sight.**

- **Input.** At 360 by 667, on Homework, enter `(1 2 3 4 5 6 7)` and choose Swaps. Tap the answer field, and write `(1 7)(1 6)(1 5)(1 4)(1 3)(1 2)` with the keypad.
- **Right.** The field keeps the caret in sight, as it does for a real keyboard. The field turns off a phone's own keyboard, so the keypad is how she writes, and Homework's ticket says that it "must all be usable on a phone".
- **Seen.** The field stays at its start. It shows five swaps, and looks like a finished answer. Further keys, and Erase, change text that she can't see, and Check marks all of it. The rings under the keypad do follow, but are below the screen's edge. The drill's field shows only four swaps, and 31 of 33 swaps problems dealt at Hard needed more. There, an unseen slip would cost her the first try.

**2. The trace for an order writes out an inverse's cycles.**

- **Input.** On Homework, enter `(1 2 3)^-1`, choose "The order", and answer 2. `s^-1` does the same.
- **Right.** README.md's decisions say "The trace never writes out an inverse's cycles, since they may be the solution." When disjoint cycles are asked for, the same problem's trace says "the inverse of (1 2 3)".
- **Seen.** "Where does π = (1 3 2) send 1?", and after a wrong pick, "In (1 3 2), 1 is followed by 3." The harm is small, since it isn't the order. But it gives away the other half of an exercise that asks for both the inverse and its order. The owner may prefer to narrow the decision.

### For the owner to decide

Each of these was seen, and looks deliberate or follows from a settled rule.

- **One topic's passes clear another's debt.** Compose backward on a product and on swaps, and then pass three products. The shortcut is "cleared", and Factoring never deals a problem that's aimed at it.
- **The drill's waiting problem isn't aimed at a shortcut from Homework.** If she goes back by "Drill" and not by "Drill this shortcut", she solves it at the first try and still has 3 to go.
- **The likelier shortcut can lose to "Adding the lengths".** For the order of `(1 2 3 4)(1 2)`, 4 is lcm(4, 2), but she's told "That's 3 + 1", and is drilled on adding.
- **Some shortcuts that are taken by hand go unnamed,** and so bring no problems: adding the lengths as they're written (4 for the order of `(1 2)(2 3)`), multiplying backward and then factoring correctly (`(1 3)(1 4)(1 2)` for `(1 2 3)(3 4)` as swaps), and stopping after two of four cycles.
- **A guess can be tested for free.** With a number repeated as a fixed point, as in `(1 3 2)(1)`, she's told whether it equals the answer, and no try is scored.

## 2027-01-09, at f7c3220

The code is the same as in the review above, so this one looked elsewhere. Two bugs on a phone were found, and two slight ones. No wrong mark, wrong arithmetic or crash was.

### What was tried

Everything was tried on the built page in Chromium. The phones were its emulation, with touch, from 320 to 412 pixels wide.

- Where each button and key is from one tap to the next, and what's in sight after each way of getting a new problem.
- 500 random products on the Workbench, in both directions, against separate arithmetic: the cycles, inverse, order, swaps, parity, power, other direction and route. Also its longest inputs.
- What's said, on about 35 odd Homework answers and on Hard's negative powers.
- A walk that mixes clicks, number keys and Enter. Typing in the middle of a problem, an input method, emoji, full-width brackets, a paste of 200,000 characters, and 50 nested powers.
- A change of direction while the tab is frozen, or before Back returns to it. Canceling "Start over". Dark mode and forced colors.

### Bugs

**1. On a phone, tapping Erase twice to mend an answer can show the solution, and is scored as a miss.**

- **Input.** At 390 by 844, on Products at Gentle, write `(1 2 1)` with the keypad, and tap Check. She's told "1 is in the same cycle twice." Tap Erase, and 0.6 seconds later tap the same spot.
- **Right.** The field has `(1 2`, the problem is still open, and nothing is scored. README.md says that text which can't be read costs nothing, and she never chose to give up.
- **Seen.** After the first tap the advice goes, and the keypad jumps up 60 pixels, which leaves "Show the solution" under her finger. The second tap ends the problem, and her score is "0 of 1 right first time". That happened in 18 of 18 tries, at 360, 390 and 412 pixels wide. At Standard, at 360 by 667, the second tap lands on Skip, and her problem and answer are gone. A quick second tap is dropped, but a third one lands. The keypad jumps after other advice too, and by 37 pixels on a desktop.

**2. On a phone, a fresh problem is dealt above the top of the screen.**

- **Input.** At 360 by 667, on Products, compose backward, and tap "Walk it for me" and then "Try a fresh problem". Or on Homework, answer `(1 2 3)` for `(1 2)(1 3)`, and tap "Drill this shortcut".
- **Right.** She sees the new problem, as she does on a desktop. This is the spec's step from the trace to "fresh problems", and Homework's ticket says that the button "takes her to a fresh problem", and that it "must all be usable on a phone".
- **Seen.** The screen starts at the empty answer field, with the keypad and her shortcuts below it. The question, σ, τ and "On this one, composing backward won't work" are all out of sight until she scrolls up. That happened in 11 of 11 tries. At 390 by 844, the question was out of sight in 11 of 11 too. "Next problem" does the same if she has scrolled down through the solution.

**3. With forced colors, as in Windows' contrast themes, the chart of repeats is blank.**

- **Input.** With `forced-colors: active`, answer 5 for the order of `(1 2 3)(4 5)` on Homework, and walk the trace. The drill's solution to an order does the same.
- **Right.** Each cycle has its dots, since the caption says "A big dot means that the cycle is home."
- **Seen.** The labels and the caption are there, with no dots or lines. The string diagram is still readable.

**4. The Workbench heads three layers "111st", "112nd" and "113rd".**

- **Input.** `(12)` written 125 times, which is within the 500 characters.
- **Right.** "111th", "112th" and "113th". Hardly anyone will get that far.

### For the owner to decide

- **A hint respells the cycle that she was asked about.** On Homework, answer `(1 2)` for `(1 2)(3 4 1)`. She's asked "Where does (3 4 1) send 1?", and after a wrong pick is told "In (1 3 4), 1 is followed by 3." That's true, but in the cycle before her 1 is last, and wrapping round is the step that she missed.
- **On a phone, a long chart of repeats starts with its point out of sight.** At 360 pixels, the solution for the order of `(1 2 3 4 5)(6 7 8)` hides column 15, the only one where both cycles are home. The chart does scroll sideways.
