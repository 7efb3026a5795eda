# Reviews

## 2027-01-09, at fce700c

Two small bugs were found. No wrong mark, wrong diagram, lost score or crash was.

### What was tried

Everything was tried on the built page in Chromium, in both directions, on a desktop's screen and at 360 by 667.

- About 650 random Homework problems and 1,000 dealt ones, against separate arithmetic: the mark, the score, the rows, where each drawn string ends, the dashed ring, and the walk by click and by key.
- Most of the ticket's cases, the identity, a name defined as `e`, 60 and 61 layers, 249 nested brackets, 100 swaps, and pasted or malformed text.
- "Drill this shortcut" for every shortcut at every level, with 25 skips each.
- Two tabs, a change of direction or "Start over" in the other one, reloads, double clicks, and storage that's full, blocked or cut short.

### Bugs

**1. On a phone, the answer field doesn't follow the keypad, so the end of a long answer is written out of sight.**

- **Input.** At 360 by 667, on Homework, enter `(1 2 3 4 5 6 7)` and choose Swaps. Tap the answer field, and write `(1 7)(1 6)(1 5)(1 4)(1 3)(1 2)` with the keypad.
- **Right.** The field keeps the caret in sight, as it does for a real keyboard. The field turns off a phone's own keyboard, so the keypad is how she writes, and Homework's ticket says that it "must all be usable on a phone".
- **Seen.** The field stays at its start. It shows five swaps, and looks like a finished answer. Further keys, and Erase, change text that she can't see, and Check marks all of it. The rings under the keypad do follow, but are below the screen's edge. The drill's field shows only four swaps, and 31 of 33 swaps problems dealt at Hard needed more. There, an unseen slip would cost her the first try.

**2. The trace for an order writes out an inverse's cycles.**

- **Input.** On Homework, enter `(1 2 3)^-1`, choose "The order", and answer 2. `s^-1` does the same.
- **Right.** README.md's decisions say "The trace never writes out an inverse's cycles, since they may be the solution." When disjoint cycles are asked for, the same problem's trace says "the inverse of (1 2 3)".
- **Seen.** "Where does π = (1 3 2) send 1?", and after a wrong pick, "In (1 3 2), 1 is followed by 3." The harm is small, since it isn't the order. But it gives away the other half of an exercise that asks for both the inverse and its order. The owner may prefer to narrow the decision.

### For the owner to decide

Each of these was seen, and looks deliberate or follows from a settled rule.

- **One topic's passes clear another's debt.** Compose backward on a product and on swaps, and then pass three products. The shortcut is "cleared", and Factoring never deals a problem that's aimed at it.
- **The drill's waiting problem isn't aimed at a shortcut from Homework.** If she goes back by "Drill" and not by "Drill this shortcut", she solves it at the first try and still has 3 to go.
- **The likelier shortcut can lose to "Adding the lengths".** For the order of `(1 2 3 4)(1 2)`, 4 is lcm(4, 2), but she's told "That's 3 + 1", and is drilled on adding.
- **Some shortcuts that are taken by hand go unnamed,** and so bring no problems: adding the lengths as they're written (4 for the order of `(1 2)(2 3)`), multiplying backward and then factoring correctly (`(1 3)(1 4)(1 2)` for `(1 2 3)(3 4)` as swaps), and stopping after two of four cycles.
- **A guess can be tested for free.** With a number repeated as a fixed point, as in `(1 3 2)(1)`, she's told whether it equals the answer, and no try is scored.
