# Notes

## Rules that must always hold

**Doses**
1. A shield helps me only where it lies between the source and me. Of a layer's shields that do, just the one that passes least counts, at the fraction that I stated.
2. Adding a shield never raises the dose rate anywhere, rounding included.
3. Cutting a shield into pieces of two or more squares, each with its percentage, changes the rate on no square outside it.
4. Every stop and every walk on my route is counted, and I'm never sent through a wall or a pipe.
5. My total is exactly the sum of the steps listed for me, in either list, and the crew's is the sum of everyone's.
6. Who fits a shield changes no step's dose, no saving or cost, and not the crew's dose.

**Advice**

7. A shield is recommended only if the crew's dose falls once its installation and removal are counted.
8. If I keep just the recommended shields, nobody who's over takes more than they would with no shields. If there are any, the crew's dose is lower than with no shields, and each is still recommended.
9. If I see no warning and delete every shield that's "not worth it", the crew's dose doesn't rise.

**Allowances and the crew**

10. Staying for the stay time never leaves me over, and below 1,440 minutes, a minute more always does.
11. Being over never refuses a change.
12. A renamed worker keeps their shields and allowance. A deleted worker's shields go back to the fitter, and nobody else's change hands.

**The screen**

13. At 80 by 24 or more, these are never cut short: a listed shield's saving and cost, with its advice; the warning against deleting all at once; a total below a million, with its allowance and "over"; the stay time; and my largest steps, which are all in sight at once.
14. No step that's left out of my largest steps has a larger dose than one that's listed. Pressing `o` changes nothing in the plan, its file, the doses or the advice.
15. Someone who's over has exactly one "!" in either list of their steps, and anyone else has none.
16. If a change, an undo, a redo or a move under way keeps me waiting over half a second, the cursor's line reads "Working…", from within that half second until the new figures show.

**My plan**

17. A change that's refused changes nothing. One that I canceled never reaches the file, however fast I type, unless Esc and the keys after it spell another key.
18. I don't lose a finished change. It's saved before the next key is handled, so if I press its last key while the program is idle, closing the terminal doesn't lose it, however large the room. If I changed the plan and `q` exits with 0, the file holds my plan.
19. A file that can't be read is left alone, and a save never replaces what something else has written.

## Other rules

**The room**
- A square holds one wall, pipe, shield or door, though walls may cross. Each is a straight run, across or down.
- A change that would put something outside the room, or cut off a stop or a shield from the door, is refused with its reason. So is a file like that, or one that gives a shield to a worker who isn't in its crew.
- On a terminal with fewer than 256 colors, each band of the shading has a texture too.

**Doses**
- A rate is rounded up to 1 nSv/h, and a step to 0.1 µSv. The advice and the largest steps compare those listed doses.
- Each source's rate is rounded up again after each layer: first the columns from left to right, and then the rows from top to bottom. So the order that shields were drawn in doesn't change it.
- A shield passes the same fraction at any angle. A line that only touches its corner isn't shielded.
- Shields don't turn a walk aside, so that a shield can't change a dose without lying between. One that's in a worker's way counts in the totals.
- Shields go up in the order that they were drawn, with a trip from the door for each.

**Stops and steps**
- Editing or deleting a stop changes only one worker's route, even if others stop on that square.
- The selected step decides which walk the room shows, and which visit to a square `e` and `x` reach, even while the largest steps are listed.
- A stop that's added at a step of an installation becomes the worker's first, and at a step of a removal their last.
- The selected step of a worker's route stays selected when they gain or lose an installation.
- `[`, `]`, `w`, `a` and `t` go back to the order of the job even if they're then refused or canceled. No command, `o` included, works while a change is half made.

**Answers and names**
- An empty answer keeps the value. A whole number may be typed with commas, but then only just as it's printed: "1,200", and not "12,00", "0,200" or "+1,200".
- A typed name is trimmed, and compared exactly, so "ana" and "Ana" differ.
- A worker's name is refused if it's another worker's, "Fitter" or "Whole crew", though they may keep their own. A saved plan with such names opens, and can be changed.
- A new worker's suggested name is the first free "Worker N", counting up from their place in the crew.
- Who fits a shield is asked for by name, and any other answer is refused with "Nobody has that name." A name that a saved plan shares means the first who has it, but "Fitter" always means the fitter.

**The lists**
- The stay time is the last row of the steps, and the warning is the last row of the shields, which it makes a row taller. Those two never scroll away, but the step with the "!" can. The crew's title counts those who are over, even out of sight.
- A shield takes a second row only if it doesn't fit on one. Its list then grows, rather than show fewer shields, and the room scrolls if it no longer fits.
- A shortened name may keep none of its start, as in "…n 2". If even that doesn't fit, it loses its end instead. A character is what the eye sees as one, accents included.

**Esc and waiting**
- Esc goes back to the person and the step that were selected before the change.
- Alt-[ and Alt-O are taken as Esc and then `[` or `O`, since a terminal sends the same bytes for them. `O` does nothing.
- "Working…" shows after Esc and `v` too, and comes before any notice. Meanwhile the room and the lists are those that were last worked out.

**Saving**
- A missing file is only created at the first change. Undo doesn't last from one run to the next.
- If the plan can't be saved, the screen says so, and no second file is written. However the editor ends, as by Ctrl-C, a run that changed the plan looks at the file again, even if every change was undone. If the plan still can't be saved, it's printed and the exit code is 1.
