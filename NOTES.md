# Notes

## Rules that must always hold
1. A shield helps me only where it lies between the source and me. Of a layer's shields that do, just the one that passes least counts, at the fraction that I stated.
2. Adding a shield never raises the dose rate anywhere, rounding included.
3. My total is exactly the sum of the steps listed for me, in either list, and the crew's is the sum of everyone's.
4. A shield is recommended only if the crew's dose falls once its installation and removal are counted.
5. If anything is recommended and I delete every other shield, the crew's dose is lower than with no shields, and each shield that's left is still recommended.
6. Every stop and every walk on my route is counted, and I'm never sent through a wall or a pipe.
7. I don't lose a plan: a change that's refused changes nothing, and a file that can't be read is left alone.
8. At 80 by 24 or more, a listed shield's saving and cost are never cut short, and its advice is shown with them.
9. Cutting a shield into pieces of two or more squares, each with its percentage, changes the rate on no square outside it.
10. If I see no warning and delete every shield that's "not worth it", the crew's dose doesn't rise.
11. Who fits a shield changes no step's dose, no saving or cost, and not the crew's dose.
12. If I keep just the recommended shields, nobody who's over takes more than they would with no shields.
13. Staying for the stay time never leaves me over, and below 1,440 minutes, a minute more always does.
14. Being over never refuses a change.
15. A renamed worker keeps their shields and allowance. A deleted worker's shields go back to the fitter, and nobody else's change hands.
16. At 80 by 24 or more, a total below a million, its allowance and "over" are never cut short, nor is the stay time.
17. No step that's left out of my largest steps has a larger dose than one that's listed. At 80 by 24 or more, all that are listed are in sight at once.
18. Pressing `o` changes nothing in the plan, its file, the doses or the advice.
19. A change that I canceled never reaches the file, however fast I type, unless Esc and the keys after it spell another key.
20. If I changed the plan and `q` exits with 0, the file holds my plan.
21. If I press a change's last key while the program is idle, closing the terminal doesn't lose that change, however large the room.
22. If a change, an undo, a redo or a move under way keeps me waiting over half a second, the cursor's line reads "Working…", from within that half second until the new figures show.
23. Someone who's over has exactly one "!" in either list of their steps, and anyone else has none.

## Other rules
- A square holds one wall, pipe, shield or door, though walls may cross. Each is a straight run, across or down.
- A change that would put something outside the room, or cut off a stop or a shield from the door, is refused with its reason. So is a file like that.
- A room is up to 50 m a side, a strength is 1 to 100,000 µSv/h, and a time is 0 to 1,440 whole minutes. These keep the shading small and the arithmetic exact.
- A whole number may be typed with commas, but then only just as it's printed: "1,200", and not "12,00", "0,200" or "+1,200".
- A rate is rounded up to 1 nSv/h, and a step to 0.1 µSv. The advice compares those listed doses, and a tie isn't recommended.
- Each source's rate is rounded up again after each layer: first the columns from left to right, and then the rows from top to bottom. So the order that shields were drawn in doesn't change it.
- A shield passes the same fraction at any angle. A line that only touches its corner isn't shielded.
- Walks go around walls and pipes, never diagonally. Shields don't turn them aside, so that a shield can't change a dose without lying between. People walk through a shield, even one that seals them off. One that's in a worker's way says so, and still counts in the totals. A trip to install or remove a shield gets no such warning, whoever makes it.
- Shields go up in the order that they were drawn, and come down in reverse, with a trip from the door for each. The minutes are spread along the shield's squares, and only earlier shields protect whoever fits it.
- Stops on the same square are one place, and move together for everyone. Editing or deleting one changes only one worker's route.
- A typed name is trimmed, and refused if it's exactly another worker's, "Fitter" or "Whole crew", so "ana" and "Ana" differ. A worker may keep their own name. A saved plan with such names still opens, and can be changed.
- A new worker's suggested name is the first free "Worker N", counting up from their place in the crew.
- Who fits a shield is asked for by exact name, once trimmed, and anything else is refused with "Nobody has that name." A name that an old plan shares means the first who has it, but "Fitter" always means the fitter. An empty answer keeps the value, as at every question.
- A file that gives a shield to a worker who isn't in its crew is refused.
- A stop that's added at a step of an installation becomes the worker's first, and at a step of a removal their last.
- The selected step of a worker's route stays selected when they gain or lose an installation.
- A shortened name may keep none of its start, as in "…n 2". If even that doesn't fit, it loses its end instead. A character is what the eye sees as one, accents included.
- The crew's title counts those who are over, even out of sight.
- The stay time is the last row of the list of steps in the order of the job, and never scrolls away. The step with the "!" scrolls like any other.
- The largest steps are ranked by their doses as listed, to 0.1 µSv.
- While the largest steps are listed, the room still shows the selected step's walk, and that step still decides which visit to a square `e` and `x` reach.
- `[`, `]`, `w`, `a` and `t` go back to the order of the job even if they're then refused or canceled. Like any other command, `o` doesn't switch the list while a change is half made.
- Alt-[ is taken as Esc and `[`, and Alt-O as Esc, since a terminal sends the same bytes for them.
- Esc also goes back to the person and the step that were selected before the change.
- A shield takes a second row of its list only if it doesn't fit on one. The list then grows, rather than show fewer shields, and the room scrolls if it no longer fits.
- The warning against deleting all at once is the last row of the list of shields. It's whole at 80 by 24, never scrolls away, and makes the list a row taller.
- On a terminal with fewer than 256 colors, each band of the shading has a texture too.
- A missing file opens as an empty room, and is created at the first change. Undo doesn't last from one run to the next.
- A finished change is saved before the next key is handled, and before its figures are worked out.
- "Working…" shows after Esc and `v` too, and comes before any notice. Meanwhile the room and the lists are those that were last worked out.
- A save never replaces what something else has written to the file. If the plan can't be saved, the screen says so, and at the end it's printed and the exit code is 1. No second file is written.
- A run has changed the plan even if every change was undone. The file is looked at again however the editor ends, as by Ctrl-C.
