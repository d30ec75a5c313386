# Reviews

## 2027-01-09, at 4bffdc5
**No bug found.**

### What I tried
All of it was on the built program, through a terminal.
- About 4,600 random edits, cancels, undos and presses of `o`, starting from the example. After each, I compared the screen with a separate model, worked out from the saved file: totals, "over", the steps in both orders, "!", the row for other steps, savings, costs, the advice and the warning. All five kinds of advice came up, and nothing differed.
- Files that are empty, cut short, doubled, impossible or missing, that have an unknown or repeated field, or that are a folder or a link. A file replaced or deleted while in use, two editors on one file, SIGTERM, a closed terminal, and piping the program into itself.
- Wide, invisible, pasted and very long names, control characters in a saved name, odd allowances, and terminals from 1 by 1 to 300 by 100.
- At 80 by 24, the largest steps of 241, with a total of two billion and a crew that scrolls. The largest room, where `o` shows at once.

### For the owner to decide
None of these breaks a stated rule, and most are deliberate, but they could hurt a user. Squares are (column, row). In 1 and 2, the room is 22 by 12 squares with the door at (0, 11), and a pipe of one square at (10, 2) has strength 2,000. Every shield passes 10%.

1. **A corner counts twice, so a dose reads ten times too low.** S1 runs from (7, 1) to (7, 4), and S2 from (7, 5) to (12, 5). An hour at (4, 7) is 131.2 µSv with no shields, and 1.4 behind this one L-shaped screen, where a tenth would be 13.2. Nothing on the screen says so, and moving a stop to the darkest square leads a planner to just such a place.
2. **Two shields that meet only at their corners leak in full.** Start S2 at (8, 5) instead. An hour at (4, 8) is 111.2, the same as with no shields. This errs on the safe side, and the shading shows it.
3. **Unsaved work is lost if the terminal is closed.** Open a plan, change its file from elsewhere, and add a worker. The screen says "Not saved", and no key saves under another name. `q` prints the plan, but closing the terminal leaves it nowhere.
4. **Quitting doesn't notice that the file has gone.** Make a change, delete or replace the file from elsewhere, and press `q`. The exit code is 0, with no warning, and the plan that was on the screen is neither in the file nor printed.
5. **A shield that's sealed off can be recommended.** In the room of 1, put the pipe at (19, 3), S1 from (15, 0) to (15, 11) and S2 behind it from (17, 2) to (17, 4), each taking a minute to install and to remove. Ana works 600 minutes at (11, 3). Both read "recommended", though the fitter walks through S1 to reach S2.
6. **Among the largest steps, `x` deletes a visit that isn't highlighted.** In the ticket's case 5, press `o`, go to (11, 6) and press `x`. The 60-minute visit goes, though the list begins with the 240-minute one. `u` brings it back.
7. **Someone who's over may have no "!" among their largest steps.** In the example, give the fitter 540 and press `o`. The step that goes over is among the "7 other steps", and that row isn't marked. The crew's list does say "over".
8. **In a large room, even a change of name is slow.** Renaming a worker took 5 seconds in the room of test/large_plan.py, and 25 with 1,225 m of pipe in it. Nothing on the screen says that the program is busy.
