# Reviews

## 2027-01-09, at 4bffdc5
**No bug found.**

### What I tried
All of it was on the built program, through a terminal.
- About 4,600 random edits, cancels, undos and presses of `o`, starting from the example. After each, I compared the screen with a separate model, worked out from the saved file: totals, "over", the steps in both orders, "!", the row for other steps, savings, costs, the advice and the warning. All five kinds of advice came up, and nothing differed.
- Files that are empty, cut short, doubled, impossible or missing, that have an unknown or repeated field, or that are a folder or a link. A file replaced or deleted while in use, two editors on one file, SIGTERM, a closed terminal, and piping the program into itself.
- Wide, invisible, pasted and very long names, control characters in a saved name, odd allowances, and terminals from 1 by 1 to 300 by 100.
- At 80 by 24, the largest steps of 241, with a total of two billion and a crew that scrolls. The largest room, where `o` shows at once.

### For the owner to decide
None of these breaks a stated rule, and most are deliberate, but they could hurt a user. Squares are (column, row). In 1 and 2, the room is 22 by 12 squares with the door at (0, 11), and a pipe of one square at (10, 2) has strength 2,000. Every shield passes 10%.

1. **A corner counts twice, so a dose reads ten times too low.** S1 runs from (7, 1) to (7, 4), and S2 from (7, 5) to (12, 5). An hour at (4, 7) is 131.2 µSv with no shields, and 1.4 behind this one L-shaped screen, where a tenth would be 13.2. Nothing on the screen says so, and moving a stop to the darkest square leads a planner to just such a place.
2. **Two shields that meet only at their corners leak in full.** Start S2 at (8, 5) instead. An hour at (4, 8) is 111.2, the same as with no shields. This errs on the safe side, and the shading shows it.
3. **Unsaved work is lost if the terminal is closed.** Open a plan, change its file from elsewhere, and add a worker. The screen says "Not saved", and no key saves under another name. `q` prints the plan, but closing the terminal leaves it nowhere.
4. **Quitting doesn't notice that the file has gone.** Make a change, delete or replace the file from elsewhere, and press `q`. The exit code is 0, with no warning, and the plan that was on the screen is neither in the file nor printed.
5. **A shield that's sealed off can be recommended.** In the room of 1, put the pipe at (19, 3), S1 from (15, 0) to (15, 11) and S2 behind it from (17, 2) to (17, 4), each taking a minute to install and to remove. Ana works 600 minutes at (11, 3). Both read "recommended", though the fitter walks through S1 to reach S2.
6. **Among the largest steps, `x` deletes a visit that isn't highlighted.** In the ticket's case 5, press `o`, go to (11, 6) and press `x`. The 60-minute visit goes, though the list begins with the 240-minute one. `u` brings it back.
7. **Someone who's over may have no "!" among their largest steps.** In the example, give the fitter 540 and press `o`. The step that goes over is among the "7 other steps", and that row isn't marked. The crew's list does say "over".
8. **In a large room, even a change of name is slow.** Renaming a worker took 5 seconds in the room of test/large_plan.py, and 25 with 1,225 m of pipe in it. Nothing on the screen says that the program is busy.

## 2027-01-09, a second review, at a24e1e6
**One bug found.** Squares are (column, row).

### Bug: Esc is lost if `[` follows it while the program is busy, and the canceled change is saved
**Input.** Open the plan that test/large_plan.py writes, and wait for the screen. Press `g` and `m` to pick up S1. Then press Down, Esc, `[` and Enter, a second apart, while the move is still being worked out. That is: try a move, cancel it, select the earlier step and edit it.

**Right answer.** S1 still runs from (10, 1) to (19, 1), and the file doesn't change. README.md says that Esc cancels a change that's half made. The same keys do just that when they're 15 seconds apart, or with `]` in place of `[`.

**What it did.** Esc and `[` did nothing, and Enter placed the shield. The screen and the file have S1 from (10, 2) to (19, 2), with no notice. `u` takes it back, if the planner notices before quitting.

I saw it in these ways too:
- At a question. In that room, press `g`, `e`, `9`, Enter, Esc, `[`, Enter and Enter, a second apart. S1 is saved as passing 9%, and should still pass 50%.
- With one more key lost. After `g` and `m`, press Down, Esc, `[` and `q`. It neither cancels nor quits.
- In a plan that opens in under a second, with keys 0.15 seconds apart: that room with its first 10 pipes, 10 shields and 3 workers, and the fitter fitting everything.
- In the example, if the keys arrive together, which is a quick way to test it. After `g`, `m` and Left twice, send `\x1b[\r`. The move is kept, and the crew's dose is 768.5 µSv, and not 948.6.

### What I tried
All of it was on the built program, through a terminal.
- The first review checked the figures against the saved file, so I checked the file against the keys. After each of 4,800 random actions, I compared it with a separate model of drawing, moving, editing, deleting, resizing, refusals, Esc, undo and redo. I also compared the picture of the room, a sample of its shading, the cursor's rate and any stay time. Nothing differed.
- Keys typed during a wait, 1,300 arrows in one move, Esc just before each of 12 keys, a paste outside a question, resizing the terminal during a question, and Ctrl-Z and Ctrl-C in the middle of a change.
- Odd numbers and lengths, such as "2,5", "1e1", "-0" and wide digits. None was misread.
- Saving in a folder that's missing and then made, through a dangling link and a hard link, under a name of 255 bytes or one that isn't UTF-8, and past a limit on file size. A file with a byte order mark, one renamed while in use, and one changed and then put back. Sixty kills during runs of saves, each of which left a whole file.
- 100 workers with 3,000 stops, 72 one-square shields, and a maze of 50 by 50 m. The slowest change took 1.3 seconds.

### For the owner to decide
These go on from the first review's eight. README.md or NOTES.md names each, but they could hurt a user.

9. **A screen of one-square pieces can count three times.** In the room of 1, Ana works an hour at (8, 10). One 10% shield from (9, 4) to (9, 6) takes that from 117.7 to 11.8 µSv. Drawn as three one-square shields, the same screen gives 0.2, and nothing says so.
10. **The advice can't tell similar names apart.** In the example, delete S2 and Ben's stops, and rename the workers "Technician 1" and "Technician 2". Give each 300, and let the second install and remove S1. It reads "too much for Technicia…", however much room its row has.
11. **Moving a stop onto another joins them.** In the example, move Ben's waiting area from (16, 9) to (13, 5), press Enter, and move it back. Both workers' work spots go with it to (16, 9). Only undo, or deleting the stop and adding it again, parts them.
12. **Closing the terminal just after the last Enter loses that change.** In the room of test/large_plan.py, set an allowance and close the terminal a second later. The file has the old allowance. As in 8, nothing on the screen says to wait.
