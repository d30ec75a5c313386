# Low Dose Work Plan

This is a full-screen terminal program for rehearsing a maintenance job in a radioactive plant room. You draw the room, its hot pipes, the shields and each worker's route. It shades the room by dose rate, lists everyone's dose step by step, shows who's over their allowance, and says whether each shield saves more dose than installing and removing it costs. It's for training with made-up strengths, and not for planning real work.

## Try the example
You need Stet, and a terminal of 80 by 24 or more. These commands build the program and open an example, which isn't saved.

    stet build
    tmp/main

The room is on the left, with the advice on its shields below. The crew's doses and the selected person's steps are on the right.

1. Press `g` to go to shield S1, `m` to pick it up, Left twice and Enter. Further from the pipe, it protects the workers almost as well, and the crew's dose falls from 948.6 to 768.5 µSv.
2. S2 reads "not worth it", so press `g` and `x` to delete it. The crew's dose falls to 586.3 µSv.
3. Press `q` to quit.

## From an empty room to a first piece of advice
Name a file that doesn't exist yet. You get an empty room with the cursor on its door, and each change is saved in that file.

    tmp/main plan.json

1. **Mark a hot pipe.** Press Shift-Up once and Shift-Right three times. Press `p` and Enter for a pipe of one square, then type `2000` for its strength and press Enter.
2. **Add a worker.** Press `n`, type `Ana` and press Enter.
3. **Give her some work.** Press Shift-Left twice and `w`, then type `240` for the minutes and press Enter. The crew's dose is now 320.4 µSv.
4. **Put a shield between her and the pipe.** Press Shift-Right, Up, `s`, Down twice and Enter. Press Enter three more times, to accept that it passes 25%, and takes 10 minutes to install and 5 to remove.

The list of shields now reads "S1 saves 240.2 costs 79.8 recommended", and the crew's dose is 160.0 µSv.

## Keys
| Key | What it does |
|-|-|
| Arrows | Move the cursor one square, which is 0.5 m. With Shift, five |
| `b` `p` `s` | Start a wall, a hot pipe or a shield. Move to its other end, and press Enter |
| `n` `N` `X` | Add, rename or delete a worker |
| `w` `a` `t` | Add a work spot, a waiting area or a turn to the selected worker's route |
| Tab, `[` `]` | Select a person, and one of their steps. A new stop goes in at that step |
| `o` | List just the selected person's five largest steps, or go back to the order of the job |
| `l` | Set the selected person's allowance, from 1 to 100,000 µSv or "none" |
| `f` | Say who installs the shield under the cursor, and who removes it |
| `m` `e` `x` | Move, edit or delete what's under the cursor |
| `r` | Change the room's size |
| `g` `v` | Go to the next shield. Shade the room as if it had no shields |
| `u` `U` Esc | Undo, redo, and cancel a change that's half made |
| `?` `q` | Help, and quit |

## How doses are worked out
- Each square of a pipe is a source, whose strength is its µSv/h at 1 m. The rate falls with the square of the distance.
- A shield passes its percentage of a source if the straight line from that source to the person goes through it. Walls don't shield.
- Shields that run down the same column are one *layer*, whether or not they touch, and so are shields that run across the same row. A shield of one square faces the line: it's in its column's layer if the line goes at least as far across as down, and otherwise in its row's.
- Of a layer's shields that the line goes through, only the one that passes least counts, so a joint counts once. Different layers multiply.
- Workers start and end at the door, and take a shortest way between stops at 0.5 m a second.
- Every shield is installed before the job and removed afterward, by the fitter unless you name a worker. A worker's installations are listed before their route, and their removals after it. That dose, with the walks, is what the shield *costs*. What it takes off every other step, with the other shields in place, is what it *saves*.

## How the advice is settled
A shield that stands on a worker's route reads "in Ana's way". Add turns to take the route around it. Trips to fit a shield don't count for this. Any other that doesn't save more than it costs reads "not worth it". The rest are settled in rounds:

1. Take the plan with only those shields, in their present order.
2. Drop, all at once, each that doesn't save more than it costs in that plan. Repeat with the rest until none drops.
3. If the crew's dose with only the remaining shields is lower than with no shields, go on. Otherwise, a tie included, drop them all.
4. In that plan, someone is *overloaded* if they're over and also take more than they would with no shields. Drop, all at once, every shield that such a person installs or removes, and go back to step 2. Once nobody is overloaded, the shields that are left are "recommended".

A shield that's dropped in step 2 or 3 reads "no net gain". One that's dropped in step 4 reads "too much for Ben", naming its installer if both are overloaded. The figures for saves and costs, the doses and the shading are always those of the plan as drawn.

Shields that cover for each other can all read "not worth it". If deleting every shield that reads so, and no other, would raise the crew's dose, the list says "Delete one at a time: all at once is worse." A tie gets no warning.

## Allowances
Someone is *over* if their total is more than their allowance. Equal isn't over, and being over never refuses a change. The crew's list then reads "45.2 of 45 over", and its title counts those who are. In their steps, "!" marks the one at which the running total first exceeds the allowance.

Select a step that has minutes, and if its person has an allowance, you see its *stay time*. That's the most whole minutes, up to 1,440, that it could last without their being over, all else unchanged. If even 0 is over, it says "No stay time".

## The largest steps
`o` lists the selected person's five largest steps by dose, with the largest first. Of equal ones, the earlier in the job comes first. If the steps that are left out have any dose, a row such as "7 other steps" gives it, so the list still adds up to the person's total. That row has the "!" if one of its steps does. No step is highlighted there, and no stay time is shown.

The list stays on when you select someone else, and follows every change. `o` goes back to the order of the job, and so do `[`, `]`, `w`, `a` and `t`, before they do their usual work. The program always starts in that order, and switching isn't a change to undo.

## Saving
Each finished change is saved at once. If you've changed the plan, a file that has gone missing is written again at the end. One that something else has changed is left alone: your plan is then printed with the reason, and the exit code is 1. A run in which you changed nothing writes and prints nothing.

## Limits
**Doses**
- Shields in different layers multiply even where they make up one screen, and **the dose then reads too low**, with no warning. A corner can count twice, and pieces of one square that are met at a glancing angle can count three times. In one plan, an hour's work is 11.8 µSv behind a shield of three squares, and 0.2 behind three one-square shields in the same place. So draw a straight screen as one shield, and distrust a dark patch behind a corner.
- Shields that meet only at their corners leak. A line that passes exactly between them isn't shielded at all.
- People walk through shields, even through one that seals them off. Only a worker's route makes a shield read "in Ana's way", so one that can only be reached through another may be recommended.
- The advice doesn't look for the best set of shields, so it may turn down one that would pay alone. To see whether one does, delete the others.

**Editing**
- A room is up to 50 m a side, a strength is 1 to 100,000 µSv/h, and a time is 0 to 1,440 whole minutes. These keep the shading small and the arithmetic exact.
- Stops that are moved onto one square join, and from then on they move together, for every worker. To part them, undo the move, or delete one and add it again.
- In the advice, the crew's list and the titles of the steps, a name is shortened only as far as its row needs. Figures, allowances and "over" come first, and a shield takes a second row before a name in its advice is shortened. The name then loses its middle and keeps its last three characters, as in "Techn…n 2", so names that differ only in the middle can look alike.

**Waiting**
- A change in a room like the example shows at once. In a room of 50 by 50 m with 250 m of pipe, 30 shields and 240 stops, each takes 5 to 7 seconds, and up to 4 more for each round of settling the advice. There's usually one round, and one more each time that shields are dropped. Checking for the warning adds about a second if any shield is not worth it.
- The cursor's line reads "Working…" until the new figures show. A finished change is in the file before that wait begins, so closing the terminal doesn't lose it, but a disk that stalls delays "Working…" too.
- Keys that you type during a wait are handled after it, and are lost if you close the terminal first. While you draw or move something, the squares that the cursor passes in the meantime are skipped.
- A terminal sends keys such as the arrows as Esc and a few more characters, so keys that arrive together with Esc, as they do during a wait, can be misread. Esc, `[` and Enter do what they do slowly. Any other input that begins with Esc cancels a change that's half made, unless it's a recognized key or a paste, but the keys that are swallowed with it may be dropped. Esc, `[` and `A` together spell Up, so they don't cancel.

## What's proved
These hold for every plan that the program accepts. They're about the figures that it works out and the state that it keeps, and not about what the screen draws. The next section has all that's only tested.

**Rates**
- Each square of each pipe is one source, at that pipe's strength, and there are no others. Its rate is that strength over the square of the distance in meters, rounded up.
- A shield lies between exactly when the line from the source to the person goes through the shield as drawn, and neither end is inside. Each layer passes the least percentage of its shields that lie between, rounded up.
- Cutting a shield into pieces changes the rate on no square outside it, if each piece has two or more squares and the same percentage. The order of the pieces doesn't matter.
- No shield raises the dose rate anywhere, rounding included, and one that isn't between a square and a source doesn't change the rate there.
- The rates that are kept for the shading and the cursor are never stale. On every square, they're those of the plan whose figures were last worked out, or of that plan with no shields after `v`. Unless the program is working, that's the plan as you've changed it.

**Routes**
- A worker's route is a walk to each stop in turn, each stay on its square for its stated minutes, and a walk out. Every shield stands during all of it.
- Each installation, in order, and each removal, in reverse, is a walk in, the stated minutes along the shield and a walk out. Only the earlier shields stand during those.
- A person's steps are the installations that the plan gives them, their route if they're a worker, and then their removals.
- There are no other steps, and none is counted twice.
- The editor's own list of a person's steps, from which one is selected, has the same steps in the same order.
- Each walk starts where the last step ended, goes a square a second and never diagonally, and ends at its stop, its shield or the door. Nobody is ever in a wall or a pipe, and shields don't change a walk.

**Doses and advice**
- Each step's dose is its mean rate times its time, rounded up. A person's total is exactly the sum of their steps, and the crew's is the sum of everyone's, the fitter's included.
- The total for no shields is exactly the crew's dose once every shield is deleted.
- A shield's cost is the dose of the steps to install and remove it. If it's deleted, the crew's dose rises by exactly its saving minus that cost.
- A shield is in the way exactly when a worker's route crosses it, and the first such worker is named. Any other shield is "not worth it" exactly when it saves no more than it costs.
- If anything is recommended and every other shield is deleted, the crew's dose is lower than with no shields, and each shield that's left is still recommended.
- If just the recommended shields are kept, nobody who's over takes more than they would with no shields.
- Who fits a shield changes no step's dose, no saving or cost, and not the crew's dose.
- The warning "Delete one at a time" is called for exactly when deleting every shield that's "not worth it", and no other, raises the crew's dose.
- Every shield is recommended when all of these hold: each saves more than it costs, none is in the way, together they lower the crew's dose, and nobody is overloaded.

**Allowances**
- Someone is over exactly when their total is more than their allowance. In the order of the job, their "!" is then on the first step at which the running total exceeds it.
- If their other steps don't change, staying for the stay time or less keeps them within the allowance. Staying longer, up to 1,440 minutes, puts them over. With "No stay time", they're over however short the stay.
- Taking a worker out of a plan gives their shields to the fitter, and leaves the rest with whoever has them.

**The largest steps**
- Five different steps of the person's are listed, or all if there are fewer. The largest comes first, and of equal ones, the earlier in the job. No step that's left out would come before one that's listed.
- Their doses and the figure for the other steps add up exactly to the person's total.
- Switching the list changes nothing in the plan, the doses, the advice, what can be undone, or which person and step are selected.

**Keeping the plan**
- Trying a change that turns out to be impossible leaves the plan and its figures as they were.
- Canceling goes back to the plan as of the last finished change.
- Whenever an edit, an undo or a redo replaces the plan, the one before it is put on top of the undo or the redo list.
- Nothing but a save writes to a file.
- Handling a key never starts the slow work on the routes, the totals or the shading.

## What's only tested
At each change, and when a file is opened, the program checks that values are in range, that nothing overlaps, that every stop can be reached and that whoever fits a shield is in the crew. That no possible plan is refused is only tested, on random plans and against a model. The rest of this list is only tested too.

- **Walks and doses.** Each walk is a shortest way. Random plans also compare the dose of every walk and stay, the fitter's too, with one that's worked out straight from the plan.
- **The advice.** Where not every shield is recommended, a slow model confirms which are dropped, and who is named in "too much for".
- **Allowances.** The allowance that's used for a person is their own, in the advice too. Editing a step's minutes leaves the other steps as they are.
- **The screen.** Its lists show the figures that were worked out, and add up. A shield's figures, an allowance and the stay time are whole, names are shortened as described, and the title counts who's over. The largest steps are all in sight and follow each change, and either list has one "!" for someone who's over. Each square has its own shade and rate, and the shades differ on a terminal with few colors or none.
- **The keys.** Each does what the table says. An edit reaches the thing at the cursor, a new stop goes in at the selected step, and `f` finds the person named. A name that's taken is refused and never suggested, and a number can be typed with its commas. A change isn't finished before its last Enter, and Esc cancels it and puts the selection back. Undo and redo step through the earlier plans. `o` writes no file and leaves redo working, and only the keys that are named above leave its list.
- **Saving.** Each change is saved before the next key is handled, and it's saved and "Working…" is drawn before the slow work begins. A plan reads back as it was written, and one from before allowances still opens. A failed save or a power cut leaves the old plan or the new. A changed plan ends up in the file or is printed, and a file is left alone if it can't be read or something else has changed it.

## The code
`stet prove --thorough` checks the proofs, and `stet test --thorough --scripts` runs all the tests. NOTES.md has the rules that this page leaves out.

| In src/ | What it has |
|-|-|
| grid, runs, plan, crew | Squares, the test for lying between, what the planner draws, and the people in it |
| floor, walks, layout | What's on each square, shortest walks, and whether a plan is possible |
| agenda, job | Each person's steps in order, and where those take them for how long |
| radiation, doses, allowances, ranking | Rates, totals, stay times and the largest steps |
| verdicts, advice, survey | What one shield saves and costs, settling the advice, and a plan with all of its doses |
| itinerary, safe_routes, safe_advice | Only for proofs: the steps that a plan asks for, what no route may do, and what following the advice does |
| comparisons, deleting_shields, changing_fitters | Only for proofs: what deleting shields or handing them over does to the dose |
| app, editing, selection, drags, fields | The editor's state and its changes |
| figures, shading | What's slow to work out, and so follows the keys |
| keys, escape | What each key does, and the rule for Esc |
| scene, view, room_view, panels, wording, help | What's shown, the screen's layout, the room, and what the lists and the help say |
| listing, scrolling | How any list is sized, scrolled and drawn |
| main, plan_file, example | Starting and saving |
| saving.tests, palettes.tests, fitters.tests, readme.tests | Tests of saving, of terminals with few colors, of the `f` key and of this page's examples. Other tests are beside their modules |
| builders.tests, corridor.tests, rooms.tests, driver.tests, main.fakes | What the tests share: parts of plans, whole plans, the editor with no terminal, and a fake terminal and disk |

The scripts in test/ run the built program on a real terminal, and in the largest room.
