# Low Dose Work Plan

A full-screen terminal program for rehearsing a maintenance job in a radioactive plant room. Draw the room, its hot pipes, the shields and each worker's route. It shades the room by dose rate, lists everyone's dose step by step, and says whether each shield saves more than it costs. It's for training with made-up strengths, and not for planning real work.

    stet build            # writes tmp/main
    tmp/main              # an example to practice on, which isn't saved
    tmp/main plan.json    # your own plan, saved as you change it

It needs a terminal of 80 by 24 or more. In the example, press `g` to go to shield S1, `m` to pick it up, Left twice and Enter. Further from the pipe, it protects the workers almost as well, and the crew's dose falls from 948.6 to 768.5 µSv. S2 isn't worth it, so press `g` and `x` to delete it.

## Keys
| Key | What it does |
|-|-|
| Arrows | Move the cursor one square, which is 0.5 m. With Shift, five |
| `b` `p` `s` | Start a wall, a hot pipe or a shield. Move to its other end, and press Enter |
| `n` `N` `X` | Add, rename or delete a worker |
| `w` `a` `t` | Add a work spot, a waiting area or a turn to the selected worker's route |
| Tab, `[` `]` | Select a person, and one of their steps. A new stop goes in at that step |
| `m` `e` `x` | Move, edit or delete what's under the cursor |
| `r` | Change the room's size |
| `g` `v` | Go to the next shield. Shade the room as if it had no shields |
| `u` `U` Esc | Undo, redo, and cancel a change that's half made |
| `?` `q` | Help, and quit |

## How doses are worked out
- Each square of a pipe is a source, whose strength is its µSv/h at 1 m. The rate falls with the square of the distance.
- A shield passes its percentage of a source if the straight line from that source to the person goes through it. Walls don't shield.
- Workers start and end at the door, and take a shortest way between stops at 0.5 m a second.
- One fitter installs every shield before the job and removes it afterward. That dose, with the walks, is what the shield *costs*. What it takes off every other step, with the other shields in place, is what it *saves*.

## How the advice is settled
A shield that stands on a worker's route reads "in Ana's way". Add turns to take the route around it. Any other that doesn't save more than it costs reads "not worth it". For the rest:

1. Take the plan with only those shields, in their present order.
2. Drop, all at once, each that doesn't save more than it costs in that plan. Repeat with the rest until none drops.
3. If the crew's dose with only the remaining shields is lower than with no shields, they're "recommended". Otherwise, a tie included, none is.

A shield that's dropped in step 2 or 3 reads "no net gain". The figures for saves and costs, the doses and the shading are always those of the plan as drawn.

This doesn't look for the best set of shields, so it may turn down one that would pay alone. To see whether one does, delete the others.

## What's proved
- A shield counts for a source exactly when the line from it to the person goes through the shield, and neither end is inside. It then passes its percentage, rounded up.
- No shield raises the dose rate anywhere, and one that isn't between a square and a source doesn't change the rate there.
- Each step's dose is its mean rate times its time, rounded up. A person's total is exactly the sum of their steps, and the crew's is the sum of everyone's, the fitter's included.
- A shield's saving less its cost is exactly how much higher the crew's dose would be with that shield and its fitting steps left out. It reads "recommended" or "no net gain" exactly when that's above zero and no worker's route crosses it.
- If anything is recommended and every other shield is deleted, the crew's dose is lower than the total that's then shown for no shields, and each shield that's left is still recommended.
- If every shield saves more than it costs and is in nobody's way, and the crew's dose is lower than the total for no shields, they're all recommended.
- A route is built with every work spot and waiting area in it, and the fitter's with every installation and removal, each for its stated minutes.

The rest is only tested: turning the drawn pipes and shields into sources and barriers, the fall with distance, finding the walks, which squares each step covers and which shields are standing during it, the total with no shields, just which shields are dropped in settling the advice, the screen and keys, undo and saving. Random plans also test that really deleting a shield changes the crew's dose by just what was shown, and compare the advice with a slow model. Ranges, overlaps and stops that can't be reached are checked at each change and when a file is opened.

A change in a room like the example shows at once. In a room of 50 by 50 m with 250 m of pipe, 30 shields and 240 stops, each takes 5 to 7 seconds, and up to 4 more for each round of settling the advice. There's usually one round.

## The code
| In src/ | What it has |
|-|-|
| grid, runs, plan | Squares, the test for lying between, and what the planner draws |
| floor, job | Walks, and who is where for how long |
| radiation, doses, advice, survey | Rates, totals, the verdict on each shield, and settling them together |
| app, editing, drags, fields, shading | The editor's state and its changes |
| view, room_view, panels, wording, help, keys | The screen and the keys |
| main, plan_file, example | Starting and saving |
