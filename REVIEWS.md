# Reviews

## 2027-01-06, at 4cf2478 (after pins)
**No bug found.**

### What was tried
All of it was through callers that aren't committed.
- 20,000 random sessions of 800 calls, beside a newly written plain list. They mixed every edit with groups, undo, redo, pins, bad positions, budget changes and canceled renders, at both qualities. Sizes and costs were all equal, often 0, mixed, or up to 2^56, and a step's cost varied from run to run. The results, the steps run, the resume points, undo, the pins and the budget all agreed.
- README.md's example in a new project, with and without its pin, and the demo.
- Steps or values that are NaN, optionals, maps, stored functions or uncopyable, and a `run` that times itself or reads a file. Each ran in an importing project, and the claims were proved there.
- An empty stack, the smallest and largest positions, and editing a result that a render returned, which left the stack alone.
- Renders of 10,000 steps in five shapes, with none, some or all of them pinned. They took 0.3 to 13 s, about as README.md says. Pinning all of them took up to three times as long, where it says double.

### For the owner to decide
README.md or NOTES.md names each of these limits, but each could hurt a user. Costs and sizes are 1 unless they're given, and positions count from 0.

1. **A roomy budget makes a long run of edits slower and slower, even in a short stack.** Try every on/off combination of 16 steps, with one toggle and one render each. That takes 0.13 s with a budget of 100, and 30 s with 1,000,000. With 18 steps it takes 0.6 s with the first, and was stopped after 6 minutes with the second. 30,000 rendered random moves among 12 steps take 0.07 s with a budget of 12, and 16 s with 2^30. A person wouldn't notice, but a program that searches for the best steps would. README.md says that an edit may go through every list that has spares, but gives times only for long stacks. Should there be a limit on the number of spares?
2. **A second pin can silently cost the final result.** With 12 steps and a budget of 1, pin 5 and 11. A render retains 5, and each later one runs 6 steps. This is the open question in NOTES.md. Should the last pinned step win, or should the program be told?
3. **A render can end with an unpinned result in room that a pinned one would fit.** With a budget of 10, take steps of size 3, 8, 5 and 4 and cost 1, 10, 1,000 and 1, and pin the first three. A render retains 2 and 3, though 0 is pinned and fits beside 2. It lost to 1, which then lost to 2. Is that acceptable when the pins don't all fit?
4. **One slow run of an early step can make an expensive result look worthless.** With a budget of 1, take steps of size 2, 1 and 9 and cost 1, 1,000 and 1. Change 2 ten times and render, which retains 1. Set the budget to 3, disable 1, and render, with step 0 reporting a cost of 2,001 this once. Undo, render, and set the budget to 2. The result of 1 is dropped, and the next render does 1,001 of work. Had step 0 reported 501, it would do 1. A `run` that times itself could meet this, and no test has a cost that varies. Should a result that comes back be valued afresh?
5. **Swapping two early steps never settles.** With 12 steps and a budget of 1, move 1 to 2 and render, again and again. The renders run 12 and 11 steps in turn. The owner has accepted this limit already, so there's nothing new to decide.
6. **A very long stack is slow even when every result fits.** With a budget of 2^40, a render's bookkeeping takes 0.35 s for 10,000 steps, and 50 s for 100,000. With a budget of 10, the 100,000 take 0.02 s. Are such stacks, as with a step for each brush stroke, meant to be served?

## 2027-01-06, at 3bcf3a8 (a second look at the same code)
**One small bug, in memory use.** No wrong result, lost edit or panic was found. Costs and sizes are 1 unless they're given, and positions count from 0.

### Bug: a list that has spares can take six times the memory that README.md allows
- **Input:** take 10,000 steps, `Int` values and a full-quality budget of 10,030, and render. Then, 30 times: disable 0, change 9,999, enable 0, and render. That leaves 30 lists with one spare each.
- **Right answer:** memory grows by at most about 2.4 MB. README.md says that each list that still has spares "costs up to 8 bytes a step, outside the budget".
- **What happened:** it grew by 14.9 MB, or 49 bytes a step for each list, by `runtime.read(:memory)` in a built program. Setting the budget to 10,000 dropped the spares and freed it all. Without the disabling and enabling, the same 30 spares take under 0.02 MB.
- **At other sizes:** 1,000 steps give 48 bytes a step, so a short stack loses little. With 10,000 steps and a budget of 30,000, do 1,000 rounds that move a random one of 9,990 to 9,998 to the end, in place of the change. Those took 493 MB, where README.md allows 80 MB.

### What was tried
All of it was through importing projects that aren't committed.
- 1,500 random sessions of 500 calls, built natively, for JavaScript and for Wasm, with sizes up to 2^47. Each render matched a plain run of the steps, and all three builds agreed on the retained positions, spare sizes and undo counts.
- Steps with a `cleanup`. Each was freed once and on time: in a drag, by a failed edit, with a discarded redo, and at the limit of 100 undos.
- A stack copied in the middle of a group, stacks as another stack's steps or values, and a stack given its own steps.
- A deadline during a `run` that waits, a `run` that panics in a copy, and eight copies edited at once in `cores.compute`.
- A million rendered changes, in a group and not. They took under 2 s, and memory stayed flat. Pushing 50,000 steps in a group took 1.1 s, and undoing and redoing it 7 ms.
- Calls other than renders in long stacks. With 10,000 steps that had all been edited, an edit slowed from 0.01 ms to 0.16 ms over 24,000 more. `retained` took 35 ms for 10,000 results, and 0.6 s for 40,000.
- The work per edit after 40 changes of one step, in 40,000 random stacks of 12 steps. It was over twice the least possible in 30 of 20,000 with no pin, and in 314 of 20,000 with the last step pinned (see 1 below).

### For the owner to decide
Each of these follows from a rule in README.md or NOTES.md, but could hurt a user.

1. **With the last step pinned, every edit can rerun everything while room stays empty.** With a budget of 2, take steps of size 1, 2 and 1 and cost 1,000, 100 and 1. Pin 2 and render, and then change 2 and render, 30 times. The first three do 101 of work, and all the rest do 1,101. Only 2 is retained, though 0 fits beside it. Each time 0 loses to 1, which then loses to the pin. This is the limit of choosing one step at a time, but here the pins all fit, and README.md's figures are only for stacks with no pins. Should room be held for a pin that's still to run?
2. **A drag in a group can rerun everything on every tick.** With 12 steps and a budget of 1, change 9 and render, ten times. Then change 7 and render, 60 times. In a group, each render runs 12 steps. With no group, all but the first three run 5. A group counts just once, as was asked. Should its step be favored while it's open?
3. **An undo and a redo can silently lose a pin.** With 12 steps and a budget of 1, push a step, pin it, render, undo and redo. Nothing is pinned. Change 9 three times and render, and each later render runs 4 steps, where with the pin it runs none. Should a redo bring the pin back?
4. **Results of size 0 pile up as spares under any budget, even 0.** With 12 such steps and a budget of 0, 30,000 rendered random moves take 13 s and 16 MB. With size 1 they take 0.02 s. README.md's example reports 0 for a list with no rows. So a small budget doesn't always avoid the first review's item 1. Should each spare count for something?
