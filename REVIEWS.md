# Reviews

## 2027-01-06, at 4cf2478 (after pins)
**No bug found.**

### What was tried
All of it was through callers that aren't committed.
- 20,000 random sessions of 800 calls, beside a newly written plain list. They mixed every edit with groups, undo, redo, pins, bad positions, budget changes and canceled renders, at both qualities. Sizes and costs were all equal, often 0, mixed, or up to 2^56, and a step's cost varied from run to run. The results, the steps run, the resume points, undo, the pins and the budget all agreed.
- README.md's example in a new project, with and without its pin, and the demo.
- Steps or values that are NaN, optionals, maps, stored functions or uncopyable, and a `run` that times itself or reads a file. Each ran in an importing project, and the claims were proved there.
- An empty stack, the smallest and largest positions, and editing a result that a render returned, which left the stack alone.
- Renders of 10,000 steps in five shapes, with none, some or all of them pinned. They took 0.3 to 13 s, about as README.md says. Pinning all of them took up to three times as long, where it says double.

### For the owner to decide
README.md or NOTES.md names each of these limits, but each could hurt a user. Costs and sizes are 1 unless they're given, and positions count from 0.

1. **A roomy budget makes a long run of edits slower and slower, even in a short stack.** Try every on/off combination of 16 steps, with one toggle and one render each. That takes 0.13 s with a budget of 100, and 30 s with 1,000,000. With 18 steps it takes 0.6 s with the first, and was stopped after 6 minutes with the second. 30,000 rendered random moves among 12 steps take 0.07 s with a budget of 12, and 16 s with 2^30. A person wouldn't notice, but a program that searches for the best steps would. README.md says that an edit may go through every list that has spares, but gives times only for long stacks. Should there be a limit on the number of spares?
2. **A second pin can silently cost the final result.** With 12 steps and a budget of 1, pin 5 and 11. A render retains 5, and each later one runs 6 steps. This is the open question in NOTES.md. Should the last pinned step win, or should the program be told?
3. **A render can end with an unpinned result in room that a pinned one would fit.** With a budget of 10, take steps of size 3, 8, 5 and 4 and cost 1, 10, 1,000 and 1, and pin the first three. A render retains 2 and 3, though 0 is pinned and fits beside 2. It lost to 1, which then lost to 2. Is that acceptable when the pins don't all fit?
4. **One slow run of an early step can make an expensive result look worthless.** With a budget of 1, take steps of size 2, 1 and 9 and cost 1, 1,000 and 1. Change 2 ten times and render, which retains 1. Set the budget to 3, disable 1, and render, with step 0 reporting a cost of 2,001 this once. Undo, render, and set the budget to 2. The result of 1 is dropped, and the next render does 1,001 of work. Had step 0 reported 501, it would do 1. A `run` that times itself could meet this, and no test has a cost that varies. Should a result that comes back be valued afresh?
5. **Swapping two early steps never settles.** With 12 steps and a budget of 1, move 1 to 2 and render, again and again. The renders run 12 and 11 steps in turn. The owner has accepted this limit already, so there's nothing new to decide.
6. **A very long stack is slow even when every result fits.** With a budget of 2^40, a render's bookkeeping takes 0.35 s for 10,000 steps, and 50 s for 100,000. With a budget of 10, the 100,000 take 0.02 s. Are such stacks, as with a step for each brush stroke, meant to be served?
