# stepstack
An editable list of processing steps over an untouched original, for programs such as picture editors and data cleaners, where people go back and adjust step three of twelve. It retains the intermediate results that are most worth their memory, so that after an edit only some of the steps have to run again. Edits can be undone and redone, and earlier results come back with their steps. A program that knows which result it will need can pin that step. Quick previews are tracked separately from full-quality results.

Add it with `stet add PATH_TO_THIS_FOLDER local/stepstack`.

```stet
import local/stepstack { Budget, Output, Quality, Stack }

type Step = trim | drop_blank | sort | prefix(Text)

// Runs one step, and says what that cost and how large its result is, in units of your choice.
fn run(step: Step, input: List<Text>, quality: Quality) -> Output<List<Text>> {
  Console.print("running {step}")
  rows = if quality is :preview { input.first_items(100) } else { input[..] }
  value: List<Text> = match step {
    :trim => rows.map(row => copy row.trim())
    :drop_blank => rows.filter(row => not row.is_empty())
    :sort => rows.sorted()
    :prefix(text) => rows.map(row => text + row)
  }

  size = value.sum(row => row.size)
  Output { value, cost: rows.size, size }
}

fn main() {
  var stack = Stack<Step, List<Text>>.new(
    [" pear", "", "apple "],
    [:trim, :drop_blank, :prefix("- "), :sort],
    Budget { full: 1_000_000, preview: 10_000 },
  )

  Console.print(stack.render(:full, run).join(" "))  // Runs four steps, and gives "- apple - pear".
  stack.change(2, :prefix("* "))
  Console.print(stack.render(:full, run).join(" "))  // Runs two, and gives "* apple * pear".

  // The ticks of a drag go in a group, which makes them one edit.
  stack.open_group()
  for width in 1..=3 {
    stack.change(2, :prefix(">".repeat(width)))
    Console.print(stack.render(:full, run).join(" "))  // Runs two each time.
  }

  stack.close_group()
  _ = stack.undo()
  Console.print(stack.render(:full, run).join(" "))  // Runs none, and gives "* apple * pear".

  // Pinning the last step keeps the final result, as for an export, even with room for no other.
  stack.pin(stack.entries.size - 1)
  stack.set_budget(Budget { full: 15, preview: 15 })
  Console.print(stack.render(:full, run).join(" "))  // Runs none. With no pin, it would run two.
}
```

demo/main.stet is a tiny picture editor with a tight budget, and `stet run demo/main.stet` shows what it reruns after each edit.

| Call | What it does |
|-|-|
| `render(quality, run)` | Returns the final result, and runs only the steps after the resume point. The result is a `Frozen`, so it's shared and never copied. |
| `resume_point(quality)` | Says at which position work would resume, and from what value. |
| `retained(quality)` | Lists the positions and sizes of the retained results. It leaves out spares. |
| `spare_size(quality)` | Gives the total size of the spare results. |
| `push(step)`, `insert(position, step)`, `remove(position)`, `discard(position)` | Add and remove steps. The stack keeps a removed step for undo, so `remove` returns a copy, or shares it if your steps are `Frozen`. `discard` returns nothing, and also works for steps that can't be copied. |
| `change(position, step)`, `set_enabled(position, is_enabled)`, `move(from, to)` | Edit, disable and reorder them. |
| `pin(position)`, `unpin(position)`, `pinned()` | Have a step's result retained ahead of the others, stop that, and list the positions of the pinned steps. |
| `undo()`, `redo()` | Take back the latest edit, or make the latest undone one again. Each says whether it did anything. |
| `undo_count()`, `redo_count()` | Say how many of each are available. |
| `open_group()`, `close_group()` | Make the edits between them into one, as around a drag. |
| `budget()`, `set_budget(budget)` | Read and change the budget. A smaller one takes effect at once. |
| `original`, `entries` | The original, and each step with whether it's enabled. Both are read-only. |

Positions count from 0. An edit, `pin` or `unpin` at one that doesn't exist fails with `BadPosition`, and changes nothing.

- **`run` has to give the same value for the same step, input and quality,** in every render of a stack, so put each setting that it depends on in the step. Its cost may vary, so it can time itself.
- **`run` may fail,** for a bad step or to cancel. The failure passes through `render`, and the next render resumes from what was retained by then.
- **The budget covers retained and spare results,** by the sizes that you report. It doesn't cover the original, the input and output of the step that's running, or a result that you still hold.
- **The budget has two parts,** one for each quality, and their sum is all that the stack retains. Neither borrows from the other, so full-quality results can't push out the previews. With 50 for each, a result of size 60 is never retained.
- **A render that fills the budget leaves no spares,** so an undo after it has to run steps again.
- **Steps that are kept for undo are outside the budget.** A large step that you change or remove stays in memory until that edit is forgotten.
- **A value can't have a `cleanup`,** since results are shared. A stack of such values, as for temporary files, doesn't compile.

## Undo, and results that come back
The latest 100 edits can be undone, and a new edit discards what could be redone. Renders, budget changes, failed calls and calls that aren't edits, such as moving a step to where it is, record nothing and discard nothing.

From its first edit on, a group is one edit. Groups don't nest: opening one, undoing or redoing first closes any that's open.

A result is valid whenever the very steps that made it are the first enabled ones, in the same order. One that stops being valid becomes *spare*, and is retained again as soon as it's valid, whether by an undo, by turning a step back on or by moving it back. Steps aren't compared, so a change makes a new version of the step, and only undoing it restores the old one.

Spares get only the room that their quality's valid results leave. After each step that runs and each budget change, they're taken in turn, and each stays if it fits. The most recently valid is first, and among those, the one made by the most steps. A spare is freed at once when a step that made it is out of the list, and no undoing or redoing could restore it.

The results that one edit, undo or redo makes spare are a *batch*, and each edit in a group makes its own. **Each quality keeps at most 200 batches.** If more still have spares once such a call has brought back and freed results, the oldest is freed, whatever its size. So even with room to spare, an undo can have to run steps again, as after a group of over 200 rendered edits.

## Pins
Once it's made, a pinned step's result is retained for as long as it's valid, however little it saves, and the unpinned ones make way. One pin serves both qualities.

- **A pin doesn't raise the budget.** If the pinned results don't all fit, they're weighed against each other as below, and the unpinned ones get what's left. One that's larger than the budget is never retained, and pushes nothing out. A step whose result loses stays pinned. Nothing fails then, so look at `retained` if you need to be sure.
- **Pinning and unpinning run nothing and drop nothing.** A retained result is protected at once. Any other is retained the next time that its step runs, and a render doesn't go back for it.
- **They aren't edits.** They don't count, can't be undone, discard nothing that could be redone, and leave a group open.
- **A pin stays with its step** when that's changed, moved, disabled or enabled, also by an undo or a redo. It does nothing while the step is disabled, so for the final result, pin the last enabled step. A step that comes back by an undo or a redo has the pin that it had when it last left the list, and a newly added one has none.
- **A spare gets no favor from a pin.** It's protected again when it comes back.

## Which results are retained
All the valid ones, while they fit. After that, the pinned ones come first. Any other is valued by the cost that it saves since the previous retained one, pinned or not, times the chance that the next edit resumes from it. That chance is a guess from where recent edits made work resume. Those that are worth least for their size go first. This is a greedy choice, made one step at a time. In the tests, on ten steps with no pins, it saves on average at least 97% of what the best possible choice would. There's no guarantee for a single stack: the worst of 60,000 random ones saved 54%.

While everything fits, the bookkeeping for a render takes time in proportion to the number of steps, with or without pins and spares, and so does `retained`. For 100,000 steps, each takes under 10 ms. That usually holds when spares have to give way too. The slowest case that's known, in which 100,000 results are tiny and huge by turns, and push out spares that were tiny and then huge, takes 6 s.

When the valid results don't all fit, the bookkeeping grows a little faster than the steps run times the results retained. It usually takes about 0.1 ms for 100 steps, and half a second for 10,000. The slowest case that's known, in which each large result is weighed against thousands of small ones, takes 20 times as long at that size. Pinning more results than fit can double the time.

Each list that still has spares also costs up to 8 bytes a step, outside the budget, even if it has them at both qualities. That's beside a fixed record for each result and each batch, and the allocator's own overhead. An edit may go through all of those lists, and briefly hold a second copy of those that the qualities share. With 10,000 steps, an edit or an undo usually takes about 0.05 ms. With 200 batches of spares, turning off the first step took 5 ms.

A result that comes back keeps the total cost that was reported when it was made. If the steps before it have run again since then, at very different costs, it can be valued too high or too low.

### How edits count
Each step has a count of recent edits, and so does the end of the stack. Both qualities use the same counts.

| Edit | Counts for |
|-|-|
| Changing an enabled step, enabling one or disabling one | That step |
| Moving an enabled step past another enabled one | The first step that has to run again. That's the first enabled one, in the new order, at or after the smaller of the two positions. It's the moved step only if that went toward the start. |
| Adding a step in front of another, enabled or not | The new step |
| Adding a step at the end, by `push` or `insert` | The end, so that adding one after another stays cheap |
| Changing a disabled step, any other move, or a removal | Nothing |
| An edit in a group that has already counted for the same step, or for the end | Nothing, but it's a *repeat* |
| An undo or a redo | Nothing, and no count is taken back |

An edit that counts makes the earlier ones fade, and no other does. A step's count goes with it in every move, and is forgotten when it's removed, even if an undo brings the step back.

While a group is open, each repeat adds the weight of one fresh edit to its step, or to the end, so a drag soon resumes just before the step that's dragged. Repeats don't fade, and make nothing fade. They go with their step, and are forgotten when it's removed or the group closes in any way. Closing a group drops no result.

This is still a guess about the next edit. With room for one result:
- Adding a step at the end and then changing it can rerun everything once.
- Swapping two steps back and forth gives each about half of the count. So if each costs about as much as all the steps before them, or more, the result between the two can win, and then each swap reruns everything.

## What's proved
These hold after any series of edits, undos, redos, groups, pins, budget changes and renders, including ones that fail. The limits are under "Where the proofs stop".

**Results**
- A render gives the result of running the enabled steps in order on the original. It fails just when doing that would.
- The original never changes.
- Nothing in a full-quality result was made by a preview. Rendering one quality leaves the other's retained results alone.
- Each retained result, even one that has come back, is what running the enabled steps up to there would give now, at its quality.
- A render starts from the latest retained result. If it succeeds, it runs as many steps as are enabled after that.
- `resume_point` gives the result of the enabled steps in front of its position.

**Edits and undo**
- Each edit changes the list of steps just as it says.
- An edit keeps all the retained results in front of it. It keeps the later ones too if it only changes or removes a disabled step, or moves no enabled step past another.
- Undo gives exactly the list from before the latest edit or group, and redo exactly the one that was undone, however many there are in a row.
- Just the latest 100 edits can be undone, and a new edit leaves nothing to redo. Only an edit, an undo or a redo changes what can be undone or redone.
- After an edit, an undo or a redo, each result that was retained or spare, and is valid now, is retained.
- Each call other than `undo` and `redo` changes the counts of recent edits and the repeats just as "How edits count" says, and a step's stay with it. Changing or moving a disabled step leaves every step's count as it was.
- A repeat changes no count. Once a group is closed, in any way, there are no repeats, and each place's weight comes from its count alone. Closing drops no result. How much a repeat weighs, and the choice that's made from the weights, are only tested.

**The budget**
- The sizes that `run` reported for the retained and spare results never add up to more than the budget.
- A valid result is dropped only if it wouldn't fit beside the valid ones that stay at that moment. So a spare never costs you one.
- A render that succeeds retains all its results, if they fit beside those that were retained already.
- `set_budget` drops no valid result of a quality whose budget isn't smaller.
- Each quality has at most 200 batches of spares. What goes into a batch, and that it's the oldest that's freed, are only tested.

**Pins**
- An unpinned result never pushes out a valid pinned one. That's dropped only if it wouldn't fit beside the pinned ones that stay at that moment.
- A render that succeeds keeps the pinned results that were retained, and those that it makes, if they all fit together.
- `pin` and `unpin` change one step's pin. They leave the steps, the results, the counts, any open group and what can be undone or redone as they were.
- Each edit keeps the pins with their steps, and a new step has none.
- An undo and then a redo leave every pin as it was. So do a redo and then an undo, and undoing a removal that's outside a group. That a step keeps its pin through any longer series is only tested.

### Where the proofs stop
- **A `run` that cancels, or times itself, is outside the proofs.** They take a `run` that always gives the same value, cost and size, or always fails, for the same step, input and quality. Canceling and then resuming is only tested, and no test has a cost that varies.
- **No proof says that a spare is still there when you undo.** Which spares stay is only tested, and so is that a render leaves the other quality's spares alone.
- **Room is judged after each step and each budget change.** A later step may free room, but a result that was dropped, pinned or not, isn't retained again until its step runs again.
- The rules on renders, the resume point and sizes are proved for values that record every step that made them (proved.stet). The package can't look inside steps or values, so it treats yours the same way.
- The proofs count the steps that a render runs. That `run` is called once for each, and nowhere else, is only tested.
- The budget is proved for the results that a stack lists or counts as spare. That the others are really freed is only tested, by a script that counts the values in memory during a session, and makes gigabytes of them under a memory limit (test/memory.stet).

## What's only tested
Beyond putting the pinned ones first, which results are favored is only tested, from the costs that `run` reports to the choice itself:
- by examples, each at both qualities (tests/choices.tests and tests/pins.tests)
- against a search of every subset, for the figures above, and against a slow, plain version of the greedy choice (retention.tests)
- in generated sessions, beside a plain log of the edits. There each choice, after a step or a new budget, has to save at least as much as making room by dropping any one result that the pins allow (tests/model.tests).

Which spares stay, when they're freed, and the rest of what undo and redo do to the counts and the pins are only tested too, by examples (tests/spares.tests, tests/pins.tests and stepstack.tests) and in generated sessions. Those are compared with a plain list that's run from the start each time, and copied whole for each undo.

How fast the counts fade is only tested (history.tests). The times above were measured by hand, and test/speed.stet holds long stacks and long sessions to looser limits. test/memory.stet measures what lists with spares cost. It allows 8 bytes a step at one quality, and 12 at both, for the gaps that the second copy leaves in the allocator.

Nothing checks that `run` is repeatable, or that the sizes and costs that it reports are true.
