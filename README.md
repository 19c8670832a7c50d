# stepstack
This package is for programs such as picture editors and data cleaners, where people go back and adjust step three of twelve. It holds an original value and a list of steps, and keeps the intermediate results that are most worth their memory, so that after an edit only some of the steps have to run again. Edits can be undone and redone, and quick previews are kept apart from full-quality results.

Three words describe a step's result:
- It's **valid** while the very steps that made it are the first enabled ones, in the same order.
- It's **retained** if it's valid and the stack is keeping it. Work resumes from the latest retained result.
- It's **spare** if it has stopped being valid, and the stack is keeping it in case an undo or another edit makes it valid again.

## Using it
Add the package with `stet add PATH_TO_THIS_FOLDER local/stepstack`. Make a stack from an original, some steps and a memory budget. Then call `render` with a function that runs one step, and call it again after each edit.

```stet
import local/stepstack { Budget, Output, Quality, Stack }

type Step = trim | drop_blank | sort | prefix(Text)

// Runs one step, and says what that cost and how large its result is, in units of your choice.
fn run(step: Step, input: List<Text>, quality: Quality) -> Output<List<Text>> {
  Console.print("  running {step}")
  rows = if quality is :preview { input.first_items(100) } else { input[..] }
  value: List<Text> = match step {
    :trim => rows.map(row => copy row.trim())
    :drop_blank => rows.filter(row => not row.is_empty())
    :sort => rows.sorted()
    :prefix(text) => rows.map(row => text + row)
  }

  size = value.sum(row => row.size)
  Output { value, cost: rows.size, size }
}

fn main() {
  var stack = Stack<Step, List<Text>>.new(
    [" pear", "", "apple "],
    [:trim, :drop_blank, :prefix("- "), :sort],
    Budget { full: 1_000_000, preview: 10_000 },
  )

  Console.print(stack.render(:full, run).join(" "))

  // The first two results are still valid, so work resumes after them.
  stack.change(2, :prefix("* "))
  Console.print(stack.render(:full, run).join(" "))

  // The last two results were kept as spares, so nothing has to run.
  _ = stack.undo()
  Console.print(stack.render(:full, run).join(" "))
}
```

It prints this:

```text
  running trim
  running drop_blank
  running prefix("- ")
  running sort
- apple - pear
  running prefix("* ")
  running sort
* apple * pear
- apple - pear
```

For a tiny picture editor with a tight budget, try `stet run demo/main.stet`.

| Call | What it does |
|-|-|
| `render(quality, run)` | Returns the final result, at `:full` or `:preview` quality. It's a `Frozen`, so it's shared and never copied. |
| `push(step)`, `insert(position, step)` | Add a step. |
| `change(position, step)`, `set_enabled(position, is_enabled)`, `move(from, to)` | Replace, disable and reorder steps. |
| `remove(position)`, `discard(position)` | Take a step out. The stack keeps it for undo, so `remove` returns a copy, or shares a `Frozen` step. `discard` returns nothing, and also works for steps that can't be copied. |
| `undo()`, `redo()` | Take back the latest edit, or make the latest undone one again. Each says whether it did anything, and `undo_count()` and `redo_count()` say how many are available. |
| `open_group()`, `close_group()` | Make the edits between them into one. |
| `pin(position)`, `unpin(position)`, `pinned()` | Have a step's result retained ahead of the others, stop that, and list the pinned positions. |
| `budget()`, `set_budget(budget)` | Read and change the budget. A smaller one takes effect at once. |
| `resume_point(quality)` | Says at which position work would resume, and from what value. |
| `retained(quality)`, `spare_size(quality)` | List the retained results' positions and sizes, and give the spares' total size. |
| `original`, `entries` | These read-only fields hold the original, and each step with whether it's enabled. |

Positions count from 0. An edit, `pin` or `unpin` at one that doesn't exist fails with `BadPosition`, and changes nothing.

**`run` has to give the same value for the same step, input and quality,** so put each setting that it depends on in the step. Its cost may vary, so it can time itself. It may also fail, for a bad step or to cancel. The failure passes through `render`, and the next render resumes from what was retained by then.

**The budget covers retained and spare results,** by the sizes that you report. Each quality has its own part, and their sum is all that the stack keeps. Neither borrows from the other, so with 50 for each, a result of size 60 is never retained.

### Undo and groups
The latest 100 edits can be undone, and a new edit discards what could be redone. Renders, budget changes, pins and failed calls aren't edits.

Put the ticks of a drag in a group. From its first edit on, a group is one edit. Groups don't nest, so opening one, undoing or redoing first closes any that's open.

A spare is retained again as soon as it's valid, whether by an undo, by turning a step back on or by moving it back. Steps aren't compared, so a change makes a new version of the step, and only undoing it restores the old one.

### Pins
Pin a step if you know that you'll need its result. To keep the final result, as for an export, pin the last enabled step. Once it's made, a pinned result is retained for as long as it's valid and fits, however little it saves. One pin serves both qualities.

Pinning and unpinning run nothing, drop nothing and leave a group open. A retained result is protected at once. Any other is retained the next time that its step runs, and a render doesn't go back for it.

A pin stays with its step through every edit, undo and redo, and a new step has none. It does nothing while the step is disabled or its result is spare.

### Which results are kept
All the valid results are retained while they fit. After that, the pinned ones come first. Any other is valued by the cost that it saves since the previous retained one, times the chance that the next edit resumes from it, which is a guess from your recent edits. Those that are worth least for their size go first. Spares get only the room that's left. NOTES.md says how edits count and which spares stay.

## Limits, times and memory
### Limits
- **The choice is greedy,** and is made after each step, with no guess about later ones. A later step may free room, but a dropped result, pinned or not, isn't retained again until its step runs again. In the tests, on ten steps with no pins, the choice saves on average at least 97% of what the best one would. The worst of 60,000 random stacks saved 54%.
- **The next edit is only a guess.** With room for one result, adding a step at the end and then changing it can rerun everything once. If two steps each cost about as much as all those before them, or more, swapping them back and forth can rerun everything each time.
- **A pin doesn't raise the budget.** Pinned results that don't all fit are weighed against each other, and the rest get what's left. One that's larger than the budget is never retained, and pushes nothing out. A step whose result loses stays pinned, and no call fails, so look at `retained` if you need to be sure.
- **A second pin can cost you the final result.** With twelve equal steps and room for one result, pin 5 and 11. Only 5 is retained, and each render runs six steps until you unpin it.
- **No room is held for a pinned step that's still to run.** Take three steps of size 1, 2 and 1 and cost 1,000, 100 and 1, with a budget of 2. Pin the last, and keep changing it. Soon the first result loses to the second, which then loses to the pin, so every edit reruns everything, though the first would fit beside the pin.
- **A render that fills the budget leaves no spares,** so an undo after it has to run steps again.
- **Each quality keeps at most 200 batches of spares.** A *batch* is the results that one edit, undo or redo makes spare, and each edit in a group makes its own. If more than 200 still have spares after such a call, the oldest is freed, whatever its size. So even with room left, an undo can have to run steps again, as after a group of over 200 rendered edits.
- **A result that comes back keeps the total cost that it was made at.** If the steps before it have since run at very different costs, it can be valued too high or too low.
- **A value can't have a `cleanup`,** since results are shared. A stack of such values, as for temporary files, doesn't compile.

### Times
These are for the stack's own work, without your steps. While the valid results all fit, a render and `retained` take time in proportion to the number of steps. When they don't, a render's time grows a little faster than the steps run times the results retained, and pinning more results than fit can double or triple it.

| Work | Steps | Time |
|-|-|-|
| A render or `retained` while the valid results fit, with or without pins and spares | 100,000 | Under 10 ms, usually even if spares give way |
| The slowest such render known, where results that are tiny and huge by turns push out spares that were tiny and then huge | 100,000 | 6 s |
| A usual render when the valid results don't all fit | 100 | About 0.1 ms |
| The same | 10,000 | Half a second |
| The slowest such render known, where each large result is weighed against thousands of small ones | 10,000 | 20 times as long |
| A usual edit or undo | 10,000 | About 0.05 ms |
| Turning off the first step, which goes through 200 batches of spares | 10,000 | 5 ms |

### Memory outside the budget
- The budget doesn't cover the original, the input and output of the step that's running, or a result that you still hold.
- A step that you change or remove stays in memory until that edit can no longer be undone.
- Each list of steps that still has spares costs up to 8 bytes a step, even if it has them at both qualities. That's beside a fixed record for each result and each batch, and the allocator's overhead. An edit may go through all of those lists, and briefly hold a second copy of those that the qualities share.

## What's proved
These hold after any series of edits, undos, redos, groups, pins, budget changes and renders, including ones that fail.

**Results**
- A render gives the result of running the enabled steps in order on the original, and fails just when doing that would. The original never changes.
- Nothing in a full-quality result was made by a preview. Rendering one quality leaves the other's retained results alone.
- Each retained result, even one that has come back, is what running the enabled steps up to there would give now, at its quality. So is the value that `resume_point` gives.
- A render starts from the latest retained result. If it succeeds, it runs as many steps as are enabled after that.

**Edits and undo**
- Each edit changes the list of steps just as it says, and keeps all the retained results in front of it. It keeps the later ones too if it only changes or removes a disabled step, or moves no enabled step past another.
- Undo gives exactly the list from before the latest edit or group, and redo exactly the one that was undone, however many there are in a row.
- Just the latest 100 edits can be undone, and a new edit leaves nothing to redo. Only an edit, an undo or a redo changes what can be undone or redone.
- After an edit, an undo or a redo, each result that was retained or spare, and is valid now, is retained.
- Each call other than `undo` and `redo` counts edits just as NOTES.md says, so changing or moving a disabled step leaves every step's count as it was. Closing a group, in any way, forgets its repeated edits and drops no result.

**The budget**
- The sizes that `run` reported for the retained and spare results never add up to more than the budget.
- A valid result is dropped only if it wouldn't fit beside the valid ones that stay at that moment, so a spare never costs you one.
- A render that succeeds retains all its results, if they fit beside those that were retained already.
- `set_budget` drops no valid result of a quality whose budget isn't smaller.
- Each quality has at most 200 batches of spares.

**Pins**
- A valid pinned result is dropped only if it wouldn't fit beside the pinned ones that stay at that moment, so an unpinned one never pushes it out.
- A render that succeeds keeps the pinned results that were retained, and those that it makes, if they all fit together.
- `pin` and `unpin` change one step's pin, and nothing else.
- Each edit keeps the pins with their steps, and a new step has none.
- An undo and then a redo leave every pin as it was. So do a redo and then an undo, and undoing a removal that's outside a group.

The proofs take a `run` that always gives the same value, cost and size, or always fails, for the same step, input and quality. The rules on renders, the resume point and sizes are proved for values that record every step that made them (proved.stet). The package can't look inside steps or values, so it treats yours the same way.

## What's only tested
- **A `run` that cancels, or whose cost varies,** is only tested. So is that `run` is called once for each step that the proofs count, and nowhere else.
- **Which results are favored,** beyond putting the pinned ones first, is tested by examples at both qualities (tests/choices.tests and tests/pins.tests), and against a search of every subset and a slow, plain version of the choice (retention.tests). In generated sessions, each choice has to save at least as much as dropping any one result that the pins allow (tests/model.tests). How fast counts fade, and what a repeated edit weighs, are tested in records.tests.
- **Which spares stay** is only tested, so no proof says that one is still there when you undo. That includes what goes into a batch, that the oldest is freed, and that a render leaves the other quality's spares alone. The tests are examples (tests/spares.tests), and generated sessions beside a plain list that's run from the start each time.
- **What undo and redo do to the counts of edits,** and that a step keeps its pin through any longer series of them, are tested in the same two ways (stepstack.tests and tests/pins.tests).
- **That memory is really freed** is tested by test/memory.stet. It counts the values in memory, makes gigabytes of them under a limit, and allows 4 MB of growth after a render that frees 99,999 spares. For lists with spares it allows 8 bytes a step at one quality, and 12 at both, for the gaps that the second copy leaves in the allocator.
- **The times** were measured by hand, and test/speed.stet holds long stacks and long sessions to looser limits.

Nothing checks that `run` is repeatable, or that the sizes and costs that it reports are true.
