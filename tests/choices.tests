// Which results are retained when they don't all fit.

import ./editor { Editor, Step, editor_of, editor_with }

fn costing(costs: [Size]) -> List<Step> { costs.map(cost => Step { cost }) }

data Outcome { steps_run: Int, retained: List<Size> }

// Renders, and returns how many steps that ran, and what's retained then.
fn outcome(edit editor: Editor) -> Outcome {
  steps_run = editor.render()
  Outcome { steps_run, retained: editor.retained() }
}

// Renders, and returns what's retained then.
fn rendered(edit editor: Editor) -> List<Size> { outcome(edit editor).retained }

test "the results of expensive steps are favored" {
  var editor = editor_of(costing([1, 90, 1, 1, 1, 70, 1, 1]), budget: 2)
  expect rendered(edit editor) == [1, 5]
}

test "a small result stands in for a larger, expensive one just before it" {
  steps = [Step { cost: 100, size: 6 }, Step { size: 4 }, Step { cost: 80, size: 6 }]
  var editor = editor_of(steps + [Step { size: 9 }], budget: 10)
  expect rendered(edit editor) == [1, 2]
}

// Hindsight would choose [3, 7] for the first of these, and [1, 2] for the second.
test "each choice is made among the results so far, with no guess about later ones" {
  var alike = editor_of(List.filled(11, Step {}), budget: 2)
  expect rendered(edit alike) == [1, 6]

  sizes = [(100, 10), (1, 5), (80, 5), (1, 9)]
  var mixed = editor_of(sizes.map(((cost, size)) => Step { cost, size }), budget: 10)
  expect rendered(edit mixed) == [0]
}

test "a result that was dropped doesn't come back when a later step makes room for it" {
  sizes = [(1, 3), (100, 8), (1000, 5)]
  var editor = editor_of(sizes.map(((cost, size)) => Step { cost, size }), budget: 10)
  expect rendered(edit editor) == [2]
}

test "several small results aren't given up for a large one that's worth less" {
  sizes = [(10, 1), (10, 1), (10, 1), (10, 1), (4, 4)]
  steps =
    sizes.map(((cost, size)) => Step { cost, size }) + List.filled(2, Step { cost: 0, size: 9 })
  var editor = editor_of(steps, budget: 4)
  expect rendered(edit editor) == [0, 1, 2, 3]
}

test "a result that can never fit pushes nothing out" {
  var editor = editor_of([Step {}, Step {}, Step { cost: 1000, size: 3 }], budget: 2)
  expect rendered(edit editor) == [0, 1]
}

test "results that take no room are all retained" {
  var editor = editor_of([Step { size: 0 }, Step {}, Step { cost: 0, size: 0 }], budget: 0)
  expect rendered(edit editor) == [0, 2]
}

test "the largest costs and sizes don't overflow" {
  most: Size = 1 << 56
  var editor = editor_of(List.filled(301, Step { cost: most, size: most }), budget: most)
  expect rendered(edit editor) == [150]
}

// Changes a step and renders, some number of times.
fn adjust(edit editor: Editor, position: Int, times: Int) {
  for _ in 0..times {
    editor.change(position)
    _ = editor.render()
  }
}

test "the result just before a frequently edited step is favored" {
  position = each(2..12)
  var editor = editor_with(budget: 1)
  adjust(edit editor, position, times: 3)
  expect rendered(edit editor) == [position - 1]
}

test "two steps that are edited in turn each get a result" {
  var editor = editor_with(budget: 2)
  for _ in 0..3 {
    adjust(edit editor, 2, times: 1)
    adjust(edit editor, 9, times: 1)
  }

  expect rendered(edit editor) == [1, 8]
}

test "of two steps that are edited as often, the one after more work is favored" {
  for (costs, favored) in [([90, 1, 1, 1, 1], 0), ([1, 1, 90, 1, 1], 2)] {
    var editor = editor_of(costs.map(cost => Step { cost }), budget: 1)
    for _ in 0..5 {
      adjust(edit editor, 3, times: 1)
      adjust(edit editor, 1, times: 1)
    }

    expect rendered(edit editor) == [favored]
  }
}

test "old edits fade, however many there were" {
  var editor = editor_with(budget: 1)
  adjust(edit editor, 5, times: 1000)
  adjust(edit editor, 8, times: 25)
  expect rendered(edit editor) == [7]
}

test "a few edits stand out in a long stack" {
  var editor = editor_of(List.filled(300, Step {}), budget: 1)
  adjust(edit editor, 100, times: 1)
  expect rendered(edit editor) == [99]
}

test "a step's edits go with it when it's moved, or when others come and go" {
  var editor = editor_with(budget: 1)
  adjust(edit editor, 4, times: 20)
  editor.stack.move(4, 9)
  expect rendered(edit editor) == [8]
  editor.stack.insert(0, Step {})
  expect rendered(edit editor) == [9]
  _ = editor.stack.remove(0)
  _ = editor.stack.remove(0)
  expect rendered(edit editor) == [7]
}

test "a removed step's edits go with it, and aren't left to its neighbor" {
  var editor = editor_with(budget: 1)
  adjust(edit editor, 3, times: 5)
  adjust(edit editor, 8, times: 5)
  expect rendered(edit editor) == [7]
  _ = editor.stack.remove(8)

  // This drops the result that was retained, so that the choice is made again.
  adjust(edit editor, 0, times: 1)
  expect rendered(edit editor) == [2]
}

test "turning a step off and on counts as editing it" {
  var editor = editor_with(budget: 1)
  for is_enabled in [false, true, false] { editor.stack.set_enabled(3, is_enabled) }
  expect rendered(edit editor) == [2]
}

test "adding one step after another favors the final result" {
  var editor = editor_with(budget: 1)
  for last in 12..20 {
    editor.stack.push(Step {})
    expect rendered(edit editor) == [last]
  }
}

test "a smaller budget drops the least useful results at once" {
  var editor = editor_with(budget: 12)
  adjust(edit editor, 3, times: 4)
  adjust(edit editor, 9, times: 2)
  expect editor.retained().size == 12

  // The later result is used less than half as often, but saves three times the work.
  for (budget, positions) in [(2, [2, 8].list()), (1, [8].list()), (0, List<Int>())] {
    editor.set_budget(budget)
    expect editor.retained().map(position => Int(position)) == positions
  }
}

test "a larger budget is filled by the next steps that are run" {
  var editor = editor_with(budget: 0)
  expect rendered(edit editor).is_empty()
  editor.set_budget(12)
  expect rendered(edit editor).size == 12
}

test "moves count as edits, even with no render between them" {
  var editor = editor_with(budget: 1)
  for _ in 0..3 {
    editor.stack.move(9, 10)
    editor.stack.move(10, 9)
  }

  expect rendered(edit editor) == [8]
}

test "results are weighed by what they save for their size" {
  sizes = [(30, 4), (10, 1), (10, 1), (10, 1), (50, 4)]
  var editor = editor_of(sizes.map(((cost, size)) => Step { cost, size }), budget: 11)
  expect rendered(edit editor).size == 5
  editor.set_budget(4)
  expect editor.retained() == [1, 2, 3]
}

// Retains every result, given the cost and size of each, and then cuts the budget.
fn left_after_cut(figures: [(Size, Size)], budget: Size) -> List<Size> {
  var editor = editor_of(figures.map(((cost, size)) => Step { cost, size }), budget: 100)
  expect rendered(edit editor).size == figures.size
  editor.set_budget(budget)
  editor.retained()
}

test "room that a large result leaves goes to the better of the small ones" {
  expect left_after_cut([(1, 2), (10, 2), (60, 5), (1000, 5)], budget: 7) == [1, 3]
}

test "a large result isn't given up for the last bit of room, if a lesser one will do" {
  expect left_after_cut([(1, 6), (20, 1), (60, 6)], budget: 6) == [2]
}

test "a result that can no longer fit passes its worth to the next one" {
  expect left_after_cut([(10, 2), (100, 9), (1, 2)], budget: 2) == [2]
}

// Has twelve equal steps and room for one result, and has been rendered once.
fn tight_editor() -> Editor {
  var editor = editor_with(budget: 1)
  _ = editor.render()
  editor
}

// The step at 10 is disabled, and the one at 6 is being adjusted.
fn editor_with_disabled_step() -> Editor {
  var editor = tight_editor()
  editor.stack.set_enabled(10, false)
  _ = editor.render()
  adjust(edit editor, 6, times: 3)
  expect editor.retained() == [5]
  editor
}

fn expect_adjusting_stays_cheap(edit editor: Editor) {
  for _ in 0..3 {
    editor.change(6)
    expect outcome(edit editor) == Outcome { steps_run: 5, retained: [5] }
  }
}

test "changing a disabled step doesn't draw the result away from the step that's in use" {
  var editor = editor_with_disabled_step()
  for _ in 0..40 { editor.change(10) }
  expect_adjusting_stays_cheap(edit editor)
}

test "a step that's added in the middle can be adjusted without starting over" {
  var editor = tight_editor()
  editor.stack.insert(9, Step {})
  expect rendered(edit editor) == [8]
  editor.change(9)
  expect outcome(edit editor) == Outcome { steps_run: 4, retained: [8] }
}

test "a step can be tried in the middle and taken out again without starting over" {
  var editor = tight_editor()
  for round in 0..3 {
    editor.stack.insert(9, Step {})
    inserted = outcome(edit editor)
    expect inserted.retained == [8]
    if round > 0 { expect inserted.steps_run == 4 }
    _ = editor.stack.remove(9)
    expect outcome(edit editor) == Outcome { steps_run: 3, retained: [8] }
  }
}

test "a step that's added in front of a disabled last step isn't added at the end" {
  var editor = tight_editor()
  editor.stack.set_enabled(11, false)
  editor.stack.insert(11, Step {})
  expect rendered(edit editor) == [10]
}

test "a step that's added at the end counts for the end, whichever call adds it" {
  is_pushed = each(false, true)
  var editor = tight_editor()
  for last in 12..=15 {
    if is_pushed { editor.stack.push(Step {}) } else { editor.stack.insert(last, Step {}) }
    added = outcome(edit editor)
    expect added.retained == [last]
    if last > 12 { expect added.steps_run == 1 }
  }
}

// README.md gives this as a limit of the guess.
test "adding a step at the end and then changing it reruns everything, once" {
  var editor = tight_editor()
  editor.stack.push(Step {})
  expect rendered(edit editor) == [12]
  for steps_run in [13, 1, 1] {
    editor.change(12)
    expect outcome(edit editor) == Outcome { steps_run, retained: [11] }
  }
}

test "two steps can be swapped back and forth without starting over" {
  var editor = tight_editor()
  for turn in 0..6 {
    if turn % 2 == 0 { editor.stack.move(9, 10) } else { editor.stack.move(10, 9) }
    swapped = outcome(edit editor)
    expect swapped.retained == [8]
    if turn > 0 { expect swapped.steps_run == 3 }
  }
}

// README.md gives this as a limit of the guess.
test "swapping two steps that each cost more than all before them can rerun everything" {
  var editor = editor_of(costing([1, 1, 1, 1, 1, 1, 1, 1, 1, 20, 20, 1]), budget: 1)
  _ = editor.render()
  for turn in 0..6 {
    if turn % 2 == 0 { editor.stack.move(9, 10) } else { editor.stack.move(10, 9) }
    swapped = outcome(edit editor)
    if turn >= 2 { expect swapped == Outcome { steps_run: 12, retained: [9] } }
  }
}

test "a move either way favors the result just before the first step that runs again" {
  (from, to) = each((4, 9), (9, 4))
  var editor = tight_editor()
  editor.stack.move(from, to)
  expect outcome(edit editor) == Outcome { steps_run: 12, retained: [3] }
}

test "a step's many edits go with it, and outweigh the move" {
  var editor = tight_editor()
  adjust(edit editor, 4, times: 20)
  editor.stack.move(4, 9)
  expect outcome(edit editor) == Outcome { steps_run: 8, retained: [8] }
}

test "moving a disabled step doesn't draw the result away from the step that's in use" {
  var editor = editor_with_disabled_step()
  for _ in 0..20 {
    editor.stack.move(10, 11)
    editor.stack.move(11, 10)
  }

  expect_adjusting_stays_cheap(edit editor)
}

test "a drag in a group counts once, so it doesn't wipe out the earlier edits" {
  (is_grouped, favored, rerun) = each((true, 8, 3), (false, 2, 9))
  var editor = tight_editor()
  adjust(edit editor, 9, times: 10)
  if is_grouped { editor.stack.open_group() }
  for _ in 0..60 { editor.change(3) }
  editor.stack.close_group()
  expect outcome(edit editor) == Outcome { steps_run: 12, retained: [favored] }
  editor.change(9)
  expect outcome(edit editor).steps_run == rerun
}

// Has room for one result, and the step at 9 has been changed ten times.
fn editor_in_an_open_group() -> Editor {
  var editor = editor_with(budget: 1)
  adjust(edit editor, 9, times: 10)
  editor.stack.open_group()
  editor
}

test "a drag in a group soon resumes just before its step, and has no say once it's closed" {
  var editor = editor_in_an_open_group()
  for tick in 0..60 {
    editor.change(7)
    expect outcome(edit editor).steps_run == if tick < 3 { 12 } else { 5 }
  }

  expect editor.retained() == [6]
  editor.stack.close_group()
  expect editor.retained() == [6] and editor.stack.undo_count() == 11
  for steps_run in [5, 3] {
    editor.change(9)
    expect outcome(edit editor) == Outcome { steps_run, retained: [8] }
  }
}

test "repeats have a say until their group closes, in whichever way" {
  var editor = editor_in_an_open_group()
  for _ in 0..60 { editor.change(3) }
  var in_group = copy editor
  expect outcome(edit in_group) == Outcome { steps_run: 12, retained: [2] }

  match each(0..4) {
    0 => editor.stack.close_group()
    1 => editor.stack.open_group()
    2 => expect not editor.stack.redo()
    else => expect editor.stack.undo() and editor.stack.redo()
  }

  expect outcome(edit editor) == Outcome { steps_run: 12, retained: [8] }
}

test "repeats go with a step that's moved, and are forgotten with one that's removed" {
  (is_moved, steps_run, favored) = each((true, 12, 5), (false, 11, 7))
  var editor = editor_with(budget: 1)
  for _ in 0..10 { editor.change(9) }
  editor.stack.open_group()
  for _ in 0..60 { editor.change(3) }
  if is_moved { editor.stack.move(3, 6) } else { _ = editor.stack.remove(3) }
  expect outcome(edit editor) == Outcome { steps_run, retained: [favored] }
}

// README.md gives this as a limit.
test "a result that comes back keeps its total cost, though an earlier step's has changed" {
  (reported, favored, steps_run) = each((2_001, 0, 2), (501, 1, 1))
  steps = [Step { id: 0, size: 2 }, Step { id: 1, cost: 1_000 }, Step { id: 2, size: 9 }]
  var editor = editor_of(steps, budget: 1)
  for _ in 0..10 { editor.change(2) }
  expect outcome(edit editor) == Outcome { steps_run: 3, retained: [1] }

  editor.set_budget(3)
  editor.stack.set_enabled(1, false)
  expect editor.render_with_costs(step => if step.id == 0 { reported } else { step.cost }) == 2
  expect editor.retained() == [0]
  expect editor.stack.undo() and editor.retained() == [0, 1]
  editor.set_budget(2)
  expect editor.retained() == [favored] and editor.render() == steps_run
}
