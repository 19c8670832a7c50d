// Which results are retained when they don't all fit. Each test runs once at each quality.

import stepstack { Budget, Output, Quality, Stack }

data Step { cost: Size = 1, size: Size = 1 }

type Pipeline { stack: Stack<Step, Int>, quality: Quality }

fn pipeline(steps: [Step], budget: Size) -> Pipeline {
  quality = each(Quality.all)
  Pipeline { stack: Stack<Step, Int>.new(0, copy steps, only_for(quality, budget)), quality }
}

fn only_for(quality: Quality, room: Size) -> Budget {
  match quality {
    :full => Budget { full: room, preview: 0 }
    :preview => Budget { full: 0, preview: room }
  }
}

fn costing(costs: [Size]) -> List<Step> { costs.map(cost => Step { cost }) }

fn Pipeline.set_budget(edit self, room: Size) { @stack.set_budget(only_for(@quality, room)) }

// Returns the positions of the steps whose results are retained.
fn Pipeline.retained(self) -> List<Size> {
  @stack.retained(@quality).map(retained => retained.position)
}

data Outcome { steps_run: Int, retained: List<Size> }

// Renders, and returns how many steps that ran, and what's retained then.
fn outcome(edit line: Pipeline) -> Outcome {
  var steps_run = 0
  _ = line.stack.render(line.quality, (step, input, _) => {
    steps_run += 1
    Output { value: input + 1, cost: step.cost, size: step.size }
  })

  Outcome { steps_run, retained: line.retained() }
}

// Renders, and returns what's retained then.
fn rendered(edit line: Pipeline) -> List<Size> { outcome(edit line).retained }

test "the results of expensive steps are favored" {
  var line = pipeline(costing([1, 90, 1, 1, 1, 70, 1, 1]), budget: 2)
  expect rendered(edit line) == [1, 5]
}

test "a small result stands in for a larger, expensive one just before it" {
  steps = [Step { cost: 100, size: 6 }, Step { size: 4 }, Step { cost: 80, size: 6 }]
  var line = pipeline(steps + [Step { size: 9 }], budget: 10)
  expect rendered(edit line) == [1, 2]
}

// Hindsight would choose [3, 7] for the first of these, and [1, 2] for the second.
test "each choice is made among the results so far, with no guess about later ones" {
  var alike = pipeline(List.filled(11, Step {}), budget: 2)
  expect rendered(edit alike) == [1, 6]

  sizes = [(100, 10), (1, 5), (80, 5), (1, 9)]
  var mixed = pipeline(sizes.map(((cost, size)) => Step { cost, size }), budget: 10)
  expect rendered(edit mixed) == [0]
}

test "a result that was dropped doesn't come back when a later step makes room for it" {
  sizes = [(1, 3), (100, 8), (1000, 5)]
  var line = pipeline(sizes.map(((cost, size)) => Step { cost, size }), budget: 10)
  expect rendered(edit line) == [2]
}

test "several small results aren't given up for a large one that's worth less" {
  sizes = [(10, 1), (10, 1), (10, 1), (10, 1), (4, 4)]
  steps =
    sizes.map(((cost, size)) => Step { cost, size }) + List.filled(2, Step { cost: 0, size: 9 })
  var line = pipeline(steps, budget: 4)
  expect rendered(edit line) == [0, 1, 2, 3]
}

test "a result that can never fit pushes nothing out" {
  var line = pipeline([Step {}, Step {}, Step { cost: 1000, size: 3 }], budget: 2)
  expect rendered(edit line) == [0, 1]
}

test "results that take no room are all retained" {
  var line = pipeline([Step { size: 0 }, Step {}, Step { cost: 0, size: 0 }], budget: 0)
  expect rendered(edit line) == [0, 2]
}

test "the largest costs and sizes don't overflow" {
  most: Size = 1 << 56
  var line = pipeline(List.filled(301, Step { cost: most, size: most }), budget: most)
  expect rendered(edit line) == [150]
}

fn twelve_alike(budget: Size) -> Pipeline { pipeline(List.filled(12, Step {}), budget) }

// Changes a step and renders, some number of times.
fn adjust(edit line: Pipeline, position: Int, times: Int) {
  for _ in 0..times {
    line.stack.change(position, line.stack.entries[position].step)
    _ = rendered(edit line)
  }
}

test "the result just before a frequently edited step is favored" {
  position = each(2..12)
  var line = twelve_alike(budget: 1)
  adjust(edit line, position, times: 3)
  expect rendered(edit line) == [position - 1]
}

test "two steps that are edited in turn each get a result" {
  var line = twelve_alike(budget: 2)
  for _ in 0..3 {
    adjust(edit line, 2, times: 1)
    adjust(edit line, 9, times: 1)
  }

  expect rendered(edit line) == [1, 8]
}

test "of two steps that are edited as often, the one after more work is favored" {
  for (costs, favored) in [([90, 1, 1, 1, 1], 0), ([1, 1, 90, 1, 1], 2)] {
    var line = pipeline(costs.map(cost => Step { cost }), budget: 1)
    for _ in 0..5 {
      adjust(edit line, 3, times: 1)
      adjust(edit line, 1, times: 1)
    }

    expect rendered(edit line) == [favored]
  }
}

test "old edits fade, however many there were" {
  var line = twelve_alike(budget: 1)
  adjust(edit line, 5, times: 1000)
  adjust(edit line, 8, times: 25)
  expect rendered(edit line) == [7]
}

test "a few edits stand out in a long stack" {
  var line = pipeline(List.filled(300, Step {}), budget: 1)
  adjust(edit line, 100, times: 1)
  expect rendered(edit line) == [99]
}

test "a step's edits go with it when it's moved, or when others come and go" {
  var line = twelve_alike(budget: 1)
  adjust(edit line, 4, times: 20)
  line.stack.move(4, 9)
  expect rendered(edit line) == [8]
  line.stack.insert(0, Step {})
  expect rendered(edit line) == [9]
  _ = line.stack.remove(0)
  _ = line.stack.remove(0)
  expect rendered(edit line) == [7]
}

test "a removed step's edits go with it, and aren't left to its neighbor" {
  var line = twelve_alike(budget: 1)
  adjust(edit line, 3, times: 5)
  adjust(edit line, 8, times: 5)
  expect rendered(edit line) == [7]
  _ = line.stack.remove(8)

  // This drops the result that was retained, so that the choice is made again.
  adjust(edit line, 0, times: 1)
  expect rendered(edit line) == [2]
}

test "turning a step off and on counts as editing it" {
  var line = twelve_alike(budget: 1)
  for is_enabled in [false, true, false] { line.stack.set_enabled(3, is_enabled) }
  expect rendered(edit line) == [2]
}

test "adding one step after another favors the final result" {
  var line = twelve_alike(budget: 1)
  for last in 12..20 {
    line.stack.push(Step {})
    expect rendered(edit line) == [last]
  }
}

test "a smaller budget drops the least useful results at once" {
  var line = twelve_alike(budget: 12)
  adjust(edit line, 3, times: 4)
  adjust(edit line, 9, times: 2)
  expect line.retained().size == 12

  // The later result is used less than half as often, but saves three times the work.
  for (budget, positions) in [(2, [2, 8].list()), (1, [8].list()), (0, List<Int>())] {
    line.set_budget(budget)
    expect line.retained().map(position => Int(position)) == positions
  }
}

test "a larger budget is filled by the next steps that are run" {
  var line = twelve_alike(budget: 0)
  expect rendered(edit line).is_empty()
  line.set_budget(12)
  expect rendered(edit line).size == 12
}

test "moves count as edits, even with no render between them" {
  var line = twelve_alike(budget: 1)
  for _ in 0..3 {
    line.stack.move(9, 10)
    line.stack.move(10, 9)
  }

  expect rendered(edit line) == [8]
}

test "results are weighed by what they save for their size" {
  sizes = [(30, 4), (10, 1), (10, 1), (10, 1), (50, 4)]
  var line = pipeline(sizes.map(((cost, size)) => Step { cost, size }), budget: 11)
  expect rendered(edit line).size == 5
  line.set_budget(4)
  expect line.retained() == [1, 2, 3]
}

// Retains every result, given the cost and size of each, and then cuts the budget.
fn left_after_cut(figures: [(Size, Size)], budget: Size) -> List<Size> {
  var line = pipeline(figures.map(((cost, size)) => Step { cost, size }), budget: 100)
  expect rendered(edit line).size == figures.size
  line.set_budget(budget)
  line.retained()
}

test "room that a large result leaves goes to the better of the small ones" {
  expect left_after_cut([(1, 2), (10, 2), (60, 5), (1000, 5)], budget: 7) == [1, 3]
}

test "a large result isn't given up for the last bit of room, if a lesser one will do" {
  expect left_after_cut([(1, 6), (20, 1), (60, 6)], budget: 6) == [2]
}

test "a result that can no longer fit passes its worth to the next one" {
  expect left_after_cut([(10, 2), (100, 9), (1, 2)], budget: 2) == [2]
}

// Has twelve equal steps and room for one result, and has been rendered once.
fn tight_pipeline() -> Pipeline {
  var line = twelve_alike(budget: 1)
  _ = rendered(edit line)
  line
}

// The step at 10 is disabled, and the one at 6 is being adjusted.
fn pipeline_with_disabled_step() -> Pipeline {
  var line = tight_pipeline()
  line.stack.set_enabled(10, false)
  _ = rendered(edit line)
  adjust(edit line, 6, times: 3)
  expect line.retained() == [5]
  line
}

fn expect_adjusting_stays_cheap(edit line: Pipeline) {
  for _ in 0..3 {
    line.stack.change(6, Step {})
    expect outcome(edit line) == Outcome { steps_run: 5, retained: [5] }
  }
}

test "changing a disabled step doesn't draw the result away from the step that's in use" {
  var line = pipeline_with_disabled_step()
  for _ in 0..40 { line.stack.change(10, Step {}) }
  expect_adjusting_stays_cheap(edit line)
}

test "a step that's added in the middle can be adjusted without starting over" {
  var line = tight_pipeline()
  line.stack.insert(9, Step {})
  expect rendered(edit line) == [8]
  line.stack.change(9, Step {})
  expect outcome(edit line) == Outcome { steps_run: 4, retained: [8] }
}

test "a step can be tried in the middle and taken out again without starting over" {
  var line = tight_pipeline()
  for round in 0..3 {
    line.stack.insert(9, Step {})
    inserted = outcome(edit line)
    expect inserted.retained == [8]
    if round > 0 { expect inserted.steps_run == 4 }
    _ = line.stack.remove(9)
    expect outcome(edit line) == Outcome { steps_run: 3, retained: [8] }
  }
}

test "a step that's added in front of a disabled last step isn't added at the end" {
  var line = tight_pipeline()
  line.stack.set_enabled(11, false)
  line.stack.insert(11, Step {})
  expect rendered(edit line) == [10]
}

test "a step that's added at the end counts for the end, whichever call adds it" {
  is_pushed = each(false, true)
  var line = tight_pipeline()
  for last in 12..=15 {
    if is_pushed { line.stack.push(Step {}) } else { line.stack.insert(last, Step {}) }
    added = outcome(edit line)
    expect added.retained == [last]
    if last > 12 { expect added.steps_run == 1 }
  }
}

// README.md gives this as a limit of the guess.
test "adding a step at the end and then changing it reruns everything, once" {
  var line = tight_pipeline()
  line.stack.push(Step {})
  expect rendered(edit line) == [12]
  for steps_run in [13, 1, 1] {
    line.stack.change(12, Step {})
    expect outcome(edit line) == Outcome { steps_run, retained: [11] }
  }
}

test "two steps can be swapped back and forth without starting over" {
  var line = tight_pipeline()
  for turn in 0..6 {
    if turn % 2 == 0 { line.stack.move(9, 10) } else { line.stack.move(10, 9) }
    swapped = outcome(edit line)
    expect swapped.retained == [8]
    if turn > 0 { expect swapped.steps_run == 3 }
  }
}

// README.md gives this as a limit of the guess.
test "swapping two steps that each cost more than all before them can rerun everything" {
  var line = pipeline(costing([1, 1, 1, 1, 1, 1, 1, 1, 1, 20, 20, 1]), budget: 1)
  _ = rendered(edit line)
  for turn in 0..6 {
    if turn % 2 == 0 { line.stack.move(9, 10) } else { line.stack.move(10, 9) }
    swapped = outcome(edit line)
    if turn >= 2 { expect swapped == Outcome { steps_run: 12, retained: [9] } }
  }
}

test "a move either way favors the result just before the first step that runs again" {
  (from, to) = each((4, 9), (9, 4))
  var line = tight_pipeline()
  line.stack.move(from, to)
  expect outcome(edit line) == Outcome { steps_run: 12, retained: [3] }
}

test "a step's many edits go with it, and outweigh the move" {
  var line = tight_pipeline()
  adjust(edit line, 4, times: 20)
  line.stack.move(4, 9)
  expect outcome(edit line) == Outcome { steps_run: 8, retained: [8] }
}

test "moving a disabled step doesn't draw the result away from the step that's in use" {
  var line = pipeline_with_disabled_step()
  for _ in 0..20 {
    line.stack.move(10, 11)
    line.stack.move(11, 10)
  }

  expect_adjusting_stays_cheap(edit line)
}

test "a drag in a group counts once, so it doesn't wipe out the earlier edits" {
  (is_grouped, favored, rerun) = each((true, 8, 3), (false, 2, 9))
  var line = tight_pipeline()
  adjust(edit line, 9, times: 10)
  if is_grouped { line.stack.open_group() }
  for _ in 0..60 { line.stack.change(3, Step {}) }
  line.stack.close_group()
  expect outcome(edit line) == Outcome { steps_run: 12, retained: [favored] }
  line.stack.change(9, Step {})
  expect outcome(edit line).steps_run == rerun
}

// Has room for one result, and the step at 9 has been changed ten times.
fn pipeline_in_an_open_group() -> Pipeline {
  var line = twelve_alike(budget: 1)
  adjust(edit line, 9, times: 10)
  line.stack.open_group()
  line
}

test "a drag in a group soon resumes just before its step, and has no say once it's closed" {
  var line = pipeline_in_an_open_group()
  for tick in 0..60 {
    line.stack.change(7, Step {})
    expect outcome(edit line).steps_run == if tick < 3 { 12 } else { 5 }
  }

  expect line.retained() == [6]
  line.stack.close_group()
  expect line.retained() == [6] and line.stack.undo_count() == 11
  for steps_run in [5, 3] {
    line.stack.change(9, Step {})
    expect outcome(edit line) == Outcome { steps_run, retained: [8] }
  }
}

test "repeats have a say until their group closes, in whichever way" {
  var line = pipeline_in_an_open_group()
  for _ in 0..60 { line.stack.change(3, Step {}) }
  var in_group = copy line
  expect outcome(edit in_group) == Outcome { steps_run: 12, retained: [2] }

  match each(0..4) {
    0 => line.stack.close_group()
    1 => line.stack.open_group()
    2 => expect not line.stack.redo()
    else => expect line.stack.undo() and line.stack.redo()
  }

  expect outcome(edit line) == Outcome { steps_run: 12, retained: [8] }
}
