// Which results are retained when they don't all fit.

import stepstack { Budget, Output, Stack }

data Step { cost: Size = 1, size: Size = 1 }

type Pipeline = Stack<Step, Int>

fn pipeline(steps: [Step], budget: Size) -> Pipeline {
  Pipeline.new(0, copy steps, Budget { full: budget, preview: 0 })
}

fn costing(costs: [Size]) -> List<Step> { costs.map(cost => Step { cost }) }

// Renders, and returns the positions of the steps whose results were retained.
fn rendered(edit stack: Pipeline) -> List<Size> {
  _ = stack.render(:full, (step, input, _) => Output {
    value: input + 1,
    cost: step.cost,
    size: step.size,
  })

  stack.retained(:full).map(retained => retained.position)
}

test "the results of expensive steps are favored" {
  var stack = pipeline(costing([1, 90, 1, 1, 1, 70, 1, 1]), budget: 2)
  expect rendered(edit stack) == [1, 5]
}

test "a small result stands in for a larger, expensive one just before it" {
  steps = [Step { cost: 100, size: 6 }, Step { size: 4 }, Step { cost: 80, size: 6 }]
  var stack = pipeline(steps + [Step { size: 9 }], budget: 10)
  expect rendered(edit stack) == [1, 2]
}

// Hindsight would choose [3, 7] for the first of these, and [1, 2] for the second.
test "each choice is made among the results so far, with no guess about later ones" {
  var alike = pipeline(List.filled(11, Step {}), budget: 2)
  expect rendered(edit alike) == [1, 6]

  sizes = [(100, 10), (1, 5), (80, 5), (1, 9)]
  var mixed = pipeline(sizes.map(((cost, size)) => Step { cost, size }), budget: 10)
  expect rendered(edit mixed) == [0]
}

test "a result that was dropped doesn't come back when a later step makes room for it" {
  sizes = [(1, 3), (100, 8), (1000, 5)]
  var stack = pipeline(sizes.map(((cost, size)) => Step { cost, size }), budget: 10)
  expect rendered(edit stack) == [2]
}

test "several small results aren't given up for a large one that's worth less" {
  sizes = [(10, 1), (10, 1), (10, 1), (10, 1), (4, 4)]
  steps =
    sizes.map(((cost, size)) => Step { cost, size }) + List.filled(2, Step { cost: 0, size: 9 })
  var stack = pipeline(steps, budget: 4)
  expect rendered(edit stack) == [0, 1, 2, 3]
}

test "a result that can never fit pushes nothing out" {
  var stack = pipeline([Step {}, Step {}, Step { cost: 1000, size: 3 }], budget: 2)
  expect rendered(edit stack) == [0, 1]
}

test "results that take no room are all retained" {
  var stack = pipeline([Step { size: 0 }, Step {}, Step { cost: 0, size: 0 }], budget: 0)
  expect rendered(edit stack) == [0, 2]
}

test "the largest costs and sizes don't overflow" {
  most: Size = 1 << 56
  var stack = pipeline(List.filled(301, Step { cost: most, size: most }), budget: most)
  expect rendered(edit stack) == [150]
}

fn twelve_alike(budget: Size) -> Pipeline { pipeline(List.filled(12, Step {}), budget) }

// Changes a step and renders, some number of times.
fn adjust(edit stack: Pipeline, position: Int, times: Int) {
  for _ in 0..times {
    stack.change(position, stack.entries[position].step)
    _ = rendered(edit stack)
  }
}

test "the result just before a frequently edited step is favored" {
  position = each(2..12)
  var stack = twelve_alike(budget: 1)
  adjust(edit stack, position, times: 3)
  expect rendered(edit stack) == [position - 1]
}

test "two steps that are edited in turn each get a result" {
  var stack = twelve_alike(budget: 2)
  for _ in 0..3 {
    adjust(edit stack, 2, times: 1)
    adjust(edit stack, 9, times: 1)
  }

  expect rendered(edit stack) == [1, 8]
}

test "of two steps that are edited as often, the one after more work is favored" {
  for (costs, favored) in [([90, 1, 1, 1, 1], 0), ([1, 1, 90, 1, 1], 2)] {
    var stack = pipeline(costs.map(cost => Step { cost }), budget: 1)
    for _ in 0..5 {
      adjust(edit stack, 3, times: 1)
      adjust(edit stack, 1, times: 1)
    }

    expect rendered(edit stack) == [favored]
  }
}

test "old edits fade, however many there were" {
  var stack = twelve_alike(budget: 1)
  adjust(edit stack, 5, times: 1000)
  adjust(edit stack, 8, times: 25)
  expect rendered(edit stack) == [7]
}

test "a few edits stand out in a long stack" {
  var stack = pipeline(List.filled(300, Step {}), budget: 1)
  adjust(edit stack, 100, times: 1)
  expect rendered(edit stack) == [99]
}

test "a step's edits go with it when it's moved, or when others come and go" {
  var stack = twelve_alike(budget: 1)
  adjust(edit stack, 4, times: 20)
  stack.move(4, 9)
  expect rendered(edit stack) == [8]
  stack.insert(0, Step {})
  expect rendered(edit stack) == [9]
  _ = stack.remove(0)
  _ = stack.remove(0)
  expect rendered(edit stack) == [7]
}

test "turning a step off and on counts as editing it" {
  var stack = twelve_alike(budget: 1)
  for is_enabled in [false, true, false] { stack.set_enabled(3, is_enabled) }
  expect rendered(edit stack) == [2]
}

test "adding one step after another favors the final result" {
  var stack = twelve_alike(budget: 1)
  for last in 12..20 {
    stack.push(Step {})
    expect rendered(edit stack) == [last]
  }
}

test "a smaller budget drops the least useful results at once" {
  var stack = twelve_alike(budget: 12)
  adjust(edit stack, 3, times: 4)
  adjust(edit stack, 9, times: 2)
  expect stack.retained(:full).size == 12

  // The later result is used less than half as often, but saves three times the work.
  for (budget, positions) in [(2, [2, 8].list()), (1, [8].list()), (0, List<Int>())] {
    stack.set_budget(Budget { full: budget, preview: 0 })
    expect stack.retained(:full).map(retained => Int(retained.position)) == positions
  }
}

test "a larger budget is filled by the next steps that are run" {
  var stack = twelve_alike(budget: 0)
  expect rendered(edit stack).is_empty()
  stack.set_budget(Budget { full: 12, preview: 0 })
  expect rendered(edit stack).size == 12
}

test "moving a step counts as editing it" {
  var stack = twelve_alike(budget: 1)
  for _ in 0..3 {
    stack.move(9, 10)
    stack.move(10, 9)
  }

  expect rendered(edit stack) == [8]
}

test "results are weighed by what they save for their size" {
  sizes = [(30, 4), (10, 1), (10, 1), (10, 1), (50, 4)]
  var stack = pipeline(sizes.map(((cost, size)) => Step { cost, size }), budget: 11)
  expect rendered(edit stack).size == 5
  stack.set_budget(Budget { full: 4, preview: 0 })
  expect stack.retained(:full).map(retained => retained.position) == [1, 2, 3]
}
