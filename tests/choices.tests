// Which results are retained when they don't all fit.

import stepstack { Budget, Output, Stack }

data Step { cost: Size = 1, size: Size = 1 }

type Pipeline = Stack<Step, Int>

fn pipeline(steps: [Step], budget: Size) -> Pipeline {
  Pipeline.new(0, copy steps, Budget { full: budget, preview: 0 })
}

fn costing(costs: [Size]) -> List<Step> { costs.map(cost => Step { cost }) }

// Renders, and returns the positions of the steps whose results were retained.
fn rendered(edit stack: Pipeline) -> List<Size> {
  _ = stack.render(:full, (step, input, _) => Output {
    value: input + 1,
    cost: step.cost,
    size: step.size,
  })

  stack.retained(:full).map(retained => retained.position)
}

test "the results of expensive steps are favored" {
  var stack = pipeline(costing([1, 90, 1, 1, 1, 70, 1, 1]), budget: 2)
  expect rendered(edit stack) == [1, 5]
}

test "a small result stands in for a larger, expensive one just before it" {
  steps = [Step { cost: 100, size: 6 }, Step { size: 4 }, Step { cost: 80, size: 6 }]
  var stack = pipeline(steps + [Step { size: 9 }], budget: 10)
  expect rendered(edit stack) == [1, 2]
}

// Hindsight would choose [3, 7] for the first of these, and [1, 2] for the second.
test "each choice is made among the results so far, with no guess about later ones" {
  var alike = pipeline(List.filled(11, Step {}), budget: 2)
  expect rendered(edit alike) == [1, 6]

  sizes = [(100, 10), (1, 5), (80, 5), (1, 9)]
  var mixed = pipeline(sizes.map(((cost, size)) => Step { cost, size }), budget: 10)
  expect rendered(edit mixed) == [0]
}

test "several small results aren't given up for a large one that's worth less" {
  sizes = [(10, 1), (10, 1), (10, 1), (10, 1), (4, 4)]
  steps =
    sizes.map(((cost, size)) => Step { cost, size }) + List.filled(2, Step { cost: 0, size: 9 })
  var stack = pipeline(steps, budget: 4)
  expect rendered(edit stack) == [0, 1, 2, 3]
}

test "a result that can never fit pushes nothing out" {
  var stack = pipeline([Step {}, Step {}, Step { cost: 1000, size: 3 }], budget: 2)
  expect rendered(edit stack) == [0, 1]
}

test "results that take no room are all retained" {
  var stack = pipeline([Step { size: 0 }, Step {}, Step { cost: 0, size: 0 }], budget: 0)
  expect rendered(edit stack) == [0, 2]
}

test "the largest costs and sizes don't overflow" {
  most: Size = 1 << 56
  var stack = pipeline(List.filled(301, Step { cost: most, size: most }), budget: most)
  expect rendered(edit stack) == [150]
}
