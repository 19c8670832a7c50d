// Checks that choosing what to retain stays quick in long stacks. The limits are on CPU time, and
// are more than ten times what the work should take.

import stepstack { Budget, Output, Quality, Stack }
import tasks

data Step { cost: Size, size: Size }

fn run(step: Step, input: Int, _quality: Quality) -> Output<Int> {
  Output { value: input + 1, cost: step.cost, size: step.size }
}

// Each large result is weighed against all of the small ones, and loses.
fn render_large_results_after_small_ones() {
  steps = List.filled(9_900, Step { cost: 100, size: 1 })
    + List.filled(100, Step { cost: 500_000, size: 9_900 })
  var stack = Stack<Step, Int>.new(0, steps, Budget { full: 9_900, preview: 0 })
  if stack.render(:full, run).value != 10_000 { panic("a step was missed") }
  if stack.retained(:full).size != 9_900 { panic("small results were given up") }
}

fn main() {
  tasks.isolated(
    limits: tasks.Limits { cpu: :total(20s) },
    () => render_large_results_after_small_ones(),
  )
}
