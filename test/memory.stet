// The proofs are about the results that a stack lists. This script checks that it holds on to no
// others: it makes gigabytes of them, and is stopped if it uses too much memory at once.

import stepstack { Budget, Output, Quality, Stack }
import tasks

const value_size = 4 << 20
const step_count = 100

// Each value is filled with the number of steps that made it.
fn run(cost: Size, input: List<u8>, _quality: Quality) -> Output<List<u8>> {
  Output { value: List.filled(value_size, input[0] + 1), cost, size: value_size }
}

fn edit_and_render() {
  costs: List<Size> = List.filled_by(step_count, position => position % 7)
  budget = Budget { full: 4 * value_size, preview: 2 * value_size }
  var stack = Stack<Size, List<u8>>.new(List.filled(value_size, u8(0)), costs, budget)
  for position in reverse 0..step_count by 10 {
    stack.change(position, 1)
    for quality in Quality.all {
      if stack.render(quality, run).value[0] != step_count { panic("a step was missed") }
    }
  }
}

fn main() {
  // The budget is six values, beside the original and a step's input and output. The rest is
  // headroom, since the limit is a loose one. It isn't enforced on main itself.
  tasks.set_process_memory_limit(24 * value_size)
  tasks.isolated(() => edit_and_render())
}
