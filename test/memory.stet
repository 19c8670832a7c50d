// The proofs are about the results that a stack lists or counts as spare. This script checks that
// it holds on to no others: it makes gigabytes of them, and is stopped if it uses too much memory
// at once. That limit is a loose one, so it also counts the values in memory during a short
// session, and measures what spares cost outside the budget.

import random
import runtime
import stepstack { Budget, Output, Quality, Retained, Stack }
import tasks

const value_size = 4 << 20
const step_count = 100

// Each value is filled with the number of steps that made it.
fn run(cost: Size, input: List<u8>, _quality: Quality) -> Output<List<u8>> {
  Output { value: List.filled(value_size, input[0] + 1), cost, size: value_size }
}

fn edit_and_render() {
  costs: List<Size> = List.filled_by(step_count, position => position % 7)
  budget = Budget { full: 4 * value_size, preview: 2 * value_size }
  var stack = Stack<Size, List<u8>>.new(List.filled(value_size, u8(0)), costs, budget)
  for position in reverse 0..step_count by 10 {
    stack.change(position, 1)
    for quality in Quality.all {
      if stack.render(quality, run).value[0] != step_count { panic("a step was missed") }
    }
  }
}

fn memory_in_use() -> Int {
  runtime.read(:memory) else panic("the runtime reports its memory")
}

// The runtime's figure is a sample, so this waits for a fresh one. Nothing is freed meanwhile.
fn check_memory(most_bytes: Int) {
  for _ in 0..50 {
    _ = tasks.sleep(30ms)
    if memory_in_use() <= most_bytes { return }
  }

  Log.line("{memory_in_use()} bytes are in use, where {most_bytes} are allowed")
  panic("something that was dropped is still in memory")
}

fn check_values_in_memory(most: Int) { check_memory((most + 1) * value_size - 1) }

// Beside those that are retained or spare, there's the original, and the input of a step that's
// running.
fn count_values_after_each_call() {
  budget = Budget { full: 2 * value_size, preview: 2 * value_size }
  var stack = Stack<Size, List<u8>>.new(List.filled(value_size, u8(0)), [1, 1], budget)
  for quality in Quality.all { _ = stack.render(quality, run) }

  // These push out both results, even the one that work resumes from.
  for cost in [1_000, 1_000_000, 0, 0] { stack.push(cost) }
  for quality in Quality.all {
    _ = stack.render(quality, (cost, input, asked) => {
      check_values_in_memory(most: 4 + 2)
      run(cost, input, asked)
    })

    check_values_in_memory(most: 4 + 1)
  }

  // Each quality gets a spare, and the smaller budget frees both of those and one valid result.
  stack.change(3, 1)
  check_values_in_memory(most: 4 + 1)
  stack.set_budget(Budget { full: value_size, preview: 0 })
  check_values_in_memory(most: 1 + 1)

  // This use also keeps the stack itself from being freed before the last count.
  if stack.resume_point(:full).position != 3 { panic("the wrong result was retained") }
}

// Here each step is as large as a result, and there's room for every result.
fn count_values_during_a_drag() {
  budget = Budget { full: 100 * value_size, preview: 0 }
  var stack = Stack<List<u8>, List<u8>>.new([0], [List.filled(value_size, u8(1))], budget)
  stack.open_group()
  for tick in 2..30 {
    _ = stack.render(:full, (_, input, quality) => run(1, input, quality))
    stack.change(0, List.filled(value_size, u8(tick)))
  }

  // There's just the first step and its result, for undo, and the last step.
  check_values_in_memory(most: 3)
  if not stack.undo() or stack.retained(:full).size != 1 { panic("the first result was lost") }
}

// In these stacks a step is just the size of its result, and that number is the result too.
type Numbers = Stack<Size, Int>

fn echo(size: Size, _input: Int, _quality: Quality) -> Output<Int> {
  Output { value: size, cost: 1, size }
}

fn memory_at_rest() -> Int {
  _ = tasks.sleep(100ms)
  memory_in_use()
}

fn measure_spares_that_mostly_came_back(quality: Quality) {
  var stack = Numbers.new(0, List.filled(10_000, 1), Budget { full: 10_030, preview: 10_030 })
  _ = stack.render(quality, echo)
  at_first = memory_at_rest()
  for _ in 0..30 {
    stack.set_enabled(0, false)
    stack.change(9_999, 1)
    stack.set_enabled(0, true)
    _ = stack.render(quality, echo)
  }

  check_memory(at_first + 30 * 10_000 * 8)
  if stack.spare_size(quality) != 30 { panic("a spare that fits was freed") }
}

// The ways in which a batch can lose most of its results.
type Loss = coming_back | render | canceled_render | smaller_budget | lost_step

data Canceled {}

// A canceled render stops near the end, where results of size 0 follow one another.
fn render_each(edit stack: Numbers, qualities: [Quality], is_canceled: Bool = false) {
  for quality in qualities {
    _ = stack.render(quality, (size, input, asked) => {
      if is_canceled and size == 0 and input == 0 { fail Canceled {} }
      echo(size, input, asked)
    }) catch _ {
      continue
    }
  }
}

// Makes a batch of nearly all the results, and then leaves little of it but those of size 0.
fn leave_a_small_batch(
  edit stack: Numbers,
  qualities: [Quality],
  loss: Loss,
  edit rng: random.Rng,
) {
  (early, last) = (rng.below(20), stack.entries.size - 1)
  match loss {
    :coming_back => {
      stack.set_enabled(early, false)
      stack.move(last - 1 - rng.below(9), last)
      stack.set_enabled(early, true)
    }
    :render | :canceled_render => stack.move(early, 20)
    :smaller_budget => {
      stack.move(early, 20)
      budget = stack.budget()
      stack.set_budget(Budget { full: 0, preview: 0 })
      stack.set_budget(budget)
    }
    :lost_step => {
      stack.move(early, 20)
      stack.change(30, 1)
    }
  }

  render_each(edit stack, qualities, is_canceled: loss is :canceled_render)
}

// The qualities have spares for the same 200 lists, which all end up differing from the stack's in
// their first step.
fn measure_the_most_lists_with_spares(qualities: [Quality], loss: Loss, bytes_a_step: Int) {
  length = 4_096
  sizes: List<Size> = List.filled_by(
    length,
    position => if position == 25 or position >= length - 10 { 0 } else { 1 },
  )
  var stack = Numbers.new(0, sizes, Budget { full: length, preview: length })
  var rng = random.new(Int(loss))
  render_each(edit stack, qualities)
  at_first = memory_at_rest()
  stack.open_group()
  for _ in 0..250 { leave_a_small_batch(edit stack, qualities, loss, edit rng) }
  stack.move(100, 0)

  // The megabyte is for the spare results themselves, and the edits that can be undone.
  check_memory(at_first + 200 * length * bytes_a_step + (1 << 20))
  if not stack.undo() { panic("the group was lost") }
}

// The second render frees every spare but the last, one after each step. No edit follows it, since
// that would give their memory back too.
fn measure_a_render_that_frees_its_spares(quality: Quality, is_canceled: Bool) {
  sizes: List<Size> = List.filled_by(100_000, position => if position < 99_999 { 1 } else { 0 })
  var stack = Numbers.new(0, sizes, Budget { full: 99_999, preview: 99_999 })
  _ = stack.render(quality, echo)
  at_first = memory_at_rest()
  stack.move(0, 1)
  _ = stack.render(quality, (size, input, asked) => {
    if is_canceled and size == 0 { fail Canceled {} }
    echo(size, input, asked)
  }) catch _ {}

  check_memory(at_first + (4 << 20))
  if not stack.undo() or stack.retained(quality) != [Retained { position: 99_999, size: 0 }] {
    panic("the undo should bring back just the last result")
  }

  var steps_run = 0
  _ = stack.render(quality, (size, input, asked) => {
    steps_run += 1
    echo(size, input, asked)
  })

  if steps_run > 0 { panic("the render didn't resume from the last result") }
}

fn main() {
  for quality in Quality.all {
    for is_canceled in [false, true] {
      measure_a_render_that_frees_its_spares(quality, is_canceled)
    }
  }

  for loss in Loss.all {
    measure_the_most_lists_with_spares([:full], loss, bytes_a_step: 8)

    // An edit briefly has two copies of the steps that the qualities share, and the runtime's
    // figure includes the gaps that those leave. Without sharing, this takes 16.
    measure_the_most_lists_with_spares(Quality.all, loss, bytes_a_step: 12)
  }

  for quality in Quality.all { measure_spares_that_mostly_came_back(quality) }
  count_values_after_each_call()
  count_values_during_a_drag()

  // The budget is six values, beside the original and a step's input and output. The rest is
  // headroom, since the limit is a loose one. It isn't enforced on main itself.
  tasks.set_process_memory_limit(24 * value_size)
  tasks.isolated(() => edit_and_render())
}
