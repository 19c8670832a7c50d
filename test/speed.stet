// Checks that the bookkeeping stays quick in long stacks and long sessions. The limits are on CPU
// time, and are more than ten times what the work should take.

import random
import stepstack { BadPosition, Budget, Output, Quality, Stack }
import tasks

data Step { cost: Size, size: Size }

fn run(step: Step, input: Int, _quality: Quality) -> Output<Int> {
  Output { value: input + 1, cost: step.cost, size: step.size }
}

// Fails if the work fails, panics or takes more CPU time than this.
fn limit_cpu(limit: Duration, work: fn() fails BadPosition) {
  tasks.isolated(limits: tasks.Limits { cpu: :total(limit) }, () => work())
}

// Each large result is weighed against all of the small ones, and loses.
fn render_large_results_after_small_ones() {
  steps = List.filled(9_900, Step { cost: 100, size: 1 })
    + List.filled(100, Step { cost: 500_000, size: 9_900 })
  var stack = Stack<Step, Int>.new(0, steps, Budget { full: 9_900, preview: 0 })
  if stack.render(:full, run).value != 10_000 { panic("a step was missed") }
  if stack.retained(:full).size != 9_900 { panic("small results were given up") }
}

// Draws a number whose count of binary digits is evenly spread, so that all scales are likely.
fn any_scale(edit rng: random.Rng, digits: Int) -> Size {
  1 + rng.below(1 << rng.below(digits + 1))
}

// Returns a stack that has retained many results, and has no room for more.
fn full_stack(edit rng: random.Rng, cost_digits: Int, size_digits: Int) -> Stack<Step, Int> {
  var steps = List<Step>()
  for _ in 0..20_000 {
    steps.push(Step {
      cost: any_scale(edit rng, cost_digits),
      size: any_scale(edit rng, size_digits),
    })
  }

  budget = Budget { full: steps.sum(step => step.size), preview: 0 }
  var stack = Stack<Step, Int>.new(0, steps, budget)
  _ = stack.render(:full, run)
  stack
}

// Room is made after a step, or for a new budget. Either should take time that's about in
// proportion to the results that are retained, however many of them go, and whatever their worth.
fn make_room_in_drawn_cases(seed: Int, cost_digits: Int, size_digits: Int) {
  var rng = random.new(seed)
  stack = full_stack(edit rng, cost_digits, size_digits)
  room = stack.budget().full
  for _ in 0..20 {
    step = Step { cost: any_scale(edit rng, 50), size: 1 + rng.below(room) }
    limit_cpu(300ms, () => {
      var longer = copy stack
      longer.push(step)
      _ = longer.render(:full, run)
    })

    budget = Budget { full: rng.below(room), preview: 0 }
    limit_cpu(300ms, () => {
      var tighter = copy stack
      tighter.set_budget(budget)
    })
  }
}

// A change at the start makes thousands of spares, which give way one by one as the steps run.
fn undo_and_redo_among_many_spares() {
  step = Step { cost: 1, size: 1 }
  var stack = Stack<Step, Int>.new(0, List.filled(4_000, step), Budget { full: 6_000, preview: 0 })
  _ = stack.render(:full, run)
  stack.change(0, step)
  _ = stack.render(:full, run)
  if stack.spare_size(:full) != 2_000 { panic("the spares don't fill the room that's left") }

  // Each of these leaves ten spares, and the last one makes the stack forget the first change.
  for _ in 0..100 {
    stack.change(3_990, step)
    _ = stack.render(:full, run)
  }

  if stack.spare_size(:full) != 1_000 { panic("the wrong spares were freed") }
  while stack.undo() {
    if stack.resume_point(:full).position != 4_000 { panic("an undo lost the final result") }
  }

  while stack.redo() {
    if stack.resume_point(:full).position != 4_000 { panic("a redo lost the final result") }
  }
}

// The pinned results first push out all the others, and then have to be weighed against each other.
fn pin_more_results_than_fit() {
  steps = List.filled(10_000, Step { cost: 1, size: 1 })
  var stack = Stack<Step, Int>.new(0, steps, Budget { full: 3_000, preview: 0 })
  for position in 0..steps.size by 2 { stack.pin(position) }
  _ = stack.render(:full, run)
  if stack.retained(:full).count(retained => retained.position % 2 == 0) != 3_000 {
    panic("the pinned results don't fill the budget")
  }
}

// Each step sets its own bit, so a result says which steps made it.
fn try_every_combination(size: Size) {
  budget = Budget { full: 1_000_000 * size, preview: 0 }
  var stack = Stack<Int, Int>.new(0, List.filled_by(16, position => 1 << position), budget)
  var expected = 0xffff
  for n in 0..=65_535 {
    if n > 0 {
      position = u64(n).trailing_zeros()
      stack.set_enabled(position, not stack.entries[position].is_enabled)
      expected ^= 1 << position
    }

    result = stack.render(:full, (bit, input, _) => Output { value: input | bit, cost: 1, size })
    if result.value != expected { panic("a combination gave the wrong result") }
  }
}

fn render_and_retain_all(edit stack: Stack<Step, Int>, quality: Quality) {
  var steps_run = 0
  _ = stack.render(quality, (step, input, asked) => {
    steps_run += 1
    run(step, input, asked)
  })

  if steps_run != stack.entries.count(entry => entry.is_enabled) { panic("a step was missed") }
  if stack.retained(quality).size != steps_run { panic("a result that fits was dropped") }
}

fn render_a_step_for_each_brush_stroke(quality: Quality) {
  step = Step { cost: 1, size: 1 }
  budget = Budget { full: 1 << 40, preview: 1 << 40 }
  var stack = Stack<Step, Int>.new(0, List.filled(100_000, step), budget)
  render_and_retain_all(edit stack, quality)
  stack.pin(99_999)
  stack.change(0, step)
  render_and_retain_all(edit stack, quality)
  if stack.spare_size(quality) != 100_000 { panic("a spare that fits was freed") }
}

// While the valid results fit, no mix of sizes, pins and disabled steps should make a render slow,
// whether the spares all stay, give way from its middle on, or give way from its start.
fn render_a_drawn_stack_that_fits(seed: Int) {
  var rng = random.new(seed), steps = List<Step>()
  size_digits = [0, 3, 20][seed % 3]
  zeros_in_ten = [0, 5, 9][rng.below(3)]
  for _ in 0..100_000 {
    size = if rng.below(10) < zeros_in_ten { 0 } else { any_scale(edit rng, size_digits) }
    steps.push(Step { cost: any_scale(edit rng, 20), size })
  }

  room = steps.sum(step => step.size) * [2, 3, 20][seed / 3 % 3] / 2
  var stack = Stack<Step, Int>.new(0, steps, Budget { full: room, preview: 0 })
  for _ in 0..rng.below(50) { stack.set_enabled(1 + rng.below(steps.size - 1), false) }
  for _ in 0..any_scale(edit rng, 18) - 1 { stack.pin(rng.below(steps.size)) }
  for _ in 0..3 {
    render_and_retain_all(edit stack, :full)

    // These leave a spare or two in each of many batches, and then one batch of all the rest.
    for _ in 0..rng.below(50) {
      stack.change(steps.size - 2, steps[steps.size - 2])
      _ = stack.render(:full, run)
    }

    stack.change(0, steps[0])
  }
}

fn main() {
  for seed in 0..27 { limit_cpu(3s, () => render_a_drawn_stack_that_fits(seed)) }
  for quality in Quality.all {
    limit_cpu(1s, () => render_a_step_for_each_brush_stroke(quality))
  }

  limit_cpu(10s, () => try_every_combination(size: 1))
  limit_cpu(10s, () => try_every_combination(size: 0))
  limit_cpu(20s, () => pin_more_results_than_fit())
  limit_cpu(20s, () => undo_and_redo_among_many_spares())
  for seed, (cost_digits, size_digits) in [(0, 0), (20, 0), (0, 20), (20, 20)] {
    make_room_in_drawn_cases(seed, cost_digits, size_digits)
  }

  limit_cpu(20s, () => render_large_results_after_small_ones())
}
