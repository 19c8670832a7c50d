// This file is only here for its proofs, which are about whole sessions. It has no "pub module"
// line, so the package's users can't import it.

import ./recipe { enabled_steps }
import ./stepstack { Budget, Output, Quality, Stack, leads_to, replay }

pub data Step { id: Int, cost: Size, size: Size, is_broken: Bool }

// A stack can't look inside its steps or values. So here a value records all that was done to make
// it, and a step that was missed, stale, out of order or of the wrong quality would show.
pub type Trail = original | after(Frozen<Trail>, Step, Quality)

pub data Broken {}

pub type Action =
  | push(Step)
  | insert(Int, Step)
  | change(Int, Step)
  | set_enabled(Int, Bool)
  | move(Int, Int)
  | remove(Int)
  | set_budget(Budget)
  | render(Quality)

fn leave_mark(step: Step, input: Trail, quality: Quality) -> Output<Trail> fails Broken {
  if step.is_broken { fail Broken {} }
  Output { value: :after(Frozen.of(input), step, quality), cost: step.cost, size: step.size }
}

// Starts a stack, takes any actions, some of which may fail, and then renders it.
pub fn render_after(
  steps: List<Step>,
  budget: Budget,
  actions: [Action],
  quality: Quality,
) -> (Stack<Step, Trail>, Trail) fails Broken {
  claim if succeeds { records(result.1, enabled_steps(result.0.entries), quality) }
  claim if succeeds and quality is :full { not owes_anything_to_a_preview(result.1) }

  var stack = Stack<Step, Trail>.new(:original, steps, budget)
  for action in actions {
    invariant stack.agrees_with(leave_mark) and stack.original.value is :original

    act(edit stack, action) catch _ { continue }
  }

  trail = stack.render(quality, leave_mark).value
  proof replay_leaves_marks(enabled_steps(stack.entries), quality, trail)
  (stack, trail)
}

fn act(edit stack: Stack<Step, Trail>, action: Action) {
  claim if (old stack).agrees_with(leave_mark) { stack.agrees_with(leave_mark) }
  claim identical(stack.original, (old stack).original)

  match action {
    :push(step) => stack.push(step)
    :insert(position, step) => stack.insert(position, step)
    :change(position, step) => stack.change(position, step)
    :set_enabled(position, is_enabled) => stack.set_enabled(position, is_enabled)
    :move(from, to) => stack.move(from, to)
    :remove(position) => _ = stack.remove(position)
    :set_budget(budget) => stack.set_budget(budget)
    :render(quality) => _ = stack.render(quality, leave_mark)
  }
}

// The trail has exactly these steps, in this order and at this quality.
spec fn records(trail: Trail, steps: [Step], quality: Quality) -> Bool {
  last = steps.last() else return trail is :original
  trail is :after(input, step, used)
    and step == last
    and used == quality
    and records(input.value, steps[..steps.size - 1], quality)
}

spec fn owes_anything_to_a_preview(trail: Trail) -> Bool {
  trail is :after(input, _, quality)
    and (quality is :preview or owes_anything_to_a_preview(input.value))
}

proof fn replay_leaves_marks(steps: [Step], quality: Quality, trail: Trail) {
  require leads_to(Trail.original, steps, quality, leave_mark, trail)
  claim records(trail, steps, quality)
  claim if quality is :full { not owes_anything_to_a_preview(trail) }

  if steps.size > 0 {
    earlier = steps[..steps.size - 1]
    replay_leaves_marks(earlier, quality, replay(Trail.original, earlier, quality, leave_mark))
  }
}
