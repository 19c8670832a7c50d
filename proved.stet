// This file is only here for its proofs, which are about whole sessions. It has no "pub module"
// line, so the package's users can't import it.

import ./recipe { enabled_steps }
import ./stepstack { Budget, Output, Quality, Retained, Stack, leads_to, replay }

pub data Step { id: Int, cost: Size, full_size: Size, preview_size: Size, is_broken: Bool }

// A stack can't look inside its steps or values. So here a value records all that was done to make
// it, and a step that was missed, stale, out of order or of the wrong quality would show.
pub type Trail = original | after(Frozen<Trail>, Step, Quality)

pub data Broken {}

pub type Action =
  | push(Step)
  | insert(Int, Step)
  | change(Int, Step)
  | set_enabled(Int, Bool)
  | move(Int, Int)
  | remove(Int)
  | set_budget(Budget)
  | render(Quality)

fn leave_mark(step: Step, input: Trail, quality: Quality) -> Output<Trail> fails Broken {
  if step.is_broken { fail Broken {} }
  size = if quality is :full { step.full_size } else { step.preview_size }
  Output { value: :after(Frozen.of(input), step, quality), cost: step.cost, size }
}

// Starts a stack and takes any actions, some of which may fail.
fn stack_after(steps: List<Step>, budget: Budget, actions: [Action]) -> Stack<Step, Trail> {
  claim is_sound(result)

  var stack = Stack<Step, Trail>.new(:original, steps, budget)
  for action in actions {
    invariant is_sound(stack)

    act(edit stack, action) catch _ { continue }
  }

  stack
}

// Renders at the end of a session.
pub fn render_after(
  steps: List<Step>,
  budget: Budget,
  actions: [Action],
  quality: Quality,
) -> (Stack<Step, Trail>, Trail) fails Broken {
  claim if succeeds { records(result.1, enabled_steps(result.0.entries), quality) }
  claim if succeeds and quality is :full { not owes_anything_to_a_preview(result.1) }

  var stack = stack_after(steps, budget, actions)
  spec entries = stack.entries
  trail = stack.render(quality, leave_mark).value

  // Naming the steps from before the render saves the prover a long search.
  prove identical(stack.entries, entries) and stack.original.value is :original
  proof replay_leaves_marks(enabled_steps(entries), quality, trail)
  (stack, trail)
}

// Lists what's retained at the end of a session.
pub fn retained_after(
  steps: List<Step>,
  budget: Budget,
  actions: [Action],
  quality: Quality,
) -> (Stack<Step, Trail>, List<Retained>) {
  // The sizes here come from the steps, and not from the stack's own records.
  claim every retained in result.1 {
    retained.position < result.0.entries.size
      and retained.size == true_size(result.0.entries[retained.position].step, quality)
  }

  claim result.1.sum(retained => retained.size) <= result.0.budget().room_for(quality)

  stack = stack_after(steps, budget, actions)
  retained = stack.retained(quality)
  prove every item in retained {
    item.size == true_size(stack.entries[item.position].step, quality)
  } by {
    recipe.is_next_step(stack.entries, item.position)
  }

  (stack, retained)
}

fn act(edit stack: Stack<Step, Trail>, action: Action) {
  claim if is_sound(old stack) { is_sound(stack) }

  match action {
    :push(step) => stack.push(step)
    :insert(position, step) => stack.insert(position, step)
    :change(position, step) => stack.change(position, step)
    :set_enabled(position, is_enabled) => stack.set_enabled(position, is_enabled)
    :move(from, to) => stack.move(from, to)
    :remove(position) => _ = stack.remove(position)
    :set_budget(budget) => stack.set_budget(budget)
    :render(quality) => _ = stack.render(quality, leave_mark)
  }
}

spec fn is_sound(stack: Stack<Step, Trail>) -> Bool {
  stack.original.value is :original
    and stack.agrees_with(leave_mark)
    and stack.has_sizes_reported_by(leave_mark)
}

spec fn true_size(step: Step, quality: Quality) -> Int {
  match quality {
    :full => step.full_size
    :preview => step.preview_size
  }
}

// The trail has exactly these steps, in this order and at this quality.
spec fn records(trail: Trail, steps: [Step], quality: Quality) -> Bool {
  last = steps.last() else return trail is :original
  trail is :after(input, step, used)
    and step == last
    and used == quality
    and records(input.value, steps[..steps.size - 1], quality)
}

spec fn owes_anything_to_a_preview(trail: Trail) -> Bool {
  trail is :after(input, _, quality)
    and (quality is :preview or owes_anything_to_a_preview(input.value))
}

proof fn replay_leaves_marks(steps: [Step], quality: Quality, trail: Trail) {
  require leads_to(Trail.original, steps, quality, leave_mark, trail)
  claim records(trail, steps, quality)
  claim if quality is :full { not owes_anything_to_a_preview(trail) }

  if steps.size > 0 {
    earlier = steps[..steps.size - 1]
    replay_leaves_marks(earlier, quality, replay(Trail.original, earlier, quality, leave_mark))
  }
}
