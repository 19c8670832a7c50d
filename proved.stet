// This file is only here for its proofs, which are about whole sessions. It has no "pub module"
// line, so the package's users can't import it.

import ./recipe { enabled_steps }
import ./stepstack {
  Budget, Entry, Output, Quality, ResumePoint, Retained, Stack, leads_to, replay,
}

pub data Step { id: Int, cost: Size, full_size: Size, preview_size: Size, is_broken: Bool }

// A stack can't look inside its steps or values. So here a value records all that was done to make
// it, and a step that was missed, stale, out of order or of the wrong quality would show.
pub type Trail = original | after(Frozen<Trail>, Step, Quality)

pub data Broken {}

pub type Action =
  | push(Step)
  | insert(Int, Step)
  | change(Int, Step)
  | set_enabled(Int, Bool)
  | move(Int, Int)
  | remove(Int)
  | undo
  | redo
  | open_group
  | close_group
  | pin(Int)
  | unpin(Int)
  | set_budget(Budget)
  | render(Quality)

fn leave_mark(step: Step, input: Trail, quality: Quality) -> Output<Trail> fails Broken {
  if step.is_broken { fail Broken {} }
  size = if quality is :full { step.full_size } else { step.preview_size }
  Output { value: :after(Frozen.of(input), step, quality), cost: step.cost, size }
}

// Starts a stack and takes any actions, some of which may fail.
fn stack_after(steps: List<Step>, budget: Budget, actions: [Action]) -> Stack<Step, Trail> {
  claim is_sound(result)

  var stack = Stack<Step, Trail>.new(:original, steps, budget)
  for action in actions {
    // Every action keeps the stack sound, even one that fails.
    invariant is_sound(stack)

    act(edit stack, action) catch _ { continue }
  }

  stack
}

// Renders at the end of a session. There's no trail if the render failed.
pub fn render_after(
  steps: List<Step>,
  budget: Budget,
  actions: [Action],
  quality: Quality,
) -> (Stack<Step, Trail>, Trail?) {
  claim (result.1 is none) == has_broken_step(enabled_steps(result.0.entries))
  claim if result.1 is some(trail) { records(trail, enabled_steps(result.0.entries), quality) }
  claim if result.1 is some(trail) and quality is :full { not owes_anything_to_a_preview(trail) }

  var stack = stack_after(steps, budget, actions)
  proof replay_fails_if_broken(stack.original.value, enabled_steps(stack.entries), quality)
  trail = stack.render(quality, leave_mark).value catch _ { return (stack, none) }
  proof replay_leaves_marks(stack.original.value, enabled_steps(stack.entries), quality, trail)
  (stack, trail)
}

// Asks where work would resume at the end of a session.
pub fn resume_point_after(
  steps: List<Step>,
  budget: Budget,
  actions: [Action],
  quality: Quality,
) -> (Stack<Step, Trail>, ResumePoint<Trail>) {
  claim result.1.position <= result.0.entries.size
    and records(result.1.input.value, enabled_steps(result.0.entries[..result.1.position]), quality)

  stack = stack_after(steps, budget, actions)
  point = stack.resume_point(quality)
  spec done = enabled_steps(stack.entries[..point.position])
  proof replay_leaves_marks(stack.original.value, done, quality, point.input.value)
  (stack, point)
}

// Lists what's retained at the end of a session.
pub fn retained_after(
  steps: List<Step>,
  budget: Budget,
  actions: [Action],
  quality: Quality,
) -> (Stack<Step, Trail>, List<Retained>) {
  // The sizes here come from the steps, and not from the stack's own records.
  claim every retained in result.1 {
    retained.position < result.0.entries.size
      and retained.size == true_size(result.0.entries[retained.position].step, quality)
  }

  claim result.1.sum(retained => retained.size) + result.0.spare_size(quality)
    <= result.0.budget().room_for(quality)

  // Each is what the enabled steps up to there would give now, even if it has been spare.
  claim result.0.retains_what_run_would_make(quality, leave_mark)

  stack = stack_after(steps, budget, actions)
  retained = stack.retained(quality)
  prove every item in retained {
    item.size == true_size(stack.entries[item.position].step, quality)
  } by {
    recipe.is_next_step(stack.entries, item.position)
  }

  (stack, retained)
}

// Makes an edit in any stack, and says whether undo and redo then give the lists from before and
// after it.
pub fn undo_and_redo_an_edit(edit stack: Stack<Step, Trail>, action: Action) -> Bool {
  proved require keeps_a_group_open(action)
  claim result

  stack.close_group()
  before = copy stack.entries
  act(edit stack, action) catch _ { return stack.entries == before }
  stack.entries == before or undo_and_redo(edit stack, before)
}

// Does the same for a group of any edits, with renders, pins and budget changes among them.
pub fn undo_and_redo_a_group(edit stack: Stack<Step, Trail>, actions: [Action]) -> Bool {
  proved require every action in actions { keeps_a_group_open(action) }
  claim result

  before = copy stack.entries
  stack.open_group()
  for action in actions {
    invariant stack.is_in_a_group_from(before)

    act(edit stack, action) catch _ { continue }
  }

  stack.entries == before or undo_and_redo(edit stack, before)
}

// In any stack, an undo and then a redo leave every pin as it was.
pub fn keep_pins_through_undo_and_redo(edit stack: Stack<Step, Trail>) {
  proved require stack.undo_count() > 0
  claim stack.has_the_pins_of(old stack)

  _ = stack.undo()
  _ = stack.redo()
}

// So do a redo and then an undo.
pub fn keep_pins_through_redo_and_undo(edit stack: Stack<Step, Trail>) {
  proved require stack.redo_count() > 0
  claim stack.has_the_pins_of(old stack)

  _ = stack.redo()
  _ = stack.undo()
}

// So does undoing a removal.
pub fn keep_pins_through_a_removal(edit stack: Stack<Step, Trail>, position: Int) {
  claim stack.has_the_pins_of(old stack)

  stack.close_group()
  stack.discard(position)
  _ = stack.undo()
}

fn undo_and_redo(edit stack: Stack<Step, Trail>, before: [Entry<Step>]) -> Bool {
  edited = copy stack.entries
  stack.undo() and stack.entries == before and stack.redo() and stack.entries == edited
}

fn act(edit stack: Stack<Step, Trail>, action: Action) {
  claim if is_sound(old stack) { is_sound(stack) }
  claim every start: List<Entry<Step>> {
    if keeps_a_group_open(action) and (old stack).is_in_a_group_from(start) {
      stack.is_in_a_group_from(start)
    }
  }

  match action {
    :push(step) => stack.push(step)
    :insert(position, step) => stack.insert(position, step)
    :change(position, step) => stack.change(position, step)
    :set_enabled(position, is_enabled) => stack.set_enabled(position, is_enabled)
    :move(from, to) => stack.move(from, to)
    :remove(position) => _ = stack.remove(position)
    :undo => _ = stack.undo()
    :redo => _ = stack.redo()
    :open_group => stack.open_group()
    :close_group => stack.close_group()
    :pin(position) => stack.pin(position)
    :unpin(position) => stack.unpin(position)
    :set_budget(budget) => stack.set_budget(budget)
    :render(quality) => _ = stack.render(quality, leave_mark)
  }
}

spec fn keeps_a_group_open(action: Action) -> Bool {
  action is not :undo | :redo | :open_group | :close_group
}

spec fn is_sound(stack: Stack<Step, Trail>) -> Bool {
  stack.original.value is :original
    and stack.agrees_with(leave_mark)
    and stack.has_sizes_reported_by(leave_mark)
}

spec fn true_size(step: Step, quality: Quality) -> Int {
  match quality {
    :full => step.full_size
    :preview => step.preview_size
  }
}

// The trail has exactly these steps, in this order and at this quality.
spec fn records(trail: Trail, steps: [Step], quality: Quality) -> Bool {
  last = steps.last() else return trail is :original
  trail is :after(input, step, used)
    and step == last
    and used == quality
    and records(input.value, steps[..steps.size - 1], quality)
}

spec fn owes_anything_to_a_preview(trail: Trail) -> Bool {
  trail is :after(input, _, quality)
    and (quality is :preview or owes_anything_to_a_preview(input.value))
}

spec fn has_broken_step(steps: [Step]) -> Bool {
  any step in steps { step.is_broken }
}

proof fn replay_fails_if_broken(original: Trail, steps: [Step], quality: Quality) {
  claim (replay(original, steps, quality, leave_mark) fails) == has_broken_step(steps)

  if steps.size > 0 {
    replay_fails_if_broken(original, steps[..steps.size - 1], quality)
  }
}

proof fn replay_leaves_marks(original: Trail, steps: [Step], quality: Quality, trail: Trail) {
  require original is :original, leads_to(original, steps, quality, leave_mark, trail)
  claim records(trail, steps, quality)
  claim if quality is :full { not owes_anything_to_a_preview(trail) }

  if steps.size > 0 {
    earlier = steps[..steps.size - 1]
    replay_leaves_marks(original, earlier, quality, replay(original, earlier, quality, leave_mark))
  }
}
