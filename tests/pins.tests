// Pinned steps, and their results. Each test runs once at each quality.

import stepstack { BadPosition, Budget, Output, Quality, Stack }

data Step { id: Int, cost: Size = 1, size: Size = 1 }

// A value lists the steps that made it.
type Editor { stack: Stack<Step, List<Step>>, quality: Quality }

fn editor_of(steps: List<Step>, budget: Size) -> Editor {
  stack = Stack<Step, List<Step>>.new([], steps, Budget { full: budget, preview: budget })
  Editor { stack, quality: each(Quality.all) }
}

// Has twelve steps of cost 1 and size 1, and hasn't been rendered.
fn editor_with(budget: Size) -> Editor { editor_of(List.filled_by(12, id => Step { id }), budget) }

fn Editor.change(edit self, position: Size) {
  step = @stack.entries[position].step
  @stack.change(position, Step { ..step, id: step.id + 100 })
}

test "steps start unpinned, and pinning or unpinning twice is the same as once" {
  var editor = editor_with(budget: 1)
  expect editor.stack.pinned().is_empty()
  editor.stack.set_enabled(7, false)
  for position in [7, 0, 7] { editor.stack.pin(position) }
  expect editor.stack.pinned() == [0, 7]
  for position in [7, 7, 3] { editor.stack.unpin(position) }
  expect editor.stack.pinned() == [0]
}

test "a pin outside the stack is refused, and changes nothing" {
  position = each(Int.min_value(), -1, 12, Int.max_value())
  var editor = editor_with(budget: 1)
  editor.stack.pin(11)
  refusal = BadPosition { position, step_count: 12 }
  expect editor.stack.pin(position) fails refusal
  expect editor.stack.unpin(position) fails refusal
  expect editor.stack.pinned() == [11]
}

test "a pin stays with its step through a group of edits, its undo and its redo" {
  var editor = editor_with(budget: 1)
  editor.stack.open_group()
  editor.change(5)
  editor.stack.pin(5)
  editor.stack.unpin(6)
  editor.stack.insert(5, Step { id: 12 })
  expect editor.stack.pinned() == [6]
  editor.stack.set_enabled(6, false)
  editor.stack.move(0, 9)
  editor.stack.discard(1)
  expect editor.stack.pinned() == [4] and editor.stack.undo_count() == 1
  expect editor.stack.undo() and editor.stack.pinned() == [5]
  expect editor.stack.redo() and editor.stack.pinned() == [4]
}

test "a step whose addition is undone comes back unpinned" {
  var editor = editor_with(budget: 1)
  editor.stack.pin(11)
  editor.stack.push(Step { id: 12 })
  expect editor.stack.pinned() == [11]
  editor.stack.pin(12)
  expect editor.stack.undo() and editor.stack.redo() and editor.stack.pinned() == [11]
}
