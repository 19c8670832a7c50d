// Pinned steps, and their results.

import stepstack { BadPosition }
import ./editor { Step, editor_of, editor_with }

test "steps start unpinned, and pinning or unpinning twice is the same as once" {
  var editor = editor_with(budget: 1)
  expect editor.stack.pinned().is_empty()
  editor.stack.set_enabled(7, false)
  for position in [7, 0, 7] { editor.stack.pin(position) }
  expect editor.stack.pinned() == [0, 7]
  for position in [7, 7, 3] { editor.stack.unpin(position) }
  expect editor.stack.pinned() == [0]
}

test "a pin outside the stack is refused, and changes nothing" {
  position = each(Int.min_value(), -1, 12, Int.max_value())
  var editor = editor_with(budget: 1)
  editor.stack.pin(11)
  refusal = BadPosition { position, step_count: 12 }
  expect editor.stack.pin(position) fails refusal
  expect editor.stack.unpin(position) fails refusal
  expect editor.stack.pinned() == [11]
}

test "a pin stays with its step through a group of edits, its undo and its redo" {
  var editor = editor_with(budget: 1)
  editor.stack.open_group()
  editor.change(5)
  editor.stack.pin(5)
  editor.stack.unpin(6)
  editor.stack.insert(5, Step { id: 12 })
  expect editor.stack.pinned() == [6]
  editor.stack.set_enabled(6, false)
  editor.stack.move(0, 9)
  editor.stack.discard(1)
  expect editor.stack.pinned() == [4] and editor.stack.undo_count() == 1
  expect editor.stack.undo() and editor.stack.pinned() == [5]
  expect editor.stack.redo() and editor.stack.pinned() == [4]
}

test "a step whose addition is undone comes back with its pin" {
  var editor = editor_with(budget: 1)
  editor.stack.pin(11)
  editor.stack.push(Step { id: 12 })
  expect editor.stack.pinned() == [11]
  editor.stack.pin(12)
  expect editor.stack.undo() and editor.stack.redo() and editor.stack.pinned() == [11, 12]
}

test "an undo and a redo don't cost the final result that was pinned" {
  var editor = editor_with(budget: 1)
  editor.stack.push(Step { id: 12 })
  editor.stack.pin(12)
  expect editor.render() == 13
  expect editor.stack.undo() and editor.stack.pinned().is_empty()
  expect editor.stack.redo() and editor.stack.pinned() == [12] and editor.retained() == [12]
  for _ in 0..3 {
    editor.change(9)
    _ = editor.render()
  }

  expect editor.render() == 0
}

test "a step comes back with the pin that it had when it last left, and a new step has none" {
  var editor = editor_with(budget: 1)
  editor.stack.pin(3)
  editor.stack.discard(3)
  editor.stack.insert(3, Step { id: 12 })
  expect editor.stack.pinned().is_empty()
  expect editor.stack.undo() and editor.stack.undo() and editor.stack.pinned() == [3]
  editor.stack.unpin(3)
  expect editor.stack.redo() and editor.stack.undo() and editor.stack.pinned().is_empty()
}

test "pinning the last step keeps the final result, at both qualities" {
  var editor = editor_with(budget: 1)
  editor.stack.pin(11)
  editor.stack.pin(11)
  expect editor.stack.pin(12) fails BadPosition { .. }
  expect editor.stack.unpin(-1) fails BadPosition { .. }
  expect editor.stack.pinned() == [11]
  expect editor.render() == 12 and editor.retained() == [11] and editor.render() == 0
  editor.switch_quality()
  expect editor.render() == 12 and editor.retained() == [11]
}

test "a pinned result stays however little it saves, and the others follow the edits" {
  var editor = editor_with(budget: 2)
  editor.stack.pin(1)
  var steps_run = editor.render()
  for _ in 0..10 {
    editor.change(9)
    steps_run = editor.render()
  }

  expect steps_run == 3 and editor.retained() == [1, 8]
  editor.change(2)
  expect editor.render() == 10
}

test "a pinned result that isn't there is retained the next time that its step runs" {
  var editor = editor_with(budget: 1)
  expect editor.render() == 12 and editor.retained() == [5]
  editor.stack.pin(2)
  expect editor.retained() == [5]
  expect editor.render() == 6 and editor.retained() == [5]
  editor.change(0)
  expect editor.render() == 12 and editor.retained() == [2]
}

test "a pin protects a retained result at once, and unpinning drops nothing" {
  var editor = editor_with(budget: 12)
  expect editor.render() == 12 and editor.retained() == [0, 1, 2, 3, 4, 5, 6, 7, 8, 9, 10, 11]
  editor.stack.pin(0)
  editor.stack.pin(11)
  editor.set_budget(2)
  expect editor.retained() == [0, 11]
  editor.stack.unpin(0)
  expect editor.retained() == [0, 11]
  editor.set_budget(1)
  expect editor.retained() == [11]
}

test "a pin goes with a step that's moved, changed or removed" {
  var editor = editor_with(budget: 1)
  editor.stack.pin(3)
  editor.stack.move(3, 8)
  editor.change(8)
  expect editor.stack.pinned() == [8] and editor.render() == 12 and editor.retained() == [8]
  expect editor.stack.undo() and editor.stack.undo()
  expect editor.stack.pinned() == [3] and editor.render() == 12 and editor.retained() == [3]
  expect editor.stack.remove(3).id == 3 and editor.stack.pinned().is_empty()
  expect editor.stack.undo() and editor.stack.pinned() == [3]
}

test "a pin does nothing while its step is disabled" {
  var editor = editor_with(budget: 1)
  editor.stack.pin(9)
  expect editor.render() == 12
  editor.stack.set_enabled(9, false)
  expect editor.retained().is_empty() and editor.spare_size() == 1
  expect editor.render() == 11 and editor.retained() == [8] and editor.spare_size() == 0
  expect editor.stack.pinned() == [9]
  editor.stack.set_enabled(9, true)
  expect editor.render() == 3 and editor.retained() == [9]
}

test "pinning and unpinning can't be undone, and discard nothing that could be redone" {
  var editor = editor_with(budget: 1)
  editor.stack.pin(11)
  expect editor.render() == 12
  editor.change(2)
  expect editor.stack.undo() and editor.retained() == [11] and editor.render() == 0
  editor.stack.unpin(11)
  editor.stack.pin(4)
  expect (editor.stack.undo_count(), editor.stack.redo_count()) == (0, 1)
  expect editor.stack.redo() and editor.stack.pinned() == [4]
  expect editor.render() == 12 and editor.retained() == [4]
}

test "an unpinned result is valued by what it saves beside the pinned ones" {
  var editor = editor_with(budget: 2)
  editor.stack.pin(4)
  expect editor.render() == 12 and editor.retained() == [4, 8]
}

test "a pinned step's result gets no favor as a spare" {
  var editor = editor_with(budget: 12)
  editor.stack.pin(3)
  expect editor.render() == 12
  editor.change(0)
  editor.set_budget(1)
  expect editor.stack.undo() and editor.retained() == [11]
}

test "a result that comes back is protected just if its step is pinned then" {
  (was_pinned, is_pinned) = (each(true, false), each(true, false))
  var editor = editor_with(budget: 12)
  if was_pinned { editor.stack.pin(11) }
  expect editor.render() == 12
  editor.change(0)
  if is_pinned { editor.stack.pin(11) } else { editor.stack.unpin(11) }
  expect editor.stack.undo()
  editor.set_budget(1)
  expect (editor.retained() == [11]) == is_pinned
}

test "a pinned result that's larger than the budget isn't retained, and pushes nothing out" {
  var editor = editor_of([Step { id: 0 }, Step { id: 1, size: 3 }, Step { id: 2 }], budget: 2)
  editor.stack.pin(1)
  expect editor.render() == 3 and editor.retained() == [0, 2] and editor.stack.pinned() == [1]
}

test "pinned results that don't all fit are weighed against each other, ahead of the rest" {
  figures = [(1, 2), (50, 2), (1, 2), (1_000, 2), (0, 1)]
  steps = List.filled_by(5, id => Step { id, cost: figures[id].0, size: figures[id].1 })

  // With the larger budget, it's set_budget that has to choose.
  var editor = editor_of(steps, budget: each(3, 9))
  for position in 0..3 { editor.stack.pin(position) }
  expect editor.render() == 5
  editor.set_budget(3)
  expect editor.retained() == [1, 4] and editor.stack.pinned() == [0, 1, 2]
}

// README.md gives this as a limit.
test "no room is held for a pinned result that's still to be made" {
  steps = [Step { id: 0, cost: 1_000 }, Step { id: 1, cost: 100, size: 2 }, Step { id: 2 }]
  var editor = editor_of(steps, budget: 2)
  editor.stack.pin(2)
  expect editor.render() == 3 and editor.retained() == [0, 2]
  for done, steps_run in [2, 2, 2, 3, 3, 3] {
    editor.change(2)
    expect editor.render() == steps_run
    if done < 2 { expect editor.retained() == [0, 2] } else { expect editor.retained() == [2] }
  }
}

// README.md gives this as a limit.
test "a second pin can cost the final result" {
  var editor = editor_with(budget: 1)
  editor.stack.pin(5)
  editor.stack.pin(11)
  expect editor.render() == 12 and editor.retained() == [5] and editor.render() == 6
  expect editor.stack.pinned() == [5, 11]
  editor.stack.unpin(5)
  expect editor.render() == 6 and editor.retained() == [11] and editor.render() == 0
}
