// Results that become spare and come back.

import stepstack { BadPosition, Quality }
import ./editor { Editor, Step, editor_of, editor_with }

const twelve: List<Size> = [0, 1, 2, 3, 4, 5, 6, 7, 8, 9, 10, 11]

fn rendered_editor_with(budget: Size) -> Editor {
  var editor = editor_with(budget)
  expect editor.render() == 12
  editor
}

test "turning a step off and on, or moving one back, brings results back with no undo" {
  var editor = rendered_editor_with(budget: 30)
  for (is_enabled, steps_run) in [(false, 9), (true, 0), (false, 0), (true, 0)] {
    editor.stack.set_enabled(2, is_enabled)
    expect editor.render() == steps_run
  }

  for (from, to, steps_run) in [(9, 10, 3), (10, 9, 0), (9, 10, 0)] {
    editor.stack.move(from, to)
    expect editor.render() == steps_run
  }

  editor.stack.insert(10, Step { id: 100 })
  expect editor.render() == 3
  expect editor.stack.remove(10).id == 100 and editor.render() == 0
}

test "a spare gives way to a render at its own quality, and not at the other" {
  var editor = rendered_editor_with(budget: 1)
  expect editor.retained() == [5]
  editor.stack.change(2, Step { id: 100 })
  expect editor.retained().is_empty() and editor.spare_size() == 1
  editor.switch_quality()
  expect editor.render() == 12
  editor.switch_quality()
  expect editor.stack.undo() and editor.retained() == [5]
  expect editor.stack.redo() and editor.render() == 12 and editor.spare_size() == 0
}

test "the most recently valid spares stay first, and then those made by the most steps" {
  var editor = rendered_editor_with(budget: 30)
  for id in [100, 101] {
    editor.stack.change(9, Step { id })
    expect editor.render() == 3
  }

  expect editor.spare_size() == 6
  editor.set_budget(16)
  expect editor.retained() == twelve and editor.spare_size() == 4
  expect editor.stack.undo() and editor.retained() == twelve
  expect editor.stack.undo() and editor.retained() == twelve[..=8] + [11]
  expect editor.render() == 0
}

test "one undo takes back a group of different edits, and brings its results back" {
  var editor = rendered_editor_with(budget: 30)
  editor.stack.set_enabled(4, false)
  expect editor.render() == 7
  before = editor.stack.entries
  editor.stack.open_group()
  editor.stack.change(4, Step { id: 100 })
  expect editor.stack.remove(4).id == 100
  editor.stack.move(0, 10)
  editor.stack.push(Step { id: 101 })
  editor.stack.close_group()
  after = editor.stack.entries

  expect editor.stack.undo() and editor.stack.entries == before and editor.render() == 0
  expect (editor.stack.undo_count(), editor.stack.redo_count()) == (1, 1)
  expect editor.stack.redo() and editor.stack.entries == after and editor.render() == 12
}

test "undo and redo bring results back, until a new edit discards the redo" {
  var editor = rendered_editor_with(budget: 30)
  editor.stack.change(2, Step { id: 100 })
  expect editor.render() == 10 and editor.spare_size() == 10
  expect editor.stack.undo() and editor.retained() == twelve and editor.render() == 0
  expect editor.stack.redo() and editor.render() == 0
  expect editor.stack.undo()

  // None of these is an edit.
  editor.stack.move(3, 3)
  editor.stack.set_enabled(3, true)
  expect editor.stack.remove(99) fails BadPosition { .. }
  editor.set_budget(40)
  editor.stack.open_group()
  editor.stack.close_group()
  expect (editor.stack.undo_count(), editor.stack.redo_count()) == (0, 1)

  editor.stack.change(9, Step { id: 101 })
  expect not editor.stack.redo() and editor.spare_size() == 3
}

test "the middle ticks of a drag leave no spares" {
  var editor = rendered_editor_with(budget: 22)
  editor.stack.open_group()
  for tick in 1..=60 {
    editor.stack.change(2, Step { id: 100 + tick })
    expect editor.render() == 10 and editor.spare_size() == 10
  }

  expect editor.stack.undo_count() == 1
  expect editor.stack.undo() and editor.stack.entries.map(entry => entry.step.id) == twelve
  expect editor.render() == 0
  expect editor.stack.redo() and editor.stack.entries[2].step.id == 160 and editor.render() == 0
}

test "a step that's added and removed inside a group leaves no spares" {
  var editor = rendered_editor_with(budget: 30)
  editor.stack.open_group()
  editor.stack.insert(10, Step { id: 100 })
  expect editor.render() == 3 and editor.spare_size() == 2
  editor.stack.discard(10)
  expect editor.retained() == twelve and editor.spare_size() == 0
}

test "spares are freed when the edit that could restore their step is forgotten" {
  var editor = rendered_editor_with(budget: 30)
  for change in 1..=100 { editor.stack.change(2, Step { id: 100 + change }) }
  expect editor.spare_size() == 10
  editor.stack.change(2, Step { id: 201 })
  expect editor.spare_size() == 0
  for _ in 0..100 { expect editor.stack.undo() }
  expect not editor.stack.undo()
  expect editor.stack.entries[2].step.id == 101 and editor.render() == 10
}

test "a disabled step's spares outlast the edit that disabled it" {
  var editor = rendered_editor_with(budget: 30)
  editor.stack.set_enabled(2, false)
  for id in 100..=200 { editor.stack.push(Step { id }) }
  editor.stack.set_enabled(2, true)
  expect editor.retained() == twelve
}

// Has 202 steps, and has disabled the first few in an open group, with a render after each.
fn editor_with_batches(count: Int, size: Size) -> Editor {
  var editor = editor_of(List.filled_by(202, id => Step { id, size }), budget: 1_000_000 * size)
  expect editor.render() == 202
  editor.stack.open_group()
  for position in 0..count {
    editor.stack.set_enabled(position, false)
    expect editor.render() == 201 - position
  }

  editor
}

test "the oldest batch is freed when there are more than 200, whatever its size" {
  (count, spare_count, steps_run) = each((200, 20_500, 0), (201, 20_300, 202))
  size: Size = each(1, 0)
  var editor = editor_with_batches(count, size)
  expect editor.spare_size() == spare_count * size
  expect editor.stack.undo() and editor.render() == steps_run
}

test "a batch that the same call brings back or frees doesn't count toward the 200" {
  var editor = editor_with_batches(199, size: 1)
  editor.stack.change(201, Step { id: 300 })
  expect editor.render() == 1

  // This tick's batch is freed at once, since no undo could restore its step.
  editor.stack.change(201, Step { id: 301 })
  expect editor.render() == 1
  expect editor.stack.undo() and editor.render() == 0
}

data Canceled {}

test "what a canceled render retained goes spare on an undo, and comes back on a redo" {
  var editor = rendered_editor_with(budget: 15), finished = 0
  editor.change(2)
  expect editor.render_with_costs(step => {
    if finished == 5 { fail Canceled {} }
    finished += 1
    step.cost
  }) fails Canceled {}

  expect editor.retained() == twelve[..=6] and editor.spare_size() == 8
  expect editor.stack.undo() and editor.retained() == twelve[..=1] + twelve[4..]
  expect editor.spare_size() == 5 and editor.render() == 0
  expect editor.stack.redo() and editor.retained() == twelve[..=6] and editor.render() == 5
}

fn render_both_qualities(edit editor: Editor) {
  for _ in Quality.all {
    editor.switch_quality()
    _ = editor.render()
  }
}

test "a copy of a stack goes its own way" {
  var editor = editor_with(budget: 30)
  render_both_qualities(edit editor)
  editor.stack.open_group()
  editor.change(2)
  render_both_qualities(edit editor)

  var other = copy editor
  other.stack.pin(5)
  expect other.stack.undo()
  other.set_budget(0)
  expect other.render() == 12

  expect editor.stack.pinned().is_empty()
  expect editor.retained() == twelve and editor.spare_size() == 10
  editor.change(9)
  expect editor.stack.undo_count() == 1
  expect editor.stack.undo() and editor.render() == 0
}
