// Results that become spare and come back. Each test runs once at each quality.

import stepstack { BadPosition, Budget, Output, Quality, Stack }

// A value lists the steps that made it.
type Editor { stack: Stack<Int, List<Int>>, quality: Quality, result_size: Size = 1 }

const twelve: List<Int> = [0, 1, 2, 3, 4, 5, 6, 7, 8, 9, 10, 11]

// Has twelve steps of cost 1 and size 1, and has been rendered once.
fn editor_with(budget: Size) -> Editor {
  stack = Stack<Int, List<Int>>.new([], twelve, Budget { full: budget, preview: budget })
  var editor = Editor { stack, quality: each(Quality.all) }
  expect editor.render() == 12
  editor
}

// Checks the result, and returns how many steps ran.
fn Editor.render_at(edit self, quality: Quality) -> Int {
  var steps_run = 0
  result = @stack.render(quality, (step, input, _) => {
    steps_run += 1
    Output { value: input + [step], cost: 1, size: @result_size }
  })

  expect result.value == @stack.entries.filter(entry => entry.is_enabled).map(entry => entry.step)
  steps_run
}

fn Editor.render(edit self) -> Int { @render_at(@quality) }

fn Editor.set_budget(edit self, room: Size) {
  @stack.set_budget(Budget { full: room, preview: room })
}

fn Editor.retained(self) -> List<Int> {
  @stack.retained(@quality).map(retained => Int(retained.position))
}

fn Editor.spare_size(self) -> Size { @stack.spare_size(@quality) }

test "turning a step off and on, or moving one back, brings results back with no undo" {
  var editor = editor_with(budget: 30)
  for (is_enabled, steps_run) in [(false, 9), (true, 0), (false, 0), (true, 0)] {
    editor.stack.set_enabled(2, is_enabled)
    expect editor.render() == steps_run
  }

  for (from, to, steps_run) in [(9, 10, 3), (10, 9, 0), (9, 10, 0)] {
    editor.stack.move(from, to)
    expect editor.render() == steps_run
  }

  editor.stack.insert(10, 100)
  expect editor.render() == 3
  expect editor.stack.remove(10) == 100 and editor.render() == 0
}

test "a spare gives way to a render at its own quality, and not at the other" {
  var editor = editor_with(budget: 1)
  expect editor.retained() == [5]
  editor.stack.change(2, 100)
  expect editor.retained().is_empty() and editor.spare_size() == 1
  expect editor.render_at(if editor.quality is :full { :preview } else { :full }) == 12
  expect editor.stack.undo() and editor.retained() == [5]
  expect editor.stack.redo() and editor.render() == 12 and editor.spare_size() == 0
}

test "the most recently valid spares stay first, and then those made by the most steps" {
  var editor = editor_with(budget: 30)
  for step in [100, 101] {
    editor.stack.change(9, step)
    expect editor.render() == 3
  }

  expect editor.spare_size() == 6
  editor.set_budget(16)
  expect editor.retained() == twelve and editor.spare_size() == 4
  expect editor.stack.undo() and editor.retained() == twelve
  expect editor.stack.undo() and editor.retained() == twelve[..=8] + [11]
  expect editor.render() == 0
}

test "one undo takes back a group of different edits, and brings its results back" {
  var editor = editor_with(budget: 30)
  editor.stack.set_enabled(4, false)
  expect editor.render() == 7
  before = editor.stack.entries
  editor.stack.open_group()
  editor.stack.change(4, 100)
  expect editor.stack.remove(4) == 100
  editor.stack.move(0, 10)
  editor.stack.push(101)
  editor.stack.close_group()
  after = editor.stack.entries

  expect editor.stack.undo() and editor.stack.entries == before and editor.render() == 0
  expect (editor.stack.undo_count(), editor.stack.redo_count()) == (1, 1)
  expect editor.stack.redo() and editor.stack.entries == after and editor.render() == 12
}

test "undo and redo bring results back, until a new edit discards the redo" {
  var editor = editor_with(budget: 30)
  editor.stack.change(2, 100)
  expect editor.render() == 10 and editor.spare_size() == 10
  expect editor.stack.undo() and editor.retained() == twelve and editor.render() == 0
  expect editor.stack.redo() and editor.render() == 0
  expect editor.stack.undo()

  // None of these is an edit.
  editor.stack.move(3, 3)
  editor.stack.set_enabled(3, true)
  expect editor.stack.remove(99) fails BadPosition { .. }
  editor.set_budget(40)
  editor.stack.open_group()
  editor.stack.close_group()
  expect (editor.stack.undo_count(), editor.stack.redo_count()) == (0, 1)

  editor.stack.change(9, 101)
  expect not editor.stack.redo() and editor.spare_size() == 3
}

test "the middle ticks of a drag leave no spares" {
  var editor = editor_with(budget: 22)
  editor.stack.open_group()
  for tick in 1..=60 {
    editor.stack.change(2, 100 + tick)
    expect editor.render() == 10 and editor.spare_size() == 10
  }

  expect editor.stack.undo_count() == 1
  expect editor.stack.undo() and editor.stack.entries.map(entry => entry.step) == twelve
  expect editor.render() == 0
  expect editor.stack.redo() and editor.stack.entries[2].step == 160 and editor.render() == 0
}

test "a step that's added and removed inside a group leaves no spares" {
  var editor = editor_with(budget: 30)
  editor.stack.open_group()
  editor.stack.insert(10, 100)
  expect editor.render() == 3 and editor.spare_size() == 2
  editor.stack.discard(10)
  expect editor.retained() == twelve and editor.spare_size() == 0
}

test "spares are freed when the edit that could restore their step is forgotten" {
  var editor = editor_with(budget: 30)
  for change in 1..=100 { editor.stack.change(2, 100 + change) }
  expect editor.spare_size() == 10
  editor.stack.change(2, 201)
  expect editor.spare_size() == 0
  for _ in 0..100 { expect editor.stack.undo() }
  expect not editor.stack.undo()
  expect editor.stack.entries[2].step == 101 and editor.render() == 10
}

test "a disabled step's spares outlast the edit that disabled it" {
  var editor = editor_with(budget: 30)
  editor.stack.set_enabled(2, false)
  for step in 100..=200 { editor.stack.push(step) }
  editor.stack.set_enabled(2, true)
  expect editor.retained() == twelve
}

// Has 202 steps, and has disabled the first few in an open group, with a render after each.
fn editor_with_batches(count: Int, size: Size) -> Editor {
  budget = Budget { full: 1_000_000 * size, preview: 1_000_000 * size }
  stack = Stack<Int, List<Int>>.new([], List.filled_by(202, step => step), budget)
  var editor = Editor { stack, quality: each(Quality.all), result_size: size }
  expect editor.render() == 202
  editor.stack.open_group()
  for position in 0..count {
    editor.stack.set_enabled(position, false)
    expect editor.render() == 201 - position
  }

  editor
}

test "the oldest batch is freed when there are more than 200, whatever its size" {
  (count, spare_count, steps_run) = each((200, 20_500, 0), (201, 20_300, 202))
  size: Size = each(1, 0)
  var editor = editor_with_batches(count, size)
  expect editor.spare_size() == spare_count * size
  expect editor.stack.undo() and editor.render() == steps_run
}

test "a batch that the same call brings back or frees doesn't count toward the 200" {
  var editor = editor_with_batches(199, size: 1)
  editor.stack.change(201, 300)
  expect editor.render() == 1

  // This tick's batch is freed at once, since no undo could restore its step.
  editor.stack.change(201, 301)
  expect editor.render() == 1
  expect editor.stack.undo() and editor.render() == 0
}
