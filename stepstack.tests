// In these tests a step appends its letter, so a result spells out the steps that made it. In a
// preview, each letter has a ? after it.
type Letters = Stack<Char, Text>

fn stack_of(letters: Str, budget: Size = 100) -> Letters {
  Letters.new(">", letters.char_list(), Budget { full: budget, preview: budget })
}

fn append(letter: Char, input: Str, quality: Quality) -> Output<Text> {
  mark = if quality is :preview { "?" } else { "" }
  Output { value: "{input}{letter}{mark}", cost: 1, size: 1 }
}

fn spelled(edit stack: Letters, quality: Quality = :full) -> Text {
  stack.render(quality, append).value
}

// Renders, and returns the letters of the steps that had to be run.
fn steps_run(edit stack: Letters, quality: Quality = :full) -> Text {
  var letters = ""
  _ = stack.render(quality, (letter, input, asked) => {
    letters.push_char(letter)
    append(letter, input, asked)
  })

  letters
}

fn retained_positions(stack: Letters, quality: Quality = :full) -> List<Size> {
  stack.retained(quality).map(retained => retained.position)
}

test "with no enabled steps, the result is the original" {
  var stack = stack_of("")
  expect spelled(edit stack) == ">"
  stack.push('a')
  stack.set_enabled(0, false)
  expect spelled(edit stack) == ">"
}

test "steps can be added, changed and removed" {
  var stack = stack_of("ab")
  stack.push('c')
  stack.insert(0, 'x')
  stack.insert(4, 'y')
  expect spelled(edit stack) == ">xabcy"
  stack.change(2, 'B')
  expect stack.remove(1) == 'a'
  expect spelled(edit stack) == ">xBcy" and stack.original.value == ">"
}

test "a step can be moved either way" {
  var stack = stack_of("abcd")
  stack.move(0, 2)
  expect spelled(edit stack) == ">bcad"
  stack.move(3, 0)
  expect spelled(edit stack) == ">dbca"
}

test "a disabled step stays disabled when it's changed or moved" {
  var stack = stack_of("abc")
  stack.set_enabled(1, false)
  stack.change(1, 'B')
  stack.move(1, 2)
  expect spelled(edit stack) == ">ac"
  stack.set_enabled(2, true)
  expect spelled(edit stack) == ">acB"
}

test "an edit outside the stack is refused, and changes nothing" {
  position = each(Int.min_value(), -1, 3, Int.max_value())
  var stack = stack_of("ab")
  refusal = BadPosition { position, step_count: 2 }
  expect stack.insert(position, 'x') fails refusal
  expect stack.change(position, 'x') fails refusal
  expect stack.set_enabled(position, false) fails refusal
  expect stack.move(position, 0) fails refusal
  expect stack.move(0, position) fails refusal
  expect stack.remove(position) fails refusal
  expect stack.discard(position) fails refusal
  expect stack.change(2, 'x') fails BadPosition { position: 2, step_count: 2 }
  expect spelled(edit stack) == ">ab"
}

expect "{BadPosition { position: 4, step_count: 1 }}" == "position 4 is outside a stack of 1 step"

test "work resumes just before the step that was edited" {
  var stack = stack_of("abcde")
  expect steps_run(edit stack) == "abcde"
  expect steps_run(edit stack) == "" and stack.resume_point(:full).position == 5

  stack.change(2, 'C')
  point = stack.resume_point(:full)
  expect point.position == 2 and point.input.value == ">ab"
  expect retained_positions(stack) == [0, 1]
  expect steps_run(edit stack) == "Cde"

  stack.push('f')
  expect steps_run(edit stack) == "f"
  stack.move(5, 3)
  expect steps_run(edit stack) == "fde"
  stack.set_enabled(3, false)  // This brings back the results from before f was added.
  expect steps_run(edit stack) == ""
  stack.change(4, 'd')
  expect stack.resume_point(:full).position == 4
  expect steps_run(edit stack) == "de"
  _ = stack.remove(5)
  expect steps_run(edit stack) == ""
  expect spelled(edit stack) == ">abCd"
}

test "an edit that leaves the enabled steps as they were loses nothing" {
  var stack = stack_of("axbc")
  stack.set_enabled(1, false)
  expect steps_run(edit stack) == "abc"

  stack.change(1, 'y')
  stack.set_enabled(0, true)
  stack.move(3, 3)
  stack.move(0, 1)  // This only passes the disabled step.
  expect retained_positions(stack) == [1, 2, 3]
  stack.move(0, 2)
  expect retained_positions(stack) == [0, 1, 3]
  _ = stack.remove(2)
  expect retained_positions(stack) == [0, 1, 2]
  expect steps_run(edit stack) == ""
}

test "a result that's larger than the budget is returned, but isn't retained" {
  var stack = stack_of("ab", budget: 0)
  expect spelled(edit stack) == ">ab"
  expect stack.retained(:full).is_empty() and steps_run(edit stack) == "ab"
}

data Canceled {}

test "a render that's cut short resumes where it stopped" {
  var stack = stack_of("abcd")
  expect stack.render(:full, (letter, input, quality) => {
    if letter == 'c' { fail Canceled {} }
    append(letter, input, quality)
  }) fails Canceled {}

  expect steps_run(edit stack) == "cd"
  expect spelled(edit stack) == ">abcd"
}

test "neither quality stands in for the other" {
  var stack = stack_of("abc")
  expect spelled(edit stack, :preview) == ">a?b?c?"
  expect stack.resume_point(:full).position == 0 and stack.retained(:full).is_empty()
  expect spelled(edit stack, :full) == ">abc"

  stack.change(1, 'B')
  expect steps_run(edit stack, :full) == "Bc"
  expect steps_run(edit stack, :preview) == "Bc"
  expect spelled(edit stack, :preview) == ">a?B?c?" and spelled(edit stack, :full) == ">aBc"
}

test "each quality keeps to its own part of the budget" {
  var stack = Letters.new(">", "abcd".char_list(), Budget { full: 1, preview: 3 })
  for quality in Quality.all { _ = spelled(edit stack, quality) }
  expect stack.retained(:full).size == 1 and stack.retained(:preview).size == 3
}

test "a new budget drops only what no longer fits, at each quality" {
  var stack = stack_of("abcd", budget: 4)
  for quality in Quality.all { _ = spelled(edit stack, quality) }
  for (full, preview, counts) in [(9, 5, (4, 4)), (4, 4, (4, 4)), (3, 9, (3, 4)), (9, 1, (3, 1))] {
    stack.set_budget(Budget { full, preview })
    expect (stack.retained(:full).size, stack.retained(:preview).size) == counts
  }
}

test "a move counts for the first enabled step at or after the smaller of its positions" {
  for (from, to, counted) in [(0, 3, 1), (0, 2, 1), (2, 3, 2), (3, 0, 0), (3, 1, 1)] {
    var stack = stack_of("axbc")
    stack.set_enabled(1, false)
    stack.records = Records.new(4)
    stack.move(from, to)
    expect stack.records.counts
      == List.filled_by(5, place => if place == counted { 1.0 } else { 0.0 })
  }
}

test "an edit that doesn't count makes nothing fade, and counts still go with their steps" {
  var stack = stack_of("axb")
  stack.set_enabled(1, false)
  stack.change(0, 'A')
  expect stack.records.counts == [1.0, 0.95, 0.0, 0.0]
  stack.change(1, 'y')
  stack.move(0, 0)
  expect stack.records.counts == [1.0, 0.95, 0.0, 0.0]
  stack.move(0, 1)  // This only passes the disabled step.
  expect stack.records.counts == [0.95, 1.0, 0.0, 0.0]
  stack.move(0, 2)
  expect stack.records.counts == [1.0, 0.0, 0.95, 0.0]
}

test "each kind of edit can be undone and redone, for a disabled step too" {
  var stack = stack_of("abc")
  is_enabled = each(true, false)
  stack.set_enabled(1, is_enabled)
  before = stack.entries
  text_before = spelled(edit stack)
  match each(0..6) {
    0 => stack.push('x')
    1 => stack.insert(1, 'x')
    2 => stack.change(1, 'x')
    3 => stack.set_enabled(1, not is_enabled)
    4 => stack.move(1, 2)
    else => expect stack.remove(1) == 'b'
  }

  after = stack.entries
  text_after = spelled(edit stack)
  expect after != before
  expect stack.undo() and stack.entries == before and spelled(edit stack) == text_before
  expect stack.redo() and stack.entries == after and spelled(edit stack) == text_after
  expect not stack.redo()
}

test "a new edit discards what could be redone" {
  var stack = stack_of("")
  expect not stack.undo() and not stack.redo()
  for letter in "abc".chars { stack.push(letter) }
  expect stack.undo() and stack.undo() and (stack.undo_count(), stack.redo_count()) == (1, 2)
  stack.push('x')
  expect (stack.undo_count(), stack.redo_count()) == (2, 0)
  expect not stack.redo() and spelled(edit stack) == ">ax"
}

test "only the latest 100 edits can be undone" {
  var stack = stack_of("")
  for _ in 0..103 { stack.push('a') }
  for _ in 0..100 { expect stack.undo() }
  expect not stack.undo() and spelled(edit stack) == ">aaa" and stack.redo_count() == 100
}

test "undo and redo take counts along with their steps, and a removed step comes back with none" {
  var stack = stack_of("abc")
  stack.change(0, 'A')
  stack.move(0, 2)
  expect stack.records.counts == [1.0, 0.0, 0.95, 0.0]
  expect stack.undo() and stack.undo() and stack.records.counts == [0.95, 1.0, 0.0, 0.0]
  expect stack.redo() and stack.redo() and stack.records.counts == [1.0, 0.0, 0.95, 0.0]
  stack.discard(0)
  expect stack.undo() and stack.records.counts == [0.0, 0.0, 0.95, 0.0]
}

unique type Brush { width: Int } cleanup put_away(width)

fn put_away(_width: Int) {}

test "a step that can't be copied can be changed, removed and brought back" {
  var stack = Stack<Brush, Int>.new(0, [Brush { width: 1 }], Budget { full: 1, preview: 1 })
  stack.change(0, Brush { width: 2 })
  stack.discard(0)
  expect stack.undo() and stack.entries[0].step.width == 2
  expect stack.undo() and stack.entries[0].step.width == 1
}

unique type Mask { area: Int }

test "a removal shares a step that's a Frozen" {
  var stack = Stack<Frozen<Mask>, Int>.new(0, [], Budget { full: 1, preview: 1 })
  stack.push(Frozen.of(Mask { area: 7 }))
  removed = stack.remove(0)
  expect stack.undo() and stack.entries[0].step.area == 7 and removed.area == 7
}

test "a group is one edit, from its first edit on" {
  var stack = stack_of("ab")
  stack.push('c')
  expect stack.undo()
  stack.open_group()
  expect (stack.undo_count(), stack.redo_count()) == (0, 1)
  for _ in 0..101 {
    stack.move(0, 1)
    expect (stack.undo_count(), stack.redo_count()) == (1, 0)
  }

  stack.insert(1, 'x')
  expect spelled(edit stack) == ">bxa"
  stack.close_group()
  stack.close_group()
  for _ in 0..99 { stack.push('y') }
  for _ in 0..100 { expect stack.undo() }
  expect spelled(edit stack) == ">ab"
  expect stack.redo() and spelled(edit stack) == ">bxa"
}

test "opening a group closes the one that's open" {
  var stack = stack_of("")
  for letters in ["ab", "cd"] {
    stack.open_group()
    for letter in letters.chars { stack.push(letter) }
  }

  stack.close_group()
  stack.push('e')
  for text in [">abcd", ">ab", ">"] { expect stack.undo() and spelled(edit stack) == text }
}

test "undo and redo close a group, even if that's all that they do" {
  var stack = stack_of("")
  stack.open_group()
  expect not if each(true, false) { stack.undo() } else { stack.redo() }
  stack.push('a')
  stack.push('b')
  expect stack.undo_count() == 2
}

test "a group counts once for each step, wherever that goes, and once for the end" {
  var stack = stack_of("ab")
  stack.open_group()
  stack.change(1, 'B')
  stack.move(1, 0)
  stack.set_enabled(0, false)
  expect stack.records.counts == [1.0, 0.0, 0.0]
  stack.push('c')
  stack.insert(3, 'd')
  expect stack.records.counts == [0.95, 0.0, 0.0, 0.0, 1.0]

  stack.open_group()
  stack.push('e')
  expect stack.records.counts == [0.95 * 0.95, 0.0, 0.0, 0.0, 0.0, 1.95]
}

test "undoing a group whose edits cancel out loses nothing" {
  var stack = stack_of("abc")
  stack.open_group()
  stack.move(0, 2)
  stack.move(2, 0)
  expect steps_run(edit stack) == "abc"
  expect stack.undo() and steps_run(edit stack) == ""
}

test "a change to an equal step makes a new version" {
  var stack = stack_of("abc")
  expect steps_run(edit stack) == "abc"
  stack.change(1, 'x')
  stack.change(1, 'b')
  expect steps_run(edit stack) == "bc"
  stack.push(stack.remove(2))
  expect steps_run(edit stack) == "c"
}

test "pinning and unpinning don't count, and make nothing fade" {
  var stack = stack_of("ab")
  stack.change(0, 'A')
  stack.pin(1)
  stack.unpin(1)
  expect stack.records.counts == [1.0, 0.0, 0.0]
}
