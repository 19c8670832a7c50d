// In these tests a step appends its letter, so a result spells out the steps that made it.
type Letters = Stack<Char, Text>

fn stack_of(letters: Str) -> Letters { Letters.new(">", letters.char_list()) }

fn append(letter: Char, input: Str) -> Text { "{input}{letter}" }

fn spelled(stack: Letters) -> Text { stack.render(append).value }

test "with no enabled steps, the result is the original" {
  expect spelled(stack_of("")) == ">"
  var stack = stack_of("a")
  stack.set_enabled(0, false)
  expect spelled(stack) == ">"
}

test "steps can be added, changed and removed" {
  var stack = stack_of("ab")
  stack.push('c')
  stack.insert(0, 'x')
  stack.insert(4, 'y')
  expect spelled(stack) == ">xabcy"
  stack.change(2, 'B')
  expect stack.remove(1) == 'a'
  expect spelled(stack) == ">xBcy" and stack.original.value == ">"
}

test "a step can be moved either way" {
  var stack = stack_of("abcd")
  stack.move(0, 2)
  expect spelled(stack) == ">bcad"
  stack.move(3, 0)
  expect spelled(stack) == ">dbca"
}

test "a disabled step stays disabled when it's changed or moved" {
  var stack = stack_of("abc")
  stack.set_enabled(1, false)
  stack.change(1, 'B')
  stack.move(1, 2)
  expect spelled(stack) == ">ac"
  stack.set_enabled(2, true)
  expect spelled(stack) == ">acB"
}

test "an edit outside the stack is refused, and changes nothing" {
  position = each(Int.min_value(), -1, 3, Int.max_value())
  var stack = stack_of("ab")
  refusal = BadPosition { position, step_count: 2 }
  expect stack.insert(position, 'x') fails refusal
  expect stack.change(position, 'x') fails refusal
  expect stack.set_enabled(position, false) fails refusal
  expect stack.move(position, 0) fails refusal
  expect stack.move(0, position) fails refusal
  expect stack.remove(position) fails refusal
  expect stack.change(2, 'x') fails BadPosition { position: 2, step_count: 2 }
  expect spelled(stack) == ">ab"
}

expect "{BadPosition { position: 4, step_count: 1 }}" == "position 4 is outside a stack of 1 step"
