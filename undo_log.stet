// The edits that can be undone, and those that can be redone.

must only panic explicitly

import ./operation { Operation }

const max_undos = 100

pub type Direction = back | forward

pub fn Direction.opposite(self) -> Direction {
  if self is :back { :forward } else { :back }
}

// In each list, the last is the one to carry out next.
pub type UndoLog<Step: Owned> { past: List<Operation<Step>>, future: List<Operation<Step>> }

pub fn UndoLog.new() -> UndoLog<Step> { UndoLog { past: [], future: [] } }

pub fn UndoLog.count(self, direction: Direction) -> Size { @side(direction).size }

// Records a new edit, by the operation that reverses it.
pub fn UndoLog.record(edit self, take inverse: Operation<Step>) {
  @future.clear()
  if @past.size == max_undos { _ = @past.remove(0) }
  @past.push(inverse)
}

pub fn UndoLog.pop(edit self, direction: Direction) -> Operation<Step>? { @side(direction).pop() }

pub fn UndoLog.push(edit self, direction: Direction, take operation: Operation<Step>) {
  @side(direction).push(operation)
}

fn UndoLog.side(self, direction: Direction) -> edit List<Operation<Step>> {
  match direction {
    :back => @past
    :forward => @future
  }
}
