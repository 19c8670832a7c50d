// The edits that can be undone, and those that can be redone.

must only panic explicitly

import ./operation { Operation }

const max_undos = 100

pub type Direction = back | forward

pub fn Direction.opposite(self) -> Direction {
  if self is :back { :forward } else { :back }
}

// What it takes to undo or redo one edit or group. The operations are carried out last to first.
pub data Jump<Step: Owned> { operations: List<Operation<Step>> }

// An open group only gets its place in the log with its first edit.
type Group = closed | empty | started

// In each list, the last jump is the one to make next.
pub type UndoLog<Step: Owned> { past: List<Jump<Step>>, future: List<Jump<Step>>, group: Group }

pub fn UndoLog.new() -> UndoLog<Step> { UndoLog { past: [], future: [], group: :closed } }

pub fn UndoLog.count(self, direction: Direction) -> Size { @side(direction).size }

pub fn UndoLog.has_open_group(self) -> Bool { @group is not :closed }

pub fn UndoLog.open_group(edit self) { @group = :empty }

pub fn UndoLog.close_group(edit self) { @group = :closed }

// Records a new edit, by the operation that reverses it.
pub fn UndoLog.record(edit self, take inverse: Operation<Step>) {
  if @group is :started {
    @past[@past.size - 1].operations.push(inverse)
    return
  }

  if @group is :empty { @group = :started }
  @future.clear()
  if @past.size == max_undos { _ = @past.remove(0) }
  @past.push(Jump { operations: [inverse] })
}

pub fn UndoLog.pop(edit self, direction: Direction) -> Jump<Step>? { @side(direction).pop() }

pub fn UndoLog.push(edit self, direction: Direction, take jump: Jump<Step>) {
  @side(direction).push(jump)
}

fn UndoLog.side(self, direction: Direction) -> edit List<Jump<Step>> {
  match direction {
    :back => @past
    :forward => @future
  }
}
