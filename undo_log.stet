// The edits that can be undone, and those that can be redone.

must only panic explicitly

import ./operation { Operation }
import ./recipe { Version }

const max_undos = 100

pub type Direction = back | forward

pub fn Direction.opposite(self) -> Direction {
  if self is :back { :forward } else { :back }
}

// What it takes to undo or redo one edit or group. The operations are carried out last to first.
pub data Jump<Step: Owned> { operations: List<Operation<Step>> }

fn Jump.versions(self) -> List<Version> { @operations.filter_map(operation => operation.version()) }

// An open group only gets its place in the log with its first edit. It holds the first version
// that's made inside it.
type Group = closed | empty(Version) | started(Version)

// In each list, the last jump is the one to make next.
pub type UndoLog<Step: Owned> { past: List<Jump<Step>>, future: List<Jump<Step>>, group: Group }

pub fn UndoLog.new() -> UndoLog<Step> { UndoLog { past: [], future: [], group: :closed } }

pub fn UndoLog.count(self, direction: Direction) -> Size { @side(direction).size }

pub fn UndoLog.has_open_group(self) -> Bool { @group is not :closed }

pub fn UndoLog.open_group(edit self, next_version: Version) { @group = :empty(next_version) }

pub fn UndoLog.close_group(edit self) { @group = :closed }

// Records a new edit, by the operation that reverses it. Returns the versions that no undoing or
// redoing can restore any more. A version is either in the list or in one operation, so it's lost
// when that operation is.
pub fn UndoLog.record(edit self, take inverse: Operation<Step>) -> Set<Version> {
  var lost = Set<Version>()
  if @group is :started(first_version) {
    if inverse.version() is some(version) and version >= first_version {
      // This version has come and gone inside the group. Undoing the edit that made it will take
      // out its replacement instead, so the middle ticks of a drag needn't be kept at all.
      lost.add(version)
      if inverse is :change(_, _, _) { return lost }
    }

    @past[@past.size - 1].operations.push(inverse)
    return lost
  }

  if @group is :empty(first_version) { @group = :started(first_version) }
  for jump in @future { lost.extend(jump.versions()) }
  @future.clear()
  if @past.size == max_undos { lost.extend(@past.remove(0).versions()) }
  @past.push(Jump { operations: [inverse] })
  lost
}

pub fn UndoLog.pop(edit self, direction: Direction) -> Jump<Step>? { @side(direction).pop() }

pub fn UndoLog.push(edit self, direction: Direction, take jump: Jump<Step>) {
  @side(direction).push(jump)
}

fn UndoLog.side(self, direction: Direction) -> edit List<Jump<Step>> {
  match direction {
    :back => @past
    :forward => @future
  }
}
