// The edits that can be undone, and those that can be redone.

must only panic explicitly

part proofs/undo_log

import ./operation { Operation }
import ./recipe { Catalog, Entry, Lineup, Listing, Version }
import ./records { Records }

const max_undos = 100

pub type Direction = back | forward

pub fn Direction.opposite(self) -> Direction {
  if self is :back { :forward } else { :back }
}

// What it takes to undo or redo one edit or group. The operations are carried out last to first.
data Jump<Step: Owned> { operations: List<Operation<Step>>, target: ProofOnly<Lineup<Step>> }

fn Jump.versions(self) -> List<Version> { @operations.filter_map(operation => operation.version()) }

// An open group only gets its place in the log with its first edit. It holds the first version
// that's made inside it.
type Group = closed | empty(Version) | started(Version)

pub type UndoLog<Step: Owned> {
  // In each of these, the last jump is the one to make next.
  past: List<Jump<Step>>,
  future: List<Jump<Step>>,
  group: Group,
  pub readonly version_count: Int,
  // The list as it is now, and the step that each version stands for.
  pub readonly now: ProofOnly<Lineup<Step>>,
  pub readonly catalog: ProofOnly<Catalog<Step>>,
}
  claim @past.size + @future.size <= max_undos
  claim is_chain(@past, @now) and is_chain(@future, @now)
  claim @catalog.listings.size == @version_count and @now.agrees_with(@catalog)
  claim targets_agree_with(@past, @catalog) and targets_agree_with(@future, @catalog)
  claim match @group {
    :closed => true
    :empty(first_version) => @now.is_older_than(first_version)
    :started(first_version) => {
      @future.is_empty() and @past.last() is some(jump) and jump.target.is_older_than(first_version)
    }
  }

pub fn UndoLog.new(entries: [Entry<Step>], versions: [Version]) -> UndoLog<Step> {
  proved require versions.size == entries.size
  proved require every position, version in versions { version == position }
  claim identical(result.now, Lineup { entries, versions })

  UndoLog {
    past: [],
    future: [],
    group: :closed,
    version_count: versions.size,
    now: proof_only(Lineup { entries, versions }),
    catalog: proof_only(Catalog { listings: entries.map(entry => Listing { step: entry.step }) }),
  }
}

pub fn UndoLog.count(self, direction: Direction) -> Size { @side(direction).size }

pub fn UndoLog.has_open_group(self) -> Bool { @group is not :closed }

pub fn UndoLog.open_group(edit self) { @group = :empty(@version_count) }

pub fn UndoLog.close_group(edit self) { @group = :closed }

pub fn UndoLog.new_version(edit self, step: Step) -> Version {
  claim result == old @version_count
    and identical(@catalog.listings, old @catalog.listings + [Listing { step }])

  @catalog = proof_only(Catalog { listings: @catalog.listings + [Listing { step }] })
  @version_count += 1
  @version_count - 1
}

// Records a new edit, by the operation that reverses it. Returns the versions that no undoing or
// redoing can restore any more. A version is either in the list or in one operation, so it's lost
// when that operation is.
pub fn UndoLog.record(
  edit self,
  take inverse: Operation<Step>,
  edited: ProofOnly<Lineup<Step>>,
) -> Set<Version> {
  proved require edited.agrees_with(@catalog), inverse.takes(edited, @now)
  claim identical(@now, edited) and identical(@catalog, old @catalog)
  claim @has_one_more_edit_than(old self)
  claim (old self).has_started_group() or identical(@next_operations(:back), [old inverse])

  spec before = @now
  @now = edited
  var lost = Set<Version>()
  if @group is :started(first_version) {
    spec jump = @past[@past.size - 1]
    if inverse.version() is some(version) and version >= first_version {
      // This version has come and gone inside the group. Undoing the edit that made it will take
      // out its replacement instead, so the middle ticks of a drag needn't be kept at all.
      lost.add(version)
      if inverse is :change(_, _, _) {
        proof new_versions_leave_no_trace(
          jump.operations, before, edited, jump.target, first_version,
        )
        return lost
      }
    }

    @past[@past.size - 1].operations.push(inverse)
    return lost
  }

  if @group is :empty(first_version) { @group = :started(first_version) }
  for jump in @future { lost.extend(jump.versions()) }
  @future.clear()
  if @past.size == max_undos { lost.extend(@past.remove(0).versions()) }
  proof one_more_operation([], inverse, edited, before, before)
  @past.push(Jump { operations: [inverse], target: proof_only(before) })
  lost
}

// Undoes or redoes one edit or group, and says whether there was one.
pub fn UndoLog.travel(
  edit self,
  direction: Direction,
  edit entries: List<Entry<Step>>,
  edit records: Records,
) -> Bool {
  proved require not @has_open_group(), records.is_outside_group()
  proved require identical(@now, Lineup { entries, versions: records.versions })
  claim identical(@now, Lineup { entries, versions: records.versions })
  claim records.is_outside_group()
  claim identical(@catalog, old @catalog)
  claim result == ((old self).count(direction) > 0) and @has_traveled(direction, old self)
  claim result or identical(self, old self)
  claim identical(records.pins[..], (old self).pins_toward(direction, old records.pins))
  claim if result {
    identical(@pins_toward(direction.opposite(), records.pins), (old records.pins)[..])
  }

  var jump = @side(direction).pop() else return false
  spec start = @now
  var inverses = List<Operation<Step>>()
  while jump.operations.pop() is some(operation) {
    invariant reaches(jump.operations, Lineup { entries, versions: records.versions }, jump.target)
    invariant reaches(inverses, Lineup { entries, versions: records.versions }, start)
    invariant identical(pins_through(inverses, records.pins), (old records.pins)[..])

    inverses.push(operation.apply(edit entries, edit records))
  }

  @now = jump.target
  @side(direction.opposite()).push(Jump { operations: inverses, target: proof_only(start) })
  true
}

fn UndoLog.side(self, direction: Direction) -> edit List<Jump<Step>> {
  match direction {
    :back => @past
    :forward => @future
  }
}

// The claims are written in terms of these definitions.

// The lists that undoing, or redoing, again and again would give. The nearest is last.
pub spec fn UndoLog.lists(self, direction: Direction) -> [List<Entry<Step>>] {
  match direction {
    :back => @past.map(jump => jump.target.entries)
    :forward => @future.map(jump => jump.target.entries)
  }
}

// Takes whether each step is pinned now, and says the same for after one undo or redo.
pub spec fn UndoLog.pins_toward(self, direction: Direction, flags: [Bool]) -> [Bool] {
  pins_through(@next_operations(direction), flags)
}

pub spec fn UndoLog.next_operations(self, direction: Direction) -> [Operation<Step>] {
  jumps = if direction is :back { @past } else { @future }
  if jumps.size == 0 { [] } else { jumps[jumps.size - 1].operations }
}

// An open group has had an edit, so the next one joins it.
pub spec fn UndoLog.has_started_group(self) -> Bool { @group is :started(_) }

// The list from before an edit is the next to go back to, unless the edit joined a group. Only the
// latest 100 are kept, and there's nothing to redo.
pub spec fn UndoLog.has_one_more_edit_than(self, before: UndoLog<Step>) -> Bool {
  earlier = before.lists(:back)
  latest = earlier[max(0, earlier.size - 99)..] + [before.now.entries]
  identical(@lists(:back), if before.has_started_group() { earlier } else { latest })
    and @lists(:forward).size == 0
    and @has_open_group() == before.has_open_group()
    and @has_started_group() == before.has_open_group()
}

// The list is the nearest one in that direction, if there was any, and the one that it replaced is
// the nearest in the other. No group is open.
pub spec fn UndoLog.has_traveled(self, direction: Direction, before: UndoLog<Step>) -> Bool {
  (ahead, behind) = (before.lists(direction), before.lists(direction.opposite()))
  not @has_open_group()
    and if ahead.size > 0 {
      identical(@now.entries, ahead[ahead.size - 1])
        and identical(@lists(direction), ahead[..ahead.size - 1])
        and identical(@lists(direction.opposite()), behind + [before.now.entries])
    } else {
      identical(@now.entries, before.now.entries)
        and identical(@lists(direction), ahead)
        and identical(@lists(direction.opposite()), behind)
    }
}

// Carrying out the operations, last to first, turns one list into the other.
spec fn reaches<Step: Owned>(
  operations: [Operation<Step>],
  from: Lineup<Step>,
  to: Lineup<Step>,
) -> Bool {
  if operations.size == 0 { return identical(from, to) }
  next = operations[operations.size - 1]
  from.versions.size == from.entries.size
    and next.fits(from.entries.size)
    and reaches(operations[..operations.size - 1], next.applied_to(from), to)
}

spec fn pins_through<Step: Owned>(operations: [Operation<Step>], flags: [Bool]) -> [Bool] {
  if operations.size == 0 { return flags }
  next = operations[operations.size - 1]
  if not next.fits(flags.size) { return flags }
  pins_through(operations[..operations.size - 1], next.pins_after(flags))
}

// Making the jumps, last to first, reaches each one's target in turn.
spec fn is_chain<Step: Owned>(jumps: [Jump<Step>], start: Lineup<Step>) -> Bool {
  opaque
  every index, jump in jumps {
    from = if index + 1 < jumps.size { jumps[index + 1].target } else { start }
    reaches(jump.operations, from, jump.target)
  }
}

spec fn targets_agree_with<Step: Owned>(jumps: [Jump<Step>], catalog: Catalog<Step>) -> Bool {
  opaque
  every jump in jumps { jump.target.agrees_with(catalog) }
}
