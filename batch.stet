// The results that one edit, undo or redo made spare, and the steps that would bring them back.

must only panic explicitly

import ./checkpoint { Checkpoint, is_in_order, is_subset, size_of }
import ./gap_buffer { GapBuffer }
import ./recipe { Version }

// Its results were made by the path up to the fork, and then the tail. Only the part that differs
// is stored, so an edit near the end of a long stack stays cheap.
pub data Batch<Value: Owned> {
  fork: Size,
  tail: Frozen<List<Version>>,
  results: GapBuffer<Value>,
  // Which change of the path made it. Both qualities see the same changes.
  made_at: Int,
}

// Makes a batch of the results that are on a path, after its first `kept` steps.
pub fn Batch.new(
  path: [Version],
  kept: Size,
  added: ProofOnly<List<Version>>,
  take stale: List<Checkpoint<Value>>,
  made_at: Int,
) -> Batch<Value> {
  proved require parts_at(path, kept, added), stale.size > 0, is_in_order(stale)
  proved require size_of(stale) <= Size.largest()
  proved require every checkpoint in stale { checkpoint.is_on(path) and checkpoint.depth > kept }
  claim identical(result.results.checkpoints, old stale) and result.leaves(path[..kept] + added)

  Batch { fork: kept, tail: Frozen.of(copy path[kept..]), results: GapBuffer.new(stale), made_at }
}

// Finds where the batch leaves a new path, which is `path[..kept] + added`.
pub fn Batch.move_fork(edit self, path: [Version], kept: Size, added: [Version]) {
  proved require parts_at(path, kept, added), @forks_from(path)
  claim @forks_from(path[..kept] + added)
    and identical(@results.checkpoints, old @results.checkpoints)

  if @fork > kept {
    // A plain `+` would leave room for twice as many.
    var tail = List<Version>()
    tail.reserve_exact(@fork - kept + @tail.size)
    tail.extend(path[kept..@fork])
    tail.extend(@tail.value)
    @tail = Frozen.of(tail)
    @fork = kept
  } else if @fork == kept {
    rejoined = @tail.common_prefix(added).size
    if rejoined > 0 { @tail = Frozen.of(copy @tail.value[rejoined..]) }
    @fork += rejoined
  }
}

// Takes out the results that were made before the fork, which are valid again.
pub fn Batch.take_valid(edit self, path: ProofOnly<List<Version>>) -> List<Checkpoint<Value>> {
  proved require @forks_from(path)
  claim identical(result + @results.checkpoints, old @results.checkpoints) and @leaves(path)
  claim every checkpoint in result { checkpoint.is_on(path) }

  @results.take_up_to(@fork)
}

// Drops the results that a lost version helped to make, and returns their size.
pub fn Batch.forget(edit self, lost: Set<Version>) -> Size {
  claim @is_part_of(old self) and result == old @results.size - @results.size

  intact = @tail.find_where(version => lost.has(version)) else return 0
  size_before = @results.size
  @results.drop_after(@fork + intact)
  size_before - @results.size
}

// The claims are written in terms of these definitions.

// After its first `count` steps, the path doesn't go on as `other` starts.
pub spec fn parts_at(path: [Version], count: Int, other: [Version]) -> Bool {
  0 <= count <= path.size and (count == path.size or other.size == 0 or path[count] != other[0])
}

// The path up to the fork, and then the tail, are the steps that made each result.
pub spec fn Batch.forks_from(self, path: [Version]) -> Bool {
  parts_at(path, @fork, @tail.value)
    and every checkpoint in @results.checkpoints { checkpoint.is_on(path[..@fork] + @tail.value) }
}

pub spec fn Batch.leaves(self, path: [Version]) -> Bool {
  @forks_from(path) and every checkpoint in @results.checkpoints { checkpoint.depth > @fork }
}

pub spec fn Batch.shares_nothing_with(self, other: Batch<Value>) -> Bool {
  opaque
  every mine in @results.checkpoints {
    every theirs in other.results.checkpoints { not identical(mine.made_by, theirs.made_by) }
  }
}

pub spec fn Batch.is_part_of(self, whole: Batch<Value>) -> Bool {
  @fork == whole.fork
    and identical(@tail, whole.tail)
    and is_subset(@results.checkpoints, whole.results.checkpoints)
}
