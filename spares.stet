// Results that have stopped being valid, and are kept in case their steps come back.

must only panic explicitly

import ./recipe { Version }
import ./retention { Checkpoint, total_size }

// The results that stopped being valid together, in order of depth. Their steps are the path's up
// to the fork, and then those of the tail. Only the part that differs is stored, so an edit near
// the end of a long stack stays cheap.
data Branch<Value: Owned> { fork: Size, tail: List<Version>, checkpoints: List<Checkpoint<Value>> }

pub type Spares<Value: Owned> {
  // The versions of the steps that are enabled now, in order.
  pub readonly path: List<Version>,
  // The most recently valid is first.
  branches: List<Branch<Value>>,
  pub readonly size: Size,
}

pub fn Spares.new(take path: List<Version>) -> Spares<Value> {
  Spares { path, branches: [], size: 0 }
}

// Replaces the path after its first `kept` steps. It takes the results that this makes stale, and
// returns those that it makes valid again, in order of depth.
pub fn Spares.follow(
  edit self,
  kept: Size,
  added: [Version],
  take stale: List<Checkpoint<Value>>,
) -> List<Checkpoint<Value>> {
  require kept <= @path.size

  var revived = List<Checkpoint<Value>>()
  for edit branch in @branches {
    branch.move_fork(@path, kept, added)
    revived.append(branch.take_valid())
  }

  @size = @size - total_size(revived) + total_size(stale)
  @branches.retain(branch => not branch.checkpoints.is_empty())
  if stale.last() is some(deepest) {
    tail = copy @path[kept..deepest.depth]
    @branches.insert(0, Branch { fork: kept, tail, checkpoints: stale })
  }

  @path.truncate(kept)
  @path.extend(added)
  revived.sort_by(checkpoint => checkpoint.depth)
  revived
}

// Takes the spares in turn, and keeps each one that fits the room that's left.
pub fn Spares.fit(edit self, room: Size) {
  if @size <= room { return }

  // This runs after every step, so it skips the newest branches, as far as they all fit whole.
  var start = @branches.size, used = @size
  while used > room {
    start -= 1
    used -= total_size(@branches[start].checkpoints)
  }

  for index in start..@branches.size { used += @branches[index].fit(room - used) }
  @size = used
  @branches.retain(branch => not branch.checkpoints.is_empty())
}

// Frees each spare that one of these versions helped to make. None of them is on the path.
pub fn Spares.forget(edit self, lost: Set<Version>) {
  if lost.is_empty() { return }
  for edit branch in @branches { @size -= branch.forget(lost) }
  @branches.retain(branch => not branch.checkpoints.is_empty())
}

// Finds where the branch leaves a new path, which is `path[..kept] + added`.
fn Branch.move_fork(edit self, path: [Version], kept: Size, added: [Version]) {
  if @fork > kept {
    @tail = path[kept..@fork] + @tail
    @fork = kept
  } else if @fork == kept {
    rejoined = @tail.common_prefix(added).size
    @tail.remove_range(0, rejoined)
    @fork += rejoined
  }
}

// Takes out the results that were made before the fork.
fn Branch.take_valid(edit self) -> List<Checkpoint<Value>> {
  count = @checkpoints.partition_point(checkpoint => checkpoint.depth <= @fork)
  valid = copy @checkpoints[..count]
  @checkpoints.remove_range(0, count)
  valid
}

// Keeps each result that there's still room for, deepest first, and returns their size.
fn Branch.fit(edit self, room: Size) -> Size {
  var kept = List<Checkpoint<Value>>(), used = 0
  while @checkpoints.pop() is some(checkpoint) {
    if checkpoint.size > room - used { continue }
    used += checkpoint.size
    kept.push(checkpoint)
  }

  kept.reverse()
  @checkpoints = kept
  used
}

// Drops the results that a lost version helped to make, and returns their size.
fn Branch.forget(edit self, lost: Set<Version>) -> Size {
  intact = @tail.find_where(version => lost.has(version)) else return 0
  count = @checkpoints.partition_point(checkpoint => checkpoint.depth <= @fork + intact)
  total_size(@checkpoints.split_off(count))
}
