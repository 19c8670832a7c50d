// Results that have stopped being valid, and are kept in case their steps come back.

must only panic explicitly

part proofs/spares

import ./batch { Batch }
import ./checkpoint {
  Checkpoint, have_distinct_depths, in_order, includes, is_in_order, is_subset, size_of, total_size,
}
import ./recipe { Version }

// Each edit goes through all the branches, so with no limit a long session would keep slowing down.
const max_branches = 200

// A batch, and the list that it was made for. That's the path up to the fork, and then the tail.
// Only the part that differs is stored, so an edit near the end of a long stack stays cheap.
data Branch<Value: Owned> {
  fork: Size,
  tail: Frozen<List<Version>>,
  batch: Batch<Value>,
  // Which change of the path made it. Both qualities see the same changes.
  made_at: Int,
}

pub type Spares<Value: Owned> {
  // The versions of the steps that are enabled now, in order.
  pub readonly path: List<Version>,
  // The most recently valid is first.
  branches: List<Branch<Value>>,
  pub readonly size: Size,
  change_count: Int = 0,
}
  claim @size == size_of_all(@branches)
  claim all_leave(@branches, @path)
  claim are_distinct(@branches)

pub fn Spares.new(take path: List<Version>) -> Spares<Value> {
  claim identical(result.path, old path) and result.size == 0
  claim every spare: Checkpoint<Value> { not result.holds(spare) }

  Spares { path, branches: [], size: 0 }
}

// Replaces the path after its first `kept` steps. It takes the results that this makes stale, and
// returns those that it makes valid again, in order of depth.
pub fn Spares.follow(
  edit self,
  kept: Size,
  added: [Version],
  take stale: List<Checkpoint<Value>>,
) -> List<Checkpoint<Value>> {
  proved require parts_at(@path, kept, added), is_in_order(stale)
  proved require every checkpoint in stale { checkpoint.is_on(@path) and checkpoint.depth > kept }
  proved require @size + size_of(stale) <= Size.largest()
  claim identical(@path[..], (old @path)[..kept] + added)
  claim is_in_order(result)
  claim every checkpoint in result { checkpoint.is_on(@path) and checkpoint.depth > kept }

  // Results only change sides.
  claim @size + size_of(result) == old @size + size_of(old stale)
  claim every checkpoint: Checkpoint<Value> {
    (@holds(checkpoint) or includes(result, checkpoint))
      == ((old self).holds(checkpoint) or includes(old stale, checkpoint))
  }

  revived = in_order(revive(edit @branches, @path, kept, added))
  @size = @size - total_size(revived) + total_size(stale)
  if not stale.is_empty() {
    branch = Branch.new(@path, kept, proof_only(added), stale, @change_count)
    prove every checkpoint: Checkpoint<Value> {
      if any_holds(@branches, checkpoint) {
        not checkpoint.is_on(@path) and checkpoint.made_by.size == checkpoint.depth
      }
    } by {
      spare_is_not_valid(old self, checkpoint)
    }

    proof one_more_branch(branch, @branches, @path, @path[..kept] + added)
    @branches.insert(0, branch)
  }

  @change_count += 1
  @path.truncate(kept)
  @path.extend(added)
  drop_empty(edit @branches, proof_only(@path))
  revived
}

// Takes the spares in turn, and keeps each one that fits the room that's left.
pub fn Spares.fit(edit self, room: Size) {
  claim @size <= room and @is_part_of(old self)
  claim if old @size <= room { identical(self, old self) }

  if @size <= room { return }

  // This runs after every step, so it skips the newest branches, as far as they all fit whole.
  var start = @branches.size, used = @size
  while used > room {
    invariant 0 <= start <= @branches.size and used == size_of_all(@branches[..start])

    start -= 1
    used -= @branches[start].batch.size
  }

  for index in start..@branches.size {
    invariant used == size_of_all(@branches[..index]) and used <= room

    @branches[index].batch.fit(room - used)
    used += @branches[index].batch.size
  }

  @size = used
  proof parts_are_sound(@branches, old @branches, @path)
  drop_empty(edit @branches, proof_only(@path))
}

// Gives back the memory that a series of calls of `fit` left unused.
pub fn Spares.pack(edit self) {
  claim @size == old @size and @is_part_of(old self)

  for edit branch in @branches { branch.batch.pack() }
}

// Frees each spare that one of these versions helped to make. None of them is on the path.
pub fn Spares.forget(edit self, lost: Set<Version>) {
  claim @size <= old @size and @is_part_of(old self)

  if lost.is_empty() { return }
  for index in 0..@branches.size {
    invariant are_parts(@branches, old @branches)
    invariant identical(@branches[index..], (old @branches)[index..])
    invariant @size == size_of_all(@branches) and @size <= old @size

    @size -= @branches[index].forget(lost)
  }

  proof parts_are_sound(@branches, old @branches, @path)
  drop_empty(edit @branches, proof_only(@path))
}

// Frees the oldest branches, whatever their size, if there are too many.
pub fn Spares.limit_batches(edit self) {
  claim @batch_count() <= 200 and @size <= old @size and @is_part_of(old self)

  while @branches.size > max_branches and @branches.pop() is some(oldest) {
    invariant @branches.size <= old @branches.size
      and identical(@branches[..], (old @branches)[..@branches.size])

    @size -= oldest.batch.size
  }
}

// Where the other quality has spares for the same list, one copy of its steps serves both.
pub fn Spares.share_tails(edit self, other: Spares<Value>) {
  claim identical(self, old self)

  var index = 0
  for edit branch in @branches {
    while index < other.branches.size and other.branches[index].made_at > branch.made_at {
      index += 1
    }

    // The tails are quick to compare if they're already shared.
    twin = other.branches.get(index) else return
    if twin.made_at == branch.made_at and twin.tail == branch.tail { branch.tail = twin.tail }
  }
}

// Moves each branch to a new path, which is `path[..kept] + added`, and takes out what's on that.
fn revive<Value: Owned>(
  edit branches: List<Branch<Value>>,
  path: [Version],
  kept: Size,
  added: [Version],
) -> List<Checkpoint<Value>> {
  spec next = path[..kept] + added
  spec before = old branches
  proved require parts_at(path, kept, added), all_leave(branches, path), are_distinct(branches)
  claim all_leave(branches, next) and are_distinct(branches)
  claim have_distinct_depths(result)
  claim every checkpoint in result { checkpoint.is_on(next) and checkpoint.depth > kept }
  claim size_of_all(branches) + size_of(result) == size_of_all(before)
  claim every checkpoint: Checkpoint<Value> {
    (any_holds(branches, checkpoint) or includes(result, checkpoint))
      == any_holds(before, checkpoint)
  }

  var revived = List<Checkpoint<Value>>()
  for index in 0..branches.size {
    // Each branch so far has moved to the new path, and has only lost results.
    invariant every done in 0..index {
      branches[done].leaves(next)
        and is_subset(branches[done].batch.checkpoints, before[done].batch.checkpoints)
    }

    invariant have_distinct_depths(revived)
    invariant every checkpoint in revived { checkpoint.is_on(next) and checkpoint.depth > kept }
    invariant every checkpoint in revived {
      any done in 0..index { includes(before[done].batch.checkpoints, checkpoint) }
    }

    branches[index].move_fork(path, kept, added)
    valid = branches[index].take_valid(proof_only(next))
    prove is_subset(valid, before[index].batch.checkpoints) and is_in_order(valid)
    prove every done in 0..index { before[done].shares_nothing_with(before[index]) }
    prove every earlier in revived {
      every later in valid { not identical(earlier.made_by, later.made_by) }
    }

    revived.append(valid)
  }

  revived
}

fn drop_empty<Value: Owned>(edit branches: List<Branch<Value>>, path: ProofOnly<List<Version>>) {
  proved require all_leave(branches, path), are_distinct(branches)
  claim all_leave(branches, path) and are_distinct(branches)
  claim size_of_all(branches) == size_of_all(old branches) and branches.size <= old branches.size
  claim every spare: Checkpoint<Value> {
    any_holds(branches, spare) == any_holds(old branches, spare)
  }

  branches.retain(branch => not branch.batch.is_empty())
}

// Makes a branch of the results that are on a path, after its first `kept` steps.
fn Branch.new(
  path: [Version],
  kept: Size,
  added: ProofOnly<List<Version>>,
  take stale: List<Checkpoint<Value>>,
  made_at: Int,
) -> Branch<Value> {
  proved require parts_at(path, kept, added), stale.size > 0, is_in_order(stale)
  proved require size_of(stale) <= Size.largest()
  proved require every checkpoint in stale { checkpoint.is_on(path) and checkpoint.depth > kept }
  claim identical(result.batch.checkpoints, old stale) and result.leaves(path[..kept] + added)

  Branch { fork: kept, tail: Frozen.of(copy path[kept..]), batch: Batch.new(stale), made_at }
}

// Finds where the branch leaves a new path, which is `path[..kept] + added`.
fn Branch.move_fork(edit self, path: [Version], kept: Size, added: [Version]) {
  proved require parts_at(path, kept, added), @forks_from(path)
  claim @forks_from(path[..kept] + added) and identical(@batch.checkpoints, old @batch.checkpoints)

  if @fork > kept {
    // A plain `+` would leave room for twice as many.
    var tail = List<Version>()
    tail.reserve_exact(@fork - kept + @tail.size)
    tail.extend(path[kept..@fork])
    tail.extend(@tail.value)
    @tail = Frozen.of(tail)
    @fork = kept
  } else if @fork == kept {
    rejoined = @tail.common_prefix(added).size
    if rejoined > 0 { @tail = Frozen.of(copy @tail.value[rejoined..]) }
    @fork += rejoined
  }
}

// Takes out the results that were made before the fork.
fn Branch.take_valid(edit self, path: ProofOnly<List<Version>>) -> List<Checkpoint<Value>> {
  proved require @forks_from(path)
  claim identical(result + @batch.checkpoints, old @batch.checkpoints) and @leaves(path)
  claim every checkpoint in result { checkpoint.is_on(path) }

  @batch.take_up_to(@fork)
}

// Drops the results that a lost version helped to make, and returns their size.
fn Branch.forget(edit self, lost: Set<Version>) -> Size {
  claim @is_part_of(old self) and result == old @batch.size - @batch.size

  intact = @tail.find_where(version => lost.has(version)) else return 0
  size_before = @batch.size
  @batch.drop_after(@fork + intact)
  size_before - @batch.size
}

// The claims are written in terms of these definitions.

pub spec fn Spares.holds(self, checkpoint: Checkpoint<Value>) -> Bool {
  any_holds(@branches, checkpoint)
}

pub spec fn Spares.batch_count(self) -> Int { @branches.size }

// Some spares may have been freed, and nothing else has changed.
pub spec fn Spares.is_part_of(self, whole: Spares<Value>) -> Bool {
  identical(@path, whole.path)
    and @batch_count() <= whole.batch_count()
    and every spare: Checkpoint<Value> {
      if @holds(spare) { whole.holds(spare) }
    }
}

// After its first `count` steps, the path doesn't go on as `other` starts.
pub spec fn parts_at(path: [Version], count: Int, other: [Version]) -> Bool {
  0 <= count <= path.size and (count == path.size or other.size == 0 or path[count] != other[0])
}

spec fn any_holds<Value: Owned>(branches: [Branch<Value>], checkpoint: Checkpoint<Value>) -> Bool {
  opaque
  any branch in branches { includes(branch.batch.checkpoints, checkpoint) }
}

spec fn size_of_all<Value: Owned>(branches: [Branch<Value>]) -> Int {
  branches.sum(branch => size_of(branch.batch.checkpoints))
}

// The path up to the fork, and then the tail, are the steps that made each result.
spec fn Branch.forks_from(self, path: [Version]) -> Bool {
  parts_at(path, @fork, @tail.value)
    and every checkpoint in @batch.checkpoints { checkpoint.is_on(path[..@fork] + @tail.value) }
}

spec fn Branch.leaves(self, path: [Version]) -> Bool {
  @forks_from(path) and every checkpoint in @batch.checkpoints { checkpoint.depth > @fork }
}

spec fn all_leave<Value: Owned>(branches: [Branch<Value>], path: [Version]) -> Bool {
  opaque
  every branch in branches { branch.leaves(path) }
}

// No two branches have a result of the same steps.
spec fn are_distinct<Value: Owned>(branches: [Branch<Value>]) -> Bool {
  opaque
  every later in 0..branches.size {
    every earlier in 0..later { branches[earlier].shares_nothing_with(branches[later]) }
  }
}

spec fn Branch.shares_nothing_with(self, other: Branch<Value>) -> Bool {
  opaque
  every mine in @batch.checkpoints {
    every theirs in other.batch.checkpoints { not identical(mine.made_by, theirs.made_by) }
  }
}

spec fn Branch.is_part_of(self, whole: Branch<Value>) -> Bool {
  @fork == whole.fork
    and identical(@tail, whole.tail)
    and is_subset(@batch.checkpoints, whole.batch.checkpoints)
}

spec fn are_parts<Value: Owned>(parts: [Branch<Value>], wholes: [Branch<Value>]) -> Bool {
  parts.size == wholes.size and every index, part in parts { part.is_part_of(wholes[index]) }
}
