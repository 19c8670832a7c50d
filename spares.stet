// Results that have stopped being valid, and are kept in case their steps come back.

must only panic explicitly

part proofs/spares

import ./batch { Batch, parts_at }
import ./checkpoint {
  Checkpoint, have_distinct_depths, in_order, includes, is_in_order, is_subset, size_of, total_size,
}
import ./recipe { Version }

// Each edit goes through all the batches, so with no limit a long session would keep slowing down.
const max_batches = 200

pub type Spares<Value: Owned> {
  // The stack's path, which is the versions of its enabled steps. Only the claims need it here.
  pub readonly path: ProofOnly<List<Version>>,
  // The most recently valid is first.
  batches: List<Batch<Value>>,
  pub readonly size: Size,
  change_count: Int = 0,
}
  claim @size == size_of_all(@batches)
  claim all_leave(@batches, @path)
  claim are_distinct(@batches)

pub fn Spares.new(path: ProofOnly<List<Version>>) -> Spares<Value> {
  claim identical(result.path, path) and result.size == 0
  claim every spare: Checkpoint<Value> { not result.holds(spare) }

  Spares { path, batches: [], size: 0 }
}

// Notes that the path is about to become `path[..kept] + added`. It takes the results that this
// makes stale, and returns those that it makes valid again, in order of depth.
pub fn Spares.follow(
  edit self,
  path: [Version],
  kept: Size,
  added: [Version],
  take stale: List<Checkpoint<Value>>,
) -> List<Checkpoint<Value>> {
  proved require identical(path, @path[..]), parts_at(@path, kept, added), is_in_order(stale)
  proved require every checkpoint in stale { checkpoint.is_on(@path) and checkpoint.depth > kept }
  proved require @size + size_of(stale) <= Size.largest()
  claim identical(@path[..], (old @path)[..kept] + added)
  claim is_in_order(result)
  claim every checkpoint in result { checkpoint.is_on(@path) and checkpoint.depth > kept }

  // Results only change sides.
  claim @size + size_of(result) == old @size + size_of(old stale)
  claim every checkpoint: Checkpoint<Value> {
    (@holds(checkpoint) or includes(result, checkpoint))
      == ((old self).holds(checkpoint) or includes(old stale, checkpoint))
  }

  revived = in_order(revive(edit @batches, path, kept, added))
  @size = @size - total_size(revived) + total_size(stale)
  if not stale.is_empty() {
    batch = Batch.new(path, kept, proof_only(added), stale, @change_count)
    prove every checkpoint: Checkpoint<Value> {
      if any_holds(@batches, checkpoint) {
        not checkpoint.is_on(@path) and checkpoint.made_by.size == checkpoint.depth
      }
    } by {
      spare_is_not_valid(old self, checkpoint)
    }

    proof one_more_batch(batch, @batches, @path, @path[..kept] + added)
    @batches.insert(0, batch)
  }

  @change_count += 1
  @path = proof_only(path[..kept] + added)
  drop_empty(edit @batches, @path)
  revived
}

// Takes the spares in turn, and keeps each one that fits the room that's left.
pub fn Spares.fit(edit self, room: Size) {
  claim @size <= room and @is_part_of(old self)
  claim if old @size <= room { identical(self, old self) }

  if @size <= room { return }

  // This runs after every step, so it skips the newest batches, as far as they all fit whole.
  var start = @batches.size, used = @size
  while used > room {
    invariant 0 <= start <= @batches.size and used == size_of_all(@batches[..start])

    start -= 1
    used -= @batches[start].results.size
  }

  for index in start..@batches.size {
    invariant used == size_of_all(@batches[..index]) and used <= room

    @batches[index].results.fit(room - used)
    used += @batches[index].results.size
  }

  @size = used
  proof parts_are_sound(@batches, old @batches, @path)
  drop_empty(edit @batches, @path)
}

// Gives back the memory that a series of calls of `fit` left unused.
pub fn Spares.pack(edit self) {
  claim @size == old @size and @is_part_of(old self)

  for edit batch in @batches { batch.results.pack() }
}

// Frees each spare that one of these versions helped to make. None of them is on the path.
pub fn Spares.forget(edit self, lost: Set<Version>) {
  claim @size <= old @size and @is_part_of(old self)

  if lost.is_empty() { return }
  for index in 0..@batches.size {
    invariant are_parts(@batches, old @batches)
    invariant identical(@batches[index..], (old @batches)[index..])
    invariant @size == size_of_all(@batches) and @size <= old @size

    @size -= @batches[index].forget(lost)
  }

  proof parts_are_sound(@batches, old @batches, @path)
  drop_empty(edit @batches, @path)
}

// Frees the oldest batches, whatever their size, if there are too many.
pub fn Spares.limit_batches(edit self) {
  claim @batch_count() <= 200 and @size <= old @size and @is_part_of(old self)

  while @batches.size > max_batches and @batches.pop() is some(oldest) {
    invariant @batches.size <= old @batches.size
      and identical(@batches[..], (old @batches)[..@batches.size])

    @size -= oldest.results.size
  }
}

// Where the other quality has a batch from the same change, one copy of the tail serves both.
pub fn Spares.share_tails(edit self, other: Spares<Value>) {
  claim identical(self, old self)

  var index = 0
  for edit batch in @batches {
    while index < other.batches.size and other.batches[index].made_at > batch.made_at { index += 1 }

    // The tails are quick to compare if they're already shared.
    twin = other.batches.get(index) else return
    if twin.made_at == batch.made_at and twin.tail == batch.tail { batch.tail = twin.tail }
  }
}

// Moves each batch to a new path, which is `path[..kept] + added`, and takes out what's on that.
fn revive<Value: Owned>(
  edit batches: List<Batch<Value>>,
  path: [Version],
  kept: Size,
  added: [Version],
) -> List<Checkpoint<Value>> {
  spec next = path[..kept] + added
  spec before = old batches
  proved require parts_at(path, kept, added), all_leave(batches, path), are_distinct(batches)
  claim all_leave(batches, next) and are_distinct(batches)
  claim have_distinct_depths(result)
  claim every checkpoint in result { checkpoint.is_on(next) and checkpoint.depth > kept }
  claim size_of_all(batches) + size_of(result) == size_of_all(before)
  claim every checkpoint: Checkpoint<Value> {
    (any_holds(batches, checkpoint) or includes(result, checkpoint))
      == any_holds(before, checkpoint)
  }

  var revived = List<Checkpoint<Value>>()
  for index in 0..batches.size {
    // Each batch so far has moved to the new path, and has only lost results.
    invariant every done in 0..index {
      batches[done].leaves(next)
        and is_subset(batches[done].results.checkpoints, before[done].results.checkpoints)
    }

    invariant have_distinct_depths(revived)
    invariant every checkpoint in revived { checkpoint.is_on(next) and checkpoint.depth > kept }
    invariant every checkpoint in revived {
      any done in 0..index { includes(before[done].results.checkpoints, checkpoint) }
    }

    batches[index].move_fork(path, kept, added)
    valid = batches[index].take_valid(proof_only(next))
    prove is_subset(valid, before[index].results.checkpoints) and is_in_order(valid)
    prove every done in 0..index { before[done].shares_nothing_with(before[index]) }
    prove every earlier in revived {
      every later in valid { not identical(earlier.made_by, later.made_by) }
    }

    revived.append(valid)
  }

  revived
}

fn drop_empty<Value: Owned>(edit batches: List<Batch<Value>>, path: ProofOnly<List<Version>>) {
  proved require all_leave(batches, path), are_distinct(batches)
  claim all_leave(batches, path) and are_distinct(batches)
  claim size_of_all(batches) == size_of_all(old batches) and batches.size <= old batches.size
  claim every spare: Checkpoint<Value> {
    any_holds(batches, spare) == any_holds(old batches, spare)
  }

  batches.retain(batch => not batch.results.is_empty())
}

// The claims are written in terms of these definitions.

pub spec fn Spares.holds(self, checkpoint: Checkpoint<Value>) -> Bool {
  any_holds(@batches, checkpoint)
}

pub spec fn Spares.batch_count(self) -> Int { @batches.size }

// Some spares may have been freed, and nothing else has changed.
pub spec fn Spares.is_part_of(self, whole: Spares<Value>) -> Bool {
  identical(@path, whole.path)
    and @batch_count() <= whole.batch_count()
    and every spare: Checkpoint<Value> {
      if @holds(spare) { whole.holds(spare) }
    }
}

spec fn any_holds<Value: Owned>(batches: [Batch<Value>], checkpoint: Checkpoint<Value>) -> Bool {
  opaque
  any batch in batches { includes(batch.results.checkpoints, checkpoint) }
}

spec fn size_of_all<Value: Owned>(batches: [Batch<Value>]) -> Int {
  batches.sum(batch => size_of(batch.results.checkpoints))
}

spec fn all_leave<Value: Owned>(batches: [Batch<Value>], path: [Version]) -> Bool {
  opaque
  every batch in batches { batch.leaves(path) }
}

// No two batches have a result of the same steps.
spec fn are_distinct<Value: Owned>(batches: [Batch<Value>]) -> Bool {
  opaque
  every later in 0..batches.size {
    every earlier in 0..later { batches[earlier].shares_nothing_with(batches[later]) }
  }
}

spec fn are_parts<Value: Owned>(parts: [Batch<Value>], wholes: [Batch<Value>]) -> Bool {
  parts.size == wholes.size and every index, part in parts { part.is_part_of(wholes[index]) }
}
