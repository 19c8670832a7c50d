// One quality's results, both retained and spare, and the budget that they have to fit in together.

must only panic explicitly

import ./batch { parts_at }
import ./checkpoint { Checkpoint, includes, is_in_order, size_of, total_size }
import ./recipe { Version, are_known }
import ./retention {
  Priorities, has_each_pinned_result, is_selection, pinned_size_of, puts_pins_first,
}
import ./spares { Spares }

pub type Cache<Value: Owned> {
  pub readonly budget: Size,
  // The retained results, which are all valid, in order of depth.
  pub readonly checkpoints: List<Checkpoint<Value>>,
  // The room that the valid results leave, which is all that the spares get.
  room: Size,
  pub readonly spares: Spares<Value>,
}
  // Valid and spare results together never exceed the budget.
  claim size_of(@checkpoints) + @spares.size <= @budget
  claim @room == @budget - size_of(@checkpoints)
  claim is_in_order(@checkpoints)
  claim every checkpoint in @checkpoints { checkpoint.is_on(@spares.path) }
  claim every spare: Checkpoint<Value> { not (@spares.holds(spare) and spare.is_on(@spares.path)) }

pub fn Cache.new(budget: Size, path: ProofOnly<List<Version>>) -> Cache<Value> {
  Cache { budget, checkpoints: [], room: budget, spares: Spares.new(path) }
}

// Retains a result if there's room, or if it comes before those that it would replace, by its pin
// or its worth. It has to be deeper than the other retained ones. The spares then keep the room
// that's left. Call `pack` after the last offer.
pub fn Cache.offer(edit self, take checkpoint: Checkpoint<Value>, priorities: Priorities) {
  spec pinned = priorities.pinned
  proved require every other in @checkpoints { other.depth < checkpoint.depth }
  proved require checkpoint.depth < priorities.survival.size, checkpoint.is_on(@spares.path)
  claim is_selection(@checkpoints, old @checkpoints + [old checkpoint], @budget)
  claim puts_pins_first(@checkpoints, old @checkpoints + [old checkpoint], @budget, pinned)
  claim if size_of(old @checkpoints) + (old checkpoint).size <= @budget {
    identical(@checkpoints, old @checkpoints + [old checkpoint])
  }

  // While the pinned results fit, a series of offers keeps them all.
  spec needed = pinned_size_of(old @checkpoints, pinned)
    + if pinned.has((old checkpoint).depth) { (old checkpoint).size } else { 0 }
  claim if needed <= @budget { pinned_size_of(@checkpoints, pinned) == needed }
  claim every held: List<Checkpoint<Value>> {
    every skipped: Int {
      if needed <= @budget
          and has_each_pinned_result(
            old @checkpoints,
            pinned,
            held,
            skipped,
            (old checkpoint).depth - 1,
          ) {
        has_each_pinned_result(@checkpoints, pinned, held, skipped, (old checkpoint).depth)
      }
    }
  }

  claim @budget == old @budget and @spares.is_part_of(old @spares)

  // This runs after every step, so it only goes through the others if one of them may have to go.
  if checkpoint.size <= @room {
    @room -= checkpoint.size
    @checkpoints.push(checkpoint)
  } else {
    @checkpoints = retention.select(@checkpoints + [checkpoint], @budget, priorities)
    @room = room_beside(@checkpoints, @budget)
  }

  @spares.fit(@room)
}

// Gives back the memory of the spares that a series of offers freed. It would be too slow to do
// after each.
pub fn Cache.pack(edit self) {
  claim identical(@checkpoints, old @checkpoints) and @budget == old @budget
  claim @spares.is_part_of(old @spares)

  @spares.pack()
}

pub fn Cache.set_budget(edit self, budget: Size, priorities: Priorities) {
  proved require priorities.covers(@checkpoints)
  claim is_selection(@checkpoints, old @checkpoints, budget) and @budget == budget
  claim puts_pins_first(@checkpoints, old @checkpoints, budget, priorities.pinned)
  claim if size_of(old @checkpoints) <= budget { identical(@checkpoints, old @checkpoints) }
  claim @spares.is_part_of(old @spares)

  @checkpoints = retention.select(@checkpoints, budget, priorities)
  @room = room_beside(@checkpoints, budget)
  @spares.fit(@room)
  @spares.pack()
  @budget = budget
}

// Follows an edit, an undo or a redo, which makes the path `path[..kept] + added`. The versions in
// `lost` are gone for good.
pub fn Cache.follow(edit self, path: [Version], kept: Size, added: [Version], lost: Set<Version>) {
  proved require identical(path, @spares.path[..]), parts_at(path, kept, added)
  claim identical(@spares.path[..], path[..kept] + added) and @budget == old @budget
  claim @spares.batch_count() <= 200
  claim every checkpoint: Checkpoint<Value> {
    if @holds(checkpoint) { (old self).holds(checkpoint) }
  }

  claim every checkpoint: Checkpoint<Value> {
    if (old self).holds(checkpoint) and checkpoint.is_on(@spares.path) {
      includes(@checkpoints, checkpoint)
    }
  }

  claim every depth in 0..=kept { identical(@up_to(depth), (old self).up_to(depth)) }
  claim if identical(@spares.path, old @spares.path) { identical(@checkpoints, old @checkpoints) }

  // The order matters. A result that a lost version made has to be spare before it can be freed.
  @exchange_results(path, kept, added)
  @free_spares(lost)
}

// The results that stop being valid become spare, and the spares that are valid again are retained.
fn Cache.exchange_results(edit self, path: [Version], kept: Size, added: [Version]) {
  proved require identical(path, @spares.path[..]), parts_at(path, kept, added)
  claim identical(@spares.path[..], path[..kept] + added) and @budget == old @budget
  claim every checkpoint: Checkpoint<Value> { @holds(checkpoint) == (old self).holds(checkpoint) }
  claim every depth in 0..=kept { identical(@up_to(depth), (old self).up_to(depth)) }
  claim if identical(@spares.path, old @spares.path) { identical(@checkpoints, old @checkpoints) }

  count = @checkpoints.partition_point(checkpoint => checkpoint.depth <= kept)
  stale = @checkpoints.split_off(count)
  @room += total_size(stale)
  revived = @spares.follow(path, kept, added, stale)
  @room -= total_size(revived)
  @checkpoints.append(revived)
  prove every spare: Checkpoint<Value> { not (@spares.holds(spare) and spare.is_on(@spares.path)) }
}

// Frees each spare that can't come back, now that these versions are gone for good. Only the
// batches that still have spares after that count toward the limit.
fn Cache.free_spares(edit self, lost: Set<Version>) {
  claim identical(@checkpoints, old @checkpoints) and @budget == old @budget
  claim @spares.is_part_of(old @spares) and @spares.batch_count() <= 200

  @spares.forget(lost)
  @spares.limit_batches()
}

// Where the other quality has spares for the same list, one copy of its steps serves both.
pub fn Cache.share_tails(edit self, other: Cache<Value>) {
  claim identical(self, old self)

  @spares.share_tails(other.spares)
}

fn room_beside<Value: Owned>(checkpoints: [Checkpoint<Value>], budget: Size) -> Size {
  proved require size_of(checkpoints) <= budget

  budget - total_size(checkpoints)
}

// The claims are written in terms of these definitions.

pub spec fn Cache.holds(self, checkpoint: Checkpoint<Value>) -> Bool {
  includes(@checkpoints, checkpoint) or @spares.holds(checkpoint)
}

// The valid results that were made by at most this many steps.
pub spec fn Cache.up_to(self, depth: Int) -> [Checkpoint<Value>] {
  @checkpoints.filter(checkpoint => checkpoint.depth <= depth)
}

// Only the first `count` versions have had a part in its results.
pub spec fn Cache.is_older_than(self, count: Int) -> Bool {
  opaque
  every checkpoint: Checkpoint<Value> {
    if @holds(checkpoint) { are_known(checkpoint.made_by, count) }
  }
}
