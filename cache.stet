// The results that are being retained, and the budget that they have to fit in.

must only panic explicitly

import ./recipe { Version }
import ./retention { Checkpoint, has_survival, is_in_order, is_selection, size_of, total_size }
import ./spares { Spares }

pub type Cache<Value: Owned> {
  pub readonly budget: Size,
  pub readonly checkpoints: List<Checkpoint<Value>>,
  // These only get the room that the valid results leave.
  pub readonly spares: Spares<Value>,
}
  // The retained results never exceed the budget.
  claim size_of(@checkpoints) <= @budget
  claim is_in_order(@checkpoints)

pub fn Cache.new(budget: Size, take path: List<Version>) -> Cache<Value> {
  Cache { budget, checkpoints: [], spares: Spares.new(path) }
}

// Retains a result if there's room, or if it's worth more than those that it would replace. It has
// to be deeper than all the others.
pub fn Cache.offer(edit self, take checkpoint: Checkpoint<Value>, survival: [F64]) {
  proved require every other in @checkpoints { other.depth < checkpoint.depth }
  proved require checkpoint.depth < survival.size
  claim is_selection(@checkpoints, old @checkpoints + [old checkpoint], @budget)
  claim if size_of(old @checkpoints) + (old checkpoint).size <= @budget {
    identical(@checkpoints, old @checkpoints + [old checkpoint])
  }

  claim @budget == old @budget

  @checkpoints = retention.select(@checkpoints + [checkpoint], @budget, survival)
  if @spares.size > 0 { @spares.fit(@budget - total_size(@checkpoints)) }
}

pub fn Cache.set_budget(edit self, budget: Size, survival: [F64]) {
  proved require has_survival(@checkpoints, survival)
  claim is_selection(@checkpoints, old @checkpoints, budget) and @budget == budget
  claim if size_of(old @checkpoints) <= budget { identical(@checkpoints, old @checkpoints) }

  @checkpoints = retention.select(@checkpoints, budget, survival)
  @spares.fit(budget - total_size(@checkpoints))
  @budget = budget
}

// Notes that the enabled steps after the first `depth` of them are now `later`. The results that
// stop being valid become spare, and the spares that are valid again are retained.
pub fn Cache.follow(edit self, depth: Size, later: [Version]) {
  require depth <= @spares.path.size

  shared = @spares.path[depth..].common_prefix(later).size
  kept = depth + shared
  count = @checkpoints.partition_point(checkpoint => checkpoint.depth <= kept)
  stale = @checkpoints.split_off(count)
  @checkpoints.append(@spares.follow(kept, later[shared..], stale))
}

// Frees each spare that can't come back, now that these versions are gone for good.
pub fn Cache.forget(edit self, lost: Set<Version>) { @spares.forget(lost) }
