// The results that are being retained, and the budget that they have to fit in.

must only panic explicitly

import ./recipe { Version }
import ./retention { Checkpoint, has_survival, is_in_order, is_selection, size_of }

pub type Cache<Value: Owned> {
  pub readonly budget: Size,
  pub readonly checkpoints: List<Checkpoint<Value>>,
  // The versions of the enabled steps, in order.
  path: List<Version>,
}
  // The retained results never exceed the budget.
  claim size_of(@checkpoints) <= @budget
  claim is_in_order(@checkpoints)

pub fn Cache.new(budget: Size, take path: List<Version>) -> Cache<Value> {
  Cache { budget, checkpoints: [], path }
}

// Retains a result if there's room, or if it's worth more than those that it would replace. It has
// to be deeper than all the others.
pub fn Cache.offer(edit self, take checkpoint: Checkpoint<Value>, survival: [F64]) {
  proved require every other in @checkpoints { other.depth < checkpoint.depth }
  proved require checkpoint.depth < survival.size
  claim is_selection(@checkpoints, old @checkpoints + [old checkpoint], @budget)
  claim if size_of(old @checkpoints) + (old checkpoint).size <= @budget {
    identical(@checkpoints, old @checkpoints + [old checkpoint])
  }

  claim @budget == old @budget

  @checkpoints = retention.select(@checkpoints + [checkpoint], @budget, survival)
}

pub fn Cache.set_budget(edit self, budget: Size, survival: [F64]) {
  proved require has_survival(@checkpoints, survival)
  claim is_selection(@checkpoints, old @checkpoints, budget) and @budget == budget
  claim if size_of(old @checkpoints) <= budget { identical(@checkpoints, old @checkpoints) }

  @checkpoints = retention.select(@checkpoints, budget, survival)
  @budget = budget
}

// Notes that the enabled steps after the first `depth` of them are now `later`. A result stays
// valid if the steps that made it are still the first.
pub fn Cache.follow(edit self, depth: Size, later: [Version]) {
  require depth <= @path.size

  shared = @path[depth..].common_prefix(later).size
  @checkpoints.retain(checkpoint => checkpoint.depth <= depth + shared)
  @path.truncate(depth)
  @path.extend(later)
}
