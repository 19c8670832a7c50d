// The results that are being retained, and the budget that they have to fit in.

must only panic explicitly

import ./retention { Checkpoint }

// The checkpoints are in order of depth.
pub type Cache<Value: Owned> {
  pub readonly budget: Size,
  pub readonly checkpoints: List<Checkpoint<Value>>,
}

pub fn Cache.new(budget: Size) -> Cache<Value> { Cache { budget, checkpoints: [] } }

// Retains a result if there's room, or if it's worth more than those that it would replace. It has
// to be deeper than all the others.
pub fn Cache.offer(edit self, take checkpoint: Checkpoint<Value>, survival: [F64]) {
  @checkpoints = retention.select(@checkpoints + [checkpoint], @budget, survival)
}

pub fn Cache.set_budget(edit self, budget: Size, survival: [F64]) {
  @checkpoints = retention.select(@checkpoints, budget, survival)
  @budget = budget
}

// Drops each result that was made by more than this many steps.
pub fn Cache.forget_deeper_than(edit self, depth: Size) {
  @checkpoints.retain(checkpoint => checkpoint.depth <= depth)
}
