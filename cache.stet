// The results that are being retained, and the budget that they have to fit in.

must only panic explicitly

// A retained result. Its depth is the number of enabled steps that were run to make it, so it
// doesn't depend on where the disabled steps are.
pub data Checkpoint<Value: Owned> { depth: Size, size: Size, value: Frozen<Value> }

// The checkpoints are in order of depth.
pub type Cache<Value: Owned> {
  pub readonly budget: Size,
  pub readonly checkpoints: List<Checkpoint<Value>>,
}

pub fn Cache.new(budget: Size) -> Cache<Value> { Cache { budget, checkpoints: [] } }

pub fn Cache.used(self) -> Int { @checkpoints.sum(checkpoint => checkpoint.size) }

// Retains a result if there's room. It has to be deeper than all the others.
pub fn Cache.offer(edit self, take checkpoint: Checkpoint<Value>) {
  if checkpoint.size <= @budget - @used() { @checkpoints.push(checkpoint) }
}

// Drops each result that was made by more than this many steps.
pub fn Cache.forget_deeper_than(edit self, depth: Size) {
  @checkpoints.retain(checkpoint => checkpoint.depth <= depth)
}
