// A result that the stack holds on to, and lists of those.

must only panic explicitly

import ./recipe { Version }

// A result that's retained or spare. Its depth is the number of enabled steps that were run to make
// it, so it doesn't depend on where the disabled steps are.
pub data Checkpoint<Value: Owned> {
  depth: Size,
  size: Size,
  // The cost of all of those steps. It's a float so that no total can overflow.
  total_cost: F64,
  value: Frozen<Value>,
  // The versions of those steps.
  made_by: ProofOnly<List<Version>> = proof_only([]),
}

pub fn in_order<Value: Owned>(
  take checkpoints: List<Checkpoint<Value>>,
) -> List<Checkpoint<Value>> {
  proved require have_distinct_depths(checkpoints)
  claim is_in_order(result) and size_of(result) == size_of(old checkpoints)
  claim is_subset(result, old checkpoints) and is_subset(old checkpoints, result)

  checkpoints.sort_by(checkpoint => checkpoint.depth)
  checkpoints
}

pub fn total_size<Value: Owned>(checkpoints: [Checkpoint<Value>]) -> Int {
  proved require size_of(checkpoints) <= Int.max_value()

  checkpoints.sum(checkpoint => checkpoint.size)
}

// The claims are written in terms of these definitions.

// The steps that made the result are the first of these, so it's valid when these are enabled.
pub spec fn Checkpoint.is_on(self, path: [Version]) -> Bool {
  1 <= @depth <= path.size and identical(@made_by[..], path[..@depth])
}

pub spec fn size_of<Value: Owned>(checkpoints: [Checkpoint<Value>]) -> Int {
  checkpoints.sum(checkpoint => checkpoint.size)
}

pub spec fn is_in_order<Value: Owned>(checkpoints: [Checkpoint<Value>]) -> Bool {
  every later in 0..checkpoints.size {
    every earlier in 0..later { checkpoints[earlier].depth < checkpoints[later].depth }
  }
}

pub spec fn have_distinct_depths<Value: Owned>(checkpoints: [Checkpoint<Value>]) -> Bool {
  every later in 0..checkpoints.size {
    every earlier in 0..later { checkpoints[earlier].depth != checkpoints[later].depth }
  }
}

pub spec fn includes<Value: Owned>(
  checkpoints: [Checkpoint<Value>],
  wanted: Checkpoint<Value>,
) -> Bool {
  any checkpoint in checkpoints { identical(checkpoint, wanted) }
}

pub spec fn is_subset<Value: Owned>(part: [Checkpoint<Value>], whole: [Checkpoint<Value>]) -> Bool {
  every checkpoint in part { includes(whole, checkpoint) }
}
