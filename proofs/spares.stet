// Lemmas about the batches of spare results.

part of spares

proof fn spare_is_not_valid<Value: Owned>(spares: Spares<Value>, checkpoint: Checkpoint<Value>) {
  claim if spares.holds(checkpoint) {
    not checkpoint.is_on(spares.path) and checkpoint.made_by.size == checkpoint.depth
  }
}

// Freeing some results keeps the rules that the batches follow.
proof fn parts_are_sound<Value: Owned>(
  parts: [Batch<Value>],
  wholes: [Batch<Value>],
  path: [Version],
) {
  require are_parts(parts, wholes), all_leave(wholes, path), are_distinct(wholes)
  claim all_leave(parts, path) and are_distinct(parts)
  claim every spare: Checkpoint<Value> {
    if any_holds(parts, spare) { any_holds(wholes, spare) }
  }
}

// Results that were valid until now can't be among the spares already.
proof fn one_more_batch<Value: Owned>(
  batch: Batch<Value>,
  others: [Batch<Value>],
  before: [Version],
  after: [Version],
) {
  require batch.leaves(after), all_leave(others, after), are_distinct(others)
  require every checkpoint in batch.results.checkpoints { checkpoint.is_on(before) }
  require every spare: Checkpoint<Value> {
    if any_holds(others, spare) {
      not spare.is_on(before) and spare.made_by.size == spare.depth
    }
  }

  claim all_leave([batch] + others, after) and are_distinct([batch] + others)
  claim every spare: Checkpoint<Value> {
    any_holds([batch] + others, spare)
      == (includes(batch.results.checkpoints, spare) or any_holds(others, spare))
  }

  prove every other in others {
    every spare in other.results.checkpoints { any_holds(others, spare) }
  }
}
