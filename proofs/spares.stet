// Lemmas about the branches of spare results.

part of spares

pub proof fn spare_is_not_valid<Value: Owned>(
  spares: Spares<Value>,
  checkpoint: Checkpoint<Value>,
) {
  claim if spares.holds(checkpoint) {
    not checkpoint.is_on(spares.path) and checkpoint.made_by.size == checkpoint.depth
  }
}

// Freeing some results keeps the rules that the branches follow.
proof fn parts_are_sound<Value: Owned>(
  parts: [Branch<Value>],
  wholes: [Branch<Value>],
  path: [Version],
) {
  require are_parts(parts, wholes), all_leave(wholes, path), are_distinct(wholes)
  claim all_leave(parts, path) and are_distinct(parts)
  claim every spare: Checkpoint<Value> {
    if any_holds(parts, spare) { any_holds(wholes, spare) }
  }
}

// Results that were valid until now can't be among the spares already.
proof fn one_more_branch<Value: Owned>(
  branch: Branch<Value>,
  others: [Branch<Value>],
  before: [Version],
  after: [Version],
) {
  require branch.leaves(after), all_leave(others, after), are_distinct(others)
  require every checkpoint in branch.batch.checkpoints { checkpoint.is_on(before) }
  require every spare: Checkpoint<Value> {
    if any_holds(others, spare) {
      not spare.is_on(before) and spare.made_by.size == spare.depth
    }
  }

  claim all_leave([branch] + others, after) and are_distinct([branch] + others)
  claim every spare: Checkpoint<Value> {
    any_holds([branch] + others, spare)
      == (includes(branch.batch.checkpoints, spare) or any_holds(others, spare))
  }

  prove every other in others {
    every spare in other.batch.checkpoints { any_holds(others, spare) }
  }
}
