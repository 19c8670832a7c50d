// Chooses which valid results to retain when they don't all fit. The spares have no say in that.
//
// After an edit, work resumes from the deepest result that the edit left valid, which saves the
// cost of making that result. So a set of results is worth what it saves, averaged over the edits
// that may come next. Finding the best set is a knapsack problem, so this is a greedy search.
// Pinned results get their room first, and the search is among the others.
//
// Checkpoints are in order of depth throughout.

must only panic explicitly

import ./checkpoint { Checkpoint, in_order, includes, is_in_order, is_subset, size_of, total_size }
import ./eviction { Candidate, drop_order }
import ./pins { PinnedDepths }

// All that a choice goes by, apart from the results themselves.
pub data Priorities {
  // For each depth, in proportion to the chance that the next edit leaves such a result valid.
  survival: Frozen<List<F64>>,
  pinned: PinnedDepths,
}

fn Priorities.without_pins(self) -> Priorities {
  Priorities { survival: @survival, pinned: PinnedDepths.empty() }
}

// Returns the checkpoints that are worth retaining, out of those that are offered.
pub fn select<Value: Owned>(
  offered: [Checkpoint<Value>],
  budget: Size,
  priorities: Priorities,
) -> List<Checkpoint<Value>> {
  proved require is_in_order(offered), priorities.covers(offered)
  proved require size_of(offered) <= Int.max_value()
  claim is_selection(result, offered, budget)
  claim if size_of(offered) <= budget { identical(result[..], offered) }
  claim puts_pins_first(result, offered, budget, priorities.pinned)
  claim never panics
  claim terminates

  if total_pinned_size(offered, priorities.pinned) <= budget {
    return select_beside_pins(offered, budget, priorities)
  }

  select_beside_pins(without_excess_pins(offered, budget, priorities), budget, priorities)
}

// The budget outranks the pins, so this drops pinned checkpoints until those fit. They're weighed
// against each other alone, so that no unpinned one has a say in which of them go.
fn without_excess_pins<Value: Owned>(
  offered: [Checkpoint<Value>],
  budget: Size,
  priorities: Priorities,
) -> List<Checkpoint<Value>> {
  spec pinned = priorities.pinned
  proved require is_in_order(offered), priorities.covers(offered)
  proved require size_of(offered) <= Int.max_value(), pinned_size_of(offered, pinned) > budget
  claim is_in_order(result) and is_subset(result, offered) and size_of(result) <= size_of(offered)
  claim pinned_size_of(result, pinned) <= budget
  claim every checkpoint in offered {
    includes(result, checkpoint)
      or (pinned.has(checkpoint.depth)
        and pinned_size_of(result, pinned) + checkpoint.size > budget)
  }

  rivals = offered.filter(checkpoint => priorities.pinned.has(checkpoint.depth))
  unpinned = offered.filter(checkpoint => not priorities.pinned.has(checkpoint.depth))
  winners = select_beside_pins(rivals, budget, priorities.without_pins())
  spec used = size_of(winners)
  prove every checkpoint in winners { pinned.has(checkpoint.depth) }
  prove pinned_size_of(winners, pinned) == used
  prove pinned_size_of(unpinned, pinned) == 0
  prove is_in_order(unpinned)
  prove size_of(unpinned) + pinned_size_of(offered, pinned) == size_of(offered)
  prove every checkpoint in unpinned { not pinned.has(checkpoint.depth) }
  left = in_order(winners + unpinned)
  prove pinned_size_of(left, pinned) == used
  left
}

// Keeps all the pinned checkpoints, and chooses among the others for the room that's left.
fn select_beside_pins<Value: Owned>(
  offered: [Checkpoint<Value>],
  budget: Size,
  priorities: Priorities,
) -> List<Checkpoint<Value>> {
  spec pinned = priorities.pinned
  proved require is_in_order(offered), priorities.covers(offered)
  proved require size_of(offered) <= Int.max_value(), pinned_size_of(offered, pinned) <= budget
  claim is_selection(result, offered, budget)
  claim if size_of(offered) <= budget { identical(result[..], offered) }
  claim keeps_all_pinned(result, offered, pinned)

  room = budget - total_pinned_size(offered, priorities.pinned)
  candidates =
    offered.filter(checkpoint => checkpoint.size <= room or priorities.pinned.has(checkpoint.depth))
  prove pinned_size_of(candidates, pinned) == pinned_size_of(offered, pinned)
  excess = total_size(candidates) - budget
  if excess <= 0 { return candidates }

  single = cheapest_to_drop(candidates, excess, priorities, min_size: excess)
    else return drop_until_fit(candidates, budget, priorities)
  var direct = copy candidates
  _ = direct.remove(single)
  prove pinned_size_of(direct, pinned) == pinned_size_of(offered, pinned)
  prove is_selection(direct, offered, budget) and keeps_all_pinned(direct, offered, pinned)

  // Usually the cheapest of all frees enough by itself, and there's no need to rank the others.
  if cheapest_to_drop(candidates, excess, priorities, min_size: 1) == single { return direct }

  // Dropping the cheapest first can lose more in all than dropping one that frees enough by itself.
  gradual = drop_until_fit(candidates, budget, priorities)
  if expected_saving(direct, priorities) > expected_saving(gradual, priorities) {
    direct
  } else {
    gradual
  }
}

fn drop_until_fit<Value: Owned>(
  offered: [Checkpoint<Value>],
  budget: Size,
  priorities: Priorities,
) -> List<Checkpoint<Value>> {
  spec pinned = priorities.pinned
  proved require is_in_order(offered), priorities.covers(offered)
  proved require size_of(offered) <= Int.max_value(), pinned_size_of(offered, pinned) <= budget
  claim is_selection(result, offered, budget) and keeps_all_pinned(result, offered, pinned)

  candidates = List.filled_by(offered.size, index => candidate_at(offered, index, priorities))
  dropped = drop_order(candidates, total_size(offered) - budget)
  var is_dropped = List.filled(offered.size, false)
  for index in dropped {
    invariant every other in 0..offered.size { not is_dropped[other] or dropped.has(other) }

    is_dropped[index] = true
  }

  var turns = List<Size>()
  for index in 0..offered.size {
    invariant every earlier in 0..index { turns.has(earlier) or dropped.has(earlier) }

    if not is_dropped[index] { turns.push(index) }
  }

  // A large one may have freed enough room for smaller ones that were dropped before it.
  fill(offered, budget, priorities.pinned, turns + dropped.reversed())
}

data Choice<Value: Owned> { checkpoint: Checkpoint<Value>, is_kept: Bool }

// Keeps the pinned checkpoints. Then it takes the others in turn, by their indexes, and keeps each
// one that there's still room for.
fn fill<Value: Owned>(
  offered: [Checkpoint<Value>],
  budget: Size,
  pinned: PinnedDepths,
  turns: [Size],
) -> List<Checkpoint<Value>> {
  proved require is_in_order(offered), pinned_size_of(offered, pinned) <= budget
  proved require every index in turns { index < offered.size }
  proved require every index in 0..offered.size { turns.has(index) }
  claim is_selection(result, offered, budget) and keeps_all_pinned(result, offered, pinned)

  var choices =
    offered.map(checkpoint => Choice { checkpoint, is_kept: pinned.has(checkpoint.depth) })
  var room = budget - total_pinned_size(offered, pinned)
  for done, index in turns {
    invariant identical(choices.map(choice => choice.checkpoint)[..], offered)
    invariant every choice in choices { choice.is_kept or not pinned.has(choice.checkpoint.depth) }
    invariant room >= 0
    invariant room
      == budget - choices.sum(choice => if choice.is_kept { choice.checkpoint.size } else { 0 })
    invariant every earlier in turns[..done] {
      choices[earlier].is_kept or offered[earlier].size > room
    }

    if choices[index].is_kept or offered[index].size > room { continue }
    choices[index].is_kept = true
    room -= offered[index].size
  }

  choices.filter(choice => choice.is_kept).map(choice => choice.checkpoint)
}

// Returns the index of the unpinned checkpoint whose loss costs least for each unit of room that it
// frees. Room beyond the excess isn't needed, so it earns a large checkpoint no discount.
fn cheapest_to_drop<Value: Owned>(
  checkpoints: [Checkpoint<Value>],
  excess: Int,
  priorities: Priorities,
  min_size: Int,
) -> Size? {
  proved require priorities.covers(checkpoints)
  claim if result is some(index) {
    index < checkpoints.size
      and checkpoints[index].size >= min_size
      and not priorities.pinned.has(checkpoints[index].depth)
  }

  claim if result is none {
    every checkpoint in checkpoints {
      checkpoint.size < min_size or priorities.pinned.has(checkpoint.depth)
    }
  }

  var cheapest: Size? = none, lowest_price = 0.0
  for index, checkpoint in checkpoints {
    if checkpoint.size < min_size { continue }
    price = candidate_at(checkpoints, index, priorities).worth() / F64(min(checkpoint.size, excess))
    if (cheapest is none or price < lowest_price) and not priorities.pinned.has(checkpoint.depth) {
      cheapest = index
      lowest_price = price
    }
  }

  cheapest
}

// Returns the work that these checkpoints can be expected to save after the next edit.
fn expected_saving<Value: Owned>(checkpoints: [Checkpoint<Value>], priorities: Priorities) -> F64 {
  proved require priorities.covers(checkpoints)

  var saving = 0.0
  for index, checkpoint in checkpoints {
    saving += cost_since_previous(checkpoints, index) * priorities.survival[checkpoint.depth]
  }

  saving
}

fn total_pinned_size<Value: Owned>(checkpoints: [Checkpoint<Value>], pinned: PinnedDepths) -> Int {
  proved require pinned_size_of(checkpoints, pinned) <= Int.max_value()
  claim result == pinned_size_of(checkpoints, pinned)

  if not pinned.may_have_any() { return 0 }
  checkpoints.sum(checkpoint => if pinned.has(checkpoint.depth) { checkpoint.size } else { 0 })
}

// A checkpoint is only used if an edit leaves it valid, but not the next one. Without it, work
// would resume from the previous one.
fn candidate_at<Value: Owned>(
  checkpoints: [Checkpoint<Value>],
  index: Size,
  priorities: Priorities,
) -> Candidate {
  proved require index < checkpoints.size, priorities.covers(checkpoints)

  survival = priorities.survival.value
  next_survival = if checkpoints.get(index + 1) is some(next) { survival[next.depth] } else { 0.0 }
  Candidate {
    size: checkpoints[index].size,
    cost: cost_since_previous(checkpoints, index),
    chance: survival[checkpoints[index].depth] - next_survival,
    is_pinned: priorities.pinned.has(checkpoints[index].depth),
  }
}

fn cost_since_previous<Value: Owned>(checkpoints: [Checkpoint<Value>], index: Size) -> F64 {
  require index < checkpoints.size

  checkpoints[index].total_cost - if index == 0 { 0.0 } else { checkpoints[index - 1].total_cost }
}

// The claims are written in terms of these definitions.

// What's kept fits the budget, and nothing is left out that there's room for.
pub spec fn is_selection<Value: Owned>(
  kept: [Checkpoint<Value>],
  offered: [Checkpoint<Value>],
  budget: Int,
) -> Bool {
  size_of(kept) <= budget
    and is_in_order(kept)
    and is_subset(kept, offered)
    and every checkpoint in offered {
      includes(kept, checkpoint) or size_of(kept) + checkpoint.size > budget
    }
}

// A pinned checkpoint is only left out if it wouldn't fit beside the pinned ones that are kept, so
// no unpinned one has pushed it out. If they all fit together, they're all kept.
pub spec fn puts_pins_first<Value: Owned>(
  kept: [Checkpoint<Value>],
  offered: [Checkpoint<Value>],
  budget: Int,
  pinned: PinnedDepths,
) -> Bool {
  (pinned_size_of(offered, pinned) > budget or keeps_all_pinned(kept, offered, pinned))
    and every checkpoint in offered {
      if pinned.has(checkpoint.depth) {
        includes(kept, checkpoint) or pinned_size_of(kept, pinned) + checkpoint.size > budget
      }
    }
}

spec fn keeps_all_pinned<Value: Owned>(
  kept: [Checkpoint<Value>],
  offered: [Checkpoint<Value>],
  pinned: PinnedDepths,
) -> Bool {
  pinned_size_of(kept, pinned) == pinned_size_of(offered, pinned) and every checkpoint in offered {
    if pinned.has(checkpoint.depth) { includes(kept, checkpoint) }
  }
}

pub spec fn pinned_size_of<Value: Owned>(
  checkpoints: [Checkpoint<Value>],
  pinned: PinnedDepths,
) -> Int {
  claim 0 <= result <= size_of(checkpoints)

  checkpoints.sum(checkpoint => if pinned.has(checkpoint.depth) { checkpoint.size } else { 0 })
}

// There's a chance of survival for each of these checkpoints.
pub spec fn Priorities.covers<Value: Owned>(self, checkpoints: [Checkpoint<Value>]) -> Bool {
  every checkpoint in checkpoints { checkpoint.depth < @survival.size }
}

// Each pinned result is there, of those that were held and those of the steps that have run since.
pub spec fn has_each_pinned_result<Value: Owned>(
  now: [Checkpoint<Value>],
  pinned: PinnedDepths,
  held: [Checkpoint<Value>],
  skipped: Int,
  reached: Int,
) -> Bool {
  opaque
  (every checkpoint in held {
    if pinned.has(checkpoint.depth) { includes(now, checkpoint) }
  })
    and every depth: Size {
      if skipped < depth <= reached and pinned.has(depth) {
        any checkpoint in now { checkpoint.depth == depth }
      }
    }
}
