// The claims in stepstack.stet are written in terms of these definitions. None of them runs.

part of stepstack

// What running some steps in order gives, with no result kept.
pub spec fn replay<Step: Owned, Value: Owned, E>(
  original: Value,
  steps: [Step],
  quality: Quality,
  run: fn(Step, Value, Quality) -> Output<Value> fails E,
) -> Value fails E {
  if steps.size == 0 { return original }
  run(steps[steps.size - 1], replay(original, steps[..steps.size - 1], quality, run), quality).value
}

pub spec fn leads_to<Step: Owned, Value: Owned, E>(
  original: Value,
  steps: [Step],
  quality: Quality,
  run: fn(Step, Value, Quality) -> Output<Value> fails E,
  value: Value,
) -> Bool {
  replay(original, steps, quality, run) returns replayed and identical(replayed, value)
}

// The size that run reports for the last of some steps. The original doesn't count toward a budget.
pub spec fn reported_size<Step: Owned, Value: Owned, E>(
  original: Value,
  steps: [Step],
  quality: Quality,
  run: fn(Step, Value, Quality) -> Output<Value> fails E,
) -> Int fails E {
  if steps.size == 0 { return 0 }
  run(steps[steps.size - 1], replay(original, steps[..steps.size - 1], quality, run), quality).size
}

// The total size of the results of some steps, leaving out the first few.
spec fn size_made_after<Step: Owned, Value: Owned, E>(
  skipped: Int,
  original: Value,
  steps: [Step],
  quality: Quality,
  run: fn(Step, Value, Quality) -> Output<Value> fails E,
) -> Int fails E {
  if steps.size <= max(skipped, 0) { return 0 }
  size_made_after(skipped, original, steps[..steps.size - 1], quality, run)
    + reported_size(original, steps, quality, run)
}

// The same, for just the pinned steps.
spec fn pinned_size_made_after<Step: Owned, Value: Owned, E>(
  skipped: Int,
  pinned: PinnedDepths,
  original: Value,
  steps: [Step],
  quality: Quality,
  run: fn(Step, Value, Quality) -> Output<Value> fails E,
) -> Int fails E {
  if steps.size <= max(skipped, 0) { return 0 }
  pinned_size_made_after(skipped, pinned, original, steps[..steps.size - 1], quality, run)
    + if steps.size <= Size.largest() and pinned.has(steps.size) {
      reported_size(original, steps, quality, run)
    } else {
      0
    }
}

// The steps that a result was made by, in order. They needn't be in the list any more.
spec fn Stack.steps_behind(self, checkpoint: Checkpoint<Value>) -> [Step] {
  steps_of(checkpoint.made_by, @log.catalog)
}

// The result is either retained or spare.
spec fn Stack.holds(self, quality: Quality, checkpoint: Checkpoint<Value>) -> Bool {
  match quality {
    :full => @full.holds(checkpoint)
    :preview => @previews.holds(checkpoint)
  }
}

// Each result, retained or spare, is what run would make of its steps, at that result's quality.
pub spec fn Stack.agrees_with<Step: Owned, Value: Owned, E>(
  self,
  run: fn(Step, Value, Quality) -> Output<Value> fails E,
) -> Bool {
  every quality: Quality {
    every checkpoint: Checkpoint<Value> {
      if @holds(quality, checkpoint) {
        leads_to(@original.value, @steps_behind(checkpoint), quality, run, checkpoint.value.value)
      }
    }
  }
}

// Each result is recorded at the size that run reports for the step that made it.
pub spec fn Stack.has_sizes_reported_by<Step: Owned, Value: Owned, E>(
  self,
  run: fn(Step, Value, Quality) -> Output<Value> fails E,
) -> Bool {
  every quality: Quality {
    every checkpoint: Checkpoint<Value> {
      if @holds(quality, checkpoint) {
        reported_size(@original.value, @steps_behind(checkpoint), quality, run) returns size
          and size == checkpoint.size
      }
    }
  }
}

// The steps, what can be undone or redone, and the other quality's retained results are as they
// were.
spec fn Stack.changed_only_results_of(self, before: Stack<Step, Value>, quality: Quality) -> Bool {
  identical(@entries, before.entries) and identical(@log, before.log) and every other: Quality {
    other == quality or identical(@checkpoints(other), before.checkpoints(other))
  }
}

// A render has got as far as a depth. If there's room for all the results so far, none is lost.
spec fn Stack.keeps_all_that_fit<Step: Owned, Value: Owned, E>(
  self,
  depth: Int,
  before: Stack<Step, Value>,
  quality: Quality,
  run: fn(Step, Value, Quality) -> Output<Value> fails E,
) -> Bool {
  require 0 <= depth <= enabled_count(before.entries)

  steps = enabled_steps(before.entries)[..depth]
  held = before.checkpoints(quality)
  skipped = before.latest_depth(quality)
  size_made_after(skipped, @original.value, steps, quality, run) returns made
    and if size_of(held) + made <= before.budget().room_for(quality) {
      @checkpoints(quality).size == held.size + depth - skipped
        and size_of(@checkpoints(quality)) == size_of(held) + made
    }
}

// If there's room for the pinned results so far, old and new, they're all retained.
spec fn Stack.keeps_pins_that_fit<Step: Owned, Value: Owned, E>(
  self,
  depth: Int,
  pinned: PinnedDepths,
  before: Stack<Step, Value>,
  quality: Quality,
  run: fn(Step, Value, Quality) -> Output<Value> fails E,
) -> Bool {
  require 0 <= depth <= enabled_count(before.entries)

  steps = enabled_steps(before.entries)[..depth]
  held = before.checkpoints(quality)
  skipped = before.latest_depth(quality)
  pinned_size_made_after(skipped, pinned, @original.value, steps, quality, run) returns made
    and if pinned_size_of(held, pinned) + made <= before.budget().room_for(quality) {
      has_each_pinned_result(@checkpoints(quality), pinned, held, skipped, depth)
        and pinned_size_of(@checkpoints(quality), pinned) == pinned_size_of(held, pinned) + made
    }
}

// A render has run each step up to a depth once, and offered each result.
spec fn Stack.has_offered_to(
  self,
  depth: Int,
  before: Stack<Step, Value>,
  quality: Quality,
) -> Bool {
  run_step.calls.size == depth - before.latest_depth(quality)
    and Cache.offer.calls.size == depth - before.latest_depth(quality)
    and is_as_offers_left(@checkpoints(quality), before.checkpoints(quality))
    and every checkpoint in @checkpoints(quality) { checkpoint.depth <= depth }
}

// In a render of this stack, the offer is of the next step's result, at its true size. The cache is
// as the last offer left it, so a result is only dropped if, just after some step, it wouldn't fit
// beside those that stay.
spec fn Stack.is_next_offer(
  self,
  quality: Quality,
  target: Cache<Value>,
  checkpoint: Checkpoint<Value>,
) -> Bool {
  checkpoint.depth == @latest_depth(quality) + Cache.offer.calls.size + 1
    and (any run_step<Step, Value> returned output {
      identical(checkpoint.value.value, output.value) and checkpoint.size == output.size
    })
    and target.budget == @budget().room_for(quality)
    and is_as_offers_left(target.checkpoints, @checkpoints(quality))
}

// These are the results that the latest offer left, or the first ones if there's been no offer.
spec fn is_as_offers_left<Value: Owned>(
  now: [Checkpoint<Value>],
  at_first: [Checkpoint<Value>],
) -> Bool {
  if Cache.offer called {
    last Cache<Value>.offer(left) returned _ and identical(now, left.checkpoints[..])
  } else {
    identical(now, at_first)
  }
}

pub spec fn Budget.room_for(self, quality: Quality) -> Int {
  match quality {
    :full => @full
    :preview => @preview
  }
}

spec fn Stack.latest_depth(self, quality: Quality) -> Int {
  claim every checkpoint in @checkpoints(quality) { checkpoint.depth <= result }

  @checkpoints(quality).last()?.depth else 0
}

spec fn Stack.checkpoints(self, quality: Quality) -> [Checkpoint<Value>] {
  match quality {
    :full => @full.checkpoints
    :preview => @previews.checkpoints
  }
}

// Each retained result was made by the first enabled steps, whether or not it has been spare since.
pub spec fn Stack.retains_only_valid_results(self, quality: Quality) -> Bool {
  every checkpoint in @checkpoints(quality) {
    @holds(quality, checkpoint)
      and identical(@steps_behind(checkpoint), enabled_steps(@entries)[..checkpoint.depth])
  }
}

pub spec fn Stack.retains_what_run_would_make<Step: Owned, Value: Owned, E>(
  self,
  quality: Quality,
  run: fn(Step, Value, Quality) -> Output<Value> fails E,
) -> Bool {
  steps = enabled_steps(@entries)
  every checkpoint in @checkpoints(quality) {
    leads_to(@original.value, steps[..checkpoint.depth], quality, run, checkpoint.value.value)
  }
}

// Each result that was retained or spare before, and is valid now, is retained.
pub spec fn Stack.retains_each_valid_result_of(self, before: Stack<Step, Value>) -> Bool {
  every quality: Quality {
    every checkpoint: Checkpoint<Value> {
      if before.holds(quality, checkpoint)
          and checkpoint.is_on(path_of(@entries, @records.versions)) {
        includes(@checkpoints(quality), checkpoint)
      }
    }
  }
}

// A group is open, and this was the list when it was opened.
pub spec fn Stack.is_in_a_group_from(self, start: [Entry<Step>]) -> Bool {
  @log.has_open_group()
    and if @log.has_started_group() {
      @log.lists(:back).last() is some(list) and identical(list[..], start)
    } else {
      identical(@entries[..], start)
    }
}

// Each result, retained or spare, was there before, at the same quality and for the same steps.
pub spec fn Stack.holds_only_results_of(self, before: Stack<Step, Value>) -> Bool {
  every quality: Quality {
    every checkpoint: Checkpoint<Value> {
      if @holds(quality, checkpoint) {
        before.holds(quality, checkpoint)
          and identical(@steps_behind(checkpoint), before.steps_behind(checkpoint))
      }
    }
  }
}

pub spec fn Stack.retains_all_of(self, before: Stack<Step, Value>) -> Bool {
  every quality: Quality {
    identical(@checkpoints(quality), before.checkpoints(quality))
  }
}

// The steps that were in front of a position have just the results that they had.
pub spec fn Stack.retains_before(self, position: Int, before: Stack<Step, Value>) -> Bool {
  require 0 <= position <= before.entries.size

  depth = enabled_count(before.entries[..position])
  identical(@full.up_to(depth), before.full.up_to(depth))
    and identical(@previews.up_to(depth), before.previews.up_to(depth))
}

// Those are all that's retained, so nothing came back.
pub spec fn Stack.retains_just_before(self, position: Int, before: Stack<Step, Value>) -> Bool {
  require 0 <= position <= before.entries.size

  depth = enabled_count(before.entries[..position])
  identical(@checkpoints(:full), before.full.up_to(depth))
    and identical(@checkpoints(:preview), before.previews.up_to(depth))
}

spec fn Stack.has_tally(self, tally: Tally) -> Bool { identical(@records.tally(), tally) }

spec fn Stack.counts_an_edit_at(self, position: Int, before: Tally) -> Bool {
  require 0 <= position < before.counts.size, before.group_edits.size == before.counts.size

  @has_tally(before.after_edit(position, @log.has_open_group()))
}

// A new step has no earlier edits. Adding it in front of another counts as an edit of the new step,
// and adding it at the end counts for the end.
spec fn Stack.counts_an_insertion_at(self, position: Int, before: Stack<Step, Value>) -> Bool {
  require 0 <= position <= before.entries.size

  counted = if position < before.entries.size { position } else { before.entries.size + 1 }
  @counts_an_edit_at(counted, before.records.tally().with_new_step(position))
}

// The step is out of the list, with its pin, and its count is gone.
spec fn Stack.is_after_removal_at(self, position: Int, before: Stack<Step, Value>) -> Bool {
  require 0 <= position < before.entries.size

  identical(@entries, before.entries.without(position))
    and @log.has_one_more_edit_than(before.log)
    and @has_tally(before.records.tally().without(position))
    and identical(@records.pins, before.records.pins.without(position))
    and (before.log.has_started_group() or @would_restore_pins_of(before, :back))
    and if before.entries[position].is_enabled {
      @retains_before(position, before)
    } else {
      @retains_all_of(before)
    }
}

pub spec fn Stack.has_the_pins_of(self, other: Stack<Step, Value>) -> Bool {
  identical(@records.pins, other.records.pins)
}

// An undo, or a redo, would now leave the steps pinned just as they were then.
spec fn Stack.would_restore_pins_of(self, then: Stack<Step, Value>, direction: Direction) -> Bool {
  identical(@log.pins_toward(direction, @records.pins), then.records.pins[..])
}

// The pins are those that the undo or redo was to give, and going the other way would restore them.
spec fn Stack.has_carried_pins(self, direction: Direction, before: Stack<Step, Value>) -> Bool {
  before.would_restore_pins_of(self, direction)
    and @would_restore_pins_of(before, direction.opposite())
}

// The steps, the results, the counts and what can be undone or redone are all as they were.
spec fn Stack.only_set_a_pin_of(
  self,
  before: Stack<Step, Value>,
  position: Int,
  is_pinned: Bool,
) -> Bool {
  require 0 <= position < before.entries.size

  identical(@records.pins, before.records.pins.with_item_at(position, is_pinned))
    and identical(@entries, before.entries)
    and identical(@full, before.full)
    and identical(@previews, before.previews)
    and @has_tally(before.records.tally())
    and identical(@log, before.log)
}

// The next edit won't join an earlier one, and nothing else has changed.
spec fn Stack.only_ended_a_group_of(self, before: Stack<Step, Value>) -> Bool {
  not @log.has_started_group()
    and @records.is_outside_group()
    and identical(@records.counts, before.records.counts)
    and identical(@entries, before.entries)
    and identical(@full, before.full)
    and identical(@previews, before.previews)
    and every direction: Direction {
      identical(@log.lists(direction), before.log.lists(direction))
    }
}
