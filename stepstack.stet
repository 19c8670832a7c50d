// An editable list of processing steps over an original that never changes. It keeps some of the
// intermediate results, within a memory budget, so that an edit seldom means starting over. Edits
// can be undone and redone, and a step can be pinned to have its result kept ahead of the others.
//
// A result is valid while the steps that made it are the first enabled ones. A valid result that's
// kept is retained, and one that's kept in case it becomes valid again is spare.

pub module

must only panic explicitly

part stack/plumbing, stack/definitions, proofs/stepstack

import ./cache { Cache }
import ./checkpoint { Checkpoint, includes, size_of }
import ./operation { LooseStep, Operation }
import ./pins { PinnedDepths }
import ./recipe {
  Lineup, Version, depth_at, enabled_count, enabled_steps, enabled_versions, first_enabled_from,
  path_of, position_at, reorders_enabled_steps, steps_of, survival_by_depth, with_inserted,
  with_moved,
}
import ./records { Records, Tally }
import ./retention {
  Priorities, has_each_pinned_result, is_selection, pinned_size_of, puts_pins_first,
}
import ./undo_log { Direction, UndoLog }

// A step, and whether it's enabled.
pub type Entry<Step: Owned> = recipe.Entry<Step>

// Each quality has its own results, retained and spare, and never starts from one of the other's.
pub type Quality = preview | full

// The most that each quality's retained and spare results may add up to, in any unit, such as
// bytes. It doesn't cover the original, the input and output of the step that's being run, or the
// steps that are kept for undo.
pub data Budget { full: Size, preview: Size }

// What a step made. The cost is of that step alone, in any unit, such as microseconds. The size is
// in the same unit as the budget.
pub data Output<Value: Owned> { value: Value, cost: Size, size: Size }

// Describes the retained result of the step at a position.
pub data Retained { position: Size, size: Size }

// Where work resumes: the steps from `position` on still have to be run on `input`. If there are
// none, the position is the number of entries, and the input is the final result.
pub data ResumePoint<Value: Owned> { position: Size, input: Frozen<Value> }

// The steps, their results at each quality, and the edits that can be undone or redone.
pub type Stack<Step: Owned, Value: Owned> {
  pub readonly original: Frozen<Value>,
  pub readonly entries: List<Entry<Step>>,
  records: Records,
  // The versions of the enabled steps, in order.
  path: List<Version>,
  full: Cache<Value>,
  previews: Cache<Value>,
  log: UndoLog<Step>,
}
  claim every checkpoint in @full.checkpoints { 1 <= checkpoint.depth <= enabled_count(@entries) }
  claim every checkpoint in @previews.checkpoints {
    1 <= checkpoint.depth <= enabled_count(@entries)
  }
  claim @records.versions.size == @entries.size
  claim @log.has_open_group() or @records.is_outside_group()
  claim identical(@log.now, Lineup { entries: @entries, versions: @records.versions })
  claim identical(@path[..], path_of(@entries, @records.versions))
  claim identical(@full.spares.path[..], @path[..])
    and identical(@previews.spares.path[..], @path[..])
  claim @full.is_older_than(@log.version_count) and @previews.is_older_than(@log.version_count)
  claim @full.spares.batch_count() <= 200 and @previews.spares.batch_count() <= 200

  claim every pub method { identical(@original, old @original) }
  claim every pub method except [set_budget] { @budget() == (old self).budget() }
  claim every pub method except [render] {
    if fails { identical(self, old self) }
  }
  claim every pub method except [render] { @holds_only_results_of(old self) }
  claim every pub method except [render, set_budget] { @retains_each_valid_result_of(old self) }
  claim every pub method except [
    push,
    insert,
    change,
    set_enabled,
    move,
    remove,
    discard,
    undo,
    redo,
    open_group,
    close_group,
  ] { identical(@records.tally(), (old @records).tally()) }
  claim every pub method except [pin, unpin, push, insert, move, remove, discard, undo, redo] {
    @has_the_pins_of(old self)
  }

// There's no step at a position, or no place for one. Positions count from 0.
pub data BadPosition { position: Int, step_count: Size }

BadPosition is Shown {
  fn text(self) -> Text {
    "position {@position} is outside a stack of {@step_count.with_noun("step", "steps")}"
  }
}

// Starts a stack with all of its steps enabled.
pub fn Stack.new(
  take original: Value,
  take steps: List<Step>,
  budget: Budget,
) -> Stack<Step, Value> {
  claim identical(result.original.value, old original) and result.budget() == budget
  claim identical(result.entries, (old steps).map(step => Entry { step, is_enabled: true }))
  claim every quality: Quality { result.checkpoints(quality).is_empty() }
  claim every count in result.records.counts { count == 0.0 }
  claim every is_pinned in result.records.pins { not is_pinned }
  claim result.undo_count() == 0 and result.redo_count() == 0 and not result.log.has_open_group()

  var entries = List<Entry<Step>>()
  for step in take steps { entries.push(Entry { step, is_enabled: true }) }
  records = Records.new(entries.size)
  Stack {
    original: Frozen.of(original),
    full: Cache.new(budget.full, proof_only(records.versions)),
    previews: Cache.new(budget.preview, proof_only(records.versions)),
    log: UndoLog.new(entries, records.versions),
    path: records.versions,
    entries,
    records,
  }
}

// Returns the result of running the enabled steps in order on the original. It calls run only for
// the steps after the resume point, so run has to give the same value whenever it's given the same
// arguments. If run fails, the failure is passed on, and what was retained by then stays.
pub fn Stack.render<Step: Owned, Value: Owned, E>(
  edit self,
  quality: Quality,
  run: fn(Step, Value, Quality) -> Output<Value> fails E,
) -> Frozen<Value> fails E {
  spec steps = enabled_steps(old @entries)
  spec pinned = PinnedDepths.new(old @entries, old @records.pins)
  spec was_faithful = (old self).agrees_with(run)
  spec had_true_sizes = was_faithful and (old self).has_sizes_reported_by(run)

  // It gives what a run from the start would, or fails as that would, and retains nothing untrue.
  claim if was_faithful and succeeds {
    leads_to(@original.value, steps, quality, run, result.value)
      and @keeps_all_that_fit(steps.size, old self, quality, run)
      and @keeps_pins_that_fit(steps.size, pinned, old self, quality, run)
  }

  claim if was_faithful and fails { replay(@original.value, steps, quality, run) fails }
  claim if was_faithful { @agrees_with(run) }
  claim if had_true_sizes { @has_sizes_reported_by(run) }
  claim @changed_only_results_of(old self, quality)

  // Only the steps after the latest retained result are run. Each new result is offered, by the
  // stack's pins, and nothing else changes what's retained.
  claim if succeeds {
    run_step.calls.size == steps.size - (old self).latest_depth(quality)
  }

  claim Cache.offer.calls.size == run_step.calls.size - if fails { 1 } else { 0 }
  claim is_as_offers_left(@checkpoints(quality), (old self).checkpoints(quality))
  claim before Cache<Value>.offer(target, made, given) {
    (old self).is_next_offer(quality, target, made) and identical(given.pinned, pinned)
  }

  // It runs each enabled step from the resume point on, and offers each result to the cache.
  ResumePoint { position: start, input } = @resume_point(quality)
  latest = @cache(quality).checkpoints.last()
  var value = input, depth = (latest?.depth else 0), total_cost = (latest?.total_cost else 0.0)
  var failure: E? = none
  priorities = @priorities()
  proof recipe.starts_name_steps(@entries, @records.versions, @log.catalog, depth)
  for position in start..@entries.size {
    invariant depth == enabled_count(@entries[..position])
    invariant @has_offered_to(depth, old self, quality)
    invariant if was_faithful { @agrees_with(run) }
    invariant if had_true_sizes { @has_sizes_reported_by(run) }
    invariant if was_faithful {
      leads_to(@original.value, steps[..depth], quality, run, value.value)
        and @keeps_all_that_fit(depth, old self, quality, run)
        and @keeps_pins_that_fit(depth, pinned, old self, quality, run)
    }

    if not @entries[position].is_enabled { continue }
    proof next_step_of_a_render(self, position, value.value, quality, run)
    output = run_step(@entries[position].step, value.value, quality, run) catch e {
      failure = e
      break
    }

    value = Frozen.of(take output.value)
    depth += 1
    total_cost += F64(output.cost)
    made_by: ProofOnly<List<Version>> = proof_only(@path[..depth])
    @cache(quality)
      .offer(Checkpoint { depth, size: output.size, total_cost, value, made_by }, priorities)
  }

  prove failure is not none or (depth == steps.size and identical(steps[..depth], steps))

  // The spares gave way step by step, so their memory is given back even if a step failed.
  @cache(quality).pack()
  if take failure is some(e) { fail e }
  value
}

// Says where the next render would start, without running anything.
pub fn Stack.resume_point(self, quality: Quality) -> ResumePoint<Value> {
  claim result.position <= @entries.size
  claim result.position == @entries.size or @entries[result.position].is_enabled
  claim enabled_count(@entries[..result.position]) == @latest_depth(quality)
  claim identical(result.input, @checkpoints(quality).last()?.value else @original)
  claim @retains_only_valid_results(quality) by { retained_results_are_valid(self, quality) }

  latest = @cache(quality).checkpoints.last()
    else return ResumePoint { position: position_at(@entries, 0), input: @original }

  ResumePoint { position: position_at(@entries, latest.depth), input: latest.value }
}

// Lists the retained results, in order of position. It leaves out the spares.
pub fn Stack.retained(self, quality: Quality) -> List<Retained> {
  claim @retains_only_valid_results(quality) by { retained_results_are_valid(self, quality) }
  claim result.size == @checkpoints(quality).size
  claim every index, checkpoint in @checkpoints(quality) {
    Retained { position, size } = result[index]
    size == checkpoint.size
      and position < @entries.size
      and @entries[position].is_enabled
      and enabled_count(@entries[..position]) == checkpoint.depth - 1
  }

  // The retained results never exceed the budget.
  claim result.sum(retained => retained.size) <= @budget().room_for(quality)

  var listed = List<Retained>(), position = 0, passed = 0
  for checkpoint in @cache(quality).checkpoints {
    invariant 0 <= position <= @entries.size and passed == enabled_count(@entries[..position])

    // Each search goes on from the last, so the whole listing is one pass over the steps.
    position += position_at(@entries[position..], checkpoint.depth - 1 - passed)
    passed = checkpoint.depth - 1
    listed.push(Retained { position, size: checkpoint.size })
  }

  listed
}

// The total size of the results that aren't valid now, but are kept in case their steps come back.
pub fn Stack.spare_size(self, quality: Quality) -> Size {
  // Valid and spare results together never exceed the budget.
  claim size_of(@checkpoints(quality)) + result <= @budget().room_for(quality)

  @cache(quality).spares.size
}

// The budget that the stack started with, or was last given.
pub fn Stack.budget(self) -> Budget { Budget { full: @full.budget, preview: @previews.budget } }

// Changes the budget, which takes effect at once. If the retained results no longer fit, the least
// useful are dropped, and the pinned ones go last. The spares keep only the room that's left.
pub fn Stack.set_budget(edit self, budget: Budget) {
  claim @budget() == budget and identical(@entries, old @entries) and identical(@log, old @log)

  // At each quality, a valid result is only dropped if it wouldn't fit beside those that stay.
  claim every quality: Quality {
    is_selection(@checkpoints(quality), (old self).checkpoints(quality), budget.room_for(quality))
  }

  // So a budget that isn't smaller never costs a valid result.
  claim every quality: Quality {
    if budget.room_for(quality) >= (old self).budget().room_for(quality) {
      identical(@checkpoints(quality), (old self).checkpoints(quality))
    }
  }

  // An unpinned result never pushes out a pinned one.
  claim every quality: Quality {
    held = (old self).checkpoints(quality)
    puts_pins_first(
      @checkpoints(quality),
      held,
      budget.room_for(quality),
      PinnedDepths.new(old @entries, old @records.pins),
    )
  }

  priorities = @priorities()
  @full.set_budget(budget.full, priorities)
  @previews.set_budget(budget.preview, priorities)
}

// Has a step's result retained ahead of all unpinned ones, at both qualities, as far as the budget
// allows. It runs nothing and isn't an edit.
pub fn Stack.pin(edit self, position: Int) fails BadPosition {
  claim succeeds == (0 <= position < old @entries.size)
  claim if succeeds { @only_set_a_pin_of(old self, position, true) }

  @check_position(position)
  @records.set_pin(position, true)
}

// Lets a step's result be weighed like any other again. It drops nothing and isn't an edit.
pub fn Stack.unpin(edit self, position: Int) fails BadPosition {
  claim succeeds == (0 <= position < old @entries.size)
  claim if succeeds { @only_set_a_pin_of(old self, position, false) }

  @check_position(position)
  @records.set_pin(position, false)
}

// Lists the positions of the pinned steps in order, whether or not their results are retained.
pub fn Stack.pinned(self) -> List<Size> {
  claim every position: Size {
    result.has(position) == (position < @entries.size and @records.pins[position])
  }

  @records.pinned_positions()
}

// Adds an enabled step at the end.
pub fn Stack.push(edit self, take step: Step) {
  claim identical(@entries, old @entries + [Entry { step: old step, is_enabled: true }])
  claim @retains_all_of(old self)
  claim @counts_an_insertion_at(old @entries.size, old self)
  claim identical(@records.pins, old @records.pins + [false])
  claim @log.has_one_more_edit_than(old @log)

  @add(@entries.size, step)
}

// Adds an enabled step in front of the one at a position, or at the end.
pub fn Stack.insert(edit self, position: Int, take step: Step) fails BadPosition {
  spec before = old @entries
  claim succeeds == (0 <= position <= before.size)
  claim if succeeds {
    identical(
      @entries,
      before[..position] + [Entry { step: old step, is_enabled: true }] + before[position..],
    ) and @retains_just_before(position, old self)
  }

  claim if succeeds { @counts_an_insertion_at(position, old self) }
  claim if succeeds {
    identical(@records.pins[..], with_inserted(old @records.pins, position, false))
  }

  claim if succeeds { @log.has_one_more_edit_than(old @log) }

  if position != @entries.size { @check_position(position) }
  @add(position, step)
}

// Replaces a step. A disabled step stays disabled.
pub fn Stack.change(edit self, position: Int, take step: Step) fails BadPosition {
  spec before = old @entries
  claim succeeds == (0 <= position < before.size)
  claim if succeeds {
    is_enabled = before[position].is_enabled
    identical(@entries, before.with_item_at(position, Entry { step: old step, is_enabled }))
      and if is_enabled {
        @retains_just_before(position, old self)
      } else {
        @retains_all_of(old self)
      }
  }

  claim if succeeds {
    tally = (old @records).tally()
    if before[position].is_enabled {
      @counts_an_edit_at(position, tally)
    } else {
      @has_tally(tally)
    }
  }

  claim if succeeds { @log.has_one_more_edit_than(old @log) }

  @check_position(position)
  version = @new_version(step)
  @perform(:change(position, step, version))
  proof {
    prove identical(@entries.without(position), before.without(position))
    prove identical(@records.versions.without(position), (old @records.versions).without(position))
    recipe.path_around(before, old @records.versions, position)
    recipe.path_around(@entries, @records.versions, position)
    if @entries[position].is_enabled { new_step_has_no_results(self, old self, position) }
  }

  if @entries[position].is_enabled { @count_edit(position) }
}

// Turns a step on or off. A disabled step keeps its position, and is skipped.
pub fn Stack.set_enabled(edit self, position: Int, is_enabled: Bool) fails BadPosition {
  spec before = old @entries
  claim succeeds == (0 <= position < before.size)
  claim if succeeds {
    is_change = is_enabled != before[position].is_enabled
    identical(@entries, before.with_item_at(position, Entry { ..before[position], is_enabled }))
      and if is_change { @retains_before(position, old self) } else { @retains_all_of(old self) }
  }

  claim if succeeds {
    if is_enabled != before[position].is_enabled {
      @counts_an_edit_at(position, (old @records).tally()) and @log.has_one_more_edit_than(old @log)
    } else {
      identical(self, old self)
    }
  }

  @check_position(position)
  if @entries[position].is_enabled == is_enabled { return }
  @perform(:set_enabled(position, is_enabled))
  @count_edit(position)
}

// Moves a step so that it ends up at the position `to`. The others stay in order.
pub fn Stack.move(edit self, from: Int, to: Int) fails BadPosition {
  spec before = old @entries
  claim succeeds == (0 <= from < before.size and 0 <= to < before.size)
  claim if succeeds {
    identical(@entries[to], before[from])
      and identical(@entries.without(to), before.without(from))
      and if reorders_enabled_steps(before, from, to) {
        @retains_before(min(from, to), old self)
      } else {
        @retains_all_of(old self)
      }
  }

  // The step's count goes with it. If it passed an enabled step while enabled itself, the move
  // then counts once, for the first step that has to run again.
  claim if succeeds {
    moved = (old @records).tally().with_moved_step(from, to)
    if reorders_enabled_steps(before, from, to) {
      any first in min(from, to)..@entries.size {
        @entries[first].is_enabled
          and enabled_count(@entries[min(from, to)..first]) == 0
          and @counts_an_edit_at(first, moved)
      }
    } else {
      @has_tally(moved)
    }
  }

  // Moving a disabled step never makes any step look more or less often edited.
  claim if succeeds and not before[from].is_enabled {
    identical(@records.counts[to], (old @records.counts)[from])
      and identical(@records.counts.without(to), (old @records.counts).without(from))
  }

  claim if succeeds {
    identical(@records.pins[..], with_moved(old @records.pins, from, to))
  }

  claim if succeeds {
    if from != to { @log.has_one_more_edit_than(old @log) } else { identical(self, old self) }
  }

  @check_position(from)
  @check_position(to)
  if from == to { return }
  is_reordering = reorders_enabled_steps(@entries, from, to)
  @perform(:move(from, to))
  proof {
    recipe.path_around(before, old @records.versions, from)
    recipe.path_around(@entries, @records.versions, to)
    recipe.move_keeps_depth(before, @entries, from, to)
  }

  if is_reordering { @count_edit(first_enabled_from(@entries, min(from, to))) }
}

// Takes a step out and returns it. The stack keeps it too, for undo, so the caller gets a copy. To
// share a step instead, use a Frozen as the type of the steps.
pub fn Stack.remove<Step: Owned + Copy, Value: Owned>(edit self, position: Int) -> Step
    fails BadPosition {
  claim succeeds == (0 <= position < old @entries.size)
  claim if succeeds {
    identical(result, old @entries[position].step) and @is_after_removal_at(position, old self)
  }

  @check_position(position)
  step = copy @entries[position].step
  @discard(position)
  step
}

// Removes a step without returning it, so it also works for steps that can't be copied.
pub fn Stack.discard(edit self, position: Int) fails BadPosition {
  claim succeeds == (0 <= position < old @entries.size)
  claim if succeeds { @is_after_removal_at(position, old self) }

  @check_position(position)
  proof recipe.path_around(@entries, @records.versions, position)
  @perform(:remove(position))
}

// Takes back the latest edit or group, and says whether there was one. Any spares that this makes
// valid are retained again.
pub fn Stack.undo(edit self) -> Bool {
  claim result == ((old self).undo_count() > 0) and @log.has_traveled(:back, old @log)
  claim if result { @has_carried_pins(:back, old self) }

  @travel(:back)
}

// Makes the latest undone edit or group again, and says whether there was one.
pub fn Stack.redo(edit self) -> Bool {
  claim result == ((old self).redo_count() > 0) and @log.has_traveled(:forward, old @log)
  claim if result { @has_carried_pins(:forward, old self) }

  @travel(:forward)
}

// How many edits can be undone, one after another.
pub fn Stack.undo_count(self) -> Size {
  claim result == @log.lists(:back).size and result <= 100

  @log.count(:back)
}

// How many undone edits can be made again.
pub fn Stack.redo_count(self) -> Size {
  claim result == @log.lists(:forward).size

  @log.count(:forward)
}

// Makes the edits that follow into one for undo and redo, as for the ticks of a drag. Groups don't
// nest: this first closes any that's open, and so do undo and redo.
pub fn Stack.open_group(edit self) {
  claim @log.has_open_group() and @only_ended_a_group_of(old self)

  @close_group()
  @log.open_group()
}

// Closes the open group, if there is one.
pub fn Stack.close_group(edit self) {
  claim not @log.has_open_group() and @only_ended_a_group_of(old self)

  @log.close_group()
  @records.close_group()
}
