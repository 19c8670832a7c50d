// The private steps that the public calls in stepstack.stet are made of.

part of stepstack

// A step that's added in front of another makes work resume there, so the edit counts for the new
// step. At the end, steps tend to be added one after another, so it counts for the end.
fn Stack.add(edit self, position: Size, take step: Step) {
  require position <= @entries.size

  is_at_end = position == @entries.size
  version = @new_version(step)
  @perform(:insert(position, LooseStep { entry: Entry { step, is_enabled: true }, version }))
  proof new_step_has_no_results(self, old self, position)
  @count_edit(if is_at_end { position + 1 } else { position })
}

// Makes a new edit. It's up to the caller to count it.
fn Stack.perform(edit self, take operation: Operation<Step>) {
  proved require operation.fits(@entries.size), operation.agrees_with(@log.catalog)
  claim (old operation).takes(old @log.now, @log.now)
  claim @log.has_one_more_edit_than(old @log) and identical(@log.catalog, old @log.catalog)
  claim @has_tally((old operation).tally_after((old @records).tally()))
  claim identical(@records.pins[..], (old operation).pins_after(old @records.pins))
  claim (old @log).has_started_group() or @would_restore_pins_of(old self, :back)
  claim identical(@original, old @original) and @budget() == (old self).budget()
  claim @holds_only_results_of(old self) and @retains_each_valid_result_of(old self)
  claim @retains_before((old operation).first_position(), old self)
  claim if identical(@path, old @path) { @retains_all_of(old self) }

  start = operation.first_position()
  proof recipe.path_splits(@entries, @records.versions, start)
  inverse = operation.apply(edit @entries, edit @records)
  lost = @log.record(inverse, proof_only(Lineup { entries: @entries, versions: @records.versions }))
  proof recipe.path_splits(@entries, @records.versions, start)
  later = enabled_versions(@entries[start..], @records.versions[start..])
  follow_steps(edit @path, edit @full, edit @previews, depth_at(@entries, start), later, lost)
}

fn Stack.count_edit(edit self, position: Size) {
  require position <= @entries.size

  @records.count_edit(position, is_in_group: @log.has_open_group())
}

fn Stack.travel(edit self, direction: Direction) -> Bool {
  @close_group()
  if not @log.travel(direction, edit @entries, edit @records) { return false }

  // The caches never see the lists that a group passes through on the way.
  enabled = enabled_versions(@entries, @records.versions)
  follow_steps(edit @path, edit @full, edit @previews, 0, enabled, lost: Set())
  true
}

fn Stack.new_version(edit self, step: Step) -> Version {
  claim @holds_only_results_of(old self)

  @log.new_version(step)
}

fn Stack.cache(self, quality: Quality) -> edit Cache<Value> {
  match quality {
    :full => @full
    :preview => @previews
  }
}

fn Stack.priorities(self) -> Priorities {
  survival = survival_by_depth(@entries, @records.weights())
  Priorities { survival: Frozen.of(survival), pinned: PinnedDepths.new(@entries, @records.pins) }
}

fn Stack.check_position(self, position: Int) fails BadPosition {
  if not 0 <= position < @entries.size { fail BadPosition { position, step_count: @entries.size } }
}

// Replaces the path after its first `depth` steps, and has both caches follow. The versions in
// `lost` are gone for good.
fn follow_steps<Value: Owned>(
  edit path: List<Version>,
  edit full: Cache<Value>,
  edit previews: Cache<Value>,
  depth: Size,
  later: [Version],
  lost: Set<Version>,
) {
  proved require depth <= path.size
  proved require identical(full.spares.path[..], path[..]),
    identical(previews.spares.path[..], path[..])

  shared = path[depth..].common_prefix(later).size
  kept = depth + shared
  added = later[shared..]

  // The order matters. Each cache needs the path as it was, and following may give each its own
  // copy of a tail, so those are only shared once both have followed.
  full.follow(path, kept, added, lost)
  previews.follow(path, kept, added, lost)
  previews.share_tails(full)
  path.truncate(kept)
  path.extend(added)
}

// A claim can count the calls of a named function, but not those of a closure.
fn run_step<Step: Owned, Value: Owned, E>(
  step: Step,
  input: Value,
  quality: Quality,
  run: fn(Step, Value, Quality) -> Output<Value> fails E,
) -> Output<Value> fails E {
  run(step, input, quality)
}
