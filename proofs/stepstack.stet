// Lemmas about replaying steps, and about which steps are behind a result.

part of stepstack

// An enabled step is the next of the steps to replay, and the next on the path.
proof fn next_step_of_a_render<Step: Owned, Value: Owned, E>(
  stack: Stack<Step, Value>,
  position: Size,
  input: Value,
  quality: Quality,
  run: fn(Step, Value, Quality) -> Output<Value> fails E,
) {
  require position < stack.entries.size, stack.entries[position].is_enabled

  spec steps = enabled_steps(stack.entries)
  spec depth = enabled_count(stack.entries[..position])
  claim depth < steps.size and identical(steps[depth], stack.entries[position].step)
  claim recipe.are_known(stack.path[..depth + 1], stack.log.catalog.listings.size)
  claim identical(steps_of(stack.path[..depth + 1], stack.log.catalog), steps[..depth + 1])
  claim if replay(stack.original.value, steps[..depth + 1], quality, run) fails {
    replay(stack.original.value, steps, quality, run) fails
  }

  claim if leads_to(stack.original.value, steps[..depth], quality, run, input)
      and run(stack.entries[position].step, input, quality) returns output {
    leads_to(stack.original.value, steps[..depth + 1], quality, run, output.value)
      and reported_size(stack.original.value, steps[..depth + 1], quality, run) returns size
      and size == output.size
  }

  recipe.is_next_step(stack.entries, position)
  recipe.starts_name_steps(stack.entries, stack.records.versions, stack.log.catalog, depth + 1)
}

proof fn retained_results_are_valid<Step: Owned, Value: Owned>(
  stack: Stack<Step, Value>,
  quality: Quality,
) {
  claim stack.retains_only_valid_results(quality)

  prove every checkpoint in stack.checkpoints(quality) {
    stack.holds(quality, checkpoint)
      and identical(
        stack.steps_behind(checkpoint),
        enabled_steps(stack.entries)[..checkpoint.depth],
      )
  } by {
    recipe.starts_name_steps(
      stack.entries, stack.records.versions, stack.log.catalog, checkpoint.depth,
    )
  }
}

proof fn new_step_has_no_results<Step: Owned, Value: Owned>(
  after: Stack<Step, Value>,
  before: Stack<Step, Value>,
  position: Int,
) {
  require 0 <= position < after.entries.size, after.entries[position].is_enabled
  require after.records.versions[position] >= before.log.version_count,
    after.holds_only_results_of(before)

  spec depth = enabled_count(after.entries[..position])
  claim identical(after.checkpoints(:full), after.full.up_to(depth))
  claim identical(after.checkpoints(:preview), after.previews.up_to(depth))

  recipe.path_around(after.entries, after.records.versions, position)
  prove after.path[depth] == after.records.versions[position]
  prove every checkpoint in after.full.checkpoints {
    after.holds(:full, checkpoint) and before.full.holds(checkpoint)
  }

  prove every checkpoint in after.previews.checkpoints {
    after.holds(:preview, checkpoint) and before.previews.holds(checkpoint)
  }

  prove every checkpoint in after.full.checkpoints {
    checkpoint.depth <= depth or checkpoint.made_by[depth] == after.records.versions[position]
  }

  prove every checkpoint in after.previews.checkpoints {
    checkpoint.depth <= depth or checkpoint.made_by[depth] == after.records.versions[position]
  }

  prove every checkpoint in after.full.checkpoints { checkpoint.depth <= depth }
  prove every checkpoint in after.previews.checkpoints { checkpoint.depth <= depth }
}
