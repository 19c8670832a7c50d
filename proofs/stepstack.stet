// A lemma about replaying steps.

part of stepstack

proof fn failure_spreads<Step: Owned, Value: Owned, E>(
  original: Value,
  steps: [Step],
  depth: Int,
  quality: Quality,
  run: fn(Step, Value, Quality) -> Output<Value> fails E,
) {
  require 0 <= depth <= steps.size
  claim if replay(original, steps[..depth], quality, run) fails {
    replay(original, steps, quality, run) fails
  }

  if depth < steps.size {
    failure_spreads(original, steps[..steps.size - 1], depth, quality, run)
  }
}
