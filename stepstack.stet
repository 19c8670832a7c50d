// An editable list of processing steps over an original that never changes. It retains some of the
// intermediate results, within a memory budget, so that an edit seldom means starting over.

pub module

must only panic explicitly

import ./cache { Cache }
import ./history { EditHistory }
import ./recipe { depth_at, enabled_count, position_at, reorders_enabled_steps, survival_by_depth }
import ./retention { Checkpoint }

pub type Entry<Step: Owned> = recipe.Entry<Step>

// Each quality has its own retained results, and never starts from one of the other's.
pub type Quality = preview | full

// The most that each quality's retained results may add up to, in any unit, such as bytes. It
// doesn't cover the original, or the input and output of the step that's being run.
pub data Budget { full: Size, preview: Size }

// What a step made. The cost is of that step alone, in any unit, such as microseconds. The size is
// in the same unit as the budget.
pub data Output<Value: Owned> { value: Value, cost: Size, size: Size }

// Describes the retained result of the step at a position.
pub data Retained { position: Size, size: Size }

// Where work resumes: the steps from `position` on still have to be run on `input`. If there are
// none, the position is the number of entries, and the input is the final result.
pub data ResumePoint<Value: Owned> { position: Size, input: Frozen<Value> }

pub type Stack<Step: Owned, Value: Owned> {
  pub readonly original: Frozen<Value>,
  pub readonly entries: List<Entry<Step>>,
  full: Cache<Value>,
  previews: Cache<Value>,
  history: EditHistory,
}
  claim every checkpoint in @full.checkpoints { 1 <= checkpoint.depth <= enabled_count(@entries) }
  claim every checkpoint in @previews.checkpoints {
    1 <= checkpoint.depth <= enabled_count(@entries)
  }
  claim @history.counts.size == @entries.size + 1

// There's no step at a position, or no place for one. Positions count from 0.
pub data BadPosition { position: Int, step_count: Size }

BadPosition is Shown {
  fn text(self) -> Text {
    "position {@position} is outside a stack of {@step_count.with_noun("step", "steps")}"
  }
}

// Starts a stack with all of its steps enabled.
pub fn Stack.new(
  take original: Value,
  take steps: List<Step>,
  budget: Budget,
) -> Stack<Step, Value> {
  var entries = List<Entry<Step>>()
  for step in take steps { entries.push(Entry { step, is_enabled: true }) }
  Stack {
    original: Frozen.of(original),
    history: EditHistory.new(entries.size),
    entries,
    full: Cache.new(budget.full),
    previews: Cache.new(budget.preview),
  }
}

// Returns the result of running the enabled steps in order on the original. It calls run only for
// the steps after the resume point, so run has to give the same value whenever it's given the same
// arguments. If run fails, the failure is passed on, and what was retained by then stays.
pub fn Stack.render<Step: Owned, Value: Owned, E>(
  edit self,
  quality: Quality,
  run: fn(Step, Value, Quality) -> Output<Value> fails E,
) -> Frozen<Value> fails E {
  ResumePoint { position: start, input } = @resume_point(quality)
  survival = @survival()
  var value = input, depth = depth_at(@entries, start)
  var total_cost = @cache(quality).checkpoints.last()?.total_cost else 0.0
  for position in start..@entries.size {
    invariant identical(@entries, old @entries)
    invariant depth == enabled_count(@entries[..position])
    invariant every checkpoint in @cache(quality).checkpoints { checkpoint.depth <= depth }

    if not @entries[position].is_enabled { continue }
    output = run(@entries[position].step, value.value, quality)
    value = Frozen.of(take output.value)
    depth += 1
    total_cost += F64(output.cost)
    @cache(quality).offer(Checkpoint { depth, size: output.size, total_cost, value }, survival)
  }

  value
}

// Says where the next render would start, without running anything.
pub fn Stack.resume_point(self, quality: Quality) -> ResumePoint<Value> {
  latest = @cache(quality).checkpoints.last()
    else return ResumePoint { position: position_at(@entries, 0), input: @original }

  ResumePoint { position: position_at(@entries, latest.depth), input: latest.value }
}

// Lists the results that are being retained, in order of position.
pub fn Stack.retained(self, quality: Quality) -> List<Retained> {
  // The retained results never exceed the budget.
  claim result.sum(retained => retained.size) <= match quality {
    :full => @budget().full
    :preview => @budget().preview
  }

  @cache(quality).checkpoints.map(checkpoint => Retained {
    position: position_at(@entries, checkpoint.depth - 1),
    size: checkpoint.size,
  })
}

pub fn Stack.budget(self) -> Budget { Budget { full: @full.budget, preview: @previews.budget } }

// Changes the budget. If the retained results no longer fit, the least useful are dropped at once.
pub fn Stack.set_budget(edit self, budget: Budget) {
  claim @budget() == budget

  survival = @survival()
  @full.set_budget(budget.full, survival)
  @previews.set_budget(budget.preview, survival)
}

// Adds an enabled step at the end.
pub fn Stack.push(edit self, take step: Step) {
  @history.record_insert(@entries.size)
  @entries.push(Entry { step, is_enabled: true })
}

// Adds an enabled step in front of the one at a position, or at the end.
pub fn Stack.insert(edit self, position: Int, take step: Step) fails BadPosition {
  if position != @entries.size { @check_position(position) }
  @forget_from(position)
  @entries.insert(position, Entry { step, is_enabled: true })
  @history.record_insert(position)
}

// Replaces a step. A disabled step stays disabled.
pub fn Stack.change(edit self, position: Int, take step: Step) fails BadPosition {
  @check_position(position)
  if @entries[position].is_enabled { @forget_from(position) }
  @entries[position].step = step
  @history.record_edit(position)
}

// Turns a step on or off. A disabled step keeps its position, and is skipped.
pub fn Stack.set_enabled(edit self, position: Int, is_enabled: Bool) fails BadPosition {
  @check_position(position)
  if @entries[position].is_enabled == is_enabled { return }
  @forget_from(position)
  @entries[position].is_enabled = is_enabled
  @history.record_edit(position)
}

// Moves a step so that it ends up at the position `to`. The others stay in order.
pub fn Stack.move(edit self, from: Int, to: Int) fails BadPosition {
  @check_position(from)
  @check_position(to)
  if from == to { return }
  if reorders_enabled_steps(@entries, from, to) { @forget_from(min(from, to)) }
  entry = @entries.remove(from)
  @entries.insert(to, entry)
  @history.record_move(from, to)
}

// Takes a step out and returns it.
pub fn Stack.remove(edit self, position: Int) -> Step fails BadPosition {
  @check_position(position)
  if @entries[position].is_enabled { @forget_from(position) }
  @history.forget_step(position)
  @entries.remove(position).step
}

fn Stack.cache(self, quality: Quality) -> edit Cache<Value> {
  match quality {
    :full => @full
    :preview => @previews
  }
}

fn Stack.survival(self) -> List<F64> { survival_by_depth(@entries, @history.weights()) }

fn Stack.check_position(self, position: Int) fails BadPosition {
  if not 0 <= position < @entries.size { fail BadPosition { position, step_count: @entries.size } }
}

// Drops the results of the step at a position, and of all those after it.
fn Stack.forget_from(edit self, position: Size) {
  require position <= @entries.size

  depth = depth_at(@entries, position)
  @full.forget_deeper_than(depth)
  @previews.forget_deeper_than(depth)
}
