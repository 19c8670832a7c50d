// An editable list of processing steps over an original that never changes.

pub module

must only panic explicitly

pub data Entry<Step: Owned> { step: Step, is_enabled: Bool }

pub type Stack<Step: Owned, Value: Owned> {
  pub readonly original: Frozen<Value>,
  pub readonly entries: List<Entry<Step>>,
}

// There's no step at a position, or no place for one. Positions count from 0.
pub data BadPosition { position: Int, step_count: Size }

BadPosition is Shown {
  fn text(self) -> Text {
    "position {@position} is outside a stack of {@step_count.with_noun("step", "steps")}"
  }
}

// Starts a stack with all of its steps enabled.
pub fn Stack.new(take original: Value, take steps: List<Step>) -> Stack<Step, Value> {
  var entries = List<Entry<Step>>()
  for step in take steps { entries.push(Entry { step, is_enabled: true }) }
  Stack { original: Frozen.of(original), entries }
}

// Returns the result of running the enabled steps in order on the original. If run fails, the
// failure is passed on.
pub fn Stack.render<Step: Owned, Value: Owned, E>(
  self,
  run: fn(Step, Value) -> Value fails E,
) -> Frozen<Value> fails E {
  var value = @original
  for entry in @entries {
    if entry.is_enabled { value = Frozen.of(run(entry.step, value.value)) }
  }

  value
}

// Adds an enabled step at the end.
pub fn Stack.push(edit self, take step: Step) { @entries.push(Entry { step, is_enabled: true }) }

// Adds an enabled step in front of the one at a position, or at the end.
pub fn Stack.insert(edit self, position: Int, take step: Step) fails BadPosition {
  if position != @entries.size { @check_position(position) }
  @entries.insert(position, Entry { step, is_enabled: true })
}

// Replaces a step. A disabled step stays disabled.
pub fn Stack.change(edit self, position: Int, take step: Step) fails BadPosition {
  @check_position(position)
  @entries[position].step = step
}

// Turns a step on or off. A disabled step keeps its position, and is skipped.
pub fn Stack.set_enabled(edit self, position: Int, is_enabled: Bool) fails BadPosition {
  @check_position(position)
  @entries[position].is_enabled = is_enabled
}

// Moves a step so that it ends up at the position `to`. The others stay in order.
pub fn Stack.move(edit self, from: Int, to: Int) fails BadPosition {
  @check_position(from)
  @check_position(to)
  entry = @entries.remove(from)
  @entries.insert(to, entry)
}

// Takes a step out and returns it.
pub fn Stack.remove(edit self, position: Int) -> Step fails BadPosition {
  @check_position(position)
  @entries.remove(position).step
}

fn Stack.check_position(self, position: Int) fails BadPosition {
  if not 0 <= position < @entries.size { fail BadPosition { position, step_count: @entries.size } }
}
