// The stack that the example tests drive. It uses only what a user of the package can. The model in
// model.tests has its own, so that one slip can't change both.

import stepstack { Budget, Output, Quality, Stack }

pub data Step { id: Int = 0, cost: Size = 1, size: Size = 1 }

// A value lists the steps that made it.
pub data Editor { stack: Stack<Step, List<Step>>, quality: Quality, has_room_at_both: Bool }

// Nothing has been rendered yet. The test runs at each quality, both with the same budget for the
// other quality and with none, so that neither part of the budget can stand in for the other.
pub fn editor_of(steps: [Step], budget: Size) -> Editor {
  (quality, has_room_at_both) = (each(Quality.all), each(true, false))
  stack = Stack<Step, List<Step>>.new([], copy steps, budget_for(quality, budget, has_room_at_both))
  Editor { stack, quality, has_room_at_both }
}

// Has twelve steps of cost 1 and size 1, whose ids are their positions.
pub fn editor_with(budget: Size) -> Editor {
  editor_of(List.filled_by(12, id => Step { id }), budget)
}

fn budget_for(quality: Quality, room: Size, has_room_at_both: Bool) -> Budget {
  other = if has_room_at_both { room } else { 0 }
  match quality {
    :full => Budget { full: room, preview: other }
    :preview => Budget { full: other, preview: room }
  }
}

pub fn Editor.set_budget(edit self, room: Size) {
  @stack.set_budget(budget_for(@quality, room, @has_room_at_both))
}

// For a test that renders at both qualities. They have the same budget from now on.
pub fn Editor.switch_quality(edit self) {
  budget = @stack.budget()
  @has_room_at_both = true
  @set_budget(max(budget.full, budget.preview))
  @quality = if @quality is :full { :preview } else { :full }
}

// Gives a step a new id, and keeps its cost and size.
pub fn Editor.change(edit self, position: Size) {
  step = @stack.entries[position].step
  @stack.change(position, Step { ..step, id: step.id + 100 })
}

// Checks the result, and returns how many steps ran.
pub fn Editor.render(edit self) -> Int { @render_with_costs(step => step.cost) }

// Does the same, but asks for each step's cost as it runs. If that fails, it cancels the render.
pub fn Editor.render_with_costs<E>(edit self, cost_of: fn(Step) -> Size fails E) -> Int fails E {
  var steps_run = 0
  result = @stack.render(@quality, (step, input, _) => {
    steps_run += 1
    Output { value: input + [step], cost: cost_of(step), size: step.size }
  })

  expect result.value == @stack.entries.filter(entry => entry.is_enabled).map(entry => entry.step)
  steps_run
}

// Returns the positions of the steps whose results are retained.
pub fn Editor.retained(self) -> List<Size> {
  @stack.retained(@quality).map(retained => retained.position)
}

pub fn Editor.spare_size(self) -> Size { @stack.spare_size(@quality) }
