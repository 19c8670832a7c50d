// Drives a stack through generated sessions, beside a plain list that's run from the start each
// time. It uses only what a user of the package can.

import stepstack { Budget, Output, Quality, Stack }

type Small = Int where 0 <= it <= 7

// A step's serial number is never used twice, so a stale result can't look like a valid one.
data Step { serial: Int, size: Small }

// A value lists all that was done to make it.
type Trail = List<(Step, Quality)>

type Action =
  | push(Small)
  | insert(Small, Small)
  | change(Small, Small)
  | set_enabled(Small, Bool)
  | move(Small, Small)
  | remove(Small)
  | set_budget(Small, Small)
  | render(Quality)
  | render_at_most(Quality, Small)

data Canceled {}

// The model.
data Row { step: Step, is_enabled: Bool = true }

fn trail_of(rows: [Row], quality: Quality) -> Trail {
  rows.filter(row => row.is_enabled).map(row => (row.step, quality))
}

type Session { stack: Stack<Step, Trail>, rows: List<Row>, budget: Budget, serial: Int }

fn Session.new(sizes: [Small], budget: Budget) -> Session {
  steps = List.filled_by(sizes.size, serial => Step { serial, size: sizes[serial] })
  rows = steps.map(step => Row { step })
  Session { stack: Stack<Step, Trail>.new([], steps, budget), rows, budget, serial: sizes.size }
}

fn Session.new_step(edit self, size: Small) -> Step {
  @serial += 1
  Step { serial: @serial, size }
}

// What each retained result ought to hold, going by the position that it's listed under.
fn Session.retained_trails(self, quality: Quality) -> List<Trail> {
  @stack.retained(quality).map(retained => trail_of(@rows[..=retained.position], quality))
}

fn Session.act(edit self, action: Action) {
  count = @rows.size
  match action {
    :push(size) => {
      step = @new_step(size)
      @stack.push(step)
      @rows.push(Row { step })
    }
    :insert(pick, size) => {
      step = @new_step(size)
      @stack.insert(pick % (count + 1), step)
      @rows.insert(pick % (count + 1), Row { step })
    }
    :change(pick, size) => if count > 0 {
      step = @new_step(size)
      @stack.change(pick % count, step)
      @rows[pick % count].step = step
    }
    :set_enabled(pick, is_enabled) => if count > 0 {
      @stack.set_enabled(pick % count, is_enabled)
      @rows[pick % count].is_enabled = is_enabled
    }
    :move(from, to) => if count > 0 {
      @stack.move(from % count, to % count)
      row = @rows.remove(from % count)
      @rows.insert(to % count, row)
    }
    :remove(pick) => if count > 0 {
      expect @stack.remove(pick % count) == @rows.remove(pick % count).step
    }
    :set_budget(full, preview) => {
      @budget = Budget { full: full * 3, preview }
      @stack.set_budget(@budget)
    }
    :render(quality) => @render(quality, count)
    :render_at_most(quality, limit) => @render(quality, limit)
  }
}

// Renders, and cancels if that takes more than `limit` steps.
fn Session.render(edit self, quality: Quality, limit: Int) {
  whole = trail_of(@rows, quality)
  to_run = whole[(@retained_trails(quality).last()?.size else 0)..]
  var ran = Trail()
  result = @stack.render(quality, (step, input, asked) => {
    if ran.size == limit { fail Canceled {} }
    ran.push((step, asked))
    Output { value: input + [(step, asked)], cost: step.serial % 4, size: step.size }
  }) catch _ {
    expect limit < to_run.size and ran == to_run[..limit]
    return
  }

  expect result.value == whole and ran == to_run
}

fn Session.expect_consistent(self, quality: Quality) {
  expect @stack.original.value.is_empty() and @stack.budget() == @budget
  expect @stack.entries.map(entry => Row { step: entry.step, is_enabled: entry.is_enabled })
    == @rows

  retained = @stack.retained(quality)
  budget = if quality is :full { @budget.full } else { @budget.preview }
  expect retained.sum(result => result.size) <= budget
  for result in retained {
    expect @rows[result.position].is_enabled and @rows[result.position].step.size == result.size
  }

  point = @stack.resume_point(quality)
  expect point.input.value == trail_of(@rows[..point.position], quality)
  expect point.input.value == (@retained_trails(quality).last() else [])
  expect point.position == @rows.size or @rows[point.position].is_enabled
}

fn play(edit session: Session, actions: [Action]) {
  for action in actions {
    before = Quality.all.map(quality => session.retained_trails(quality))
    session.act(action)
    for index, quality in Quality.all {
      session.expect_consistent(quality)
      if action is :render(rendered) | :render_at_most(rendered, _) and rendered == quality {
        continue
      }

      if action is :set_budget(_, _) {
        expect session.retained_trails(quality).all(trail => before[index].has(trail))
        continue
      }

      // Anything else keeps exactly the results that are still valid.
      whole = trail_of(session.rows, quality)
      still_valid = before[index].filter(trail => trail == whole.first_items(trail.size))
      expect session.retained_trails(quality) == still_valid
    }
  }
}

test "a stack agrees with a plain list" (
  sizes: List<Small>,
  full: Small,
  preview: Small,
  actions: List<Action>,
) {
  var session = Session.new(sizes, Budget { full: full * 3, preview })
  play(edit session, [:render(:full), :render(:preview)])
  play(edit session, actions)
  play(edit session, [:render(:preview), :render(:full)])
}
