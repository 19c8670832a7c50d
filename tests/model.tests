// Drives a stack through generated sessions, beside a plain list that's run from the start each
// time. It uses only what a user of the package can.

import stepstack { Budget, Output, Quality, Stack }

type Small = Int where 0 <= it <= 7

// A step's serial number is never used twice, so a stale result can't look like a valid one.
data Step { serial: Int, size: Small }

// Costs and sizes differ between the qualities, so that neither's can stand in for the other's.
fn Step.cost_at(self, quality: Quality) -> Size {
  if quality is :full { @serial % 4 } else { @serial * 3 % 7 }
}

fn Step.size_at(self, quality: Quality) -> Size {
  if quality is :full { @size } else { (@size + @serial) % 8 }
}

// A value lists all that was done to make it.
type Trail = List<(Step, Quality)>

type Action =
  | push(Small)
  | insert(Small, Small)
  | change(Small, Small)
  | set_enabled(Small, Bool)
  | move(Small, Small)
  | remove(Small)
  | set_budget(Small, Small)
  | render(Quality)
  | render_at_most(Quality, Small)

data Canceled {}

// The model.
data Row { step: Step, is_enabled: Bool = true }

// A step is named by its serial number, so its edits stay with it wherever it goes.
type Place = step(Int) | end

fn trail_of(rows: [Row], quality: Quality) -> Trail {
  rows.filter(row => row.is_enabled).map(row => (row.step, quality))
}

type Session {
  stack: Stack<Step, Trail>,
  rows: List<Row>,
  budget: Budget,
  serial: Int,
  // The place that each edit counted for, oldest first.
  edits: List<Place> = [],
}

fn Session.new(sizes: [Small], budget: Budget) -> Session {
  steps = List.filled_by(sizes.size, serial => Step { serial, size: sizes[serial] })
  rows = steps.map(step => Row { step })
  Session { stack: Stack<Step, Trail>.new([], steps, budget), rows, budget, serial: sizes.size }
}

fn Session.new_step(edit self, size: Small) -> Step {
  @serial += 1
  Step { serial: @serial, size }
}

// What each retained result ought to hold, going by the position that it's listed under.
fn Session.retained_trails(self, quality: Quality) -> List<Trail> {
  @stack.retained(quality).map(retained => trail_of(@rows[..=retained.position], quality))
}

fn Session.place_at(self, position: Int) -> Place {
  if @rows.get(position) is some(row) { :step(row.step.serial) } else { :end }
}

fn Session.log_edit(edit self, position: Int) { @edits.push(@place_at(position)) }

fn Session.act(edit self, action: Action) {
  count = @rows.size
  match action {
    :push(size) => {
      step = @new_step(size)
      @stack.push(step)
      @rows.push(Row { step })
      @edits.push(:end)
    }
    :insert(pick, size) => {
      step = @new_step(size)
      @stack.insert(pick % (count + 1), step)
      @rows.insert(pick % (count + 1), Row { step })
      @edits.push(if pick % (count + 1) < count { :step(step.serial) } else { :end })
    }
    :change(pick, size) => if count > 0 {
      step = @new_step(size)
      @stack.change(pick % count, step)
      replaced = @place_at(pick % count)
      @rows[pick % count].step = step
      @edits = @edits.map(place => if place == replaced { :step(step.serial) } else { place })
      if @rows[pick % count].is_enabled { @log_edit(pick % count) }
    }
    :set_enabled(pick, is_enabled) => if count > 0 {
      @stack.set_enabled(pick % count, is_enabled)
      if @rows[pick % count].is_enabled != is_enabled { @log_edit(pick % count) }
      @rows[pick % count].is_enabled = is_enabled
    }
    :move(from, to) => if count > 0 {
      @stack.move(from % count, to % count)
      before = trail_of(@rows, :full)
      row = @rows.remove(from % count)
      @rows.insert(to % count, row)

      // The first step that has to run again is where the two orders of enabled steps differ.
      for index, (step, _) in trail_of(@rows, :full) {
        if step == before[index].0 { continue }
        @edits.push(:step(step.serial))
        break
      }
    }
    :remove(pick) => if count > 0 {
      expect @stack.remove(pick % count) == @rows.remove(pick % count).step
    }
    :set_budget(full, preview) => {
      @budget = Budget { full: full * 3, preview }
      @stack.set_budget(@budget)
    }
    :render(quality) => @render(quality, count)
    :render_at_most(quality, limit) => @render(quality, limit)
  }
}

// Renders, and cancels if that takes more than `limit` steps.
fn Session.render(edit self, quality: Quality, limit: Int) {
  whole = trail_of(@rows, quality)
  to_run = whole[(@retained_trails(quality).last()?.size else 0)..]
  var ran = Trail()
  result = @stack.render(quality, (step, input, asked) => {
    if ran.size == limit { fail Canceled {} }
    ran.push((step, asked))
    Output { value: input + [(step, asked)], cost: step.cost_at(asked), size: step.size_at(asked) }
  }) catch _ {
    expect limit < to_run.size and ran == to_run[..limit]
    return
  }

  expect result.value == whole and ran == to_run
}

fn Session.room(self, quality: Quality) -> Int {
  if quality is :full { @budget.full } else { @budget.preview }
}

fn Session.held_size(self, quality: Quality) -> Int {
  @stack.retained(quality).sum(result => result.size) + @stack.spare_size(quality)
}

fn Session.expect_consistent(self, quality: Quality) {
  expect @stack.original.value.is_empty() and @stack.budget() == @budget
  expect @stack.entries.map(entry => Row { step: entry.step, is_enabled: entry.is_enabled })
    == @rows

  retained = @stack.retained(quality)
  expect @held_size(quality) <= @room(quality)
  for result in retained {
    expect @rows[result.position].is_enabled
      and @rows[result.position].step.size_at(quality) == result.size
  }

  point = @stack.resume_point(quality)
  expect point.input.value == trail_of(@rows[..point.position], quality)
  expect point.input.value == (@retained_trails(quality).last() else [])
  expect point.position == @rows.size or @rows[point.position].is_enabled
}

fn play(edit session: Session, actions: [Action]) {
  for action in actions {
    before = Quality.all.map(quality => session.retained_trails(quality))
    sizes_before = Quality.all.map(quality => session.held_size(quality))
    session.act(action)
    for index, quality in Quality.all {
      session.expect_consistent(quality)
      if action is :render(rendered) | :render_at_most(rendered, _) and rendered == quality {
        continue
      }

      if action is :set_budget(_, _) {
        expect session.retained_trails(quality).all(trail => before[index].has(trail))
        continue
      }

      // Anything else keeps the results that are still valid, and only trades others with spares.
      whole = trail_of(session.rows, quality)
      still_valid = before[index].filter(trail => trail == whole.first_items(trail.size))
      expect session.retained_trails(quality).first_items(still_valid.size) == still_valid
      expect session.held_size(quality) == sizes_before[index]
    }
  }
}

test "a stack agrees with a plain list" (
  sizes: List<Small>,
  full: Small,
  preview: Small,
  actions: List<Action>,
) {
  var session = Session.new(sizes, Budget { full: full * 3, preview })
  play(edit session, [:render(:full), :render(:preview)])
  play(edit session, actions)
  play(edit session, [:render(:preview), :render(:full)])
}

fn Session.retained_positions(self, quality: Quality) -> List<Size> {
  @stack.retained(quality).map(retained => retained.position)
}

fn Session.fits(self, positions: [Size], quality: Quality) -> Bool {
  positions.sum(position => @rows[position].step.size_at(quality)) <= @room(quality)
}

// Tries the next edit at each place, and adds up the work that these results would save then. A
// place weighs as much as its faded edits, plus an equal share of one more.
fn Session.saving(self, positions: [Size], quality: Quality) -> F64 {
  var saving = 0.0
  for edited in 0..=@rows.size {
    latest = positions.last_where(position => position < edited) else continue
    var weight = 1.0 / F64(@rows.size + 1)
    for age, place in @edits.reversed() {
      if place == @place_at(edited) { weight += (0.95).pow(F64(age)) }
    }

    work = @rows[..=latest].filter(row => row.is_enabled).sum(row => row.step.cost_at(quality))
    saving += weight * F64(work)
  }

  saving
}

// Judges what's retained now, given the results that there were to choose from.
fn Session.expect_good_choice(self, offered: [Size], quality: Quality) {
  kept = @retained_positions(quality)
  expect kept.all(position => offered.has(position)) and @fits(kept, quality)
  saving = @saving(kept, quality)
  for position in offered {
    expect kept.has(position) or not @fits(kept + [position], quality)

    // The choice is greedy, but it's never worse than making room by dropping just one result.
    others = offered.filter(other => other != position)
    if @fits(others, quality) { expect saving >= @saving(others, quality) - 1e-9 }
  }
}

// A render chooses after each step, so this cancels copies of one after each step in turn.
fn Session.expect_good_choice_after_each_step(self, quality: Quality) {
  var held = @retained_positions(quality), step_count = 0
  start = @stack.resume_point(quality).position
  for position in start..@rows.size {
    if not @rows[position].is_enabled { continue }
    step_count += 1
    var stopped = copy self
    stopped.render(quality, step_count)
    stopped.expect_good_choice(held + [position], quality)
    held = stopped.retained_positions(quality)
  }
}

// Judging a choice is slow, so these sessions are shorter than those above.
type FewSizes = List<Small> where it.size <= 12
type FewActions = List<Action> where it.size <= 40

test "each choice of what to retain follows the costs, the sizes and the recent edits" (
  sizes: FewSizes,
  full: Small,
  preview: Small,
  actions: FewActions,
) {
  var session = Session.new(sizes, Budget { full: full * 3, preview })
  for action in actions {
    for quality in Quality.all { session.expect_good_choice_after_each_step(quality) }
    before = Quality.all.map(quality => session.retained_positions(quality))
    session.act(action)
    if action is :set_budget(_, _) {
      for index, quality in Quality.all { session.expect_good_choice(before[index], quality) }
    }
  }
}
