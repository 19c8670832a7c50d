// Drives a stack through generated sessions, beside a plain list that's run from the start each
// time. It uses only what a user of the package can.

import random
import stepstack { Budget, Output, Quality, Retained, Stack }

type Small = Int where 0 <= it <= 7

// A step's serial number is never used twice, so a stale result can't look like a valid one.
data Step { serial: Int, size: Small }

// Costs and sizes differ between the qualities, so that neither's can stand in for the other's.
fn Step.cost_at(self, quality: Quality) -> Size {
  if quality is :full { @serial % 4 } else { @serial * 3 % 7 }
}

fn Step.size_at(self, quality: Quality) -> Size {
  if quality is :full { @size } else { (@size + @serial) % 8 }
}

// A value lists all that was done to make it.
type Trail = List<(Step, Quality)>

type Action =
  | push(Small)
  | insert(Small, Small)
  | change(Small, Small)
  | set_enabled(Small, Bool)
  | move(Small, Small)
  | remove(Small)
  | undo
  | redo
  | open_group
  | close_group
  | pin(Small)
  | unpin(Small)
  | set_budget(Small, Small)
  | render(Quality)
  | render_at_most(Quality, Small)

data Canceled {}

// The model.

// A row's id stays when its step is changed, so its edits stay with it wherever it goes.
data Row { id: Int, step: Step, is_enabled: Bool = true }

fn Row.new(step: Step) -> Row { Row { id: step.serial, step } }

// An edit of a step that has since been removed still made the earlier ones fade.
type Place = step(Int) | end | removed

data Spare { trail: Trail, quality: Quality, valid_until: Int }

fn Spare.size(self) -> Size { @trail[@trail.size - 1].0.size_at(@quality) }

fn trail_of(rows: [Row], quality: Quality) -> Trail {
  rows.filter(row => row.is_enabled).map(row => (row.step, quality))
}

data Group { has_edits: Bool = false, counted: List<Place> = [], repeats: List<Place> = [] }

type Session {
  stack: Stack<Step, Trail>,
  rows: List<Row>,
  budget: Budget,
  serial: Int,
  // What each new budget is multiplied by.
  scale: Size = 1,
  // The place that each edit counted for, oldest first.
  edits: List<Place> = [],
  // Whole copies of the list, for undo and redo.
  past: List<List<Row>> = [],
  future: List<List<Row>> = [],
  group: Group? = none,
  // The ids of the pinned rows, whether or not they're in the list. Only pin and unpin change this.
  pinned: Set<Int> = Set(),
  spares: List<Spare> = [],
  time: Int = 0,
}

fn Session.new(sizes: [Small], budget: Budget) -> Session {
  steps = List.filled_by(sizes.size, serial => Step { serial, size: sizes[serial] })
  rows = steps.map(step => Row(step))
  Session { stack: Stack<Step, Trail>.new([], steps, budget), rows, budget, serial: sizes.size }
}

fn Session.new_step(edit self, size: Small) -> Step {
  @serial += 1
  Step { serial: @serial, size }
}

// What each retained result ought to hold, going by the position that it's listed under.
fn Session.retained_trails(self, quality: Quality) -> List<Trail> {
  @stack.retained(quality).map(retained => trail_of(@rows[..=retained.position], quality))
}

fn Session.place_at(self, position: Int) -> Place {
  if @rows.get(position) is some(row) { :step(row.id) } else { :end }
}

fn Session.is_pinned(self, position: Size) -> Bool { @pinned.has(@rows[position].id) }

fn Session.log_edit(edit self, place: Place) {
  if edit @group is some(group) {
    if group.counted.has(place) {
      group.repeats.push(place)
      return
    }

    group.counted.push(place)
  }

  @edits.push(place)
}

fn Session.act(edit self, action: Action) {
  rows_before = @rows
  retained_before = Quality.all.map(quality => @retained_trails(quality))
  @call(action)
  if @rows != rows_before and action is not :undo | :redo { @remember(rows_before) }
  for row in rows_before {
    if @rows.any(other => other.id == row.id) { continue }
    @edits = @edits.map(place => if place == :step(row.id) { :removed } else { place })
  }

  @time += 1
  for index, quality in Quality.all {
    before = retained_before[index]
    match action {
      :render(rendered) | :render_at_most(rendered, _) if rendered == quality => {}
      :set_budget(_, _) => expect @retained_trails(quality).all(trail => before.has(trail))
      else => @expect_just_the_valid_results(before, quality)
    }
  }

  var restorable = Set<Step>()
  for rows in @past + [@rows] + @future { restorable.extend(rows.map(row => row.step)) }
  @spares.retain(spare => spare.trail.all(((step, _)) => restorable.has(step)))

  for quality in Quality.all {
    batches = @batches(quality)
    if batches.size <= 200 { continue }
    @spares.retain(spare => spare.quality != quality or spare.valid_until != batches[0])
  }
}

// The times of the calls whose batches still have spares, oldest first.
fn Session.batches(self, quality: Quality) -> List<Int> {
  times =
    @spares.filter_map(spare => if spare.quality == quality { spare.valid_until } else { none })
  Set.of(times).keys().sorted()
}

fn Session.remember(edit self, rows: List<Row>) {
  if edit @group is some(group) {
    if group.has_edits { return }
    group.has_edits = true
  }

  @past.push(rows)
  if @past.size > 100 { _ = @past.remove(0) }
  @future = []
}

// Of the results that were retained or spare, the valid ones are retained now and the rest are
// spare.
fn Session.expect_just_the_valid_results(edit self, retained_before: [Trail], quality: Quality) {
  for trail in retained_before { @spares.push(Spare { trail, quality, valid_until: @time }) }
  whole = trail_of(@rows, quality)
  valid = @spares.map(spare => spare.trail).filter(trail => trail == whole.first_items(trail.size))
  expect @retained_trails(quality) == valid.sorted_by(trail => trail.size)
  @spares.retain(spare => not valid.has(spare.trail))
}

// Gives the spares, in turn, the room that some retained results leave.
fn Session.fit_spares(edit self, retained: [Retained], quality: Quality) {
  var room = @room(quality) - retained.sum(result => result.size)
  turns = @spares
    .filter(spare => spare.quality == quality)
    .sorted_by(spare => (-spare.valid_until, -spare.trail.size))
  @spares.retain(spare => spare.quality != quality)
  for spare in turns {
    if spare.size() > room { continue }
    room -= spare.size()
    @spares.push(spare)
  }
}

// Makes the call, and changes the rows to match.
fn Session.call(edit self, action: Action) {
  count = @rows.size
  match action {
    :push(size) => {
      step = @new_step(size)
      @stack.push(step)
      @rows.push(Row(step))
      @log_edit(:end)
    }
    :insert(pick, size) => {
      step = @new_step(size)
      @stack.insert(pick % (count + 1), step)
      @rows.insert(pick % (count + 1), Row(step))
      @log_edit(if pick % (count + 1) < count { :step(step.serial) } else { :end })
    }
    :change(pick, size) => if count > 0 {
      step = @new_step(size)
      @stack.change(pick % count, step)
      @rows[pick % count].step = step
      if @rows[pick % count].is_enabled { @log_edit(@place_at(pick % count)) }
    }
    :set_enabled(pick, is_enabled) => if count > 0 {
      @stack.set_enabled(pick % count, is_enabled)
      if @rows[pick % count].is_enabled != is_enabled { @log_edit(@place_at(pick % count)) }
      @rows[pick % count].is_enabled = is_enabled
    }
    :move(from, to) => if count > 0 {
      @stack.move(from % count, to % count)
      before = @rows.filter(row => row.is_enabled)
      moved = @rows.remove(from % count)
      @rows.insert(to % count, moved)

      // The first step that has to run again is where the two orders of enabled steps differ.
      for index, row in @rows.filter(each => each.is_enabled) {
        if row == before[index] { continue }
        @log_edit(:step(row.id))
        break
      }
    }
    :remove(pick) => if count > 0 {
      expect @stack.remove(pick % count) == @rows.remove(pick % count).step
    }
    :undo => {
      @group = none
      expect @stack.undo() == not @past.is_empty()
      if @past.pop() is some(rows) { @future.push(replace(edit @rows, rows)) }
    }
    :redo => {
      @group = none
      expect @stack.redo() == not @future.is_empty()
      if @future.pop() is some(rows) { @past.push(replace(edit @rows, rows)) }
    }
    :open_group => {
      @stack.open_group()
      @group = Group {}
    }
    :close_group => {
      @stack.close_group()
      @group = none
    }
    :pin(pick) => if count > 0 {
      @stack.pin(pick % count)
      @pinned.add(@rows[pick % count].id)
    }
    :unpin(pick) => if count > 0 {
      @stack.unpin(pick % count)
      _ = @pinned.swap_remove(@rows[pick % count].id)
    }
    :set_budget(full, preview) => {
      @budget = Budget { full: full * 3 * @scale, preview: preview * @scale }
      @stack.set_budget(@budget)
      for quality in Quality.all { @fit_spares(@stack.retained(quality), quality) }
    }
    :render(quality) => @render_and_fit_spares(quality, count)
    :render_at_most(quality, limit) => @render_and_fit_spares(quality, limit)
  }
}

// To see what's retained after each step, this cancels copies of the render there.
fn Session.render_and_fit_spares(edit self, quality: Quality, limit: Int) {
  for step_count in 1..=limit {
    if @spare_size(quality) == 0 { break }
    var stopped = Session { stack: @stack, rows: @rows, budget: @budget, serial: @serial }
    stopped.render(quality, step_count)
    @fit_spares(stopped.stack.retained(quality), quality)
  }

  @render(quality, limit)
}

// Renders, and cancels if that takes more than `limit` steps.
fn Session.render(edit self, quality: Quality, limit: Int) {
  whole = trail_of(@rows, quality)
  to_run = whole[(@retained_trails(quality).last()?.size else 0)..]
  var ran = Trail()
  result = @stack.render(quality, (step, input, asked) => {
    if ran.size == limit { fail Canceled {} }
    ran.push((step, asked))
    Output { value: input + [(step, asked)], cost: step.cost_at(asked), size: step.size_at(asked) }
  }) catch _ {
    expect limit < to_run.size and ran == to_run[..limit]
    return
  }

  expect result.value == whole and ran == to_run
}

fn Session.room(self, quality: Quality) -> Int {
  if quality is :full { @budget.full } else { @budget.preview }
}

fn Session.spare_size(self, quality: Quality) -> Int {
  @spares.sum(spare => if spare.quality == quality { spare.size() } else { 0 })
}

fn Session.expect_consistent(self, quality: Quality) {
  expect @stack.original.value.is_empty() and @stack.budget() == @budget
  expect @stack.entries.map(entry => (entry.step, entry.is_enabled))
    == @rows.map(row => (row.step, row.is_enabled))
  expect @stack.undo_count() == @past.size and @stack.redo_count() == @future.size
  expect @stack.spare_size(quality) == @spare_size(quality)
  positions: List<Size> = List.filled_by(@rows.size, position => position)
  expect @stack.pinned() == positions.filter(position => @is_pinned(position))

  retained = @stack.retained(quality)
  expect retained.sum(result => result.size) + @stack.spare_size(quality) <= @room(quality)
  for result in retained {
    expect @rows[result.position].is_enabled
      and @rows[result.position].step.size_at(quality) == result.size
  }

  point = @stack.resume_point(quality)
  expect point.input.value == trail_of(@rows[..point.position], quality)
  expect point.input.value == (@retained_trails(quality).last() else [])
  expect point.position == @rows.size or @rows[point.position].is_enabled
}

fn play(edit session: Session, actions: [Action]) {
  for action in actions {
    session.act(action)
    for quality in Quality.all { session.expect_consistent(quality) }
  }
}

test "a stack agrees with a plain list" (
  sizes: List<Small>,
  full: Small,
  preview: Small,
  actions: List<Action>,
) {
  var session = Session.new(sizes, Budget { full: full * 3, preview })
  play(edit session, [:render(:full), :render(:preview)])
  play(edit session, actions)
  play(edit session, [:render(:preview), :render(:full)])
}

fn draw_action(edit rng: random.Rng, has_pins: Bool) -> Action {
  (a, b) = (rng.below(8), rng.below(8))
  match rng.below(if has_pins { 44 } else { 40 }) {
    0 => :push(a)
    1 => :insert(a, b)
    2..=3 => :remove(a)
    4..=8 => :change(a, b)
    9..=14 => :set_enabled(a, b > 2)
    15..=18 => :move(a, b)
    19..=23 => :undo
    24..=26 => :redo
    27..=28 => :open_group
    29 => :close_group
    30 => :set_budget(a, b)
    31 => :render_at_most(Quality.all[a % 2], b)
    40..=42 => :pin(a)
    43 => :unpin(a)
    else => :render(Quality.all[a % 2])
  }
}

// Generated sessions seldom have many spares, or reach the limit of 100 edits.
test "long sessions with room for spares agree with a plain list" {
  var rng = random.new(each(0..10))
  has_pins = each(false, true)
  var session = Session.new([1, 2, 3, 4, 5], Budget { full: 100, preview: 40 })
  session.scale = 8
  while session.past.size < 100 { play(edit session, [draw_action(edit rng, has_pins)]) }
  for _ in 0..400 { play(edit session, [draw_action(edit rng, has_pins)]) }
  play(edit session, List.filled(101, Action.undo) + List.filled(101, Action.redo))
}

// Those sessions free their spares too often to reach the limit of 200 batches.
test "sessions with more batches than are kept agree with a plain list" {
  var rng = random.new(each(0..3))
  quality = each(Quality.all)
  var session = Session.new([0, 1, 0, 2, 3, 0, 1], Budget { full: 100_000, preview: 100_000 })
  var calls_at_limit = 0
  for _ in 0..750 {
    (a, b) = (rng.below(8), rng.below(8))
    action: Action = match rng.below(20) {
      0 => :open_group
      1..=2 => :undo
      3 => :redo
      4 if calls_at_limit > 0 => :change(a, b)
      5..=7 => :set_enabled(a, b > 1)
      else => :move(a, b)
    }

    play(edit session, [action, :render(quality)])
    if session.batches(quality).size == 200 { calls_at_limit += 1 }
  }

  expect calls_at_limit > 50
}

fn Session.retained_positions(self, quality: Quality) -> List<Size> {
  @stack.retained(quality).map(retained => retained.position)
}

fn Session.fits(self, positions: [Size], quality: Quality) -> Bool {
  positions.sum(position => @rows[position].step.size_at(quality)) <= @room(quality)
}

// Tries the next edit at each place, and adds up the work that these results would save then. A
// place weighs as much as its faded edits and the open group's repeats, plus an equal share of one
// more edit.
fn Session.saving(self, positions: [Size], quality: Quality) -> F64 {
  var saving = 0.0
  for edited in 0..=@rows.size {
    latest = positions.last_where(position => position < edited) else continue
    var weight = 1.0 / F64(@rows.size + 1)
    for age, place in @edits.reversed() {
      if place == @place_at(edited) { weight += (0.95).pow(F64(age)) }
    }

    if @group is some(group) {
      weight += F64(group.repeats.count(place => place == @place_at(edited)))
    }

    work = @rows[..=latest].filter(row => row.is_enabled).sum(row => row.step.cost_at(quality))
    saving += weight * F64(work)
  }

  saving
}

// Judges what's retained now, given the results that there were to choose from.
fn Session.expect_good_choice(self, offered: [Size], quality: Quality) {
  kept = @retained_positions(quality)
  expect kept.all(position => offered.has(position)) and @fits(kept, quality)

  // The pinned results have the whole budget to themselves, and the others make way for those that
  // stay.
  pinned = offered.filter(position => @is_pinned(position))
  @expect_good_drops(kept.filter(position => pinned.has(position)), pinned, pinned, quality)
  left = offered.filter(position => kept.has(position) or not pinned.has(position))
  @expect_good_drops(kept, left, left.filter(position => not pinned.has(position)), quality)
}

fn Session.expect_good_drops(
  self,
  kept: [Size],
  offered: [Size],
  droppable: [Size],
  quality: Quality,
) {
  saving = @saving(kept, quality)
  for position in droppable {
    expect kept.has(position) or not @fits(kept + [position], quality)

    // The choice is greedy, but it's never worse than making room by dropping just one result.
    others = offered.filter(other => other != position)
    if @fits(others, quality) { expect saving >= @saving(others, quality) - 1e-9 }
  }
}

// A render chooses after each step, so this cancels copies of one after each step in turn.
fn Session.expect_good_choice_after_each_step(self, quality: Quality) {
  var held = @retained_positions(quality), step_count = 0
  start = @stack.resume_point(quality).position
  for position in start..@rows.size {
    if not @rows[position].is_enabled { continue }
    step_count += 1
    var stopped = copy self
    stopped.render(quality, step_count)
    stopped.expect_good_choice(held + [position], quality)
    held = stopped.retained_positions(quality)
  }
}

fn judge_choices(edit session: Session, actions: [Action]) {
  for action in actions {
    for quality in Quality.all { session.expect_good_choice_after_each_step(quality) }
    before = Quality.all.map(quality => session.retained_positions(quality))
    session.act(action)
    if action is :set_budget(_, _) {
      for index, quality in Quality.all { session.expect_good_choice(before[index], quality) }
    }
  }
}

// Judging a choice is slow, so these sessions are shorter than those above.
type FewSizes = List<Small> where it.size <= 12
type FewActions = List<Action> where it.size <= 40

test "each choice of what to retain follows the costs, the sizes and the recent edits" (
  sizes: FewSizes,
  full: Small,
  preview: Small,
  actions: FewActions,
) {
  var session = Session.new(sizes, Budget { full: full * 3, preview })
  judge_choices(edit session, actions)
}

// Generated sessions seldom edit one place twice in a group.
test "so does each choice during and after drags, which may be of any kind of edit" {
  var rng = random.new(each(0..20))
  var session = Session.new([1, 2, 3, 1, 2, 3, 1, 2], Budget { full: 6, preview: 9 })
  for _ in 0..40 {
    if session.group is none and rng.below(3) == 0 { session.act(:open_group) }
    tick = draw_action(edit rng, has_pins: true)
    judge_choices(edit session, List.filled(1 + rng.below(4), tick))
  }
}
