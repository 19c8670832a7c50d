// Remembers where recent edits made work resume, to guess where the next one will.

must only panic explicitly

import ./operation { Operation, move_item, with_inserted, with_moved }

// Each edit counts this much of what it did before the latest one, so it takes about 14 edits to
// halve. Without that, a step that was tuned an hour ago would outrank the one that's in use now.
const fading = 0.95

pub type EditHistory {
  // There's a count for each step, and a last one for the end of the stack, where steps are added.
  pub readonly counts: List<F64>,
  // For each of those, how many edits it's had in the open group. The first of them counted, and
  // the rest are repeats.
  pub readonly group_edits: List<Int>,
}
  claim @group_edits.size == @counts.size

pub fn EditHistory.new(step_count: Size) -> EditHistory {
  EditHistory {
    counts: List.filled(step_count + 1, 0.0),
    group_edits: List.filled(step_count + 1, 0),
  }
}

// A group counts once for each place, or the ticks of one drag would make all the rest fade away.
pub fn EditHistory.record_edit(edit self, position: Size, is_in_group: Bool = false) {
  require position < @counts.size
  claim identical(@tally(), (old self).tally().after_edit(position, is_in_group))

  is_repeat = @group_edits[position] > 0
  if is_in_group { @group_edits[position] += 1 }
  if is_repeat { return }
  for edit count in @counts { count *= fading }
  @counts[position] += 1.0
}

pub fn EditHistory.close_group(edit self) { @group_edits = List.filled(@counts.size, 0) }

// A step's count and repeats go with it, whether or not the operation counts as an edit. A step
// that comes into the list has none.
pub fn EditHistory.follow<Step: Owned>(edit self, operation: Operation<Step>) {
  proved require operation.fits(@counts.size - 1)
  claim identical(@tally(), (old self).tally().following(operation))
  claim if (old self).is_outside_group() { @is_outside_group() }

  match operation {
    :insert(position, _, _, _) => {
      @counts.insert(position, 0.0)
      @group_edits.insert(position, 0)
    }
    :remove(position) => {
      _ = @counts.remove(position)
      _ = @group_edits.remove(position)
    }
    :move(from, to) => {
      move_item(edit @counts, from, to)
      move_item(edit @group_edits, from, to)
    }
    :change(_, _, _) | :set_enabled(_, _) => {}
  }
}

// Returns how likely each place is to be edited next, relative to the others. Any place may be, so
// they all share one more edit. A fixed amount for each would drown the real edits in a long stack.
pub fn EditHistory.weights(self) -> List<F64> {
  // Outside a group, nothing but the counts has a say.
  claim if @is_outside_group() {
    every place, count in @counts { identical(result[place], count + 1.0 / F64(@counts.size)) }
  }

  List.filled_by(@counts.size, place => {
    weight = @counts[place] + 1.0 / F64(@counts.size)
    if @group_edits[place] > 1 { weight + F64(@group_edits[place] - 1) } else { weight }
  })
}

// The claims are written in terms of these definitions.

pub spec fn EditHistory.is_outside_group(self) -> Bool {
  every edits in @group_edits { edits == 0 }
}

pub spec data Tally { counts: List<F64>, group_edits: List<Int> }

pub spec fn EditHistory.tally(self) -> Tally {
  Tally { counts: @counts, group_edits: @group_edits }
}

// Every count has faded, and then one of them has grown by a whole edit, unless the open group had
// already counted for that place. Then it only has one more repeat.
pub spec fn Tally.after_edit(self, position: Int, is_in_group: Bool) -> Tally {
  require 0 <= position < @counts.size, @group_edits.size == @counts.size

  edits = @group_edits[position]
  group_edits = @group_edits.with_item_at(position, if is_in_group { edits + 1 } else { edits })
  if edits > 0 { return Tally { counts: @counts, group_edits } }
  faded = @counts.map(count => count * fading)
  Tally { counts: faded.with_item_at(position, @counts[position] * fading + 1.0), group_edits }
}

pub spec fn Tally.with_new_step(self, position: Int) -> Tally {
  require 0 <= position < @counts.size, @group_edits.size == @counts.size

  Tally {
    counts: with_inserted(@counts, position, 0.0),
    group_edits: with_inserted(@group_edits, position, 0),
  }
}

pub spec fn Tally.without(self, position: Int) -> Tally {
  require 0 <= position < @counts.size, @group_edits.size == @counts.size

  Tally { counts: @counts.without(position), group_edits: @group_edits.without(position) }
}

pub spec fn Tally.with_moved_step(self, from: Int, to: Int) -> Tally {
  require 0 <= from < @counts.size, 0 <= to < @counts.size, @group_edits.size == @counts.size

  Tally { counts: with_moved(@counts, from, to), group_edits: with_moved(@group_edits, from, to) }
}

pub spec fn Tally.following<Step: Owned>(self, operation: Operation<Step>) -> Tally {
  require operation.fits(@counts.size - 1), @group_edits.size == @counts.size

  match operation {
    :insert(position, _, _, _) => @with_new_step(position)
    :remove(position) => @without(position)
    :move(from, to) => @with_moved_step(from, to)
    :change(_, _, _) | :set_enabled(_, _) => self
  }
}
