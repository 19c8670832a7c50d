// Remembers where recent edits made work resume, to guess where the next one will.

must only panic explicitly

import ./operation { Operation, move_item, with_inserted, with_moved }

// Each edit counts this much of what it did before the latest one, so it takes about 14 edits to
// halve. Without that, a step that was tuned an hour ago would outrank the one that's in use now.
const fading = 0.95

pub type EditHistory {
  // There's a count for each step, and a last one for the end of the stack, where steps are added.
  pub readonly counts: List<F64>,
  // For each of those, whether an edit in the open group has counted for it.
  pub readonly is_counted: List<Bool>,
}
  claim @is_counted.size == @counts.size

pub fn EditHistory.new(step_count: Size) -> EditHistory {
  EditHistory {
    counts: List.filled(step_count + 1, 0.0),
    is_counted: List.filled(step_count + 1, false),
  }
}

// A group counts once for each place, or the ticks of one drag would make all the rest fade away.
pub fn EditHistory.record_edit(edit self, position: Size, is_in_group: Bool = false) {
  require position < @counts.size
  claim identical(@tally(), (old self).tally().after_edit(position, is_in_group))

  if @is_counted[position] { return }
  @is_counted[position] = is_in_group
  for edit count in @counts { count *= fading }
  @counts[position] += 1.0
}

pub fn EditHistory.close_group(edit self) { @is_counted = List.filled(@counts.size, false) }

// A step's count goes with it, whether or not the operation counts as an edit. A step that comes
// into the list has none.
pub fn EditHistory.follow<Step: Owned>(edit self, operation: Operation<Step>) {
  proved require operation.fits(@counts.size - 1)
  claim identical(@tally(), (old self).tally().following(operation))
  claim if (old self).is_outside_group() { @is_outside_group() }

  match operation {
    :insert(position, _, _) => {
      @counts.insert(position, 0.0)
      @is_counted.insert(position, false)
    }
    :remove(position) => {
      _ = @counts.remove(position)
      _ = @is_counted.remove(position)
    }
    :move(from, to) => {
      move_item(edit @counts, from, to)
      move_item(edit @is_counted, from, to)
    }
    :change(_, _, _) | :set_enabled(_, _) => {}
  }
}

// Returns how likely each place is to be edited next, relative to the others. Any place may be, so
// they all share one more edit. A fixed amount for each would drown the real edits in a long stack.
pub fn EditHistory.weights(self) -> List<F64> {
  @counts.map(count => count + 1.0 / F64(@counts.size))
}

// The claims are written in terms of these definitions.

pub spec fn EditHistory.is_outside_group(self) -> Bool {
  every is_counted in @is_counted { not is_counted }
}

pub spec data Tally { counts: List<F64>, is_counted: List<Bool> }

pub spec fn EditHistory.tally(self) -> Tally { Tally { counts: @counts, is_counted: @is_counted } }

// Every count has faded, and then one of them has grown by a whole edit, unless the open group had
// already counted for that place.
pub spec fn Tally.after_edit(self, position: Int, is_in_group: Bool) -> Tally {
  require 0 <= position < @counts.size, @is_counted.size == @counts.size

  if @is_counted[position] { return self }
  faded = @counts.map(count => count * fading)
  Tally {
    counts: faded.with_item_at(position, @counts[position] * fading + 1.0),
    is_counted: @is_counted.with_item_at(position, is_in_group),
  }
}

pub spec fn Tally.with_new_step(self, position: Int) -> Tally {
  require 0 <= position < @counts.size, @is_counted.size == @counts.size

  Tally {
    counts: with_inserted(@counts, position, 0.0),
    is_counted: with_inserted(@is_counted, position, false),
  }
}

pub spec fn Tally.without(self, position: Int) -> Tally {
  require 0 <= position < @counts.size, @is_counted.size == @counts.size

  Tally { counts: @counts.without(position), is_counted: @is_counted.without(position) }
}

pub spec fn Tally.with_moved_step(self, from: Int, to: Int) -> Tally {
  require 0 <= from < @counts.size, 0 <= to < @counts.size, @is_counted.size == @counts.size

  Tally { counts: with_moved(@counts, from, to), is_counted: with_moved(@is_counted, from, to) }
}

pub spec fn Tally.following<Step: Owned>(self, operation: Operation<Step>) -> Tally {
  require operation.fits(@counts.size - 1), @is_counted.size == @counts.size

  match operation {
    :insert(position, _, _) => @with_new_step(position)
    :remove(position) => @without(position)
    :move(from, to) => @with_moved_step(from, to)
    :change(_, _, _) | :set_enabled(_, _) => self
  }
}
