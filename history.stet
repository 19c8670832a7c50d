// Remembers where recent edits made work resume, to guess where the next one will.

must only panic explicitly

import ./operation { Operation, move_item }

// Each edit counts this much of what it did before the latest one, so it takes about 14 edits to
// halve. Without that, a step that was tuned an hour ago would outrank the one that's in use now.
const fading = 0.95

pub type EditHistory {
  // There's a count for each step, and a last one for the end of the stack, where steps are added.
  pub readonly counts: List<F64>,
  // For each of those, whether an edit in the open group has counted for it.
  pub readonly is_counted: List<Bool>,
}
  claim @is_counted.size == @counts.size

pub fn EditHistory.new(step_count: Size) -> EditHistory {
  EditHistory {
    counts: List.filled(step_count + 1, 0.0),
    is_counted: List.filled(step_count + 1, false),
  }
}

// A group counts once for each place, or the ticks of one drag would make all the rest fade away.
pub fn EditHistory.record_edit(edit self, position: Size, is_in_group: Bool = false) {
  require position < @counts.size

  if @is_counted[position] { return }
  @is_counted[position] = is_in_group
  for edit count in @counts { count *= fading }
  @counts[position] += 1.0
}

pub fn EditHistory.close_group(edit self) { @is_counted = List.filled(@counts.size, false) }

// A step's count goes with it, whether or not the operation counts as an edit. A step that comes
// into the list has none.
pub fn EditHistory.follow<Step: Owned>(edit self, operation: Operation<Step>) {
  proved require operation.fits(@counts.size - 1)
  claim if (old self).is_outside_group() { @is_outside_group() }

  match operation {
    :insert(position, _, _) => {
      @counts.insert(position, 0.0)
      @is_counted.insert(position, false)
    }
    :remove(position) => {
      _ = @counts.remove(position)
      _ = @is_counted.remove(position)
    }
    :move(from, to) => {
      move_item(edit @counts, from, to)
      move_item(edit @is_counted, from, to)
    }
    :change(_, _, _) | :set_enabled(_, _) => {}
  }
}

// Returns how likely each place is to be edited next, relative to the others. Any place may be, so
// they all share one more edit. A fixed amount for each would drown the real edits in a long stack.
pub fn EditHistory.weights(self) -> List<F64> {
  @counts.map(count => count + 1.0 / F64(@counts.size))
}

// The claims are written in terms of these definitions.

pub spec fn EditHistory.is_outside_group(self) -> Bool {
  every is_counted in @is_counted { not is_counted }
}

// Every count has faded, and then one of them has grown by a whole edit.
pub spec fn after_edit(counts: [F64], position: Int) -> [F64] {
  require 0 <= position < counts.size

  counts.map(count => count * fading).with_item_at(position, counts[position] * fading + 1.0)
}

pub spec fn with_count_inserted(counts: [F64], position: Int, count: F64) -> [F64] {
  require 0 <= position <= counts.size

  counts[..position] + [count] + counts[position..]
}
