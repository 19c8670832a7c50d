// Which steps a program has pinned. Pins are kept beside the list of steps and not in it, so that
// undo and redo never take back a pin or an unpin.

must only panic explicitly

import ./operation { Operation, move_item }
import ./recipe { Entry, enabled_count }

// There's a flag for each step, enabled or not.
pub type Pins { pub readonly flags: List<Bool> }

pub fn Pins.new(step_count: Size) -> Pins { Pins { flags: List.filled(step_count, false) } }

pub fn Pins.set(edit self, position: Size, is_pinned: Bool) {
  require position < @flags.size

  @flags[position] = is_pinned
}

// A pin goes with its step.
pub fn Pins.follow<Step: Owned>(edit self, operation: Operation<Step>) {
  proved require operation.fits(@flags.size)
  claim identical(@flags[..], operation.pins_after(old @flags))

  match operation {
    :insert(position, _, _, is_pinned) => @flags.insert(position, is_pinned)
    :remove(position) => _ = @flags.remove(position)
    :move(from, to) => move_item(edit @flags, from, to)
    :change(_, _, _) | :set_enabled(_, _) => {}
  }
}

pub fn Pins.positions(self) -> List<Size> {
  claim every position: Size {
    result.has(position) == (position < @flags.size and @flags[position])
  }

  var positions = List<Size>()
  for position, is_pinned in @flags {
    if is_pinned { positions.push(position) }
  }

  positions
}

// The depths at which a valid result is a pinned step's. Only the enabled steps have a depth, so a
// pin on a disabled one does nothing.
pub type PinnedDepths { flags: List<Bool> }

pub fn PinnedDepths.empty() -> PinnedDepths { PinnedDepths { flags: [] } }

pub fn Pins.depths<Step: Owned>(self, entries: [Entry<Step>]) -> PinnedDepths {
  proved require entries.size == @flags.size
  claim every position, entry in entries {
    if entry.is_enabled {
      result.has(enabled_count(entries[..position]) + 1) == @flags[position]
    }
  }

  if not @flags.has(true) { return PinnedDepths.empty() }
  var flags = List<Bool>()
  for position, entry in entries {
    if entry.is_enabled { flags.push(@flags[position]) }
  }

  PinnedDepths { flags }
}

// It's false if no step is pinned, which saves looking through the results for pinned ones.
pub fn PinnedDepths.may_have_any(self) -> Bool { not @flags.is_empty() }

pub fn PinnedDepths.has(self, depth: Int) -> Bool {
  1 <= depth <= @flags.size and @flags[depth - 1]
}
