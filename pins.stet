// Which results the pins protect.

must only panic explicitly

import ./recipe { Entry, enabled_count }

// The depths at which a valid result is a pinned step's. Only the enabled steps have a depth, so a
// pin on a disabled one does nothing.
pub type PinnedDepths { flags: List<Bool> }

pub fn PinnedDepths.empty() -> PinnedDepths { PinnedDepths { flags: [] } }

// Takes whether each entry is pinned.
pub fn PinnedDepths.new<Step: Owned>(entries: [Entry<Step>], pins: [Bool]) -> PinnedDepths {
  proved require entries.size == pins.size
  claim every position, entry in entries {
    if entry.is_enabled {
      result.has(enabled_count(entries[..position]) + 1) == pins[position]
    }
  }

  if not pins.has(true) { return PinnedDepths.empty() }
  var flags = List<Bool>()
  for position, entry in entries {
    if entry.is_enabled { flags.push(pins[position]) }
  }

  PinnedDepths { flags }
}

// It's false if no step is pinned, which saves looking through the results for pinned ones.
pub fn PinnedDepths.may_have_any(self) -> Bool { not @flags.is_empty() }

pub fn PinnedDepths.has(self, depth: Int) -> Bool {
  1 <= depth <= @flags.size and @flags[depth - 1]
}
