// Each way to change the list of steps, as data. Carrying one out gives the one that reverses it.
// Steps move between the list and the operations, and are never copied.

must only panic explicitly

import ./recipe { Entry, Version }

pub type Operation<Step: Owned> =
  | insert(Size, Entry<Step>, Version)
  | remove(Size)
  | change(Size, Step, Version)
  | set_enabled(Size, Bool)
  | move(Size, Size)

// Carries out the operation, and returns the one that reverses it.
pub fn Operation.apply(
  take self,
  edit entries: List<Entry<Step>>,
  edit versions: List<Version>,
) -> Operation<Step> {
  match take self {
    :insert(position, entry, version) => {
      entries.insert(position, entry)
      versions.insert(position, version)
      :remove(position)
    }
    :remove(position) => :insert(position, entries.remove(position), versions.remove(position))
    :change(position, step, version) => :change(
      position,
      replace(edit entries[position].step, step),
      replace(edit versions[position], version),
    )
    :set_enabled(position, is_enabled) => {
      :set_enabled(position, replace(edit entries[position].is_enabled, is_enabled))
    }
    :move(from, to) => {
      move_item(edit entries, from, to)
      move_item(edit versions, from, to)
      :move(to, from)
    }
  }
}

// The operation leaves the steps in front of this position alone.
pub fn Operation.first_position(self) -> Size {
  match self {
    :insert(position, _, _) | :remove(position) => position
    :change(position, _, _) | :set_enabled(position, _) => position
    :move(from, to) => min(from, to)
  }
}

// The version that the operation would put in the list, if any.
pub fn Operation.version(self) -> Version? {
  match self {
    :insert(_, _, version) | :change(_, _, version) => version
    :remove(_) | :set_enabled(_, _) | :move(_, _) => none
  }
}

// Moves an item so that it ends up at the index `to`. The others stay in order.
pub fn move_item<Item: Owned>(edit items: List<Item>, from: Size, to: Size) {
  require from < items.size, to < items.size

  item = items.remove(from)
  items.insert(to, item)
}
