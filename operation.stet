// Each way to change the list of steps, as data. Carrying one out gives the one that reverses it.
// Steps move between the list and the operations, and are never copied.

must only panic explicitly

import ./pins { Pins }
import ./recipe { Catalog, Entry, Lineup, Version }

// An insertion also says whether its step is pinned, so a step keeps its pin while it's out.
pub type Operation<Step: Owned> =
  | insert(Size, Entry<Step>, Version, Bool)
  | remove(Size)
  | change(Size, Step, Version)
  | set_enabled(Size, Bool)
  | move(Size, Size)

// Carries out the operation, and returns the one that reverses it.
pub fn Operation.apply(
  take self,
  edit entries: List<Entry<Step>>,
  edit versions: List<Version>,
  edit pins: Pins,
) -> Operation<Step> {
  proved require @fits(entries.size), versions.size == entries.size, pins.flags.size == entries.size
  spec before = Lineup { entries: old entries, versions: old versions }
  spec start = (old self).first_position()
  claim (old self).takes(before, Lineup { entries, versions })
  claim result.takes(Lineup { entries, versions }, before)
  claim identical(entries[..start], before.entries[..start])
  claim identical(versions[..start], before.versions[..start])
  claim identical(pins.flags[..], (old self).pins_after(old pins.flags))
  claim identical(result.pins_after(pins.flags), (old pins.flags)[..])

  was_pinned = self is :remove(removed) and pins.flags[removed]
  pins.follow(self)
  match take self {
    :insert(position, entry, version, _) => {
      entries.insert(position, entry)
      versions.insert(position, version)
      :remove(position)
    }
    :remove(position) => {
      :insert(position, entries.remove(position), versions.remove(position), was_pinned)
    }
    :change(position, step, version) => :change(
      position,
      replace(edit entries[position].step, step),
      replace(edit versions[position], version),
    )
    :set_enabled(position, is_enabled) => {
      :set_enabled(position, replace(edit entries[position].is_enabled, is_enabled))
    }
    :move(from, to) => {
      move_item(edit entries, from, to)
      move_item(edit versions, from, to)
      :move(to, from)
    }
  }
}

// The operation leaves the steps in front of this position alone.
pub fn Operation.first_position(self) -> Size {
  match self {
    :insert(position, _, _, _) | :remove(position) => position
    :change(position, _, _) | :set_enabled(position, _) => position
    :move(from, to) => min(from, to)
  }
}

// The version that the operation would put in the list, if any.
pub fn Operation.version(self) -> Version? {
  match self {
    :insert(_, _, version, _) | :change(_, _, version) => version
    :remove(_) | :set_enabled(_, _) | :move(_, _) => none
  }
}

// Moves an item so that it ends up at the index `to`. The others stay in order.
pub fn move_item<Item: Owned>(edit items: List<Item>, from: Size, to: Size) {
  require from < items.size, to < items.size

  item = items.remove(from)
  items.insert(to, item)
}

// The claims are written in terms of these definitions.

// The operation's positions exist in a list of this size.
pub spec fn Operation.fits(self, size: Int) -> Bool {
  match self {
    :insert(position, _, _, _) => position <= size
    :remove(position) | :change(position, _, _) | :set_enabled(position, _) => position < size
    :move(from, to) => from < size and to < size
  }
}

// Any step that the operation would put in the list is the one that its version stands for.
pub spec fn Operation.agrees_with(self, catalog: Catalog<Step>) -> Bool {
  match self {
    :insert(_, Entry { step, .. }, version, _) | :change(_, step, version) => {
      0 <= version < catalog.listings.size and identical(step, catalog.listings[version].step)
    }
    :remove(_) | :set_enabled(_, _) | :move(_, _) => true
  }
}

// The operation turns one list into the other.
pub spec fn Operation.takes(self, from: Lineup<Step>, to: Lineup<Step>) -> Bool {
  from.versions.size == from.entries.size
    and @fits(from.entries.size)
    and identical(@applied_to(from), to)
}

pub spec fn Operation.applied_to(self, lineup: Lineup<Step>) -> Lineup<Step> {
  require @fits(lineup.entries.size), lineup.versions.size == lineup.entries.size

  Lineup { entries, versions } = lineup
  match self {
    :insert(position, entry, version, _) => Lineup {
      entries: with_inserted(entries, position, entry),
      versions: with_inserted(versions, position, version),
    }
    :remove(position) => Lineup {
      entries: entries.without(position),
      versions: versions.without(position),
    }
    :change(position, step, version) => Lineup {
      entries: entries.with_item_at(position, Entry { ..entries[position], step }),
      versions: versions.with_item_at(position, version),
    }
    :set_enabled(position, is_enabled) => Lineup {
      entries: entries.with_item_at(position, Entry { ..entries[position], is_enabled }),
      versions,
    }
    :move(from, to) => Lineup {
      entries: with_moved(entries, from, to),
      versions: with_moved(versions, from, to),
    }
  }
}

// Takes whether each step is pinned before the operation, and says the same for after it.
pub spec fn Operation.pins_after(self, flags: [Bool]) -> [Bool] {
  require @fits(flags.size)

  match self {
    :insert(position, _, _, is_pinned) => with_inserted(flags, position, is_pinned)
    :remove(position) => flags.without(position)
    :move(from, to) => with_moved(flags, from, to)
    :change(_, _, _) | :set_enabled(_, _) => flags
  }
}

pub spec fn with_inserted<Item: Exact>(items: [Item], index: Int, item: Item) -> [Item] {
  require 0 <= index <= items.size

  items[..index] + [item] + items[index..]
}

pub spec fn with_moved<Item: Exact>(items: [Item], from: Int, to: Int) -> [Item] {
  require 0 <= from < items.size, 0 <= to < items.size

  with_inserted(items.without(from), to, items[from])
}
