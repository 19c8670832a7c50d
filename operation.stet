// Each way to change the list of steps, as data. Carrying one out gives the one that reverses it.
// Steps move between the list and the operations, and are never copied.

must only panic explicitly

import ./recipe { Catalog, Entry, Lineup, Version, with_inserted, with_moved }
import ./records { Records, StepRecord, Tally }

// A step that's out of the list. It keeps its pin meanwhile, but not its count of edits.
pub data LooseStep<Step: Owned> { entry: Entry<Step>, version: Version, is_pinned: Bool = false }

pub type Operation<Step: Owned> =
  | insert(Size, LooseStep<Step>)
  | remove(Size)
  | change(Size, Step, Version)
  | set_enabled(Size, Bool)
  | move(Size, Size)

// Carries out the operation, and returns the one that reverses it. A step's record goes with it,
// whether or not the operation counts as an edit.
pub fn Operation.apply(
  take self,
  edit entries: List<Entry<Step>>,
  edit records: Records,
) -> Operation<Step> {
  proved require @fits(entries.size), records.versions.size == entries.size
  spec before = Lineup { entries: old entries, versions: old records.versions }
  spec start = (old self).first_position()
  claim (old self).takes(before, Lineup { entries, versions: records.versions })
  claim result.takes(Lineup { entries, versions: records.versions }, before)
  claim identical(entries[..start], before.entries[..start])
  claim identical(records.versions[..start], before.versions[..start])
  claim identical(records.pins[..], (old self).pins_after(old records.pins))
  claim identical(result.pins_after(records.pins), (old records.pins)[..])
  claim identical(records.tally(), (old self).tally_after((old records).tally()))
  claim if (old records).is_outside_group() { records.is_outside_group() }

  match take self {
    :insert(position, LooseStep { entry, version, is_pinned }) => {
      entries.insert(position, entry)
      records.insert(position, StepRecord { version, is_pinned })
      :remove(position)
    }
    :remove(position) => {
      StepRecord { version, is_pinned, .. } = records.remove(position)
      :insert(position, LooseStep { entry: entries.remove(position), version, is_pinned })
    }
    :change(position, step, version) => :change(
      position,
      replace(edit entries[position].step, step),
      records.replace_version(position, version),
    )
    :set_enabled(position, is_enabled) => {
      :set_enabled(position, replace(edit entries[position].is_enabled, is_enabled))
    }
    :move(from, to) => {
      entries.insert(to, entries.remove(from))
      records.move(from, to)
      :move(to, from)
    }
  }
}

// The operation leaves the steps in front of this position alone.
pub fn Operation.first_position(self) -> Size {
  match self {
    :insert(position, _) | :remove(position) => position
    :change(position, _, _) | :set_enabled(position, _) => position
    :move(from, to) => min(from, to)
  }
}

// The version that the operation would put in the list, if any.
pub fn Operation.version(self) -> Version? {
  match self {
    :insert(_, LooseStep { version, .. }) | :change(_, _, version) => version
    :remove(_) | :set_enabled(_, _) | :move(_, _) => none
  }
}

// The claims are written in terms of these definitions.

// The operation's positions exist in a list of this size.
pub spec fn Operation.fits(self, size: Int) -> Bool {
  match self {
    :insert(position, _) => position <= size
    :remove(position) | :change(position, _, _) | :set_enabled(position, _) => position < size
    :move(from, to) => from < size and to < size
  }
}

// Any step that the operation would put in the list is the one that its version stands for.
pub spec fn Operation.agrees_with(self, catalog: Catalog<Step>) -> Bool {
  match self {
    :insert(_, LooseStep { entry: Entry { step, .. }, version, .. })
        | :change(_, step, version) => {
      0 <= version < catalog.listings.size and identical(step, catalog.listings[version].step)
    }
    :remove(_) | :set_enabled(_, _) | :move(_, _) => true
  }
}

// The operation turns one list into the other.
pub spec fn Operation.takes(self, from: Lineup<Step>, to: Lineup<Step>) -> Bool {
  from.versions.size == from.entries.size
    and @fits(from.entries.size)
    and identical(@applied_to(from), to)
}

pub spec fn Operation.applied_to(self, lineup: Lineup<Step>) -> Lineup<Step> {
  require @fits(lineup.entries.size), lineup.versions.size == lineup.entries.size

  Lineup { entries, versions } = lineup
  match self {
    :insert(position, LooseStep { entry, version, .. }) => Lineup {
      entries: with_inserted(entries, position, entry),
      versions: with_inserted(versions, position, version),
    }
    :remove(position) => Lineup {
      entries: entries.without(position),
      versions: versions.without(position),
    }
    :change(position, step, version) => Lineup {
      entries: entries.with_item_at(position, Entry { ..entries[position], step }),
      versions: versions.with_item_at(position, version),
    }
    :set_enabled(position, is_enabled) => Lineup {
      entries: entries.with_item_at(position, Entry { ..entries[position], is_enabled }),
      versions,
    }
    :move(from, to) => Lineup {
      entries: with_moved(entries, from, to),
      versions: with_moved(versions, from, to),
    }
  }
}

// Takes whether each step is pinned before the operation, and says the same for after it.
pub spec fn Operation.pins_after(self, flags: [Bool]) -> [Bool] {
  require @fits(flags.size)

  match self {
    :insert(position, step) => with_inserted(flags, position, step.is_pinned)
    :remove(position) => flags.without(position)
    :move(from, to) => with_moved(flags, from, to)
    :change(_, _, _) | :set_enabled(_, _) => flags
  }
}

// Does the same for the counts and the repeats. A step that comes into the list has none.
pub spec fn Operation.tally_after(self, tally: Tally) -> Tally {
  require @fits(tally.counts.size - 1), tally.group_edits.size == tally.counts.size

  match self {
    :insert(position, _) => tally.with_new_step(position)
    :remove(position) => tally.without(position)
    :move(from, to) => tally.with_moved_step(from, to)
    :change(_, _, _) | :set_enabled(_, _) => tally
  }
}
