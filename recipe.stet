// The list of steps, and the two ways to count along it. A position counts every entry, and a depth
// counts only the enabled ones. The path is the versions of the enabled steps, in order.

must only panic explicitly

part proofs/recipe

pub data Entry<Step: Owned> { step: Step, is_enabled: Bool }

// Steps aren't compared. Each one that's added or changed gets a number that's never used again.
pub type Version = Int

// Takes a version for each entry, and returns those of the enabled ones.
pub fn enabled_versions<Step: Owned>(entries: [Entry<Step>], versions: [Version]) -> List<Version> {
  proved require versions.size == entries.size
  claim identical(result[..], path_of(entries, versions))

  var enabled = List<Version>()
  enabled.reserve(entries.size)
  for position, entry in entries {
    if entry.is_enabled { enabled.push(versions[position]) }
  }

  enabled
}

// Returns how many enabled steps come before a position.
pub fn depth_at<Step: Owned>(entries: [Entry<Step>], position: Size) -> Size {
  require position <= entries.size
  claim result == enabled_count(entries[..position])

  entries[..position].count(entry => entry.is_enabled)
}

// Returns the position of the enabled step that has `depth` others before it, or the number of
// entries if there's no such step.
pub fn position_at<Step: Owned>(entries: [Entry<Step>], depth: Size) -> Size {
  claim result <= entries.size
  claim enabled_count(entries[..result]) == min(depth, enabled_count(entries))
  claim result == entries.size or entries[result].is_enabled

  var passed = 0
  for position, entry in entries {
    if not entry.is_enabled { continue }
    if passed == depth { return position }
    passed += 1
  }

  entries.size
}

// Returns the position of the first enabled step at or after `start`, or the number of entries if
// there's no such step.
pub fn first_enabled_from<Step: Owned>(entries: [Entry<Step>], start: Size) -> Size {
  require start <= entries.size

  start + position_at(entries[start..], 0)
}

// Says whether a move would take one enabled step past another.
pub fn reorders_enabled_steps<Step: Owned>(entries: [Entry<Step>], from: Size, to: Size) -> Bool {
  require from < entries.size, to < entries.size
  claim result
    == (entries[from].is_enabled and enabled_count(entries[min(from, to)..=max(from, to)]) > 1)

  passed = if from < to { entries[from + 1..=to] } else { entries[to..from] }
  entries[from].is_enabled and passed.any(entry => entry.is_enabled)
}

// Returns, for each depth, the total weight of the edits that would leave a result of that depth
// valid. There's a weight for editing each entry, and a last one for adding a step at the end.
pub fn survival_by_depth<Step: Owned>(entries: [Entry<Step>], weights: [F64]) -> List<F64> {
  require weights.size == entries.size + 1
  claim result.size == enabled_count(entries) + 1

  var survival = List<F64>(), later = weights[entries.size]
  survival.reserve(weights.size)
  for position, entry in reverse entries {
    if entry.is_enabled { survival.push(later) }
    later += weights[position]
  }

  survival.push(later)
  survival.reverse()
  survival
}

pub spec fn enabled_count<Step: Owned>(entries: [Entry<Step>]) -> Int {
  entries.count(entry => entry.is_enabled)
}

pub spec fn enabled_steps<Step: Owned>(entries: [Entry<Step>]) -> [Step] {
  claim result.size == enabled_count(entries)

  entries.filter(entry => entry.is_enabled).map(entry => entry.step)
}

// The versions of the enabled steps, in order.
pub spec fn path_of<Step: Owned>(entries: [Entry<Step>], versions: [Version]) -> [Version] {
  require versions.size == entries.size
  claim result.size == enabled_count(entries)

  if entries.size == 0 { return [] }
  last = entries.size - 1
  earlier = path_of(entries[..last], versions[..last])
  if entries[last].is_enabled { earlier + [versions[last]] } else { earlier }
}

// Each of these is one of the first `count` versions.
pub spec fn are_known(versions: [Version], count: Int) -> Bool {
  every version in versions { 0 <= version < count }
}

// The step that each version stands for, in order of version.
pub spec data Catalog<Step: Owned> { listings: List<Listing<Step>> }

// In a proof's list, a bare step that's a number or a text would lose its limits.
pub data Listing<Step: Owned> { step: Step }

// The steps that some versions stand for.
pub spec fn steps_of<Step: Owned>(versions: [Version], catalog: Catalog<Step>) -> [Step] {
  opaque
  if versions.size > Size.max_items() or not are_known(versions, catalog.listings.size) {
    return []
  }

  versions.map(version => catalog.listings[version].step)
}

// The list as it is at some moment, with the version of each entry's step.
pub spec data Lineup<Step: Owned> { entries: List<Entry<Step>>, versions: List<Version> }

// Each entry has the step that its version stands for.
pub spec fn Lineup.agrees_with(self, catalog: Catalog<Step>) -> Bool {
  @versions.size == @entries.size and every position, version in @versions {
    0 <= version < catalog.listings.size
      and identical(@entries[position].step, catalog.listings[version].step)
  }
}

pub spec fn Lineup.is_older_than(self, first_new: Int) -> Bool {
  every version in @versions { version < first_new }
}

pub spec fn with_inserted<Item: Exact>(items: [Item], index: Int, item: Item) -> [Item] {
  require 0 <= index <= items.size

  items[..index] + [item] + items[index..]
}

pub spec fn with_moved<Item: Exact>(items: [Item], from: Int, to: Int) -> [Item] {
  require 0 <= from < items.size, 0 <= to < items.size

  with_inserted(items.without(from), to, items[from])
}
