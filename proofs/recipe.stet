// Lemmas about the enabled steps and their versions.

part of recipe

pub proof fn path_splits<Step: Owned>(entries: [Entry<Step>], versions: [Version], position: Int) {
  require versions.size == entries.size, 0 <= position <= entries.size
  claim identical(
    path_of(entries, versions),
    path_of(entries[..position], versions[..position])
      + path_of(entries[position..], versions[position..]),
  )

  if position < entries.size {
    path_splits(entries[..entries.size - 1], versions[..entries.size - 1], position)
  }
}

// An enabled step puts its version at its depth in the path of the others.
pub proof fn path_around<Step: Owned>(entries: [Entry<Step>], versions: [Version], position: Int) {
  require versions.size == entries.size, 0 <= position < entries.size

  spec others = path_of(entries.without(position), versions.without(position))
  spec depth = enabled_count(entries[..position])
  claim depth <= others.size
    and identical(
      path_of(entries, versions),
      if entries[position].is_enabled {
        others[..depth] + [versions[position]] + others[depth..]
      } else {
        others
      },
    )

  path_splits(entries, versions, position + 1)
  path_splits(entries.without(position), versions.without(position), position)
}

pub proof fn move_keeps_depth<Step: Owned>(
  before: [Entry<Step>],
  after: [Entry<Step>],
  from: Size,
  to: Size,
) {
  require from < before.size, to < before.size, after.size == before.size
  require identical(after.without(to), before.without(from))
  claim if before[from].is_enabled and not reorders_enabled_steps(before, from, to) {
    enabled_count(after[..to]) == enabled_count(before[..from])
  }

  if from <= to {
    prove identical(after[..to], before[..from] + before[from + 1..=to])
  } else {
    prove identical(before[..from], after[..to] + before[to..from])
  }
}

proof fn path_names_steps<Step: Owned>(
  entries: [Entry<Step>],
  versions: [Version],
  catalog: Catalog<Step>,
) {
  require Lineup { entries, versions }.agrees_with(catalog)
  claim every depth, version in path_of(entries, versions) {
    0 <= version < catalog.listings.size
      and identical(catalog.listings[version].step, enabled_steps(entries)[depth])
  }

  if entries.size > 0 {
    last = entries.size - 1
    path_names_steps(entries[..last], versions[..last], catalog)
  }
}

// Each start of the path stands for the same start of the enabled steps.
pub proof fn starts_name_steps<Step: Owned>(
  entries: [Entry<Step>],
  versions: [Version],
  catalog: Catalog<Step>,
  depth: Int,
) {
  require Lineup { entries, versions }.agrees_with(catalog), 0 <= depth <= enabled_count(entries)

  spec start = path_of(entries, versions)[..depth]
  claim are_known(start, catalog.listings.size)
  claim identical(steps_of(start, catalog), enabled_steps(entries)[..depth])

  path_names_steps(entries, versions, catalog)
}

pub proof fn is_next_step<Step: Owned>(entries: [Entry<Step>], position: Size) {
  require position < entries.size and entries[position].is_enabled
  claim enabled_count(entries[..position]) < enabled_count(entries)
  claim identical(
    enabled_steps(entries)[enabled_count(entries[..position])],
    entries[position].step,
  )
}
