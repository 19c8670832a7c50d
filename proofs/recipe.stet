// Lemmas about which steps an edit leaves in place.

part of recipe

pub proof fn edit_keeps_start<Step: Owned>(
  before: [Entry<Step>],
  after: [Entry<Step>],
  position: Size,
) {
  require position <= min(before.size, after.size), identical(after[..position], before[..position])
  claim start_alike(enabled_steps(after), enabled_steps(before), enabled_count(before[..position]))

  // Both lists of steps begin with those that are enabled in front of the position.
  prove identical(
    enabled_steps(before),
    enabled_steps(before[..position]) + enabled_steps(before[position..]),
  )
    and identical(
      enabled_steps(after),
      enabled_steps(before[..position]) + enabled_steps(after[position..]),
    )
}

pub proof fn move_keeps_start<Step: Owned>(
  before: [Entry<Step>],
  after: [Entry<Step>],
  from: Size,
  to: Size,
) {
  require from < before.size, to < before.size, after.size == before.size
  require identical(after[to], before[from]), identical(after.without(to), before.without(from))
  claim start_alike(
    enabled_steps(after),
    enabled_steps(before),
    enabled_count(before[..min(from, to)]),
  )
  claim reorders_enabled_steps(before, from, to)
    or identical(enabled_steps(after), enabled_steps(before))

  low = min(from, to)
  high = max(from, to)
  (head, tail, moved) = (before[..low], before[high + 1..], [before[from]])
  if from <= to {
    passed = before[from + 1..=to]
    prove identical(before, head + moved + passed + tail)
    prove identical(after, head + passed + moved + tail)
    swap_keeps_start(head, moved, passed, tail)
  } else {
    passed = before[to..from]

    // Either way, a move swaps two neighboring runs of entries.
    prove identical(before, head + passed + moved + tail)
    prove identical(after, head + moved + passed + tail)
    swap_keeps_start(head, passed, moved, tail)
  }
}

proof fn swap_keeps_start<Step: Owned>(
  head: [Entry<Step>],
  a: [Entry<Step>],
  b: [Entry<Step>],
  tail: [Entry<Step>],
) {
  spec before = enabled_steps(head + a + b + tail)
  spec after = enabled_steps(head + b + a + tail)
  claim start_alike(after, before, enabled_count(head))
  claim if enabled_count(a) == 0 or enabled_count(b) == 0 { identical(after, before) }

  prove identical(
    before,
    enabled_steps(head) + enabled_steps(a) + enabled_steps(b) + enabled_steps(tail),
  )
  prove identical(
    after,
    enabled_steps(head) + enabled_steps(b) + enabled_steps(a) + enabled_steps(tail),
  )
}

pub proof fn is_next_step<Step: Owned>(entries: [Entry<Step>], position: Size) {
  require position < entries.size and entries[position].is_enabled
  claim enabled_count(entries[..position]) < enabled_count(entries)
  claim identical(
    enabled_steps(entries)[enabled_count(entries[..position])],
    entries[position].step,
  )
}
