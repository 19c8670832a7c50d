// What a stack keeps about each step beside its entry, which is the part that a program can read.
// That includes where recent edits made work resume, to guess where the next one will.

must only panic explicitly

import ./recipe { Version, with_inserted, with_moved }

// Each edit counts this much of what it did before the latest one, so it takes about 14 edits to
// halve. Without that, a step that was tuned an hour ago would outrank the one that's in use now.
const fading = 0.95

// All that goes with a step when it's moved.
pub data StepRecord {
  version: Version,
  is_pinned: Bool = false,
  // Its recent edits, as they've faded.
  count: F64 = 0.0,
  // How many edits it's had in the open group. The first of them counted, and the rest are repeats.
  group_edits: Int = 0,
}

// A record for each entry, enabled or not. Records go in and out whole, but each field is stored in
// a column of its own, because every edit and render goes through one or two fields of all the
// steps. In a long stack, a plain list of records made those take up to twice as long.
pub type Records {
  pub readonly versions: List<Version>,
  pub readonly pins: List<Bool>,
  // These have one more place, for the end of the stack, where steps are added.
  pub readonly counts: List<F64>,
  pub readonly group_edits: List<Int>,
}
  claim @pins.size == @versions.size
  claim @counts.size == @versions.size + 1 and @group_edits.size == @counts.size

// The steps that a stack starts with have their positions as their versions.
pub fn Records.new(step_count: Size) -> Records {
  Records {
    versions: List.filled_by(step_count, position => position),
    pins: List.filled(step_count, false),
    counts: List.filled(step_count + 1, 0.0),
    group_edits: List.filled(step_count + 1, 0),
  }
}

pub fn Records.insert(edit self, position: Size, record: StepRecord) {
  require position <= @versions.size

  @versions.insert(position, record.version)
  @pins.insert(position, record.is_pinned)
  @counts.insert(position, record.count)
  @group_edits.insert(position, record.group_edits)
}

pub fn Records.remove(edit self, position: Size) -> StepRecord {
  require position < @versions.size

  StepRecord {
    version: @versions.remove(position),
    is_pinned: @pins.remove(position),
    count: @counts.remove(position),
    group_edits: @group_edits.remove(position),
  }
}

// One column at a time is faster in a long stack than taking out the record and putting it back.
pub fn Records.move(edit self, from: Size, to: Size) {
  require from < @versions.size, to < @versions.size

  @versions.insert(to, @versions.remove(from))
  @pins.insert(to, @pins.remove(from))
  @counts.insert(to, @counts.remove(from))
  @group_edits.insert(to, @group_edits.remove(from))
}

// Returns the version that the step had.
pub fn Records.replace_version(edit self, position: Size, version: Version) -> Version {
  require position < @versions.size

  replace(edit @versions[position], version)
}

pub fn Records.set_pin(edit self, position: Size, is_pinned: Bool) {
  require position < @pins.size

  @pins[position] = is_pinned
}

pub fn Records.pinned_positions(self) -> List<Size> {
  claim every position: Size {
    result.has(position) == (position < @pins.size and @pins[position])
  }

  var positions = List<Size>()
  for position, is_pinned in @pins {
    if is_pinned { positions.push(position) }
  }

  positions
}

// A group counts once for each place, or the ticks of one drag would make all the rest fade away.
pub fn Records.count_edit(edit self, place: Size, is_in_group: Bool = false) {
  require place < @counts.size
  claim identical(@tally(), (old self).tally().after_edit(place, is_in_group))

  is_repeat = @group_edits[place] > 0
  if is_in_group { @group_edits[place] += 1 }
  if is_repeat { return }
  for edit count in @counts { count *= fading }
  @counts[place] += 1.0
}

pub fn Records.close_group(edit self) { @group_edits = List.filled(@counts.size, 0) }

// Returns how likely each place is to be edited next, relative to the others. Any place may be, so
// they all share one more edit. A fixed amount for each would drown the real edits in a long stack.
pub fn Records.weights(self) -> List<F64> {
  // Outside a group, nothing but the counts has a say.
  claim if @is_outside_group() {
    every place, count in @counts { identical(result[place], count + 1.0 / F64(@counts.size)) }
  }

  List.filled_by(@counts.size, place => {
    weight = @counts[place] + 1.0 / F64(@counts.size)
    if @group_edits[place] > 1 { weight + F64(@group_edits[place] - 1) } else { weight }
  })
}

// The claims are written in terms of these definitions.

pub spec fn Records.is_outside_group(self) -> Bool {
  every edits in @group_edits { edits == 0 }
}

pub spec data Tally { counts: List<F64>, group_edits: List<Int> }

pub spec fn Records.tally(self) -> Tally { Tally { counts: @counts, group_edits: @group_edits } }

// Every count has faded, and then one of them has grown by a whole edit, unless the open group had
// already counted for that place. Then it only has one more repeat.
pub spec fn Tally.after_edit(self, position: Int, is_in_group: Bool) -> Tally {
  require 0 <= position < @counts.size, @group_edits.size == @counts.size

  edits = @group_edits[position]
  group_edits = @group_edits.with_item_at(position, if is_in_group { edits + 1 } else { edits })
  if edits > 0 { return Tally { counts: @counts, group_edits } }
  faded = @counts.map(count => count * fading)
  Tally { counts: faded.with_item_at(position, @counts[position] * fading + 1.0), group_edits }
}

pub spec fn Tally.with_new_step(self, position: Int) -> Tally {
  require 0 <= position < @counts.size, @group_edits.size == @counts.size

  Tally {
    counts: with_inserted(@counts, position, 0.0),
    group_edits: with_inserted(@group_edits, position, 0),
  }
}

pub spec fn Tally.without(self, position: Int) -> Tally {
  require 0 <= position < @counts.size, @group_edits.size == @counts.size

  Tally { counts: @counts.without(position), group_edits: @group_edits.without(position) }
}

pub spec fn Tally.with_moved_step(self, from: Int, to: Int) -> Tally {
  require 0 <= from < @counts.size, 0 <= to < @counts.size, @group_edits.size == @counts.size

  Tally { counts: with_moved(@counts, from, to), group_edits: with_moved(@group_edits, from, to) }
}
