// Results in order of depth, from which one after another can be freed without moving the rest.

must only panic explicitly

import ./checkpoint { Checkpoint, is_in_order, is_subset, size_of, total_size }

// A render may free a spare from the middle after each step. So the results are kept in two lists
// that meet where the last one was freed, and the next is usually found close by.
pub type GapBuffer<Value: Owned> {
  // In order of depth.
  shallow: List<Checkpoint<Value>>,
  // The deepest is first.
  deep: List<Checkpoint<Value>> = [],
  deep_size: Size = 0,
  // Whether `fit` has left the lists split, or with capacity that they don't use.
  is_loose: Bool = false,
  pub readonly size: Size,
  // All the results, in order of depth.
  pub readonly checkpoints: ProofOnly<List<Checkpoint<Value>>>,
}
  claim identical(@checkpoints[..], @shallow + @deep.reversed()) and is_in_order(@checkpoints)
  claim @deep_size == size_of(@deep) and @size == size_of(@checkpoints)
  claim @is_loose or @deep.is_empty()

pub fn GapBuffer.new(take checkpoints: List<Checkpoint<Value>>) -> GapBuffer<Value> {
  proved require is_in_order(checkpoints), size_of(checkpoints) <= Size.largest()
  claim identical(result.checkpoints, old checkpoints)

  GapBuffer {
    checkpoints: proof_only(checkpoints),
    size: total_size(checkpoints),
    shallow: checkpoints,
  }
}

pub fn GapBuffer.is_empty(self) -> Bool {
  claim result == (@checkpoints.size == 0)

  @shallow.is_empty() and @deep.is_empty()
}

// Keeps each result that there's still room for, deepest first. Call `pack` after the last of a
// series of these.
pub fn GapBuffer.fit(edit self, room: Size) {
  claim @size <= room and is_subset(@checkpoints, old @checkpoints)

  if @size <= room { return }
  @is_loose = true
  while @deep_size > room and @deep.pop() is some(checkpoint) {
    invariant identical(@checkpoints[..], @shallow + @deep.reversed())
    invariant @deep_size == size_of(@deep)

    @deep_size -= checkpoint.size
    @shallow.push(checkpoint)
  }

  // The deep ones all fit. As soon as all the rest do too, there's no need to look at them.
  while @size > room and @shallow.pop() is some(checkpoint) {
    invariant identical(@checkpoints[..], @shallow + @deep.reversed())
    invariant is_in_order(@checkpoints) and is_subset(@checkpoints, old @checkpoints)
    invariant @deep_size == size_of(@deep) and @deep_size <= room
    invariant @size == size_of(@shallow) + @deep_size

    if checkpoint.size <= room - @deep_size {
      @deep_size += checkpoint.size
      @deep.push(checkpoint)
    } else {
      @size -= checkpoint.size
      @checkpoints = proof_only(@checkpoints.without(@shallow.size))
    }
  }
}

// Takes out the results that were made by at most this many steps.
pub fn GapBuffer.take_up_to(edit self, depth: Int) -> List<Checkpoint<Value>> {
  claim identical(result + @checkpoints, old @checkpoints)
  claim every checkpoint in result { checkpoint.depth <= depth }
  claim every checkpoint in @checkpoints { checkpoint.depth > depth }

  @pack()
  count = @shallow.partition_point(checkpoint => checkpoint.depth <= depth)
  if count == 0 { return [] }
  rest = @shallow.split_off(count)
  taken = replace(edit @shallow, rest)
  @size -= total_size(taken)
  @checkpoints = proof_only(@shallow)
  taken
}

// Frees the results that were made by more steps than this.
pub fn GapBuffer.drop_after(edit self, depth: Int) {
  claim @size <= old @size and is_subset(@checkpoints, old @checkpoints)

  @pack()
  count = @shallow.partition_point(checkpoint => checkpoint.depth <= depth)
  @size -= total_size(@shallow.split_off(count))
  @shallow.shrink_to_fit()
  @checkpoints = proof_only(@shallow)
}

// Gives back the memory that `fit` left unused, which the budget doesn't cover.
pub fn GapBuffer.pack(edit self) {
  claim not @is_loose and identical(@checkpoints, old @checkpoints)

  if not @is_loose { return }
  @deep.reverse()
  @shallow.append(replace(edit @deep, []))
  @shallow.shrink_to_fit()
  @deep_size = 0
  @is_loose = false
}
