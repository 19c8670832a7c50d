// Works out the order in which to drop valid results, until enough room has been freed.
//
// The next to go is the one whose loss costs least for each unit of room that it frees. Room beyond
// the excess isn't needed, so it earns a large result no discount. A drop changes the worth of just
// its two neighbors, so the others wait in a heap, and aren't looked at again.

must only panic explicitly

// What matters about a result when it's weighed against the others.
pub data Candidate {
  size: Size,
  // The work that it saves, compared with resuming from the previous one.
  cost: F64,
  // How likely the next edit is to leave it valid, but not the next one.
  chance: F64,
  // A pinned one is never dropped, but its neighbors are still valued beside it.
  is_pinned: Bool,
}

// What dropping it would be expected to cost.
pub fn Candidate.worth(self) -> F64 { @cost * @chance }

fn Candidate.can_make_room(self) -> Bool { @size > 0 and not @is_pinned }

// Takes candidates in order of depth, and returns the indexes of those to drop, cheapest first.
pub fn drop_order(candidates: [Candidate], excess: Int) -> List<Size> {
  claim every index in result { index < candidates.size }

  var queue = DropQueue.new(candidates), order = List<Size>(), needed = excess
  while needed > 0 and order.size < candidates.size {
    index = queue.cheapest(needed) else break
    queue.drop(index)
    order.push(index)
    needed -= candidates[index].size
  }

  order
}

// A slot's neighbors are the nearest ones that haven't been dropped.
data Slot { candidate: Candidate, previous: Size?, next: Size?, is_dropped: Bool = false }

// A bid goes stale when its candidate is dropped or changes in worth, and is then passed over.
data Bid { price: F64, index: Size, worth: F64 }

type DropQueue {
  slots: List<Slot>,
  // Bids start here, where the price is their worth for each unit of size.
  by_size: Heap<Bid> = Heap(),
  // Any one of these would free all the room that's needed, so the price is just their worth.
  sufficient: Heap<Bid> = Heap(),
}
  claim every bid in @by_size.items() { bid.index < @slots.size }
  claim every bid in @sufficient.items() { bid.index < @slots.size }
  claim every slot in @slots {
    (slot.previous else 0) < @slots.size and (slot.next else 0) < @slots.size
  }

fn DropQueue.new(candidates: [Candidate]) -> DropQueue {
  claim result.slots.size == candidates.size

  var queue = DropQueue {
    slots: List.filled_by(candidates.size, index => Slot {
      candidate: candidates[index],
      previous: Size.of(index - 1),
      next: if index + 1 < candidates.size { index + 1 } else { none },
    }),
  }

  for index in 0..candidates.size { queue.add_bid(index) }
  queue
}

// Returns the next to drop, or none if the rest can't make room. `needed` mustn't grow between
// calls.
fn DropQueue.cheapest(edit self, needed: Int) -> Size? {
  claim @slots.size == old @slots.size
  claim if result is some(index) { index < @slots.size }

  while @by_size.peek() is some(bid)
      and (@is_stale(bid) or @slots[bid.index].candidate.size >= needed) {
    decreases @by_size.size

    @sufficient.push(Bid { ..bid, price: bid.worth }, is_lower)
    @by_size.pop(is_lower)
  }

  while @sufficient.peek() is some(bid) and @is_stale(bid) {
    decreases @sufficient.size

    @sufficient.pop(is_lower)
  }

  whole = @sufficient.peek() else return @by_size.peek()?.index
  if @by_size.peek() is some(partial)
      and is_lower(partial, Bid { ..whole, price: whole.worth / F64(needed) }) {
    partial.index
  } else {
    whole.index
  }
}

// The previous result takes over the edits that would have resumed from this one, and the next one
// now saves this one's work too.
fn DropQueue.drop(edit self, index: Size) {
  require index < @slots.size
  claim @slots.size == old @slots.size

  Slot { candidate, previous, next, .. } = @slots[index]
  @slots[index].is_dropped = true
  if previous is some(neighbor) {
    @slots[neighbor].next = next
    @slots[neighbor].candidate.chance += candidate.chance
    @add_bid(neighbor)
  }

  if next is some(neighbor) {
    @slots[neighbor].previous = previous
    @slots[neighbor].candidate.cost += candidate.cost
    @add_bid(neighbor)
  }
}

fn DropQueue.add_bid(edit self, index: Size) {
  require index < @slots.size
  claim identical(@slots, old @slots)

  candidate = @slots[index].candidate
  if not candidate.can_make_room() { return }
  worth = candidate.worth()
  @by_size.push(Bid { price: worth / F64(candidate.size), index, worth }, is_lower)
}

fn DropQueue.is_stale(self, bid: Bid) -> Bool {
  require bid.index < @slots.size

  @slots[bid.index].is_dropped or @slots[bid.index].candidate.worth() != bid.worth
}

fn is_lower(a: Bid, b: Bid) -> Bool {
  a.price < b.price or (a.price == b.price and a.index < b.index)
}
