// The messages that are waiting for a mailbox, as a binary heap. It's kept in an array because the
// standard Heap may allocate, and can't remove an item from its middle.

import ./can { Id }
import ./deadlines { is_no_later, is_same_off_path, one_path_changed }
import ./heap_shape { is_on_path, level_count, path_goes_up }
import ./message { Message, Ticket, blank }

pub type Queue<n> {
  items: [Message; n],
  pub readonly size: Size,

  // The earliest deadline at or below each position.
  earliest: [Duration?; n],
} where size <= n
  claim is_ordered(@items[..@size])
  claim deadlines.is_index(@earliest, @items[..@size])

pub fn Queue.new<n>() -> Queue<n> {
  claim result.size == 0

  Queue { items: [blank; n], size: 0, earliest: [none; n] }
}

// The messages in no useful order. Other methods take and return positions in this slice. It's for
// searching, so a service isn't allowed to call it, even through another method.
pub fn Queue.messages<n>(self) -> [Message] { @items[..@size] }

// The message that goes before all the others. Its position is 0.
pub fn Queue.first<n>(self) -> Message? {
  claim every message in @messages() { result is some(first) and not message.goes_before(first) }

  // No message goes before its parent, and so none goes before the root.
  prove every at in 0..@size { not @items[at].goes_before(@items[0]) } by {
    root_is_first(@messages(), at)  // By induction up the heap.
  }

  @items[..@size].first()
}

// The position of the message that goes after all the others.
pub fn Queue.find_last<n>(self) -> Size {
  require @size > 0
  claim result < @size
  claim every message in @messages() { not @items[result].goes_before(message) }

  // It can't be a parent, so it's in the second half.
  var last = @size / 2
  for at in last + 1..@size {
    if @items[last].goes_before(@items[at]) { last = at }
  }

  prove every at in 0..@size { not @items[last].goes_before(@items[at]) } by {
    last_leaf_is_last(@messages(), @items[last], at)
  }

  last
}

pub fn Queue.earliest_deadline<n>(self) -> Duration? {
  claim every message in @messages() { is_no_later(result, message.deadline) }
  claim if result is some(time) {
    any message in @messages() { message.deadline == time }
  }

  proof deadlines.root_is_earliest(@earliest, @messages())
  @earliest[0]
}

// The position of an overdue message, if there is one. It's 0 if the first message is overdue.
pub fn Queue.find_overdue<n>(self, now: Duration) -> Size? {
  claim match result {
    some(at) => at < @size and @messages()[at].is_overdue(now)
    none => every message in @messages() { not message.is_overdue(now) }
  }

  claim if @size > 0 and @messages()[0].is_overdue(now) { result == 0 }
  claim steps() <= level_count(n)

  deadlines.find_overdue(@earliest, @items[..@size], now)
}

pub fn Queue.push<n>(edit self, message: Message) {
  require @size < n
  claim @size == old @size + 1
  claim is_permutation(@messages(), (old self).messages() + [message])
  claim steps() <= max_steps(n)
  claim every ticket: Ticket {
    @copies(ticket) == (old self).copies(ticket) + Int(message.ticket == ticket)
  }

  claim every other: Message {
    if @holds(other) { (old self).holds(other) or other == message }
  }

  claim every id: Id {
    @has_ahead_of(id) == ((old self).has_ahead_of(id) or message.id() < id)
  }

  spec before = @messages()
  @size += 1
  sift_up(edit @items[..@size], @size - 1, message)
  proof one_path_changed(@earliest, before, @items[..@size], @size - 1, message.deadline)
  deadlines.refresh(edit @earliest, @items[..@size], @size - 1, message.deadline)
}

pub fn Queue.remove<n>(edit self, at: Size) -> Message {
  require at < @size
  claim result == old @items[at] and @size == old @size - 1
  claim is_permutation(@messages() + [result], (old self).messages())
  claim steps() <= max_steps(n)
  claim every ticket: Ticket {
    @copies(ticket) == (old self).copies(ticket) - Int(result.ticket == ticket)
  }

  claim (old self).holds(result)
  claim every other: Message {
    if @holds(other) { (old self).holds(other) }
  }

  claim every other: Message {
    if (old self).holds(other) { @holds(other) or other == result }
  }

  claim every id: Id {
    (old self).has_ahead_of(id) == (@has_ahead_of(id) or result.id() < id)
  }

  spec before = @messages()
  @size -= 1
  proof one_path_changed(@earliest, before, @items[..@size], @size, none)
  deadlines.refresh(edit @earliest, @items[..@size], @size, added: none)
  prove before == @messages() + [@items[@size]]
  prove if at < @size {
    is_permutation(@messages().with_item_at(at, @items[@size]) + [@items[at]], before)
  }

  if at < @size { @replace(at, @items[@size]) } else { @items[at] }
}

// Swaps the message at a position for another, and returns the one that was there.
pub fn Queue.replace<n>(edit self, at: Size, message: Message) -> Message {
  require at < @size
  claim result == old @items[at] and @size == old @size
  claim is_permutation(@messages(), (old self).messages().with_item_at(at, message))
  claim steps() <= 3 * level_count(n)
  claim every ticket: Ticket {
    @copies(ticket) + Int(result.ticket == ticket)
      == (old self).copies(ticket) + Int(message.ticket == ticket)
  }

  claim every other: Message {
    if @holds(other) { (old self).holds(other) or other == message }
  }

  spec before = @messages()
  removed = @items[at]
  var lowest = at
  if message.goes_before(removed) {
    sift_up(edit @items[..@size], at, message)
  } else {
    lowest = sift_down(edit @items[..@size], at, message)
  }

  proof one_path_changed(@earliest, before, @items[..@size], lowest, message.deadline)
  deadlines.refresh(edit @earliest, @items[..@size], lowest, message.deadline)
  removed
}

// Overwrites the item at `start`, and moves parents down until the message has a place.
fn sift_up(edit heap: [Message], start: Size, message: Message) {
  require start < heap.size
  proved require is_ordered_around(heap, start) and fits_over_children(heap, start, message)
  claim is_ordered(heap) and is_permutation(heap, (old heap).with_item_at(start, message))
  claim is_same_off_path(heap, old heap, start)
  claim steps() < level_count(heap.size)

  var hole = start
  while hole > 0 {
    // Only the path from `start` to the root changes, so that's all that `refresh` has to redo.
    invariant is_on_path(hole, start) and is_same_off_path(heap, old heap, start)
    invariant steps() + level_count(hole + 1) <= level_count(heap.size)
    invariant is_ordered_around(heap, hole) and fits_over_children(heap, hole, message)

    parent = (hole - 1) / 2
    if not message.goes_before(heap[parent]) { break }
    heap[hole] = heap[parent]
    proof path_goes_up(hole, start)
    hole = parent
  }

  heap[hole] = message
}

// Overwrites the item at `start`, and moves children up until the message has a place, which it
// returns.
fn sift_down(edit heap: [Message], start: Size, message: Message) -> Size {
  require start < heap.size
  proved require is_ordered_around(heap, start) and fits_under_parent(heap, start, message)
  claim is_ordered(heap) and is_permutation(heap, (old heap).with_item_at(start, message))
  claim result < heap.size and is_same_off_path(heap, old heap, result)
  claim steps() < 2 * level_count(heap.size)

  var hole = start
  while hole < heap.size / 2 {
    // Here it's the path from the hole to the root.
    invariant is_same_off_path(heap, old heap, hole)
    invariant steps() <= 2 * (level_count(hole + 1) - 1)
    invariant is_ordered_around(heap, hole) and fits_under_parent(heap, hole, message)

    var child = 2 * hole + 1
    if child + 1 < heap.size and heap[child + 1].goes_before(heap[child]) { child += 1 }
    if not heap[child].goes_before(message) { break }
    heap[hole] = heap[child]
    hole = child
  }

  heap[hole] = message
  hole
}

// The rest of this file is for the proofs.

// A step compares two messages, or looks at the deadlines at one position. Each pass of a loop here
// or in deadlines.stet takes at least one, so this measures the queue's work.
pub spec fn steps() -> Int { Message.goes_before.calls.size + deadlines.visits() }

// The most steps that it takes to add or remove one message. For each level, a removal makes two
// comparisons, and redoes the deadlines on two paths.
pub spec fn max_steps(size: Int) -> Int { 4 * level_count(size) }

pub spec fn Queue.copies<n>(self, ticket: Ticket) -> Int {
  opaque

  @messages().count(message => message.ticket == ticket)
}

pub spec fn Queue.holds<n>(self, message: Message) -> Bool {
  opaque

  @messages().has(message)
}

pub spec fn Queue.has_ahead_of<n>(self, id: Id) -> Bool {
  any message in @messages() { message.id() < id }
}

// How many messages are less urgent than id.
pub spec fn Queue.count_behind<n>(self, id: Id) -> Int {
  @messages().count(message => id < message.id())
}

spec fn is_ordered(heap: [Message]) -> Bool {
  every at in 1..heap.size { not heap[at].goes_before(heap[(at - 1) / 2]) }
}

// The heap is in order if the hole is skipped, so that its children answer to its parent.
spec fn is_ordered_around(heap: [Message], hole: Int) -> Bool {
  0 <= hole < heap.size and every at in 1..heap.size {
    at == hole or fits_under_parent(heap, if (at - 1) / 2 == hole { hole } else { at }, heap[at])
  }
}

spec fn fits_under_parent(heap: [Message], at: Int, message: Message) -> Bool {
  if 0 < at < heap.size { not message.goes_before(heap[(at - 1) / 2]) }
}

spec fn fits_over_children(heap: [Message], at: Int, message: Message) -> Bool {
  every child in 1..heap.size {
    if (child - 1) / 2 == at { not heap[child].goes_before(message) }
  }
}

proof fn root_is_first(heap: [Message], at: Int) {
  require is_ordered(heap), 0 <= at < heap.size
  claim not heap[at].goes_before(heap[0])

  if at > 0 { root_is_first(heap, (at - 1) / 2) }
}

proof fn last_leaf_is_last(heap: [Message], last: Message, at: Int) {
  require is_ordered(heap), 0 <= at < heap.size
  require every leaf in heap.size / 2..heap.size { not last.goes_before(heap[leaf]) }
  decreases heap.size - at
  claim not last.goes_before(heap[at])

  if at < heap.size / 2 { last_leaf_is_last(heap, last, 2 * at + 1) }
}
