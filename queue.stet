// The messages that are waiting for a mailbox, as a binary heap. It's kept in an array because the
// standard Heap may allocate, and can't remove an item from its middle.

import ./message { Message, blank }

pub type Queue<n> { items: [Message; n], pub readonly size: Size } where size <= n

pub fn Queue.new<n>() -> Queue<n> { Queue { items: [blank; n], size: 0 } }

// The messages in no useful order. Other methods take and return positions in this slice.
pub fn Queue.messages<n>(self) -> [Message] { @items[..@size] }

// The message that goes before all the others. Its position is 0.
pub fn Queue.first<n>(self) -> Message? { @messages().first() }

// The position of the message that goes after all the others.
pub fn Queue.find_last<n>(self) -> Size {
  require @size > 0

  // It can't be a parent, so it's in the second half.
  var last = @size / 2
  for at in last + 1..@size {
    if @items[last].goes_before(@items[at]) { last = at }
  }

  last
}

pub fn Queue.push<n>(edit self, message: Message) {
  require @size < n

  @size += 1
  sift_up(edit @items[..@size], @size - 1, message)
}

pub fn Queue.remove<n>(edit self, at: Size) -> Message {
  require at < @size

  @size -= 1
  if at < @size { @replace(at, @items[@size]) } else { @items[at] }
}

// Swaps the message at a position for another, and returns the one that was there.
pub fn Queue.replace<n>(edit self, at: Size, message: Message) -> Message {
  require at < @size

  removed = @items[at]
  if message.goes_before(removed) {
    sift_up(edit @items[..@size], at, message)
  } else {
    sift_down(edit @items[..@size], at, message)
  }

  removed
}

// Overwrites the item at `start`, and moves parents down until the message has a place.
fn sift_up(edit heap: [Message], start: Size, message: Message) {
  require start < heap.size

  var hole = start
  while hole > 0 {
    parent = (hole - 1) / 2
    if not message.goes_before(heap[parent]) { break }
    heap[hole] = heap[parent]
    hole = parent
  }

  heap[hole] = message
}

// Overwrites the item at `start`, and moves children up until the message has a place.
fn sift_down(edit heap: [Message], start: Size, message: Message) {
  require start < heap.size

  var hole = start
  while hole < heap.size / 2 {
    var child = 2 * hole + 1
    if child + 1 < heap.size and heap[child + 1].goes_before(heap[child]) { child += 1 }
    if not heap[child].goes_before(message) { break }
    heap[hole] = heap[child]
    hole = child
  }

  heap[hole] = message
}
