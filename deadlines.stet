// Finds the deadlines in a heap that's ordered by urgency, without searching it.
//
// Beside the heap is an array, `earliest`, which gives for each position the earliest deadline at
// or below it. A change to the heap moves messages along one path, so only that path is redone.

import ./message { Message, is_due }

// The earlier of two times, where none means never.
pub fn sooner(a: Duration?, b: Duration?) -> Duration? {
  first = a else return b
  min(first, b else first)
}

// Brings `earliest` up to date after the heap has changed between `lowest` and its root. `added` is
// the deadline of the message that was put in, if there was one.
pub fn refresh(edit earliest: [Duration?], heap: [Message], lowest: Size, added: Duration?) {
  require lowest < earliest.size

  // A caller who gives no deadlines doesn't pay for them.
  if earliest[0] is none and added is none { return }

  var at = lowest
  loop {
    earliest[at] = earliest_from(earliest, heap, at)
    if at == 0 { return }
    at = (at - 1) / 2
  }
}

fn earliest_from(earliest: [Duration?], heap: [Message], at: Size) -> Duration? {
  message = try heap.get(at)
  sooner(message.deadline, sooner(entry(earliest, 2 * at + 1), entry(earliest, 2 * at + 2)))
}

fn entry(earliest: [Duration?], at: Int) -> Duration? { try earliest.get(at) }

// The position of an overdue message, if there is one. The root comes first, since that's the one
// that holds others up.
pub fn find_overdue(earliest: [Duration?], heap: [Message], now: Duration) -> Size? {
  if not is_due(entry(earliest, 0), now) { return none }

  var at: Size = 0
  while not heap[at].is_overdue(now) { at = overdue_child(earliest, at, now) }
  at
}

fn overdue_child(earliest: [Duration?], at: Size, now: Duration) -> Size {
  left = 2 * at + 1
  if is_due(entry(earliest, left), now) { left } else { left + 1 }
}
