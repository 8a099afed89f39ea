// Finds the deadlines in a heap that's ordered by urgency, without searching it.
//
// Beside the heap is an array, `earliest`, which gives for each position the earliest deadline at
// or below it. A change to the heap moves messages along one path, so only that path is redone.
//
// A function with a `proved require` is `internal`. If it were `pub`, each user's release would
// have to prove that of its callers again.

import ./heap_shape { is_on_path, level_count }
import ./message { Message, is_due }

// The earlier of two times, where none means never.
pub fn sooner(a: Duration?, b: Duration?) -> Duration? {
  first = a else return b
  min(first, b else first)
}

// Brings `earliest` up to date after the heap has changed between `lowest` and its root. `added` is
// the deadline of the message that was put in, if there was one.
internal fn refresh(edit earliest: [Duration?], heap: [Message], lowest: Size, added: Duration?) {
  require lowest < earliest.size
  proved require is_ready_to_refresh(earliest, heap, lowest, added)
  claim is_index(earliest, heap)
  claim visits() <= level_count(earliest.size)

  // While no message has a deadline, there's nothing to redo.
  if earliest[0] is none and added is none { return }

  var at = lowest
  loop {
    invariant at <= lowest and is_index_off_path(earliest, heap, at)
    invariant visits() + level_count(at + 1) <= level_count(earliest.size)

    earliest[at] = earliest_from(earliest, heap, at)
    if at == 0 { return }
    at = (at - 1) / 2
  }
}

fn earliest_from(earliest: [Duration?], heap: [Message], at: Size) -> Duration? {
  message = try heap.get(at)
  sooner(message.deadline, sooner(entry(earliest, 2 * at + 1), entry(earliest, 2 * at + 2)))
}

fn entry(earliest: [Duration?], at: Int) -> Duration? { try earliest.get(at) }

// The position of an overdue message, if there is one. The root comes first, since that's the one
// that holds others up.
internal fn find_overdue(earliest: [Duration?], heap: [Message], now: Duration) -> Size? {
  proved require is_index(earliest, heap)
  claim match result {
    some(at) => at < heap.size and heap[at].is_overdue(now)
    none => every message in heap { not message.is_overdue(now) }
  }

  claim if heap.size > 0 and heap[0].is_overdue(now) { result == 0 }
  claim visits() <= level_count(earliest.size)

  proof root_is_earliest(earliest, heap)
  if not is_due(entry(earliest, 0), now) { return none }

  var at: Size = 0
  while not heap[at].is_overdue(now) {
    invariant at < heap.size and is_due(earliest[at], now)
    invariant visits() < level_count(at + 1)
    invariant at == 0 or not heap[0].is_overdue(now)
    decreases heap.size - at

    at = overdue_child(earliest, at, now)
  }

  at
}

fn overdue_child(earliest: [Duration?], at: Size, now: Duration) -> Int {
  left = 2 * at + 1
  if is_due(entry(earliest, left), now) { left } else { left + 1 }
}

// The rest of this file is for the proofs.

// A visit is a look at the deadlines at one position. Each pass of a loop in this file makes one.
pub spec fn visits() -> Int { earliest_from.calls.size + overdue_child.calls.size }

pub spec fn is_index(earliest: [Duration?], heap: [Message]) -> Bool {
  opaque

  heap.size <= earliest.size and every at in 0..earliest.size { is_right_at(earliest, heap, at) }
}

spec fn is_index_off_path(earliest: [Duration?], heap: [Message], lowest: Int) -> Bool {
  heap.size <= earliest.size
    and every at in 0..earliest.size { is_on_path(at, lowest) or is_right_at(earliest, heap, at) }
}

spec fn is_right_at(earliest: [Duration?], heap: [Message], at: Int) -> Bool {
  time_at(earliest, at)
    == if 0 <= at < heap.size {
      sooner(
        heap[at].deadline,
        sooner(time_at(earliest, 2 * at + 1), time_at(earliest, 2 * at + 2)),
      )
    } else {
      none
    }
}

spec fn time_at(earliest: [Duration?], at: Int) -> Duration? {
  if 0 <= at < earliest.size { earliest[at] } else { none }
}

pub spec fn is_same_off_path(heap: [Message], before: [Message], lowest: Int) -> Bool {
  every at in 0..max(heap.size, before.size) {
    is_on_path(at, lowest) or (at < heap.size and at < before.size and heap[at] == before[at])
  }
}

pub spec fn is_ready_to_refresh(
  earliest: [Duration?],
  heap: [Message],
  lowest: Int,
  added: Duration?,
) -> Bool {
  is_index_off_path(earliest, heap, lowest)
    and (time_at(earliest, 0) is not none or added is not none or is_index(earliest, heap))
}

pub spec fn is_no_later(a: Duration?, b: Duration?) -> Bool {
  if b is some(limit) { a is some(time) and time <= limit }
}

pub proof fn one_path_changed(
  earliest: [Duration?],
  before: [Message],
  heap: [Message],
  lowest: Int,
  added: Duration?,
) {
  require is_index(earliest, before), heap.size <= earliest.size
  require is_same_off_path(heap, before, lowest)
  require every message in heap { before.has(message) or message.deadline == added }
  claim is_ready_to_refresh(earliest, heap, lowest, added)

  if time_at(earliest, 0) is none and added is none {
    prove every at in 0..earliest.size { earliest[at] is none } by {
      root_bounds(earliest, before, at)
    }
  }
}

pub proof fn root_is_earliest(earliest: [Duration?], heap: [Message]) {
  require is_index(earliest, heap)
  claim every message in heap { is_no_later(time_at(earliest, 0), message.deadline) }
  claim if time_at(earliest, 0) is some(time) {
    any message in heap { message.deadline == time }
  }

  prove every at in 0..heap.size { is_no_later(time_at(earliest, 0), heap[at].deadline) } by {
    root_bounds(earliest, heap, at)
  }

  entry_is_a_deadline(earliest, heap, 0)
}

proof fn root_bounds(earliest: [Duration?], heap: [Message], at: Int) {
  require is_index(earliest, heap), 0 <= at < earliest.size
  claim is_no_later(earliest[0], earliest[at])

  if at > 0 { root_bounds(earliest, heap, (at - 1) / 2) }
}

proof fn entry_is_a_deadline(earliest: [Duration?], heap: [Message], at: Int) {
  require is_index(earliest, heap), at >= 0
  decreases heap.size - at
  claim if time_at(earliest, at) is some(time) {
    any message in heap { message.deadline == time }
  }

  if at < heap.size {
    entry_is_a_deadline(earliest, heap, 2 * at + 1)
    entry_is_a_deadline(earliest, heap, 2 * at + 2)
  }
}
