// A message on its way through the driver, and the result that it ends with.

import ./can { Frame, Id }

// Identifies a message. A driver numbers its messages from 0, in the order that it accepts them.
pub type Ticket = distinct Int

// Every event matters, but a reading is outdated by the next reading with its identifier.
pub type Kind = event | reading

// What became of a message. Only one that's `sent` has crossed the wire.
pub type Outcome =
  | sent
  | replaced  // It was a reading, and a newer one came.
  | evicted   // A more urgent message needed its place in a full queue.
  | canceled
  | expired  // A service found that its deadline had come.

// A message's result.
pub data Receipt { ticket: Ticket, frame: Frame, outcome: Outcome }

pub data Message { ticket: Ticket, frame: Frame, kind: Kind = :event, deadline: Duration? = none }

// Fills the unused part of an array.
pub const blank = Message { ticket: Ticket(0), frame: Frame(Id.standard(0), []) }

pub fn Message.id(self) -> Id { @frame.id }

// The order that messages go out in: the most urgent first, and then the oldest.
pub fn Message.goes_before(self, other: Message) -> Bool {
  @id() < other.id() or (@id() == other.id() and @ticket < other.ticket)
}

pub fn Message.outdates(self, older: Message) -> Bool {
  @id() == older.id() and @kind == :reading and older.kind == :reading
}

pub fn Message.is_overdue(self, now: Duration) -> Bool {
  claim result == (@deadline is some(deadline) and now >= deadline)

  is_due(@deadline, now)
}

pub fn is_due(deadline: Duration?, now: Duration) -> Bool { deadline is some(time) and time <= now }

pub fn Message.receipt(self, outcome: Outcome) -> Receipt {
  claim result.ticket == @ticket and result.frame == @frame and result.outcome == outcome

  Receipt { ticket: @ticket, frame: @frame, outcome }
}
