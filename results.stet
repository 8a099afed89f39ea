// What the driver's calls return, and what they fail with.

part of mailboxes

// The result of a `send`. If an earlier message gave up its place, `dropped` is that one's receipt.
pub data Accepted { ticket: Ticket, dropped: Receipt? }

// The result of a `send_record`.
pub type AcceptedRecord {
  ticket_items: [Ticket; max_record_frames] = [blank.ticket; max_record_frames],
  ticket_count: Size = 0,
  dropped_items: [Receipt; max_record_frames] = [blank.receipt(:evicted); max_record_frames],
  dropped_count: Size = 0,
} where dropped_count <= ticket_count <= max_record_frames

// A ticket for each frame, in the order of the payloads.
pub fn AcceptedRecord.tickets(self) -> [Ticket] { @ticket_items[..@ticket_count] }

// The receipts of the less urgent messages that were evicted to make room.
pub fn AcceptedRecord.dropped(self) -> [Receipt] { @dropped_items[..@dropped_count] }

fn AcceptedRecord.add(edit self, accepted: Accepted) {
  require @ticket_count < max_record_frames
  claim @tickets() == (old self).tickets() + [accepted.ticket]
  claim @dropped() == match accepted.dropped {
    some(receipt) => (old self).dropped() + [receipt]
    none => (old self).dropped()
  }

  @ticket_items[@ticket_count] = accepted.ticket
  @ticket_count += 1
  if accepted.dropped is some(receipt) {
    @dropped_items[@dropped_count] = receipt
    @dropped_count += 1
  }
}

// The queue has no room for the new message or record, beside those that are at least as urgent.
pub data Full {}

Full is Shown {
  fn text(self) -> Text { "the transmit queue is full" }
}

// What one service found.
pub type Report {
  // The time by which the driver needs another service, even if there's no interrupt. It's this
  // service's own time if overdue messages are still waiting.
  pub readonly wake_at: Duration? = none,

  items: [Receipt; max_receipts] = [blank.receipt(:sent); max_receipts],
  count: Size = 0,
} where count <= max_receipts

pub fn Report.receipts(self) -> [Receipt] { @items[..@count] }

fn Report.add(edit self, receipt: Receipt) {
  require @count < max_receipts
  claim @continues(old self) and @count == old @count + 1 and @items[old @count] == receipt
  claim every other: Receipt {
    @receipts().has(other) == ((old self).receipts().has(other) or other == receipt)
  }

  claim every ticket: Ticket {
    @copies(ticket) == (old self).copies(ticket) + Int(receipt.ticket == ticket)
  }

  @items[@count] = receipt
  @count += 1
}
