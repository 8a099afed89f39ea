// How a message gets into the queue, and how its sender takes it back. Nothing here touches the
// controller.

part of mailboxes

// Queues a frame. It gets to the controller at a later service. A deadline is a time on the clock
// that `service` is given, from which the message expires rather than going out.
pub fn Driver.send<n>(
  edit self,
  frame: Frame,
  kind: Kind = :event,
  deadline: Duration? = none,
) -> Accepted fails Full {
  // Less urgent messages never keep one out, and a refusal changes nothing.
  claim if fails {
    self == old self
      and @waiting.size >= n
      and every other in @waiting.messages() { other.id() <= frame.id }
  }

  // Nor do they push one out. A reading always replaces one that's waiting.
  claim if succeeds and result.dropped is some(receipt) {
    (old self).may_drop(receipt, frame.id, kind)
  }

  claim if kind == :reading
      and any older in (old @waiting).messages() { is_reading(older, frame.id) } {
    succeeds and result.dropped?.outcome == :replaced
  }

  // It's queued under the next ticket, and nothing else in the queue is new.
  claim if succeeds {
    Int(result.ticket) == old @accepted_count
      and @accepted_count == old @accepted_count + 1
      and @has_queued_only(Message { ticket: result.ticket, frame, kind, deadline }, old self)
  }

  // Nothing is lost but what's reported as dropped.
  claim if succeeds {
    every ticket: Ticket {
      @copies(ticket) + Int(result.dropped?.ticket == ticket)
        == (old self).copies(ticket) + Int(result.ticket == ticket)
    }
  }

  claim @health == old @health and @leftovers == old @leftovers

  // In the mailboxes, it marks just the readings that it outdates.
  claim @has_same_mailboxes(old self)
  claim every mailbox in 0..mailbox_count {
    is_outdated = succeeds and kind == :reading and is_reading(@slots[mailbox]?.message, frame.id)
    @drop_reason(mailbox) == if is_outdated { :replaced } else { (old self).drop_reason(mailbox) }
  }

  message = Message { ticket: Ticket(@accepted_count), frame, kind, deadline }
  var dropped: Receipt? = none
  match @displaced_by(message) {
    some((at, reason)) => dropped = @waiting.replace(at, message).receipt(reason)
    none => @waiting.push(message)
  }

  @accepted_count += 1
  for edit slot in @slots {
    if edit slot is some(loaded) and message.outdates(loaded.message) {
      loaded.drop_reason = :replaced
    }
  }

  Accepted { ticket: message.ticket, dropped }
}

// Returns the position of the waiting message that has to give up its place to a new one, if any
// does, and the reason.
fn Driver.displaced_by<n>(self, message: Message) -> (Size, Outcome)? {
  if message.kind == :reading
      and @waiting.messages().find_where(older => message.outdates(older)) is some(at) {
    return (at, :replaced)
  }

  if @waiting.size < n { return none }
  last = @waiting.find_last()
  if @waiting.messages()[last].id() <= message.id() { fail Full {} }
  (last, :evicted)
}

// Queues an event for each of one to eight payloads, in order, or fails and changes nothing. From
// then on they're separate messages, so some may be sent and others not.
pub fn Driver.send_record<n>(
  edit self,
  id: Id,
  payloads: [[u8]],
  deadline: Duration? = none,
) -> AcceptedRecord fails Full {
  require 1 <= payloads.size <= max_record_frames
  require payloads.all(payload => payload.size <= max_payload_size)

  // It's refused just when there's too little room, and then nothing changes.
  claim fails == (payloads.size > (old self).room_for(id))
  claim if fails { self == old self }

  // Less urgent messages never keep one out.
  claim if fails {
    @waiting.size - @waiting.count_behind(id) + payloads.size > n
  }

  // Each payload is queued under the next ticket, with the identifier and the deadline.
  claim if succeeds {
    result.tickets().size == payloads.size
      and @accepted_count == old @accepted_count + payloads.size
  }

  claim if succeeds {
    every at, ticket in result.tickets() {
      Int(ticket) == old @accepted_count + at and @waiting.holds(Message {
        ticket,
        frame: Frame(id, payloads[at]),
        kind: :event,
        deadline,
      })
    }
  }

  // It evicts only for frames that find no free place, and only the least urgent messages.
  claim if succeeds {
    result.dropped().size == max(payloads.size - (old self).free_count(), 0)
  }

  claim if succeeds {
    every receipt in result.dropped() { @has_evicted(receipt, id, old self) }
  }

  // Nothing else is lost, added or altered.
  claim if succeeds { @has_added(result, old self) }
  claim @slots == old @slots and @health == old @health and @leftovers == old @leftovers

  if not @has_room_for(payloads.size, id) { fail Full {} }

  var record = AcceptedRecord {}
  for done, payload in payloads {
    invariant @room_for(id) == (old self).room_for(id) - done
    invariant @free_count() == max((old self).free_count() - done, 0)
    invariant record.ticket_count == done and @accepted_count == old @accepted_count + done
    invariant record.dropped_count == max(done - (old self).free_count(), 0)

    // A later frame never evicts an earlier one, since that's as urgent as itself.
    invariant every at in 0..done {
      @waiting.holds(Message {
        ticket: record.ticket_items[at],
        frame: Frame(id, payloads[at]),
        kind: :event,
        deadline,
      })
    }

    invariant every receipt in record.dropped() { @has_evicted(receipt, id, old self) }
    invariant every other: Message {
      if @waiting.holds(other) { (old @waiting).holds(other) or other.id() == id }
    }

    record.add(@send_record_frame(Frame(id, payload), deadline))
  }

  record
}

// Sends an event. These claims add to `send`'s, and are only steps toward those of `send_record`.
// Without `inline`, a record is a few percent slower.
inline fn Driver.send_record_frame<n>(edit self, frame: Frame, deadline: Duration?) -> Accepted {
  // It uses up one place, which is a free one if there is any.
  claim fails == ((old self).room_for(frame.id) == 0)
  claim if succeeds {
    @room_for(frame.id) == (old self).room_for(frame.id) - 1
      and @free_count() == max((old self).free_count() - 1, 0)
      and (result.dropped is none) == ((old self).free_count() > 0)
  }

  // This puts `may_drop` in a form that stays true while the later frames are sent.
  claim if succeeds and result.dropped is some(receipt) {
    @has_evicted(receipt, frame.id, old self)
  }

  // It leaves the mailboxes alone, and each message that's at least as urgent.
  claim @slots == old @slots
  claim every held: Message {
    if succeeds and (old @waiting).holds(held) and held.id() <= frame.id { @waiting.holds(held) }
  }

  @send(frame, :event, deadline)
}

// Whether `send` would accept this many events in a row. Each takes a free place, or else that of a
// less urgent message. The queue is only searched if there are too few free places.
fn Driver.has_room_for<n>(self, count: Size, id: Id) -> Bool {
  claim result == (count <= @room_for(id))

  // Messages that came back from the mailboxes can take the queue past n.
  free = max(n - @waiting.size, 0)
  count <= free or count - free <= @waiting.messages().count(other => other.id() > id)
}

// Gives up on a message, and returns its receipt if it was still waiting. If it's in a mailbox, a
// service will report whether it was stopped in time. If it already has a result, nothing changes.
pub fn Driver.cancel<n>(edit self, ticket: Ticket) -> Receipt? {
  claim (result is not none) == (old @waiting).messages().any(message => message.ticket == ticket)
  claim if result is some(receipt) {
    receipt.ticket == ticket and receipt.outcome == :canceled and (old self).has_waiting(receipt)
  }

  claim @health == old @health and @leftovers == old @leftovers

  // In the mailboxes, it marks just this message.
  claim @has_same_mailboxes(old self)
  claim every mailbox in 0..mailbox_count {
    is_canceled = @slots[mailbox]?.message.ticket == ticket
    @drop_reason(mailbox) == if is_canceled { :canceled } else { (old self).drop_reason(mailbox) }
  }

  claim @alters_nothing(old self)
  claim every other: Ticket {
    @copies(other) + Int(result?.ticket == other) == (old self).copies(other)
  }

  for edit slot in @slots {
    if edit slot is some(loaded) and loaded.message.ticket == ticket {
      loaded.drop_reason = :canceled
    }
  }

  at = try @waiting.messages().find_where(message => message.ticket == ticket)
  @waiting.remove(at).receipt(:canceled)
}
