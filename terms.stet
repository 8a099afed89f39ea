// The terms that the driver's claims are written in. None of this is compiled. Those that ask about
// the controller's calls mean the calls made by the function whose claim it is.

part of mailboxes

// Accounting for each message.

// How many messages with this ticket are waiting or in a mailbox.
pub spec fn Driver.copies<n>(self, ticket: Ticket) -> Int {
  opaque

  @waiting.copies(ticket)
    + Int(@slots[0]?.message.ticket == ticket)
    + Int(@slots[1]?.message.ticket == ticket)
    + Int(@slots[2]?.message.ticket == ticket)
}

// It's waiting or in a mailbox, with just this ticket, frame, kind and deadline.
spec fn Driver.holds<n>(self, message: Message) -> Bool {
  opaque

  @waiting.holds(message)
    or @slots[0]?.message == message
    or @slots[1]?.message == message
    or @slots[2]?.message == message
}

// Each message is just as it was.
spec fn Driver.alters_nothing<n>(self, before: Driver<n>) -> Bool {
  every message: Message {
    if @holds(message) { before.holds(message) }
  }
}

pub spec fn Report.copies(self, ticket: Ticket) -> Int {
  opaque

  @receipts().count(receipt => receipt.ticket == ticket)
}

// It begins with the earlier report's receipts.
spec fn Report.continues(self, earlier: Report) -> Bool {
  earlier.count <= @count and every at in 0..earlier.count { @items[at] == earlier.items[at] }
}

// Whatever the driver no longer holds has been added to the report.
spec fn is_balanced<n>(
  driver: Driver<n>,
  report: Report,
  old_driver: Driver<n>,
  old_report: Report,
) -> Bool {
  every ticket: Ticket {
    driver.copies(ticket) + report.copies(ticket)
      == old_driver.copies(ticket) + old_report.copies(ticket)
  }
}

spec fn Driver.loaded_count<n>(self) -> Int {
  Int(@slots[0] is not none) + Int(@slots[1] is not none) + Int(@slots[2] is not none)
}

spec fn Driver.has_waiting<n>(self, receipt: Receipt) -> Bool {
  any message in @waiting.messages() {
    message.ticket == receipt.ticket and message.frame == receipt.frame
  }
}

spec fn is_reading(message: Message?, id: Id) -> Bool {
  message is some(held) and held.kind == :reading and held.frame.id == id
}

spec fn is_sent(receipt: Receipt) -> Bool { receipt.outcome == :sent }

// Getting into the queue.

// A new message with this identifier and kind may take the place of the receipt's. Only the least
// urgent message is evicted, only from a full queue, and only for a more urgent one.
spec fn Driver.may_drop<n>(self, receipt: Receipt, id: Id, kind: Kind) -> Bool {
  match receipt.outcome {
    :evicted => @has_waiting(receipt)
      and @waiting.size >= n
      and id < receipt.frame.id
      and every other in @waiting.messages() { other.frame.id <= receipt.frame.id }
    :replaced => kind == :reading and any older in @waiting.messages() {
      is_reading(older, id) and receipt == older.receipt(:replaced)
    }
    :sent | :canceled | :expired => false
  }
}

// The message is waiting, and each other one that's waiting was so `before`.
spec fn Driver.has_queued_only<n>(self, message: Message, before: Driver<n>) -> Bool {
  @waiting.messages().has(message) and every held: Message {
    if @waiting.holds(held) { before.waiting.holds(held) or held == message }
  }
}

// Records.

spec fn Driver.free_count<n>(self) -> Int {
  if @waiting.size < n { n - @waiting.size } else { 0 }
}

// The places that events with this identifier may take: the free ones, and those of less urgent
// messages.
spec fn Driver.room_for<n>(self, id: Id) -> Int { @free_count() + @waiting.count_behind(id) }

// The receipt is for the eviction of a message that was waiting `before`. It was less urgent than
// id, and no more urgent than any that's still waiting.
spec fn Driver.has_evicted<n>(self, receipt: Receipt, id: Id, before: Driver<n>) -> Bool {
  opaque

  (any message: Message {
    before.waiting.holds(message) and receipt == message.receipt(:evicted)
  })
    and id < receipt.frame.id
    and every other: Message {
      if @waiting.holds(other) { other.id() <= receipt.frame.id }
    }
}

// Since `before`, it has gained one message for each of the record's tickets, and lost one for each
// of its receipts. The others are as they were.
spec fn Driver.has_added<n>(self, record: AcceptedRecord, before: Driver<n>) -> Bool {
  (every ticket: Ticket {
    @copies(ticket) + record.dropped().count(receipt => receipt.ticket == ticket)
      == before.copies(ticket) + Int(before.accepted_count <= Int(ticket) < @accepted_count)
  })
    and every message: Message {
      if @waiting.holds(message) {
        before.waiting.holds(message) or (Int(message.ticket) >= before.accepted_count)
      }
    }
}

// Deadlines.

// The receipt is that of a waiting message that's overdue.
spec fn Driver.may_expire<n>(self, receipt: Receipt, now: Duration) -> Bool {
  any message: Message {
    @waiting.holds(message) and message.is_overdue(now) and receipt == message.receipt(:expired)
  }
}

// The report begins with this many receipts for overdue messages that were waiting. That's all of
// them, or as many as a service may expire.
spec fn Driver.reports_expiries<n>(self, report: Report, count: Int, now: Duration) -> Bool {
  0 <= count <= min(max_expiries, report.count)
    and (every at in 0..count { @may_expire(report.items[at], now) })
    and (count == max_expiries or every message: Message {
      if @waiting.holds(message) and message.is_overdue(now) {
        report.receipts()[..count].has(message.receipt(:expired))
      }
    })
}

// Errors need a service at this time, or it's the deadline of a message that has yet to be stopped.
spec fn Driver.is_waiting_for<n>(self, time: Duration) -> Bool {
  @health.wake_at() == time
    or (any message in @waiting.messages() { message.deadline == time })
    or any slot in @slots {
      slot is some(loaded) and not loaded.is_withdrawing and loaded.message.deadline == time
    }
}

// It's the earliest such time, or `now` if that has passed.
spec fn Driver.is_time_to_wake<n>(self, wake_at: Duration?, now: Duration) -> Bool {
  opaque

  match wake_at {
    none => every time: Duration { not @is_waiting_for(time) }
    some(wake) => (any time: Duration { @is_waiting_for(time) and wake == max(time, now) })
      and every time: Duration {
        if @is_waiting_for(time) { wake <= max(time, now) }
      }
  }
}

// Urgency.

spec fn is_behind(slot: Loaded?, id: Id) -> Bool {
  slot is some(loaded) and not loaded.is_withdrawing and id < loaded.message.id()
}

// A more urgent message is waiting, and this one's withdrawal hasn't begun.
spec fn Driver.is_in_the_way<n>(self, mailbox: Mailbox) -> Bool {
  @slots[mailbox] is some(loaded)
    and not loaded.is_withdrawing
    and @waiting.has_ahead_of(loaded.message.id())
}

spec fn Driver.in_the_way_count<n>(self) -> Int {
  Int(@is_in_the_way(0)) + Int(@is_in_the_way(1)) + Int(@is_in_the_way(2))
}

// A waiting message that isn't overdue is more urgent than those in all three mailboxes, and none
// of them is being withdrawn.
spec fn Driver.is_blocked<n>(self, now: Duration) -> Bool {
  any message: Message {
    @waiting.holds(message)
      and not message.is_overdue(now)
      and every slot in @slots { is_behind(slot, message.id()) }
  }
}

// It's the least urgent of the messages that aren't being withdrawn.
spec fn Driver.is_least_urgent<n>(self, mailbox: Mailbox) -> Bool {
  @slots[mailbox] is some(loaded)
    and every other in 0..mailbox_count { not is_behind(@slots[other], loaded.message.id()) }
}

// Just this mailbox has changed since `before`. It isn't in the way, and no other has come to be.
spec fn Driver.moves_on<n>(self, mailbox: Mailbox, before: Driver<n>) -> Bool {
  not @is_in_the_way(mailbox) and every other in 0..mailbox_count {
    if other != mailbox {
      @slots[other] == before.slots[other]
        and (before.is_in_the_way(other) or not @is_in_the_way(other))
    }
  }
}

// A mailbox that's in the way may need a withdrawal and a load, and a free one just a load.
spec fn Driver.moves_left<n>(self) -> Int {
  2 * @in_the_way_count() + mailbox_count - @loaded_count()
}

// The message is outdated, canceled, overdue or held back by errors, and its withdrawal hasn't
// begun.
spec fn Driver.overstays<n>(self, mailbox: Mailbox, now: Duration) -> Bool {
  @slots[mailbox] is some(loaded)
    and not loaded.is_withdrawing
    and (@is_unwanted(mailbox, now) or not @health.allows(loaded.message.id()))
}

spec fn Driver.none_overstays<n>(self, now: Duration) -> Bool {
  not @overstays(0, now) and not @overstays(1, now) and not @overstays(2, now)
}

// Keeping the mailboxes busy.

// There's a mailbox for the most urgent waiting message, and no reason to keep it out.
spec fn Driver.could_load<n>(self, now: Duration) -> Bool {
  @waiting.messages().first() is some(next)
    and not next.is_overdue(now)
    and @health.allows(next.frame.id)
    and @loaded_count() < mailbox_count
    and not @has_loaded(next.frame.id)
}

// Each message in a mailbox either has been pending there since `before`, or was given to the
// controller for that mailbox.
spec fn Driver.has_given_frames<n>(self, before: Driver<n>) -> Bool {
  every mailbox in 0..mailbox_count {
    if @slots[mailbox] is some(loaded) {
      Controller.load(mailbox, loaded.message.frame) called
        or (before.slots[mailbox]?.message == loaded.message and not has_finished(mailbox))
    }
  }
}

// The controller was asked about this mailbox, if it's in use here.
spec fn Driver.is_polled<n>(self, mailbox: Mailbox) -> Bool {
  @slots[mailbox] is none or Controller.status(mailbox) called
}

// What errors keep out of the mailboxes. This goes by the controller's word, the settings and the
// end of any pause, so that `Health.allows` can be held to it.
spec fn is_held_back(id: Id, errors: Errors, settings: Settings, pause_end: Duration?) -> Bool {
  errors.is_bus_off or (id > settings.last_critical and pause_end is not none)
}

// Reasons for a withdrawal.

// The controller has given back a message that was in a mailbox here, and is more urgent than id.
spec fn Driver.got_back_ahead_of<n>(self, id: Id) -> Bool {
  @got_back(0, id) or @got_back(1, id) or @got_back(2, id)
}

spec fn Driver.got_back<n>(self, mailbox: Mailbox, id: Id) -> Bool {
  @slots[mailbox] is some(loaded)
    and loaded.message.frame.id < id
    and Controller.status(mailbox) returned :withdrawn
}

// The message is unwanted or held back by errors, or a more urgent one needs to go first.
spec fn Driver.has_to_yield<n>(self, mailbox: Mailbox, health: Health, now: Duration) -> Bool {
  @slots[mailbox] is some(loaded)
    and (@is_unwanted(mailbox, now)
      or not health.allows(loaded.message.frame.id)
      or @waiting.has_ahead_of(loaded.message.frame.id)
      or @got_back_ahead_of(loaded.message.frame.id))
}

// Order.

spec fn Driver.has_loaded<n>(self, id: Id) -> Bool {
  any slot in @slots { slot is some(loaded) and loaded.message.id() == id }
}

// The frame is first in the queue, no mailbox has its identifier, and no older message does.
spec fn Driver.is_next_of_its_id<n>(self, frame: Frame) -> Bool {
  not @has_loaded(frame.id)
    and @waiting.messages().first() is some(next)
    and next.frame == frame
    and every other in @waiting.messages() {
      if other.frame.id == frame.id { next.ticket <= other.ticket }
    }
}

// Agreeing with the controller.

// The driver has no message in the mailbox, and has seen any earlier driver's frame go from it.
spec fn Driver.is_free<n>(self, mailbox: Mailbox) -> Bool {
  @slots[mailbox] is none and @leftovers.is_gone(mailbox)
}

// The mailbox was free here, or the controller has said that it's finished. It hasn't been loaded.
spec fn Driver.knows_idle<n>(self, mailbox: Mailbox) -> Bool {
  (@is_free(mailbox) or has_finished(mailbox)) and not Controller.load(mailbox) called
}

spec fn Driver.is_withdrawing<n>(self, mailbox: Mailbox) -> Bool {
  @slots[mailbox] is some(loaded) and loaded.is_withdrawing
}

spec fn Driver.has_same_mailboxes<n>(self, before: Driver<n>) -> Bool {
  every mailbox in 0..mailbox_count {
    @slots[mailbox]?.message == before.slots[mailbox]?.message
      and @is_withdrawing(mailbox) == before.is_withdrawing(mailbox)
  }
}

// The controller was asked for each withdrawal that has begun since `before`.
spec fn Driver.has_told_controller<n>(self, before: Driver<n>) -> Bool {
  every mailbox in 0..mailbox_count {
    if @is_withdrawing(mailbox) {
      @slots[mailbox] == before.slots[mailbox] or Controller.withdraw(mailbox) called
    }
  }
}

// Each message that was in a mailbox is still there, unless the controller has said that it's
// finished. If it said that it was sent, so does the report.
spec fn Driver.heeds_controller<n>(self, before: Driver<n>, report: Report) -> Bool {
  every mailbox in 0..mailbox_count {
    if before.slots[mailbox] is some(loaded) {
      is_reported = report.receipts().has(loaded.message.receipt(:sent))
      (is_reported or not Controller.status(mailbox) returned :sent)
        and (has_finished(mailbox) or @slots[mailbox]?.message == loaded.message)
    }
  }
}

// The controller has sent this mailbox's message, or has given back one that's no longer wanted.
spec fn Driver.is_settled<n>(self, mailbox: Mailbox, now: Duration) -> Bool {
  (@slots[mailbox] is not none and Controller.status(mailbox) returned :sent)
    or @is_given_up(mailbox, now)
}

spec fn Driver.is_given_up<n>(self, mailbox: Mailbox, now: Duration) -> Bool {
  @is_unwanted(mailbox, now) and Controller.status(mailbox) returned :withdrawn
}

spec fn Driver.is_unwanted<n>(self, mailbox: Mailbox, now: Duration) -> Bool {
  @slots[mailbox] is some(loaded)
    and (loaded.drop_reason is not none or loaded.message.is_overdue(now))
}

spec fn Driver.settled_count<n>(self, now: Duration) -> Int {
  Int(@is_settled(0, now)) + Int(@is_settled(1, now)) + Int(@is_settled(2, now))
}

// Each message that was given up has a receipt with the reason that it was marked with, or
// `expired` if it has no mark.
spec fn Driver.reports_drops<n>(self, report: Report, now: Duration) -> Bool {
  every mailbox in 0..mailbox_count {
    if @slots[mailbox] is some(loaded) and @is_unwanted(mailbox, now) {
      report.receipts().has(loaded.message.receipt(loaded.drop_reason else :expired))
        or not Controller.status(mailbox) returned :withdrawn
    }
  }
}

// The mailbox holds the same message as before, with the same reason to drop it, if any.
spec fn Driver.has_kept<n>(self, mailbox: Mailbox, before: Driver<n>) -> Bool {
  @slots[mailbox]?.message == before.slots[mailbox]?.message
    and @drop_reason(mailbox) == before.drop_reason(mailbox)
}

spec fn Driver.drop_reason<n>(self, mailbox: Mailbox) -> Outcome? {
  if @slots[mailbox] is some(loaded) { loaded.drop_reason } else { none }
}

// No message has been marked since `before`.
spec fn Driver.marks_nothing<n>(self, before: Driver<n>) -> Bool {
  every mailbox in 0..mailbox_count {
    if @drop_reason(mailbox) is not none { @has_kept(mailbox, before) }
  }
}

// No result has been read from a mailbox that's free in this driver.
spec fn Driver.owns_all_finished<n>(self) -> Bool {
  every mailbox in 0..mailbox_count { @slots[mailbox] is not none or not has_finished(mailbox) }
}

spec fn has_made_way() -> Bool {
  Controller.withdraw called
    or Controller.status returned :sent
    or Controller.status returned :withdrawn
}

spec fn controller_calls() -> Int {
  Controller.load.calls.size
    + Controller.withdraw.calls.size
    + Controller.status.calls.size
    + Controller.errors.calls.size
    + Controller.restart.calls.size
}
