// The terms that the driver's claims are written in. None of this is compiled. Those that ask about
// the controller's calls mean the calls made by the function whose claim it is.

part of mailboxes

// Accounting for each message.

// How many messages with this ticket are waiting or in a mailbox.
pub spec fn Driver.copies<n>(self, ticket: Ticket) -> Int {
  opaque

  @waiting.copies(ticket)
    + Int(@slots[0]?.message.ticket == ticket)
    + Int(@slots[1]?.message.ticket == ticket)
    + Int(@slots[2]?.message.ticket == ticket)
}

pub spec fn Report.copies(self, ticket: Ticket) -> Int {
  opaque

  @receipts().count(receipt => receipt.ticket == ticket)
}

// Whatever the driver no longer holds has been added to the report.
spec fn is_balanced<n>(
  driver: Driver<n>,
  report: Report,
  old_driver: Driver<n>,
  old_report: Report,
) -> Bool {
  every ticket: Ticket {
    driver.copies(ticket) + report.copies(ticket)
      == old_driver.copies(ticket) + old_report.copies(ticket)
  }
}

spec fn Driver.loaded_count<n>(self) -> Int {
  Int(@slots[0] is not none) + Int(@slots[1] is not none) + Int(@slots[2] is not none)
}

// Urgency.

spec fn is_behind(slot: Loaded?, id: Id) -> Bool {
  slot is some(loaded) and not loaded.is_withdrawing and id < loaded.message.id()
}

// A more urgent message is waiting, and this one's withdrawal hasn't begun.
spec fn Driver.is_in_the_way<n>(self, mailbox: Mailbox) -> Bool {
  @slots[mailbox] is some(loaded)
    and not loaded.is_withdrawing
    and @waiting.has_ahead_of(loaded.message.id())
}

spec fn Driver.in_the_way_count<n>(self) -> Int {
  Int(@is_in_the_way(0)) + Int(@is_in_the_way(1)) + Int(@is_in_the_way(2))
}

// A mailbox that's in the way may need a withdrawal and a load, and a free one just a load.
spec fn Driver.moves_left<n>(self) -> Int {
  2 * @in_the_way_count() + mailbox_count - @loaded_count()
}

// The message is outdated, canceled or held back by errors, and its withdrawal hasn't begun.
spec fn Driver.overstays<n>(self, mailbox: Mailbox) -> Bool {
  @slots[mailbox] is some(loaded)
    and not loaded.is_withdrawing
    and (loaded.drop_reason is not none or not @health.allows(loaded.message.id()))
}

spec fn Driver.none_overstays<n>(self) -> Bool {
  not @overstays(0) and not @overstays(1) and not @overstays(2)
}

// Order.

spec fn Driver.has_loaded<n>(self, id: Id) -> Bool {
  any slot in @slots { slot is some(loaded) and loaded.message.id() == id }
}

// The frame is first in the queue, no mailbox has its identifier, and no older message does.
spec fn Driver.is_next_of_its_id<n>(self, frame: Frame) -> Bool {
  not @has_loaded(frame.id)
    and @waiting.messages().first() is some(next)
    and next.frame == frame
    and every other in @waiting.messages() {
      if other.frame.id == frame.id { next.ticket <= other.ticket }
    }
}

// Agreeing with the controller.

spec fn Driver.is_withdrawing<n>(self, mailbox: Mailbox) -> Bool {
  @slots[mailbox] is some(loaded) and loaded.is_withdrawing
}

spec fn Driver.has_same_mailboxes<n>(self, before: Driver<n>) -> Bool {
  every mailbox in 0..mailbox_count {
    @slots[mailbox]?.message == before.slots[mailbox]?.message
      and @is_withdrawing(mailbox) == before.is_withdrawing(mailbox)
  }
}

// The controller was asked for each withdrawal that has begun since `before`.
spec fn Driver.has_told_controller<n>(self, before: Driver<n>) -> Bool {
  every mailbox in 0..mailbox_count {
    if @is_withdrawing(mailbox) {
      @slots[mailbox] == before.slots[mailbox] or Controller.withdraw(mailbox) called
    }
  }
}

// Each message that was in a mailbox is still there, unless the controller has said that it's
// finished. If it said that it was sent, so does the report.
spec fn Driver.heeds_controller<n>(self, before: Driver<n>, report: Report) -> Bool {
  every mailbox in 0..mailbox_count {
    if before.slots[mailbox] is some(loaded) {
      is_reported = report.receipts().has(loaded.message.receipt(:sent))
      (is_reported or not Controller.status(mailbox) returned :sent)
        and (has_finished(mailbox) or @slots[mailbox]?.message == loaded.message)
    }
  }
}

spec fn has_finished(mailbox: Mailbox) -> Bool {
  Controller.status(mailbox) returned :sent or Controller.status(mailbox) returned :withdrawn
}

// No result has been read from a mailbox that's free in this driver.
spec fn Driver.owns_all_finished<n>(self) -> Bool {
  every mailbox in 0..mailbox_count { @slots[mailbox] is not none or not has_finished(mailbox) }
}

spec fn has_made_way() -> Bool {
  Controller.withdraw called
    or Controller.status returned :sent
    or Controller.status returned :withdrawn
}

spec fn controller_calls() -> Int {
  Controller.load.calls.size
    + Controller.withdraw.calls.size
    + Controller.status.calls.size
    + Controller.errors.calls.size
    + Controller.restart.calls.size
}
