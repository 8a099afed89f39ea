// The service, which moves messages between the queue and the controller's mailboxes.

part of mailboxes

// Expires overdue messages, collects results from the mailboxes and refills them. Call it for each
// of the controller's interrupts, once you've cleared it, after sending or canceling messages, and
// at the last report's `wake_at`. `now` is the time since any fixed moment, such as power-on, and
// mustn't wrap around.
pub fn Driver.service<n>(edit self, now: Duration) -> Report uses Controller {
  // No message is left in the way of a more urgent one, unless its withdrawal has begun.
  claim every mailbox in 0..mailbox_count { not @is_in_the_way(mailbox) }

  // Nor is one left that's outdated, canceled, overdue or held back by errors.
  claim @none_overstays(now)

  // A withdrawal counts as begun only if the controller was told.
  claim @has_told_controller(old self)

  // With chatter in every mailbox, a withdrawal begins, unless one turns out to have finished.
  claim if (old self).is_blocked(now) { has_made_way() }

  // It looks at every mailbox that's in use, and loads all that it can.
  claim every mailbox in 0..mailbox_count { (old self).is_polled(mailbox) }
  claim not (@leftovers.are_gone() and @could_load(now)) and @has_given_frames(old self)

  // It never loads a pending mailbox, or leaves one for a later service to take as free.
  claim before Controller.load(mailbox, _) { (old self).knows_idle(mailbox) }
  claim every mailbox in 0..mailbox_count {
    if @is_free(mailbox) { (old self).knows_idle(mailbox) }
  }

  // It withdraws what an earlier driver left pending, and loads nothing until all of that has gone.
  claim every mailbox in 0..mailbox_count { @leftovers.has_dealt_with(mailbox, old @leftovers) }
  claim before Controller.load(_, _) {
    every mailbox in 0..mailbox_count { (old @leftovers).is_gone(mailbox) or has_finished(mailbox) }
  }

  // It withdraws nothing without a reason.
  claim every mailbox in 0..mailbox_count {
    (old self).has_to_yield(mailbox, @health, now)
      or (old @leftovers).needs_asking(mailbox)
      or not Controller.withdraw(mailbox) called
  }

  // The claims above excuse what errors hold back. On the wire that's never a critical message, and
  // it's any other only while there's a time to wake at.
  claim Controller.errors.calls.size == 1 and @health.settings == old @health.settings
  claim every Controller.errors() returned errors {
    every id: Id {
      @health.allows(id) == not is_held_back(id, errors, @health.settings, @health.wake_at())
    }
  }

  // That time is the end of a pause, or the time to restart a controller that's off the wire.
  claim every Controller.errors() returned errors { @health.has_seen(errors, @health.wake_at()) }
  claim @health.pauses_no_longer_than_needed(old @health, now)
  claim @health.pauses_long_enough(old @health, now)
  claim @health.plans_restart(old @health, now)
  claim @health.counts_outages(old @health, now, result.receipts().any(is_sent))

  // It asks to be woken at that time or at the next deadline, whichever comes first.
  claim @is_time_to_wake(result.wake_at, now)

  // The condition leaves out only the greatest Duration, where a delay can't be added.
  claim if now < now + 1us {
    Controller.restart.calls.size == Int(@health.is_restart_due(old @health, now))
  }

  // A message leaves its mailbox only on the controller's word. One that was sent gets its receipt,
  // even in the middle of a withdrawal, and so by the count of tickets it's no longer held.
  claim @heeds_controller(old self, result)

  // So does one that the controller gave back, if it's overdue or `send` or `cancel` had marked it.
  claim (old self).reports_drops(result, now)
  claim @marks_nothing(old self)

  // The only other receipts are for overdue messages that were waiting. So one says `sent` only if
  // the controller did, and `expired` only of an overdue message that the controller doesn't have.
  claim (old self).reports_expiries(
    result,
    result.receipts().size - (old self).settled_count(now),
    now,
  )

  // Each message either gets one receipt or is still held, unaltered.
  claim @alters_nothing(old self)
  claim every ticket: Ticket {
    @copies(ticket) + result.copies(ticket) == (old self).copies(ticket)
  }

  // Every frame goes through `load_first`, and so is in order and not overdue, as that claims.
  claim never uses Controller.load except [Driver.load_first]

  // The ceiling on an interrupt's work.
  claim terminates
  claim never uses Queue.messages
  claim never uses Queue.find_last

  // There's 1 call to read the errors, 1 to restart, and 6 for each mailbox:
  // - Usually that's 2 in `clear_out`, and 2 for each of its two moves in `refill`.
  // - If the service began with an earlier driver's frames, it's 3 in `withdraw_all`, and 2 for one
  //   move in `refill`, since this driver has nothing to clear out or swap.
  claim controller_calls() <= 20

  // For each level of the heap, that's 5 for each expiry, and 4 for each of nine moves to or from a
  // mailbox.
  claim steps() <= 56 * level_count(n + mailbox_count)

  @health.update(Controller.errors(), now)

  var report = Report {}
  @expire_waiting(now, edit report)

  // The mailboxes are this driver's once an earlier one's frames have gone, which may be just now.
  @leftovers.withdraw_all()
  if @leftovers.are_gone() {
    @clear_out(now, edit report)
    @refill(now, edit report)
  }

  @health.plan_restart(now, has_sent: report.receipts().any(receipt => receipt.outcome == :sent))
  if @health.take_restart(now) { Controller.restart() }
  report.wake_at = @wake_at(now)
  report
}

// When the next service is needed, if no interrupt comes first.
fn Driver.wake_at<n>(self, now: Duration) -> Duration? {
  claim @is_time_to_wake(result, now)

  var time = sooner(@health.wake_at(), @waiting.earliest_deadline())
  for slot in @slots {
    if slot is some(loaded) and not loaded.is_withdrawing {
      time = sooner(time, loaded.message.deadline)
    }
  }

  max(try time, now)
}

// Gives overdue messages in the queue their result, as far as one service may.
fn Driver.expire_waiting<n>(edit self, now: Duration, edit report: Report) {
  proved require report.count == 0
  claim (old self).reports_expiries(report, report.count, now)
  claim every message: Message {
    if (old @waiting).holds(message) { @waiting.holds(message) or message.is_overdue(now) }
  }

  claim every id: Id {
    if @waiting.has_ahead_of(id) { (old @waiting).has_ahead_of(id) }
  }

  claim is_balanced(self, report, old self, old report) and @alters_nothing(old self)
  claim steps() <= 20 * level_count(n + mailbox_count)

  for done in 0..max_expiries {
    invariant steps() <= 5 * done * level_count(n + mailbox_count)

    at = @waiting.find_overdue(now) else return
    report.add(@waiting.remove(at).receipt(:expired))
  }
}

// Frees the mailboxes that have finished, and withdraws the messages that can't stay.
fn Driver.clear_out<n>(edit self, now: Duration, edit report: Report) {
  proved require report.count <= max_expiries
  claim report.continues(old report)
  claim report.count + @loaded_count() <= old report.count + (old self).loaded_count()
  claim @none_overstays(now)
  claim @has_told_controller(old self)
  claim @heeds_controller(old self, report)
  claim every mailbox in 0..mailbox_count { @slots[mailbox] is none or not has_finished(mailbox) }
  claim report.count == old report.count + (old self).settled_count(now)
    and (old self).reports_drops(report, now)
  claim every mailbox in 0..mailbox_count {
    @slots[mailbox] is none or @has_kept(mailbox, old self)
  }

  claim every mailbox in 0..mailbox_count { (old self).is_polled(mailbox) }
  claim every mailbox in 0..mailbox_count {
    (old self).overstays(mailbox, now) or not Controller.withdraw(mailbox) called
  }

  claim every id: Id {
    if @waiting.has_ahead_of(id) {
      (old @waiting).has_ahead_of(id) or (old self).got_back_ahead_of(id)
    }
  }

  claim has_made_way() or self == old self
  claim controller_calls() <= 2 * (old self).loaded_count()
  claim steps() <= 3 * max_steps(n + mailbox_count)
  claim is_balanced(self, report, old self, old report) and @alters_nothing(old self)

  for mailbox in 0..mailbox_count {
    // A mailbox that has been dealt with stays so, which is why one look at each is enough.
    invariant every done in 0..mailbox { not @overstays(done, now) }
    invariant report.count <= old report.count + mailbox
    invariant report.count + @loaded_count() <= old report.count + (old self).loaded_count()
    invariant every other in 0..mailbox_count { @slots[other] is none or not has_finished(other) }
    invariant (old self).reports_drops(report, now)
    invariant every other in 0..mailbox_count {
      @slots[other] is none or @has_kept(other, old self)
    }

    invariant every later in mailbox..mailbox_count { @slots[later] == old @slots[later] }
    invariant controller_calls() <= 2 * (old @slots)[..mailbox].count(slot => slot is not none)
    invariant steps() <= mailbox * max_steps(n + mailbox_count)

    if @slots[mailbox] is some(loaded) and not @may_stay(loaded, now) { @withdraw(mailbox) }
    @collect(mailbox, now, edit report)
  }
}

fn Driver.may_stay<n>(self, loaded: Loaded, now: Duration) -> Bool {
  loaded.outcome_if_withdrawn(now) is none and @health.allows(loaded.message.id())
}

// Loads messages in order. While the next one can't be loaded, it withdraws less urgent ones, which
// would otherwise go out ahead of it. It does that for an overdue one too, since only a search
// could tell whether a message behind that one needs the mailboxes.
fn Driver.refill<n>(edit self, now: Duration, edit report: Report) {
  proved require report.count + @loaded_count() <= max_receipts
  proved require @none_overstays(now) and @leftovers.are_gone()
  claim before Controller.load(mailbox, _) { (old self).knows_idle(mailbox) }
  claim every mailbox in 0..mailbox_count {
    if @is_free(mailbox) { (old self).knows_idle(mailbox) }
  }

  claim @none_overstays(now)
  claim @has_told_controller(old self)
  claim if (old self).in_the_way_count() == mailbox_count { Controller.withdraw called }
  claim controller_calls() <= 2 * (old self).moves_left()
  claim steps() <= 6 * max_steps(n + mailbox_count)
  claim @heeds_controller(old self, report)
  claim (old self).owns_all_finished()
  claim @marks_nothing(old self)
  claim not @could_load(now) and @has_given_frames(old self)
  claim every mailbox in 0..mailbox_count {
    (old self).is_in_the_way(mailbox) or not Controller.withdraw(mailbox) called
  }

  claim report.count == old report.count + (old self).settled_count(now)
  claim (old self).reports_drops(report, now)
  claim report.continues(old report)
  claim is_balanced(self, report, old self, old report) and @alters_nothing(old self)
  claim every mailbox in 0..mailbox_count { not @is_in_the_way(mailbox) }

  // Each mailbox needs at most one withdrawal and one load.
  for move in 0..2 * mailbox_count {
    invariant if (old self).in_the_way_count() == mailbox_count {
      @in_the_way_count() == mailbox_count or Controller.withdraw called
    }

    invariant @heeds_controller(old self, report)
    invariant (old self).owns_all_finished()
    invariant @has_given_frames(old self)
    invariant every mailbox in 0..mailbox_count {
      (old self).is_in_the_way(mailbox)
        or not (@is_in_the_way(mailbox) or Controller.withdraw(mailbox) called)
    }

    invariant report.count == old report.count + (old self).settled_count(now)

    // What's loaded here is never in the way, so it's never withdrawn in the same service.
    invariant every mailbox in 0..mailbox_count {
      if @is_in_the_way(mailbox) {
        @slots[mailbox] == old @slots[mailbox] and not has_finished(mailbox)
      }
    }

    invariant every mailbox in 0..mailbox_count {
      (@slots[mailbox] is not none and not @is_in_the_way(mailbox))
        or not Controller.load(mailbox) called
    }

    invariant controller_calls() <= 2 * move
    invariant steps() <= move * max_steps(n + mailbox_count)
    invariant move + @moves_left() <= (old self).moves_left()
    invariant report.count + @in_the_way_count() <= max_receipts

    next = @waiting.first() else return
    if not @health.allows(next.id()) { return }
    if not next.is_overdue(now) and @mailbox_for(next.id()) is some(mailbox) {
      @load_first(mailbox, now)
    } else {
      mailbox = @least_urgent_behind(next.id()) else return
      @swap_out(mailbox, now, edit report)
    }
  }

  // If it took every move, there's nothing left to do.
  prove @in_the_way_count() == 0 and @loaded_count() == mailbox_count
}

// Returns a free mailbox, if a message with this identifier may be loaded now. Controllers break
// ties in their own ways, so the mailboxes never hold two messages with one identifier.
fn Driver.mailbox_for<n>(self, id: Id) -> Mailbox? {
  claim match result {
    some(mailbox) => @slots[mailbox] is none and not @has_loaded(id)
    none => @loaded_count() == mailbox_count or @has_loaded(id)
  }

  if @slots.any(slot => slot is some(loaded) and loaded.message.id() == id) { return none }
  try @slots.find_where(slot => slot is none)
}

// Returns the mailbox with the least urgent message, of those that are less urgent than id and
// aren't being withdrawn yet.
fn Driver.least_urgent_behind<n>(self, id: Id) -> Mailbox? {
  claim match result {
    some(mailbox) => is_behind(@slots[mailbox], id) and @is_least_urgent(mailbox)
    none => every slot in @slots { not is_behind(slot, id) }
  }

  var found: Mailbox? = none, highest = id
  for mailbox, slot in @slots {
    if slot is some(loaded) and not loaded.is_withdrawing and loaded.message.id() > highest {
      found = mailbox
      highest = loaded.message.id()
    }
  }

  found
}

// Moves the first waiting message to a mailbox.
fn Driver.load_first<n>(edit self, mailbox: Mailbox, now: Duration) {
  proved require @slots[mailbox] is none and @leftovers.are_gone()
  proved require @waiting.size > 0 and @is_next_of_its_id(@waiting.messages()[0].frame)
  proved require not @waiting.messages()[0].is_overdue(now)

  // The controller only gets the oldest message with an identifier, once the one before is gone,
  // and never one that's overdue.
  claim before Controller.load(target, frame) {
    target == mailbox
      and old @slots[target] is none
      and (old self).is_next_of_its_id(frame)
      and not (old @waiting).messages()[0].is_overdue(now)
  }

  claim every ticket: Ticket { @copies(ticket) == (old self).copies(ticket) }
  claim @alters_nothing(old self)
  claim @slots[mailbox] == Loaded { message: (old @waiting).messages()[0] }
  claim Controller.load(mailbox, (old @waiting).messages()[0].frame) called
  claim @moves_on(mailbox, old self)
  claim @moves_left() < (old self).moves_left()
    and @in_the_way_count() <= (old self).in_the_way_count()
  claim controller_calls() == 1 and steps() <= max_steps(n + mailbox_count)

  message = @waiting.remove(0)
  @slots[mailbox] = Loaded { message }
  Controller.load(mailbox, message.frame)
}

// Withdraws the least urgent of the messages that are in the way.
fn Driver.swap_out<n>(edit self, mailbox: Mailbox, now: Duration, edit report: Report) {
  proved require @is_in_the_way(mailbox) and @is_least_urgent(mailbox)
  proved require report.count < max_receipts
  claim @moves_on(mailbox, old self)
  claim @moves_left() < (old self).moves_left()
    and @in_the_way_count() < (old self).in_the_way_count()
  claim report.count <= old report.count + 1
  claim Controller.withdraw(mailbox) called
  claim every other in 0..mailbox_count {
    other == mailbox or not (has_finished(other) or Controller.withdraw(other) called)
  }

  claim (@slots[mailbox] is none) == has_finished(mailbox)
  claim @slots[mailbox] is none or (@has_kept(mailbox, old self) and @is_withdrawing(mailbox))
  claim @heeds_controller(old self, report) and (old self).reports_drops(report, now)
  claim report.count == old report.count + Int((old self).is_settled(mailbox, now))
  claim report.continues(old report)
  claim is_balanced(self, report, old self, old report) and @alters_nothing(old self)
  claim controller_calls() <= 2 and steps() <= max_steps(n + mailbox_count)

  @withdraw(mailbox)

  // Most withdrawals finish at once, so the swap needn't wait for another interrupt.
  @collect(mailbox, now, edit report)
}

// Begins to withdraw a mailbox's message, unless that has already begun.
fn Driver.withdraw<n>(edit self, mailbox: Mailbox) {
  claim every ticket: Ticket { @copies(ticket) == (old self).copies(ticket) }
  claim @alters_nothing(old self) and @loaded_count() == (old self).loaded_count()

  if edit @slots[mailbox] is some(loaded) and not loaded.is_withdrawing {
    loaded.is_withdrawing = true
    Controller.withdraw(mailbox)
  }
}

// Frees a mailbox if the controller has finished with it. A withdrawal may have come too late, so
// only the controller's word says whether a message left.
fn Driver.collect<n>(edit self, mailbox: Mailbox, now: Duration, edit report: Report) {
  proved require @slots[mailbox] is none or report.count < max_receipts
  claim report.count + @loaded_count() <= old report.count + (old self).loaded_count()
  claim is_balanced(self, report, old self, old report) and @alters_nothing(old self)

  loaded = @slots[mailbox] else return
  match Controller.status(mailbox) {
    :pending => return
    :sent => report.add(loaded.message.receipt(:sent))
    :withdrawn => match loaded.outcome_if_withdrawn(now) {
      some(reason) => report.add(loaded.message.receipt(reason))
      none => @waiting.push(loaded.message)
    }
  }

  @slots[mailbox] = none
}
