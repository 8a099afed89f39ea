// A plain version of the driver's bookkeeping, in one list. It's told of each call and each use of
// the controller, and judges them by the rules in NOTES.md. It calls none of the driver's code.
import ../can { Frame, Mailbox, MailboxStatus }
import ../mailboxes { Accepted, Kind, Outcome, Receipt, Report, Settings, Ticket }
import ./error_model { ErrorModel }

type Entry {
  ticket: Ticket,
  frame: Frame,
  kind: Kind,
  mailbox: Mailbox? = none,
  was_asked_for: Bool = false,
  drop_reason: Outcome? = none,
}

pub type Model {
  capacity: Int,

  // The messages that have no result yet, oldest first.
  entries: List<Entry> = [],

  // The results that the driver owes for the call that it's in.
  owed: List<Receipt> = [],

  pub readonly accepted_count: Int = 0,
  pub errors: ErrorModel,
}

pub fn Model.new(capacity: Int, settings: Settings) -> Model {
  Model { capacity, errors: ErrorModel(settings) }
}

fn Model.waiting(self) -> List<Entry> {
  @entries.filter(entry => entry.mailbox is none).sorted_by(entry => entry.frame.id)
}

fn Model.in_mailbox(self, mailbox: Mailbox) -> edit Entry {
  @entries.first_where(entry => entry.mailbox == mailbox) else panic("that mailbox is empty")
}

fn Model.finish(edit self, entry: Entry, outcome: Outcome) {
  @entries.retain(other => other.ticket != entry.ticket)
  @owed.push(Receipt { ticket: entry.ticket, frame: entry.frame, outcome })
}

fn Model.drop_where(edit self, reason: Outcome, matches: fn(Entry) -> Bool) {
  for entry in @waiting().filter(matches) { @finish(entry, reason) }
  for edit entry in @entries {
    if matches(entry) { entry.drop_reason = reason }
  }
}

// Returns none if the message should be refused.
pub fn Model.send(edit self, frame: Frame, kind: Kind) -> Accepted? {
  new = Entry { ticket: Ticket(@accepted_count), frame, kind }
  waiting = @waiting()
  if waiting.size >= @capacity and not waiting.any(entry => are_one_reading(entry, new)) {
    last = waiting[waiting.size - 1]
    if last.frame.id <= frame.id { return none }
    @finish(last, :evicted)
  }

  @drop_where(:replaced, entry => are_one_reading(entry, new))
  @entries.push(new)
  @accepted_count += 1
  Accepted { ticket: new.ticket, dropped: @owed.pop() }
}

fn are_one_reading(a: Entry, b: Entry) -> Bool {
  (a.kind, b.kind) == (:reading, :reading) and a.frame.id == b.frame.id
}

pub fn Model.cancel(edit self, ticket: Ticket) -> Receipt? {
  @drop_where(:canceled, entry => entry.ticket == ticket)
  @owed.pop()
}

pub fn Model.see_load(edit self, mailbox: Mailbox, frame: Frame) {
  first = @waiting()[0]
  expect frame == first.frame and not @errors.holds_back(frame.id)
  for edit entry in @entries {
    expect entry.mailbox != mailbox
    if entry.ticket == first.ticket { entry.mailbox = mailbox }
  }
}

pub fn Model.see_withdraw(edit self, mailbox: Mailbox) {
  entry = @in_mailbox(mailbox)
  expect not entry.was_asked_for
  expect @should_withdraw(entry)
  @in_mailbox(mailbox).was_asked_for = true
}

fn Model.should_withdraw(self, loaded: Entry) -> Bool {
  loaded.drop_reason is not none
    or @errors.holds_back(loaded.frame.id)
    or @waiting().any(entry => entry.frame.id < loaded.frame.id)
}

pub fn Model.see_status(edit self, mailbox: Mailbox, status: MailboxStatus) {
  entry = @in_mailbox(mailbox)
  match (status, entry.drop_reason) {
    (:pending, _) => {}
    (:sent, _) => @finish(entry, :sent)
    (:withdrawn, some(reason)) => @finish(entry, reason)
    (:withdrawn, none) => @in_mailbox(mailbox) = Entry {
      ..entry,
      mailbox: none,
      was_asked_for: false,
    }
  }
}

pub fn Model.see_service_end(edit self, report: Report) {
  expect report.receipts() == @owed
  @owed.clear()
  @errors.see_service_end(report.wake_at)
  if @loadable() is some(frame) { expect @errors.holds_back(frame.id) }
  for entry in @entries {
    if entry.mailbox is not none and @should_withdraw(entry) { expect entry.was_asked_for }
  }
}

// The next frame, if only the state of the bus could be keeping it out of a mailbox.
fn Model.loadable(self) -> Frame? {
  next = try @waiting().first()
  loaded = @entries.filter(entry => entry.mailbox is not none)
  if loaded.size == 3 or loaded.any(entry => entry.frame.id == next.frame.id) { return none }
  next.frame
}
