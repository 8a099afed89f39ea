// A plain version of the driver's bookkeeping, in one list. It's told of each call and each use of
// the controller, and judges them by the rules in NOTES.md. It calls none of the driver's code.
import ../can { Frame, Mailbox, MailboxStatus }
import ../mailboxes { Accepted, Kind, Outcome, Receipt, Report, Settings, Ticket }
import ./error_model { ErrorModel }

type Entry {
  ticket: Ticket,
  frame: Frame,
  kind: Kind,
  deadline: Duration?,
  mailbox: Mailbox? = none,
  was_asked_for: Bool = false,
  drop_reason: Outcome? = none,
}

// A mailbox that may still hold a frame from before the driver was made.
type Leftover { mailbox: Mailbox, was_pending: Bool = false, was_asked_for: Bool = false }

// README.md gives this number.
const expiries_per_service = 4

pub type Model {
  capacity: Int,

  // The time of the last service.
  now: Duration = 0s,

  // The messages that have no result yet, oldest first.
  entries: List<Entry> = [],

  // A mailbox is on this list until the controller says that it isn't pending.
  leftovers: List<Leftover> = List.filled_by(3, mailbox => Leftover { mailbox }),

  // The mailboxes that this service has read, and not asked for since.
  polled: List<Mailbox> = [],

  // The results that the driver owes for the call that it's in.
  owed: List<Receipt> = [],

  // The messages that this service has loaded, and those that it withdrew for an overdue one.
  loads: List<Entry> = [],
  swaps: List<Entry> = [],

  pub readonly accepted_count: Int = 0,
  pub errors: ErrorModel,
}

pub fn Model.new(capacity: Int, settings: Settings) -> Model {
  Model { capacity, errors: ErrorModel(settings) }
}

fn Model.waiting(self) -> List<Entry> {
  @entries.filter(entry => entry.mailbox is none).sorted_by(entry => entry.frame.id)
}

fn Model.is_overdue(self, entry: Entry) -> Bool {
  entry.deadline is some(deadline) and @now >= deadline
}

fn Model.in_mailbox(self, mailbox: Mailbox) -> edit Entry {
  @entries.first_where(entry => entry.mailbox == mailbox) else panic("that mailbox is empty")
}

fn Model.finish(edit self, entry: Entry, outcome: Outcome) {
  @entries.retain(other => other.ticket != entry.ticket)
  @owed.push(Receipt { ticket: entry.ticket, frame: entry.frame, outcome })
}

fn Model.drop_where(edit self, reason: Outcome, matches: fn(Entry) -> Bool) {
  for entry in @waiting().filter(matches) { @finish(entry, reason) }
  for edit entry in @entries {
    if matches(entry) { entry.drop_reason = reason }
  }
}

// Returns none if the message should be refused.
pub fn Model.send(edit self, frame: Frame, kind: Kind, deadline: Duration?) -> Accepted? {
  new = Entry { ticket: Ticket(@accepted_count), frame, kind, deadline }
  waiting = @waiting()
  if waiting.size >= @capacity and not waiting.any(entry => are_one_reading(entry, new)) {
    last = waiting[waiting.size - 1]
    if last.frame.id <= frame.id { return none }
    @finish(last, :evicted)
  }

  @drop_where(:replaced, entry => are_one_reading(entry, new))
  @entries.push(new)
  @accepted_count += 1
  Accepted { ticket: new.ticket, dropped: @owed.pop() }
}

// Returns none if the record should be refused. Its frames are tried on a copy of the model, which
// is kept only if they're all accepted.
pub fn Model.send_record(edit self, frames: [Frame], deadline: Duration?) -> List<Accepted>? {
  var trial = copy self, accepted = List<Accepted>()
  for frame in frames { accepted.push(try trial.send(frame, :event, deadline)) }
  self = trial
  accepted
}

fn are_one_reading(a: Entry, b: Entry) -> Bool {
  (a.kind, b.kind) == (:reading, :reading) and a.frame.id == b.frame.id
}

pub fn Model.cancel(edit self, ticket: Ticket) -> Receipt? {
  @drop_where(:canceled, entry => entry.ticket == ticket)
  @owed.pop()
}

pub fn Model.see_service_start(edit self, now: Duration) {
  @now = now
  @errors.see_service_start(now)
}

// Only the report will show which overdue messages have expired, so until then the model passes
// over them all. It checks afterward that none was left ahead of a message that was loaded.
pub fn Model.see_load(edit self, mailbox: Mailbox, frame: Frame) {
  expect @leftovers.is_empty()
  first = @waiting().filter(entry => not @is_overdue(entry))[0]
  @loads.push(first)
  expect frame == first.frame and not @errors.holds_back(frame.id)
  for edit entry in @entries {
    expect entry.mailbox != mailbox
    if entry.ticket == first.ticket { entry.mailbox = mailbox }
  }
}

pub fn Model.see_withdraw(edit self, mailbox: Mailbox) {
  @polled.retain(other => other != mailbox)
  if edit @leftovers.first_where(other => other.mailbox == mailbox) is some(leftover) {
    expect leftover.was_pending and not leftover.was_asked_for
    leftover.was_asked_for = true
    return
  }

  entry = @in_mailbox(mailbox)
  expect not entry.was_asked_for

  // The only other reason is an overdue message that turns out to be still waiting.
  if not @should_withdraw(entry) { @swaps.push(entry) }
  @in_mailbox(mailbox).was_asked_for = true
}

fn Model.should_withdraw(self, loaded: Entry) -> Bool {
  loaded.drop_reason is not none
    or @is_overdue(loaded)
    or @errors.holds_back(loaded.frame.id)
    or @waiting().any(entry => entry.frame.id < loaded.frame.id and not @is_overdue(entry))
}

pub fn Model.see_status(edit self, mailbox: Mailbox, status: MailboxStatus) {
  @polled.push(mailbox)
  if @leftovers.find_where(leftover => leftover.mailbox == mailbox) is some(at) {
    if status == :pending { @leftovers[at].was_pending = true } else { _ = @leftovers.remove(at) }
    return
  }

  entry = @in_mailbox(mailbox)
  match (status, entry.drop_reason) {
    (:pending, _) => {}
    (:sent, _) => @finish(entry, :sent)
    (:withdrawn, some(reason)) => @finish(entry, reason)
    (:withdrawn, none) if @is_overdue(entry) => @finish(entry, :expired)
    (:withdrawn, none) => @in_mailbox(mailbox) = Entry {
      ..entry,
      mailbox: none,
      was_asked_for: false,
    }
  }
}

pub fn Model.see_service_end(edit self, report: Report) {
  overdue = @waiting().filter(entry => @is_overdue(entry))
  from_mailboxes = @owed.size
  for receipt in report.receipts() {
    if overdue.first_where(entry => entry.ticket == receipt.ticket) is some(entry) {
      @finish(entry, :expired)
    }
  }

  expect @owed.size - from_mailboxes == min(overdue.size, expiries_per_service)
  expect report.receipts() == @owed[from_mailboxes..] + @owed[..from_mailboxes]
  @owed.clear()

  next = @waiting().first()
  for loaded in @loads {
    if next is some(entry) {
      expect (loaded.frame.id, loaded.ticket) < (entry.frame.id, entry.ticket)
    }
  }

  for swapped in @swaps {
    expect next is some(entry) and @is_overdue(entry) and entry.frame.id < swapped.frame.id
  }

  for leftover in @leftovers {
    expect leftover.was_asked_for and @polled.has(leftover.mailbox)
  }

  @loads.clear()
  @swaps.clear()
  @polled.clear()

  expect report.wake_at == @wake_at()
  if @loadable() is some(frame) { expect @errors.holds_back(frame.id) }
  for entry in @entries {
    if entry.mailbox is not none and @should_withdraw(entry) { expect entry.was_asked_for }
  }
}

fn Model.wake_at(self) -> Duration? {
  var times = @entries.filter(entry => not entry.was_asked_for).filter_map(entry => entry.deadline)
  if @errors.wake_at() is some(time) { times.push(time) }
  times.map(time => max(time, @now)).min()
}

// The next frame, if only the state of the bus could be keeping it out of a mailbox.
fn Model.loadable(self) -> Frame? {
  next = try @waiting().first()
  if @is_overdue(next) or not @leftovers.is_empty() { return none }
  loaded = @entries.filter(entry => entry.mailbox is not none)
  if loaded.size == 3 or loaded.any(entry => entry.frame.id == next.frame.id) { return none }
  next.frame
}
