// A driver on a simulated bus, for the tests that say when each result comes.
import ../can { Controller, Errors, Frame, Id }
import ../mailboxes { Driver, Kind, Outcome, Receipt, Ticket }
import ../simulator { Bus }
import ./rig { settings }

// A driver whose results are logged with their times. From its first service on, it's serviced at
// each interrupt, after each call and when it asks.
pub data Timed<n> {
  driver: Driver<n> = Driver.new(settings),
  bus: Bus = Bus(),
  results: List<(Int, Outcome, Duration)> = [],

  // Each service's time, and when it asked to be woken.
  services: List<(Duration, Duration?)> = [],
}

fn Timed.log<n>(edit self, receipt: Receipt) {
  @results.push((Int(receipt.ticket), receipt.outcome, @bus.now))
}

pub fn Timed.send<n>(edit self, message: Frame, deadline: Duration? = none, kind: Kind = :event) {
  if @driver.send(message, kind, deadline).dropped is some(receipt) { @log(receipt) }
  if not @services.is_empty() { @service() }
}

// Returns the numbers of the record's tickets.
pub fn Timed.send_record<n>(
  edit self,
  id: Id,
  payloads: [[u8]],
  deadline: Duration? = none,
) -> List<Int> {
  record = @driver.send_record(id, payloads, deadline)
  for receipt in record.dropped() { @log(receipt) }
  if not @services.is_empty() { @service() }
  record.tickets().map(ticket => Int(ticket))
}

pub fn Timed.cancel<n>(edit self, ticket: Int) {
  if @driver.cancel(Ticket(ticket)) is some(receipt) { @log(receipt) }
  if not @services.is_empty() { @service() }
}

// Replaces the driver, and forgets its log. The new one has yet to be serviced.
pub fn Timed.make_new_driver<n>(edit self) { self = Timed { bus: @bus } }

pub fn Timed.service<n>(edit self) {
  now = @bus.now
  report = with Controller = edit @bus { @driver.service(now) }
  for receipt in report.receipts() { @log(receipt) }
  @services.push((now, report.wake_at))
}

pub fn Timed.wake_at<n>(self) -> Duration? { (try @services.last()).1 }

pub fn Timed.run_until<n>(edit self, end: Duration) {
  while @bus.run_until(min(end, @wake_at() else end)) or @wake_at() == @bus.now { @service() }
}

// Makes the first service, and lets everything finish.
pub fn Timed.finish<n>(edit self) {
  @service()
  @run_until(1s)
}

pub fn Timed.errors<n>(edit self) -> Errors {
  with Controller = edit @bus { Controller.errors() }
}

pub fn Timed.delivered<n>(self) -> List<Frame> { @bus.delivered.map(sent => sent.frame) }

pub fn Timed.arrivals<n>(self) -> List<(Frame, Duration)> {
  @bus.delivered.map(sent => (sent.frame, sent.end))
}
