// A driver on a simulated bus, for the tests beside this file.
import ../can { Controller, Frame, Id }
import ../mailboxes { Driver, Kind, Outcome, Receipt, Settings, Ticket }
import ../simulator { Bus, pass_time }

// This is small, so that a test can easily fill the queue.
pub const capacity = 6

pub const settings = Settings { last_critical: Id.standard(0x0ff) }

// One of these takes 130 microseconds on the wire.
pub fn frame(number: Int, byte: u8 = 0) -> Frame { Frame(Id.standard(number), [byte]) }

pub const brake = frame(0x010)
pub const speed = frame(0x400)
pub const battery = frame(0x500)
pub const trip = frame(0x600)

// Only `service`, `run_until` and `run_for` service the driver.
pub data Rig<n> {
  driver: Driver<n> = Driver.new(settings),
  bus: Bus = Bus(),

  // Each receipt, and when it came.
  receipts: List<(Receipt, Duration)> = [],

  // Each service's time, and when it asked to be woken.
  services: List<(Duration, Duration?)> = [],
}

fn Rig.log<n>(edit self, receipt: Receipt) { @receipts.push((receipt, @bus.now)) }

pub fn Rig.send<n>(edit self, message: Frame, kind: Kind = :event, deadline: Duration? = none) {
  if @driver.send(message, kind, deadline).dropped is some(receipt) { @log(receipt) }
}

pub fn Rig.send_all<n>(edit self, messages: [Frame], kind: Kind = :event) {
  for message in messages { @send(message, kind) }
}

// Returns the numbers of the record's tickets.
pub fn Rig.send_record<n>(
  edit self,
  id: Id,
  payloads: [[u8]],
  deadline: Duration? = none,
) -> List<Int> {
  record = @driver.send_record(id, payloads, deadline)
  for receipt in record.dropped() { @log(receipt) }
  record.tickets().map(ticket => Int(ticket))
}

pub fn Rig.cancel<n>(edit self, ticket: Int) {
  if @driver.cancel(Ticket(ticket)) is some(receipt) { @log(receipt) }
}

// Replaces the driver, and forgets its receipts and services.
pub fn Rig.make_new_driver<n>(edit self) { self = Rig { bus: @bus } }

pub fn Rig.service<n>(edit self) {
  now = @bus.now
  report = with Controller = edit @bus { @driver.service(now) }
  for receipt in report.receipts() { @log(receipt) }
  @services.push((now, report.wake_at))
}

// Lets time pass, with a service now, at each interrupt and whenever the driver asks.
pub fn Rig.run_until<n>(edit self, end: Duration) {
  @service()
  while @bus.run_until(min(end, @wake_at() else end)) or @wake_at() == @bus.now { @service() }
}

pub fn Rig.run_for<n>(edit self, time: Duration) { @run_until(@bus.now + time) }

// Lets time pass with no service, as when interrupts are masked.
pub fn Rig.coast<n>(edit self, time: Duration) { pass_time(edit @bus, time) }

pub fn Rig.wake_at<n>(self) -> Duration? { (try @services.last()).1 }

pub fn Rig.is_bus_off<n>(edit self) -> Bool {
  with Controller = edit @bus { Controller.errors().is_bus_off }
}

// Each receipt's ticket, outcome and time.
pub fn Rig.results<n>(self) -> List<(Int, Outcome, Duration)> {
  @receipts.map(((receipt, time)) => (Int(receipt.ticket), receipt.outcome, time))
}

pub fn Rig.outcomes<n>(self, wanted: Frame) -> List<Outcome> {
  @receipts.filter(((receipt, _)) => receipt.frame == wanted).map(((receipt, _)) => receipt.outcome)
}

pub fn Rig.delivered<n>(self) -> List<Frame> { @bus.delivered.map(sent => sent.frame) }

pub fn Rig.arrivals<n>(self) -> List<(Frame, Duration)> {
  @bus.delivered.map(sent => (sent.frame, sent.end))
}
