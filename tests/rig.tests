// A small driver on a simulated bus, for the tests beside this file.
import ../can { Controller, Frame, Id }
import ../mailboxes { Driver, Kind, Outcome, Receipt, Settings }
import ../simulator { Bus }

pub const capacity = 6
pub const settings = Settings { last_critical: Id.standard(0x0ff) }

// One of these takes 130 microseconds on the wire.
pub fn frame(number: Int, byte: u8 = 0) -> Frame { Frame(Id.standard(number), [byte]) }

pub const brake = frame(0x010)
pub const speed = frame(0x400)
pub const battery = frame(0x500)
pub const trip = frame(0x600)

pub data Rig {
  driver: Driver<capacity> = Driver.new(settings),
  bus: Bus = Bus(),
  receipts: List<Receipt> = [],
  wake_at: Duration? = none,
}

pub fn Rig.send(edit self, frames: [Frame], kind: Kind = :event) {
  for next in frames {
    if @driver.send(next, kind).dropped is some(receipt) { @receipts.push(receipt) }
  }
}

pub fn Rig.service(edit self) {
  now = @bus.now
  report = with Controller = edit @bus { @driver.service(now) }
  @receipts.extend(report.receipts())
  @wake_at = report.wake_at
}

// Lets time pass, with a service now and whenever the driver needs one.
pub fn Rig.run(edit self, time: Duration) {
  deadline = @bus.now + time
  @service()
  while @bus.run_until(min(deadline, @wake_at else deadline)) or @wake_at == @bus.now { @service() }
}

// Lets time pass with no service, as when interrupts are masked.
pub fn Rig.coast(edit self, time: Duration) {
  deadline = @bus.now + time
  while @bus.run_until(deadline) {}
}

pub fn Rig.is_bus_off(edit self) -> Bool {
  with Controller = edit @bus { Controller.errors().is_bus_off }
}

pub fn Rig.delivered(self) -> List<Frame> { @bus.delivered.map(transmission => transmission.frame) }

pub fn Rig.outcomes(self, wanted: Frame) -> List<Outcome> {
  @receipts.filter(receipt => receipt.frame == wanted).map(receipt => receipt.outcome)
}
