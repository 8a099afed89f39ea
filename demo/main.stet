// A short scooter ride on the simulated bus, which prints each message's result.
import mailboxes { Driver, Kind, Receipt, Settings }
import mailboxes/can { Controller, Frame, Id }
import mailboxes/simulator { Bus }

table Signal | number: Int | kind: Kind {
  brake      | 0x010       | :event
  speed      | 0x400       | :reading
  battery    | 0x500       | :reading
  trip_log   | 0x600       | :event
}

type Scooter {
  driver: Driver<32> = Driver.new(Settings { last_critical: Id.standard(0x0ff) }),
  bus: Bus = Bus(),
}

fn Scooter.send(edit self, signal: Signal, value: u8, deadline: Duration? = none) {
  accepted = @driver.send(Frame(Id.standard(signal.number), [value]), signal.kind, deadline)
  if accepted.dropped is some(receipt) { @print(receipt) }
}

// Does what an interrupt handler would, and returns the time to set a timer for.
fn Scooter.service(edit self) -> Duration? {
  now = @bus.now
  report = with Controller = edit @bus { @driver.service(now) }
  for receipt in report.receipts() { @print(receipt) }
  report.wake_at
}

fn Scooter.ride_for(edit self, time: Duration) {
  end = @bus.now + time
  while @bus.now < end {
    wake_at = @service() else end
    _ = @bus.run_until(min(wake_at, end))
  }
}

fn Scooter.print(self, receipt: Receipt) {
  signal = Signal.all.first_where(known => known.number == receipt.frame.id.number())
    else panic("only signals are sent")

  message = "{signal} {receipt.frame.payload()[0]}".pad_end(12)
  Console.print("{@bus.now.micros().with_commas().pad_start(9)} us  {message} {receipt.outcome}")
}

fn main() {
  var scooter = Scooter {}

  Console.print("The rider brakes with chatter in every mailbox. It's too late to stop log 1.")
  for line in 1..=3 { scooter.send(:trip_log, u8(line)) }
  scooter.ride_for(20us)
  scooter.send(:speed, 25)
  scooter.send(:battery, 80)
  scooter.ride_for(20us)
  scooter.send(:brake, 1)
  scooter.ride_for(960us)

  Console.print("\nThe speed falls faster than the bus can say so.")
  for speed in reverse 20..25 {
    scooter.send(:speed, u8(speed))
    scooter.ride_for(25us)
  }

  scooter.ride_for(875us)

  Console.print("\nA puddle brings 20 ms of noise. The driver backs off, and stays on the wire.")
  scooter.bus.add_noise(20ms)
  scooter.send(:battery, 79)
  scooter.ride_for(28ms)

  Console.print("\nThe brake keeps trying through 5 ms more. It's forced off, and comes back.")
  scooter.bus.add_noise(5ms)
  scooter.send(:trip_log, 4)
  scooter.send(:brake, 2)
  scooter.send(:brake, 3)
  scooter.ride_for(30ms)

  Console.print("\nIn 100 ms of noise, each brake has 50 ms to leave. Only the fresh one does.")
  scooter.bus.add_noise(100ms)
  for value in 4..=6 {
    scooter.send(:brake, u8(value), deadline: scooter.bus.now + 50ms)
    scooter.ride_for(40ms)
  }
}
