// What README.md asks of the code that calls `service`.
import ../can { Controller, Errors, Frame, Mailbox, MailboxStatus }
import ../mailboxes { Driver }
import ../simulator { Bus, pass_time }
import ./rig { Rig, brake, capacity, settings, speed }

// A controller whose registers take 10 microseconds each, and whose interrupt stays raised until
// it's cleared.
type Slow { bus: Bus = Bus(), is_raised: Bool = false }

fn Slow.pass(edit self, time: Duration) {
  if pass_time(edit @bus, time) { @is_raised = true }
}

Slow is Controller {
  fn load(edit self, mailbox: Mailbox, frame: Frame) {
    @pass(10us)
    with Controller = edit @bus { Controller.load(mailbox, frame) }
  }

  fn withdraw(edit self, mailbox: Mailbox) {
    @pass(10us)
    with Controller = edit @bus { Controller.withdraw(mailbox) }
  }

  fn status(edit self, mailbox: Mailbox) -> MailboxStatus {
    @pass(10us)
    with Controller = edit @bus { Controller.status(mailbox) }
  }

  fn errors(edit self) -> Errors {
    @pass(10us)
    with Controller = edit @bus { Controller.errors() }
  }

  fn restart(self) { panic("this bus has no noise") }
}

fn Slow.handle(edit self, edit driver: Driver<32>, clears_first: Bool) {
  now = @bus.now
  if clears_first { @is_raised = false }
  _ = with Controller = edit self { driver.service(now) }
  if not clears_first { @is_raised = false }
}

// Sends a second brake this long after the first, and returns true if it never leaves.
fn is_stranded(delay: Duration, clears_first: Bool) -> Bool {
  var controller = Slow {}, driver = Driver<32>(settings)
  _ = driver.send(brake)
  _ = driver.send(speed)
  controller.handle(edit driver, clears_first)
  controller.pass(delay)
  _ = driver.send(brake)
  controller.handle(edit driver, clears_first)
  for _ in 0..100 {
    controller.pass(10us)
    if controller.is_raised { controller.handle(edit driver, clears_first) }
  }

  controller.bus.delivered.count(sent => sent.frame == brake) < 2
}

test "a brake can be stranded if the interrupt is cleared after the service, but not before" {
  delays = List.filled_by(200, micros => 1us * micros)
  expect delays.any(delay => is_stranded(delay, clears_first: false))
  expect not delays.any(delay => is_stranded(delay, clears_first: true))
}

// This is README.md's way to widen a 32-bit count of microseconds.
type Uptime { last_count: u32 = 0, total: Duration = 0s }

fn Uptime.now(edit self, count: u32) -> Duration {
  @total += 1us * Int(count -% @last_count)
  @last_count = count
  @total
}

test "with a widened count, the brake leaves on time though the timer wraps in an outage" {
  var rig = Rig<capacity> {}, uptime = Uptime {}
  rig.coast(1us * (1 << 32) - 10ms)
  rig.bus.add_noise(8ms)
  rig.send(brake)
  while rig.bus.delivered.is_empty() {
    now = uptime.now(u32.wrap(rig.bus.now.micros()))
    expect now == rig.bus.now and now < 1us * (1 << 32) + 10ms
    report = with Controller = edit rig.bus { rig.driver.service(now) }
    _ = rig.bus.run_until(report.wake_at else (now + 1s))
  }

  expect rig.bus.now > 1us * (1 << 32)
}
