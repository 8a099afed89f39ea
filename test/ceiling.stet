// Checks that no service takes nearly as long as one search of a very large queue. The claims count
// only calls to the controller and steps in the heap, each of which is a comparison or a look at
// the deadlines. This measures all the rest of the work too.
//
// A random ride is taken several times, and each service is judged by its quickest time, so a busy
// machine doesn't matter. That's done without deadlines, and then with a queue that's full of them.
import mailboxes { Driver, Outcome, Settings, Ticket }
import random
import mailboxes/can { Controller, Errors, Frame, Id, Mailbox, MailboxStatus }

const capacity = 65_536
const service_count = 2000
const repeats = 7

// Answers at random, so that a service takes every path.
type Fickle { rng: random.Rng, errors: Errors = Errors {}, restarts: Int = 0 }

Fickle is Controller {
  fn load(self, _mailbox: Mailbox, _frame: Frame) {}
  fn withdraw(self, _mailbox: Mailbox) {}
  fn status(edit self, _mailbox: Mailbox) -> MailboxStatus { MailboxStatus.all[@rng.below(3)] }
  fn restart(edit self) { @restarts += 1 }

  fn errors(edit self) -> Errors {
    if @rng.chance(0.05) {
      @errors = Errors { transmit: u8(@rng.below(160)), is_bus_off: @rng.chance(0.2) }
    }

    @errors
  }
}

// Later frames are more urgent, so they travel the heap's whole height. Some share an identifier.
fn nth_frame(index: Int) -> Frame { Frame(Id.extended(0x1fff_ffff - index / 2), []) }

// They're scattered over the heap, and most come due together, halfway through the ride.
fn random_deadline(edit rng: random.Rng) -> Duration? {
  match rng.below(100) {
    0 => 1ms * rng.below(service_count)
    1..=19 => none
    else => 1ms * (service_count / 2)
  }
}

data Timings { services: List<Duration>, search: Duration }

fn timed_ride(has_deadlines: Bool) -> Timings {
  var driver = Driver<capacity>(Settings { last_critical: Id.standard(0) })
  var rng = random.new(1), controller = Fickle { rng: random.new(2) }
  var services = List<Duration>(), outcomes = List<Outcome>()
  for index in 0..capacity {
    deadline = if has_deadlines { random_deadline(edit rng) } else { none }
    _ = driver.send(nth_frame(index), :event, deadline)
  }

  var accepted_count = capacity
  for step in 0..service_count {
    for _ in 0..rng.below(3) {
      deadline: Duration? = if has_deadlines { 1ms * (step + rng.below(4)) } else { none }
      _ = driver.send(nth_frame(accepted_count), :reading, deadline)
      accepted_count += 1
    }

    if rng.chance(0.2) {
      _ = driver.cancel(Ticket(accepted_count - rng.between(1, 4)))
    }

    start = Clock.monotonic()
    report = with Controller = edit controller { driver.service(1ms * step) }
    services.push(Clock.monotonic() - start)
    for receipt in report.receipts() { outcomes.push_unique(receipt.outcome) }
  }

  if outcomes.size < 3 + Int(has_deadlines) or controller.restarts == 0 {
    panic("the ride has missed some paths")
  }

  start = Clock.monotonic()
  if driver.cancel(Ticket(-1)) is not none { panic("no message has that ticket") }
  Timings { services, search: Clock.monotonic() - start }
}

fn quickest(rides: [Timings], time: fn(Timings) -> Duration) -> Duration {
  rides.map(time).min() else panic("there's at least one ride")
}

fn is_under_ceiling(has_deadlines: Bool) -> Bool {
  var rides = List<Timings>()
  for _ in 0..repeats { rides.push(timed_ride(has_deadlines)) }

  var slowest = 0s
  for step in 0..service_count {
    slowest = max(slowest, quickest(rides, ride => ride.services[step]))
  }

  search = quickest(rides, ride => ride.search)
  Console.print(
    "The slowest service took {slowest.micros()} us, and a search {search.micros()} us."
  )
  slowest * 4 <= search
}

fn main() -> u8 {
  if is_under_ceiling(has_deadlines: false) and is_under_ceiling(has_deadlines: true) {
    0
  } else {
    1
  }
}
