// Times the driver alone, with its queue nearly full, on a controller that costs almost nothing.
import mailboxes { Driver, Settings, max_expiries, max_record_frames }
import mailboxes/can { Controller, Errors, Frame, Id, Mailbox, MailboxStatus }

const rounds = 200_000

// Every frame has left by the time that it's asked about, unless the bus is busy.
type InstantController { is_bus_busy: Bool, statuses: [MailboxStatus; 3] = [:sent; 3] }

InstantController is Controller {
  fn load(edit self, mailbox: Mailbox, _frame: Frame) {
    @statuses[mailbox] = if @is_bus_busy { :pending } else { :sent }
  }

  fn withdraw(edit self, mailbox: Mailbox) {
    if @is_bus_busy { @statuses[mailbox] = :withdrawn }
  }

  fn status(self, mailbox: Mailbox) -> MailboxStatus { @statuses[mailbox] }
  fn errors(self) -> Errors { Errors {} }
  fn restart(self) {}
}

// Each frame is more urgent than all before it, so it travels the heap's whole height.
fn nth_frame(index: Int) -> Frame { Frame(Id.extended(0x1fff_ffff - index), "8 bytes.") }

fn filled_driver<n>(count: Int) -> Driver<n> {
  var driver = Driver<n>(Settings { last_critical: Id.standard(0) })
  for index in 0..count { _ = driver.send(nth_frame(index), :reading) }
  driver
}

// Each round returns how many results it got, which shows that it did the work that it's named for.
fn time_rounds<E>(name: Str, round: fn(Int) -> Int fails E) fails E {
  start = Clock.monotonic()
  var results = 0
  for index in 0..rounds { results += round(index) }
  nanoseconds = (Clock.monotonic() - start).micros() * 1000 / rounds
  Console.print("{nanoseconds.with_commas().pad_start(8)} ns  {name} ({results} results)")
}

fn time_services<n>(name: Str, is_bus_busy: Bool) {
  var driver = filled_driver<n>(n - 3)
  with Controller = InstantController { is_bus_busy } {
    time_rounds(name, round => {
      var evictions = 0
      for offset in 0..3 {
        evictions += Int(driver.send(nth_frame(n + 3 * round + offset)).dropped is not none)
      }

      evictions + driver.service(0s).receipts().size
    })
  }
}

// The slowest kind of service. Every message has a deadline, and as many expire as may, while new
// ones take all three mailboxes. They expire from the heap's bottom, but its top costs the same.
fn time_expiries<n>(name: Str) {
  var driver = Driver<n>(Settings { last_critical: Id.standard(0) })
  held_count = n - max_expiries
  for index in 0..held_count { _ = driver.send(nth_frame(index), deadline: 1us * index) }
  with Controller = InstantController { is_bus_busy: true } {
    time_rounds(name, round => {
      first = held_count + max_expiries * round
      for index in first..first + max_expiries {
        _ = driver.send(nth_frame(index), deadline: 1us * index)
      }

      driver.service(1us * (max_expiries * (round + 1) - 1)).receipts().size
    })
  }
}

// The slowest kind of record, in which every frame evicts a message.
fn time_records<n>(name: Str) {
  var driver = filled_driver<n>(n)
  time_rounds(name, round => {
    next = nth_frame(n + round)
    driver.send_record(next.id, [next.payload(); max_record_frames]).dropped().size
  })
}

fn time_capacity<n>() {
  Console.print("Driver<{n}>")
  time_services<n>("three sends, and a service that collects and loads three", false)
  time_services<n>("three evictions, and a service that swaps three", true)
  time_expiries<n>("four sends, and a service that expires four and swaps three")
  time_records<n>("a record that evicts eight")

  var driver = filled_driver<n>(n)
  time_rounds("a reading that replaces another", round => {
    Int(driver.send(nth_frame(round % n), :reading).dropped is not none)
  })
}

fn main() {
  time_capacity<32>()
  time_capacity<256>()
  time_capacity<4096>()
}
