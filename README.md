# mailboxes
This package sends a scooter's messages on a CAN bus, so that an urgent one, such as the brake's, never sits behind routine ones, such as the dashboard's. It's a driver that allocates no memory and receives nothing, and it comes with a simulated bus to try it on. **It hasn't run on hardware.**

On a CAN bus, each message travels as a *frame*, which has an identifier and a payload of up to eight bytes. An identifier is either *standard*, with 11 bits, or *extended*, with 29, and the lower of two in one format is the more urgent. The *controller* is the hardware that puts frames on the wire. It has only three slots for them, called *mailboxes*, and a frame is *pending* there until it leaves or is taken back. If less urgent messages, or *chatter*, fill all three, the brake has to wait.

So the driver keeps messages in a queue, in order of urgency, and *withdraws* chatter from the mailboxes when it's in the way. A withdrawal can come too late, and then the frame leaves anyway. The driver also replaces outdated readings, expires messages that miss a deadline, and pauses chatter when errors climb. If errors force the controller off the wire, which is an *outage*, the driver restarts it.

The driver does nothing by itself. It works with the controller only during a *service*, which is one call of its `service` method.

## Using it
Add it with `stet add PATH scooter/mailboxes`, where PATH is this folder. Your program can then be released with `stet release`, whatever the capacity of its driver.

This program sends two readings of the speed and a brake message on the simulated bus. Put it in your project's src/main.stet, and run it with `stet run`.

```stet
import scooter/mailboxes { Driver, Receipt, Settings }
import scooter/mailboxes/can { Controller, Frame, Id }
import scooter/mailboxes/simulator { Bus }

fn print_receipt(receipt: Receipt) { Console.print("{receipt.frame.id} {receipt.outcome}") }

fn main() {
  var bus = Bus()
  var driver = Driver<32>(Settings { last_critical: Id.standard(0x0ff) })

  for speed in [u8(25), 24] {
    reading = driver.send(Frame(Id.standard(0x400), [speed]), :reading)
    if reading.dropped is some(receipt) { print_receipt(receipt) }
  }

  // If the brake can't leave within 50 ms, it expires.
  brake = driver.send(Frame(Id.standard(0x010), [1]), deadline: bus.now + 50ms)
  if brake.dropped is some(receipt) { print_receipt(receipt) }

  while bus.now < 1s {
    now = bus.now
    report = with Controller = edit bus { driver.service(now) }
    for receipt in report.receipts() { print_receipt(receipt) }
    _ = bus.run_until(report.wake_at else 1s)  // This stops early at an interrupt.
  }
}
```
That prints `0x400 replaced`, `0x010 sent` and `0x400 sent`. For a longer ride, with a withdrawal that comes too late, an outage and an expiry, run `stet build demo/main.stet -o tmp/demo && tmp/demo` in this folder.

### The calls
A message is either an *event*, where each one matters, or a *reading*, where only the newest does. The driver gives each message that it accepts a number, which is its *ticket*.

| Call | What it does |
|-|-|
| `Driver<capacity>(settings)` | Makes a driver. Its *capacity* is how many messages can wait in its queue, besides the three in mailboxes. |
| `send(frame)` | Queues an event, and returns its ticket. In a full queue it evicts a less urgent message, or fails with `Full` if there's none. |
| `send(frame, :reading)` | Queues a reading in the same way, and replaces the last reading with that identifier, if that can still be stopped. |
| `send(frame, deadline: time)` | Gives an event or a reading a deadline, on the clock that you pass to `service`. |
| `send_record(id, payloads)` | Queues an event for each of one to eight payloads, or fails with `Full` and queues none. It can take a `deadline` too. |
| `cancel(ticket)` | Stops a message, unless it's too late. |
| `service(now)` | Does all the work with the controller, and returns a report. That has receipts, and `wake_at`, the time of any service that the driver needs next. "With a real controller" below says when to call it. |

A *receipt* gives a message's result. Every accepted message gets one, unless you replace its driver first: `sent`, `replaced`, `evicted`, `canceled` or `expired`. It's returned by the call that settled it, so look at what `send`, `send_record` and `cancel` return as well as at each report.

### Records
To send more than eight bytes, split them into payloads and pass those in one call. The payloads may differ in length, and each frame gets the identifier and any deadline.

```stet
fn log_trip(edit driver: Driver<32>, entry: [u8; 18], now: Duration) {
  payloads = [entry[..8], entry[8..16], entry[16..]]
  record = driver.send_record(Id.standard(0x600), payloads, deadline: now + 1s) catch _ {
    Console.print("The queue is full, so none of the entry was queued.")
    return
  }

  for ticket in record.tickets() { Console.print("Queued as {Int(ticket)}") }
  for receipt in record.dropped() { print_receipt(receipt) }
}
```
`tickets()` is in the order of the payloads. Like `send`, a record evicts less urgent messages if it needs their places, and `dropped()` has their receipts. If it still wouldn't fit, it evicts none and uses no ticket. No payloads, more than eight (`max_record_frames`), or one of more than eight bytes is a panic, even in a full queue.

**Being accepted whole doesn't promise that a record arrives whole.** From then on each frame is an ordinary event, with its own receipt. It can expire, be canceled or be evicted while the others are sent, and a more urgent message can go out between two frames. So your receiver has to be able to tell that a frame is missing, such as by a sequence number in each payload.

### Deadlines
A message is overdue at a service whose time is at or after its deadline. If it's waiting, it expires, even in a pause or an outage. If it's in a mailbox, it's withdrawn, and expires unless it leaves anyway. `wake_at` covers deadlines, so you need no timer of your own for them. A message without a deadline waits through any outage, and may leave late.

A service expires at most **4** waiting messages (`max_expiries`), so a report holds up to 7 receipts. While more are overdue, `wake_at` is the service's own time. Meanwhile a message waits only behind an overdue one that's at least as urgent.

**How late can a sent message be?** A frame that has started can't be stopped. So it can arrive up to one frame's time after its deadline: at 500 kbit/s, that's 130 µs for a standard frame with one byte, and 320 µs for the longest. Add the time from the deadline until the controller acts on the withdrawal, which is how late you call `service`, how long that takes, and any delay in the controller. If you don't call it, nothing is withdrawn.

### Errors
The controller counts its errors in sending and in receiving, and too many in sending force it off the wire. The driver's `Settings` say how it backs off and recovers.

| Setting | Default | Meaning |
|-|-|-|
| `last_critical` | Required | This identifier and all more urgent ones are *critical*, and never pause. |
| `pause` | 1 ms | When an error counter climbs to 96 or beyond, other messages are withdrawn for this long. It doubles for every 32 more. |
| `restart_delay` | 10 ms | This is how long to stay off the wire after being forced off. It doubles with each outage, up to 16 times as long, until a message is sent. |
| `rejoin_poll` | 1 ms | This is how often to look whether a restarted controller is back. |

### A new driver on a busy controller
You can make a new driver at any time, to change a setting or because your program has restarted and the controller hasn't. It can't know what was left in the mailboxes, so it does this:
- At its first service, it withdraws every frame that's still pending, even if it has nothing to send.
- It loads nothing until all of those have left or come back, not even a critical message. It then loads as usual, in the very service that finds this so. An idle controller causes no wait.
- Those frames aren't its messages. It gives no result for them, and never queues them.
- Meanwhile it accepts, replaces, cancels and expires messages, backs off and restarts the controller as usual.

That has these limits:
- **The old driver's unsettled messages get no result.** One that was in a mailbox may or may not have left, and one that was waiting never will. Don't service the old driver again to find out.
- **A ticket means nothing to another driver.** Each numbers its own from 0, so an old ticket could cancel a new message.

## With a real controller
These are your duties.

1. **Provide the five operations of the `Controller` port,** as can.stet describes them.
2. **Don't let a mailbox that was never loaded read as pending.** Have your `status` say `withdrawn` or `sent` of it, or the driver may wait for it for ever, and send nothing.
3. **Have the controller interrupt when a frame has left, when a withdrawal finishes, and at each error.** If it lacks one of those, also call `service` from a timer. The driver doesn't poll its mailboxes, so otherwise your brake can wait for ever on a withdrawal that the driver never hears the end of.
4. **Call `service` whenever it's due.** That's as soon as you've made a driver, after sending or canceling, at each interrupt, including those for errors, and at the last report's `wake_at`. That may be the service's own time, and then you have to service again at once, so don't set a timer that would miss a time that has passed.
5. **In your handler, clear the interrupt first, and then call `service`.** The bus doesn't stop for a service, so a frame can leave just after the driver has looked at its mailbox. Only that frame's interrupt brings another service. If you clear it afterward, you erase that one too, and the next brake can stay queued for good.
6. **Don't let calls on one driver overlap.** Mask the interrupt around those that you make outside its handler.
7. **Have your receivers allow for an error in a frame's last bit.** It can make the controller repeat a frame that a receiver has already accepted, or deliver one that's reported as withdrawn. No driver can see that.
8. **Don't let the time that you pass to `service` wrap around.** A 32-bit count of microseconds does so every 71 minutes. The driver would then wait for a time that may never come, so a controller that's off the wire might never be restarted, and your brake would stay queued.

For the time, pass a 64-bit count since a fixed moment, such as power-on, and use it for deadlines too. If your timer has only 32 bits, add up its differences:

```stet
type Uptime { last_count: u32 = 0, total: Duration = 0s }

fn Uptime.now(edit self, count: u32) -> Duration {
  @total += 1us * Int(count -% @last_count)
  @last_count = count
  @total
}
```
That has to be called more often than the timer wraps, so call it from a periodic timer too, in case the bus is quiet. As with the driver, its calls mustn't overlap.

## What's proved
These hold whatever the controller answers, as long as it does answer. They aren't proved for every capacity. All are proved for 1, 3, 16, 32, 256, 4096 and 65536, which proved.stet lists. Your own release doesn't prove them again for your capacity, except where a claim of your own depends on them.

**Urgency**
- **The lower of two identifiers in one format is the more urgent.** Between formats, only the top 11 of an extended identifier's 29 bits count, and the standard one wins a tie. That's how CAN does it, so `Id.extended(0x400)` outranks a brake at `Id.standard(0x010)`. `last_critical` is compared in the same way.
- **Chatter gives way.** After a service, any message in a mailbox that's less urgent than a waiting one is being withdrawn. If all three were in the way of one that isn't overdue, that service began a withdrawal, or found that one had already finished.
- **The most urgent message is loaded if it can be.** A service leaves it waiting only if all three mailboxes are in use, one holds the same identifier, errors hold it back, it's overdue, or an earlier driver's frame is still pending. Those behind it then wait too, even if a mailbox is free.
- **Nothing is withdrawn without a reason.** It was replaced or canceled, it's overdue, errors hold it back, a more urgent message was waiting, even an overdue one, or an earlier driver left it pending.
- **Chatter can't fill the queue against you.** `send` refuses a message only when the queue is full and none in it is less urgent. It evicts only from a full queue, only the least urgent message, and only for a more urgent one. Overdue messages count until they expire.
- **Messages that share an identifier reach the controller oldest first,** and one at a time.

**Results**
- **A message that left is never queued again.** It stays in its mailbox until the controller says what happened, and every service reads its status. If that's "sent", even during a withdrawal, it gets that receipt and is gone from the driver.
- **A receipt says `sent` only if the controller did.** It says `canceled` only of a message that you canceled, and `replaced` only of a reading after which another with its identifier was accepted. Such a message was still waiting, or the controller gave it back.
- **Replacing and canceling take effect.** A waiting message gets its receipt at once. If it's in a mailbox, the next service begins to withdraw it, and it gets its receipt if it comes back in that service. One that comes back later gets it too, but that's only tested.
- **No message is lost, altered or reported twice.** After each call, every message that the driver held either is still held as it was, or has had one receipt.
- **A frame reads back as you built it,** with the same number, format and payload.

**A new driver**
- **A pending mailbox is never loaded.** The driver loads one only after the controller has said that it isn't pending, and then not again until it has said so again. A new driver takes none to be free.
- **It clears out what was left.** After its first service, a withdrawal has begun for each mailbox that it hasn't found to be finished. Every service looks again at those that remain. Nothing is loaded until they've all gone, and the service that finds this so loads all that it can.
- **Those frames get no receipt, and are never queued.** A receipt says `sent` only of a message that this driver loaded into that mailbox.

**Records**
- **A record is accepted whole, or the driver is left just as it was.** Each frame needs a place in the queue that's free or holds a less urgent message. The record is refused exactly when there are too few of those.
- **Each frame is queued as an event with the identifier, payload and deadline that you gave,** under the next ticket, in the order of the payloads.
- **A record evicts one message for each frame that finds no free place,** and returns their receipts. The evicted messages are the least urgent that were waiting, and less urgent than the record.

**Deadlines**
- **Nothing stale is handed to the controller.** A service never loads an overdue message, and never leaves one in a mailbox unless its withdrawal has begun.
- **A receipt says `expired` only of an overdue message** that was waiting, or that the controller gave back. One that's given back overdue always expires, unless it was canceled or replaced, and then it gets that result.
- **A service expires every overdue message that was waiting, or 4 of them** if there are more.
- **`wake_at` is the next time that the driver has something to do:** end a pause, restart the controller, or act on the deadline of a message that isn't already being withdrawn. If that time has passed, it's the service's own time.

**Errors**
- **A critical message is never paused.** Errors hold it back only while the controller says that it's off the wire.
- **Other messages pause when an error counter climbs to 96 or beyond,** and at no other time on the wire. A climb means that it's higher than at the last service. From the last such climb, the pause lasts 1 to 16 times the `pause` setting. The report's `wake_at` says when it ends, unless a deadline comes first.
- **A controller that's forced off is restarted.** The service that finds it off starts a wait of `restart_delay`. That doubles for each earlier outage that was found since a message was last sent, up to 16 times as long. The first service after the wait restarts the controller if it's still off, and that's repeated after each `rejoin_poll`.

**Work**
- **A service ends, having made at most 20 calls to the controller,** and at most 56 steps for each level of the binary heap that holds the queue, however many messages are overdue. That's 336 for a `Driver<32>`, and 728 for a `Driver<4096>`. A step compares two messages, or looks at the deadlines at one place in the heap. Other work isn't counted, and no limit is proved for `send`, `send_record` or `cancel`, which may search the whole queue.
- The compiler checks that a service never calls `Queue.messages` or `Queue.find_last`, which are how the driver searches its queue, and that a `Driver<32>` on the simulated controller never allocates, even for a record.

At those capacities, no index or sum in the driver can go out of range, apart from its 63-bit count of tickets. That's checked at run time, as are the identifiers, payload sizes, numbers of payloads and delays that you pass in. At any capacity, your build also checks at run time each index or sum that it hasn't proved itself.

## What's only tested
The proofs are about one call at a time, and stop at the `Controller` port. So the following are only tested.
- Every message does get its result in the end, and the driver does get back on the wire, if it's serviced only at interrupts and at each `wake_at`.
- The driver remembers a cancel or a replacement for as long as the withdrawal takes.
- What crosses the wire agrees with the receipts, and is in the right order.
- With prompt services, no frame starts at or after its deadline, which limits how late a sent message can be.
- Pauses double exactly as the table of settings says, and an outage ends one.
- The newest of several equally urgent messages is evicted, and the least urgent frame in the mailboxes is the first to make way. Overdue messages at the front of the queue expire before others.
- A service doesn't search the queue in some other way. test/ceiling.stet checks that the slowest of 2,000 random services of a `Driver<65536>` takes at most a quarter as long as one search, both without deadlines and with most of the queue overdue.
- A program that adds the package can be released. test/release.sh tries the example above, each call at five capacities, and a library for C.
- The advice above on clearing the interrupt, and on widening a 32-bit clock, works.
- The simulator picks frames, counts errors and rejoins as simulator.stet describes. test/traffic.stet checks that it takes under 5 s over 461,538 waiting frames, with five patterns of identifiers.

Random rides compare the driver with a plain model and with what crossed the wire, while the bus moves between any two register accesses. The model judges each load, withdrawal, expiry, restart and `wake_at`, in noise too. The rides use random settings, deadlines and records, and capacities of 1, 6 and 32. Some replace the driver at random, whatever the controller holds.

The simulator works in whole frames, and all its nodes agree on whether one arrived, so no test has an error in a frame's last bit.

To run the proofs and the tests, run `stet prove --thorough` and then `stet test --thorough --scripts`.

## Speed
bench/main.stet times the driver with its queue nearly full. These are from an x86-64 server. A service never searches the queue, but replacing, evicting and canceling do.

| Capacity | Three sends, and a service that reloads all three mailboxes | Three evictions, and a service that swaps all three | Four sends, and a service that expires four and swaps all three | Replacing a reading |
|-|-|-|-|-|
| 32 | 110 ns | 300 ns | 620 ns | 14 ns |
| 256 | 150 ns | 700 ns | 1,000 ns | 70 ns |
| 4096 | 230 ns | 5,800 ns | 1,500 ns | 1,000 ns |

The one that expires four is the slowest kind of service, and there every message has a deadline. In the other columns none has.

A record searches only if it finds too few free places: once to count, and once for each eviction. One that evicts eight messages takes about 1,100 ns, 2,300 ns and 22,000 ns at those three capacities.
