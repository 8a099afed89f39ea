# Reviews

## 2027-01-08, at b1b63e6
One bug: a program that adds this package can't be released. I found no wrong answer from the driver.

### Bug 1: `stet release` fails in a program that adds the package and sends a message
**Input.** Follow README.md in a new project, where PATH is this folder:

```sh
stet new app tool && cd app
stet add PATH scooter/mailboxes
rm -r src/main.tests src/rules.stet test
# Replace src/main.stet with README.md's first example, or with the program below.
stet release
```
```stet
import scooter/mailboxes { Driver, Settings }
import scooter/mailboxes/can { Frame, Id }

fn main() {
  var driver = Driver<32>(Settings { last_critical: Id.standard(0x0ff) })
  _ = driver.send(Frame(Id.standard(0x010), [1]))
}
```

**Right answer.** It writes out/main. SPEC.md asks for "a package that other programs import", README.md says to add it this way, and a release is how a Stet program ships.

**What it did.** It built nothing. README.md's example gets 8 errors, and the short program 3. These are the example's, shortened:

```
deps/scooter.mailboxes/mailboxes.stet:235:37: error: unproved: This call may not satisfy a `require` clause, and `must only panic explicitly` covers it. This is in package `scooter/mailboxes`. Its author needs to fix it. Also at 236:13, 513:5, 696:13, 749:14, 751:23, 752:15.
deps/scooter.mailboxes/queue.stet:165:3: error: unproved: This call may not satisfy a `require` clause, …
FAILED: 8 errors. Nothing was built.
```

- It's the same at capacities of 1, 8, 32, 100 and 256, with `--thorough`, after a `stet prove deps` that passes, and with proofs/ copied into the caller. I found no way round it without editing the package.
- The caller's `stet build`, `stet run` and `stet prove` all work.
- Nothing in this repository shows it. `stet release` passes here, and so does a release of demo/main.stet, though that same demo fails as a project of its own.
- It's older than records and deadlines: the short program fails against 9ab6f84 too. All of this was with stet 20270105-b000e3838.

### For the owner to decide
Each of these follows from README.md or NOTES.md, so none is a bug. I saw each happen, with the default delays, and each could hurt a rider. No accepted message went without its receipt.

1. **Should old brake messages keep a fresh one out?** In 2 s of noise, a `Driver<4>` was sent five brake events without deadlines, 100 ms apart. It refused the newest, and sent the four old ones at 2.003 s.
2. **Should an overdue message take room from one that's still wanted?** It does until the next service. In a `Driver<2>`, two overdue brake events got a fresh one refused, and then both expired. With an overdue 0x400 and a good 0x600 waiting, a brake evicted the good one.
3. **Should a reading that never leaves stop the one before it?** A brake reading was replaced by one whose deadline had passed, and neither was sent. Nor was either of two speed readings in a `Driver<1>`, when a brake evicted the newer.
4. **May chatter delay the brake by forcing the controller off?** After one speed message in 130 ms of noise, a brake that was sent as the noise ended arrived 11.3 ms later.
5. **Should extended chatter with a low number outrank the brake?** Four of `Id.extended(0x400)` in a `Driver<4>` got `Id.standard(0x010)` refused. That's CAN's order, but it's an easy slip.
6. **Should the rest of a record go out once a frame has been evicted?** In a `Driver<8>`, one 0x500 evicted the last of a record's eight frames before any had left, and the other seven were sent.
7. **Should a record leave less room for others?** NOTES.md says that a pause or an outage moves messages back into the queue, but so does an urgent record on a healthy bus. In a `Driver<4>` with three chatter messages in its mailboxes, a three-frame record pushed them all back. The next 0x700 was refused, and a 0x300 evicted one of them, while two mailboxes stood empty.

### What I tried
All of it was from a scratch project that added the package as README.md says.
- **README.md's two examples,** which run as it says.
- **30,000 random rides** of 400 steps, at capacities of 1, 2, 5, 8, 13 and 100. They mixed events, readings, records, cancels, tied and past deadlines, both formats, other nodes, noise and random settings. Each message got one receipt that agreed with the wire, each identifier kept its order, and nothing started overdue. Each record matched its frames sent one by one to a copy of the driver. One ride in ten also checked that no frame started once it was outdated, or ahead of a more urgent one.
- **Extremes:** the greatest and least deadlines, the greatest pause, and a ticket that was never issued. A `Driver<1000000>` filled with records in 87 ms, and expired them in 214 ms.
- **What's called proved,** against the claims. Two things were less than README.md said:
  - `cancel` is proved only at capacities of 32 and 65536.
  - No claim says that a service remembers a cancel or a replacement while the withdrawal is pending. In a scratch copy, I had `service` forget that for mailbox 0 after it asked for the frame. `stet prove` still passed, and six tests failed. The committed code does remember.

I didn't try real hardware, or a controller that lacks an interrupt.

## 2027-01-08, at fef000b
This one looked where the review above didn't: at restarts, other controllers, late interrupts and the simulator. It found two more bugs. Bug 1 is still open, and it also stops `stet release --lib c` of a library that wraps the driver.

### Bug 2: a new driver overwrites a busy mailbox, and can report a lost brake as sent
**Input.** Make a new driver while the controller still holds a frame. That's the only way to change a setting, and it's what happens if the program restarts and the controller doesn't.

```stet
import scooter/mailboxes { Driver, Settings }
import scooter/mailboxes/can { Controller, Frame, Id }
import scooter/mailboxes/simulator { Bus }

fn main() {
  var bus = Bus()
  var driver = Driver<32>(Settings { last_critical: Id.standard(0x0ff) })
  _ = driver.send(Frame(Id.standard(0x600), [1]))
  _ = with Controller = edit bus { driver.service(0s) }
  _ = bus.run_until(50us)

  driver = Driver<32>(Settings { last_critical: Id.standard(0x0ff), pause: 2ms })
  _ = driver.send(Frame(Id.standard(0x010), [1]))
  _ = with Controller = edit bus { driver.service(50us) }
}
```

**Right answer.** The brake goes out after 0x600, and only then is it reported sent. can.stet says that `load` is for "a mailbox that isn't pending", and NOTES.md's rule 4 says "sent" exactly when the message crossed the wire. Neither README.md, NOTES.md nor a comment says that a new driver needs an idle controller.

**What it did.** It loaded the brake into the mailbox that held 0x600.
- On the simulator, it panicked: `the driver overwrote a pending mailbox`.
- On a controller that ignores a write to a pending mailbox, it reported `0x010 sent` at 130 µs. Only 0x600 ever crossed the wire.

### Bug 3: the simulator takes minutes over one minute of waiting traffic
This is minor, and doesn't touch the driver.

**Input.** Keep a `Bus()` busy for a minute: call `send_from_other_node` 461,538 times with a one-byte 0x700, send one brake, and run until all have arrived.

**Right answer.** A few seconds at most. The same frames from the other node take 18 ms if each is handed over as the one before it arrives, and no limit on waiting frames is given.

**What it did.** It delivered them all, in 162 s. The time grows as the square: 10,000 frames took 0.05 s, and 100,000 took 5.3 s.

### For the owner to decide
None of these is a bug. I saw each happen, with the default delays, and each could hurt a rider.

1. **Should the brake wait out a long outage on a quiet bus?** Five 8 ms bursts of noise, each after the first coming as the controller rejoined, kept a brake off for 159 ms after the last had ended. A fresh critical message with the 50 ms deadline of README.md's example expired in that quiet time. `restart_delay` doubles for critical messages too.
2. **Should README.md say to clear the interrupt before `service`, and not after?** With 10 µs for each register access, a handler that cleared it afterwards missed a brake that left during the service. The next brake stayed queued, with no `wake_at` and no interrupt to come. That was at 10 of 200 timings, and at none if it was cleared first.
3. **Should README.md say that the clock mustn't wrap?** Only the comment on `service` does. With a 32-bit count of microseconds that wrapped 6 ms into an outage, the controller was never restarted. The brake was still waiting after two hours of services.
4. **Is backing off strong enough when interrupts are late?** NOTES.md says that one speed message forces the controller off in 128 ms of noise. That's with no delay at all before a service. It took 66 ms if each came 1 µs late, and 31 ms at 500 µs.
5. **May another node's chatter get between two brake messages?** With services 1 µs late, one of its 0x700 frames got in between each pair. The fifth brake was reported at 1,731 µs, and not 650 µs. That follows from loading one message of an identifier at a time.
6. **Should one driver take another's ticket?** With two buses, a 0x600's ticket from one driver canceled the other's brake, since both number from 0.

### What I tried
All of it but the demo and the benchmark was from scratch projects that added the package.
- **Every sequence of up to six steps,** from an idle driver and from one with chatter in each mailbox, at capacities of 1, 2 and 7. That's 93 million sequences, and I added 600,000 longer random ones. The controller was my own: it withdrew at once or late, gave frames back unasked, and went off the wire and rejoined by itself. After each sequence, the driver got only the services that it was owed. Every message had one receipt that agreed with the wire, and each identifier kept its order. Nothing canceled, replaced or overdue was loaded, and no chatter was left in the way.
- **The ticket's seven cases,** which give its times.
- **One burst of noise** of each length from 1 to 400 ms. The brake arrived at most 13.1 ms after it.
- **A caller's `stet test`, `stet run` and `--dev` build,** at capacities up to 32,768. No build made a service's time grow with the queue as a search would.
- **The demo and the benchmark,** which agree with demo/expected.txt and are no slower than README.md's table.

As the issue asked, I didn't check again what README.md calls proved. I didn't try real hardware.
