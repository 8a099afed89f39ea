# Reviews

## 2027-01-08, at b1b63e6
One bug: a program that adds this package can't be released. I found no wrong answer from the driver.

### Bug 1: `stet release` fails in a program that adds the package and sends a message
**Input.** Follow README.md in a new project, where PATH is this folder:

```sh
stet new app tool && cd app
stet add PATH scooter/mailboxes
rm -r src/main.tests src/rules.stet test
# Replace src/main.stet with README.md's first example, or with the program below.
stet release
```
```stet
import scooter/mailboxes { Driver, Settings }
import scooter/mailboxes/can { Frame, Id }

fn main() {
  var driver = Driver<32>(Settings { last_critical: Id.standard(0x0ff) })
  _ = driver.send(Frame(Id.standard(0x010), [1]))
}
```

**Right answer.** It writes out/main. SPEC.md asks for "a package that other programs import", README.md says to add it this way, and a release is how a Stet program ships.

**What it did.** It built nothing. README.md's example gets 8 errors, and the short program 3. These are the example's, shortened:

```
deps/scooter.mailboxes/mailboxes.stet:235:37: error: unproved: This call may not satisfy a `require` clause, and `must only panic explicitly` covers it. This is in package `scooter/mailboxes`. Its author needs to fix it. Also at 236:13, 513:5, 696:13, 749:14, 751:23, 752:15.
deps/scooter.mailboxes/queue.stet:165:3: error: unproved: This call may not satisfy a `require` clause, …
FAILED: 8 errors. Nothing was built.
```

- It's the same at capacities of 1, 8, 32, 100 and 256, with `--thorough`, after a `stet prove deps` that passes, and with proofs/ copied into the caller. I found no way round it without editing the package.
- The caller's `stet build`, `stet run` and `stet prove` all work.
- Nothing in this repository shows it. `stet release` passes here, and so does a release of demo/main.stet, though that same demo fails as a project of its own.
- It's older than records and deadlines: the short program fails against 9ab6f84 too. All of this was with stet 20270105-b000e3838.

### For the owner to decide
Each of these follows from README.md or NOTES.md, so none is a bug. I saw each happen, with the default delays, and each could hurt a rider. No accepted message went without its receipt.

1. **Should old brake messages keep a fresh one out?** In 2 s of noise, a `Driver<4>` was sent five brake events without deadlines, 100 ms apart. It refused the newest, and sent the four old ones at 2.003 s.
2. **Should an overdue message take room from one that's still wanted?** It does until the next service. In a `Driver<2>`, two overdue brake events got a fresh one refused, and then both expired. With an overdue 0x400 and a good 0x600 waiting, a brake evicted the good one.
3. **Should a reading that never leaves stop the one before it?** A brake reading was replaced by one whose deadline had passed, and neither was sent. Nor was either of two speed readings in a `Driver<1>`, when a brake evicted the newer.
4. **May chatter delay the brake by forcing the controller off?** After one speed message in 130 ms of noise, a brake that was sent as the noise ended arrived 11.3 ms later.
5. **Should extended chatter with a low number outrank the brake?** Four of `Id.extended(0x400)` in a `Driver<4>` got `Id.standard(0x010)` refused. That's CAN's order, but it's an easy slip.
6. **Should the rest of a record go out once a frame has been evicted?** In a `Driver<8>`, one 0x500 evicted the last of a record's eight frames before any had left, and the other seven were sent.
7. **Should a record leave less room for others?** NOTES.md says that a pause or an outage moves messages back into the queue, but so does an urgent record on a healthy bus. In a `Driver<4>` with three chatter messages in its mailboxes, a three-frame record pushed them all back. The next 0x700 was refused, and a 0x300 evicted one of them, while two mailboxes stood empty.

### What I tried
All of it was from a scratch project that added the package as README.md says.
- **README.md's two examples,** which run as it says.
- **30,000 random rides** of 400 steps, at capacities of 1, 2, 5, 8, 13 and 100. They mixed events, readings, records, cancels, tied and past deadlines, both formats, other nodes, noise and random settings. Each message got one receipt that agreed with the wire, each identifier kept its order, and nothing started overdue. Each record matched its frames sent one by one to a copy of the driver. One ride in ten also checked that no frame started once it was outdated, or ahead of a more urgent one.
- **Extremes:** the greatest and least deadlines, the greatest pause, and a ticket that was never issued. A `Driver<1000000>` filled with records in 87 ms, and expired them in 214 ms.
- **What's called proved,** against the claims. Two things were less than README.md said:
  - `cancel` is proved only at capacities of 32 and 65536.
  - No claim says that a service remembers a cancel or a replacement while the withdrawal is pending. In a scratch copy, I had `service` forget that for mailbox 0 after it asked for the frame. `stet prove` still passed, and six tests failed. The committed code does remember.

I didn't try real hardware, or a controller that lacks an interrupt.
