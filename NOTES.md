# Notes

## Open questions
- **Which bus is it?** SPEC.md describes classic CAN without naming it, so the driver follows that: identifiers of 11 or 29 bits, up to eight bytes, and CAN's error counters. There are no remote or CAN FD frames, and nothing is received.
- **Should backing off delay the brake too?** We say no. The caller names the identifiers that are critical, and those are retried through any noise. The price is that one of them can force the controller off the wire, where a pause might have avoided that.
- **When does a message that can't leave get its result?** SPEC.md gives no deadline, so a message waits through any outage, and may leave late. A caller that has a deadline cancels the message, and gets a result that way.
- **May chatter force the controller off the wire?** It can, since pauses only slow its retries. With the default settings, one speed message does so in 128 ms of steady noise, and a brake that's sent just after the noise then waits up to 13 ms, or longer if outages repeat. The alternative is to hold chatter back near the limit. But only sent frames lower the counter, so it would then wait for a critical message to go.
- **Should an outage leave less room?** An outage or a pause moves up to three messages from the mailboxes to the queue, where they count toward n. So a `send` may then evict a message, or fail, where it otherwise wouldn't. The alternative is one limit of n + 3, wherever the messages are.
- **Should a new reading always get through?** In a full queue it's refused, or evicts another message, even if the reading that it outdates is in a mailbox. And if it's evicted itself, neither reading may go out. Each has its receipt. The alternative is to keep room for one reading of each identifier.
- **Does the controller interrupt when a withdrawal finishes?** We assume so, as the simulated one does, and README.md tells callers. The alternative is a `wake_at` that polls while a withdrawal is under way.
- **Can a receiver take the same brake message twice?** On a real bus, an error in a frame's last bit can repeat it, or deliver one that's reported as withdrawn. No driver can see that, so we assume that receivers allow for it.

## Rules that must always hold
1. My urgent message never sits behind chatter. When all three mailboxes hold less urgent messages, a withdrawal begins at the next service, and a queue full of chatter doesn't keep my message out.
2. Nothing is sent twice. A message that left during its withdrawal is never queued again.
3. Messages that share an identifier go out in the order that I gave them.
4. I get exactly one result for every message, and it says "sent" exactly when the message crossed the wire.
5. An interrupt's work has a fixed ceiling, whatever is waiting and whatever the controller does.
6. Being forced off the wire loses no message, and the driver comes back by itself.

## Other rules that a user would notice
- Priority is strict. While a message waits for the one before it with its identifier, less urgent ones are withdrawn too, so this node is silent between the two until it's serviced.
- A full queue evicts the newest of its least urgent messages, whether that's an event or a reading. It never evicts from a mailbox.
- A reading never replaces an event, and a new reading goes behind the events that share its identifier.
- A reading that's refused doesn't outdate the one before it. One that's accepted does, even if it's later evicted or canceled.
- If a message in a mailbox is both replaced and canceled, its receipt gives the later reason.
- A counter that's high but not climbing starts no pause.
- A shorter pause doesn't cut a longer one short, but being forced off the wire ends one. A counter that climbs later in the outage starts a new one.
- The driver knows only what a service sees. If the controller rejoins and is forced off again between two services, that's still one outage, so it's restarted at the next poll.
- Messages are still accepted while the controller is off the wire.
