# Notes

## Open questions
None.

## Rules that must always hold
1. My urgent message never sits behind chatter, however many messages are overdue. When all three mailboxes hold less urgent messages, a withdrawal begins at the next service, unless mine is overdue. A queue full of chatter doesn't keep my message out.
2. Nothing is sent twice. A message that left during its withdrawal is never queued again.
3. Messages that share an identifier go out in the order that I gave them.
4. I get exactly one result for every message, unless I replace its driver first. It says "sent" exactly when that message crossed the wire, whatever an earlier driver left in the controller, and "expired" only of an overdue message that never did.
5. An interrupt's work has a fixed ceiling, whatever is waiting or overdue, and whatever the controller does.
6. Being forced off the wire loses no message, and the driver comes back by itself.
7. Nothing stale is put on the wire. A service never hands the controller an overdue message, and never leaves one in a mailbox unless its withdrawal has begun.
8. A record is accepted whole, each frame with the identifier, the payload and the deadline that I gave, or it's refused and changes nothing.
9. The driver never loads a pending mailbox, whatever the controller held when the driver was made.
10. A program that adds the package as README.md says can be released.

## Other rules that a user would notice
**The bus**
- It's classic CAN, with CAN's error counters. There are no remote or CAN FD frames.

**The queue**
- Priority is strict. While a message waits for the one before it with its identifier, less urgent ones are withdrawn too, so this node is silent between the two until it's serviced.
- A full queue evicts the newest of its least urgent messages, whether that's an event or a reading, so a record loses its last waiting frame first. It never evicts from a mailbox.
- An outage, a pause or a more urgent message can move up to three messages from the mailboxes back to the queue, where they count toward its capacity and can take it past that. So a `send` may then evict a message, or fail, where it otherwise wouldn't.
- A record is accepted exactly when its frames would all be, if they were sent one by one as events. So while the queue is past its capacity, a record that's longer than the capacity can be accepted.
- If a message in a mailbox is both replaced and canceled, its receipt gives the later reason. Either reason is given rather than "expired", whether it came before or after the deadline.

**Readings**
- A reading never replaces an event, and a new reading goes behind the events that share its identifier.
- A reading that's refused doesn't outdate the one before it. One that's accepted does, even if it's later evicted or canceled, or expires.
- No room is kept for a new reading. In a full queue it's refused, or evicts another message, even if the reading that it outdates is in a mailbox. If it's evicted itself, neither reading may go out, and each has its receipt.

**Deadlines**
- A deadline plays no part in the order that messages go out in. It stays with its message through withdrawals, pauses and outages, and a new reading has only its own.
- Only a service judges time. A deadline that's already past is accepted, and until it has its result, an overdue message takes a place and can be replaced, evicted or canceled.

**Errors**
- Critical messages are retried through any noise, so one of them can force the controller off the wire where a pause might have avoided that.
- Chatter can force it off too, since pauses only slow its retries. With the default settings, one speed message does so in 128 ms of steady noise if no service is late, and in 66 ms if each is 1 µs late. A brake that's sent just after the noise then waits up to 13 ms, or longer if outages repeat.
- Only being forced off the wire cuts a pause short, and a shorter pause doesn't. A counter that climbs later in the outage starts a new one.
- Only a message that gets the result "sent" ends the doubling of `restart_delay`. An expiry doesn't, and nor does an earlier driver's frame that leaves.
- A new driver counts outages from none. To its first service an error counter has climbed from 0, so one that's at 96 or beyond starts a pause.
- The driver knows only what a service sees. If the controller rejoins and is forced off again between two services, that's still one outage, so it's restarted at the next poll.
- Messages are accepted while the controller is off the wire.
