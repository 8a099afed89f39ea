# Notes

## Open questions
None.

## Rules that must always hold
1. My urgent message never sits behind chatter, however many messages are overdue. When all three mailboxes hold less urgent messages, a withdrawal begins at the next service, unless mine is overdue. A queue full of chatter doesn't keep my message out.
2. Nothing is sent twice. A message that left during its withdrawal is never queued again.
3. Messages that share an identifier go out in the order that I gave them.
4. I get exactly one result for every message, unless I replace its driver first. It says "sent" exactly when the message crossed the wire, and "expired" only of an overdue message that never did.
5. An interrupt's work has a fixed ceiling, whatever is waiting or overdue, and whatever the controller does.
6. Being forced off the wire loses no message, and the driver comes back by itself.
7. Nothing stale is put on the wire. A service never hands the controller an overdue message, and never leaves one in a mailbox unless its withdrawal has begun.
8. A record is accepted whole, or the driver is left just as it was.
9. Each frame of a record has the identifier, the payload and the deadline that I gave.
10. A program that adds the package as README.md says can be released.
11. Whatever the controller held when my driver was made, the driver never loads a pending mailbox, and says "sent" only of my message that crossed the wire.

## Other rules that a user would notice
**The bus**
- It's classic CAN: identifiers of 11 or 29 bits, up to eight bytes, and CAN's error counters. There are no remote or CAN FD frames, and nothing is received.
- The driver doesn't poll while a withdrawal is under way. The controller has to interrupt when one finishes.
- Receivers have to allow for an error in a frame's last bit. It can repeat the frame, or deliver one that's reported as withdrawn, and no driver can see that.

**The queue**
- Priority is strict. While a message waits for the one before it with its identifier, less urgent ones are withdrawn too, so this node is silent between the two until it's serviced.
- A full queue evicts the newest of its least urgent messages, whether that's an event or a reading. It never evicts from a mailbox.
- An outage or a pause moves up to three messages from the mailboxes to the queue, where they count toward n. So a `send` may then evict a message, or fail, where it otherwise wouldn't.
- If a message in a mailbox is both replaced and canceled, its receipt gives the later reason.

**Readings**
- A reading never replaces an event, and a new reading goes behind the events that share its identifier.
- A reading that's refused doesn't outdate the one before it. One that's accepted does, even if it's later evicted or canceled, or expires.
- No room is kept for a new reading. In a full queue it's refused, or evicts another message, even if the reading that it outdates is in a mailbox. If it's evicted itself, neither reading may go out, and each has its receipt.

**Records**
- A record is accepted exactly when its frames would all be, if they were sent one by one as events. So while an outage or a pause has left more than n waiting, one of more than n frames can be accepted.
- Of a record's waiting frames, the last is the first to be evicted.

**Deadlines**
- A message without a deadline waits through any outage, and may leave late.
- A deadline changes neither a message's urgency nor its place among those with its identifier. It stays with the message through withdrawals, pauses and outages. A new reading has only its own.
- One in a mailbox that's canceled or replaced gets that result rather than "expired", whether that was before or after its deadline.
- Only a service judges time. A deadline that's already past is accepted, and until it has its result, an overdue message takes room and can be replaced, evicted or canceled.
- An expiry doesn't count as a sent message, and moves no pause or restart.
- While an overdue message is left at the front of the queue, less urgent ones are withdrawn, in case a message behind it needs their mailboxes. They go out later, unless they expire first.

**A new driver**
- It takes nothing over from the old one. It counts outages from none, and to its first service an error counter has climbed from 0, so one that's at 96 or beyond starts a pause.
- An old frame that leaves doesn't count as a sent message, so it doesn't end the doubling of `restart_delay`.

**Errors**
- Critical messages are retried through any noise, so one of them can force the controller off the wire where a pause might have avoided that.
- Chatter can force it off too, since pauses only slow its retries. With the default settings, one speed message does so in 128 ms of steady noise, and a brake that's sent just after the noise then waits up to 13 ms, or longer if outages repeat.
- A counter that's high but not climbing starts no pause.
- A shorter pause doesn't cut a longer one short, but being forced off the wire ends one. A counter that climbs later in the outage starts a new one.
- The driver knows only what a service sees. If the controller rejoins and is forced off again between two services, that's still one outage, so it's restarted at the next poll.
- Messages are still accepted while the controller is off the wire.
