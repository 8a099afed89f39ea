// A transmit driver for a CAN controller that has three mailboxes. It keeps the most urgent
// messages in them, and the rest in a queue.
//
// This file has the driver's state. sending.stet has the calls that queue and cancel messages, and
// service.stet has `service`, the only call that touches the controller.

pub module

part results, sending, service, terms

import ./can {
  Controller, Errors, Frame, Id, Mailbox, has_finished, mailbox_count, max_payload_size,
}
import ./deadlines { sooner }
import ./health { Health }
import ./heap_shape { level_count }
import ./leftovers { Leftovers }
import ./message as messages { Message, blank }
import ./queue { Queue, max_steps, steps }

pub type Delay = health.Delay
pub type Settings = health.Settings
pub type Ticket = messages.Ticket
pub type Kind = messages.Kind
pub type Outcome = messages.Outcome
pub type Receipt = messages.Receipt

// The most waiting messages that one service expires. Each costs about as much as a load.
pub const max_expiries = 4

const max_receipts = max_expiries + mailbox_count

// The most frames in one record.
pub const max_record_frames = 8

// A message that's in a mailbox.
type Loaded {
  message: Message,
  is_withdrawing: Bool = false,

  // Set once the message is no longer wanted. It's the result if the withdrawal is in time.
  drop_reason: Outcome? = none,
} where drop_reason is none or drop_reason == :replaced or drop_reason == :canceled

// The message's result if it comes back now, or none if it would be queued again.
fn Loaded.outcome_if_withdrawn(self, now: Duration) -> Outcome? {
  if @drop_reason is none and @message.is_overdue(now) { :expired } else { @drop_reason }
}

// A driver with room for n messages to wait, besides those in the mailboxes.
pub type Driver<n> {
  // The extra room is for messages that come back from the mailboxes.
  waiting: Queue<n + mailbox_count>,

  slots: [Loaded?; mailbox_count] = [none; mailbox_count],
  accepted_count: Int = 0,
  health: Health,
  leftovers: Leftovers = Leftovers(),
}
  claim @waiting.size + @loaded_count() <= n + mailbox_count

  // Its messages never share the mailboxes with an earlier driver's.
  claim @leftovers.are_gone() or @loaded_count() == 0

  // No message is held twice, and the next ticket is later than any that is held.
  claim every ticket: Ticket { @copies(ticket) <= Int(Int(ticket) < @accepted_count) }

// The controller needn't be idle. The driver withdraws whatever is pending before it loads
// anything.
pub fn Driver.new<n>(settings: Settings) -> Driver<n> {
  require n > 0
  claim result.health.settings == settings and result.health.is_untroubled()
  claim every mailbox in 0..mailbox_count { result.leftovers.is_unknown(mailbox) }

  Driver { waiting: Queue.new(), health: Health(settings) }
}
