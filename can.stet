// What the driver and a controller have in common: identifiers, frames, and the port between them.

pub module

must only panic explicitly

pub const max_payload_size = 8
pub const mailbox_count = 3

pub type StandardNumber = Int where 0 <= it < 1 << 11
pub type ExtendedNumber = Int where 0 <= it < 1 << 29

// A frame's identifier. The lower of two wins the bus, so `a < b` means that a is more urgent.
//
// Its bits are in the order that they compete on the wire: the first 11, then one that's set in an
// extended identifier, and then that one's other 18.
pub type Id { bits: u32 }

Id is Ordered

const extended_flag = 1 << 18

pub fn Id.standard(number: StandardNumber) -> Id {
  claim result.number() == number and not result.is_extended()

  Id { bits: u32(number << 19) }
}

pub fn Id.extended(number: ExtendedNumber) -> Id {
  claim result.number() == number and result.is_extended()

  Id { bits: u32(((number >> 18) << 19) + extended_flag + number % extended_flag) }
}

pub fn Id.is_extended(self) -> Bool { (@bits & extended_flag) != 0 }

pub fn Id.number(self) -> Int {
  first = Int(@bits >> 19)
  if @is_extended() { (first << 18) + Int(@bits) % extended_flag } else { first }
}

// Identifiers compare as they do on the wire, where a standard one wins a tie in the first 11 bits.
pub proof fn lowest_id_wins(
  a: StandardNumber,
  b: StandardNumber,
  c: ExtendedNumber,
  d: ExtendedNumber,
) {
  claim (Id.standard(a) < Id.standard(b)) == (a < b)
  claim (Id.extended(c) < Id.extended(d)) == (c < d)
  claim (Id.standard(a) < Id.extended(c)) == (a <= c >> 18)
  claim Id.standard(a) != Id.extended(c)
}

Id is Shown {
  fn text(self) -> Text { "0x{@number().hex(if @is_extended() { 8 } else { 3 })}" }
}

type PayloadSize = u8 where it <= max_payload_size

// An identifier and up to eight bytes.
pub type Frame { pub readonly id: Id, size: PayloadSize, bytes: [u8; max_payload_size] }

Frame is Equal

pub fn Frame.new(id: Id, payload: [u8]) -> Frame {
  require payload.size <= max_payload_size
  claim result.id == id and result.payload() == payload

  var bytes = [u8(0); max_payload_size]
  bytes[..payload.size].copy_from(payload)
  Frame { id, size: u8(payload.size), bytes }
}

pub fn Frame.payload(self) -> [u8] { @bytes[..@size] }

// One of the controller's transmit slots.
pub type Mailbox = Int where 0 <= it < mailbox_count

// What has become of the frame that was last loaded into a mailbox.
pub type MailboxStatus = pending | sent | withdrawn

// The controller's error counters, and whether they have forced it off the wire.
pub data Errors { transmit: u8 = 0, receive: u8 = 0, is_bus_off: Bool = false }

// The controller's registers. The bus doesn't stop for the driver, so anything may happen on it
// between two of these calls.
//
// The driver sets no timer to watch its mailboxes. It has to be serviced when a frame has left,
// when a withdrawal finishes and at each error, so the controller needs an interrupt for each.
pub port Controller {
  // Puts a frame in a mailbox that isn't pending. The controller then tries to send it, again and
  // again, whenever it's on the wire.
  load(mailbox: Mailbox, frame: Frame)

  // Asks for a mailbox's frame back, without waiting. The frame may still leave, or may have left
  // already, and its status must then be `sent`. The request doesn't apply to a later frame.
  withdraw(mailbox: Mailbox)

  // A controller may also withdraw a frame unasked, as some do when they're forced off the wire.
  // A mailbox that was never loaded mustn't read as pending, or a new driver waits for it for ever.
  status(mailbox: Mailbox) -> MailboxStatus

  errors() -> Errors

  // Begins to rejoin the bus. It must do nothing if the controller is rejoining, or has rejoined.
  restart()
}

// This is for the driver's claims. The controller has said that the mailbox isn't pending, during
// the call that the claim is about.
internal spec fn has_finished(mailbox: Mailbox) -> Bool {
  Controller.status(mailbox) returned :sent or Controller.status(mailbox) returned :withdrawn
}
