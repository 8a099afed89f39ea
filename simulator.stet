// A simulated bus, with one controller for the driver to use and any number of other nodes. Time
// passes only in `run_until`, so a run repeats exactly.

pub module

import ./can { Controller, Errors, Frame, Mailbox, MailboxStatus, mailbox_count }

pub type Sender = mailbox(Mailbox) | other_node

// A frame's time on the wire.
pub data Transmission { frame: Frame, sender: Sender, start: Duration, end: Duration }

type Slot = pending(Frame) | sent | withdrawn

pub type Bus {
  bit_time: Duration,
  pub readonly now: Duration = 0s,
  pub readonly wire: Transmission? = none,

  // The frames that have arrived intact, oldest first. A long run can clear it.
  pub delivered: List<Transmission> = [],

  slots: [Slot; mailbox_count] = [:withdrawn; mailbox_count],
  other_frames: List<Frame> = [],
  has_interrupt: Bool = false,
}

// The default speed is 500 kbit/s.
pub fn Bus.new(bit_time: Duration = 2us) -> Bus {
  require bit_time > 0s

  Bus { bit_time }
}

// Has another node send a frame as soon as it can win the bus.
pub fn Bus.send_from_other_node(edit self, frame: Frame) { @other_frames.push(frame) }

// Lets time pass until the deadline, or until the controller raises an interrupt. Returns true if
// it stopped for an interrupt.
pub fn Bus.run_until(edit self, deadline: Duration) -> Bool {
  while @now < deadline and not @has_interrupt {
    if @wire is none { @wire = @arbitration_winner() }
    if @wire is some(transmission) and transmission.end <= deadline {
      @finish(transmission)
    } else {
      @now = deadline
    }
  }

  replace(edit @has_interrupt, false)
}

// The lowest identifier wins. Mailboxes that tie go by their numbers and not by age, as in many
// real controllers, so a careless driver gets its messages reordered.
fn Bus.arbitration_winner(self) -> Transmission? {
  var best: Frame? = @other_frames.min_by(frame => frame.id), sender = Sender.other_node
  for mailbox, slot in @slots {
    :pending(frame) = slot else continue
    if best is some(rival) and rival.id <= frame.id { continue }
    best = frame
    sender = :mailbox(mailbox)
  }

  frame = try best
  Transmission { frame, sender, start: @now, end: @now + @bit_time * bit_count(frame) }
}

// The most bits that a frame can take, counting stuffed bits and the gap after it.
fn bit_count(frame: Frame) -> Int {
  (if frame.id.is_extended() { 80 } else { 55 }) + 10 * frame.payload().size
}

fn Bus.finish(edit self, transmission: Transmission) {
  @now = transmission.end
  @wire = none
  @deliver(transmission)
}

fn Bus.deliver(edit self, transmission: Transmission) {
  @delivered.push(transmission)
  match transmission.sender {
    :mailbox(mailbox) => {
      @slots[mailbox] = :sent
      @has_interrupt = true
    }
    :other_node => {
      at = @other_frames.find(transmission.frame) else panic("a frame is kept until it's delivered")
      @other_frames.remove(at)
    }
  }
}

pub Bus is Controller {
  fn load(edit self, mailbox: Mailbox, frame: Frame) {
    if @slots[mailbox] is :pending(_) { panic("the driver overwrote a pending mailbox") }
    @slots[mailbox] = :pending(frame)
  }

  fn withdraw(edit self, mailbox: Mailbox) {
    if @slots[mailbox] is not :pending(_) { return }
    if @wire?.sender != :mailbox(mailbox) {
      @slots[mailbox] = :withdrawn
      @has_interrupt = true
    }
  }

  fn status(self, mailbox: Mailbox) -> MailboxStatus {
    match @slots[mailbox] {
      :pending(_) => :pending
      :sent => :sent
      :withdrawn => :withdrawn
    }
  }

  fn errors(self) -> Errors { Errors {} }

  fn restart(self) {}
}
