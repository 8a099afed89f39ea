// A simulated bus, with one controller for the driver to use and any number of other nodes. Time
// passes only in `run_until`, so a run repeats exactly.

pub module

import ./can { Controller, Errors, Frame, Mailbox, MailboxStatus, mailbox_count }

// These numbers are from the CAN standard.
const transmit_penalty = 8
const highest_receive_count_after_success = 127
const rejoining_bits = 128 * 11

pub type Sender = mailbox(Mailbox) | other_node

// A frame's time on the wire.
pub data Transmission { frame: Frame, sender: Sender, start: Duration, end: Duration }

type Slot = pending(Frame) | sent | withdrawn
type Link = on | off | rejoining_at(Duration)

// Another node's frame. They're numbered in the order that they're given.
type OtherFrame { frame: Frame, number: Int }

fn goes_before(a: OtherFrame, b: OtherFrame) -> Bool {
  (a.frame.id, a.number) < (b.frame.id, b.number)
}

pub type Bus {
  bit_time: Duration,
  pub readonly now: Duration = 0s,
  pub readonly wire: Transmission? = none,

  // The frames that have arrived intact, oldest first. A long run can clear it.
  pub delivered: List<Transmission> = [],

  slots: [Slot; mailbox_count] = [:withdrawn; mailbox_count],
  has_interrupt: Bool = false,

  // A frame is out of this heap while it's on the wire, since a more urgent one may be given then.
  other_frames: Heap<OtherFrame> = Heap(),
  other_on_wire: OtherFrame? = none,
  other_count: Int = 0,

  // Whether the driver has asked for the frame that's on the wire.
  has_late_withdrawal: Bool = false,

  noisy_until: Duration = 0s,
  transmit_errors: u8 = 0,
  receive_errors: u8 = 0,
  link: Link = :on,
}

// The default speed is 500 kbit/s.
pub fn Bus.new(bit_time: Duration = 2us) -> Bus {
  require bit_time > 0s

  Bus { bit_time }
}

// Has another node send a frame as soon as it can win the bus.
pub fn Bus.send_from_other_node(edit self, frame: Frame) {
  @other_frames.push(OtherFrame { frame, number: @other_count }, goes_before)
  @other_count += 1
}

// Ruins every frame that's on the wire between now and the end of this time. It also holds up a
// controller that's rejoining.
pub fn Bus.add_noise(edit self, time: Duration) {
  require time > 0s

  @noisy_until = max(@noisy_until, @now + time)
  if @link is :rejoining_at(_) { @begin_rejoining() }
}

// Lets time pass until the deadline, or until the controller raises an interrupt. Returns true if
// it stopped for an interrupt. There's one when a mailbox is finished and one for each error, but,
// as in many real controllers, none when it has rejoined.
pub fn Bus.run_until(edit self, deadline: Duration) -> Bool {
  while @now < deadline and not @has_interrupt {
    if @wire is none { @arbitrate() }
    @now = min(deadline, @next_change() else deadline)
    if @wire is some(transmission) and transmission.end == @now { @finish(transmission) }
    if @link is :rejoining_at(time) and time <= @now { @rejoin() }
  }

  replace(edit @has_interrupt, false)
}

fn Bus.next_change(self) -> Duration? {
  if @wire is some(transmission) { return transmission.end }
  if @link is :rejoining_at(time) { time } else { none }
}

fn Bus.arbitrate(edit self) {
  @wire = @arbitration_winner()
  if @wire?.sender == :other_node { @other_on_wire = @other_frames.pop(goes_before) }
}

// The lowest identifier wins. Mailboxes that tie go by their numbers and not by age, as in many
// real controllers, so a careless driver gets its messages reordered.
fn Bus.arbitration_winner(self) -> Transmission? {
  var best: Frame? = @other_frames.peek()?.frame, sender = Sender.other_node
  for mailbox, slot in @slots {
    :pending(frame) = slot else continue
    if @link != :on or (best is some(rival) and rival.id <= frame.id) { continue }
    best = frame
    sender = :mailbox(mailbox)
  }

  frame = try best
  Transmission { frame, sender, start: @now, end: @now + @bit_time * bit_count(frame) }
}

// The most bits that a frame can take, counting stuffed bits and the gap after it.
fn bit_count(frame: Frame) -> Int {
  (if frame.id.is_extended() { 80 } else { 55 }) + 10 * frame.payload().size
}

fn Bus.finish(edit self, transmission: Transmission) {
  if transmission.start < @noisy_until { @ruin(transmission) } else { @deliver(transmission) }
  @wire = none
  @other_on_wire = none
  @has_late_withdrawal = false
}

fn Bus.deliver(edit self, transmission: Transmission) {
  @delivered.push(transmission)
  match transmission.sender {
    :mailbox(mailbox) => {
      @slots[mailbox] = :sent
      if @transmit_errors > 0 { @transmit_errors -= 1 }
      @has_interrupt = true
    }
    :other_node => {
      if @receive_errors > 0 {
        @receive_errors = min(@receive_errors - 1, highest_receive_count_after_success)
      }
    }
  }
}

// Counts an error. The frame will be tried again, unless the driver has asked for it.
fn Bus.ruin(edit self, transmission: Transmission) {
  if @other_on_wire is some(other) { @other_frames.push(other, goes_before) }
  if @link != :on { return }
  @has_interrupt = true
  match transmission.sender {
    :mailbox(mailbox) => {
      if @has_late_withdrawal { @slots[mailbox] = :withdrawn }
      match @transmit_errors.checked_add(transmit_penalty) {
        some(count) => @transmit_errors = count
        none => @link = :off
      }
    }
    :other_node => @receive_errors = @receive_errors.saturating_add(1)
  }
}

fn Bus.begin_rejoining(edit self) {
  @link = :rejoining_at(max(@now, @noisy_until) + @bit_time * rejoining_bits)
}

fn Bus.rejoin(edit self) {
  @link = :on
  @transmit_errors = 0
  @receive_errors = 0
}

pub Bus is Controller {
  fn load(edit self, mailbox: Mailbox, frame: Frame) {
    if @slots[mailbox] is :pending(_) { panic("the driver overwrote a pending mailbox") }
    @slots[mailbox] = :pending(frame)
  }

  fn withdraw(edit self, mailbox: Mailbox) {
    if @slots[mailbox] is not :pending(_) { return }
    if @wire?.sender == :mailbox(mailbox) {
      @has_late_withdrawal = true
    } else {
      @slots[mailbox] = :withdrawn
      @has_interrupt = true
    }
  }

  fn status(self, mailbox: Mailbox) -> MailboxStatus {
    match @slots[mailbox] {
      :pending(_) => :pending
      :sent => :sent
      :withdrawn => :withdrawn
    }
  }

  fn errors(self) -> Errors {
    Errors { transmit: @transmit_errors, receive: @receive_errors, is_bus_off: @link != :on }
  }

  fn restart(edit self) {
    if @link == :off { @begin_rejoining() }
  }
}
