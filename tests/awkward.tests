// The controller that random rides use.
import random
import ../can { Controller, Errors, Frame, Mailbox, MailboxStatus }
import ../simulator { Bus, pass_time }
import ./model { Model }

// These let one ride differ from the next.
pub data Conditions {
  is_noisy: Bool,
  has_deadlines: Bool,
  has_records: Bool,
  has_slow_registers: Bool,
  has_slow_withdrawals: Bool,
  drops_frames_when_off: Bool,
}

// The same, but on a controller that takes no time. A slow one can start a frame between the start
// of a service and its withdrawal, so tests of when frames start need this.
pub fn Conditions.made_prompt(self) -> Conditions {
  Conditions { ..self, has_slow_registers: false, has_slow_withdrawals: false }
}

// A controller that's as awkward as the port allows, and shows the model all that the driver does.
pub data Awkward {
  conditions: Conditions,
  rng: random.Rng,
  bus: Bus = Bus(),
  model: Model,

  // How many messages earlier drivers accepted on this bus.
  earlier_count: Int = 0,

  was_asked: [Bool; 3] = [false; 3],
  has_interrupt: Bool = false,
  lost_races: Int = 0,
  restarts: Int = 0,
  loads_in_a_pause: Int = 0,
  withdrawals_in_a_pause: Int = 0,
}

pub fn Awkward.pass(edit self, time: Duration) {
  if pass_time(edit @bus, time) { @has_interrupt = true }
}

// Each driver's tickets start at 0, so a frame carries its ticket plus `earlier_count`. No two
// frames on a ride then have the same number.
pub fn Awkward.payload_for(self, ticket: Int) -> [u8; 4] { u32(@earlier_count + ticket).be_bytes() }

// Returns none for an earlier driver's frame, or another node's, which has no payload.
pub fn Awkward.ticket_of(self, frame: Frame) -> Size? {
  number = try frame.payload().be32(0)
  Size.of(Int(number) - @earlier_count)
}

pub fn Awkward.is_this_drivers(self, frame: Frame) -> Bool { @ticket_of(frame) is not none }

fn Awkward.before_access(edit self) {
  if @conditions.has_slow_registers and @rng.chance(0.3) { @pass(1us * @rng.below(200)) }
  is_off = with Controller = edit @bus { Controller.errors().is_bus_off }
  for mailbox in 0..3 {
    if (@was_asked[mailbox] and @rng.chance(0.2))
        or (is_off and @conditions.drops_frames_when_off) {
      with Controller = edit @bus { Controller.withdraw(mailbox) }
    }
  }
}

pub Awkward is Controller {
  fn load(edit self, mailbox: Mailbox, frame: Frame) {
    @before_access()
    @model.see_load(mailbox, frame)
    @loads_in_a_pause += Int(@model.errors.is_paused())
    @was_asked[mailbox] = false
    with Controller = edit @bus { Controller.load(mailbox, frame) }
  }

  fn withdraw(edit self, mailbox: Mailbox) {
    @before_access()
    @model.see_withdraw(mailbox)
    @withdrawals_in_a_pause += Int(@model.errors.is_paused())
    @was_asked[mailbox] = true
    if not @conditions.has_slow_withdrawals {
      with Controller = edit @bus { Controller.withdraw(mailbox) }
    }
  }

  fn status(edit self, mailbox: Mailbox) -> MailboxStatus {
    @before_access()
    status = with Controller = edit @bus { Controller.status(mailbox) }
    @model.see_status(mailbox, status)
    if status == :sent and @was_asked[mailbox] { @lost_races += 1 }
    status
  }

  fn errors(edit self) -> Errors {
    @before_access()
    errors = with Controller = edit @bus { Controller.errors() }
    @model.errors.see_wire(@bus.delivered.find_last_where(sent => @is_this_drivers(sent.frame)))
    @model.errors.see_errors(errors)
    errors
  }

  fn restart(edit self) {
    @before_access()
    @model.errors.see_restart()
    @restarts += 1
    with Controller = edit @bus { Controller.restart() }
  }
}
