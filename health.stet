// Decides, from the controller's error counters, which messages may be in its mailboxes.

import ./can { Errors, Id }

// CAN controllers warn of a badly disturbed bus when a counter reaches this.
const warning_count = 96
const counts_per_doubling = 32

pub type Delay = Duration where it > 0s

pub data Settings {
  // This identifier and all more urgent ones are never held back by a pause.
  last_critical: Id,

  // How long other messages pause when an error counter climbs to 96. It doubles for every 32 more.
  pause: Delay = 1ms,
}

pub type Health {
  settings: Settings,
  last_errors: Errors = Errors {},
  paused_until: Duration? = none,
}

pub fn Health.new(settings: Settings) -> Health { Health { settings } }

pub fn Health.allows(self, id: Id) -> Bool {
  @paused_until is none or id <= @settings.last_critical
}

// When to update again, even if the controller has nothing new to say.
pub fn Health.wake_at(self) -> Duration? { @paused_until }

pub fn Health.update(edit self, errors: Errors, now: Duration) {
  if @paused_until is some(end) and end <= now { @paused_until = none }

  // A counter that's merely high starts no pause, since only good frames can bring it down.
  if errors.transmit > @last_errors.transmit { @back_off(errors.transmit, now) }
  if errors.receive > @last_errors.receive { @back_off(errors.receive, now) }
  @last_errors = errors
}

fn Health.back_off(edit self, count: u8, now: Duration) {
  if count < warning_count { return }
  doublings = (Int(count) - warning_count) / counts_per_doubling
  @paused_until = max(@paused_until else now, now + @settings.pause * (1 << doublings))
}
