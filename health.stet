// Decides, from the controller's error counters, which messages may be in its mailboxes, and when
// to restart it after it has been forced off the wire.

import ./can { Errors, Id }

// CAN controllers warn of a badly disturbed bus when a counter reaches this.
const warning_count = 96
const counts_per_doubling = 32
const max_restart_doublings = 4

pub type Delay = Duration where it > 0s
type RestartDoublings = Int where 0 <= it <= max_restart_doublings

pub data Settings {
  // This identifier and all more urgent ones are never held back by a pause.
  last_critical: Id,

  // How long other messages pause when an error counter climbs to 96. It doubles for every 32 more.
  pause: Delay = 1ms,

  // How long to stay off the wire after being forced off. It doubles, up to four times, while that
  // keeps happening with no message sent in between.
  restart_delay: Delay = 10ms,

  // How often to look whether a restarted controller is back, since many have no interrupt for it.
  rejoin_poll: Delay = 1ms,
}

pub type Health {
  pub readonly settings: Settings,
  last_errors: Errors = Errors {},
  paused_until: Duration? = none,

  // This is set for as long as the controller is off the wire.
  restart_at: Duration? = none,

  restart_doublings: RestartDoublings = 0,
}

pub fn Health.new(settings: Settings) -> Health { Health { settings } }

pub fn Health.allows(self, id: Id) -> Bool {
  not @last_errors.is_bus_off and (@paused_until is none or id <= @settings.last_critical)
}

// When to update again, even if the controller has nothing new to say.
pub fn Health.wake_at(self) -> Duration? { @restart_at else @paused_until }

pub fn Health.update(edit self, errors: Errors, now: Duration) {
  if @paused_until is some(end) and end <= now { @paused_until = none }

  // A counter that's merely high starts no pause, since only good frames can bring it down.
  if errors.transmit > @last_errors.transmit { @back_off(errors.transmit, now) }
  if errors.receive > @last_errors.receive { @back_off(errors.receive, now) }
  @last_errors = errors
}

// Call this after each update, once it's known whether a message has been sent since the last one.
// Nothing leaves during an outage, so such a message came before any that has just been found.
pub fn Health.plan_restart(edit self, now: Duration, has_sent: Bool) {
  if has_sent { @restart_doublings = 0 }
  if not @last_errors.is_bus_off {
    @restart_at = none
  } else if @restart_at is none {
    @begin_outage(now)
  }
}

// Returns true if it's time to restart the controller, which the caller then has to do. That's
// repeated at each poll, in case it has rejoined and been forced off again without our seeing it.
pub fn Health.take_restart(edit self, now: Duration) -> Bool {
  is_due = @restart_at is some(time) and time <= now
  if is_due { @restart_at = now + @settings.rejoin_poll }
  is_due
}

fn Health.begin_outage(edit self, now: Duration) {
  @paused_until = none
  @restart_at = now + @settings.restart_delay * (1 << @restart_doublings)
  if @restart_doublings < max_restart_doublings { @restart_doublings += 1 }
}

fn Health.back_off(edit self, count: u8, now: Duration) {
  if count < warning_count { return }
  doublings = (Int(count) - warning_count) / counts_per_doubling
  @paused_until = max(@paused_until else now, now + @settings.pause * (1 << doublings))
}

// The rest of this file is for the driver's claims. Those that take `before` compare the state
// that a service leaves with the state that it found.

pub spec fn Health.is_untroubled(self) -> Bool {
  @last_errors == Errors {}
    and @paused_until is none
    and @restart_at is none
    and @restart_doublings == 0
}

pub spec fn Health.has_seen(self, errors: Errors, wake_at: Duration?) -> Bool {
  @last_errors == errors and wake_at == if errors.is_bus_off { @restart_at } else { @paused_until }
}

// A pause needs a counter to climb to 96 or beyond, and is over within 16 times the setting.
pub spec fn Health.pauses_no_longer_than_needed(self, before: Health, now: Duration) -> Bool {
  if @paused_until is some(end) {
    (before.paused_until == end and now < end)
      or (@has_climbed(before) and end <= now + @settings.pause * 16)
  }
}

// On the wire, such a climb always brings a pause, and none is cut short.
pub spec fn Health.pauses_long_enough(self, before: Health, now: Duration) -> Bool {
  end = @paused_until else now
  if not @last_errors.is_bus_off {
    (before.paused_until else now) <= end
      and (now + @settings.pause <= end or not @has_climbed(before))
  }
}

spec fn Health.has_climbed(self, before: Health) -> Bool {
  @last_errors.transmit > max(before.last_errors.transmit, 95)
    or @last_errors.receive > max(before.last_errors.receive, 95)
}

// A restart is planned just while the controller is off the wire, and is never put off.
pub spec fn Health.plans_restart(self, before: Health, now: Duration) -> Bool {
  match @restart_at {
    none => not @last_errors.is_bus_off
    some(time) => @last_errors.is_bus_off and match before.restart_at {
      none => now + @settings.restart_delay <= time <= now + @settings.restart_delay * 16
      some(planned) => time == if now < planned { planned } else { now + @settings.rejoin_poll }
    }
  }
}

// An outage lasts as long as the setting, doubled for each one before it since a message was sent,
// up to four. Nothing leaves during an outage, so a message reported with one came before it.
pub spec fn Health.counts_outages(self, before: Health, now: Duration, has_sent: Bool) -> Bool {
  earlier = if has_sent { 0 } else { before.restart_doublings }
  if @last_errors.is_bus_off and before.restart_at is none {
    @restart_at == now + @settings.restart_delay * (1 << earlier)
      and @restart_doublings == min(earlier + 1, 4)
  } else {
    @restart_doublings == earlier
  }
}

pub spec fn Health.is_restart_due(self, before: Health, now: Duration) -> Bool {
  @last_errors.is_bus_off and before.restart_at is some(planned) and planned <= now
}
