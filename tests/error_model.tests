// A plain version of backing off and recovering, written from the table of settings in README.md.
// It's told what the controller says of errors and what has crossed the wire, and calls none of the
// driver's code.
import ../can { Errors, Id }
import ../mailboxes { Settings }

pub type ErrorModel {
  settings: Settings,
  now: Duration = 0s,
  errors: Errors = Errors {},
  has_read_errors: Bool = false,
  pause_ends: List<Duration> = [],
  last_sent: Size? = none,
  outages_since_sent: Int = 0,
  next_restart: Duration = 0s,
}

pub fn ErrorModel.new(settings: Settings) -> ErrorModel { ErrorModel { settings } }

table pause_factor(count: u8) -> Int {
  0..=95    => 0
  96..=127  => 1
  128..=159 => 2
  160..=191 => 4
  192..=223 => 8
  224..=255 => 16
}

table restart_factor(earlier_outages: Int) -> Int {
  0    => 1
  1    => 2
  2    => 4
  3    => 8
  else => 16
}

pub fn ErrorModel.see_service_start(edit self, now: Duration) {
  @now = now
  @has_read_errors = false
}

// Takes the position of this node's last frame among those delivered. A message counts as sent from
// the moment that it leaves, whenever the driver comes to hear of it.
pub fn ErrorModel.see_wire(edit self, last_sent: Size?) {
  if last_sent != @last_sent { @outages_since_sent = 0 }
  @last_sent = last_sent
}

pub fn ErrorModel.see_errors(edit self, errors: Errors) {
  for (before, count) in [(@errors.transmit, errors.transmit), (@errors.receive, errors.receive)] {
    if count > before {
      @pause_ends.push(@now + @settings.pause * pause_factor(count))
    }
  }

  if errors.is_bus_off and not @errors.is_bus_off {
    @pause_ends.clear()
    @next_restart = @now + @settings.restart_delay * restart_factor(@outages_since_sent)
    @outages_since_sent += 1
  }

  now = @now
  @pause_ends.retain(end => end > now)
  @errors = errors
  @has_read_errors = true
}

pub fn ErrorModel.see_restart(edit self) {
  expect @has_read_errors and @errors.is_bus_off and @next_restart <= @now
  @next_restart = @now + @settings.rejoin_poll
}

// The time that the service just ended would ask for, if no message had a deadline.
pub fn ErrorModel.wake_at(self) -> Duration? {
  expect @has_read_errors
  if not @errors.is_bus_off { return @pause_ends.max() }
  expect @next_restart > @now
  @next_restart
}

pub fn ErrorModel.is_paused(self) -> Bool { not @errors.is_bus_off and not @pause_ends.is_empty() }

// Whether errors should be keeping this identifier out of the mailboxes.
pub fn ErrorModel.holds_back(self, id: Id) -> Bool {
  expect @has_read_errors
  @errors.is_bus_off or (@is_paused() and id > @settings.last_critical)
}
