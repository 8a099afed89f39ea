const settings = Settings { last_critical: Id.standard(0x0ff) }

// Tells it what a service would.
fn Health.see(edit self, errors: Errors, now: Duration, has_sent: Bool = false) {
  @update(errors, now)
  @plan_restart(now, has_sent)
}

fn pause_after(before: Errors, after: Errors) -> Duration? {
  var health = Health { settings, last_errors: before }
  health.see(after, 0s)
  health.wake_at()
}

test pause_after {
  Errors {}, Errors { transmit: 95, receive: 95 }                => none
  Errors {}, Errors { transmit: 96 }                             => 1ms
  Errors {}, Errors { transmit: 127 }                            => 1ms
  Errors {}, Errors { transmit: 128 }                            => 2ms
  Errors {}, Errors { receive: 160 }                             => 4ms
  Errors {}, Errors { transmit: 255, receive: 96 }               => 16ms
  Errors { transmit: 200 }, Errors { transmit: 200, receive: 1 } => none
  Errors { transmit: 200, receive: 99 }, Errors { transmit: 199, receive: 99 } => none
}

test "a pause ends on time, and doesn't apply to critical identifiers" {
  var health = Health(settings)
  for now in [5ms, 5999us] {
    health.see(Errors { transmit: 96 }, now)
    expect health.allows(Id.standard(0x0ff)) and not health.allows(Id.standard(0x100))
  }

  health.see(Errors { transmit: 96 }, 6ms)
  expect health.allows(Id.standard(0x100)) and health.wake_at() is none
}

const off = Errors { transmit: 248, is_bus_off: true }

test "nothing is allowed off the wire, and restarts begin after the delay" {
  var health = Health(settings), restarts = List<Duration>()
  for tick in 0..25 {
    now = 500us * tick
    health.see(off, now)
    if health.take_restart(now) { restarts.push(now) }
    expect not health.allows(Id.standard(0)) and health.wake_at() is some(time) and time > now
  }

  expect restarts == [10ms, 11ms, 12ms]
  health.see(Errors {}, 13ms)
  expect health.allows(Id.standard(0x7ff)) and health.wake_at() is none
}

fn Health.outage_delay(edit self) -> Duration? {
  @see(off, 0s)
  delay = @wake_at()
  @see(Errors {}, 0s)
  delay
}

test "repeated outages wait longer, until a message gets through" {
  var health = Health(settings)
  for delay in [10ms, 20ms, 40ms, 80ms, 160ms, 160ms] { expect health.outage_delay() == delay }
  health.see(Errors {}, 0s, has_sent: true)
  expect health.outage_delay() == 10ms
}

// None of these is a default.
const custom = Settings {
  last_critical: Id.extended(0x123_4567),
  pause: 700us,
  restart_delay: 3ms,
  rejoin_poll: 250us,
}

test "a pause is as long as the settings say" {
  (count, length) = each((u8(96), 700us), (u8(128), 1400us), (u8(255), 11_200us))
  var health = Health(custom)
  health.see(each(Errors { transmit: count }, Errors { receive: count }), 1s)
  expect health.wake_at() == 1s + length
}

test "the settings say which identifiers are critical" {
  var health = Health(custom)
  health.see(Errors { transmit: 96 }, 0s)
  expect health.allows(Id.extended(0x123_4567)) and not health.allows(Id.extended(0x123_4568))
  expect health.allows(Id.standard(0x048)) and not health.allows(Id.standard(0x049))
}

test "the settings say when to restart, and how often to look again" {
  var health = Health(custom), restarts = List<Duration>()
  for tick in 0..=70 {
    now = 50us * tick
    health.see(off, now)
    if health.take_restart(now) { restarts.push(now) }
  }

  expect restarts == [3ms, 3250us, 3500us]
}

test "repeated outages double the delay that the settings give" {
  var health = Health(custom)
  for delay in [3ms, 6ms, 12ms, 24ms, 48ms, 48ms] { expect health.outage_delay() == delay }
}

test "a shorter pause doesn't cut a longer one short" {
  var health = Health(settings)
  health.see(Errors { transmit: 224 }, 0s)
  health.see(Errors { transmit: 224, receive: 96 }, 1ms)
  expect health.wake_at() == 16ms
}

test "an outage ends a pause" {
  var health = Health(Settings { ..settings, pause: 1s })
  health.see(Errors { transmit: 240 }, 0s)
  health.see(off, 1ms)
  health.see(Errors {}, 15ms)
  expect health.allows(Id.standard(0x7ff)) and health.wake_at() is none
}
