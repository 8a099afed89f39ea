const settings = Settings { last_critical: Id.standard(0x0ff) }

fn pause_after(before: Errors, after: Errors) -> Duration? {
  var health = Health { settings, last_errors: before }
  health.update(after, 0s)
  health.wake_at()
}

test pause_after {
  Errors {}, Errors { transmit: 95, receive: 95 }                => none
  Errors {}, Errors { transmit: 96 }                             => 1ms
  Errors {}, Errors { transmit: 127 }                            => 1ms
  Errors {}, Errors { transmit: 128 }                            => 2ms
  Errors {}, Errors { receive: 160 }                             => 4ms
  Errors {}, Errors { transmit: 255, receive: 96 }               => 16ms
  Errors { transmit: 200 }, Errors { transmit: 200, receive: 1 } => none
  Errors { transmit: 200, receive: 99 }, Errors { transmit: 199, receive: 99 } => none
}

test "a pause ends on time, and doesn't apply to critical identifiers" {
  var health = Health(settings)
  for now in [5ms, 5999us] {
    health.update(Errors { transmit: 96 }, now)
    expect health.allows(Id.standard(0x0ff)) and not health.allows(Id.standard(0x100))
  }

  health.update(Errors { transmit: 96 }, 6ms)
  expect health.allows(Id.standard(0x100)) and health.wake_at() is none
}

const off = Errors { transmit: 248, is_bus_off: true }

test "nothing is allowed off the wire, and restarts begin after the delay" {
  var health = Health(settings), restarts = List<Duration>()
  for tick in 0..25 {
    now = 500us * tick
    health.update(off, now)
    if health.take_restart(now) { restarts.push(now) }
    expect not health.allows(Id.standard(0)) and health.wake_at() is some(time) and time > now
  }

  expect restarts == [10ms, 11ms, 12ms]
  health.update(Errors {}, 13ms)
  expect health.allows(Id.standard(0x7ff)) and health.wake_at() is none
}

fn Health.outage_delay(edit self) -> Duration? {
  @update(off, 0s)
  delay = @wake_at()
  @update(Errors {}, 0s)
  delay
}

test "repeated outages wait longer, until a message gets through" {
  var health = Health(settings)
  for delay in [10ms, 20ms, 40ms, 80ms, 160ms, 160ms] { expect health.outage_delay() == delay }
  health.note_sent()
  expect health.outage_delay() == 10ms
}
