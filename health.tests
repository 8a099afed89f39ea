const settings = Settings { last_critical: Id.standard(0x0ff) }

fn pause_after(before: Errors, after: Errors) -> Duration? {
  var health = Health { settings, last_errors: before }
  health.update(after, 0s)
  health.wake_at()
}

test pause_after {
  Errors {}, Errors { transmit: 95, receive: 95 }                => none
  Errors {}, Errors { transmit: 96 }                             => 1ms
  Errors {}, Errors { transmit: 127 }                            => 1ms
  Errors {}, Errors { transmit: 128 }                            => 2ms
  Errors {}, Errors { receive: 160 }                             => 4ms
  Errors {}, Errors { transmit: 255, receive: 96 }               => 16ms
  Errors { transmit: 200 }, Errors { transmit: 200, receive: 1 } => none
  Errors { transmit: 200, receive: 99 }, Errors { transmit: 199, receive: 99 } => none
}

test "a pause ends on time, and doesn't apply to critical identifiers" {
  var health = Health(settings)
  for now in [5ms, 5999us] {
    health.update(Errors { transmit: 96 }, now)
    expect health.allows(Id.standard(0x0ff)) and not health.allows(Id.standard(0x100))
  }

  health.update(Errors { transmit: 96 }, 6ms)
  expect health.allows(Id.standard(0x100)) and health.wake_at() is none
}
