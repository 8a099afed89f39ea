import ../can { Controller }
import ./rig { Rig, battery, brake, capacity, frame, speed }

test "backing off rides out noise that would otherwise force the controller off in 5 ms" {
  var rig = Rig<capacity> {}
  rig.bus.add_noise(100ms)
  rig.send_all([speed, battery])
  for _ in 0..120 {
    rig.run_for(1ms)
    expect not rig.is_bus_off()
  }

  expect rig.delivered() == [speed, battery]
}

test "the brake goes out at once in the middle of a pause" {
  var rig = Rig<capacity> {}
  rig.bus.add_noise(70ms)
  rig.send(speed)
  rig.run_for(70ms)
  rig.send(brake)
  rig.run_for(1ms)
  expect rig.delivered() == [brake] and rig.bus.delivered[0].start == 70ms
}

test "after being forced off, once or many times, everything goes out in order" {
  var rig = Rig<capacity> {}
  noise = each(5ms, 2s)
  rig.bus.add_noise(noise)
  rig.send_all([speed, frame(0x010, 1), frame(0x010, 2)])
  rig.run_for(noise)
  expect rig.is_bus_off() and rig.receipts.is_empty()

  for _ in 0..each(0, 6) {
    while rig.is_bus_off() { rig.run_for(100us) }
    rig.bus.add_noise(6ms)
    rig.run_for(6ms)
    expect rig.is_bus_off()
  }

  rig.send(frame(0x010, 3))
  rig.run_for(170ms)
  expect rig.delivered() == [frame(0x010, 1), frame(0x010, 2), frame(0x010, 3), speed]
  expect rig.receipts.map(((receipt, _)) => receipt.outcome) == [:sent, :sent, :sent, :sent]
}

test "outages with a message sent in between are all short" {
  var rig = Rig<capacity> {}
  for count in 1..=3 {
    rig.bus.add_noise(5ms)
    rig.send(brake)
    rig.run_for(18ms)
    expect rig.delivered().size == count
  }
}

test "an outage is short if a message left before it, even when one service finds both" {
  var rig = Rig<capacity> {}
  rig.send_all([brake, frame(0x020)])
  for _ in 0..4 {
    rig.bus.add_noise(6ms)
    rig.run_for(6ms)
    while rig.is_bus_off() { rig.run_for(100us) }
  }

  // The first message leaves, and the second forces the controller off, before the next service.
  rig.service()
  rig.coast(130us)
  rig.bus.add_noise(5ms)
  rig.coast(5ms)
  rig.service()
  expect rig.is_bus_off() and rig.outcomes(brake) == [:sent]
  expect rig.wake_at() == rig.bus.now + 10ms

  // Nothing is sent before the next outage, so that one is twice as long.
  while rig.is_bus_off() { rig.run_for(100us) }
  rig.service()
  rig.bus.add_noise(5ms)
  rig.coast(5ms)
  rig.service()
  expect rig.wake_at() == rig.bus.now + 20ms
}

test "a message that the controller drops by itself is loaded again" {
  var rig = Rig<capacity> {}
  rig.send(brake)
  rig.service()
  with Controller = edit rig.bus { Controller.withdraw(0) }
  rig.run_for(1ms)
  expect rig.delivered() == [brake] and rig.outcomes(brake) == [:sent]
}
