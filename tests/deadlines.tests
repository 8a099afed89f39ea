import ../can { Controller }
import ../mailboxes { Full, Outcome, Receipt, Ticket }
import ./rig { Rig, battery, brake, frame, speed, trip }

test "the driver asks to be woken at a deadline, until the message has left" {
  var rig = Rig<32> {}
  rig.send(brake, deadline: 5ms)
  rig.run_until(1s)
  expect rig.services == [(0s, 5ms), (130us, none)]
  expect rig.results() == [(0, :sent, 130us)]
}

test "a message is overdue at its very deadline, and is never loaded" {
  var rig = Rig<32> {}
  rig.send(brake, deadline: 1ms)
  rig.coast(1ms)
  rig.run_until(1s)
  expect rig.services == [(1ms, none)] and rig.results() == [(0, :expired, 1ms)]
  expect Controller.load never called
}

test "a message that starts just before its deadline is sent" {
  var rig = Rig<32> {}
  rig.send(brake, deadline: 1ms)
  rig.coast(999us)
  rig.run_until(1ms)
  expect rig.services == [(999us, 1ms), (1ms, none)] and Controller.withdraw.calls.size == 1

  rig.run_until(1s)
  expect rig.results() == [(0, :sent, 1129us)] and rig.delivered() == [brake]
}

test "brake messages expire on time during an outage, and only a fresh one arrives" {
  var rig = Rig<32> {}
  rig.bus.add_noise(1s)
  rig.send(frame(0x010, 0), deadline: 50ms)
  rig.run_until(50ms)
  expect rig.is_bus_off() and rig.results().last() == (0, :expired, 50ms)

  rig.run_until(100ms)
  rig.send(frame(0x010, 1), deadline: 150ms)
  rig.run_until(150ms)
  expect rig.is_bus_off() and rig.results().last() == (1, :expired, 150ms)

  rig.run_until(990ms)
  rig.send(frame(0x010, 2), deadline: 1040ms)
  rig.run_until(2s)
  expect rig.delivered() == [frame(0x010, 2)]
  expect rig.results()
    == [(0, :expired, 50ms), (1, :expired, 150ms), (2, :sent, rig.bus.delivered[0].end)]
}

test "a message expires from between two others with its identifier" {
  var rig = Rig<32> {}
  rig.send(frame(0x300, 0))
  rig.send(frame(0x300, 1), deadline: 100us)
  rig.send(frame(0x300, 2))
  rig.run_until(1s)
  expect rig.results() == [(1, :expired, 100us), (0, :sent, 130us), (2, :sent, 260us)]
}

test "the brake is loaded at once, while 4,000 overdue messages expire a few at a time" {
  var rig = Rig<4096> {}
  for _ in 0..4000 { rig.send(trip, deadline: 1ms) }
  rig.send(brake)
  rig.coast(2ms)
  rig.service()
  expect Controller.load.calls.map(call => call.args.frame) == [brake]

  while rig.receipts.size < 4000 {
    expect rig.wake_at() == 2ms
    rig.service()
  }

  expect rig.wake_at() is none and rig.services.size == 1000
  rig.run_until(1s)
  expect rig.results().sorted_by(result => result.0)
    == List.filled_by(4000, ticket => (ticket, Outcome.expired, 2ms)) + [(4000, :sent, 2130us)]

  expect rig.delivered() == [brake]
}

test "an overdue reading can be replaced, and the new one has its own deadline" {
  var rig = Rig<32> {}
  rig.send(speed, :reading, deadline: 1ms)
  rig.coast(2ms)
  rig.send(speed, :reading, deadline: each(9ms, none))
  expect rig.results() == [(0, :replaced, 2ms)]

  rig.run_until(1s)
  expect rig.results() == [(0, :replaced, 2ms), (1, :sent, 2130us)]
}

test "a ruined frame that comes back overdue is expired, unless it was canceled or replaced" {
  var rig = Rig<32> {}
  rig.bus.add_noise(50us)
  outcome = each(Outcome.expired, :canceled, :replaced)
  rig.send(frame(0x300), if outcome == :replaced { :reading } else { :event }, deadline: 100us)
  time = each(60us, 110us)
  rig.run_until(time)
  expect Controller.withdraw.calls.size == Int(time > 100us)

  if outcome == :canceled { rig.cancel(0) }
  if outcome == :replaced { rig.send(frame(0x300), :reading) }
  rig.run_until(max(time, 100us))
  expect Controller.withdraw.calls.size == 1

  rig.run_until(200us)
  expect rig.results() == [(0, outcome, 130us)]
}

test "an overdue message takes room until a service expires it" {
  var rig = Rig<1> {}
  rig.send(frame(0x100), deadline: 1ms)
  rig.coast(2ms)
  expect rig.send(frame(0x200)) fails Full {}

  rig.service()
  rig.send(frame(0x200))
  rig.run_until(1s)
  expect rig.results() == [(0, :expired, 2ms), (1, :sent, 2130us)]
}

test "a reading stays outdated if the one that replaced it expires" {
  var rig = Rig<32> {}
  rig.send(speed, :reading)
  rig.service()
  rig.send(speed, :reading, deadline: each(0s, -1s))
  rig.run_until(1s)
  expect rig.results() == [(1, :expired, 0s), (0, :replaced, 0s)] and rig.delivered().is_empty()
}

test "chatter is withdrawn at once for a brake that's behind many overdue ones" {
  var rig = Rig<32> {}
  rig.send_all([speed, battery, trip])
  rig.service()
  for _ in 0..20 { rig.send(frame(0x010, 1), deadline: 0s) }
  rig.send(brake)
  rig.service()
  expect Controller.withdraw.calls.size == 3 and rig.wake_at() == 0s

  rig.run_until(1s)
  expect rig.delivered() == [brake, speed, battery, trip]
}

test "a stale brake expires ahead of chatter that's been overdue for longer" {
  var rig = Rig<32> {}
  for _ in 0..30 { rig.send(trip, deadline: 1ms) }
  rig.send(frame(0x010, 1), deadline: 2ms)
  rig.send(brake)
  rig.coast(2ms)
  rig.service()
  expect Controller.load.calls.map(call => call.args.frame) == [brake]
}

test "the greatest time is a deadline like any other, and differs from having none" {
  never_again = Duration.from_ms(Int.max_value())
  var rig = Rig<32> {}
  rig.send(brake, deadline: never_again)
  rig.send(speed)
  report = with Controller = edit rig.bus { rig.driver.service(never_again) }
  expect report.receipts() == [Receipt { ticket: Ticket(0), frame: brake, outcome: :expired }]
  expect report.wake_at is none
}
