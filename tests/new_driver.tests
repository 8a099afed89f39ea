import ../can { Controller, Errors, MailboxStatus }
import ../mailboxes { Driver }
import ./rig { Rig, brake, frame, settings, speed, trip }

// Runs the old driver, and replaces it at 50 microseconds.
fn Rig.hand_over<n>(edit self) {
  @run_until(50us)
  @make_new_driver()
}

test "a new driver's brake follows the old one's frame, and is reported once it has left" {
  var rig = Rig<32> {}
  rig.send(trip)
  rig.hand_over()
  rig.send(brake)
  rig.run_until(1s)
  expect rig.arrivals() == [(trip, 130us), (brake, 260us)]
  expect rig.results() == [(0, :sent, 260us)]
}

test "frames that come back at once make way in the first service, and are never sent" {
  var rig = Rig<32> {}
  for _ in 0..3 { rig.bus.send_from_other_node(frame(0x100)) }
  for number in 0x600..=0x602 { rig.send(frame(number)) }
  rig.hand_over()
  rig.send(brake)
  rig.run_until(1s)
  expect rig.arrivals()
    == [(frame(0x100), 130us), (brake, 260us), (frame(0x100), 390us), (frame(0x100), 520us)]
  expect rig.results() == [(0, :sent, 260us)]
}

test "an old frame that's ruined isn't tried again, or taken for a new one with its identifier" {
  var rig = Rig<32> {}
  rig.bus.add_noise(100us)
  rig.send(frame(0x600, 1))
  rig.hand_over()
  rig.send(frame(0x600, 2))
  rig.run_until(1s)
  expect rig.arrivals() == [(frame(0x600, 2), 260us)]
  expect rig.results() == [(0, :sent, 260us)]
}

test "a new driver asks for the old frames even if it has nothing to send" {
  var rig = Rig<32> {}
  for number in 0x600..=0x602 { rig.send(frame(number)) }
  rig.hand_over()
  rig.run_until(1s)
  expect rig.arrivals() == [(trip, 130us)] and rig.receipts.is_empty()
}

test "a message expires on time while an old frame is leaving" {
  var rig = Rig<32> {}
  rig.send(trip)
  rig.hand_over()
  rig.send(brake, deadline: 100us)
  rig.run_until(1s)
  expect rig.delivered() == [trip] and rig.results() == [(0, :expired, 100us)]
}

test "a new driver restarts a controller that gives nothing back while it's off the wire" {
  var driver = Driver<32>(settings)
  _ = driver.send(brake)
  for now in [0s, 10ms] {
    Controller.errors.answer_next(Errors { is_bus_off: true })
    for _ in 0..if now == 0s { 6 } else { 3 } { Controller.status.answer_next(:pending) }
    expect driver.service(now).receipts().is_empty()
  }

  expect Controller.restart.calls.size == 1 and Controller.load never called
  expect Controller.withdraw.calls.map(call => call.args.mailbox) == [0, 1, 2]

  Controller.errors.answer_next(Errors {})
  for status in [MailboxStatus.sent, :withdrawn, :sent] { Controller.status.answer_next(status) }
  expect driver.service(11ms).receipts().is_empty()
  expect Controller.load.calls.map(call => call.args.frame) == [brake]
}

test "a counter that's already at 96 starts a pause for a new driver" {
  var rig = Rig<32> {}
  rig.bus.add_noise(1560us)
  rig.send(brake)
  rig.run_until(1560us)
  errors = with Controller = edit rig.bus { Controller.errors() }
  expect errors.transmit == 96

  rig.make_new_driver()
  rig.send_all([speed, frame(0x020)])
  rig.run_until(1s)
  expect rig.arrivals() == [(frame(0x020), 1690us), (speed, 2690us)]
}

test "a new driver that's made in an outage waits a whole restart delay of its own" {
  var rig = Rig<32> {}
  rig.bus.add_noise(5ms)
  rig.send(brake)
  rig.run_until(8ms)
  expect rig.is_bus_off()

  rig.make_new_driver()
  rig.send(frame(0x020))
  rig.run_until(1s)
  expect rig.arrivals() == [(frame(0x020), 21_130us)]
  expect rig.results() == [(0, :sent, 21_130us)]
}

test "a third driver takes over while the second is still waiting for the first one's frame" {
  var rig = Rig<32> {}
  rig.send(trip)
  rig.hand_over()
  rig.send(brake)
  rig.run_until(100us)
  rig.make_new_driver()
  rig.send(frame(0x020))
  rig.run_until(1s)
  expect rig.arrivals() == [(trip, 130us), (frame(0x020), 260us)]
  expect rig.results() == [(0, :sent, 260us)]
}

test "messages are replaced and canceled at once while an old frame is leaving" {
  var rig = Rig<32> {}
  rig.send(trip)
  rig.hand_over()
  rig.send(frame(0x400, 1), :reading)
  rig.send(brake)
  rig.run_until(100us)
  rig.send(frame(0x400, 2), :reading)
  rig.cancel(1)
  rig.run_until(1s)
  expect rig.results() == [(0, :replaced, 100us), (1, :canceled, 100us), (2, :sent, 260us)]
  expect rig.arrivals() == [(trip, 130us), (frame(0x400, 2), 260us)]
}
