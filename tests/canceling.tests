import ../mailboxes { Outcome, Receipt }
import ./rig { Rig, battery, capacity, frame, speed }

test "a waiting message is canceled at once, and only once" {
  var rig = Rig<capacity> {}
  ticket = rig.driver.send(speed).ticket
  rig.send(battery)
  expect rig.driver.cancel(ticket) == Receipt { ticket, frame: speed, outcome: :canceled }
  expect rig.driver.cancel(ticket) is none
  rig.run_for(1ms)
  expect rig.delivered() == [battery] and rig.outcomes(speed).is_empty()
}

test "a message in a mailbox is canceled unless it has started" {
  var rig = Rig<capacity> {}
  ticket = rig.driver.send(speed).ticket
  rig.send(battery)
  rig.service()
  delay = each(0us, 50us, 200us)
  rig.coast(delay)
  expect rig.driver.cancel(ticket) is none
  rig.run_for(1ms)
  if delay == 0us {
    expect rig.delivered() == [battery] and rig.outcomes(speed) == [:canceled]
  } else {
    expect rig.delivered() == [speed, battery] and rig.outcomes(speed) == [:sent]
  }
}

test "a reading in a mailbox that's both replaced and canceled gets the later reason" {
  var rig = Rig<32> {}
  newer = frame(0x400, 2)
  rig.bus.add_noise(50us)
  rig.send(frame(0x400, 1), :reading)
  (earlier, later) = each((Outcome.replaced, Outcome.canceled), (:canceled, :replaced))
  for (time, reason) in [(60us, earlier), (70us, later)] {
    rig.run_until(time)
    if reason == :replaced { rig.send(newer, :reading) } else { rig.cancel(0) }
  }

  rig.run_until(1s)
  expect rig.results() == [(0, later, 130us), (1, :sent, 260us)]
  expect rig.arrivals() == [(newer, 260us)]
}
