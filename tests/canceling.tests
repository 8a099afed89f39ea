import ../mailboxes { Receipt }
import ./rig { Rig, battery, capacity, speed }

test "a waiting message is canceled at once, and only once" {
  var rig = Rig<capacity> {}
  ticket = rig.driver.send(speed).ticket
  rig.send(battery)
  expect rig.driver.cancel(ticket) == Receipt { ticket, frame: speed, outcome: :canceled }
  expect rig.driver.cancel(ticket) is none
  rig.run_for(1ms)
  expect rig.delivered() == [battery] and rig.outcomes(speed).is_empty()
}

test "a message in a mailbox is canceled unless it has started" {
  var rig = Rig<capacity> {}
  ticket = rig.driver.send(speed).ticket
  rig.send(battery)
  rig.service()
  delay = each(0us, 50us, 200us)
  rig.coast(delay)
  expect rig.driver.cancel(ticket) is none
  rig.run_for(1ms)
  if delay == 0us {
    expect rig.delivered() == [battery] and rig.outcomes(speed) == [:canceled]
  } else {
    expect rig.delivered() == [speed, battery] and rig.outcomes(speed) == [:sent]
  }
}
