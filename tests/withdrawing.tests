import ../can { Controller, Errors }
import ./rig { Rig, battery, brake, capacity, frame, speed, trip }

fn rig_with_chatter_loaded() -> Rig<capacity> {
  var rig = Rig<capacity> {}
  rig.send_all([speed, battery, trip])
  rig.service()
  rig
}

test "one service swaps the brake for the least urgent message, which goes out later" {
  var rig = rig_with_chatter_loaded()
  rig.send(brake)
  rig.service()
  rig.coast(1ms)
  expect rig.delivered() == [brake, speed, battery]

  rig.run_for(1ms)
  expect rig.delivered() == [brake, speed, battery, trip]
  expect rig.outcomes(trip) == [:sent]
}

test "one service swaps all three mailboxes" {
  var rig = rig_with_chatter_loaded()
  rig.send_all([frame(3), frame(2), frame(1)])
  rig.service()
  rig.coast(1ms)
  expect rig.delivered() == [frame(1), frame(2), frame(3)]
}

test "a message that leaves during its withdrawal isn't queued again, or waited for" {
  var rig = Rig<capacity> {}
  rig.send(trip)
  rig.run_for(50us)
  rig.send_all([speed, battery])
  rig.service()

  // The trip is on the wire, so the brake takes the battery's mailbox.
  rig.send(brake)
  rig.service()
  rig.coast(1ms)
  expect rig.delivered() == [trip, brake, speed]

  rig.run_for(1ms)
  expect rig.delivered() == [trip, brake, speed, battery]
  expect rig.outcomes(trip) == [:sent]
}

test "chatter can't slip between two brake messages, however late the service is" {
  var rig = rig_with_chatter_loaded()
  rig.send_all([brake, brake])
  rig.service()
  rig.coast(1ms)
  rig.run_for(1ms)
  expect rig.delivered() == [brake, brake, speed, battery, trip]
}

test "a full queue has room for three messages that come back" {
  var rig = rig_with_chatter_loaded()
  rig.send_all([brake; capacity])
  rig.run_for(2ms)
  expect rig.delivered() == List.filled(capacity, brake) + [speed, battery, trip]
}

test "a slow controller is asked for each message once, the least urgent first" {
  var rig = rig_with_chatter_loaded()
  rig.send(brake)
  for _ in 0..9 { Controller.status.answer_next(:pending) }
  for _ in 0..2 {
    Controller.errors.answer_next(Errors {})
    expect rig.driver.service(0s).receipts().is_empty()
  }

  expect Controller.withdraw.calls.map(call => call.args.mailbox) == [2, 1, 0]
  expect Controller.load.calls.map(call => call.args.frame) == [speed, battery, trip]
}
