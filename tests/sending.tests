import ../mailboxes { Full }
import ./rig { Rig, battery, brake, capacity, frame, speed, trip }

test "messages go out by urgency, and each gets a result with its ticket" {
  var rig = Rig<capacity> {}
  rig.send_all([trip, speed, battery, brake])
  rig.run_for(1ms)
  expect rig.delivered() == [brake, speed, battery, trip]
  expect rig.results()
    == [(3, :sent, 130us), (1, :sent, 260us), (2, :sent, 390us), (0, :sent, 520us)]
}

test "one service fills all three mailboxes" {
  var rig = Rig<capacity> {}
  rig.send_all([trip, speed, battery, brake])
  rig.service()
  rig.coast(1ms)
  expect rig.delivered() == [brake, speed, battery]
}

test "a later message can't overtake through a lower mailbox" {
  var rig = Rig<capacity> {}
  rig.send_all([brake, frame(0x300, 1), frame(0x300, 2), frame(0x300, 3)])
  rig.run_for(1ms)
  expect rig.delivered() == [brake, frame(0x300, 1), frame(0x300, 2), frame(0x300, 3)]
}

test "a full queue refuses a message that's no more urgent than any in it" {
  var rig = Rig<capacity> {}
  rig.send_all([speed; capacity])
  expect rig.send(each(speed, trip)) fails Full {}
  rig.run_for(2ms)
  expect rig.delivered() == [speed; capacity]
}

test "the brake gets into a full queue, in place of the newest of the least urgent" {
  var rig = Rig<capacity> {}
  rig.send_all([frame(0x700, 1), frame(0x700, 2), speed, speed, speed, speed, brake])
  expect rig.outcomes(frame(0x700, 2)) == [:evicted]
  rig.run_for(2ms)
  expect rig.delivered() == [brake, speed, speed, speed, speed, frame(0x700, 1)]
}
