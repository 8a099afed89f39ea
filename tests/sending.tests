import ../can { Frame, Id }
import ../mailboxes { Full }
import ./rig { Rig, battery, brake, capacity, frame, speed, trip }

test "messages go out by urgency, and each gets a result with its ticket" {
  var rig = Rig<capacity> {}
  rig.send_all([trip, speed, battery, brake])
  rig.run_for(1ms)
  expect rig.delivered() == [brake, speed, battery, trip]
  expect rig.results()
    == [(3, :sent, 130us), (1, :sent, 260us), (2, :sent, 390us), (0, :sent, 520us)]
}

test "one service fills all three mailboxes" {
  var rig = Rig<capacity> {}
  rig.send_all([trip, speed, battery, brake])
  rig.service()
  rig.coast(1ms)
  expect rig.delivered() == [brake, speed, battery]
}

test "a later message can't overtake through a lower mailbox" {
  var rig = Rig<capacity> {}
  rig.send_all([brake, frame(0x300, 1), frame(0x300, 2), frame(0x300, 3)])
  rig.run_for(1ms)
  expect rig.delivered() == [brake, frame(0x300, 1), frame(0x300, 2), frame(0x300, 3)]
}

test "a full queue refuses a message that's no more urgent than any in it" {
  var rig = Rig<capacity> {}
  rig.send_all([speed; capacity])
  expect rig.send(each(speed, trip)) fails Full {}
  rig.run_for(2ms)
  expect rig.delivered() == [speed; capacity]
}

test "the brake gets into a full queue, in place of the newest of the least urgent" {
  var rig = Rig<capacity> {}
  rig.send_all([frame(0x700, 1), frame(0x700, 2), speed, speed, speed, speed, brake])
  expect rig.outcomes(frame(0x700, 2)) == [:evicted]
  rig.run_for(2ms)
  expect rig.delivered() == [brake, speed, speed, speed, speed, frame(0x700, 1)]
}

test "messages that were withdrawn for more urgent ones count toward the queue's capacity" {
  var rig = Rig<4> {}
  rig.bus.send_from_other_node(frame(0x005))
  rig.send_all([frame(0x700), frame(0x701), frame(0x702)])
  rig.run_until(50us)
  _ = rig.send_record(Id.standard(0x100), [[1], [2], [3]])
  rig.run_until(60us)
  expect rig.send(frame(0x7ff)) fails Full {}
  rig.send(frame(0x300))
  expect rig.results() == [(2, :evicted, 60us)]

  rig.run_until(1s)
  expect rig.arrivals() == [
    (frame(0x005), 130us),
    (frame(0x100, 1), 260us),
    (frame(0x100, 2), 390us),
    (frame(0x100, 3), 520us),
    (frame(0x300), 650us),
    (frame(0x700), 780us),
    (frame(0x701), 910us),
  ]
}

test "extended identifiers with low numbers outrank the brake, and can keep it out" {
  var rig = Rig<4> {}
  extended = Frame(Id.extended(0x400), [0])
  rig.send_all([extended; 4])
  expect rig.send(brake) fails Full {}
  rig.run_until(1s)
  expect rig.arrivals() == [180us, 360us, 540us, 720us].map(time => (extended, time))
}
