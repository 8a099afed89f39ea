import ../mailboxes { Full }
import ./rig { Rig, battery, brake, capacity, frame }

const slow = frame(0x400, 10)
const faster = frame(0x400, 15)
const fastest = frame(0x400, 20)

test "only the newest reading goes out, whether the old one was waiting or in a mailbox" {
  var rig = Rig<capacity> {}
  rig.send_all([slow, battery], :reading)
  if each(false, true) { rig.service() }
  rig.send_all([faster, fastest], :reading)
  rig.service()
  rig.coast(1ms)
  expect rig.delivered() == [fastest, battery]
  expect rig.outcomes(slow) == [:replaced] and rig.outcomes(faster) == [:replaced]
}

test "a reading that's outdated on the wire is reported as sent" {
  var rig = Rig<capacity> {}
  rig.send(slow, :reading)
  rig.run_for(50us)
  rig.send(faster, :reading)
  rig.run_for(1ms)
  expect rig.delivered() == [slow, faster] and rig.outcomes(slow) == [:sent]
}

test "events and readings with one identifier keep their order, and don't replace each other" {
  var rig = Rig<capacity> {}
  rig.send(slow, :reading)
  rig.send(faster, :event)
  expect rig.receipts.is_empty()

  rig.send(fastest, :reading)
  rig.run_for(1ms)
  expect rig.delivered() == [faster, fastest]
}

test "a reading can replace one in a full queue" {
  var rig = Rig<capacity> {}
  rig.send_all([brake; capacity - 1])
  rig.send_all([slow, faster], :reading)
  expect rig.outcomes(slow) == [:replaced]
}

test "a reading that's refused leaves the one in the mailbox alone" {
  var rig = Rig<capacity> {}
  rig.send(slow, :reading)
  rig.service()
  rig.send_all([brake; capacity])
  expect rig.send(faster, :reading) fails Full {}
  rig.run_for(2ms)
  expect rig.outcomes(slow) == [:sent]
}

test "readings that come faster than the bus can carry them still keep it busy" {
  var rig = Rig<capacity> {}
  for value in 0..130 {
    rig.send(frame(0x400, u8(value)), :reading)
    rig.run_for(10us)
  }

  expect rig.delivered() == List.filled_by(10, at => frame(0x400, u8(13 * at)))
}

test "a reading stays outdated if the one that replaced it is evicted" {
  var rig = Rig<1> {}
  rig.bus.send_from_other_node(frame(0x005))
  rig.send(slow, :reading)
  rig.run_until(50us)
  rig.send(faster, :reading)
  rig.send(brake)
  rig.run_until(1s)
  expect rig.results() == [(1, :evicted, 50us), (0, :replaced, 50us), (2, :sent, 260us)]
  expect rig.arrivals() == [(frame(0x005), 130us), (brake, 260us)]
}
