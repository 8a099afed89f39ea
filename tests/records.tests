import sim
import tasks
import ../can { Frame, Id }
import ../mailboxes { Driver, Full }
import ./rig { Rig, brake, frame, settings }

const trip_log = Id.standard(0x600)

fn part(byte: u8) -> Frame { Frame(trip_log, [byte]) }

test "a record's payloads arrive as they were given, whatever their lengths" {
  var rig = Rig<32> {}
  expect rig.send_record(trip_log, ["scooters", [7], []]) == [0, 1, 2]
  rig.run_until(1s)
  expect rig.delivered() == [Frame(trip_log, "scooters"), part(7), Frame(trip_log, [])]
  expect rig.results() == [(0, :sent, 270us), (1, :sent, 400us), (2, :sent, 510us)]
}

test "a record that doesn't fit uses no tickets, and a shorter one is then accepted" {
  var rig = Rig<4> {}
  rig.send(part(1))
  rig.send(part(2))
  expect rig.send_record(trip_log, [[3], [4], [5]]) fails Full {}
  expect rig.send_record(trip_log, [[6], [7]]) == [2, 3]
  rig.run_until(1s)
  expect rig.arrivals() == [(part(1), 130us), (part(2), 260us), (part(6), 390us), (part(7), 520us)]
}

test "a record that's longer than the queue is refused" {
  var rig = Rig<4> {}
  expect rig.send_record(trip_log, [[1], [2], [3], [4], [5]]) fails Full {}
  rig.run_until(1s)
  expect rig.delivered().is_empty() and rig.receipts.is_empty()
}

test "a record may have eight frames" {
  var rig = Rig<32> {}
  tickets = rig.send_record(trip_log, [[1], [2], [3], [4], [5], [6], [7], [8]])
  expect tickets == [0, 1, 2, 3, 4, 5, 6, 7]
  rig.run_until(1s)
  expect rig.receipts.size == 8 and rig.results().last() == (7, :sent, 1040us)
}

test "each frame has the record's deadline, and expires by itself" {
  var rig = Rig<32> {}
  _ = rig.send_record(trip_log, [[1], [2], [3]], 200us)
  rig.run_until(1s)
  expect rig.results() == [(0, :sent, 130us), (2, :expired, 200us), (1, :sent, 260us)]
}

test "the brake goes out between two frames of a record" {
  var rig = Rig<32> {}
  _ = rig.send_record(trip_log, [[1], [2], [3]])
  rig.run_until(50us)
  rig.send(brake)
  rig.run_until(1s)
  expect rig.arrivals() == [(part(1), 130us), (brake, 260us), (part(2), 390us), (part(3), 520us)]
}

test "one frame of a record can be canceled" {
  var rig = Rig<32> {}
  tickets = rig.send_record(trip_log, [[1], [2], [3]])
  rig.cancel(tickets[1])
  expect rig.results() == [(1, :canceled, 0s)]
  rig.run_until(1s)
  expect rig.results()[1..] == [(0, :sent, 130us), (2, :sent, 260us)]
}

test "a record neither replaces a reading nor is replaced by one" {
  var rig = Rig<32> {}
  rig.send(part(1), :reading)
  _ = rig.send_record(trip_log, [[2], [3]])
  expect rig.receipts.is_empty()
  rig.send(part(4), :reading)
  rig.run_until(1s)
  expect rig.arrivals() == [(part(2), 130us), (part(3), 260us), (part(4), 390us)]
  expect rig.results()
    == [(0, :replaced, 0s), (1, :sent, 130us), (2, :sent, 260us), (3, :sent, 390us)]
}

test "a record takes the free places, and then evicts the least urgent messages" {
  var rig = Rig<4> {}
  for number in [0x700, 0x7ff, 0x700] { rig.send(frame(number)) }
  expect rig.send_record(trip_log, [[1], [2], [3]]) == [3, 4, 5]
  expect rig.results() == [(1, :evicted, 0s), (2, :evicted, 0s)]
  rig.run_until(1s)
  expect rig.delivered() == [part(1), part(2), part(3), frame(0x700)]
}

test "a queue full of chatter doesn't keep the longest record out" {
  var rig = Rig<8> {}
  for _ in 0..8 { rig.send(frame(0x700)) }
  expect rig.send_record(trip_log, [[1], [2], [3], [4], [5], [6], [7], [8]]).size == 8
  expect rig.results().map(result => result.0) == [7, 6, 5, 4, 3, 2, 1, 0]
}

test "a record that's refused evicts nothing" {
  var rig = Rig<4> {}
  rig.send_all([brake, part(1), frame(0x700)])
  expect rig.send_record(trip_log, [[2], [3], [4]]) fails Full {}
  rig.run_until(1s)
  expect rig.delivered() == [brake, part(1), frame(0x700)]
}

test "in a queue that a pause has taken past its room, each frame evicts just one message" {
  var rig = Rig<2> {}
  for message in [frame(0x700), frame(0x701), frame(0x702), part(1), part(2)] {
    rig.send(message)
    rig.service()
  }

  rig.bus.add_noise(3ms)
  rig.run_until(3ms)
  expect rig.send_record(trip_log, [[3], [4], [5], [6]]) fails Full {}
  expect rig.send_record(trip_log, [[3], [4], [5]]) == [5, 6, 7]
  rig.service()
  expect rig.results() == [(2, :evicted, 3ms), (1, :evicted, 3ms), (0, :evicted, 3ms)]
  rig.run_until(1s)
  expect rig.delivered() == [part(1), part(2), part(3), part(4), part(5)]
}

test "an accepted record can lose its last frame to a more urgent message" {
  var rig = Rig<3> {}
  _ = rig.send_record(trip_log, [[1], [2], [3]])
  rig.send(brake)
  expect rig.results() == [(2, :evicted, 0s)]
  rig.run_until(1s)
  expect rig.delivered() == [brake, part(1), part(2)]
}

// A driver with room for one would refuse the last two, if it looked for room first.
test "no payloads, nine payloads or a payload of nine bytes is a panic, rather than a refusal" {
  sim.allow_panics(1)
  sizes: List<Size> = each([], [1, 1, 1, 1, 1, 1, 1, 1, 1], [1, 9])
  expect tasks.isolated(() => {
    var driver = Driver<1>(settings)
    _ = driver.send_record(trip_log, sizes.map(size => "nine bytes".bytes[..size]))
  }) fails tasks.StopReport { reason: :panic, .. }
}
