import random
import ./can { Id }

// One of these takes 130 microseconds.
fn frame(number: Int, byte: u8 = 0) -> Frame { Frame(Id.standard(number), [byte]) }

// Lets time pass without stopping for interrupts, and returns true if there was one.
pub fn pass_time(edit bus: Bus, time: Duration) -> ignorable Bool {
  end = bus.now + time
  var had_interrupt = false
  while bus.run_until(end) { had_interrupt = true }
  had_interrupt
}

fn Bus.frames(self) -> List<Frame> { @delivered.map(transmission => transmission.frame) }

test "the lowest identifier wins, whichever node has it" {
  var bus = Bus()
  bus.load(0, frame(9))
  bus.load(1, frame(3))
  bus.send_from_other_node(frame(5))
  pass_time(edit bus, 1ms)
  expect bus.frames() == [frame(3), frame(5), frame(9)]
}

test "mailboxes that tie go by number, and not by age" {
  var bus = Bus()
  bus.load(2, frame(7, 1))
  bus.load(0, frame(7, 2))
  pass_time(edit bus, 1ms)
  expect bus.frames() == [frame(7, 2), frame(7, 1)]
}

test "other nodes' frames with one identifier go oldest first, and ahead of mine" {
  var bus = Bus()
  for other in [frame(0x700, 1), frame(0x300, 2), frame(0x700, 3), frame(0x300, 4)] {
    bus.send_from_other_node(other)
  }

  bus.load(0, frame(0x300, 5))
  bus.load(1, frame(0x500, 6))
  pass_time(edit bus, 1ms)
  expect bus.frames().map(arrived => arrived.payload()[0]) == [2, 4, 5, 6, 1, 3]
  expect bus.delivered[5].end == 780us
}

test "a run stops at the interrupt for a frame that has left" {
  var bus = Bus()
  bus.load(0, frame(1))
  expect bus.run_until(1ms) and bus.now == 130us and bus.status(0) == :sent
  expect not bus.run_until(1ms) and bus.now == 1ms
}

test "a withdrawal in time keeps the frame off the wire" {
  var bus = Bus()
  bus.load(0, frame(1))
  bus.withdraw(0)
  pass_time(edit bus, 1ms)
  expect bus.status(0) == :withdrawn and bus.delivered.is_empty()
}

test "a withdrawal is too late once the frame has started" {
  var bus = Bus()
  bus.load(0, frame(1))
  pass_time(edit bus, each(1us, 129us, 130us))
  bus.withdraw(0)
  pass_time(edit bus, 1ms)
  expect bus.status(0) == :sent and bus.frames() == [frame(1)]
}

test "a ruined frame adds eight to the counter and is sent again, which takes one off" {
  var bus = Bus()
  bus.add_noise(1us)
  bus.load(0, frame(1))
  pass_time(edit bus, 1ms)
  expect bus.frames() == [frame(1)] and bus.errors() == Errors { transmit: 7 }
}

test "another node's ruined frames count as receive errors" {
  var bus = Bus()
  bus.add_noise(3 * 130us)
  bus.send_from_other_node(frame(1))
  pass_time(edit bus, 1ms)
  expect bus.frames() == [frame(1)] and bus.errors() == Errors { receive: 2 }
}

test "a late withdrawal succeeds after all if the frame is ruined" {
  var bus = Bus()
  bus.load(0, frame(1))
  pass_time(edit bus, 50us)
  bus.withdraw(0)
  expect bus.status(0) == :pending

  bus.add_noise(1us)
  pass_time(edit bus, 1ms)
  expect bus.status(0) == :withdrawn and bus.delivered.is_empty()
}

test "the 32nd error forces the controller off, until a restart and 1408 quiet bits" {
  var bus = Bus()
  bus.add_noise(5ms)
  bus.load(0, frame(1))
  pass_time(edit bus, 31 * 130us)
  expect bus.errors() == Errors { transmit: 248 }

  pass_time(edit bus, 1s)
  bus.restart()
  bus.add_noise(1ms)
  pass_time(edit bus, 1ms + 1407 * 2us)
  expect bus.errors().is_bus_off and bus.delivered.is_empty()

  bus.restart()
  pass_time(edit bus, 2us + 130us)
  expect bus.errors() == Errors {} and bus.frames() == [frame(1)]
}

test "other nodes' frames arrive just when a plain list says, through noise and later frames" (
  seed: u32,
) {
  var rng = random.new(seed), bus = Bus()
  var given = List<(Duration, Frame)>(), bursts = List<(Duration, Duration)>()
  for _ in 0..60 {
    for _ in 0..rng.below(3) {
      next = frame(rng.below(5), u8(rng.below(4)))
      given.push((bus.now, next))
      bus.send_from_other_node(next)
    }

    if rng.chance(0.1) {
      length = 10us * rng.between(1, 50)
      bursts.push((bus.now, bus.now + length))
      bus.add_noise(length)
    }

    pass_time(edit bus, 10us * rng.below(26))
  }

  pass_time(edit bus, 1s)

  var now = 0s, expected = List<(Frame, Duration)>()
  while given.first() is some((earliest, _)) {
    start = max(now, earliest)
    now = start + 130us
    if bursts.any(((from, to)) => from < now and start < to) { continue }
    at = given.find_min_by(((time, waiting)) => (time > start, waiting.id)) else never
    expected.push((given.remove(at).1, now))
  }

  expect bus.delivered.map(sent => (sent.frame, sent.end)) == expected
}
