// Checks that the simulator gets through a minute of other nodes' traffic in a few seconds, though
// it's all waiting from the start, and whatever its identifiers.
import mailboxes { Driver, Settings }
import random
import mailboxes/can { Controller, Frame, Id }
import mailboxes/simulator { Bus }

// That's a minute of standard frames with one byte.
const frame_count = 461_538
const time_limit = 5s

// The brake is more urgent than all of these.
const first_extended = 0x100 << 18

type Pattern = same | few | rising | falling | scattered

fn Pattern.id(self, index: Int, edit rng: random.Rng) -> Id {
  match self {
    :same => Id.standard(0x700)
    :few => Id.standard(0x100 + rng.below(0x700))
    :rising => Id.extended(first_extended + index)
    :falling => Id.extended(first_extended + frame_count - index)
    :scattered => Id.extended(first_extended + rng.below(1 << 28))
  }
}

fn is_quick(pattern: Pattern) -> Bool {
  var rng = random.new(1), frames = List<Frame>()
  for index in 0..frame_count {
    frames.push(Frame(pattern.id(index, edit rng), [u8.wrap(index)]))
  }

  start = Clock.monotonic()
  var bus = Bus(), driver = Driver<32>(Settings { last_critical: Id.standard(0x0ff) })
  for frame in frames { bus.send_from_other_node(frame) }
  brake = Frame(Id.standard(0x010), [1])
  _ = driver.send(brake)

  while bus.delivered.size <= frame_count {
    now = bus.now
    _ = with Controller = edit bus { driver.service(now) }
    _ = bus.run_until(now + 10ms)
    if Clock.monotonic() - start > time_limit {
      Console.print("{pattern}: only {bus.delivered.size} frames had arrived after {time_limit}.")
      return false
    }
  }

  Console.print("{pattern}: it took {(Clock.monotonic() - start).ms()} ms.")
  if bus.delivered.map(sent => sent.frame) != [brake] + frames.sorted_by(frame => frame.id) {
    panic("the frames arrived in the wrong order")
  }

  last_end = if frames[0].id.is_extended() { 130us + 180us * frame_count } else { 60_000_070us }
  if bus.delivered[0].end != 130us or bus.delivered[frame_count].end != last_end {
    panic("the frames arrived at the wrong times")
  }

  true
}

fn main() -> u8 {
  if Pattern.all.count(is_quick) == Pattern.all.size { 0 } else { 1 }
}
