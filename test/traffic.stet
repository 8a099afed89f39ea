// Checks that the simulator gets through a minute of other nodes' traffic in a few seconds, though
// it's all waiting from the start.
import mailboxes { Driver, Settings }
import mailboxes/can { Controller, Frame, Id }
import mailboxes/simulator { Bus }

// One-byte standard frames take 130 microseconds each.
const frame_count = 461_538
const time_limit = 5s

fn main() -> u8 {
  start = Clock.monotonic()
  var bus = Bus(), driver = Driver<32>(Settings { last_critical: Id.standard(0x0ff) })
  for _ in 0..frame_count { bus.send_from_other_node(Frame(Id.standard(0x700), [0])) }
  brake = Frame(Id.standard(0x010), [1])
  _ = driver.send(brake)

  while bus.delivered.size <= frame_count {
    now = bus.now
    _ = with Controller = edit bus { driver.service(now) }
    _ = bus.run_until(now + 10ms)
    if Clock.monotonic() - start > time_limit {
      Console.print("Only {bus.delivered.size} frames had arrived after {time_limit}.")
      return 1
    }
  }

  first = bus.delivered[0]
  if first.frame != brake or first.end != 130us or bus.delivered[frame_count].end != 60_000_070us {
    panic("the frames arrived at the wrong times")
  }

  0
}
