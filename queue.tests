import random
import ./can { Frame, Id }
import ./message { Ticket }

test "the heap agrees with a sorted list, from empty to full and back" (seed: u32) {
  deadline_chance = each(0.0, 0.05, 0.9)
  var rng = random.new(seed), queue = Queue<40>(), plain = List<Message>()
  for step in 0..400 {
    message = Message {
      ticket: Ticket(step),
      frame: Frame(Id.standard(rng.below(12)), []),
      deadline: if rng.chance(deadline_chance) { 1us * rng.below(100) } else { none },
    }

    push_chance = if step < 200 { 0.7 } else { 0.1 }
    if plain.is_empty() or (plain.size < 40 and rng.chance(push_chance)) {
      queue.push(message)
      plain.push(message)
    } else {
      at = if rng.chance(0.3) { 0 } else { rng.below(plain.size) }
      gone = queue.messages()[at]
      plain.retain(other => other != gone)
      if rng.chance(0.6) {
        expect queue.remove(at) == gone
      } else {
        expect queue.replace(at, message) == gone
        plain.push(message)
      }
    }

    plain.sort_by(other => (other.frame.id.number(), Int(other.ticket)))
    expect queue.size == plain.size and plain.all(other => queue.messages().has(other))
    expect queue.first() == plain.first()
    if plain.last() is some(last) { expect queue.messages()[queue.find_last()] == last }

    expect queue.earliest_deadline() == plain.filter_map(other => other.deadline).min()
    now = 1us * rng.below(100)
    overdue = plain.filter(other => other.deadline is some(time) and now >= time)
    match queue.find_overdue(now) {
      some(at) => {
        expect overdue.has(queue.messages()[at])
        expect (at == 0) == overdue.has(plain[0])
      }
      none => expect overdue.is_empty()
    }
  }
}
