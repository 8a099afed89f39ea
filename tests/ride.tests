// A driver on the awkward controller, and the random steps that rough_ride.tests takes it through.
// The model judges each one.
import random
import ../can { Controller, Frame, Id }
import ../mailboxes { Accepted, Driver, Kind, Receipt, Settings, Ticket }
import ./awkward { Awkward, Conditions }
import ./model { Model }

pub const ids = [
  Id.standard(0x000),
  Id.standard(0x0ff),
  Id.standard(0x100),
  Id.extended(0x100 << 18),
  Id.standard(0x400),
  Id.standard(0x500),
  Id.standard(0x7ff),
  Id.extended(0x1fff_ffff),
]

pub data Ride<n> {
  driver: Driver<n>,
  world: Awkward,
  receipts: List<Receipt> = [],
  wake_at: Duration? = none,

  // For each ticket, the time of the first service after it was accepted.
  serviced_at: List<Duration> = [],

  // For each ticket, its deadline. They have their own generator, so the rest of a ride is the same
  // with and without them.
  deadlines: List<Duration?> = [],
  deadline_rng: random.Rng,

  // How many services have left overdue messages for the next.
  backlogs: Int = 0,

  refused_records: Int = 0,
  evictions_by_records: Int = 0,
}

pub fn Ride.new<n>(settings: Settings, conditions: Conditions, seed: u32) -> Ride<n> {
  world = Awkward { conditions, rng: random.stream(seed, 1), model: Model(n, settings) }
  Ride { driver: Driver<n>(settings), world, deadline_rng: random.stream(seed, 3) }
}

// Leaves the controller just as it is, even in the middle of a withdrawal or an outage.
pub fn Ride.make_new_driver<n>(edit self, settings: Settings) {
  @world.earlier_count += @world.model.accepted_count
  @world.model = Model(n, settings)
  self = Ride { driver: Driver<n>(settings), world: @world, deadline_rng: @deadline_rng }
}

// Some are already past, and many are the same, so that they come due together.
fn Ride.random_deadline<n>(edit self) -> Duration? {
  if not @world.conditions.has_deadlines { return none }
  now = @world.bus.now
  match @deadline_rng.below(6) {
    0 => none
    1 => now + 1us * @deadline_rng.between(-100, 1000)
    2 => now + 1us * @deadline_rng.below(40_000)
    else => now.round_up(5ms)
  }
}

pub fn Ride.send<n>(edit self, id: Id, kind: Kind) {
  frame = Frame(id, @world.payload_for(@world.model.accepted_count))
  deadline = @random_deadline()
  accepted: Accepted? = @driver.send(frame, kind, deadline) catch _ { none }
  expect accepted == @world.model.send(frame, kind, deadline)
  if accepted is not none { @deadlines.push(deadline) }
  if accepted?.dropped is some(receipt) { @receipts.push(receipt) }
}

fn Ride.send_record<n>(edit self, id: Id, count: Size) {
  payloads = List.filled_by(count, at => @world.payload_for(@world.model.accepted_count + at))
  deadline = @random_deadline()
  expected = @world.model.send_record(payloads.map(payload => Frame(id, payload)), deadline)
  record = @driver.send_record(id, payloads.map(payload => payload[..]), deadline) catch _ {
    expect expected is none
    @refused_records += 1
    return
  }

  sends = expected else panic("the record should have been refused")
  expect record.tickets() == sends.map(accepted => accepted.ticket)
  expect record.dropped() == sends.filter_map(accepted => accepted.dropped)
  @deadlines.grow_by(count, deadline)
  @receipts.extend(record.dropped())
  @evictions_by_records += record.dropped().size
}

// Records are rare, or runs of one identifier would fill the queue and leave few races to lose.
pub fn Ride.send_at_random<n>(edit self, edit rng: random.Rng) {
  id = ids[rng.below(ids.size)]
  if @world.conditions.has_records and rng.chance(0.05) {
    longest = if rng.chance(0.5) { 2 } else { 8 }  // Only short ones fit in the smallest queue.
    @send_record(id, 1 + rng.below(longest))
  } else {
    @send(id, Kind.all[rng.below(2)])
  }
}

fn Ride.cancel<n>(edit self, ticket: Ticket) {
  canceled = @driver.cancel(ticket)
  expect canceled == @world.model.cancel(ticket)
  if canceled is some(receipt) { @receipts.push(receipt) }
}

pub fn Ride.service<n>(edit self) {
  now = @world.bus.now
  @serviced_at.grow_to(@world.model.accepted_count, now)
  @world.has_interrupt = false
  @world.model.see_service_start(now)
  report = with Controller = edit @world { @driver.service(now) }
  @receipts.extend(report.receipts())
  @wake_at = report.wake_at
  @backlogs += Int(@wake_at == now)
  @world.model.see_service_end(report)
}

pub fn Ride.take_step<n>(edit self, edit rng: random.Rng) {
  match rng.below(100) {
    0..=34 => @send_at_random(edit rng)
    35..=39 => @cancel(Ticket(@world.model.accepted_count - rng.below(8)))
    40..=69 => @service()
    70..=73 => @world.bus.send_from_other_node(Frame(Id.standard(0x80 + 0x100 * rng.below(8)), []))
    74 if @world.conditions.is_noisy => @world.bus.add_noise(1us * rng.between(1, 9000))
    75 => @world.pass(1ms * rng.below(12))
    else => @world.pass(1us * rng.below(200))
  }
}

// From here on the driver is serviced only at an interrupt or when it asks, so a message that it
// forgets to be woken for gets no result.
fn Ride.finish<n>(edit self) {
  end = @world.bus.now + 2s
  while @world.bus.now < end {
    @service()
    if @world.has_interrupt { continue }
    if not @world.bus.run_until(@wake_at else end) and @wake_at is none { return }
  }

  panic("the driver never came to rest")
}

// Lets the driver finish, and compares its results with what crossed the wire.
pub fn Ride.finish_and_check<n>(edit self) {
  @finish()

  tickets = @receipts.map(receipt => Int(receipt.ticket))
  expect tickets.sorted() == List.filled_by(@world.model.accepted_count, ticket => ticket)

  // What was reported as sent crossed the wire once and in order, and nothing else did.
  sent = @receipts.filter(receipt => receipt.outcome == :sent)
  expected = sent.sorted_by(receipt => receipt.ticket).map(receipt => receipt.frame)
  delivered = @world.bus.delivered.map(transmission => transmission.frame)
  wire = delivered.filter(frame => @world.is_this_drivers(frame))
  for id in ids {
    expect wire.filter(frame => frame.id == id) == expected.filter(frame => frame.id == id)
  }
}
