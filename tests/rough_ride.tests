// Random rides, in which the bus keeps moving between any two of the driver's register accesses.
import random
import ../can { Controller, Errors, Frame, Id, Mailbox, MailboxStatus }
import ../mailboxes { Accepted, Driver, Kind, Outcome, Receipt, Settings, Ticket }
import ../simulator { Bus, Transmission, pass_time }
import ./model { Model }
import ./rig

const ids = [
  Id.standard(0x000),
  Id.standard(0x0ff),
  Id.standard(0x100),
  Id.extended(0x100 << 18),
  Id.standard(0x400),
  Id.standard(0x500),
  Id.standard(0x7ff),
  Id.extended(0x1fff_ffff),
]

// An extended frame with four bytes.
const longest_frame = 240us

// These let one ride differ from the next.
data Conditions {
  is_noisy: Bool,
  has_deadlines: Bool,
  has_records: Bool,
  has_slow_registers: Bool,
  has_slow_withdrawals: Bool,
  drops_frames_when_off: Bool,
}

// A controller that's as awkward as the port allows, and shows the model all that the driver does.
type Awkward {
  conditions: Conditions,
  rng: random.Rng,
  bus: Bus = Bus(),
  model: Model,

  // How many messages earlier drivers accepted on this bus.
  earlier_count: Int = 0,

  was_asked: [Bool; 3] = [false; 3],
  has_interrupt: Bool = false,
  lost_races: Int = 0,
  restarts: Int = 0,
  loads_in_a_pause: Int = 0,
  withdrawals_in_a_pause: Int = 0,
}

fn Awkward.pass(edit self, time: Duration) {
  if pass_time(edit @bus, time) { @has_interrupt = true }
}

// Each frame carries its message's number, which is `earlier_count` plus its ticket.
fn Awkward.is_this_drivers(self, transmission: Transmission) -> Bool {
  transmission.frame.payload().be32(0) is some(number) and number >= @earlier_count
}

fn Awkward.next_number(self) -> Int { @earlier_count + @model.accepted_count }

fn Awkward.before_access(edit self) {
  if @conditions.has_slow_registers and @rng.chance(0.3) { @pass(1us * @rng.below(200)) }
  is_off = with Controller = edit @bus { Controller.errors().is_bus_off }
  for mailbox in 0..3 {
    if (@was_asked[mailbox] and @rng.chance(0.2))
        or (is_off and @conditions.drops_frames_when_off) {
      with Controller = edit @bus { Controller.withdraw(mailbox) }
    }
  }
}

Awkward is Controller {
  fn load(edit self, mailbox: Mailbox, frame: Frame) {
    @before_access()
    @model.see_load(mailbox, frame)
    @loads_in_a_pause += Int(@model.errors.is_paused())
    @was_asked[mailbox] = false
    with Controller = edit @bus { Controller.load(mailbox, frame) }
  }

  fn withdraw(edit self, mailbox: Mailbox) {
    @before_access()
    @model.see_withdraw(mailbox)
    @withdrawals_in_a_pause += Int(@model.errors.is_paused())
    @was_asked[mailbox] = true
    if not @conditions.has_slow_withdrawals {
      with Controller = edit @bus { Controller.withdraw(mailbox) }
    }
  }

  fn status(edit self, mailbox: Mailbox) -> MailboxStatus {
    @before_access()
    status = with Controller = edit @bus { Controller.status(mailbox) }
    @model.see_status(mailbox, status)
    if status == :sent and @was_asked[mailbox] { @lost_races += 1 }
    status
  }

  fn errors(edit self) -> Errors {
    @before_access()
    errors = with Controller = edit @bus { Controller.errors() }
    @model.errors.see_wire(@bus.delivered.find_last_where(sent => @is_this_drivers(sent)))
    @model.errors.see_errors(errors)
    errors
  }

  fn restart(edit self) {
    @before_access()
    @model.errors.see_restart()
    @restarts += 1
    with Controller = edit @bus { Controller.restart() }
  }
}

type Ride<n> {
  driver: Driver<n>,
  world: Awkward,
  receipts: List<Receipt> = [],
  wake_at: Duration? = none,

  // For each ticket, the time of the first service after it was accepted.
  serviced_at: List<Duration> = [],

  // For each ticket, its deadline. They have their own generator, so the rest of a ride is the same
  // with and without them.
  deadlines: List<Duration?> = [],
  deadline_rng: random.Rng,

  // How many services have left overdue messages for the next.
  backlogs: Int = 0,

  refused_records: Int = 0,
  evictions_by_records: Int = 0,
}

fn Ride.new<n>(settings: Settings, conditions: Conditions, seed: u32) -> Ride<n> {
  world = Awkward { conditions, rng: random.stream(seed, 1), model: Model(n, settings) }
  Ride { driver: Driver<n>(settings), world, deadline_rng: random.stream(seed, 3) }
}

// Leaves the controller just as it is, even in the middle of a withdrawal or an outage.
fn Ride.make_new_driver<n>(edit self, settings: Settings) {
  @world.earlier_count = @world.next_number()
  @world.model = Model(n, settings)
  self = Ride { driver: Driver<n>(settings), world: @world, deadline_rng: @deadline_rng }
}

// Some are already past, and many are the same, so that they come due together.
fn Ride.random_deadline<n>(edit self) -> Duration? {
  if not @world.conditions.has_deadlines { return none }
  now = @world.bus.now
  match @deadline_rng.below(6) {
    0 => none
    1 => now + 1us * @deadline_rng.between(-100, 1000)
    2 => now + 1us * @deadline_rng.below(40_000)
    else => now.round_up(5ms)
  }
}

fn Ride.send<n>(edit self, id: Id, kind: Kind) {
  frame = Frame(id, u32(@world.next_number()).be_bytes())
  deadline = @random_deadline()
  accepted: Accepted? = @driver.send(frame, kind, deadline) catch _ { none }
  expect accepted == @world.model.send(frame, kind, deadline)
  if accepted is not none { @deadlines.push(deadline) }
  if accepted?.dropped is some(receipt) { @receipts.push(receipt) }
}

fn Ride.send_record<n>(edit self, id: Id, count: Size) {
  payloads = List.filled_by(count, at => u32(@world.next_number() + at).be_bytes())
  deadline = @random_deadline()
  expected = @world.model.send_record(payloads.map(payload => Frame(id, payload)), deadline)
  record = @driver.send_record(id, payloads.map(payload => payload[..]), deadline) catch _ {
    expect expected is none
    @refused_records += 1
    return
  }

  sends = expected else panic("the record should have been refused")
  expect record.tickets() == sends.map(accepted => accepted.ticket)
  expect record.dropped() == sends.filter_map(accepted => accepted.dropped)
  @deadlines.grow_by(count, deadline)
  @receipts.extend(record.dropped())
  @evictions_by_records += record.dropped().size
}

// Records are rare, or runs of one identifier would fill the queue and leave few races to lose.
fn Ride.send_at_random<n>(edit self, edit rng: random.Rng) {
  id = ids[rng.below(ids.size)]
  if @world.conditions.has_records and rng.chance(0.05) {
    longest = if rng.chance(0.5) { 2 } else { 8 }  // Only short ones fit in the smallest queue.
    @send_record(id, 1 + rng.below(longest))
  } else {
    @send(id, Kind.all[rng.below(2)])
  }
}

fn Ride.cancel<n>(edit self, ticket: Ticket) {
  canceled = @driver.cancel(ticket)
  expect canceled == @world.model.cancel(ticket)
  if canceled is some(receipt) { @receipts.push(receipt) }
}

fn Ride.service<n>(edit self) {
  now = @world.bus.now
  @serviced_at.grow_to(@world.model.accepted_count, now)
  @world.has_interrupt = false
  @world.model.see_service_start(now)
  report = with Controller = edit @world { @driver.service(now) }
  @receipts.extend(report.receipts())
  @wake_at = report.wake_at
  @backlogs += Int(@wake_at == now)
  @world.model.see_service_end(report)
}

fn Ride.take_step<n>(edit self, edit rng: random.Rng) {
  match rng.below(100) {
    0..=34 => @send_at_random(edit rng)
    35..=39 => @cancel(Ticket(@world.model.accepted_count - rng.below(8)))
    40..=69 => @service()
    70..=73 => @world.bus.send_from_other_node(Frame(Id.standard(0x80 + 0x100 * rng.below(8)), []))
    74 if @world.conditions.is_noisy => @world.bus.add_noise(1us * rng.between(1, 9000))
    75 => @world.pass(1ms * rng.below(12))
    else => @world.pass(1us * rng.below(200))
  }
}

// From here on the driver is serviced only at an interrupt or when it asks, so a message that it
// forgets to be woken for gets no result.
fn Ride.finish<n>(edit self) {
  deadline = @world.bus.now + 2s
  while @world.bus.now < deadline {
    @service()
    if @world.has_interrupt { continue }
    if not @world.bus.run_until(@wake_at else deadline) and @wake_at is none { return }
  }

  panic("the driver never came to rest")
}

// Lets the driver finish, and compares its results with what crossed the wire.
fn Ride.finish_and_check<n>(edit self) {
  @finish()

  tickets = @receipts.map(receipt => Int(receipt.ticket))
  expect tickets.sorted() == List.filled_by(@world.model.accepted_count, ticket => ticket)

  // What was reported as sent crossed the wire once and in order, and nothing else did.
  sent = @receipts.filter(receipt => receipt.outcome == :sent)
  expected = sent.sorted_by(receipt => receipt.ticket).map(receipt => receipt.frame)
  own = @world.bus.delivered.filter(transmission => @world.is_this_drivers(transmission))
  wire = own.map(transmission => transmission.frame)
  for id in ids {
    expect wire.filter(frame => frame.id == id) == expected.filter(frame => frame.id == id)
  }
}

fn checked_ride<n>(
  settings: Settings,
  conditions: Conditions,
  seed: u32,
  step_count: Int,
) -> Ride<n> {
  var rng = random.stream(seed, 0), ride = Ride<n>(settings, conditions, seed)
  for _ in 0..step_count { ride.take_step(edit rng) }
  ride.finish_and_check()
  ride
}

// The delays are on the scale of a ride's noise, so that they both outlast it and end inside it.
fn random_settings(seed: u32) -> Settings {
  var rng = random.stream(seed, 2)
  Settings {
    last_critical: ids[rng.below(ids.size)],
    pause: 1us * rng.between(1, 3000),
    restart_delay: 1us * rng.between(1, 20_000),
    rejoin_poll: 1us * rng.between(1, 5000),
  }
}

test "the rules hold on any ride" (conditions: Conditions, seed: u32) {
  _ = checked_ride<6>(rig.settings, conditions, seed, 400)
}

test "the rules hold with any settings, in small and large queues" (
  conditions: Conditions,
  seed: u32,
) {
  settings = random_settings(seed)
  _ = checked_ride<1>(settings, conditions, seed, 400)
  _ = checked_ride<6>(settings, conditions, seed, 400)
  _ = checked_ride<32>(settings, conditions, seed, 400)
}

// This judges by the wire alone, so it would catch a mistake that the model shares with the driver.
test "no frame starts while a more urgent one that a service has seen is still to go" (
  is_noisy: Bool,
  has_deadlines: Bool,
  has_records: Bool,
  drops_frames_when_off: Bool,
  seed: u32,
) {
  // A slow controller can start a frame between the start of a service and its withdrawal.
  conditions = Conditions {
    is_noisy,
    has_deadlines,
    has_records,
    has_slow_registers: false,
    has_slow_withdrawals: false,
    drops_frames_when_off,
  }

  ride = checked_ride<6>(random_settings(seed), conditions, seed, 400)
  wire = ride.world.bus.delivered.filter(transmission => transmission.sender != :other_node)
  for at, urgent in wire {
    ticket = urgent.frame.payload().be32(0) else panic("each frame carries its ticket")
    for earlier in wire[..at] {
      expect earlier.frame.id <= urgent.frame.id or earlier.start < ride.serviced_at[ticket]
    }
  }
}

// So does this. It's what README.md's limit on lateness rests on.
test "serviced on time, no frame starts once it's overdue, and each expiry is on time" (
  has_records: Bool,
  drops_frames_when_off: Bool,
  seed: u32,
) {
  conditions = Conditions {
    is_noisy: true,
    has_deadlines: true,
    has_records,
    has_slow_registers: false,
    has_slow_withdrawals: false,
    drops_frames_when_off,
  }

  var rng = random.stream(seed, 0), ride = Ride<32>(random_settings(seed), conditions, seed)
  for _ in 0..40 {
    if rng.chance(0.1) { ride.world.bus.add_noise(1us * rng.between(1, 9000)) }
    for _ in 0..rng.below(12) { ride.send_at_random(edit rng) }
    end = ride.world.bus.now + 1us * rng.between(1, 2000)
    while ride.world.bus.now < end {
      now = ride.world.bus.now
      earlier_count = ride.receipts.size
      ride.service()
      for receipt in ride.receipts[earlier_count..] {
        if receipt.outcome != :expired { continue }
        deadline = ride.deadlines[Int(receipt.ticket)] else panic("it has no deadline")
        expect deadline
          <= now
          < max(deadline, ride.serviced_at[Int(receipt.ticket)]) + longest_frame
      }

      _ = ride.world.bus.run_until(min(end, ride.wake_at else end))
    }
  }

  for transmission in ride.world.bus.delivered {
    ticket = transmission.frame.payload().be32(0) else panic("each frame carries its ticket")
    if ride.deadlines[ticket] is some(deadline) { expect transmission.start < deadline }
  }
}

// The rides above seldom have two outages in a row, or a whole one between two services.
test "the rules hold through one outage after another" (conditions: Conditions, seed: u32) {
  var rng = random.stream(seed, 0), ride = Ride<6>(random_settings(seed), conditions, seed)
  for _ in 0..30 {
    ride.send(ids[rng.below(ids.size)], :event)
    ride.service()

    // Up to two frames leave, and then there's enough noise to force the controller off.
    ride.world.pass(1us * rng.below(400))
    if rng.chance(0.3) { ride.service() }
    ride.world.bus.add_noise(8ms)
    ride.world.pass(8ms)

    // The first service plans a restart, the second makes it, and then the controller rejoins.
    for _ in 0..2 {
      ride.service()
      if ride.world.model.errors.wake_at() is some(time) {
        ride.world.pass(time - ride.world.bus.now)
      }
    }

    ride.world.pass(3ms)
  }
}

test "the rules hold whatever earlier drivers left in the controller" (
  conditions: Conditions,
  seed: u32,
) {
  var rng = random.stream(seed, 0), ride = Ride<6>(random_settings(seed), conditions, seed)
  for _ in 0..30 {
    if conditions.is_noisy and rng.chance(0.2) { ride.world.bus.add_noise(8ms) }

    // Some are replaced before their first service, or while they wait for the last one's frames.
    for _ in 0..rng.below(30) { ride.take_step(edit rng) }
    if rng.chance(0.3) { ride.finish_and_check() }
    ride.make_new_driver(random_settings(u32(rng.below(1000))))
  }
}

// This judges by the wire alone.
test "no frame of an old driver's starts after the new one's first service" (
  is_noisy: Bool,
  drops_frames_when_off: Bool,
  seed: u32,
) {
  conditions = Conditions {
    is_noisy,
    has_deadlines: true,
    has_records: true,
    has_slow_registers: false,
    has_slow_withdrawals: false,
    drops_frames_when_off,
  }

  var rng = random.stream(seed, 0), ride = Ride<6>(rig.settings, conditions, seed)
  for _ in 0..100 { ride.take_step(edit rng) }
  ride.make_new_driver(rig.settings)
  handed_over_at = ride.world.bus.now
  ride.service()
  for _ in 0..rng.below(100) { ride.take_step(edit rng) }
  ride.finish_and_check()
  for sent in ride.world.bus.delivered {
    expect sent.start < handed_over_at
      or sent.sender == :other_node
      or ride.world.is_this_drivers(sent)
  }
}

test "a long ride meets lost races, pauses, outages and every outcome" {
  conditions = Conditions {
    is_noisy: true,
    has_deadlines: each(false, true),
    has_records: each(false, true),
    has_slow_registers: true,
    has_slow_withdrawals: each(false, true),
    drops_frames_when_off: each(false, true),
  }

  match each(1, 6, 32) {
    1 => checked_ride<1>(random_settings(1), conditions, 1, 20_000).expect_variety()
    6 => checked_ride<6>(rig.settings, conditions, 1, 20_000).expect_variety()
    else => checked_ride<32>(random_settings(2), conditions, 1, 20_000).expect_variety()
  }
}

fn Ride.expect_variety<n>(self) {
  expect @world.lost_races >= 50 and @world.restarts >= 10
  expect @world.loads_in_a_pause >= 10 and @world.withdrawals_in_a_pause >= 10
  for outcome in Outcome.all {
    count = @receipts.count(receipt => receipt.outcome == outcome)
    if outcome == :expired and not @world.conditions.has_deadlines {
      expect count == 0
    } else {
      expect count >= 50
    }
  }

  if @world.conditions.has_deadlines and n > 4 { expect @backlogs >= 10 }
  if @world.conditions.has_records {
    expect @refused_records >= 10 and @evictions_by_records >= 10
  }
}
