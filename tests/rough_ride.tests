// Random rides, in which the bus keeps moving between any two of the driver's register accesses.
import random
import ../mailboxes { Outcome, Settings }
import ./awkward { Conditions }
import ./ride as rides { Ride, ids }
import ./rig

// An extended frame with four bytes.
const longest_frame = 240us

fn checked_ride<n>(
  settings: Settings,
  conditions: Conditions,
  seed: u32,
  step_count: Int,
) -> Ride<n> {
  var rng = random.stream(seed, 0), ride = Ride<n>(settings, conditions, seed)
  for _ in 0..step_count { ride.take_step(edit rng) }
  ride.finish_and_check()
  ride
}

// The delays are on the scale of a ride's noise, so that they both outlast it and end inside it.
fn random_settings(seed: u32) -> Settings {
  var rng = random.stream(seed, 2)
  Settings {
    last_critical: ids[rng.below(ids.size)],
    pause: 1us * rng.between(1, 3000),
    restart_delay: 1us * rng.between(1, 20_000),
    rejoin_poll: 1us * rng.between(1, 5000),
  }
}

test "the rules hold on any ride" (conditions: Conditions, seed: u32) {
  _ = checked_ride<6>(rig.settings, conditions, seed, 400)
}

test "the rules hold with any settings, in small and large queues" (
  conditions: Conditions,
  seed: u32,
) {
  settings = random_settings(seed)
  _ = checked_ride<1>(settings, conditions, seed, 400)
  _ = checked_ride<6>(settings, conditions, seed, 400)
  _ = checked_ride<32>(settings, conditions, seed, 400)
}

// This judges by the wire alone, so it would catch a mistake that the model shares with the driver.
test "no frame starts while a more urgent one that a service has seen is still to go" (
  conditions: Conditions,
  seed: u32,
) {
  ride = checked_ride<6>(random_settings(seed), conditions.made_prompt(), seed, 400)
  wire = ride.world.bus.delivered.filter(transmission => transmission.sender != :other_node)
  for at, urgent in wire {
    ticket = ride.world.ticket_of(urgent.frame) else panic("it isn't this driver's frame")
    for earlier in wire[..at] {
      expect earlier.frame.id <= urgent.frame.id or earlier.start < ride.serviced_at[ticket]
    }
  }
}

// This judges by the wire and the receipts, and is what README.md's limit on lateness rests on.
test "serviced on time, no frame starts once it's overdue, and each expiry is on time" (
  others: Conditions,
  seed: u32,
) {
  conditions = Conditions { ..others, is_noisy: true, has_deadlines: true }.made_prompt()
  var rng = random.stream(seed, 0), ride = Ride<32>(random_settings(seed), conditions, seed)
  for _ in 0..40 {
    if rng.chance(0.1) { ride.world.bus.add_noise(1us * rng.between(1, 9000)) }
    for _ in 0..rng.below(12) { ride.send_at_random(edit rng) }
    end = ride.world.bus.now + 1us * rng.between(1, 2000)
    while ride.world.bus.now < end {
      now = ride.world.bus.now
      receipt_count = ride.receipts.size
      ride.service()
      for receipt in ride.receipts[receipt_count..] {
        if receipt.outcome != :expired { continue }
        deadline = ride.deadlines[Int(receipt.ticket)] else panic("it has no deadline")
        expect deadline
          <= now
          < max(deadline, ride.serviced_at[Int(receipt.ticket)]) + longest_frame
      }

      _ = ride.world.bus.run_until(min(end, ride.wake_at else end))
    }
  }

  for transmission in ride.world.bus.delivered {
    ticket = ride.world.ticket_of(transmission.frame) else panic("it isn't this driver's frame")
    if ride.deadlines[ticket] is some(deadline) { expect transmission.start < deadline }
  }
}

// The rides above seldom have two outages in a row, or a whole one between two services.
test "the rules hold through one outage after another" (conditions: Conditions, seed: u32) {
  var rng = random.stream(seed, 0), ride = Ride<6>(random_settings(seed), conditions, seed)
  for _ in 0..30 {
    ride.send(ids[rng.below(ids.size)], :event)
    ride.service()

    // Up to two frames leave, and then there's enough noise to force the controller off.
    ride.world.pass(1us * rng.below(400))
    if rng.chance(0.3) { ride.service() }
    ride.world.bus.add_noise(8ms)
    ride.world.pass(8ms)

    // The first service plans a restart, the second makes it, and then the controller rejoins.
    for _ in 0..2 {
      ride.service()
      if ride.world.model.errors.wake_at() is some(time) {
        ride.world.pass(time - ride.world.bus.now)
      }
    }

    ride.world.pass(3ms)
  }
}

test "the rules hold whatever earlier drivers left in the controller" (
  conditions: Conditions,
  seed: u32,
) {
  var rng = random.stream(seed, 0), ride = Ride<6>(random_settings(seed), conditions, seed)
  for _ in 0..30 {
    if conditions.is_noisy and rng.chance(0.2) { ride.world.bus.add_noise(8ms) }

    // Some are replaced before their first service, or while they wait for the last one's frames.
    for _ in 0..rng.below(30) { ride.take_step(edit rng) }
    if rng.chance(0.3) { ride.finish_and_check() }
    ride.make_new_driver(random_settings(u32(rng.below(1000))))
  }
}

// This judges by the wire alone.
test "no frame of an old driver's starts after the new one's first service" (
  others: Conditions,
  seed: u32,
) {
  conditions = Conditions { ..others, has_deadlines: true, has_records: true }.made_prompt()
  var rng = random.stream(seed, 0), ride = Ride<6>(rig.settings, conditions, seed)
  for _ in 0..100 { ride.take_step(edit rng) }
  ride.make_new_driver(rig.settings)
  handed_over_at = ride.world.bus.now
  ride.service()
  for _ in 0..rng.below(100) { ride.take_step(edit rng) }
  ride.finish_and_check()
  for sent in ride.world.bus.delivered {
    expect sent.start < handed_over_at
      or sent.sender == :other_node
      or ride.world.is_this_drivers(sent.frame)
  }
}

test "a long ride meets lost races, pauses, outages and every outcome" {
  conditions = Conditions {
    is_noisy: true,
    has_deadlines: each(false, true),
    has_records: each(false, true),
    has_slow_registers: true,
    has_slow_withdrawals: each(false, true),
    drops_frames_when_off: each(false, true),
  }

  match each(1, 6, 32) {
    1 => checked_ride<1>(random_settings(1), conditions, 1, 20_000).expect_variety()
    6 => checked_ride<6>(rig.settings, conditions, 1, 20_000).expect_variety()
    else => checked_ride<32>(random_settings(2), conditions, 1, 20_000).expect_variety()
  }
}

fn Ride.expect_variety<n>(self) {
  expect @world.lost_races >= 50 and @world.restarts >= 10
  expect @world.loads_in_a_pause >= 10 and @world.withdrawals_in_a_pause >= 10
  for outcome in Outcome.all {
    count = @receipts.count(receipt => receipt.outcome == outcome)
    if outcome == :expired and not @world.conditions.has_deadlines {
      expect count == 0
    } else {
      expect count >= 50
    }
  }

  if @world.conditions.has_deadlines and n > 4 { expect @backlogs >= 10 }
  if @world.conditions.has_records {
    expect @refused_records >= 10 and @evictions_by_records >= 10
  }
}
