import ./rig { Rig, battery, brake, speed }

test "backing off rides out noise that would otherwise force the controller off in 5 ms" {
  var rig = Rig {}
  rig.bus.add_noise(100ms)
  rig.send([speed, battery])
  for _ in 0..120 {
    rig.run(1ms)
    expect not rig.is_bus_off()
  }

  expect rig.delivered() == [speed, battery]
}

test "the brake goes out at once in the middle of a pause" {
  var rig = Rig {}
  rig.bus.add_noise(70ms)
  rig.send([speed])
  rig.run(70ms)
  rig.send([brake])
  rig.run(1ms)
  expect rig.delivered() == [brake] and rig.bus.delivered[0].start == 70ms
}
