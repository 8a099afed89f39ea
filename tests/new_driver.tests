import ./rig { brake, trip }
import ./timed { Timed }

// Makes the old driver's first service, and replaces it at 50 microseconds.
fn Timed.hand_over<n>(edit self) {
  @service()
  @run_until(50us)
  @make_new_driver()
}

test "a new driver's brake follows the old one's frame, and is reported once it has left" {
  var rig = Timed<32> {}
  rig.send(trip)
  rig.hand_over()
  rig.send(brake)
  rig.service()
  rig.run_until(1s)
  expect rig.arrivals() == [(trip, 130us), (brake, 260us)]
  expect rig.results == [(0, :sent, 260us)]
}
