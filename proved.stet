// This file is only here for what it has proved. No program imports it.

// This covers the driver at each capacity below. In mailboxes.stet, it would also have each user's
// release prove the guards again at their own capacity, which fails for those that need claims.
must only panic explicitly

import ./can { Controller, Frame }
import ./mailboxes { Driver, Kind, Settings }
import ./simulator { Bus }

// This claim can't be checked without a particular controller.
pub fn use_usual_driver(settings: Settings, edit bus: Bus, frame: Frame, kind: Kind) {
  claim never allocates

  use_whole_driver<32>(settings, edit bus, frame, kind)
}

pub fn use_other_capacities(settings: Settings, edit bus: Bus, frame: Frame, kind: Kind) {
  use_whole_driver<1>(settings, edit bus, frame, kind)
  use_whole_driver<3>(settings, edit bus, frame, kind)
  use_whole_driver<16>(settings, edit bus, frame, kind)
  use_whole_driver<256>(settings, edit bus, frame, kind)
  use_whole_driver<4096>(settings, edit bus, frame, kind)
  use_whole_driver<65_536>(settings, edit bus, frame, kind)
}

fn use_whole_driver<n>(settings: Settings, edit bus: Bus, frame: Frame, kind: Kind) {
  var driver = Driver<n>(settings)
  accepted = driver.send(frame, kind)
  _ = driver.send_record(frame.id, [frame.payload(), [1, 2], []], deadline: 1ms)
  _ = with Controller = edit bus { driver.service(0s) }
  _ = driver.cancel(accepted.ticket)
}
