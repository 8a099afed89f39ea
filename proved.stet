// This file is only here for its claim, which can't be checked without a particular controller.
import ./can { Controller, Frame }
import ./mailboxes { Driver, Kind, Settings }
import ./simulator { Bus }

pub fn use_whole_driver(settings: Settings, edit bus: Bus, frame: Frame, kind: Kind) {
  claim never allocates

  var driver = Driver<32>(settings)
  accepted = driver.send(frame, kind)
  _ = driver.send_record(frame.id, [frame.payload(), [1, 2], []], deadline: 1ms)
  _ = with Controller = edit bus { driver.service(0s) }
  _ = driver.cancel(accepted.ticket)
}
