// A driver wired to a simulated deck, for the other tests.

import reeltape { Deck, Driver, Torques }
import ../simulator { ReelSize, Rig }

pub data Bench { rig: Rig, driver: Driver, torques: Torques = Torques { left: 0, right: 0 } }

// The tape is threaded and slack, and the driver has just been switched on.
pub fn Bench.new(take rig: Rig) -> Bench {
  var wired = rig
  driver = Driver.new(wired.deck, wired.sensors())
  Bench { rig: wired, driver }
}

pub fn Bench.tick(edit self) {
  @torques = @driver.tick(@rig.sensors())
  @rig.step(@torques)
}

pub fn Bench.run(edit self, time: Duration) {
  for _ in 0..time.ms() { @tick() }
}
