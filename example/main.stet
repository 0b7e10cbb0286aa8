import reeltape { Deck, Driver, ips_7_1_2 }
import reeltape/simulator { Rig }

// On a real deck, a timer does this every millisecond, with the real sensors and motors.
fn tick(edit driver: Driver, edit rig: Rig) { rig.step(driver.tick(rig.sensors())) }

fn main() {
  // This simulated deck has 360 m of tape on a 7-inch reel, and 5 m wound on to another.
  var rig = Rig.new(Deck {}, :seven_inch, 360.0, :seven_inch, 5.0)
  var driver = Driver.new(Deck {}, rig.sensors())

  // 1. The operator lifts the arm and holds the reels still, and lets go once the tape is loaded.
  rig.lift_arm()
  while not driver.is_stopped() { _ = driver.tick(rig.sensors()) }
  driver.load(left_hub: 28_000, right_hub: 28_000, left_full: 85_000, right_full: 85_000)

  // 2. Play until both reels are measured.
  driver.play(:forward, ips_7_1_2)
  while driver.is_loaded() and not driver.is_measured() { tick(edit driver, edit rig) }

  // 3. Play from 20 m to 22 m, and record while the signal is on.
  driver.play_passage(20_000_000, 22_000_000, ips_7_1_2)
  var recorded_ms = 0
  while driver.goal is not :stop or not driver.is_stopped() {
    tick(edit driver, edit rig)
    if driver.is_recording() { recorded_ms += 1 }  // Keep this millisecond of sound.
  }

  // 4. Read the report.
  report = driver.passage_report() else return
  seconds = F64(recorded_ms) / 1000.0
  Console.print("{report.status}, with {seconds.to_fixed(1)} s recorded, and {driver.state}")
}
