// A session on the simulated deck: a 7-inch reel of old tape, wound on to an empty 10-inch one.

import reeltape { Deck, Driver, ips_7_1_2 }
import reeltape/simulator { Rig }

data Session { rig: Rig, driver: Driver, ticks: Int = 0 }

fn main() {
  var rig = Rig.new(Deck {}, :seven_inch, 360.0, :ten_inch, 1.5)
  sensors = rig.sensors()
  var session = Session { rig, driver: Driver.new(Deck {}, sensors) }
  Console.print("   time   position       speed  tension  remaining")

  session.load()
  session.driver.wind(:forward) catch refusal { session.report("wind refused: {refusal}") }

  session.driver.play(:forward, ips_7_1_2)
  session.run_until(driver => driver.is_measured())
  left = session.driver.left_reel().radius
  right = session.driver.right_reel().radius
  session.report("playing has measured radii of {left / 1000} mm and {right / 1000} mm")

  session.driver.wind(:forward)
  for _ in 0..3 {
    session.run(30s)
    session.report("winding")
  }

  session.finish()
  session.report("parked, with {session.rig.left.tape.to_fixed(1)} m still on the left reel")

  session.driver.locate(300_000_000)
  session.report("locating 300 m")
  session.finish()
  session.report("located")

  session.driver.play(:forward, ips_7_1_2)
  session.run(5s)
  session.report("playing, and the tape starts to stick to the heads")
  session.rig.head_drag = 0.6
  session.finish()
  session.report("{session.driver.state}")

  session.rig.head_drag = 0.06
  session.load()
  session.driver.play(:backward, ips_7_1_2)
  session.run_until(driver => driver.is_measured())
  session.driver.wind(:backward)
  session.run(20s)
  session.report("rewinding, and a splice parts")
  session.rig.part_splice()
  session.finish()
  session.report("{session.driver.state}")

  Console.print("The highest tension was {session.rig.peak_tension.to_fixed(2)} N.")
}

// On hardware, a 1 kHz timer would do just this.
fn Session.tick(edit self) {
  @rig.step(@driver.tick(@rig.sensors()))
  @ticks += 1
}

fn Session.run(edit self, time: Duration) {
  for _ in 0..time.ms() { @tick() }
}

fn Session.run_until(edit self, is_done: fn(Driver) -> Bool) {
  while not is_done(@driver) { @tick() }
}

fn Session.finish(edit self) {
  @run_until(driver => driver.goal is :stop and driver.is_stopped())
}

// The operator lifts the arm and holds the reels still. The tape counter carries on from before.
fn Session.load(edit self) {
  @rig.lift_arm()
  for _ in 0..250 { _ = @driver.tick(@rig.sensors()) }
  @driver.load(@rig.left.size.hub_radius(), @rig.right.size.hub_radius(), @driver.position())
  @run_until(driver => driver.state is not :settling)
  @report("loaded")
}

fn Session.report(self, event: Str) {
  remaining = @driver.time_remaining().map(time => "{time.float_seconds().to_fixed(1)} s") else "-"
  columns = [
    "{(F64(@ticks) / 1000.0).to_fixed(1)} s".pad_start(7),
    "{(F64(@driver.position()) / 1e6).to_fixed(3)} m".pad_start(10),
    "{@driver.velocity() / 1000} mm/s".pad_start(11),
    "{@rig.arm_tension().to_fixed(2)} N".pad_start(8),
    remaining.pad_start(10),
  ]
  Console.print("{columns.join(" ")}  {event}")
}
