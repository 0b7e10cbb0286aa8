// Times the driver on the longest tape there is: a 14-inch reel of 9 µm tape, wound to its end and
// back. The session is recorded on the simulated deck and then replayed, so only the driver is
// timed.

import reeltape { Deck, Driver, Sensors, ips_7_1_2 }
import reeltape/simulator { ReelSize, Rig }

const thickness = 9e-6

type Stage = holding | measuring | winding | rewinding | done

fn main() {
  length = ReelSize.fourteen_inch.capacity(thickness)
  var rig = Rig.new(Deck {}, :fourteen_inch, length - 1.0, :fourteen_inch, 1.0, thickness)
  recording = record(edit rig)
  Console.print("{length.round()} m of tape, {recording.size.with_commas()} ticks")
  Console.print("highest tension: {rig.peak_tension.to_fixed(2)} N")
  Console.print("back at: {(rig.position * 1000.0).to_fixed(1)} mm")

  start = Clock.monotonic_micros()
  effort = replay(recording)
  micros = Clock.monotonic_micros() - start
  Console.print("mean torque: {effort / recording.size / 2} µN·m")
  Console.print("time for a tick: {micros * 1000 / recording.size} ns")
}

fn record(edit rig: Rig) -> List<Sensors> {
  rig.lift_arm()
  var recording: List<Sensors> = [rig.sensors()]
  var driver = Driver.new(Deck {}, recording[0]), stage = Stage.holding
  while stage is not :done {
    sensors = rig.sensors()
    recording.push(sensors)
    torques = driver.tick(sensors)
    if stage is not :holding { rig.step(torques) }
    stage = operate(edit driver, stage)
  }

  recording
}

// Returns the sum of the torques, so that none of the work can be optimized away.
fn replay(recording: [Sensors]) -> Int {
  var driver = Driver.new(Deck {}, recording[0]), stage = Stage.holding, effort = 0
  for sensors in recording[1..] {
    torques = driver.tick(sensors)
    effort += torques.left.abs() + torques.right.abs()
    stage = operate(edit driver, stage)
  }

  effort
}

// Gives the next command once the last one has done its job.
fn operate(edit driver: Driver, stage: Stage) -> Stage {
  is_idle = driver.goal is :stop and driver.is_stopped()
  match stage {
    :holding if is_idle => {
      driver.load(57_000, 57_000)
      driver.play(:forward, ips_7_1_2)
      :measuring
    }
    :measuring if driver.is_measured() or is_idle => {
      driver.wind(:forward)
      :winding
    }
    :winding if is_idle => {
      driver.locate(0)
      :rewinding
    }
    :rewinding if is_idle => :done
    else => stage
  }
}
