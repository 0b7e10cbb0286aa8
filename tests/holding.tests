// The operator has two seconds after `load` to let go of the reels.

import random
import reeltape { Deck, Sensors, State, ips_7_1_2 }
import ../simulator { Reel, Rig }
import ./bench { Bench, any_loading, usual_drag }

fn held_for(time: Duration, drag: F64 = usual_drag) -> Bench {
  var bench = Bench.new(Rig.new(Deck {}, :seven_inch, 360.0, :seven_inch, 2.0), drag)
  bench.begin_loading()
  bench.hold(time)
  bench
}

test "sound tape isn't called stuck if the operator lets go late" {
  var bench = held_for(each(300ms, 1s, 1900ms))
  bench.run(5s)
  expect bench.driver.state == :ready

  bench.play_until_measured()
  expect bench.driver.is_measured() and bench.rig.peak_tension < 1.0
}

test "tape that's stuck from before the loading is still stopped gently" {
  var bench = held_for(1s, drag: 50.0)
  bench.run(5s)
  if bench.driver.is_loaded() { bench.driver.play(:forward, ips_7_1_2) }
  bench.run(3s)
  expect bench.driver.state == :halted(:stuck) and bench.rig.peak_tension < 1.5
}

// A hand cancels whatever the motor does, and takes the tape's pull. Returns the sum, in µN·m.
fn steady(edit reel: Reel, tension: F64) -> Int {
  reel.torque = tension * reel.radius
  (reel.torque * 1e6).to_int() else panic("the simulation has diverged")
}

// The operator lets go of each reel after its own number of ticks. Nothing may start before then.
fn let_go(edit bench: Bench, left_after: Int, right_after: Int) {
  for tick in 0..max(left_after, right_after) {
    var torques = bench.driver.tick(bench.rig.sensors())
    tension = bench.rig.arm_tension()
    if tick < left_after { torques.left = steady(edit bench.rig.left, tension) }
    if tick < right_after { torques.right = steady(edit bench.rig.right, tension) }
    if tick >= min(left_after, right_after) { bench.rig.step(torques) }
    expect bench.driver.state == :settling and bench.driver.velocity() == 0
  }
}

test "any tape waits for both reels to be let go, together or apart, and then plays" {
  set_time_limit(120s)
  var rng = random.new(each(0..300))
  var bench = any_loading(edit rng)
  bench.driver.play(:forward, ips_7_1_2)
  left_after = min(rng.below(2400), 2000)
  right_after = if rng.below(2) == 0 { left_after } else { min(rng.below(2400), 2000) }
  let_go(edit bench, left_after, right_after)
  for _ in 0..6000 {
    if bench.driver.velocity() == ips_7_1_2 { break }
    bench.tick()
  }

  expect bench.driver.velocity() == ips_7_1_2
  bench.run(2s)
  expect bench.driver.state == :ready and bench.rig.peak_tension < 1.0
}

test "a collapsed or tight arm halts the driver at once, while the reels are still held" {
  var bench = held_for(each(0s, 1s, 1999ms))
  (arm, state) =
    each((u16(4095), State.halted(:arm_collapsed)), (u16(61_440), State.halted(:stuck)))
  _ = bench.driver.tick(Sensors { ..bench.rig.sensors(), arm })
  expect bench.driver.state == state
}
