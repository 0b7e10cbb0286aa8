import random
import reeltape { Deck, Sensors, State, Torques, ips_7_1_2 }
import ../simulator { Reel, ReelSize, Rig }
import ./bench { Bench, any_size, loaded, measured, press_a_button, threaded }

test "reels that are spinning when the driver starts are braked to a stop" {
  var bench = Bench.new(Rig.new(Deck { friction: 100 }, :five_inch, 100.0, :seven_inch, 100.0))
  bench.rig.part_splice()
  bench.rig.left.spin = -60.0
  bench.rig.right.spin = 50.0
  bench.run(2s)
  expect bench.driver.is_stopped()
  expect bench.rig.left.spin == 0.0 and bench.rig.right.spin == 0.0
}

test "a splice that parts at rest halts the driver, and the tape can be loaded again" {
  var bench = loaded(threaded(:seven_inch, :ten_inch))
  bench.rig.part_splice()
  bench.run(1s)
  expect bench.driver.state == :halted(:arm_collapsed) and bench.driver.is_stopped()
  expect bench.driver.load(28_000, 57_000) fails :arm_not_lifted

  bench.load()
  expect bench.driver.state == :ready
}

test "an arm in the last sixteenth of its travel halts the driver in that tick, and no sooner" {
  var bench = loaded(threaded(:seven_inch, :seven_inch))
  bench.driver.play(:forward, ips_7_1_2)
  bench.run(1s)
  (arm, state) = each(
    (u16(4095), State.halted(:arm_collapsed)),
    (u16(4096), State.ready),
    (u16(61_439), State.ready),
    (u16(61_440), State.halted(:stuck)),
  )
  _ = bench.driver.tick(Sensors { ..bench.rig.sensors(), arm })
  expect bench.driver.state == state
}

test "a roller that's over 20 mm out of step halts the driver in that tick, either way" {
  var bench = loaded(threaded(:seven_inch, :seven_inch))
  (millimeters, state) = each((19, State.ready), (21, State.halted(:stuck)))
  var sensors = bench.rig.sensors()
  sensors.roller +%= u16.wrap(each(1, -1) * millimeters * 40)
  _ = bench.driver.tick(sensors)
  expect bench.driver.state == state
}

test "a roller that stops counting at full speed halts the driver within 20 mm" {
  var bench = measured(threaded(:seven_inch, :seven_inch))
  bench.driver.wind(each(:forward, :backward))
  bench.run(5s)
  roller = bench.rig.sensors().roller
  for _ in 0..8 {
    bench.rig.step(bench.driver.tick(Sensors { ..bench.rig.sensors(), roller }))
  }

  expect bench.driver.state == :halted(:stuck)
}

test "the counter keeps counting while the reels brake after a fault" {
  var bench = measured(threaded(:ten_inch, :ten_inch))
  bench.driver.wind(:forward)
  bench.run(5s)
  _ = bench.driver.tick(Sensors { ..bench.rig.sensors(), arm: 0 })
  at_fault = bench.rig.position
  _ = bench.finish()
  expect bench.rig.position > at_fault + 0.5
  expect (F64(bench.driver.position()) * 1e-6 - bench.rig.position).abs() < 0.001
}

test "heavy reels that are swapped for light ones aren't braked as if they were still heavy" {
  var bench = measured(threaded(:fourteen_inch, :fourteen_inch))
  bench.driver.unload()
  _ = bench.finish()

  // The counters carry on from where they were.
  light = Rig.new(Deck {}, :three_inch, 1.0, :three_inch, 1.0)
  bench.rig.left = Reel { ..light.left, angle: bench.rig.left.angle, spin: 5.0 }
  bench.rig.right = Reel { ..light.right, angle: bench.rig.right.angle, spin: 5.0 }
  bench.rig.part_splice()
  for _ in 0..1000 {
    bench.tick()
    expect min(bench.rig.left.spin, bench.rig.right.spin) > -0.5
  }

  expect bench.driver.is_stopped()
}

fn expect_at_rest(bench: Bench) {
  expect bench.driver.is_stopped() and bench.torques == Torques { left: 0, right: 0 }
  expect bench.rig.left.spin == 0.0 and bench.rig.right.spin == 0.0
}

// Until it has collapsed, the falling arm looks like tape that the left reel is paying out.
test "a splice that parts at the start of the first play stops both reels" {
  var bench = loaded(Rig.new(Deck {}, :three_inch, 90.0, :seven_inch, 160.0))
  bench.driver.play(:forward, ips_7_1_2)
  bench.run(each(200ms, 250ms, 300ms, 350ms))
  bench.rig.part_splice()
  bench.run(3s)
  expect bench.driver.state == :halted(:arm_collapsed)
  expect_at_rest(bench)
}

// Any reels, at any moment from the loading on. The estimates are at their worst early.
fn interrupted_session(edit rng: random.Rng) -> Bench {
  left = any_size(edit rng)
  right = any_size(edit rng)
  on_left = 20.0 + (left.capacity(35e-6) - 20.0) * rng.float()
  on_right = 20.0 + (right.capacity(35e-6) - 20.0) * rng.float()
  var bench = Bench.new(Rig.new(Deck {}, left, on_left, right, on_right))
  bench.rig.head_drag = 0.06 + 0.19 * rng.float()
  bench.begin_loading(arm: 0.26 + 0.48 * rng.float())
  bench.run(Duration.from_ms(rng.below(1 << (7 + rng.below(6)))))

  for _ in 0..rng.below(4) {
    press_a_button(edit bench.driver, edit rng)
    bench.run(Duration.from_ms(rng.below(1 << (7 + rng.below(7)))))
  }

  bench
}

test "a splice that parts is reported as such, and both reels come to rest, whenever that is" {
  set_time_limit(120s)
  var rng = random.new(each(0..600))
  var bench = interrupted_session(edit rng)
  bench.rig.part_splice()
  bench.run(3s)
  expect bench.driver.state == :halted(:arm_collapsed)
  expect_at_rest(bench)
}

// Lifting a reel off while it's still turning is one way for the estimate to be far too heavy.
test "both reels come to rest, however much lighter they are than the driver believes" {
  set_time_limit(120s)
  deck = each(Deck {}, Deck { counts_per_turn: 4096 }, Deck { max_torque: 2_000_000 })
  believed = each(ReelSize.all)
  half = believed.capacity(35e-6) / 2.0
  var bench = loaded(Rig.new(deck, believed, half, believed, half))
  bench.driver.play(each(:forward, :backward), ips_7_1_2)
  bench.run(2s)
  bench.rig.part_splice()
  bench.run(30ms)

  real = each(ReelSize.all.filter(size => size.inertia <= believed.inertia))
  empty = Rig.new(deck, real, 1.0, real, 1.0)
  bench.rig.left = Reel { ..empty.left, angle: bench.rig.left.angle, spin: bench.rig.left.spin }
  bench.rig.right = Reel { ..empty.right, angle: bench.rig.right.angle, spin: bench.rig.right.spin }
  bench.run(2s)
  expect_at_rest(bench)
}

// The arm's spring pulls on both reels once the motors stop holding them.
test "letting go of a resting tape spills little of it, for any reason and on any reels" {
  set_time_limit(120s)
  var rng = random.new(each(0..100))
  var bench = interrupted_session(edit rng)
  bench.driver.stop()
  _ = bench.finish()
  if each(true, false) {
    bench.driver.unload()
  } else {
    bench.rig.step(bench.driver.tick(Sensors { ..bench.rig.sensors(), arm: 65_535 }))
  }

  bench.run(3s)
  expect bench.rig.slack() < 0.05
  expect_at_rest(bench)
}

test "a splice that parts as the tape is loaded isn't reported as sticking" {
  var bench = Bench.new(Rig.new(Deck {}, :three_inch, 90.0, :seven_inch, 160.0))
  bench.begin_loading()
  bench.run(each(20ms, 40ms, 60ms, 80ms, 100ms))
  bench.rig.part_splice()
  bench.run(3s)
  expect bench.driver.state == :halted(:arm_collapsed)
}
