import reeltape { Deck, State, Torques }
import ../simulator { ReelSize, Rig }
import ./bench { Bench, loaded, threaded }

test "every size of reel, empty or full, is caught gently and held at the set tension" {
  size = each(ReelSize.all)
  var bench = Bench.new(threaded(size, size, each(0.01, 0.99)))
  bench.load(arm: each(0.26, 0.74))
  expect bench.driver.is_loaded() and bench.driver.is_stopped()
  expect (bench.rig.arm_tension() - 0.5).abs() < 0.01
  expect bench.rig.peak_tension < 0.75 and bench.rig.position.abs() < 0.002
}

test "a full reel of 2-inch tape is caught too, though it's forty times as heavy as was assumed" {
  deck = Deck { tape_width: 50_800, max_torque: 2_000_000 }
  full = ReelSize.fourteen_inch.capacity(35e-6)
  (left, right) = each((full, 20.0), (20.0, full))
  var bench = Bench.new(Rig.new(deck, :fourteen_inch, left, :fourteen_inch, right))
  bench.load(arm: each(0.26, 0.5, 0.74))
  expect bench.driver.state == :ready and bench.rig.peak_tension < 0.75
}

test "a tape at rest stays at rest" {
  var bench = loaded(threaded(:three_inch, :fourteen_inch))
  for _ in 0..10_000 {
    bench.tick()
    expect bench.driver.is_stopped()
  }
}

test "loading needs a lifted arm, still reels, and no tape loaded already" {
  var bench = Bench.new(threaded(:five_inch, :five_inch))
  bench.hold_arm_at(each(0.0, 0.2, 0.8))
  expect bench.driver.load(22_000, 22_000) fails :arm_not_lifted

  bench.rig.lift_arm()
  bench.run(40ms)
  expect bench.driver.load(22_000, 22_000) fails :still_moving

  bench.load()
  expect bench.driver.load(22_000, 22_000) fails :already_loaded
}

// The full reel's radius is 85 mm, which is 3.3 times the first hub and 4.25 times the second.
test "a reel of over four times its hub's radius isn't taken on" {
  (hub, state) = each((26_000, State.ready), (20_000, State.halted(:stuck)))
  full = ReelSize.seven_inch.capacity(35e-6)
  is_left = each(true, false)
  (left, right) = if is_left { (full, 2.0) } else { (2.0, full) }
  var bench = Bench.new(Rig.new(Deck {}, :seven_inch, left, :seven_inch, right))
  bench.hold_arm_at(0.5)
  if is_left { bench.driver.load(hub, 28_000) } else { bench.driver.load(28_000, hub) }
  bench.run(10s)
  expect bench.driver.state == state
}

test "unloading lets the tension go, and isn't a fault" {
  var bench = loaded(threaded(:five_inch, :seven_inch))
  bench.driver.unload()
  bench.run(5s)
  expect bench.driver.state == :unloaded and bench.rig.arm_tension() == 0.0
  expect bench.torques == Torques { left: 0, right: 0 }
}

test "unloading two 14-inch reels doesn't spill their tape" {
  var bench = loaded(threaded(:fourteen_inch, :fourteen_inch))
  bench.driver.unload()
  bench.run(10s)
  expect bench.rig.slack() < 0.05
}

test "tape that has slid back stands still for a fifth of a second before it's drawn forward" {
  var bench = Bench.new(Rig.new(Deck {}, :seven_inch, 360.0, :seven_inch, 2.0))
  bench.begin_loading()
  positions = bench.record(5s)
  farthest = positions.min() else panic("there are no positions")
  expect farthest < -0.002 and positions.count(position => position - farthest <= 0.00025) >= 200
  expect bench.driver.state == :ready
}

// With no stop in the middle, the quickest of these would take 0.6 s.
test "the stop adds less than half a second to a load, counted from when the operator lets go" {
  size = each(ReelSize.all)
  var bench = Bench.new(threaded(size, size, share: each(0.1, 0.9)), drag: each(0.06, 0.25))
  bench.begin_loading(arm: each(0.3, 0.5, 0.7))
  bench.hold(each(0s, 1s, 2s))
  bench.run(1100ms)
  expect bench.driver.state == :ready and bench.rig.position.abs() < 0.001
}
