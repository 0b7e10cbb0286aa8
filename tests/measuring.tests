import reeltape { ips_15, ips_7_1_2 }
import ../simulator { ReelSize }
import ../units { Direction }
import ./bench { Bench, loaded, measured, threaded }

test "a turn of each reel measures its radius to a fiftieth of a millimeter" {
  left = each(ReelSize.all)
  right = each(ReelSize.three_inch, ReelSize.fourteen_inch)
  var bench = loaded(threaded(left, right, share: each(0.1, 0.9)))
  bench.driver.play(each(Direction.all), ips_15)
  for _ in 0..8000 {
    bench.tick()
    if bench.driver.is_measured() { break }
  }

  expect bench.driver.is_measured()

  // It's the average over the last whole turn, so it's up to one and a half layers of 35 µm old.
  tolerance = 20.0 + 1.5 * 35.0
  expect (F64(bench.driver.left_reel().radius) - bench.rig.left.radius * 1e6).abs() < tolerance
  expect (F64(bench.driver.right_reel().radius) - bench.rig.right.radius * 1e6).abs() < tolerance
}

test "the smaller reel's turn isn't enough" {
  var bench = loaded(threaded(:three_inch, :ten_inch))
  bench.driver.play(:forward, ips_7_1_2)
  bench.run(2200ms)
  expect bench.driver.left_reel().is_measured and not bench.driver.right_reel().is_measured
  expect not bench.driver.is_measured()
}

test "loading a tape gives a first guess at its reels" {
  bench = loaded(threaded(:fourteen_inch, :fourteen_inch, share: 0.1))
  expect not bench.driver.left_reel().is_measured
  expect (F64(bench.driver.left_reel().radius) * 1e-6 / bench.rig.left.radius - 1.0).abs() < 0.1
}

test "loading gives the right reel's radius to an eighth, however much the heads drag" {
  var bench = Bench.new(
    threaded(:five_inch, each(ReelSize.all), share: each(0.01, 0.2, 0.99)),
    drag: each(0.0, 0.12, 0.25),
  )
  bench.load(arm: each(0.26, 0.74))
  expect bench.driver.state == :ready and not bench.driver.right_reel().is_measured
  expect (F64(bench.driver.right_reel().radius) * 1e-6 / bench.rig.right.radius - 1.0).abs() < 0.125
  expect bench.rig.position.abs() < 0.003
}

test "the reels may have been changed, so loading forgets what was measured" {
  var bench = measured(threaded(:five_inch, :five_inch))
  bench.driver.unload()
  expect not bench.driver.is_measured()

  bench.load()
  expect not bench.driver.is_measured()
}

test "a reel that's smaller than the hub that it was said to have halts the driver" {
  var bench = loaded(threaded(:five_inch, :five_inch, share: 0.1))
  bench.driver.unload()
  bench.hold_arm_at(0.5)
  bench.driver.load(22_000, 35_000)
  bench.driver.play(:forward, ips_7_1_2)
  bench.run(6s)
  expect bench.driver.state == :halted(:wrong_size) and bench.driver.is_stopped()
}

test "a reel whose counter has died halts the driver" {
  var bench = measured(threaded(:five_inch, :five_inch))
  dead = bench.rig.sensors().left
  bench.driver.play(:forward, ips_15)
  for _ in 0..8000 {
    var sensors = bench.rig.sensors()
    sensors.left = dead
    bench.rig.step(bench.driver.tick(sensors))
  }

  expect bench.driver.state == :halted(:wrong_size)
}
