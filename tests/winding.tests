import reeltape { Deck, ips_7_1_2 }
import ../simulator { ReelSize, Rig }
import ./bench { Bench, measured, threaded }

test "winding and locating are refused until both reels have been measured" {
  var bench = Bench.new(threaded(:three_inch, :ten_inch))
  expect bench.driver.wind(:forward) fails :not_loaded
  expect bench.driver.locate(0) fails :not_loaded

  bench.load()
  bench.driver.play(:forward, ips_7_1_2)
  while not bench.driver.left_reel().is_measured or not bench.driver.right_reel().is_measured {
    expect bench.driver.wind(:forward) fails :not_measured
    expect bench.driver.locate(0) fails :not_measured
    expect bench.driver.goal == :play(:forward, ips_7_1_2)
    bench.tick()
  }

  bench.driver.wind(:forward)
  bench.run(10s)
  expect bench.driver.velocity() == 3_000_000
}

test "winding and locating keep to the deck's own speed" {
  var bench = measured(Rig.new(Deck { wind_speed: 1_000_000 }, :five_inch, 99.0, :five_inch, 9.0))
  if each(true, false) { bench.driver.wind(:forward) } else { bench.driver.locate(50_000_000) }
  bench.run(15s)
  expect bench.driver.velocity() == 1_000_000
}

test "every pair of reels winds to the end and back, with the tension held all the way" {
  var bench = measured(Rig.new(Deck {}, each(ReelSize.all), 60.0, each(ReelSize.all), 0.8))
  bench.driver.wind(:forward)
  _ = bench.finish()
  expect bench.driver.state == :ready and 0.5 < bench.rig.left.tape < 4.0

  bench.driver.wind(:backward)
  _ = bench.finish()
  expect bench.driver.state == :ready and 0.4 < bench.rig.right.tape < 0.8
  expect not bench.rig.is_parted and bench.rig.peak_tension < 0.8
}

test "a tape that turns twice as thick on the way is still stopped before its end" {
  var bench = measured(Rig.new(Deck {}, :seven_inch, 200.0, :seven_inch, 2.0, thickness: 52e-6))

  // This winds thin tape over thick, and then winds it all back.
  bench.driver.wind(:forward)
  while bench.rig.right.tape < 30.0 { bench.tick() }
  bench.rig.thickness = 26e-6
  while bench.rig.right.tape < 150.0 { bench.tick() }
  bench.driver.stop()
  _ = bench.finish()

  bench.driver.unload()
  bench.load()
  bench.measure()
  bench.driver.wind(:backward)
  while bench.rig.right.tape > 30.0 { bench.tick() }
  bench.rig.thickness = 52e-6
  _ = bench.finish()
  expect bench.driver.state == :ready and 0.5 < bench.rig.right.tape < 1.5
}

test "locating lands within half a millimeter, near or far and either way" {
  var bench = measured(threaded(each(ReelSize.five_inch, ReelSize.fourteen_inch), :seven_inch))
  for target in [30_000_000, 30_004_000, -12_345_678, 0] {
    bench.driver.locate(target)
    _ = bench.finish()
    expect bench.driver.state == :ready and (bench.driver.position() - target).abs() < 500
  }
}

test "a place that's too near to stop at is passed, and come back to" {
  var bench = measured(threaded(:seven_inch, :seven_inch))
  bench.driver.wind(:forward)
  bench.run(8s)
  target = bench.driver.position() + 100_000
  bench.driver.locate(target)
  bench.run(1s)
  expect bench.driver.position() > target + 1_000_000

  _ = bench.finish()
  expect (bench.driver.position() - target).abs() < 500
}

test "locating past the end parks the tape at its end" {
  var bench = measured(threaded(:three_inch, :three_inch))
  bench.driver.locate(each(50_000_000_000, -50_000_000_000))
  _ = bench.finish()
  expect bench.driver.state == :ready
  expect 0.5 < min(bench.rig.left.tape, bench.rig.right.tape) < 1.5
}

test "a splice that parts at full speed stops both reels" {
  var bench = measured(threaded(each(ReelSize.five_inch, ReelSize.fourteen_inch), :ten_inch))
  bench.driver.wind(each(:forward, :backward))
  bench.run(10s)
  expect bench.driver.velocity().abs() == 3_000_000

  bench.rig.part_splice()
  bench.run(25ms)
  expect bench.driver.state == :halted(:arm_collapsed) and bench.driver.velocity() == 0
  bench.run(3s)
  expect bench.rig.left.spin == 0.0 and bench.rig.right.spin == 0.0
  expect bench.driver.wind(:forward) fails :not_loaded
}

test "a splice that parts in a wind spills about 3.4 m from a 14-inch reel" {
  var bench = measured(Rig.new(Deck {}, :fourteen_inch, 360.0, :fourteen_inch, 5.0))
  bench.driver.wind(:forward)
  bench.run(8s)
  on_left = bench.rig.left.tape
  bench.rig.part_splice()
  bench.run(4s)
  expect bench.driver.state == :halted(:arm_collapsed)
  expect 3.3 < on_left - bench.rig.left.tape < 3.5
}

test "a whole 14-inch reel winds through, though each reel's inertia changes by more than twice" {
  set_time_limit(120s)
  var bench = measured(threaded(:fourteen_inch, :fourteen_inch, share: 0.001))
  bench.driver.wind(:forward)
  _ = bench.finish()
  expect bench.driver.state == :ready and 2.0 < bench.rig.left.tape < 4.0
  expect bench.rig.peak_tension < 0.65
}
