import math { tau }
import reeltape { Deck, ips_30, ips_7_1_2 }
import ../simulator { Reel, ReelSize, Rig }
import ./bench { Bench }

fn turns_on(reel: Reel) -> F64 { reel.tape / (tau * reel.size.hub) }

test "playing parks the tape a few turns from its end, whatever its reel and thickness" {
  size = each(ReelSize.three_inch, ReelSize.seven_inch, ReelSize.ten_inch)
  thickness = each(12e-6, 35e-6, 70e-6)
  var bench = Bench.new(Rig.new(Deck {}, size, 25.0, :seven_inch, 50.0, thickness))
  bench.load()
  bench.driver.play(:forward, ips_30)
  _ = bench.finish()
  expect bench.driver.state == :ready and not bench.rig.is_parted

  // It aims for 0.3 mm. Until the thickness is known, it may stop up to 1.5 layers of 60 µm early.
  expect 0.00025 < turns_on(bench.rig.left) * thickness < 0.00039
}

test "a parked tape goes no farther, but it can go back" {
  var bench = Bench.new(Rig.new(Deck {}, :five_inch, 50.0, :five_inch, 4.0))
  bench.load()
  bench.driver.play(:backward, ips_7_1_2)
  _ = bench.finish()
  parked = bench.driver.position()
  bench.driver.play(:backward, ips_30)
  bench.run(1s)
  expect bench.driver.goal == :stop and (bench.driver.position() - parked).abs() < 100

  bench.driver.play(:forward, ips_7_1_2)
  bench.run(3s)
  expect bench.driver.velocity() == ips_7_1_2
}

test "a tape that was threaded with two turns goes back to there, even if the roller slips" {
  var bench = Bench.new(Rig.new(Deck {}, :seven_inch, 300.0, :seven_inch, 2.0 * tau * 0.028))
  bench.load()
  bench.driver.play(:forward, ips_30)
  bench.run(30s)
  bench.rig.roller_slip = each(0.0, 0.03)
  bench.driver.play(:backward, ips_30)
  _ = bench.finish()
  expect bench.driver.state == :ready and 1.8 < turns_on(bench.rig.right) < 2.0
}

test "an end that turns out to be too near is braked for at once, and the tape stays on its reel" {
  var bench = Bench.new(Rig.new(Deck {}, :ten_inch, 1.4, :ten_inch, 700.0))
  bench.load()
  bench.driver.play(:forward, ips_30)
  _ = bench.finish()
  expect bench.driver.state == :halted(:out_of_room)
  expect not bench.rig.is_parted and bench.rig.peak_tension < 1.0
}
