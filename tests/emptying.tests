// A nearly empty 14-inch reel is the heaviest that the tape ever feels, so a small error in its
// weight looks like a large drag.

import reeltape { Deck, ips_15, ips_30 }
import ../simulator { Rig }
import ./bench { Bench, measured_on }

const two_inch = Deck { tape_width: 50_800, max_torque: 2_000_000 }

test "a whole 14-inch reel of 2-inch tape is wound to its end and back" {
  set_time_limit(120s)
  var bench = measured_on(Rig.new(two_inch, :fourteen_inch, 2070.0, :fourteen_inch, 5.0))
  bench.driver.wind(:forward)
  _ = bench.finish()
  expect bench.driver.state == :ready and 2.0 < bench.rig.left.tape < 4.0

  bench.driver.wind(:backward)
  _ = bench.finish()
  expect bench.driver.state == :ready and 2.0 < bench.rig.right.tape < 4.0
}

test "a nearly empty 14-inch reel that's first weighed at speed takes all of a short tape" {
  (on_left, on_right, thickness, drag, speed) =
    each((59.0, 13.0, 25e-6, 0.17, ips_15), (44.0, 16.0, 35e-6, 0.24, ips_30))
  var bench = Bench.new(Rig.new(Deck {}, :five_inch, on_left, :fourteen_inch, on_right, thickness))
  bench.rig.head_drag = drag
  bench.rig.lift_arm()
  bench.hold(450ms)
  bench.driver.load(22_000, 57_000, left_full: 60_000, right_full: 170_000)
  bench.driver.play(:forward, speed)
  while bench.driver.is_loaded() and not bench.driver.is_measured() { bench.tick() }
  bench.driver.wind(:forward)
  _ = bench.finish()
  expect bench.driver.state == :ready and 1.0 < bench.rig.left.tape < 2.5
}
