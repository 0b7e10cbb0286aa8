// A reel that's been given its full radius isn't wound beyond that.

import reeltape { Deck }
import ../simulator { Rig }
import ./bench { Bench }

test "a full radius is only taken if it's more than its hub's, and at most 200 mm" {
  var bench = Bench.new(Rig.new(Deck {}, :five_inch, 100.0, :five_inch, 2.0))
  bench.hold_arm_at(0.5)
  bad = each(22_000, 200_001, 0, -60_000)
  expect bench.driver.load(22_000, 22_000, right_full: bad) fails :bad_full_radius
  expect bench.driver.load(22_000, 22_000, left_full: bad) fails :bad_full_radius
  expect bench.driver.state == :unloaded

  bench.driver.load(22_000, 22_000, left_full: 200_000, right_full: 22_001)
  expect bench.driver.is_loaded()
}
