// The operator has two seconds after `load` to let go of the reels.

import reeltape { Deck, ips_7_1_2 }
import ../simulator { Rig }
import ./bench { Bench }

fn held_for(time: Duration, drag: F64 = 0.06) -> Bench {
  var bench = Bench.new(Rig.new(Deck {}, :seven_inch, 360.0, :seven_inch, 2.0))
  bench.rig.head_drag = drag
  bench.begin_loading()
  bench.hold(time)
  bench
}

test "sound tape isn't called stuck if the operator lets go late" {
  var bench = held_for(each(300ms, 1s, 1900ms))
  bench.run(5s)
  expect bench.driver.state == :ready

  bench.play_until_measured()
  expect bench.driver.is_measured() and bench.rig.peak_tension < 1.0
}

test "tape that's stuck from before the loading is still stopped gently" {
  var bench = held_for(1s, drag: 50.0)
  bench.run(5s)
  if bench.driver.is_loaded() { bench.driver.play(:forward, ips_7_1_2) }
  bench.run(3s)
  expect bench.driver.state == :halted(:stuck) and bench.rig.peak_tension < 1.5
}
