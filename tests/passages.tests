// A passage is played from a run-up, through its finish.

import reeltape { Deck, ips_7_1_2 }
import ../simulator { Rig }
import ./bench { Bench }

fn seven_inch() -> Bench {
  Bench.new(Rig.new(Deck {}, :seven_inch, 360.0, :seven_inch, 5.0))
}

// 360 m on the left and 5 m on the right, played until both reels are measured, and stopped.
pub fn interview() -> Bench {
  var bench = seven_inch()
  bench.load()
  bench.measure()
  bench
}

test "a passage comes to rest just past its finish, either way" {
  (start, finish, lowest) =
    each((20_000_000, 22_000_000, 22_000_000), (22_000_000, 20_000_000, 19_900_000))
  var bench = interview()
  bench.driver.play_passage(start, finish, ips_7_1_2)
  _ = bench.finish()
  expect bench.driver.state == :ready and lowest < bench.driver.position() < lowest + 100_000
}

test "a passage needs a tape that's loaded and measured" {
  var bench = seven_inch()
  speed = each(ips_7_1_2, 0)
  expect bench.driver.play_passage(20_000_000, 22_000_000, speed) fails :not_loaded

  bench.load()
  expect bench.driver.play_passage(20_000_000, 22_000_000, speed) fails :not_measured
}

test "a passage that's too short, too slow or too fast is refused" {
  var bench = interview()
  (finish, speed) = each(
    (20_009_999, ips_7_1_2),
    (19_990_001, ips_7_1_2),
    (20_000_000, ips_7_1_2),
    (22_000_000, 19_999),
    (22_000_000, 0),
    (22_000_000, -ips_7_1_2),
    (22_000_000, 762_001),
  )
  expect bench.driver.play_passage(20_000_000, finish, speed) fails :bad_passage
  expect bench.driver.goal == :stop
}
