// Old tape that drags steadily, by less than the deck's limit, isn't stuck.

import reeltape { Deck, ips_7_1_2 }
import ../simulator { ReelSize, Rig }
import ../units { Direction }
import ./bench { Bench }

// Loads a tape whose drag was there from the start, and returns before it has settled.
fn loading(take rig: Rig, drag: F64, arm: F64 = 0.5) -> Bench {
  var bench = Bench.new(rig)
  bench.rig.head_drag = drag
  bench.hold_arm_at(arm)
  bench.driver.load(bench.rig.left.size.hub_radius(), bench.rig.right.size.hub_radius())
  bench
}

// The same on two reels of one size, 3 s later.
fn dragging(size: ReelSize, on_left: F64, on_right: F64, drag: F64) -> Bench {
  var bench = loading(Rig.new(Deck {}, size, on_left, size, on_right), drag)
  bench.run(3s)
  bench
}

fn expect_carried(bench: Bench) {
  expect bench.driver.state == :ready and bench.rig.peak_tension < 1.0
}

test "tape that drags plays from the start, either way, and its reels are measured" {
  (size, on_left, on_right, drag, direction) = each(
    (ReelSize.seven_inch, 180.0, 180.0, 0.2, Direction.forward),
    (ReelSize.three_inch, 48.0, 48.0, 0.15, Direction.forward),
    (ReelSize.seven_inch, 2.0, 360.0, 0.2, Direction.backward),
  )
  var bench = dragging(size, on_left, on_right, drag)
  bench.driver.play(direction, ips_7_1_2)
  bench.run(10s)
  expect_carried(bench)
  expect bench.driver.is_measured()
}

test "tape that drags stays loaded with no command, when most of it is on the right" {
  (size, on_left, on_right) =
    each((ReelSize.seven_inch, 58.0, 520.0), (ReelSize.fourteen_inch, 230.0, 2070.0))
  var bench = dragging(size, on_left, on_right, 0.2)
  bench.run(7s)
  expect_carried(bench)
}

test "tape that drags can be turned back after a short play" {
  var bench = loading(Rig.new(Deck {}, :three_inch, 5.0, :seven_inch, 88.0), 0.11)
  while bench.driver.state is :settling { bench.tick() }
  bench.driver.play(:forward, ips_7_1_2)
  bench.run(217ms)
  bench.driver.play(:backward, ips_7_1_2)
  bench.run(5s)
  expect_carried(bench)
}

test "tape that drags, and sticks fast before it's played, is still stopped gently" {
  var bench = dragging(:seven_inch, 180.0, 180.0, 0.2)
  bench.rig.head_drag = 50.0
  bench.driver.play(:forward, ips_7_1_2)
  bench.run(10s)
  expect bench.driver.state == :halted(:stuck) and bench.rig.peak_tension < 1.5
}

test "tape that drags, and then drags beyond the limit, is still stopped gently" {
  var bench = dragging(:seven_inch, 180.0, 180.0, 0.2)
  bench.driver.play(:forward, ips_7_1_2)
  bench.run(10s)
  expect_carried(bench)

  for _ in 0..1000 {
    bench.rig.head_drag += 0.0004
    bench.tick()
  }

  bench.run(2s)
  expect bench.driver.state == :halted(:stuck) and bench.rig.peak_tension < 1.5
}
