// A reel that's been given its full radius isn't wound beyond that.

import reeltape { Deck, ips_7_1_2 }
import ../simulator { Reel, Rig }
import ../units { Direction }
import ./bench { Bench }

test "a full radius is only taken if it's more than its hub's, and at most 200 mm" {
  var bench = Bench.new(Rig.new(Deck {}, :five_inch, 100.0, :five_inch, 2.0))
  bench.hold_arm_at(0.5)
  bad = each(22_000, 200_001, 0, -60_000)
  expect bench.driver.load(22_000, 22_000, right_full: bad) fails :bad_full_radius
  expect bench.driver.load(22_000, 22_000, left_full: bad) fails :bad_full_radius
  expect bench.driver.state == :unloaded

  bench.driver.load(22_000, 22_000, left_full: 200_000, right_full: 22_001)
  expect bench.driver.is_loaded()
}

// Loads a 7-inch reel that pays out in this direction, and a 5-inch one that holds 280 m.
fn on_to_small_reel(direction: Direction, on_large: F64, on_small: F64) -> Bench {
  var bench = if direction is :forward {
    Bench.new(Rig.new(Deck {}, :seven_inch, on_large, :five_inch, on_small))
  } else {
    Bench.new(Rig.new(Deck {}, :five_inch, on_small, :seven_inch, on_large))
  }

  (left, right) = (bench.rig.left.size, bench.rig.right.size)
  load_with(edit bench, left.full, right.full)
  bench
}

// The full radii are in meters.
fn load_with(edit bench: Bench, left_full: F64, right_full: F64) {
  bench.hold_arm_at(0.5)
  bench.driver.load(
    bench.rig.left.size.hub_radius(),
    bench.rig.right.size.hub_radius(),
    left_full: (left_full * 1e6).round().to_int(),
    right_full: (right_full * 1e6).round().to_int(),
  )
  bench.run(3s)
}

fn filling(bench: Bench, direction: Direction) -> Reel {
  if direction is :forward { bench.rig.right } else { bench.rig.left }
}

test "winding or locating parks the tape when a small reel is full, and playing adds no more" {
  direction = each(Direction.all)
  var bench = on_to_small_reel(direction, 550.0, 2.0)
  bench.measure()
  if each(true, false) {
    bench.driver.wind(direction)
  } else {
    bench.driver.locate(direction.sign() * 400_000_000)
  }

  for _ in 0..4 {
    _ = bench.finish()
    expect bench.driver.state == :ready and 0.0595 < filling(bench, direction).radius < 0.0605
    expect bench.driver.tape_left(direction) is some(length) and length < 100_000
    bench.driver.play(direction, ips_7_1_2)
  }
}

test "a reel that's given no full radius has no limit" {
  var bench = Bench.new(Rig.new(Deck {}, :seven_inch, 550.0, :five_inch, 2.0))
  bench.hold_arm_at(0.5)
  bench.driver.load(28_000, 22_000, left_full: each(none, 85_000))
  bench.measure()
  bench.driver.wind(:forward)
  _ = bench.finish()
  expect bench.driver.state == :ready and 549.0 < bench.rig.right.tape < 552.0
}

test "a reel that's overfull already is stopped, may pay out, and takes back what it had" {
  var bench = on_to_small_reel(:forward, 100.0, 300.0)
  bench.driver.play(:forward, ips_7_1_2)
  _ = bench.finish()
  expect bench.driver.is_measured() and bench.rig.position < 1.0

  for target in [-50_000_000, 0] {
    bench.driver.locate(target)
    _ = bench.finish()
    expect bench.driver.state == :ready and (bench.driver.position() - target).abs() < 500
  }
}
