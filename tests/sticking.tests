import reeltape { Deck, ips_1_7_8, ips_7_1_2 }
import ../simulator { ReelSize, Rig }
import ../units { Direction }
import ./bench { Bench, loaded, measured }

const sizes = [ReelSize.three_inch, ReelSize.seven_inch, ReelSize.fourteen_inch]

// Makes the heads stickier by a newton a second, until the driver halts, and then lets it brake.
fn gum_up_heads(edit bench: Bench) {
  while bench.driver.is_loaded() and bench.rig.head_drag < 5.0 {
    bench.rig.head_drag += 0.001
    bench.tick()
  }

  bench.run(5s)
}

test "tape that starts to stick at the heads is stopped before it's pulled hard" {
  size = each(sizes)
  var bench = measured(size, size, share: each(0.2, 0.8))
  bench.driver.play(each(Direction.all), each(ips_1_7_8, ips_7_1_2))
  bench.run(3s)
  gum_up_heads(edit bench)
  expect bench.driver.state == :halted(:stuck) and bench.driver.is_stopped()
  expect bench.rig.peak_tension < 1.25
}

test "tape that sticks while it's winding is stopped too" {
  var bench = measured(each(sizes[1..]), each(sizes[1..]), share: each(0.2, 0.8))
  bench.driver.wind(each(Direction.all))
  bench.run(8s)
  gum_up_heads(edit bench)
  expect bench.driver.state == :halted(:stuck) and bench.driver.is_stopped()
  expect bench.rig.peak_tension < 1.5
}

test "a heavy reel that's speeding up doesn't explain away the drag, weighed or not" {
  left = each(ReelSize.three_inch, ReelSize.seven_inch_wide)
  var bench = Bench.new(Rig.new(Deck {}, left, 90.0, :fourteen_inch, 5.0))
  bench.load()
  bench.play_until_measured()
  bench.driver.wind(:forward)
  bench.run(each(0s, 500ms, 1s, 2s))
  gum_up_heads(edit bench)
  expect bench.driver.state == :halted(:stuck) and bench.rig.peak_tension < 1.5
}

test "tape that's stuck fast from the start isn't torn free" {
  size = each(sizes)
  var bench = loaded(size, size, share: each(0.05, 0.95))
  bench.rig.head_drag = 50.0
  bench.driver.play(each(Direction.all), ips_7_1_2)
  bench.run(3s)
  expect bench.driver.state == :halted(:stuck) and bench.rig.peak_tension < 1.5
}

test "tape that sticks during a pause isn't snatched by a reel that's been weighed" {
  var bench = measured(each(sizes), each(sizes), share: each(0.05, 0.95))
  bench.weigh()
  bench.rig.head_drag = each(0.9, 50.0)
  bench.driver.wind(each(Direction.all))
  bench.run(5s)
  expect bench.driver.state == :halted(:stuck) and bench.rig.peak_tension < 1.5
}

test "an empty 14-inch reel doesn't snatch stuck tape before it's been weighed either" {
  var bench = Bench.new(Rig.new(Deck {}, :seven_inch, 90.0, :fourteen_inch, 2.0))
  bench.load()
  bench.rig.head_drag = 50.0
  bench.driver.play(:forward, ips_7_1_2)
  bench.run(3s)
  expect bench.driver.state == :halted(:stuck) and bench.rig.peak_tension < 1.5
}

test "layers that won't peel off the reel halt the driver" {
  size = each(sizes)
  direction = each(Direction.all)
  var bench = measured(size, size)
  bench.driver.play(direction, ips_7_1_2)
  bench.run(3s)
  if direction is :forward { bench.rig.left.adhesion = 0.6 } else { bench.rig.right.adhesion = 0.6 }
  bench.run(3s)
  expect bench.driver.state == :halted(:stuck) and bench.rig.peak_tension < 1.25
}

test "drag that's under the deck's limit isn't a fault" {
  size = each(sizes)
  var bench = loaded(size, size, share: each(0.3, 0.7))
  bench.rig.head_drag = 0.2
  bench.measure()
  bench.driver.locate(each(10_000_000, -10_000_000))
  _ = bench.finish()
  expect bench.driver.state == :ready
}

test "tape that sticks while it's being loaded isn't pulled harder and harder" {
  var bench = Bench.new(Rig.new(Deck {}, :three_inch, 90.0, :three_inch, 1.0))
  bench.hold_arm_at(0.26)
  bench.driver.load(15_000, 15_000)
  bench.rig.right.spin = -5.0
  bench.run(60ms)
  bench.rig.head_drag = 50.0
  bench.run(30s)

  // The radius is still unknown, so it gets the torque that the fullest reel on this hub would
  // need.
  expect bench.driver.state == :halted(:stuck) and bench.rig.peak_tension < 2.75
}
