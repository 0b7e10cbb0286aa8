import reeltape { Deck, ips_15, ips_30 }
import ../simulator { ReelSize, Rig, roller_mass }
import ./bench { Bench, loaded, threaded }

// Changes the speed a few times, and leaves time for the gentlest change to end.
fn exercise(edit bench: Bench) {
  for speed in [ips_15, ips_30, ips_15] {
    bench.driver.play(:forward, speed)
    bench.run(4200ms)
  }
}

test "changes of speed weigh both reels to within a twentieth" {
  size = each(ReelSize.all)
  var bench = loaded(threaded(size, size, share: each(0.02, 0.6)))
  expect not bench.driver.left_reel().is_weighed
  exercise(edit bench)

  left = bench.driver.left_reel()
  right = bench.driver.right_reel()
  expect left.is_weighed and right.is_weighed
  expect (F64(left.inertia) * 1e-9 / bench.rig.left.inertia(Deck {}) - 1.0).abs() < 0.05

  // No arm lies between the right reel and the roller, so that motor has to move both.
  felt = bench.rig.right.inertia(Deck {}) + roller_mass * bench.rig.right.radius.powi(2)
  expect (F64(right.inertia) * 1e-9 / felt - 1.0).abs() < 0.05
}

test "acceleration is gentle until the reels are weighed, and then light ones get the deck's most" {
  var bench = loaded(threaded(:five_inch, :five_inch))
  expect bench.driver.acceleration_limit() == 100
  exercise(edit bench)
  expect bench.driver.acceleration_limit() == 1500
}

test "the heavier reel sets the limit, on either side, and its motor has torque to spare" {
  rig = Rig.new(Deck {}, :fourteen_inch, 2200.0, :five_inch, 50.0)
  swapped = Rig.new(Deck {}, :five_inch, 50.0, :fourteen_inch, 2200.0)
  var bench = loaded(each(rig, swapped))
  exercise(edit bench)
  expect 600 < bench.driver.acceleration_limit() < 800

  bench.driver.play(:backward, ips_30)
  for _ in 0..4000 {
    bench.tick()
    expect max(bench.torques.left.abs(), bench.torques.right.abs()) < 230_000
    expect (bench.rig.arm_tension() - 0.5).abs() < 0.01
  }

  expect bench.driver.velocity() == -ips_30
}

test "a jump in the drag at just the wrong moment can't more than double a reel's inertia" {
  var bench = loaded(threaded(:three_inch, :three_inch, share: 0.9))
  bench.driver.play(:forward, ips_15)
  bench.run(2540ms)
  before = bench.driver.right_reel().inertia
  bench.rig.head_drag = 0.0
  bench.run(2s)
  expect bench.driver.state == :ready and bench.driver.velocity() == ips_15
  expect before < bench.driver.right_reel().inertia <= before * 21 / 10
}

test "motors that can barely hold the tension halt the driver" {
  var bench = loaded(Rig.new(Deck { max_torque: 84_000 }, :fourteen_inch, 2050.0, :five_inch, 9.0))
  bench.driver.play(:forward, ips_15) catch _ {}
  bench.run(5s)
  expect bench.driver.state == :halted(:too_heavy)
}
