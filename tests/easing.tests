// What the motors do between a halt for tape that stuck at speed, and the reels' coming to rest.

import reeltape { Sensors, ips_15 }
import ../simulator { ReelSize }
import ../units { Direction }
import ./bench { Bench, measured, threaded }

// Winds until the reel that pays out has had to push too hard, with the tape still going fast.
fn halted_at_speed(direction: Direction) -> Bench {
  var bench = measured(threaded(:fourteen_inch, :ten_inch))
  bench.driver.wind(direction)
  bench.run(6s)
  bench.stick(until: :dropped, site: if direction is :forward { :left_layers } else { :heads })
  bench.run(300ms)
  expect bench.driver.state == :halted(:stuck) and bench.rig.speed.abs() > 1.0
  bench
}

test "stuck tape is kept under tension until it has stopped, and is then let go" {
  var bench = halted_at_speed(each(Direction.all))
  while bench.rig.speed.abs() > 0.02 {
    expect bench.rig.arm_tension() > 0.4 and bench.rig.slack() < 0.3
    bench.tick()
  }

  bench.run(3s)
  expect bench.driver.is_stopped() and bench.rig.arm_tension() == 0.0
  expect bench.torques.left == 0 and bench.torques.right == 0
}

test "a collapsed arm leaves both reels to the brakes, even while stuck tape is being stopped" {
  var bench = halted_at_speed(each(Direction.all))
  if each(true, false) {
    bench.rig.part_splice()
    bench.run(50ms)
  } else {
    bench.rig.step(bench.driver.tick(Sensors { ..bench.rig.sensors(), arm: 4095 }))
  }

  for _ in 0..3000 {
    bench.tick()
    if bench.rig.left.spin.abs() > 2.0 {
      expect F64(bench.torques.left) * bench.rig.left.spin <= 0.0
    }

    if bench.rig.right.spin.abs() > 2.0 {
      expect F64(bench.torques.right) * bench.rig.right.spin <= 0.0
    }
  }

  expect bench.rig.left.spin == 0.0 and bench.rig.right.spin == 0.0
}

test "the reels come to rest even if the arm's sensor freezes while stuck tape is being stopped" {
  var bench = halted_at_speed(each(Direction.all))
  arm = each(u16(20_000), u16(65_535))
  for _ in 0..10_000 {
    bench.rig.step(bench.driver.tick(Sensors { ..bench.rig.sensors(), arm }))
  }

  expect bench.rig.left.spin == 0.0 and bench.rig.right.spin == 0.0
}

test "an arm whose sensor froze in a rewind isn't steered on to its stop" {
  set_time_limit(120s)
  var bench = measured(threaded(each(ReelSize.all[2..]), each(ReelSize.all[2..])))
  bench.driver.play(:backward, ips_15)
  bench.run(3s)
  arm = bench.rig.sensors().arm
  for _ in 0..20_000 {
    bench.rig.step(bench.driver.tick(Sensors { ..bench.rig.sensors(), arm }))
  }

  expect bench.rig.peak_tension < 1.7
  expect bench.driver.is_loaded() or bench.driver.is_stopped()
}
