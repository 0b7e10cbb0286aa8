// What the motors do between a halt for tape that stuck at speed, and the reels' coming to rest.

import reeltape { Sensors, Torques, ips_15, ips_7_1_2 }
import ../simulator { ReelSize }
import ../units { Direction }
import ./bench { Bench, measured, ten_inch_tape, threaded, usual_drag }

// Winds until the reel that pays out has had to push too hard, with the tape still going fast.
fn halted_at_speed(direction: Direction) -> Bench {
  var bench = measured(threaded(:fourteen_inch, :ten_inch))
  bench.driver.wind(direction)
  bench.run(6s)
  bench.stick(until: :dropped, site: if direction is :forward { :left_layers } else { :heads })
  bench.run(300ms)
  expect bench.driver.state == :halted(:stuck) and bench.rig.speed.abs() > 1.0
  bench
}

test "stuck tape is kept under tension until it has stopped, and is then let go" {
  var bench = halted_at_speed(each(Direction.all))
  while bench.rig.speed.abs() > 0.02 {
    expect bench.rig.arm_tension() > 0.4 and bench.rig.slack() < 0.3
    bench.tick()
  }

  bench.run(3s)
  expect bench.driver.is_stopped() and bench.rig.arm_tension() == 0.0
  expect bench.torques.left == 0 and bench.torques.right == 0
}

test "a collapsed arm leaves both reels to the brakes, even while stuck tape is being stopped" {
  var bench = halted_at_speed(each(Direction.all))
  if each(true, false) {
    bench.rig.part_splice()
    bench.run(50ms)
  } else {
    bench.rig.step(bench.driver.tick(Sensors { ..bench.rig.sensors(), arm: 4095 }))
  }

  for _ in 0..3000 {
    bench.tick()
    if bench.rig.left.spin.abs() > 2.0 {
      expect F64(bench.torques.left) * bench.rig.left.spin <= 0.0
    }

    if bench.rig.right.spin.abs() > 2.0 {
      expect F64(bench.torques.right) * bench.rig.right.spin <= 0.0
    }
  }

  expect bench.rig.left.spin == 0.0 and bench.rig.right.spin == 0.0
}

test "the reels come to rest even if the arm's sensor freezes while stuck tape is being stopped" {
  var bench = halted_at_speed(each(Direction.all))
  arm = each(u16(20_000), u16(65_535))
  for _ in 0..10_000 {
    bench.rig.step(bench.driver.tick(Sensors { ..bench.rig.sensors(), arm }))
  }

  expect bench.rig.left.spin == 0.0 and bench.rig.right.spin == 0.0
}

test "an arm whose sensor froze in a rewind isn't steered on to its stop" {
  set_time_limit(120s)
  var bench = measured(threaded(each(ReelSize.all[2..]), each(ReelSize.all[2..])))
  bench.driver.play(:backward, ips_15)
  bench.run(3s)
  arm = bench.rig.sensors().arm
  for _ in 0..20_000 {
    bench.rig.step(bench.driver.tick(Sensors { ..bench.rig.sensors(), arm }))
  }

  expect bench.rig.peak_tension < 1.7
  expect bench.driver.is_loaded() or bench.driver.is_stopped()
}

// Runs for this long, while the drag goes on rising by a newton a second to 0.8 N.
fn go_on_sticking(edit bench: Bench, time: Duration) -> List<Torques> {
  var torques = List<Torques>()
  for _ in 0..time.ms() {
    bench.tick_stickier()
    torques.push(bench.torques)
  }

  torques
}

// A tenth of a second after a rewind was halted.
fn being_eased() -> Bench {
  var bench = measured(ten_inch_tape)
  bench.driver.wind(:backward)
  bench.run(8s)
  bench.stick(until: :dropped)
  _ = go_on_sticking(edit bench, 100ms)
  bench
}

test "every command but a stop is refused while stuck tape is eased, and none changes a torque" {
  var bench = being_eased()
  var untouched = copy bench
  expect bench.rig.speed < -2.0
  expect bench.driver.unload() fails :still_moving
  expect bench.driver.load(57_000, 57_000) fails :arm_not_lifted
  expect bench.driver.play(:forward, ips_7_1_2) fails :not_loaded
  expect bench.driver.wind(:forward) fails :not_loaded
  expect bench.driver.set_counter(0) fails :not_loaded
  bench.driver.stop()

  expect go_on_sticking(edit bench, 5s) == go_on_sticking(edit untouched, 5s)
  expect bench.driver.is_stopped() and bench.driver.state == :halted(:stuck)
  expect bench.rig.peak_tension < 1.1
}

test "tape that was eased to a stop is loaded again, and located once it's been measured again" {
  var bench = being_eased()
  _ = go_on_sticking(edit bench, 5s)
  bench.rig.head_drag = usual_drag
  bench.load()
  expect bench.driver.wind(:forward) fails :not_measured

  bench.measure()
  bench.driver.locate(-20_000_000)
  _ = bench.finish()
  expect bench.driver.state == :ready and (bench.driver.position() + 20_000_000).abs() < 500
}
