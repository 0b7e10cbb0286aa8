// Tape that sticks gradually is treated gently until the reels are at rest, and not only until the
// halt.

import random
import reeltape { Deck, Sensors, ips_15, ips_1_7_8, ips_30 }
import ../simulator { ReelSize, Rig }
import ../units { Direction }
import ./bench { Bench, any_size, measured, most_drag, press_a_button, threaded }

type Place = heads | layers

// Raises the drag by `rise` in each tick until it's 0.8 N, whatever the driver does.
fn stick(edit bench: Bench, place: Place, rise: F64) {
  var force = if place is :heads { bench.rig.head_drag } else { 0.0 }
  while force < 0.8 {
    force = min(force + rise, 0.8)
    if place is :heads {
      bench.rig.head_drag = force
    } else {
      bench.rig.left.adhesion = force
      bench.rig.right.adhesion = force
    }

    bench.tick()
  }
}

// Runs on until the reels are at rest. Tape that wasn't moving needn't be halted.
fn expect_gentle_stop(edit bench: Bench) {
  for _ in 0..8000 {
    if bench.driver.goal is :stop and bench.driver.is_stopped() { break }
    bench.tick()
  }

  expect bench.rig.peak_tension < 1.5 and not bench.rig.is_parted
  expect bench.driver.goal is :stop and bench.driver.is_stopped()
}

test "every pair of reels is stopped gently from a wind, either way and wherever the tape sticks" {
  set_time_limit(120s)
  var bench = measured(threaded(each(ReelSize.all), each(ReelSize.all)))
  bench.driver.wind(each(Direction.all))
  bench.run(6s)
  stick(edit bench, each(Place.all), rise: 0.001)
  expect_gentle_stop(edit bench)
  expect bench.driver.state == :halted(:stuck)
}

// Any reels, which are often nearly empty, at any moment of any command. Most of these go backward,
// where the drag can take the arm to the end of its travel.
fn any_moving(edit rng: random.Rng) -> Bench {
  left = any_size(edit rng)
  right = any_size(edit rng)
  thickness = 12e-6 + 45e-6 * rng.float()
  on_left = 14.0 + (left.capacity(thickness) - 20.0) * rng.float().powi(3)
  on_right = 10.0 + (right.capacity(thickness) - 20.0) * rng.float().powi(3)
  var bench = Bench.new(Rig.new(Deck {}, left, on_left, right, on_right, thickness))
  if rng.below(3) == 0 { bench.rig.head_drag = most_drag * rng.float() }
  bench.load()
  match rng.below(4) {
    0 => {}
    1 => bench.play_until_measured()
    else => bench.measure()
  }

  direction: Direction = if rng.below(4) == 0 { :forward } else { :backward }
  if bench.driver.is_measured() and rng.below(4) > 0 {
    bench.driver.wind(direction)
  } else {
    bench.driver.play(direction, [ips_1_7_8, ips_15, ips_30][rng.below(3)])
  }

  bench.run(Duration.from_ms(rng.below(1 << (11 + rng.below(3)))))
  if rng.below(4) == 0 { press_a_button(edit bench.driver, edit rng) }
  bench
}

fn stick_at_random(seed: Int) -> Bench {
  var rng = random.new(seed)
  var bench = any_moving(edit rng)
  place: Place = if rng.below(4) == 0 { :layers } else { :heads }
  stick(edit bench, place, rise: [0.001, 0.001, 0.0002 + 0.0008 * rng.float()][rng.below(3)])
  bench
}

// In these a rewind nears its end, and the slack makes the right reel seem emptier than it is.
const rare_seeds: List<Int> = [8488, 20_264, 132_398]

test "any tape that sticks gradually stays under 1.5 N until the reels are at rest" {
  set_time_limit(120s)
  var bench = stick_at_random(each(rare_seeds + List.filled_by(600, seed => seed)))
  expect_gentle_stop(edit bench)
}

// The drag is noticed too late for so heavy a reel to bring the arm gently to its stop.
test "the worst of the few that don't, in the first 200,000 seeds, stay under 2.25 N" {
  var bench = stick_at_random(each(16_816, 77_933, 182_532))
  bench.run(8s)
  expect bench.driver.state == :halted(:stuck) and bench.rig.peak_tension < 2.25
}

// Winds until the reel that pays out has had to push too hard, with the tape still going fast.
fn halted_at_speed(direction: Direction) -> Bench {
  var bench = measured(threaded(:fourteen_inch, :ten_inch))
  bench.driver.wind(direction)
  bench.run(6s)
  while bench.driver.is_loaded() {
    if direction is :forward {
      bench.rig.left.adhesion += 0.001
    } else {
      bench.rig.head_drag += 0.001
    }

    bench.tick()
  }

  bench.run(300ms)
  expect bench.driver.state == :halted(:stuck) and bench.rig.speed.abs() > 1.0
  bench
}

test "stuck tape is kept under tension until it has stopped, and is then let go" {
  var bench = halted_at_speed(each(Direction.all))
  while bench.rig.speed.abs() > 0.02 {
    expect bench.rig.arm_tension() > 0.4 and bench.rig.slack() < 0.3
    bench.tick()
  }

  bench.run(3s)
  expect bench.driver.is_stopped() and bench.rig.arm_tension() == 0.0
  expect bench.torques.left == 0 and bench.torques.right == 0
}

test "a collapsed arm leaves both reels to the brakes, even while stuck tape is being stopped" {
  var bench = halted_at_speed(each(Direction.all))
  if each(true, false) {
    bench.rig.part_splice()
    bench.run(50ms)
  } else {
    bench.rig.step(bench.driver.tick(Sensors { ..bench.rig.sensors(), arm: 4095 }))
  }

  for _ in 0..3000 {
    bench.tick()
    if bench.rig.left.spin.abs() > 2.0 {
      expect F64(bench.torques.left) * bench.rig.left.spin <= 0.0
    }

    if bench.rig.right.spin.abs() > 2.0 {
      expect F64(bench.torques.right) * bench.rig.right.spin <= 0.0
    }
  }

  expect bench.rig.left.spin == 0.0 and bench.rig.right.spin == 0.0
}

test "the reels come to rest even if the arm's sensor freezes while stuck tape is being stopped" {
  var bench = halted_at_speed(each(Direction.all))
  arm = each(u16(20_000), u16(65_535))
  for _ in 0..10_000 {
    bench.rig.step(bench.driver.tick(Sensors { ..bench.rig.sensors(), arm }))
  }

  expect bench.rig.left.spin == 0.0 and bench.rig.right.spin == 0.0
}

test "an arm whose sensor froze in a rewind isn't steered on to its stop" {
  set_time_limit(120s)
  var bench = measured(threaded(each(ReelSize.all[2..]), each(ReelSize.all[2..])))
  bench.driver.play(:backward, ips_15)
  bench.run(3s)
  arm = bench.rig.sensors().arm
  for _ in 0..20_000 {
    bench.rig.step(bench.driver.tick(Sensors { ..bench.rig.sensors(), arm }))
  }

  expect bench.rig.peak_tension < 1.7
  expect bench.driver.is_loaded() or bench.driver.is_stopped()
}
