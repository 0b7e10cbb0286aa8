// Tape that sticks gradually, while it's moving, is stopped gently.

import random
import reeltape { Deck, ips_15, ips_1_7_8, ips_30, ips_7_1_2 }
import ../simulator { ReelSize, Rig }
import ../units { Direction }
import ./bench {
  Bench, Site, any_size, loaded, measured, most_drag, press_a_button, ten_inch_tape, threaded,
  three_sizes,
}

test "tape that starts to stick at the heads is stopped before it's pulled hard" {
  size = each(three_sizes)
  var bench = measured(threaded(size, size, share: each(0.2, 0.8)))
  bench.driver.play(each(Direction.all), each(ips_1_7_8, ips_7_1_2))
  bench.run(3s)
  bench.stick(until: :dropped)
  bench.run(5s)
  expect bench.driver.state == :halted(:stuck) and bench.driver.is_stopped()
  expect bench.rig.peak_tension < 1.25
}

test "tape that sticks while it's winding is stopped too" {
  var bench =
    measured(threaded(each(three_sizes[1..]), each(three_sizes[1..]), share: each(0.2, 0.8)))
  bench.driver.wind(each(Direction.all))
  bench.run(8s)
  bench.stick(until: :dropped)
  bench.run(5s)
  expect bench.driver.state == :halted(:stuck) and bench.driver.is_stopped()
  expect bench.rig.peak_tension < 1.5
}

test "tape that goes on sticking after the halt isn't jerked as a rewind is stopped" {
  var bench = measured(ten_inch_tape)
  bench.driver.wind(:backward)
  bench.run(8s)
  bench.stick(until: :reaches(0.8))
  bench.run(5s)
  expect bench.driver.state == :halted(:stuck) and bench.rig.peak_tension < 1.5
  expect bench.rig.left.spin == 0.0 and bench.rig.right.spin == 0.0
}

test "a heavy reel that's speeding up doesn't explain away the drag, weighed or not" {
  left = each(ReelSize.three_inch, ReelSize.seven_inch_wide)
  var bench = loaded(Rig.new(Deck {}, left, 90.0, :fourteen_inch, 5.0))
  bench.play_until_measured()
  bench.driver.wind(:forward)
  bench.run(each(0s, 500ms, 1s, 2s))
  bench.stick(until: :dropped)
  bench.run(5s)
  expect bench.driver.state == :halted(:stuck) and bench.rig.peak_tension < 1.5
}

test "layers that won't peel off the reel halt the driver" {
  size = each(three_sizes)
  direction = each(Direction.all)
  var bench = measured(threaded(size, size))
  bench.driver.play(direction, ips_7_1_2)
  bench.run(3s)
  if direction is :forward { bench.rig.left.adhesion = 0.6 } else { bench.rig.right.adhesion = 0.6 }
  bench.run(3s)
  expect bench.driver.state == :halted(:stuck) and bench.rig.peak_tension < 1.25
}

test "drag that's under the deck's limit isn't a fault" {
  size = each(three_sizes)
  var bench = loaded(threaded(size, size, share: each(0.3, 0.7)))
  bench.rig.head_drag = 0.2
  bench.measure()
  bench.driver.locate(each(10_000_000, -10_000_000))
  _ = bench.finish()
  expect bench.driver.state == :ready
}

// Runs on until the reels are at rest. Tape that wasn't moving needn't be halted.
fn expect_gentle_stop(edit bench: Bench) {
  for _ in 0..8000 {
    if bench.driver.goal is :stop and bench.driver.is_stopped() { break }
    bench.tick()
  }

  expect bench.rig.peak_tension < 1.5 and not bench.rig.is_parted
  expect bench.driver.goal is :stop and bench.driver.is_stopped()
}

test "every pair of reels is stopped gently from a wind, either way and wherever the tape sticks" {
  set_time_limit(120s)
  var bench = measured(threaded(each(ReelSize.all), each(ReelSize.all)))
  bench.driver.wind(each(Direction.all))
  bench.run(6s)
  bench.stick(until: :reaches(0.8), site: each(Site.heads, Site.layers))
  expect_gentle_stop(edit bench)
  expect bench.driver.state == :halted(:stuck)
}

// Two kinds of session are drawn below. A seed that's pinned only gives the session that it was
// kept for while its function makes the same draws, in the same order.

// Any two reels, after a few commands. The tape begins to stick soon after the last of them, which
// is when drag is hardest to tell from inertia. The drag has no ceiling, but stops at the halt.
fn stuck_after_commands(seed: Int) -> Bench {
  var rng = random.new(seed)
  left = any_size(edit rng)
  right = any_size(edit rng)
  on_left = 20.0 + (left.capacity(35e-6) - 20.0) * rng.float().powi(2)
  on_right = 2.0 + (right.capacity(35e-6) - 20.0) * rng.float().powi(4)
  var bench = loaded(Rig.new(Deck {}, left, on_left, right, on_right))
  match rng.below(3) {
    0 => {}
    1 => bench.play_until_measured()
    else => bench.measure()
  }

  for _ in 0..rng.below(3) {
    press_a_button(edit bench.driver, edit rng)
    bench.run(Duration.from_ms(rng.below(1 << (6 + rng.below(8)))))
  }

  if rng.below(3) == 0 or not bench.driver.is_measured() {
    press_a_button(edit bench.driver, edit rng)
  } else {
    bench.driver.wind(if rng.below(4) == 0 { :backward } else { :forward })
  }

  bench.run(Duration.from_ms(rng.below(1 << (8 + rng.below(6)))))
  bench.stick(until: :dropped, rise: [0.001, 0.001, 0.0003][rng.below(3)])
  bench.run(3s)
  bench
}

// These once reached from 1.55 to 2.8 N: a heavy reel's margin excused the drag, or the drag was
// weighed as inertia, or it grew while the tape waited to start.
const mended_seeds: List<Int> = [
  7317, 9361, 10_098, 13_971, 14_587, 15_092, 24_191, 24_922, 33_435, 36_645, 124_014, 211_980,
  287_788, 292_429,
]

test "tape that sticks gradually is stopped under 1.5 N, whenever that begins" {
  set_time_limit(120s)
  bench = stuck_after_commands(each(mended_seeds + List.filled_by(100, seed => seed)))
  expect bench.driver.velocity() == 0 and bench.rig.peak_tension < 1.5
}

// In these, the margin for a light reel hides the drag until that reel has begun to pay out slack.
test "a rewind that starts to spill is halted before there's enough slack to snatch" {
  bench = stuck_after_commands(each(19_800, 91_999, 106_952, 131_841))
  expect bench.driver.state == :halted(:stuck) and bench.rig.peak_tension < 1.5
}

// These once reached up to 1.67 N, with a nearly empty reel on the right.
test "tape that sticks gradually on a nearly empty reel is stopped under 1.5 N too" {
  bench =
    stuck_after_commands(each(21_067, 63_299, 83_028, 91_786, 153_442, 211_534, 217_395, 292_637))
  expect bench.driver.state is :halted(_) and bench.rig.peak_tension < 1.5
}

// Any reels, which are often nearly empty, at any moment of any command. Most of these go backward,
// where the drag can take the arm to the end of its travel.
fn any_moving(edit rng: random.Rng) -> Bench {
  left = any_size(edit rng)
  right = any_size(edit rng)
  thickness = 12e-6 + 45e-6 * rng.float()
  on_left = 14.0 + (left.capacity(thickness) - 20.0) * rng.float().powi(3)
  on_right = 10.0 + (right.capacity(thickness) - 20.0) * rng.float().powi(3)
  var bench = Bench.new(Rig.new(Deck {}, left, on_left, right, on_right, thickness))
  if rng.below(3) == 0 { bench.rig.head_drag = most_drag * rng.float() }
  bench.load()
  match rng.below(4) {
    0 => {}
    1 => bench.play_until_measured()
    else => bench.measure()
  }

  direction: Direction = if rng.below(4) == 0 { :forward } else { :backward }
  if bench.driver.is_measured() and rng.below(4) > 0 {
    bench.driver.wind(direction)
  } else {
    bench.driver.play(direction, [ips_1_7_8, ips_15, ips_30][rng.below(3)])
  }

  bench.run(Duration.from_ms(rng.below(1 << (11 + rng.below(3)))))
  if rng.below(4) == 0 { press_a_button(edit bench.driver, edit rng) }
  bench
}

// The tape goes on sticking after the halt, at the heads or between its layers.
fn stuck_on_the_move(seed: Int) -> Bench {
  var rng = random.new(seed)
  var bench = any_moving(edit rng)
  site: Site = if rng.below(4) == 0 { :layers } else { :heads }
  rise = [0.001, 0.001, 0.0002 + 0.0008 * rng.float()][rng.below(3)]
  bench.stick(until: :reaches(0.8), site, rise)
  bench
}

// In these a rewind nears its end, and the slack makes the right reel seem emptier than it is.
const rare_seeds: List<Int> = [8488, 20_264, 132_398]

test "any tape that sticks gradually stays under 1.5 N until the reels are at rest" {
  set_time_limit(120s)
  var bench = stuck_on_the_move(each(rare_seeds + List.filled_by(600, seed => seed)))
  expect_gentle_stop(edit bench)
}

// The drag is noticed too late for so heavy a reel to bring the arm gently to its stop.
test "the worst of the few that don't, in the first 200,000 seeds, stay under 2.25 N" {
  var bench = stuck_on_the_move(each(16_816, 77_933, 182_532))
  bench.run(8s)
  expect bench.driver.state == :halted(:stuck) and bench.rig.peak_tension < 2.25
}
