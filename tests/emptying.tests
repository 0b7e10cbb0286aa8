// A nearly empty 14-inch reel is the heaviest that the tape ever feels, so a small error in its
// weight looks like a large drag.

import random
import reeltape { Deck, ips_15, ips_1_7_8, ips_30, ips_7_1_2 }
import ../simulator { ReelSize, Rig }
import ../units { Direction }
import ./bench { Bench, any_size, measured, most_drag }

const two_inch = Deck { tape_width: 50_800, max_torque: 2_000_000 }

test "a whole 14-inch reel of 2-inch tape is wound to its end and back" {
  set_time_limit(120s)
  var bench = measured(Rig.new(two_inch, :fourteen_inch, 2070.0, :fourteen_inch, 5.0))
  bench.driver.wind(:forward)
  _ = bench.finish()
  expect bench.driver.state == :ready and 2.0 < bench.rig.left.tape < 4.0

  bench.driver.wind(:backward)
  _ = bench.finish()
  expect bench.driver.state == :ready and 2.0 < bench.rig.right.tape < 4.0
}

test "a nearly empty 14-inch reel that's first weighed at speed takes all of a short tape" {
  (on_left, on_right, thickness, drag, speed) =
    each((59.0, 13.0, 25e-6, 0.17, ips_15), (44.0, 16.0, 35e-6, 0.24, ips_30))
  var bench =
    Bench.new(Rig.new(Deck {}, :five_inch, on_left, :fourteen_inch, on_right, thickness), drag)
  bench.hold_arm_at(0.5, time: 200ms)
  bench.begin_loading(left_full: 60_000, right_full: 170_000)
  bench.play_until_measured(speed)
  bench.driver.wind(:forward)
  _ = bench.finish()
  expect bench.driver.state == :ready and 1.0 < bench.rig.left.tape < 2.5
}

// Plays at any speed until the reels are measured, and may leave the tape moving.
fn measure_anyhow(edit bench: Bench, edit rng: random.Rng) {
  speed = [ips_1_7_8, ips_7_1_2, ips_15, ips_30, 20_000 + rng.below(400_000)][rng.below(5)]
  bench.begin_loading()
  bench.run(Duration.from_ms(rng.below(3000)))
  bench.play_until_measured(speed)
  if rng.below(3) == 0 {
    bench.driver.stop()
    _ = bench.finish()
  }
}

fn expect_wound_there_and_back(edit bench: Bench) {
  for direction in [Direction.forward, Direction.backward] {
    bench.driver.wind(direction)
    _ = bench.finish()
    expect bench.driver.state == :ready
  }

  expect bench.rig.right.tape < 12.0 and not bench.rig.is_parted
  expect bench.rig.peak_tension < F64(bench.rig.deck.tension) * 0.002
}

test "any short tape is wound on to a 14-inch reel and back, with any drag up to the most" {
  set_time_limit(120s)
  var rng = random.new(each(0..150))
  size = any_size(edit rng)
  (left, right) = if rng.below(4) == 0 {
    (ReelSize.fourteen_inch, size)
  } else {
    (size, ReelSize.fourteen_inch)
  }

  thickness = 12e-6 + 45e-6 * rng.float()
  on_left = 10.0 + 55.0 * rng.float()
  var bench = Bench.new(Rig.new(Deck {}, left, on_left, right, 5.0 + 30.0 * rng.float(), thickness))
  bench.rig.head_drag = if rng.below(2) == 0 { most_drag } else { most_drag * rng.float() }
  measure_anyhow(edit bench, edit rng)
  expect_wound_there_and_back(edit bench)
}

// The tape is thick, so that there's less of it to wind.
fn any_whole_reel(edit rng: random.Rng) -> Bench {
  wide = Deck { ..two_inch, tape_width: 25_000 + rng.below(26_001) }
  deck = [two_inch, wide, Deck {}][rng.below(3)]
  length = ReelSize.fourteen_inch.capacity(57e-6) * (0.7 + 0.29 * rng.float())
  var bench = Bench.new(Rig.new(deck, :fourteen_inch, length, :fourteen_inch, 5.0, 57e-6))
  if deck == Deck {} { bench.rig.head_drag = most_drag }
  measure_anyhow(edit bench, edit rng)
  bench
}

test "any whole 14-inch reel is wound to its end and back, however wide its tape" {
  set_time_limit(120s)
  var rng = random.new(each(0..8))
  var bench = any_whole_reel(edit rng)
  expect_wound_there_and_back(edit bench)
}

// A stop takes the whole acceleration limit, where parking only takes half.
test "any whole 14-inch reel can be stopped when it's nearly empty" {
  set_time_limit(120s)
  var rng = random.new(each(0..8))
  var bench = any_whole_reel(edit rng)
  bench.driver.wind(:forward)
  last = 80.0 + 100.0 * rng.float()
  while bench.driver.is_loaded() and bench.rig.left.tape > last { bench.tick() }
  bench.driver.stop()
  _ = bench.finish()
  expect bench.driver.state == :ready
}
