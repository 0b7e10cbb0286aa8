// A reel that's been given its full radius isn't wound beyond that.

import random
import reeltape { Deck, ips_30, ips_7_1_2 }
import ../simulator { Reel, ReelSize, Rig }
import ../units { Direction }
import ./bench { Bench, any_size, any_thickness, most_drag, press_a_button, usual_drag }

test "a full radius is only taken if it's more than its hub's, and at most 200 mm" {
  var bench = Bench.new(Rig.new(Deck {}, :five_inch, 100.0, :five_inch, 2.0))
  bench.hold_arm_at(0.5)
  bad = each(22_000, 200_001, 0, -60_000)
  expect bench.driver.load(22_000, 22_000, right_full: bad) fails :bad_full_radius
  expect bench.driver.load(22_000, 22_000, left_full: bad) fails :bad_full_radius
  expect bench.driver.state == :unloaded

  bench.driver.load(22_000, 22_000, left_full: 200_000, right_full: 22_001)
  expect bench.driver.is_loaded()
}

// Loads a 7-inch reel that pays out in this direction, and a 5-inch one that holds 280 m.
fn on_to_small_reel(direction: Direction, on_large: F64, on_small: F64) -> Bench {
  var bench = if direction is :forward {
    Bench.new(Rig.new(Deck {}, :seven_inch, on_large, :five_inch, on_small))
  } else {
    Bench.new(Rig.new(Deck {}, :five_inch, on_small, :seven_inch, on_large))
  }

  (left, right) = (bench.rig.left.size, bench.rig.right.size)
  load_with(edit bench, left.full, right.full)
  bench
}

// The full radii are in meters.
fn load_with(edit bench: Bench, left_full: F64, right_full: F64) {
  bench.begin_loading(
    left_full: (left_full * 1e6).round().to_int(),
    right_full: (right_full * 1e6).round().to_int(),
  )
  bench.run(3s)
}

fn filling(bench: Bench, direction: Direction) -> Reel {
  if direction is :forward { bench.rig.right } else { bench.rig.left }
}

test "winding or locating parks the tape when a small reel is full, and playing adds no more" {
  direction = each(Direction.all)
  var bench = on_to_small_reel(direction, 550.0, 2.0)
  bench.measure()
  if each(true, false) {
    bench.driver.wind(direction)
  } else {
    bench.driver.locate(direction.sign() * 400_000_000)
  }

  for _ in 0..4 {
    _ = bench.finish()
    expect bench.driver.state == :ready and 0.0595 < filling(bench, direction).radius < 0.0605
    expect bench.driver.tape_left(direction) is some(length) and length < 100_000
    bench.driver.play(direction, ips_7_1_2)
  }
}

test "a reel that's given no full radius has no limit" {
  var bench = Bench.new(Rig.new(Deck {}, :seven_inch, 550.0, :five_inch, 2.0))
  bench.begin_loading(left_full: each(none, 85_000))
  bench.measure()
  bench.driver.wind(:forward)
  _ = bench.finish()
  expect bench.driver.state == :ready and 549.0 < bench.rig.right.tape < 552.0
}

test "a reel that's overfull already is stopped, may pay out, and takes back what it had" {
  var bench = on_to_small_reel(:forward, 100.0, 300.0)
  bench.driver.play(:forward, ips_7_1_2)
  _ = bench.finish()
  expect bench.driver.is_measured() and bench.rig.position < 1.0

  for target in [-50_000_000, 0] {
    bench.driver.locate(target)
    _ = bench.finish()
    expect bench.driver.state == :ready and (bench.driver.position() - target).abs() < 500
  }
}

// A reel with any amount on it is filled from one that has plenty.
fn any_reels(direction: Direction, edit rng: random.Rng) -> Bench {
  from = ReelSize.all[2 + rng.below(ReelSize.all.size - 2)]
  to = any_size(edit rng)
  on_from = from.capacity(12e-6) * (0.6 + 0.4 * rng.float())
  on_to = to.capacity(12e-6) * (0.2 + 0.8 * rng.float())
  var rig = if direction is :forward {
    Rig.new(Deck {}, from, on_from, to, on_to, 12e-6)
  } else {
    Rig.new(Deck {}, to, on_to, from, on_from, 12e-6)
  }

  rig.thickness = any_thickness(edit rng)
  Bench.new(rig, drag: [usual_drag, most_drag][rng.below(2)])
}

// The reel is from 0.5 mm overfull to 2.5 mm short of full. After a few commands it's filled, with
// tape that may change its thickness at any moment. Returns its full radius, or the radius that it
// was loaded with if that's more.
fn fill_at_random(edit bench: Bench, direction: Direction, edit rng: random.Rng) -> F64 {
  loaded = filling(bench, direction).radius
  full = loaded - 0.0005 + 0.003 * rng.float().powi(2)
  if direction is :forward {
    load_with(edit bench, 0.2, full)
  } else {
    load_with(edit bench, full, 0.2)
  }

  for _ in 0..rng.below(4) {
    press_a_button(edit bench.driver, edit rng)
    bench.run(Duration.from_ms(rng.below(4000)))
  }

  is_spliced = rng.below(2) == 0
  will_wind = rng.below(3) > 0
  bench.driver.play(direction, ips_30)
  while bench.driver.goal is not :stop {
    if will_wind and bench.driver.is_measured() { bench.driver.wind(direction) }

    // Tape that the reel has paid out since the loading can't come back any thicker.
    is_new = F64(direction.sign()) * bench.rig.position > 0.0
    if is_spliced and rng.below(3000) == 0 and is_new {
      bench.rig.thickness = any_thickness(edit rng)
    }

    bench.tick()
  }

  _ = bench.finish()
  max(full, loaded)
}

// These were once halted by a weighing that was all wobble. The speed had been rising and falling
// once a turn, with each new estimate of the brim.
const mended_seeds: List<Int> = [24_269, 27_222]

test "any reel is parked within half a millimeter of full, whatever its tape, without a fault" {
  set_time_limit(120s)
  var rng = random.new(each(mended_seeds + List.filled_by(300, seed => seed)))
  direction = Direction.all[rng.below(2)]
  var bench = any_reels(direction, edit rng)
  full = fill_at_random(edit bench, direction, edit rng)
  expect (filling(bench, direction).radius - full).abs() < 0.0005
  expect bench.driver.state == :ready and bench.rig.peak_tension < 1.0
}

test "the tape left and the time remaining count to the full reel or the end, whichever is first" {
  direction = each(Direction.all)
  (on_large, to_go) = each((550.0, 75.0), (50.0, 48.0))
  var bench = on_to_small_reel(direction, on_large, 200.0)
  bench.measure()
  bench.driver.play(direction, ips_30)
  bench.run(15s)
  if each(true, false) { bench.driver.wind(direction) }
  time = bench.driver.time_remaining() else panic("there's no estimate")
  tape_left = bench.driver.tape_left(direction) else panic("there's no estimate")
  start = bench.driver.position()

  taken = bench.finish().float_seconds() - 0.2
  expect (time.float_seconds() / taken - 1.0).abs() < 0.05
  expect (F64(tape_left) / F64((bench.driver.position() - start).abs()) - 1.0).abs() < 0.05
  expect (bench.rig.position.abs() - to_go).abs() < 3.0
}

test "an overfull reel has no tape left to take, and only the stop's time remains" {
  var bench = on_to_small_reel(:forward, 100.0, 300.0)
  bench.play_until_measured()
  expect bench.driver.tape_left(:forward) == 0

  while bench.driver.goal is not :stop {
    if bench.driver.time_remaining() is some(time) {
      expect time.ms() == bench.driver.velocity() / bench.driver.acceleration_limit()
    }

    bench.tick()
  }
}

test "either reel goes back to where it was loaded, whatever the counter was set to" {
  direction = each(Direction.all)
  var bench = Bench.new(Rig.new(Deck {}, :five_inch, 100.0, :five_inch, 100.0))
  arm = each(0.3, 0.7)
  start = each(7_000_000, -7_000_000)
  if direction is :forward {
    bench.begin_loading(arm, start, right_full: 30_000)
  } else {
    bench.begin_loading(arm, start, left_full: 30_000)
  }

  bench.measure()
  bench.driver.locate(start - direction.sign() * 20_000_000)
  _ = bench.finish()
  bench.driver.wind(direction)
  _ = bench.finish()
  expect bench.driver.state == :ready and (bench.driver.position() - start).abs() < 1000
}
