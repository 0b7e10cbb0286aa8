import random
import reeltape { Deck, ips_1_7_8, ips_7_1_2 }
import ../simulator { ReelSize, Rig }
import ../units { Direction }
import ./bench { Bench, any_resting, any_size, jog, loaded, measured, press_a_button, threaded }

const sizes = [ReelSize.three_inch, ReelSize.seven_inch, ReelSize.fourteen_inch]

// Makes the heads stickier by a newton a second, until the driver halts, and then lets it brake.
fn gum_up_heads(edit bench: Bench) {
  while bench.driver.is_loaded() and bench.rig.head_drag < 5.0 {
    bench.rig.head_drag += 0.001
    bench.tick()
  }

  bench.run(5s)
}

test "tape that starts to stick at the heads is stopped before it's pulled hard" {
  size = each(sizes)
  var bench = measured(threaded(size, size, share: each(0.2, 0.8)))
  bench.driver.play(each(Direction.all), each(ips_1_7_8, ips_7_1_2))
  bench.run(3s)
  gum_up_heads(edit bench)
  expect bench.driver.state == :halted(:stuck) and bench.driver.is_stopped()
  expect bench.rig.peak_tension < 1.25
}

test "tape that sticks while it's winding is stopped too" {
  var bench = measured(threaded(each(sizes[1..]), each(sizes[1..]), share: each(0.2, 0.8)))
  bench.driver.wind(each(Direction.all))
  bench.run(8s)
  gum_up_heads(edit bench)
  expect bench.driver.state == :halted(:stuck) and bench.driver.is_stopped()
  expect bench.rig.peak_tension < 1.5
}

test "tape that goes on sticking after the halt isn't jerked as a rewind is stopped" {
  var bench = measured(Rig.new(Deck {}, :ten_inch, 500.0, :ten_inch, 500.0))
  bench.driver.wind(:backward)
  bench.run(8s)
  for _ in 0..740 {
    bench.rig.head_drag += 0.001
    bench.tick()
  }

  bench.run(5s)
  expect bench.driver.state == :halted(:stuck) and bench.rig.peak_tension < 1.5
  expect bench.rig.left.spin == 0.0 and bench.rig.right.spin == 0.0
}

test "a heavy reel that's speeding up doesn't explain away the drag, weighed or not" {
  left = each(ReelSize.three_inch, ReelSize.seven_inch_wide)
  var bench = loaded(Rig.new(Deck {}, left, 90.0, :fourteen_inch, 5.0))
  bench.play_until_measured()
  bench.driver.wind(:forward)
  bench.run(each(0s, 500ms, 1s, 2s))
  gum_up_heads(edit bench)
  expect bench.driver.state == :halted(:stuck) and bench.rig.peak_tension < 1.5
}

test "tape that's stuck fast from the start isn't torn free" {
  size = each(sizes)
  var bench = loaded(threaded(size, size, share: each(0.05, 0.95)))
  bench.rig.head_drag = 50.0
  bench.driver.play(each(Direction.all), ips_7_1_2)
  bench.run(3s)
  expect bench.driver.state == :halted(:stuck) and bench.rig.peak_tension < 1.5
}

test "tape that sticks during a pause isn't snatched by a reel that's been weighed" {
  var bench = measured(threaded(each(sizes), each(sizes), share: each(0.05, 0.95)))
  bench.weigh()
  bench.rig.head_drag = each(0.9, 50.0)
  bench.driver.wind(each(Direction.all))
  bench.run(5s)
  expect bench.driver.state == :halted(:stuck) and bench.rig.peak_tension < 1.5
}

test "doubt from a hard stop doesn't excuse a pull on tape that sticks just afterward" {
  var bench = measured(threaded(:seven_inch, :fourteen_inch, share: 0.05))
  bench.weigh()
  bench.driver.play(:backward, ips_7_1_2)
  bench.run(1s)
  bench.driver.stop()
  _ = bench.finish()
  bench.rig.head_drag = 50.0
  bench.driver.play(:forward, ips_7_1_2)
  bench.run(3s)
  expect bench.driver.state == :halted(:stuck) and bench.rig.peak_tension < 1.25
}

test "an empty 14-inch reel doesn't snatch stuck tape before it's been weighed either" {
  var bench = loaded(Rig.new(Deck {}, :seven_inch, 90.0, :fourteen_inch, 2.0))
  bench.rig.head_drag = 50.0
  bench.driver.play(:forward, ips_7_1_2)
  bench.run(3s)
  expect bench.driver.state == :halted(:stuck) and bench.rig.peak_tension < 1.25
}

// Sticks fast after a rest, and is then asked to go this far back, in µm, for a moment.
fn stick_and_tap(edit bench: Bench, step: Int, time: Duration) {
  bench.run(1s)
  bench.rig.head_drag = 50.0
  bench.driver.locate(bench.driver.position() - step)
  bench.run(time)
}

test "tape that stuck at rest isn't snatched when a short locate backward is stopped" {
  (size, drag, step, time) =
    each((ReelSize.three_inch, 0.25, 5000, 200ms), (ReelSize.five_inch, 0.06, 4000, 140ms))
  var bench = measured(Rig.new(Deck {}, :seven_inch, 360.0, size, 5.0), drag)
  stick_and_tap(edit bench, step, time)
  bench.driver.stop()
  bench.run(5s)
  expect bench.rig.peak_tension < 1.5
}

test "nor when that locate gives way to a play forward" {
  var bench = measured(Rig.new(Deck {}, :seven_inch, 360.0, :three_inch, 5.0), drag: 0.25)
  stick_and_tap(edit bench, 5000, 200ms)
  bench.driver.play(:forward, ips_7_1_2)
  bench.run(5s)
  expect bench.driver.state == :halted(:stuck) and bench.rig.peak_tension < 1.5
}

// Any tape, after a few commands, that sticks at the heads or between its layers. Its stop may not
// be confirmed yet.
fn any_stuck_at_rest(edit rng: random.Rng) -> Bench {
  var bench = any_resting(edit rng)
  for _ in 0..rng.below(3) {
    jog(edit bench.driver, edit rng)
    bench.run(Duration.from_ms(rng.below(1000)))
  }

  bench.driver.stop()
  while bench.driver.velocity() != 0 or bench.rig.speed != 0.0 { bench.tick() }
  if rng.below(2) == 0 { _ = bench.finish() }

  force = if rng.below(3) == 0 { 0.7 + rng.float() } else { 50.0 }
  match rng.below(6) {
    0 => bench.rig.left.adhesion = force
    1 => bench.rig.right.adhesion = force
    else => bench.rig.head_drag = force
  }

  bench
}

test "any tape that stuck at rest stays under 1.5 N, however its commands are cut off" {
  set_time_limit(120s)
  var rng = random.new(each(0..600))
  var bench = any_stuck_at_rest(edit rng)
  longest = 1 << (4 + rng.below(6))
  for _ in 0..=rng.below(40) {
    jog(edit bench.driver, edit rng)
    bench.run(Duration.from_ms(1 + rng.below(longest)))
  }

  bench.run(2s)
  expect bench.rig.peak_tension < 1.5
}

// An even beat could set the reel swinging on the tape.
test "nor do two buttons that are pressed in turn pull it any harder" {
  set_time_limit(120s)
  var rng = random.new(each(0..300))
  var bench = any_stuck_at_rest(edit rng)
  presses = List.filled_by(2, _ => (rng.below(1_000_000), 1 + rng.below(1 << (3 + rng.below(6)))))
  for _ in 0..20 {
    for (seed, ticks) in presses {
      var same = random.new(seed)
      jog(edit bench.driver, edit same)
      bench.run(Duration.from_ms(ticks))
    }
  }

  bench.run(2s)
  expect bench.rig.peak_tension < 1.5
}

test "a roller that flickers by a count doesn't pass for tape that's free" {
  var bench = measured(threaded(:fourteen_inch, :fourteen_inch, share: 0.05))
  bench.weigh()
  bench.rig.head_drag = 50.0
  bench.driver.wind(:forward)
  for tick in 0..3000 {
    var sensors = bench.rig.sensors()
    sensors.roller +%= u16(tick % 2)
    bench.rig.step(bench.driver.tick(sensors))
  }

  expect bench.driver.state == :halted(:stuck) and bench.rig.peak_tension < 1.5
}

test "layers that won't peel off the reel halt the driver" {
  size = each(sizes)
  direction = each(Direction.all)
  var bench = measured(threaded(size, size))
  bench.driver.play(direction, ips_7_1_2)
  bench.run(3s)
  if direction is :forward { bench.rig.left.adhesion = 0.6 } else { bench.rig.right.adhesion = 0.6 }
  bench.run(3s)
  expect bench.driver.state == :halted(:stuck) and bench.rig.peak_tension < 1.25
}

test "drag that's under the deck's limit isn't a fault" {
  size = each(sizes)
  var bench = loaded(threaded(size, size, share: each(0.3, 0.7)))
  bench.rig.head_drag = 0.2
  bench.measure()
  bench.driver.locate(each(10_000_000, -10_000_000))
  _ = bench.finish()
  expect bench.driver.state == :ready
}

test "tape that sticks while it's being loaded isn't pulled harder and harder" {
  var bench = Bench.new(Rig.new(Deck {}, :three_inch, 90.0, :three_inch, 1.0))
  bench.begin_loading(arm: 0.26)
  bench.rig.right.spin = -5.0
  bench.run(60ms)
  bench.rig.head_drag = 50.0
  bench.run(30s)
  expect bench.driver.state == :halted(:stuck) and bench.rig.peak_tension < 2.75
}

test "tape that sticks at any moment of its loading is neither snatched nor unwound" {
  set_time_limit(120s)
  size = each(sizes)
  var bench = Bench.new(threaded(size, size, share: each(0.01, 0.3, 0.99)), drag: each(0.0, 0.2))
  bench.begin_loading(arm: each(0.26, 0.74))
  bench.driver.play(:forward, ips_7_1_2)
  bench.run(Duration.from_ms(each(0, 40, 60, 80, 100, 120, 160, 200, 300, 400)))
  bench.rig.head_drag = 50.0
  for _ in 0..5000 {
    if not bench.driver.is_loaded() { break }
    bench.tick()
    expect bench.rig.slack() < 0.01
  }

  bench.run(500ms)
  expect bench.driver.state == :halted(:stuck) and bench.rig.peak_tension < 2.25
}

// Any two reels, after a few commands. The tape begins to stick soon after the last of them, which
// is when drag is hardest to tell from inertia.
fn stick_at_random(seed: Int) -> Bench {
  var rng = random.new(seed)
  left = any_size(edit rng)
  right = any_size(edit rng)
  on_left = 20.0 + (left.capacity(35e-6) - 20.0) * rng.float().powi(2)
  on_right = 2.0 + (right.capacity(35e-6) - 20.0) * rng.float().powi(4)
  var bench = loaded(Rig.new(Deck {}, left, on_left, right, on_right))
  match rng.below(3) {
    0 => {}
    1 => bench.play_until_measured()
    else => bench.measure()
  }

  for _ in 0..rng.below(3) {
    press_a_button(edit bench.driver, edit rng)
    bench.run(Duration.from_ms(rng.below(1 << (6 + rng.below(8)))))
  }

  if rng.below(3) == 0 or not bench.driver.is_measured() {
    press_a_button(edit bench.driver, edit rng)
  } else {
    bench.driver.wind(if rng.below(4) == 0 { :backward } else { :forward })
  }

  bench.run(Duration.from_ms(rng.below(1 << (8 + rng.below(6)))))
  rise = [0.001, 0.001, 0.0003][rng.below(3)]
  while bench.driver.goal is not :stop and bench.rig.head_drag < 5.0 {
    bench.rig.head_drag += rise
    bench.tick()
  }

  bench.run(3s)
  bench
}

// These once reached from 1.55 to 2.8 N: a heavy reel's doubt excused the drag, or the drag was
// weighed as inertia, or it grew while the tape waited to start.
const mended_seeds: List<Int> = [
  7317, 9361, 10_098, 13_971, 14_587, 15_092, 24_191, 24_922, 33_435, 36_645, 124_014, 211_980,
  287_788, 292_429,
]

test "tape that sticks gradually is stopped under 1.5 N, whenever that begins" {
  set_time_limit(120s)
  bench = stick_at_random(each(mended_seeds + List.filled_by(100, seed => seed)))
  expect bench.driver.velocity() == 0 and bench.rig.peak_tension < 1.5
}

// In these, the doubt about a light reel hides the drag until that reel has begun to pay out slack.
test "a rewind that starts to spill is halted before there's enough slack to snatch" {
  bench = stick_at_random(each(19_800, 91_999, 106_952, 131_841))
  expect bench.driver.state == :halted(:stuck) and bench.rig.peak_tension < 1.5
}

// These once reached up to 1.67 N, with a nearly empty reel on the right.
test "tape that sticks gradually on a nearly empty reel is stopped under 1.5 N too" {
  bench = stick_at_random(each(21_067, 63_299, 83_028, 91_786, 153_442, 211_534, 217_395, 292_637))
  expect bench.driver.state is :halted(_) and bench.rig.peak_tension < 1.5
}
