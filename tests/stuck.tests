// Tape that has stuck fast while it rested, or as it was loaded, isn't snatched or torn free.

import random
import reeltape { Deck, ips_7_1_2 }
import ../simulator { ReelSize, Rig }
import ../units { Direction }
import ./bench { Bench, any_resting, jog, loaded, measured, threaded, three_sizes }

test "tape that's stuck fast from the start isn't torn free" {
  size = each(three_sizes)
  var bench = loaded(threaded(size, size, share: each(0.05, 0.95)))
  bench.rig.head_drag = 50.0
  bench.driver.play(each(Direction.all), ips_7_1_2)
  bench.run(3s)
  expect bench.driver.state == :halted(:stuck) and bench.rig.peak_tension < 1.5
}

test "tape that sticks during a pause isn't snatched by a reel that's been weighed" {
  var bench = measured(threaded(each(three_sizes), each(three_sizes), share: each(0.05, 0.95)))
  bench.weigh()
  bench.rig.head_drag = each(0.9, 50.0)
  bench.driver.wind(each(Direction.all))
  bench.run(5s)
  expect bench.driver.state == :halted(:stuck) and bench.rig.peak_tension < 1.5
}

test "doubt from a hard stop doesn't excuse a pull on tape that sticks just afterward" {
  var bench = measured(threaded(:seven_inch, :fourteen_inch, share: 0.05))
  bench.weigh()
  bench.driver.play(:backward, ips_7_1_2)
  bench.run(1s)
  bench.driver.stop()
  _ = bench.finish()
  bench.rig.head_drag = 50.0
  bench.driver.play(:forward, ips_7_1_2)
  bench.run(3s)
  expect bench.driver.state == :halted(:stuck) and bench.rig.peak_tension < 1.25
}

test "an empty 14-inch reel doesn't snatch stuck tape before it's been weighed either" {
  var bench = loaded(Rig.new(Deck {}, :seven_inch, 90.0, :fourteen_inch, 2.0))
  bench.rig.head_drag = 50.0
  bench.driver.play(:forward, ips_7_1_2)
  bench.run(3s)
  expect bench.driver.state == :halted(:stuck) and bench.rig.peak_tension < 1.25
}

// Sticks fast after a rest, and is then asked to go this far back, in µm, for a moment.
fn stick_and_tap(edit bench: Bench, step: Int, time: Duration) {
  bench.run(1s)
  bench.rig.head_drag = 50.0
  bench.driver.locate(bench.driver.position() - step)
  bench.run(time)
}

test "tape that stuck at rest isn't snatched when a short locate backward is stopped" {
  (size, drag, step, time) =
    each((ReelSize.three_inch, 0.25, 5000, 200ms), (ReelSize.five_inch, 0.06, 4000, 140ms))
  var bench = measured(Rig.new(Deck {}, :seven_inch, 360.0, size, 5.0), drag)
  stick_and_tap(edit bench, step, time)
  bench.driver.stop()
  bench.run(5s)
  expect bench.rig.peak_tension < 1.5
}

test "nor when that locate gives way to a play forward" {
  var bench = measured(Rig.new(Deck {}, :seven_inch, 360.0, :three_inch, 5.0), drag: 0.25)
  stick_and_tap(edit bench, 5000, 200ms)
  bench.driver.play(:forward, ips_7_1_2)
  bench.run(5s)
  expect bench.driver.state == :halted(:stuck) and bench.rig.peak_tension < 1.5
}

// Any tape, after a few commands, that sticks at the heads or between its layers. Its stop may not
// be confirmed yet.
fn any_stuck_at_rest(edit rng: random.Rng) -> Bench {
  var bench = any_resting(edit rng)
  for _ in 0..rng.below(3) {
    jog(edit bench.driver, edit rng)
    bench.run(Duration.from_ms(rng.below(1000)))
  }

  bench.driver.stop()
  while bench.driver.velocity() != 0 or bench.rig.speed != 0.0 { bench.tick() }
  if rng.below(2) == 0 { _ = bench.finish() }

  force = if rng.below(3) == 0 { 0.7 + rng.float() } else { 50.0 }
  match rng.below(6) {
    0 => bench.rig.left.adhesion = force
    1 => bench.rig.right.adhesion = force
    else => bench.rig.head_drag = force
  }

  bench
}

test "any tape that stuck at rest stays under 1.5 N, however its commands are cut off" {
  set_time_limit(120s)
  var rng = random.new(each(0..600))
  var bench = any_stuck_at_rest(edit rng)
  longest = 1 << (4 + rng.below(6))
  for _ in 0..=rng.below(40) {
    jog(edit bench.driver, edit rng)
    bench.run(Duration.from_ms(1 + rng.below(longest)))
  }

  bench.run(2s)
  expect bench.rig.peak_tension < 1.5
}

// An even beat could set the reel swinging on the tape.
test "nor do two buttons that are pressed in turn pull it any harder" {
  set_time_limit(120s)
  var rng = random.new(each(0..300))
  var bench = any_stuck_at_rest(edit rng)
  presses = List.filled_by(2, _ => (rng.below(1_000_000), 1 + rng.below(1 << (3 + rng.below(6)))))
  for _ in 0..20 {
    for (seed, ticks) in presses {
      var same = random.new(seed)
      jog(edit bench.driver, edit same)
      bench.run(Duration.from_ms(ticks))
    }
  }

  bench.run(2s)
  expect bench.rig.peak_tension < 1.5
}

test "a roller that flickers by a count doesn't pass for tape that's free" {
  var bench = measured(threaded(:fourteen_inch, :fourteen_inch, share: 0.05))
  bench.weigh()
  bench.rig.head_drag = 50.0
  bench.driver.wind(:forward)
  for tick in 0..3000 {
    var sensors = bench.rig.sensors()
    sensors.roller +%= u16(tick % 2)
    bench.rig.step(bench.driver.tick(sensors))
  }

  expect bench.driver.state == :halted(:stuck) and bench.rig.peak_tension < 1.5
}

test "tape that sticks while it's being loaded isn't pulled harder and harder" {
  var bench = Bench.new(Rig.new(Deck {}, :three_inch, 90.0, :three_inch, 1.0))
  bench.begin_loading(arm: 0.26)
  bench.rig.right.spin = -5.0
  bench.run(60ms)
  bench.rig.head_drag = 50.0
  bench.run(30s)
  expect bench.driver.state == :halted(:stuck) and bench.rig.peak_tension < 2.75
}

test "tape that sticks at any moment of its loading is neither snatched nor unwound" {
  set_time_limit(120s)
  size = each(three_sizes)
  var bench = Bench.new(threaded(size, size, share: each(0.01, 0.3, 0.99)), drag: each(0.0, 0.2))
  bench.begin_loading(arm: each(0.26, 0.74))
  bench.driver.play(:forward, ips_7_1_2)
  bench.run(Duration.from_ms(each(0, 40, 60, 80, 100, 120, 160, 200, 300, 400)))
  bench.rig.head_drag = 50.0
  for _ in 0..5000 {
    if not bench.driver.is_loaded() { break }
    bench.tick()
    expect bench.rig.slack() < 0.01
  }

  bench.run(500ms)
  expect bench.driver.state == :halted(:stuck) and bench.rig.peak_tension < 2.25
}
