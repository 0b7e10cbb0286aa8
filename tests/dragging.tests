// Old tape that drags steadily, by less than the deck's limit, isn't stuck.

import random
import reeltape { Deck, ips_1_7_8, ips_7_1_2 }
import ../simulator { ReelSize, Rig }
import ../units { Direction }
import ./bench {
  Bench, any_loading, any_measured, any_step, ask_for_a_passage, loaded, measured, most_drag,
  press_a_button, threaded, usual_drag,
}

fn expect_carried(bench: Bench) {
  expect bench.driver.state == :ready and bench.rig.peak_tension < 1.0
}

test "tape that drags plays from the start, either way, and its reels are measured" {
  (size, on_left, on_right, drag, direction) = each(
    (ReelSize.seven_inch, 180.0, 180.0, 0.2, Direction.forward),
    (ReelSize.three_inch, 48.0, 48.0, 0.15, Direction.forward),
    (ReelSize.seven_inch, 2.0, 360.0, 0.2, Direction.backward),
  )
  var bench = loaded(Rig.new(Deck {}, size, on_left, size, on_right), drag)
  bench.driver.play(direction, ips_7_1_2)
  bench.run(10s)
  expect_carried(bench)
  expect bench.driver.is_measured()
}

test "tape that drags stays loaded with no command, when most of it is on the right" {
  (size, on_left, on_right) =
    each((ReelSize.seven_inch, 58.0, 520.0), (ReelSize.fourteen_inch, 230.0, 2070.0))
  var bench = loaded(Rig.new(Deck {}, size, on_left, size, on_right), drag: 0.2)
  bench.run(7s)
  expect_carried(bench)
}

test "tape that drags can be turned back after a short play" {
  var bench = Bench.new(Rig.new(Deck {}, :three_inch, 5.0, :seven_inch, 88.0), drag: 0.11)
  bench.begin_loading()
  while bench.driver.state is :settling { bench.tick() }
  bench.driver.play(:forward, ips_7_1_2)
  bench.run(217ms)
  bench.driver.play(:backward, ips_7_1_2)
  bench.run(5s)
  expect_carried(bench)
}

test "tape that drags, and sticks fast before it's played, is still stopped gently" {
  var bench = loaded(Rig.new(Deck {}, :seven_inch, 180.0, :seven_inch, 180.0), drag: 0.2)
  bench.rig.head_drag = 50.0
  bench.driver.play(:forward, ips_7_1_2)
  bench.run(10s)
  expect bench.driver.state == :halted(:stuck) and bench.rig.peak_tension < 1.5
}

test "tape that drags, and then drags beyond the limit, is still stopped gently" {
  var bench = loaded(Rig.new(Deck {}, :seven_inch, 180.0, :seven_inch, 180.0), drag: 0.2)
  bench.driver.play(:forward, ips_7_1_2)
  bench.run(10s)
  expect_carried(bench)

  bench.stick(until: :reaches(0.6), rise: 0.0004)
  bench.run(2s)
  expect bench.driver.state == :halted(:stuck) and bench.rig.peak_tension < 1.5
}

test "every pair of reels loads and plays with the most drag, however the tape is shared" {
  set_time_limit(120s)
  rig = threaded(each(ReelSize.all), each(ReelSize.all), share: each(0.1, 0.5, 0.9))
  var bench = Bench.new(rig, most_drag)
  bench.load(arm: each(0.26, 0.5, 0.74))
  expect bench.driver.state == :ready

  bench.driver.play(:forward, ips_7_1_2)
  bench.run(3s)
  expect_carried(bench)
}

fn play_at_any_speed(edit bench: Bench, edit rng: random.Rng) {
  speed = if rng.below(2) == 0 { 1 + rng.below(1 << rng.below(20)) } else { 1 + rng.below(400_000) }
  bench.driver.play(Direction.all[rng.below(2)], speed) catch _ {}
}

// Any reels, tape and arm, and commands that follow each other closely. They begin while the tape
// is settling, or when it has, or when the reels have been weighed just once.
fn drag_at_random(seed: Int) -> Bench {
  var rng = random.new(seed)
  var bench = any_loading(edit rng)
  bench.run(Duration.from_ms(rng.below(3000)))

  if rng.below(2) == 0 {
    play_at_any_speed(edit bench, edit rng)
    for _ in 0..10_000 {
      if bench.is_weighed() { break }
      bench.tick()
    }
  }

  for _ in 0..8 {
    if rng.below(3) == 0 {
      play_at_any_speed(edit bench, edit rng)
    } else {
      press_a_button(edit bench.driver, edit rng)
    }

    bench.run(Duration.from_ms(rng.below(1 << (7 + rng.below(6)))))
  }

  bench.run(3s)
  bench
}

// These were once halted: by a reel that was heavier than was assumed, a weighing that began too
// soon, friction that was allowed for the wrong way, and weighings that were mostly wobble.
const mended_seeds: List<Int> = [504, 572, 2892, 4516, 648, 2156, 9361, 137_119, 148_126, 72_433]

// These are halted if the servo loses track while the right reel gives way, or if a heavy reel's
// weighing is corrected for wobble. Hardly any other seed shows either.
const telling_seeds: List<Int> = [22_887, 20_064]

test "tape with any steady drag up to the most is carried, whatever is asked of it" {
  set_time_limit(120s)
  expect_carried(
    drag_at_random(each(mended_seeds + telling_seeds + List.filled_by(200, seed => seed)))
  )
}

test "tape is carried however often any command is repeated, and a locate stays at its place" {
  set_time_limit(120s)
  var rng = random.new(each(0..60))
  var bench = any_measured(edit rng)
  here = bench.driver.position()
  target = here + any_step(edit rng)
  kind = rng.below(4)
  period = [1, 1, 2, 1 + rng.below(300)][rng.below(4)]
  for tick in 0..12_000 {
    if tick % period == 0 {
      // The same draws give the same command each time.
      var again = copy rng
      match kind {
        0 => press_a_button(edit bench.driver, edit again)
        1 => { _ = ask_for_a_passage(edit bench.driver, here, edit again) }
        else => bench.driver.locate(target)
      }
    }

    bench.tick()
    expect_carried(bench)
  }

  if kind >= 2 {
    expect bench.driver.is_stopped() and (bench.driver.position() - target).abs() < 500
  }
}

// The driver assumes a quarter of its inertia.
test "an empty 14-inch reel that hasn't been weighed isn't taken for more drag" {
  var bench = loaded(Rig.new(Deck {}, :fourteen_inch, 500.0, :fourteen_inch, 4.0), most_drag)
  direction = each(Direction.all)
  pause = each(300ms, 450ms)
  for _ in 0..4 {
    bench.driver.play(direction, ips_7_1_2)
    bench.run(pause * 2)
    bench.driver.stop()
    bench.run(pause)
  }

  expect_carried(bench)
}

fn right_inertia_ratio(bench: Bench) -> F64 {
  F64(bench.driver.right_reel().inertia) * 1e-9 / bench.rig.right.inertia(bench.rig.deck)
}

test "drag that holds the tape back as it starts isn't weighed as inertia" {
  size = each(ReelSize.seven_inch, ReelSize.ten_inch, ReelSize.fourteen_inch)
  var bench = loaded(
    Rig.new(Deck {}, size, 100.0, size, each(0.05, 0.5, 0.9) * size.capacity(35e-6)),
    most_drag,
  )
  bench.driver.play(:backward, each(30_000, 40_000, ips_1_7_8, 60_000))
  for _ in 0..2000 {
    bench.tick()
    if bench.driver.right_reel().is_weighed {
      expect (right_inertia_ratio(bench) - 1.0).abs() < 0.25
    }
  }

  expect_carried(bench)
}

test "a small reel that's still catching up isn't strained by a crawl the other way" {
  size = each(ReelSize.three_inch, ReelSize.five_inch)
  var bench = loaded(Rig.new(Deck {}, size, 40.0, size, 5.0), most_drag)
  bench.weigh()
  (first, second) = each((Direction.forward, Direction.backward), (:backward, :forward))
  bench.driver.play(first, ips_7_1_2)
  bench.run(each(60ms, 120ms, 180ms))
  bench.driver.play(second, each(10, 1000))
  bench.run(3s)
  expect_carried(bench)
}

// An off-center reel's torque rises and falls once a turn. At a gentle acceleration, that's about
// as much as it takes to move a light reel.
test "a light reel's wobble doesn't put its first weighing far out" {
  set_time_limit(120s)
  size = each(ReelSize.three_inch, ReelSize.five_inch)
  var bench = loaded(Rig.new(Deck {}, size, 60.0, size, each(3.0, 10.0, 20.0)), most_drag)
  bench.driver.play(:forward, 10_000 * each(15..40))
  for _ in 0..5000 {
    if bench.driver.right_reel().is_weighed { break }
    bench.tick()
  }

  expect 0.65 < right_inertia_ratio(bench) < 1.55
}

// The wobble adds up over the two changes if a turn takes about as long as the scale's window.
test "nor does it when the weighing rests on two gentle changes of speed" {
  set_time_limit(120s)
  var bench = loaded(Rig.new(Deck {}, :three_inch, 60.0, :three_inch, each(3.0, 13.0)), most_drag)
  bench.run(Duration.from_ms(16 * each(0..8)))
  bench.driver.play(:forward, 10_000 * each(24..34))
  bench.run(Duration.from_ms(5000 + 100 * each(0..4)))
  bench.driver.stop()
  while bench.driver.velocity() > 0 {
    bench.tick()
    expect right_inertia_ratio(bench) < 1.55
  }
}

test "tape that drags, and then sticks while it rests, is stopped under 1.5 N" {
  set_time_limit(120s)
  var bench = drag_at_random(each(0..100))
  bench.driver.stop()
  _ = bench.finish()
  bench.rig.head_drag = 50.0
  bench.driver.play(if bench.driver.position() > 0 { :backward } else { :forward }, ips_7_1_2)
  bench.run(3s)
  expect bench.driver.state == :halted(:stuck) and bench.rig.peak_tension < 1.5
}

// The servo has to swing from one side of the drag to the other, and a
// small reel's friction counts for the most.
test "tape that sticks after a play backward isn't pulled hard by a small reel" {
  on_right = each(0.5, 2.0, 6.0, 12.0)
  var bench = loaded(Rig.new(Deck {}, :three_inch, 60.0, :three_inch, on_right), most_drag)
  bench.driver.play(:forward, 40_000)
  bench.run(1s)

  // Half a meter is five turns, which would end in a hard stop at the higher speed.
  bench.driver.play(:backward, if on_right < 1.0 { 40_000 } else { each(40_000, ips_7_1_2) })
  bench.run(each(1500ms, 2500ms))
  bench.driver.stop()
  _ = bench.finish()
  expect_carried(bench)

  bench.rig.head_drag = 50.0
  bench.driver.play(:forward, ips_7_1_2)
  bench.run(3s)
  expect bench.driver.state == :halted(:stuck) and bench.rig.peak_tension < 1.5
}

test "splices that pass, and drag that comes and goes slowly, don't halt a wind" {
  var bench = measured(Rig.new(Deck {}, :seven_inch, 180.0, :seven_inch, 180.0))
  direction = each(Direction.all)
  bench.driver.wind(direction)
  bench.run(8s)
  for _ in 0..10 {
    bench.rig.head_drag = most_drag
    bench.run(5ms)
    bench.rig.head_drag = usual_drag
    bench.run(995ms)
  }

  step = (most_drag - usual_drag) / 1000.0
  for rise in [step, -step] {
    for _ in 0..1000 { bench.tick_stickier(rise: rise) }
  }

  bench.run(3s)
  expect_carried(bench)
  expect bench.driver.velocity() == direction.sign() * 3_000_000
}
