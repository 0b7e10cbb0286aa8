import math { pi }
import reeltape { Deck, ips_30, ips_7_1_2 }
import ../simulator { ReelSize, Rig }
import ../units { Direction }
import ./bench { Bench, loaded, measured, threaded }
import ./stopwatch { expect_true_times }

fn seconds_remaining(bench: Bench) -> F64 {
  (bench.driver.time_remaining() else panic("there's no estimate")).float_seconds()
}

// The confirmation of the stop isn't part of the time remaining.
fn seconds_to_finish(edit bench: Bench) -> F64 { bench.finish().float_seconds() - 0.2 }

test "there's no time remaining to the end until the tape's thickness has been found" {
  var bench = loaded(threaded(:five_inch, :five_inch))
  expect bench.driver.time_remaining() == 0s

  bench.driver.play(:forward, ips_7_1_2)
  bench.run(10s)
  expect bench.driver.is_measured()
  expect bench.driver.time_remaining() is none and bench.driver.tape_left(:forward) is none

  bench.run(20s)
  expect bench.driver.time_remaining() is not none
}

test "the tape left and the time remaining to its end are right to within two percent" {
  var bench = measured(threaded(:five_inch, :seven_inch))
  bench.driver.play(:forward, ips_30)
  bench.run(15s)
  if each(false, true) { bench.driver.wind(:forward) }
  seconds = seconds_remaining(bench)
  tape_left = bench.driver.tape_left(:forward) else panic("there's no estimate")
  start = bench.driver.position()

  expect (seconds / seconds_to_finish(edit bench) - 1.0).abs() < 0.02
  expect (F64(tape_left) / F64(bench.driver.position() - start) - 1.0).abs() < 0.02
}

test "the time remaining to a place is known at once, and counts the turn back" {
  var bench = measured(threaded(:seven_inch, :seven_inch))
  bench.driver.play(:forward, ips_30)
  bench.run(3s)
  bench.driver.locate(each(20_000_000, -20_000_000))
  seconds = seconds_remaining(bench)
  expect (seconds - seconds_to_finish(edit bench)).abs() < 0.3
}

// Nine tenths of a reel on the left, played until it's measured and not stopped.
fn just_measured(size: ReelSize, on_right: F64) -> Bench {
  var bench = loaded(Rig.new(Deck {}, size, 0.9 * size.capacity(35e-6), size, on_right))
  bench.play_until_measured()
  bench
}

test "a time that weighing the reels could change isn't given" {
  size = each(ReelSize.three_inch, ReelSize.seven_inch_wide, ReelSize.fourteen_inch)
  var bench = just_measured(size, 2.0)
  bench.driver.locate(50_000_000)
  expect not bench.is_weighed() and bench.driver.time_remaining() is none
}

test "a time isn't given while either reel is still unweighed" {
  (left, right) = each(
    (ReelSize.fourteen_inch, ReelSize.three_inch),
    (ReelSize.three_inch, ReelSize.fourteen_inch),
  )
  var bench = loaded(Rig.new(Deck {}, left, 80.0, right, 5.0))
  bench.play_until_measured()
  bench.driver.locate(40_000_000)
  var ticks_with_one = 0
  while not bench.is_weighed() {
    expect bench.driver.time_remaining() is none
    if bench.driver.left_reel().is_weighed or bench.driver.right_reel().is_weighed {
      ticks_with_one += 1
    }

    bench.tick()
  }

  expect ticks_with_one > 0
}

test "a time that weighing could shorten by only a few percent isn't given either" {
  var bench =
    loaded(Rig.new(Deck { wind_speed: 800_000 }, :fourteen_inch, 2000.0, :fourteen_inch, 2.0))
  bench.play_until_measured()
  bench.driver.locate(100_000_000)
  expect not bench.is_weighed() and bench.driver.time_remaining() is none

  // Over ten times the distance, it's less than 1%.
  bench.driver.locate(1_100_000_000)
  expect bench.driver.time_remaining() is not none
}

test "every time that's given on the way to a place is right, before weighing or after" {
  var bench = just_measured(each(ReelSize.all), 2.0)
  bench.driver.locate(each(3_000_000, 10_000_000, 50_000_000))
  expect_true_times(edit bench, slack: 250ms, given: :once_weighed)
}

// The reels may take a little while to come to rest, which the forecast can't know.
test "a time that includes turning back is right to a second more" {
  var bench = just_measured(each(ReelSize.all), 30.0)
  bench.driver.locate(each(0, -10_000_000))
  expect_true_times(edit bench, slack: 1s, given: :once_weighed)
}

test "the tape left is right to 5% from its first reading on, for any reel and thickness" {
  size = each(ReelSize.all)
  thickness = each(12e-6, 52e-6)
  direction = each(Direction.all)
  half = size.capacity(thickness) / 2.0
  var bench = loaded(Rig.new(Deck {}, size, half, size, half, thickness))
  bench.play_until_measured()
  bench.driver.wind(direction)
  while bench.driver.tape_left(direction) is none and bench.driver.is_loaded() { bench.tick() }

  for _ in 0..5000 {
    reel = if direction is :forward { bench.rig.left } else { bench.rig.right }
    to_parking = pi * (reel.radius.powi(2) - (size.hub + 0.0003).powi(2)) / thickness
    expect bench.driver.tape_left(direction) is some(tape_left)
      and (F64(tape_left) * 1e-6 / to_parking - 1.0).abs() < 0.05
    bench.tick()
  }
}

test "there's no time remaining after a fault" {
  var bench = measured(threaded(:seven_inch, :seven_inch))
  bench.rig.part_splice()
  bench.run(1s)
  expect bench.driver.time_remaining() is none and bench.driver.tape_left(:forward) is none
}

// The radius is read to a few µm, and near the end that's a good part of what's left of thin tape.
test "the time to the end of thin tape, or to a place near it, allows for the gentle approach" {
  size = each(ReelSize.three_inch, ReelSize.seven_inch, ReelSize.fourteen_inch)
  var bench = loaded(Rig.new(Deck {}, size, 90.0, size, 5.0, thickness: 12e-6))
  bench.play_until_measured()
  (target, slack) = each((75_000_000, 250ms), (90_000_000, 2s))
  bench.driver.locate(target)
  while bench.driver.tape_left(:forward) is none { bench.tick() }
  expect_true_times(edit bench, slack, given: :once_weighed)
}
