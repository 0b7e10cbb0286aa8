// The time remaining in a passage counts all of its passes and winding.

import random
import reeltape { Deck, ips_15, ips_1_7_8, ips_30, ips_7_1_2 }
import ../simulator { Rig }
import ../units { Direction }
import ./bench { Bench, any_loading, any_step, interview_tape, loaded, measured, most_drag }
import ./recorder { report }
import ./stopwatch { expect_true_times }

test "the time is right from the command to the last rest, and is never withheld" {
  var bench = measured(interview_tape)
  if each(false, true) {
    bench.driver.wind(:forward)
    bench.run(8s)
  }

  (start, finish) = each((20_000_000, 20_400_000), (22_000_000, 20_000_000))
  passes = each(1, 3)
  bench.driver.play_passage(start, finish, ips_7_1_2, passes)
  expect_true_times(edit bench, passes: passes)
  expect report(bench).status == :complete and bench.driver.time_remaining() == 0s
}

test "a time that weighing could change is withheld until then" {
  var bench = loaded(interview_tape)
  bench.measure_without_weighing()
  bench.driver.play_passage(5_000_000, 6_000_000, ips_15, passes: 2)
  expect bench.driver.time_remaining() is none
  while not bench.is_weighed() { bench.tick() }
  expect_true_times(edit bench, passes: 2)
}

test "a time to where the tape is parked is withheld until the tape left is known" {
  var bench = measured(interview_tape)
  bench.driver.play_passage(each(355_000_000, 400_000_000), 410_000_000, ips_15, passes: 2)
  while bench.driver.tape_left(:forward) is none {
    expect bench.driver.time_remaining() is none
    bench.tick()
  }

  while bench.driver.position() < 350_000_000 { bench.tick() }
  expect_true_times(edit bench)
}

test "the time is given for a passage that fits, though its run-up is parked at an unknown end" {
  var bench = measured(Rig.new(Deck {}, :seven_inch, 360.0, :seven_inch, 1.0))
  bench.driver.play_passage(1_400_000, 1_800_000, ips_30, passes: 3)
  expect_true_times(edit bench, passes: 3)
  expect report(bench).status == :complete and bench.driver.tape_left(:backward) is none
}

test "no time is counted for the passes after one that will be late" {
  var bench = measured(interview_tape)
  bench.driver.play_passage(-10_000_000, 1_000_000, ips_7_1_2, passes: 1000)
  while bench.driver.position() > -3_000_000 { bench.tick() }
  expect_true_times(edit bench)
}

test "every pass is counted for a passage that just fits, far away" {
  var bench = measured(Rig.new(Deck {}, :seven_inch, 180.0, :seven_inch, 180.0))
  (there, back) = each((178_000_000, Direction.backward), (-177_500_000, Direction.forward))
  bench.driver.wind(back)
  bench.run(20s)
  bench.driver.play_passage(there - 200_000, there, ips_7_1_2, passes: 10)
  expect_true_times(edit bench, passes: 10)
  expect report(bench).status == :complete
}

// Whether a passage is played whole, though at some moment the tape was to be parked before its
// finish.
fn only_just_fits(bench: Bench, finish: Int) -> Bool {
  var trial = copy bench, seemed_not_to = false
  while trial.driver.goal is not :stop {
    if trial.driver.tape_left(:forward) is some(room) and trial.driver.position() + room < finish {
      seemed_not_to = true
    }

    trial.tick()
  }

  seemed_not_to and report(trial).status is :complete
}

// Where a reel is full moves by some centimeters with each of its turns, so it's chance whether any
// one of these fits. Each is tried first, and the time is checked for those that do.
test "every pass is counted for a passage that just fits before a full reel" {
  set_time_limit(120s)
  var close_calls = 0
  for delay in 0..8 {
    var bench = Bench.new(Rig.new(Deck {}, :three_inch, 80.0, :seven_inch_wide, 405.0))
    bench.hold(Duration.from_ms(delay))
    bench.begin_loading(right_full: 85_000)
    bench.measure()
    bench.driver.locate(14_000_000)
    _ = bench.finish()

    for finish in 16_000_000..=16_100_000 by 20_000 {
      var session = copy bench
      session.driver.play_passage(finish - 50_000, finish, ips_1_7_8, passes: 3)
      if not only_just_fits(session, finish) { continue }
      expect_true_times(edit session, passes: 3, given: :optionally)
      close_calls += 1
    }
  }

  expect close_calls >= 8
}

// Each turn waits for a confirmed stop, and a light reel is slow to give one on tape that drags.
test "the time is right when the tape has to turn twice to a run-up that's close by" {
  var bench = measured(Rig.new(Deck {}, :five_inch, 100.0, :three_inch, 40.0), most_drag)
  bench.weigh()
  bench.driver.play(:backward, ips_7_1_2)
  bench.run(300ms)
  start = bench.driver.position() - each(70_000, 80_000, 90_000, 100_000)
  bench.driver.play_passage(start, start - 20_000, ips_1_7_8)
  expect_true_times(edit bench)
}

test "the time is right when the tape stops just past its run-up, and steps back to it" {
  var bench = measured(Rig.new(Deck {}, :five_inch, 100.0, :five_inch, 100.0), most_drag)
  bench.weigh()
  bench.driver.play(:forward, ips_7_1_2)
  bench.run(3s)

  // It takes 12 mm to stop, and the run-up is 93 mm long.
  start = bench.driver.position() + 93_000 + 8000 + 100 * each(0..10)
  bench.driver.play_passage(start, start + 10_000, ips_1_7_8)
  given = bench.driver.time_remaining() else panic("there's no estimate")
  var ticks = 0
  while bench.driver.goal is not :stop {
    bench.tick()
    ticks += 1
  }

  // The step alone takes 0.8 s.
  expect (given.ms() - ticks).abs() < 500
}

// Half-full reels can follow half as much again as a full one, which shortens every wind back.
test "the time allows for how heavy the reels will be at a passage that's far away" {
  set_time_limit(120s)
  (on_left, on_right, start) = each((2290.0, 10.0, 1_000_000_000), (1150.0, 1150.0, 1_100_000_000))
  var bench = measured(Rig.new(Deck {}, :fourteen_inch, on_left, :fourteen_inch, on_right))
  bench.driver.play_passage(start, start + 4_000_000, ips_30, passes: 60)
  expect_true_times(edit bench, passes: 60, given: :optionally)
  expect report(bench).status == :complete
}

test "the time is right for any reels, with any drag up to the most" {
  set_time_limit(120s)
  var rng = random.new(each(0..200))
  var bench = any_loading(edit rng)
  while min(bench.rig.left.tape, bench.rig.right.tape) < 25.0 { bench = any_loading(edit rng) }
  bench.play_until_measured()
  for _ in 0..2 {
    start = bench.driver.position() + any_step(edit rng) * (1 + rng.below(10))
    finish = start + Direction.all[rng.below(2)].sign() * (10_000 + rng.below(100_000))
    passes = 1 + rng.below(3)
    bench.driver.play_passage(start, finish, [ips_1_7_8, ips_7_1_2, ips_30][rng.below(3)], passes)
    expect_true_times(edit bench, passes: passes, given: :optionally)
    expect report(bench).status == :complete
  }
}

test "the most passes are all played, in the time that was given" {
  set_time_limit(120s)
  var bench = measured(interview_tape)
  bench.driver.play_passage(2_000_000, 2_010_000, ips_7_1_2, passes: 1000)
  expect_true_times(edit bench, passes: 1000)
  expect report(bench).status == :complete and report(bench).whole_passes == 1000
}
