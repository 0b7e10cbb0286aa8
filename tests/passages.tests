// A passage is played from a run-up, through its finish.

import random
import reeltape { Deck, ips_15, ips_1_7_8, ips_30, ips_3_3_4, ips_7_1_2 }
import ../simulator { ReelSize, Rig }
import ../units { Direction }
import ./bench { Bench, any_loading, interview_tape, loaded, measured, most_drag }
import ./recorder { listen, report }

const usual_speeds = [ips_1_7_8, ips_3_3_4, ips_7_1_2, ips_15, ips_30]

test "a passage is recorded from its start to its finish, and the tape rests just past it" {
  (start, finish, lowest) =
    each((20_000_000, 22_000_000, 22_000_000), (22_000_000, 20_000_000, 19_900_000))
  var bench = measured(interview_tape)
  bench.driver.play_passage(start, finish, ips_7_1_2)
  heard = listen(edit bench, start, finish, ips_7_1_2)
  expect heard.takes.size == 1 and heard.worst_pitch < 0.015

  only = heard.takes[0]
  expect (only.first - start).abs() < 300 and (only.last - finish).abs() < 300
  expect (only.ticks - 10_500).abs() < 20
  expect bench.driver.state == :ready and lowest < bench.driver.position() < lowest + 100_000
  expect report(bench).status == :complete and report(bench).whole_passes == 1
  expect report(bench).last_recorded == only.last
}

test "a word is played three times, with little time between" {
  var bench = measured(interview_tape)
  bench.driver.play_passage(20_000_000, 20_400_000, ips_7_1_2, passes: 3)
  heard = listen(edit bench, 20_000_000, 20_400_000, ips_7_1_2)
  expect heard.takes.size == 3 and heard.worst_pitch < 0.015
  expect heard.takes.all(each_take => (each_take.ticks - 2100).abs() < 20)
  for i in 1..3 {
    before = heard.takes[i - 1]
    expect heard.takes[i].began - (before.began + before.ticks) < 5000
  }

  expect report(bench).status == :complete and report(bench).whole_passes == 3
}

test "small reels with the most drag are steady at the slowest usual speed" {
  var bench = measured(Rig.new(Deck {}, :three_inch, 48.0, :three_inch, 48.0), most_drag)
  expect_steady(edit bench, 2_000_000, 2_200_000, ips_1_7_8)
}

test "large reels turn back from a wind, and are steady at the fastest speed" {
  var bench = measured(Rig.new(Deck {}, :fourteen_inch, 1000.0, :fourteen_inch, 1000.0))
  bench.driver.wind(:forward)
  while bench.driver.position() < 20_000_000 { bench.tick() }
  expect_steady(edit bench, 10_000_000, 15_000_000, ips_30)
}

test "reels that haven't been weighed are steady too" {
  size = each(ReelSize.all)
  var bench = loaded(Rig.new(Deck {}, size, 50.0, size, 40.0), drag: each(0.06, most_drag))
  bench.measure_without_weighing()
  expect_steady(edit bench, 3_000_000, each(2_700_000, 3_300_000), each(usual_speeds))
}

// It's far lighter than its hub suggests, and its servo is slow until it has been weighed.
test "an unweighed reel with a wide hub is given longer to get steady" {
  var bench = loaded(Rig.new(Deck {}, :fourteen_inch, 1500.0, :seven_inch_wide, 100.0), most_drag)
  bench.measure_without_weighing()
  start = bench.driver.position() + each(-200_000, -80_000, 0, 80_000, 200_000)
  expect_steady(edit bench, start, start + each(-50_000, 50_000), ips_1_7_8)
}

test "a run-up is shortened once the reels have been weighed on the way to it" {
  var bench = loaded(interview_tape)
  bench.measure_without_weighing()
  bench.driver.play_passage(22_000_000, 20_000_000, ips_30)
  var farthest = 0
  while bench.driver.goal is not :stop {
    bench.tick()
    farthest = max(farthest, bench.driver.position())
  }

  expect report(bench).status == :complete and farthest < 24_000_000
}

test "any reels are steady at any usual speed, with any drag up to the most" {
  set_time_limit(120s)
  var rng = random.new(each(0..300))
  var bench = any_loading(edit rng)
  while min(bench.rig.left.tape, bench.rig.right.tape) < 25.0 { bench = any_loading(edit rng) }
  bench.play_until_measured()
  for _ in 0..2 {
    start = rng.below(2_000_000)
    finish = start + Direction.all[rng.below(2)].sign() * (10_000 + rng.below(300_000))
    expect_steady(edit bench, start, finish, usual_speeds[rng.below(5)])
  }
}

test "the shortest and slowest passage is played" {
  var bench = measured(interview_tape)
  expect_steady(edit bench, 20_000_000, 20_010_000, 20_000)
}

// All of the passage is recorded at its pitch, and gently.
fn expect_steady(edit bench: Bench, start: Int, finish: Int, speed: Int) {
  bench.driver.play_passage(start, finish, speed)
  heard = listen(edit bench, start, finish, speed)
  expect heard.takes.size == 1 and heard.worst_pitch < 0.015

  only = heard.takes[0]
  one_tick = speed / 1000 + 50
  expect (only.first - start).abs() < one_tick and (only.last - finish).abs() < one_tick
  expect bench.driver.state == :ready and bench.rig.peak_tension < 1.0
  expect report(bench).status == :complete
}

test "a passage needs a tape that's loaded and measured" {
  var bench = Bench.new(interview_tape)
  (speed, passes) = each((ips_7_1_2, 1), (0, 1), (ips_7_1_2, 0))
  expect bench.driver.play_passage(20_000_000, 22_000_000, speed, passes) fails :not_loaded

  bench.load()
  expect bench.driver.play_passage(20_000_000, 22_000_000, speed, passes) fails :not_measured
}

test "a passage that's too short, too slow or too fast is refused" {
  var bench = measured(interview_tape)
  (finish, speed) = each(
    (20_009_999, ips_7_1_2),
    (19_990_001, ips_7_1_2),
    (20_000_000, ips_7_1_2),
    (22_000_000, 19_999),
    (22_000_000, 0),
    (22_000_000, -ips_7_1_2),
    (22_000_000, 762_001),
  )
  expect bench.driver.play_passage(20_000_000, finish, speed) fails :bad_passage
  expect bench.driver.goal == :stop
}

test "a passage has from 1 to 1,000 passes" {
  var bench = measured(interview_tape)
  passes = each(-1, 0, 1001)
  expect bench.driver.play_passage(20_000_000, 22_000_000, ips_7_1_2, passes) fails :bad_passage
  expect bench.driver.passage_report() is none

  bench.driver.play_passage(20_000_000, 22_000_000, ips_7_1_2, passes: 1000)
  expect report(bench).status == :under_way
}
