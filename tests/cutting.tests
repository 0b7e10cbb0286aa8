// A passage near an end or a full reel is played as far as there's room.

import reeltape { Deck, PassageReport, ips_15, ips_30, ips_7_1_2 }
import ../simulator { Rig }
import ./bench { Bench, interview_tape, measured }
import ./recorder { listen, report }

fn expect_cut_short(bench: Bench) {
  expect bench.driver.state == :ready and not bench.rig.is_parted
  expect report(bench).status == :cut_short and report(bench).whole_passes == 0
}

fn is_near(bench: Bench, position: Int) -> Bool {
  (bench.driver.position() - position).abs() < 200_000
}

test "a passage that fits is played whole, though the end was first estimated to be before it" {
  var bench = measured(interview_tape)
  expect bench.driver.tape_left(:forward) is none
  bench.driver.play_passage(340_000_000, 350_000_000, ips_15)
  _ = bench.finish()
  expect report(bench).status == :complete
}

test "a passage that runs past the end is recorded until the tape slows to park" {
  var bench = measured(interview_tape)
  bench.driver.play_passage(355_000_000, 365_000_000, ips_15, passes: 2)
  heard = listen(edit bench, 355_000_000, 365_000_000, ips_15)
  expect_cut_short(bench)
  expect heard.takes.size == 1 and is_near(bench, 358_500_000)
  expect report(bench).last_recorded is some(last) and 358_000_000 < last < bench.driver.position()
}

test "a passage that's beyond the end parks the tape there, whichever way it goes" {
  var bench = measured(interview_tape)
  (start, finish) = each((400_000_000, 410_000_000), (50_000_000_000, 400_000_000))
  bench.driver.play_passage(start, finish, ips_15)
  _ = bench.finish()
  expect bench.driver.state == :ready and is_near(bench, 358_500_000)
  expect report(bench) == PassageReport { status: :cut_short, whole_passes: 0, last_recorded: none }
}

// Winds forward until the tape is parked, and then asks for a passage that finishes too near there
// to brake. Returns where it was parked.
fn ask_for_too_late_a_finish(edit bench: Bench) -> Int {
  bench.driver.wind(:forward)
  _ = bench.finish()
  parked = bench.driver.position()
  bench.driver.play_passage(parked - 2_000_000, parked - 300_000, ips_30)
  parked
}

// A reel that's loaded overfull is parked just where it was loaded, so that place never moves.
test "a finish that's crossed on the way to parking doesn't stop the tape short of there" {
  var bench = Bench.new(Rig.new(Deck {}, :seven_inch, 100.0, :five_inch, 300.0))
  bench.hold(Duration.from_ms(each(0..8)))
  bench.begin_loading(right_full: 60_000)
  bench.measure()
  bench.driver.locate(-10_000_000)
  _ = bench.finish()

  parked = ask_for_too_late_a_finish(edit bench)
  _ = bench.finish()
  expect_cut_short(bench)
  expect (bench.driver.position() - parked).abs() < 5000
}

// The end is estimated afresh at each turn of the reel, and can move by most of a turn.
test "nor does it at the tape's end, unless that moves away and the tape stops slowing" {
  set_time_limit(120s)
  var bench = measured(interview_tape)
  bench.run(Duration.from_ms(each(0..8)))
  parked = ask_for_too_late_a_finish(edit bench)
  var velocity = 0
  while report(bench).status is :under_way {
    velocity = bench.driver.velocity()
    bench.tick()
  }

  expect bench.driver.position() > parked - 300_000
  expect bench.driver.tape_left(:forward) == 0 or bench.driver.velocity() >= velocity > 0
  _ = bench.finish()
  expect_cut_short(bench)
}

test "a passage with too little run-up is recorded late, and only once" {
  var bench = measured(interview_tape)
  bench.driver.play_passage(-10_000_000, 1_000_000, ips_7_1_2, passes: 2)
  heard = listen(edit bench, -10_000_000, 1_000_000, ips_7_1_2)
  expect_cut_short(bench)
  expect (heard.lowest_position + 3_500_000).abs() < 200_000
  expect heard.takes.size == 1 and heard.worst_pitch < 0.015
  expect heard.takes[0].first < -3_000_000 and heard.takes[0].last > 999_700
  expect 1_000_000 < bench.driver.position() < 1_100_000
}

test "a passage with just enough room to get steady is played whole, each time" {
  var bench = measured(interview_tape)
  bench.driver.wind(:backward)
  _ = bench.finish()
  start = bench.driver.position() + 1_500_000
  bench.driver.play_passage(start, start + 100_000, ips_30, passes: 3)
  _ = bench.finish()
  expect report(bench).status == :complete
}

// It's taken to be 60 µm thick until that's been measured.
test "thin tape that was loaded near its end is cut short, unless it's wound the other way first" {
  var bench = measured(Rig.new(Deck {}, :ten_inch, 20.0, :ten_inch, 100.0, thickness: 12e-6))
  var wound = copy bench
  bench.driver.play_passage(5_000_000, 10_000_000, ips_7_1_2)
  _ = bench.finish()
  expect_cut_short(bench)
  expect report(bench).last_recorded is some(last) and 8_500_000 < last < 9_500_000

  wound.driver.locate(-30_000_000)
  _ = wound.finish()
  wound.driver.play_passage(5_000_000, 10_000_000, ips_7_1_2)
  _ = wound.finish()
  expect wound.driver.state == :ready and report(wound).status == :complete
}

test "a passage is cut short by a full reel" {
  var bench = Bench.new(Rig.new(Deck {}, :seven_inch, 550.0, :five_inch, 2.0))
  bench.begin_loading(right_full: 60_000)
  bench.measure()
  bench.driver.play_passage(270_000_000, 280_000_000, ips_15)
  _ = bench.finish()
  expect_cut_short(bench)
  expect is_near(bench, 275_500_000)
}

// These motors have little torque to spare for a reel that's nearly full. Even a plain play would
// be too much for them there with the usual drag.
test "a run-up is lengthened if the reels have become slower on the way to it" {
  var bench = measured(
    Rig.new(Deck { max_torque: 52_000 }, :seven_inch, 280.0, :seven_inch, 280.0),
    drag: 0.02,
  )
  bench.weigh()
  limit = bench.driver.acceleration_limit()
  bench.driver.play_passage(250_000_000, 251_000_000, ips_30)
  _ = bench.finish()
  expect bench.driver.acceleration_limit() < limit / 2
  expect report(bench).status == :complete
}
