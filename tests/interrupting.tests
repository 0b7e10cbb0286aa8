// What ends a passage early, and what's reported of it afterward.

import reeltape { PassageReport, ips_30, ips_7_1_2 }
import ./bench { Bench, interview_tape, measured, ten_inch_tape }
import ./recorder { report }

// From 20 m to 22 m three times, just as the counter passes 21 m in the second pass.
fn in_second_pass() -> Bench {
  var bench = measured(interview_tape)
  bench.driver.play_passage(20_000_000, 22_000_000, ips_7_1_2, passes: 3)
  while report(bench).whole_passes == 0 { bench.tick() }
  while not bench.driver.is_recording() or bench.driver.position() < 21_000_000 { bench.tick() }
  bench
}

fn expect_interrupted(bench: Bench, tolerance: Int) {
  expect not bench.driver.is_recording()
  expect report(bench).status == :interrupted and report(bench).whole_passes == 1
  expect report(bench).last_recorded is some(position) and (position - 21_000_000).abs() < tolerance
}

test "another command interrupts a passage at once, even a play at the same speed" {
  var bench = in_second_pass()
  match each(0..4) {
    0 => bench.driver.stop()
    1 => bench.driver.play(:forward, ips_7_1_2)
    2 => bench.driver.wind(:backward)
    else => bench.driver.locate(21_500_000)
  }

  for _ in 0..8000 {
    expect_interrupted(bench, tolerance: 1000)
    bench.tick()
  }
}

test "a fault interrupts a passage in its tick, and the next load forgets it" {
  var bench = in_second_pass()
  bench.rig.part_splice()
  var last_on = 0
  while bench.driver.is_loaded() {
    expect bench.driver.is_recording()
    last_on = bench.driver.position()
    bench.tick()
  }

  expect bench.driver.state == :halted(:arm_collapsed)
  expect_interrupted(bench, tolerance: 20_000)
  _ = bench.finish()
  expect report(bench).last_recorded == last_on

  bench.load()
  expect bench.driver.passage_report() is none
}

test "nothing is reported as recorded in the tick in which the tape is found to stick" {
  var bench = in_second_pass(), last_on = 0
  bench.rig.head_drag = 0.5
  while bench.driver.is_recording() {
    last_on = bench.driver.position()
    bench.tick()
  }

  expect bench.driver.state == :halted(:stuck) and bench.driver.position() > last_on
  expect report(bench)
    == PassageReport { status: :interrupted, whole_passes: 1, last_recorded: last_on }
}

test "a refused command leaves a passage to go on" {
  var bench = in_second_pass()
  expect bench.driver.play_passage(20_000_000, 22_000_000, ips_7_1_2, passes: 0) fails :bad_passage
  expect bench.driver.unload() fails :still_moving
  expect bench.driver.load(28_000, 28_000) fails :already_loaded
  expect bench.driver.is_recording()

  _ = bench.finish()
  expect report(bench).status == :complete and report(bench).whole_passes == 3
}

test "a new passage replaces the old one, and runs up afresh" {
  var bench = in_second_pass()
  bench.driver.play_passage(20_900_000, 21_500_000, ips_7_1_2)
  expect not bench.driver.is_recording()
  expect report(bench) == PassageReport { status: :under_way, whole_passes: 0, last_recorded: none }

  _ = bench.finish()
  expect report(bench).status == :complete and report(bench).whole_passes == 1
}

test "unloading interrupts a passage that has yet to move the tape" {
  var bench = measured(interview_tape)
  bench.driver.play_passage(20_000_000, 22_000_000, ips_7_1_2)
  bench.driver.unload()
  bench.run(1s)
  expect report(bench)
    == PassageReport { status: :interrupted, whole_passes: 0, last_recorded: none }
}

test "a passage is complete before the tape has stopped, and nothing can then interrupt it" {
  var bench = measured(interview_tape)
  bench.driver.play_passage(2_000_000, 2_100_000, ips_7_1_2)
  while not bench.driver.is_recording() { bench.tick() }
  while bench.driver.is_recording() { bench.tick() }
  complete = report(bench)
  expect complete.status == :complete and bench.driver.velocity() == ips_7_1_2

  match each(0..3) {
    0 => bench.driver.stop()
    1 => bench.driver.locate(0)
    else => bench.rig.part_splice()
  }

  _ = bench.finish()
  bench.driver.unload()
  expect report(bench) == complete
}

test "a passage's report stays as the halt left it, while the stuck tape is eased on past there" {
  var bench = measured(ten_inch_tape)
  mark = bench.rig.position
  bench.driver.set_counter(1_000_000_000)
  bench.driver.play_passage(990_000_000, 980_000_000, ips_30)
  while not bench.driver.is_recording() { bench.tick() }
  bench.run(2s)

  var last_on = 0
  while bench.driver.is_loaded() {
    expect bench.driver.is_recording()
    last_on = bench.driver.position()
    bench.tick_stickier()
  }

  expect bench.driver.state == :halted(:stuck) and (last_on - 988_200_000).abs() < 10_000
  for _ in 0..=5000 {
    expect not bench.driver.is_recording()
    expect report(bench)
      == PassageReport { status: :interrupted, whole_passes: 0, last_recorded: last_on }
    bench.tick_stickier()
  }

  counted = F64(bench.driver.position()) * 1e-6
  expect (counted - 988.13).abs() < 0.01
  expect (counted - 1000.0 - (bench.rig.position - mark)).abs() < 0.0001
}

test "a passage that's interrupted in its last 10 mm has to be resumed from earlier" {
  var bench = measured(interview_tape)
  bench.driver.play_passage(20_000_000, 21_000_000, ips_7_1_2)
  while not bench.driver.is_recording() or bench.driver.position() < 20_995_000 { bench.tick() }
  bench.driver.stop()
  _ = bench.finish()
  interrupted = report(bench)
  resume = interrupted.last_recorded else panic("some of it was recorded")
  expect bench.driver.play_passage(resume, 21_000_000, ips_7_1_2) fails :bad_passage
  expect interrupted.status == :interrupted and report(bench) == interrupted

  bench.driver.play_passage(20_990_000, 21_000_000, ips_7_1_2)
  _ = bench.finish()
  expect report(bench).status == :complete
}
