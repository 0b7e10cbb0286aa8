// Setting the counter renumbers the tape, and does nothing else.

import reeltape { PassageReport, ips_7_1_2 }
import ./bench { Bench, interview_tape, loaded, measured }
import ./recorder { listen, report }

const km = 1_000_000_000

// The tape is stopped 12 m from where it was loaded, and the counter reads 0.
fn zeroed_at_a_mark() -> Bench {
  var bench = measured(interview_tape)
  bench.driver.locate(12_000_000)
  _ = bench.finish()
  bench.driver.set_counter(0)
  bench
}

test "the counter is zeroed at a mark without moving the tape, and a locate goes by it" {
  var bench = zeroed_at_a_mark()
  expect bench.driver.position() == 0

  mark = bench.rig.position
  expect bench.record(2s).all(place => (place - mark).abs() < 0.0001)
  expect bench.driver.state == :ready and bench.driver.is_measured()

  bench.driver.locate(5_000_000)
  _ = bench.finish()
  expect bench.driver.state == :ready and (bench.driver.position() - 5_000_000).abs() < 500
  expect (bench.rig.position - 17.0).abs() < 0.001
}

test "the counter is set while the tape plays, and the speed doesn't change" {
  var bench = measured(interview_tape)
  bench.driver.play(:forward, ips_7_1_2)
  while bench.driver.position() < 3_000_000 { bench.tick() }
  bench.driver.set_counter(100_000_000)
  for _ in 0..10_000 {
    bench.tick()
    expect bench.driver.velocity() == 190_500 and bench.driver.state == :ready
  }

  expect (bench.driver.position() - 101_905_000).abs() < 1000
}

test "the counter is set before the reels are measured, which still has to be done" {
  var bench = loaded(interview_tape)
  bench.driver.set_counter(-2_000_000)
  expect bench.driver.position() == -2_000_000
  expect bench.driver.wind(:forward) fails :not_measured

  bench.play_until_measured()
  expect -1_700_000 < bench.driver.position() < -1_400_000
  bench.driver.locate(1_000_000)
  _ = bench.finish()
  expect bench.driver.state == :ready and (bench.driver.position() - 1_000_000).abs() < 500
}

test "the counter is set while the tape settles" {
  var bench = Bench.new(interview_tape)
  bench.begin_loading()
  bench.driver.set_counter(7_000_000)
  expect bench.driver.state == :settling and bench.driver.position() == 7_000_000

  bench.run(3s)
  expect bench.driver.state == :ready and (bench.driver.position() - 7_000_000).abs() < 1000
}

test "the counter can't be set before a load, after an unload or after a fault" {
  var bench = Bench.new(interview_tape)
  expect_not_loaded(edit bench)

  bench = zeroed_at_a_mark()
  bench.driver.unload()
  expect bench.driver.position() == 0
  expect_not_loaded(edit bench)

  bench = zeroed_at_a_mark()
  bench.rig.part_splice()
  bench.run(1s)
  expect bench.driver.state == :halted(:arm_collapsed) and bench.driver.position().abs() < 100_000
  expect_not_loaded(edit bench)
}

fn expect_not_loaded(edit bench: Bench) {
  before = bench.driver.position()
  expect bench.driver.set_counter(5_000_000) fails :not_loaded
  expect bench.driver.position() == before
}

test "the counter is set again and again, and the next load sets it afresh" {
  var bench = measured(interview_tape)
  for reading in [50 * km, -50 * km, 1_234_567] {
    bench.driver.set_counter(reading)
    expect bench.driver.position() == reading
  }

  bench.driver.unload()
  _ = bench.finish()
  bench.begin_loading()
  expect bench.driver.position() == 0
}

test "a locate that's under way keeps its place on the tape, and its time" {
  var bench = measured(interview_tape)
  bench.driver.locate(30_000_000)
  while bench.driver.position() < 10_000_000 { bench.tick() }
  to_go = 30_000_000 - bench.driver.position()
  time = bench.driver.time_remaining()

  reading = each(0, 30_000_000, 100_000_000, 50 * km, -50 * km)
  bench.driver.set_counter(reading)
  expect bench.driver.goal == :locate(reading + to_go)
  expect time is not none and bench.driver.time_remaining() == time

  _ = bench.finish()
  expect bench.driver.state == :ready and (bench.driver.position() - reading - to_go).abs() < 500
  expect (bench.rig.position - 30.0).abs() < 0.001
}

test "a later passage goes by the new readings" {
  var bench = zeroed_at_a_mark()
  bench.driver.play_passage(8_000_000, 10_000_000, ips_7_1_2)
  while not bench.driver.is_recording() { bench.tick() }
  expect (bench.rig.position - 20.0).abs() < 0.001

  var ticks_on = 0, last_on = 0
  while bench.driver.is_recording() {
    ticks_on += 1
    last_on = bench.driver.position()
    bench.tick()
  }

  expect (ticks_on - 10_500).abs() < 20 and 9_999_700 <= last_on <= 10_000_000
  expect listen(edit bench, 8_000_000, 10_000_000, ips_7_1_2).takes.is_empty()
  expect report(bench)
    == PassageReport { status: :complete, whole_passes: 1, last_recorded: last_on }
}

// From 20 m to 22 m twice, just as the counter passes 21 m in the first pass.
fn recording() -> Bench {
  var bench = measured(interview_tape)
  bench.driver.play_passage(20_000_000, 22_000_000, ips_7_1_2, passes: 2)
  while bench.driver.position() < 21_000_000 { bench.tick() }
  bench
}

test "a passage that's under way keeps its stretch of tape, and its signal" {
  var bench = recording()
  reading = each(0, 20_500_000, 50 * km, -50 * km)
  shift = reading - bench.driver.position()
  bench.driver.set_counter(reading)
  expect bench.driver.is_recording() and report(bench).last_recorded == reading

  while bench.driver.is_recording() { bench.tick() }
  expect (bench.rig.position - 22.0).abs() < 0.001 and report(bench).whole_passes == 1

  heard = listen(edit bench, 20_000_000 + shift, 22_000_000 + shift, ips_7_1_2)
  expect heard.takes.size == 1 and (heard.takes[0].ticks - 10_500).abs() < 20
  expect report(bench)
    == PassageReport { status: :complete, whole_passes: 2, last_recorded: heard.takes[0].last }
}

test "an interrupted passage is resumed from the same place after the counter is set" {
  var bench = recording()
  broke_off = bench.rig.position
  bench.driver.stop()
  _ = bench.finish()
  bench.driver.set_counter(-300_000_000)
  expect report(bench).status == :interrupted

  resume = report(bench).last_recorded else panic("some of it was recorded")
  bench.driver.play_passage(resume, resume + 1_000_000, ips_7_1_2)
  while not bench.driver.is_recording() { bench.tick() }
  expect (bench.rig.position - broke_off).abs() < 0.001
}

// The command is for a place that's 150 km from where the readings began at the loading.
test "a locate or a passage across the whole range of readings parks the tape at its end" {
  way = each(1, -1)
  var bench = Bench.new(interview_tape)
  bench.begin_loading(position: way * 50 * km)
  bench.run(3s)
  bench.measure()
  bench.driver.set_counter(-way * 50 * km)
  is_passage = each(false, true)
  if is_passage {
    bench.driver.play_passage(way * 49 * km, way * 50 * km, ips_7_1_2, passes: 1000)
  } else {
    bench.driver.locate(way * 50 * km)
  }

  bench.driver.set_counter(way * 50 * km)
  expect bench.driver.goal == if is_passage { :passage } else { :locate(way * 150 * km) }
  while bench.driver.goal is not :stop {
    bench.tick()
    expect (bench.driver.time_remaining() else 0s) < 200s and not bench.driver.is_recording()
  }

  paying = if way > 0 { bench.rig.left } else { bench.rig.right }
  expect bench.driver.state == :ready and 0.0 < paying.tape < 3.0
  expect not is_passage or report(bench).status == :cut_short
}
