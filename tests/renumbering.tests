// Setting the counter renumbers the tape, and does nothing else.

import reeltape { ips_7_1_2 }
import ./bench { Bench }
import ./recorder { interview, seven_inch }

const km = 1_000_000_000

// The tape is stopped 12 m from where it was loaded, and the counter reads 0.
fn zeroed_at_a_mark() -> Bench {
  var bench = interview()
  bench.driver.locate(12_000_000)
  _ = bench.finish()
  bench.driver.set_counter(0)
  bench
}

test "the counter is zeroed at a mark without moving the tape, and a locate goes by it" {
  var bench = zeroed_at_a_mark()
  expect bench.driver.position() == 0

  mark = bench.rig.position
  expect bench.record(2s).all(place => (place - mark).abs() < 0.0001)
  expect bench.driver.state == :ready and bench.driver.is_measured()

  bench.driver.locate(5_000_000)
  _ = bench.finish()
  expect bench.driver.state == :ready and (bench.driver.position() - 5_000_000).abs() < 500
  expect (bench.rig.position - 17.0).abs() < 0.001
}

test "the counter is set while the tape plays, and the speed doesn't change" {
  var bench = interview()
  bench.driver.play(:forward, ips_7_1_2)
  while bench.driver.position() < 3_000_000 { bench.tick() }
  bench.driver.set_counter(100_000_000)
  for _ in 0..10_000 {
    bench.tick()
    expect bench.driver.velocity() == 190_500 and bench.driver.state == :ready
  }

  expect (bench.driver.position() - 101_905_000).abs() < 1000
}

test "the counter is set before the reels are measured, which still has to be done" {
  var bench = seven_inch()
  bench.load()
  bench.driver.set_counter(-2_000_000)
  expect bench.driver.position() == -2_000_000
  expect bench.driver.wind(:forward) fails :not_measured

  bench.play_until_measured()
  expect -1_700_000 < bench.driver.position() < -1_400_000
  bench.driver.locate(1_000_000)
  _ = bench.finish()
  expect bench.driver.state == :ready and (bench.driver.position() - 1_000_000).abs() < 500
}

test "the counter is set while the tape settles" {
  var bench = seven_inch()
  bench.begin_loading()
  bench.driver.set_counter(7_000_000)
  expect bench.driver.state == :settling and bench.driver.position() == 7_000_000

  bench.run(3s)
  expect bench.driver.state == :ready and (bench.driver.position() - 7_000_000).abs() < 1000
}

test "the counter can't be set before a load, after an unload or after a fault" {
  var bench = seven_inch()
  expect_not_loaded(edit bench)

  bench = zeroed_at_a_mark()
  bench.driver.unload()
  expect bench.driver.position() == 0
  expect_not_loaded(edit bench)

  bench = zeroed_at_a_mark()
  bench.rig.part_splice()
  bench.run(1s)
  expect bench.driver.state == :halted(:arm_collapsed) and bench.driver.position().abs() < 100_000
  expect_not_loaded(edit bench)
}

fn expect_not_loaded(edit bench: Bench) {
  before = bench.driver.position()
  expect bench.driver.set_counter(5_000_000) fails :not_loaded
  expect bench.driver.position() == before
}

test "the counter is set again and again, and the next load sets it afresh" {
  var bench = interview()
  for reading in [50 * km, -50 * km, 1_234_567] {
    bench.driver.set_counter(reading)
    expect bench.driver.position() == reading
  }

  bench.driver.unload()
  _ = bench.finish()
  bench.begin_loading()
  expect bench.driver.position() == 0
}

test "a locate that's under way keeps its place on the tape, and its time" {
  var bench = interview()
  bench.driver.locate(30_000_000)
  while bench.driver.position() < 10_000_000 { bench.tick() }
  to_go = 30_000_000 - bench.driver.position()
  time = bench.driver.time_remaining()

  reading = each(0, 30_000_000, 100_000_000, 50 * km, -50 * km)
  bench.driver.set_counter(reading)
  expect bench.driver.goal == :locate(reading + to_go)
  expect time is not none and bench.driver.time_remaining() == time

  _ = bench.finish()
  expect bench.driver.state == :ready and (bench.driver.position() - reading - to_go).abs() < 500
  expect (bench.rig.position - 30.0).abs() < 0.001
}
