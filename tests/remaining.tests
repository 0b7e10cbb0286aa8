import reeltape { ips_30, ips_7_1_2 }
import ./bench { Bench, loaded, measured }

fn seconds_remaining(bench: Bench) -> F64 {
  (bench.driver.time_remaining() else panic("there's no estimate")).float_seconds()
}

// The confirmation of the stop isn't part of the time remaining.
fn seconds_to_finish(edit bench: Bench) -> F64 { bench.finish().float_seconds() - 0.2 }

test "there's no time remaining to the end until the tape's thickness has been found" {
  var bench = loaded(:five_inch, :five_inch)
  expect bench.driver.time_remaining() == 0s

  bench.driver.play(:forward, ips_7_1_2)
  bench.run(10s)
  expect bench.driver.is_measured()
  expect bench.driver.time_remaining() is none and bench.driver.tape_left(:forward) is none

  bench.run(20s)
  expect bench.driver.time_remaining() is not none
}

test "the tape left and the time remaining to its end are right to within two percent" {
  var bench = measured(:five_inch, :seven_inch)
  bench.driver.play(:forward, ips_30)
  bench.run(15s)
  if each(false, true) { bench.driver.wind(:forward) }
  seconds = seconds_remaining(bench)
  tape_left = bench.driver.tape_left(:forward) else panic("there's no estimate")
  start = bench.driver.position()

  expect (seconds / seconds_to_finish(edit bench) - 1.0).abs() < 0.02
  expect (F64(tape_left) / F64(bench.driver.position() - start) - 1.0).abs() < 0.02
}

test "the time remaining to a place is known at once, and counts the turn back" {
  var bench = measured(:seven_inch, :seven_inch)
  bench.driver.play(:forward, ips_30)
  bench.run(3s)
  bench.driver.locate(each(20_000_000, -20_000_000))
  seconds = seconds_remaining(bench)
  expect (seconds - seconds_to_finish(edit bench)).abs() < 0.3
}

test "there's no time remaining after a fault" {
  var bench = measured(:seven_inch, :seven_inch)
  bench.rig.part_splice()
  bench.run(1s)
  expect bench.driver.time_remaining() is none and bench.driver.tape_left(:forward) is none
}
