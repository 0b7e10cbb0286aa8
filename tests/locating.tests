// A locate ends at its place, however short it is.

import random
import reeltape { Deck }
import ../simulator { Rig }
import ./bench { Bench, any_measured, any_step, interview_tape, measured, most_drag }

// Locates a place that's `step` µm away, and returns how far from it the tape stopped.
fn miss(edit bench: Bench, step: Int) -> Int {
  target = bench.driver.position() + step
  bench.driver.locate(target)
  _ = bench.finish()
  (bench.driver.position() - target).abs()
}

test "a short locate on small reels gets there" {
  var bench = measured(Rig.new(Deck {}, :three_inch, 48.0, :three_inch, 48.0))
  expect miss(edit bench, -10_000) < 500
  expect bench.driver.state == :ready
}

test "a short locate gets there with the most drag" {
  var bench = measured(Rig.new(Deck {}, :seven_inch, 180.0, :seven_inch, 180.0), most_drag)
  expect miss(edit bench, -5000) < 1000
  expect bench.driver.state == :ready
}

test "a short locate on tape that has stuck is halted gently" {
  var bench = measured(Rig.new(Deck {}, :seven_inch, 180.0, :seven_inch, 180.0), most_drag)
  bench.rig.head_drag = 50.0
  bench.driver.locate(bench.driver.position() - 5000)
  bench.run(10s)
  expect bench.driver.state == :halted(:stuck) and bench.rig.peak_tension < 1.5
}

test "any locate ends within half a millimeter, with any drag up to the most" {
  set_time_limit(120s)
  var rng = random.new(each(0..200))
  var bench = any_measured(edit rng)
  for _ in 0..6 { expect miss(edit bench, any_step(edit rng)) < 500 }
  expect bench.driver.state == :ready and bench.rig.peak_tension < 1.0
}

test "any locate that can't get there is halted as stuck, and gently" {
  set_time_limit(120s)
  var rng = random.new(each(0..200))
  var bench = any_measured(edit rng)
  if rng.below(2) == 0 { _ = miss(edit bench, any_step(edit rng)) }
  bench.rig.head_drag = 50.0
  step = any_step(edit rng)
  bench.driver.locate(bench.driver.position() + step + step.sign() * 500)
  bench.run(10s)
  expect bench.driver.state == :halted(:stuck) and bench.rig.peak_tension < 1.5
}

// This deck's motors can't pull hard enough to reach its drag limit.
test "a locate that can't get there gives up, even if it never strains" {
  deck = Deck { drag_limit: 2000, max_torque: 60_000 }
  var bench = measured(Rig.new(deck, :seven_inch, 180.0, :seven_inch, 180.0))
  bench.rig.head_drag = 50.0
  bench.driver.locate(bench.driver.position() + each(2000, -2000))
  bench.run(4s)
  expect bench.driver.state == :halted(:stuck) and bench.rig.slack() < 0.05
}

test "a stop ends the creep to a place, and its pull" {
  var bench = measured(Rig.new(Deck {}, :three_inch, 48.0, :three_inch, 48.0), most_drag)
  bench.driver.locate(bench.driver.position() - 10_000)
  bench.run(20ms)
  while bench.driver.velocity() != 0 { bench.tick() }
  bench.run(50ms)
  expect bench.driver.goal is :locate(_) and bench.driver.time_remaining() == 0s

  bench.rig.head_drag = 50.0
  bench.driver.stop()
  bench.run(10s)
  expect bench.driver.state == :ready and bench.driver.is_stopped()
}

test "a locate ends less than two seconds after the time that was given for it" {
  set_time_limit(120s)
  var rng = random.new(each(0..100))
  var bench = any_measured(edit rng)
  for _ in 0..4 {
    bench.driver.locate(bench.driver.position() + any_step(edit rng))
    given = bench.driver.time_remaining()
    taken = bench.finish()
    if given is some(time) { expect taken < time + 2s }
  }
}

// Gives the same locate before every tick, as a button that's held down does.
fn hold_down(edit bench: Bench, target: Int, time: Duration) {
  for _ in 0..time.ms() {
    if not bench.driver.is_loaded() { return }
    bench.driver.locate(target)
    bench.tick()
  }
}

test "a locate that's held down leaves the tape ready at its place" {
  var bench = measured(interview_tape)
  hold_down(edit bench, 12_000_000, 30s)
  expect bench.driver.state == :ready and (bench.driver.position() - 12_000_000).abs() < 500
}

test "a locate that's held down still finds that the tape has stuck" {
  var bench = measured(interview_tape)
  bench.run(1s)
  bench.rig.head_drag = 50.0
  hold_down(edit bench, bench.driver.position() + each(5000, -5000), 4s)
  expect bench.driver.state == :halted(:stuck)

  bench.run(3s)
  expect bench.rig.peak_tension < 1.5
}
