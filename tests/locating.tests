// A locate ends at its place, however short it is.

import reeltape { Deck }
import ../simulator { ReelSize, Rig }
import ./bench { Bench, most_drag }

fn measured_with(size: ReelSize, on_each: F64, drag: F64) -> Bench {
  var bench = Bench.new(Rig.new(Deck {}, size, on_each, size, on_each))
  bench.rig.head_drag = drag
  bench.load()
  bench.measure()
  bench
}

// Locates a place that's `step` µm away, and returns how far from it the tape stopped.
fn miss(edit bench: Bench, step: Int) -> Int {
  target = bench.driver.position() + step
  bench.driver.locate(target)
  _ = bench.finish()
  (bench.driver.position() - target).abs()
}

test "a short locate on small reels gets there" {
  var bench = measured_with(:three_inch, 48.0, drag: 0.06)
  expect miss(edit bench, -10_000) < 500
  expect bench.driver.state == :ready
}

test "a short locate gets there with the most drag" {
  var bench = measured_with(:seven_inch, 180.0, most_drag)
  expect miss(edit bench, -5000) < 1000
  expect bench.driver.state == :ready
}

test "a short locate on tape that has stuck is halted gently" {
  var bench = measured_with(:seven_inch, 180.0, most_drag)
  bench.rig.head_drag = 50.0
  bench.driver.locate(bench.driver.position() - 5000)
  bench.run(10s)
  expect bench.driver.state == :halted(:stuck) and bench.rig.peak_tension < 1.5
}
