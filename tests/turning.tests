// The tape itself stops before it turns back, also where no speed is commanded.

import random
import reeltape { ips_7_1_2 }
import ../units { Direction }
import ./bench { any_loading, any_measured, any_step, ask_for_a_passage }

// Less than this is only the tape's stretch, in meters.
const least_move = 0.00025

// The tape may spring back this far as a play or a wind comes to rest.
const most_spring = 0.001

// Wherever the tape turns back, it has been by its farthest place for the last 200 ticks.
fn expect_stops_before_turning(positions: [F64], tolerance: F64 = least_move) {
  var heading = 0.0, farthest = positions[0]
  for tick, position in positions {
    change = position - farthest
    if change * heading > 0.0 {
      farthest = position
    } else if change.abs() > tolerance {
      if heading != 0.0 {
        expect tick >= 200
        expect positions[tick - 200..tick].all(before => (before - farthest).abs() <= tolerance)
      }

      heading = if change > 0.0 { 1.0 } else { -1.0 }
      farthest = position
    }
  }
}

test "any tape stops before each turn as it's loaded, and as a waiting command starts" {
  set_time_limit(120s)
  var rng = random.new(each(0..600))
  var bench = any_loading(edit rng)
  if rng.below(2) == 0 { bench.rig.head_drag *= rng.float() }
  bench.driver.play(Direction.all[rng.below(2)], ips_7_1_2)
  bench.hold(Duration.from_ms(rng.below(2) * rng.below(2000)))
  expect_stops_before_turning(bench.record(3s))
  expect bench.driver.state == :ready
}

test "any tape stops before each turn on its way to a place" {
  set_time_limit(120s)
  var rng = random.new(each(0..150))
  var bench = any_measured(edit rng), positions = List<F64>()
  for _ in 0..6 {
    bench.driver.locate(bench.driver.position() + any_step(edit rng))
    while bench.driver.goal is not :stop { positions.append(bench.record(1ms)) }
  }

  expect_stops_before_turning(positions + bench.record(1s))
}

test "any tape stops before each turn of a passage" {
  set_time_limit(120s)
  var rng = random.new(each(0..100))
  var bench = any_measured(edit rng), positions = List<F64>()
  for _ in 0..2 {
    _ = ask_for_a_passage(edit bench.driver, bench.driver.position(), edit rng)
    positions.append(bench.record(Duration.from_ms(rng.below(20_000))))
  }

  expect_stops_before_turning(positions, tolerance: most_spring)
}
