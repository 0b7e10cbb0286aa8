// The tape itself stops before it turns back, also where no speed is commanded.

import random
import reeltape { Deck, ips_1_7_8, ips_7_1_2 }
import ../simulator { Rig }
import ../units { Direction }
import ./bench {
  Bench, any_loading, any_measured, any_resting, any_step, ask_for_a_passage, interview_tape, jog,
  measured,
}

// Less than this is only the tape's stretch, in meters.
const least_move = 0.00025

// The tape may spring back this far as a play or a wind comes to rest.
const most_spring = 0.001

// Wherever the tape turns back, it has been by its farthest place for the last 200 ticks.
fn expect_stops_before_turning(positions: [F64], tolerance: F64 = least_move) {
  var heading = 0.0, farthest = positions[0]
  for tick, position in positions {
    change = position - farthest
    if change * heading > 0.0 {
      farthest = position
    } else if change.abs() > tolerance {
      if heading != 0.0 {
        expect tick >= 200
        expect positions[tick - 200..tick].all(before => (before - farthest).abs() <= tolerance)
      }

      heading = if change > 0.0 { 1.0 } else { -1.0 }
      farthest = position
    }
  }
}

test "any tape stops before each turn as it's loaded, and as a waiting command starts" {
  set_time_limit(120s)
  var rng = random.new(each(0..600))
  var bench = any_loading(edit rng)
  if rng.below(2) == 0 { bench.rig.head_drag *= rng.float() }
  bench.driver.play(Direction.all[rng.below(2)], ips_7_1_2)
  bench.hold(Duration.from_ms(rng.below(2) * rng.below(2000)))
  expect_stops_before_turning(bench.record(3s))
  expect bench.driver.state == :ready
}

test "any tape stops before each turn on its way to a place" {
  set_time_limit(120s)
  var rng = random.new(each(0..150))
  var bench = any_measured(edit rng), positions = List<F64>()
  for _ in 0..6 {
    bench.driver.locate(bench.driver.position() + any_step(edit rng))
    while bench.driver.goal is not :stop { positions.append(bench.record(1ms)) }
  }

  expect_stops_before_turning(positions + bench.record(1s))
}

test "any tape stops before each turn of a passage" {
  set_time_limit(120s)
  var rng = random.new(each(0..100))
  var bench = any_measured(edit rng), positions = List<F64>()
  for _ in 0..2 {
    _ = ask_for_a_passage(edit bench.driver, bench.driver.position(), edit rng)
    positions.append(bench.record(Duration.from_ms(rng.below(20_000))))
  }

  expect_stops_before_turning(positions, tolerance: most_spring)
}

// Where the tape has really been since the last confirmed stop. `heading` is the way that it last
// went more than `most_spring`, or 0 if it hasn't.
data Trail { lowest: F64, highest: F64, heading: Int = 0 }

fn trail_from(position: F64) -> Trail { Trail { lowest: position, highest: position } }

// Runs the bench. Until a stop is confirmed, the tape neither goes nor is driven against its
// heading.
fn Trail.follow(edit self, edit bench: Bench, time: Duration) {
  for _ in 0..time.ms() {
    // A command that was waiting starts in the very tick that confirms the stop, so that stop is
    // only seen in a twin that has no command.
    sensors = bench.rig.sensors()
    var idle = copy bench.driver
    idle.stop()
    _ = idle.tick(sensors)
    if idle.is_stopped() { self = trail_from(bench.rig.position) }

    bench.rig.step(bench.driver.tick(sensors))
    position = bench.rig.position
    @lowest = min(@lowest, position)
    @highest = max(@highest, position)
    if position - @lowest > most_spring {
      expect @heading >= 0
      self = Trail { lowest: position - most_spring, highest: position, heading: 1 }
    } else if @highest - position > most_spring {
      expect @heading <= 0
      self = Trail { lowest: position, highest: position + most_spring, heading: -1 }
    }

    expect bench.driver.velocity() * @heading >= 0
  }
}

test "two short taps don't leave the tape going backward as it's played forward" {
  var bench = measured(Rig.new(Deck {}, :seven_inch, 360.0, :three_inch, 80.0), drag: 0.25)
  bench.run(1s)
  var trail = trail_from(bench.rig.position)
  for (direction, tap, pause) in [
    (Direction.backward, 160ms, 500ms),
    (Direction.forward, 50ms, 700ms),
  ] {
    bench.driver.play(direction, ips_1_7_8)
    trail.follow(edit bench, tap)
    bench.driver.stop()
    trail.follow(edit bench, pause)
  }

  bench.driver.play(:forward, ips_7_1_2)
  trail.follow(edit bench, 3s)
  expect bench.driver.state == :ready and bench.driver.velocity() == ips_7_1_2
}

// In these the tape is asked to crawl, while it's several millimeters ahead of the command.
const rare_seeds: List<Int> = [13_812, 16_101, 32_576, 45_730, 95_355]

test "any tape stops before it turns back, however quickly its commands are cut off" {
  set_time_limit(120s)
  var rng = random.new(each(rare_seeds + List.filled_by(400, seed => seed)))
  var bench = any_resting(edit rng)
  var trail = trail_from(bench.rig.position)
  for _ in 0..30 {
    jog(edit bench.driver, edit rng)
    trail.follow(edit bench, Duration.from_ms(1 + rng.below(1 << (6 + rng.below(5)))))
  }

  expect bench.driver.state == :ready
}

test "tape that's pulled back by hand isn't driven on until it has stopped" {
  var bench = measured(interview_tape)
  direction = each(Direction.all)
  bench.driver.play(direction, 1000)
  bench.run(1s)

  // From here on, the roller reads as if the tape had been pulled back by 1 mm.
  var ticks_at_rest = 0
  for _ in 0..3000 {
    var sensors = bench.rig.sensors()
    sensors.roller -%= u16.wrap(direction.sign() * 40)
    bench.rig.step(bench.driver.tick(sensors))
    if bench.driver.velocity() == 0 { ticks_at_rest += 1 }
  }

  expect ticks_at_rest >= 200 and bench.driver.velocity() == direction.sign() * 1000
}
