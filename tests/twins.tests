// Two drivers get the same sensor readings and the same commands, but only one has its counter set.
// They should differ in nothing but their numbers.

import random
import reeltape { Driver, PassageReport, ips_7_1_2 }
import ./bench { Bench, any_loading, any_step }

const highest_reading = 50_000_000_000

// `plain` drives the deck, and `shift` is how much higher the other's readings should be.
data Twins { plain: Bench, renumbered: Driver, shift: Int = 0 }

fn Twins.set_counter(edit self, edit rng: random.Rng) {
  anywhere = rng.below(2 * highest_reading + 1) - highest_reading
  reading = [0, any_step(edit rng), anywhere, highest_reading, -highest_reading][rng.below(5)]
  if not @plain.driver.is_loaded() {
    expect @renumbered.set_counter(reading) fails :not_loaded
    return
  }

  @renumbered.set_counter(reading)
  @shift = reading - @plain.driver.position()
}

// Gives both the same command, each in its own numbering.
fn Twins.command(edit self, edit rng: random.Rng) {
  start = @plain.driver.position() + any_step(edit rng) * (1 + rng.below(30))
  finish = start + any_step(edit rng) * 5
  if max((start + @shift).abs(), (finish + @shift).abs()) > highest_reading { return }

  button = rng.below(8)
  expect is_taken(edit @plain.driver, button, start, finish)
    == is_taken(edit @renumbered, button, start + @shift, finish + @shift)
}

fn is_taken(edit driver: Driver, button: Int, start: Int, finish: Int) -> Bool {
  {
    match button {
      0 => driver.stop()
      1 => driver.play(:backward, ips_7_1_2)
      2 => driver.wind(:forward)
      3 | 4 => driver.locate(start)
      else => driver.play_passage(start, finish, ips_7_1_2, passes: 2)
    }
  } catch _ {
    return false
  }

  true
}

fn Twins.tick(edit self) {
  sensors = @plain.rig.sensors()
  torques = @plain.driver.tick(sensors)
  expect @renumbered.tick(sensors) == torques
  @plain.rig.step(torques)
}

fn Twins.expect_alike(self) {
  plain = @plain.driver
  expect @renumbered.position() == plain.position() + @shift
  expect @renumbered.goal
    == if plain.goal is :locate(reading) { :locate(reading + @shift) } else { plain.goal }
  expect @renumbered.passage_report() == plain.passage_report().map(report => @shifted(report))

  expect @renumbered.state == plain.state and @renumbered.velocity() == plain.velocity()
  expect @renumbered.is_stopped() == plain.is_stopped()
  expect @renumbered.is_recording() == plain.is_recording()
  expect @renumbered.time_remaining() == plain.time_remaining()
  expect @renumbered.tape_left(:forward) == plain.tape_left(:forward)
  expect @renumbered.tape_left(:backward) == plain.tape_left(:backward)
  expect @renumbered.left_reel() == plain.left_reel()
  expect @renumbered.right_reel() == plain.right_reel()
}

fn Twins.shifted(self, report: PassageReport) -> PassageReport {
  PassageReport { ..report, last_recorded: report.last_recorded.map(reading => reading + @shift) }
}

fn Twins.run(edit self, ticks: Int, edit rng: random.Rng) {
  for _ in 0..ticks {
    if rng.below(200) == 0 {
      @set_counter(edit rng)
      @expect_alike()
    }

    @tick()
    @expect_alike()
  }
}

test "setting the counter at any moment changes no torque, and no answer but the readings" {
  set_time_limit(120s)
  var rng = random.new(each(0..100))
  bench = any_loading(edit rng)
  var twins = Twins { plain: bench, renumbered: bench.driver }
  twins.plain.driver.play(:forward, ips_7_1_2)
  twins.renumbered.play(:forward, ips_7_1_2)
  twins.run(8000, edit rng)

  for _ in 0..8 {
    twins.command(edit rng)
    twins.run(rng.below(1 << (10 + rng.below(6))), edit rng)
  }

  expect twins.renumbered.state == :ready
  twins.plain.rig.part_splice()
  twins.run(1000, edit rng)
}
