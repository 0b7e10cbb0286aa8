// Checks the time remaining against the time that a command really takes.

import ./bench { Bench }

// When a time has to be given, and not withheld.
pub type Given = always | once_weighed | optionally

// What was said at one tick.
data Said { tick: Int, time: Duration, passes_left: Int }

// Runs the command to its end. Every time that's given on the way is right to 2% and `slack`, or
// for a passage of several passes, to 2% and `slack` for each pass that's left.
pub fn expect_true_times(
  edit bench: Bench,
  slack: Duration = 1s,
  passes: Int = 1,
  given: Given = :always,
) {
  var all_said = List<Said>(), tick = 0
  while bench.driver.goal is not :stop {
    if bench.driver.time_remaining() is some(time) {
      whole_passes = bench.driver.passage_report()?.whole_passes else 0
      all_said.push(Said { tick, time, passes_left: max(passes - whole_passes, 1) })
    } else {
      expect given is :optionally or (given is :once_weighed and not bench.is_weighed())
    }

    bench.tick()
    tick += 1
  }

  expect bench.driver.state == :ready
  for said in all_said {
    taken = tick - said.tick
    expect (said.time.ms() - taken).abs() < taken / 50 + slack.ms() * said.passes_left
  }
}
