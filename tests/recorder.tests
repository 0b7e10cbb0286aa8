// A recorder that follows the driver's signal, for the tests of passages.

import reeltape { PassageReport }
import ./bench { Bench }

// One time that the signal was on: when it came on, for how long, and the counter at each end.
pub data Take { began: Int, ticks: Int, first: Int, last: Int }

// `worst_pitch` is the share by which the tape's real speed was out, over any 0.1 s that ended with
// the signal on.
pub data Heard { takes: List<Take> = [], worst_pitch: F64 = 0.0, lowest_position: Int }

// Runs this passage until the tape has stopped, and checks at every tick what the signal promises.
pub fn listen(edit bench: Bench, start: Int, finish: Int, speed: Int) -> Heard {
  velocity = (finish - start).sign() * speed
  var heard = Heard { lowest_position: bench.driver.position() }, places = List<F64>()
  while bench.driver.goal is not :stop or not bench.driver.is_stopped() {
    was_on = bench.driver.is_recording()
    bench.tick()
    now = places.size
    places.push(bench.rig.position)
    position = bench.driver.position()
    heard.lowest_position = min(heard.lowest_position, position)
    if not bench.driver.is_recording() { continue }

    expect min(start, finish) <= position <= max(start, finish)
    expect bench.driver.velocity() == velocity
    real_velocity = (places[now] - places[now - 100]) * 1e7
    heard.worst_pitch = max(heard.worst_pitch, (real_velocity / F64(velocity) - 1.0).abs())

    if not was_on {
      heard.takes.push(Take { began: now, ticks: 0, first: position, last: position })
    }

    edit latest = heard.takes[heard.takes.size - 1]
    latest.ticks += 1
    latest.last = position
  }

  heard
}

pub fn report(bench: Bench) -> PassageReport {
  bench.driver.passage_report() else panic("there's no passage to report")
}
