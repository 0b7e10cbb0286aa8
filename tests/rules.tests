// The rules in NOTES.md, checked at every tick while an operator presses buttons at random.

import random
import reeltape { Deck, Driver, Sensors, ips_30 }
import ../simulator { Rig }
import ../units { Hub }
import ./bench { Asked, Bench, any_measured, any_size, ask_for_a_passage, press_a_button }

// Watches a driver from outside.
data Watch { velocity: Int = 0, heading: Int = 0, ticks_at_rest: Int = 0 }

fn Watch.check(edit self, driver: Driver) {
  velocity = driver.velocity()
  expect velocity.abs() <= ips_30 or driver.is_measured()
  if driver.is_loaded() {
    expect (velocity - @velocity).abs() <= driver.acceleration_limit()
  } else {
    expect velocity == 0
  }

  expect velocity.sign() * @heading >= 0 or @ticks_at_rest >= 199
  @velocity = velocity
  if velocity != 0 { @heading = velocity.sign() }
  @ticks_at_rest = if velocity == 0 { @ticks_at_rest + 1 } else { 0 }
}

const decks = [
  Deck {},
  Deck { counts_per_turn: 4096, roller_step: 100_000, wind_speed: 2_000_000 },
  Deck {
    counts_per_turn: 65_536,
    roller_step: 5000,
    wind_speed: 6_000_000,
    max_acceleration: 3000,
  },
  Deck { tape_width: 12_700, tension: 900, max_torque: 600_000, rotor_inertia: 400_000 },
]

// These were once taken for sticking: a nearly empty 14-inch reel that wobbled, or was unweighed,
// or chased a light reel, and a heavy motor on a small hub as it settled.
const hard_seeds: List<Int> = [62, 67, 257, 666, 945, 1459, 1644, 1828, 2292, 2293]

test "sound tape is never harmed, and never halts the driver" {
  set_time_limit(120s)
  var rng = random.new(each(hard_seeds + List.filled_by(60, seed => seed)))
  expect_sound_session(decks[rng.below(decks.size)], edit rng)
}

test "strong motors don't halt sound tape, whether it's wide or held lightly" {
  set_time_limit(120s)
  deck = each(
    Deck { tape_width: 50_800, max_torque: 2_000_000 },
    Deck { max_torque: 1_000_000, tension: 250 },
  )
  var rng = random.new(each(0..20))
  expect_sound_session(Deck { ..deck, max_acceleration: each(1500, 10_000) }, edit rng)
}

test "sound tape isn't halted on decks that are drawn at random" {
  set_time_limit(120s)
  var rng = random.new(each(0..60))
  deck = Deck {
    tape_width: 3000 + rng.below(48_001),
    max_torque: 250_000 + rng.below(1_750_001),
    tension: 250 + rng.below(751),
    rotor_inertia: 100_000 + rng.below(300_001),
    max_acceleration: 100 + rng.below(9901),
  }

  expect_sound_session(deck, edit rng)
}

fn expect_sound_session(deck: Deck, edit rng: random.Rng) {
  left = any_size(edit rng)
  right = any_size(edit rng)
  thickness = 12e-6 + 45e-6 * rng.float()

  // Each reel has from 15 m to all that it can hold, with room left for the other's.
  length = min(left.capacity(thickness), right.capacity(thickness))
  on_left = 15.0 + (length - 30.0) * rng.float().powi(3)
  var bench = Bench.new(Rig.new(deck, left, on_left, right, length - on_left, thickness))
  bench.load(arm: 0.3 + 0.4 * rng.float())

  var watch = Watch {}
  for _ in 0..25 {
    press_a_button(edit bench.driver, edit rng)
    for _ in 0..rng.below(1 << (6 + rng.below(9))) {
      bench.tick()
      watch.check(bench.driver)
      expect bench.driver.state == :ready and bench.rig.slack() == 0.0
    }
  }

  expect not bench.rig.is_parted and bench.rig.peak_tension < F64(deck.tension) * 0.002
}

// The tape is often near an end, and a passage is often replaced or interrupted.
test "the rules hold throughout any passages, with any drag up to the most" {
  set_time_limit(120s)
  var rng = random.new(each(0..150))
  var bench = any_measured(edit rng), watch = Watch {}, asked: Asked? = none
  for _ in 0..8 {
    if rng.below(4) == 0 {
      press_a_button(edit bench.driver, edit rng)
      asked = none
    } else {
      asked = ask_for_a_passage(edit bench.driver, bench.driver.position(), edit rng) else asked
    }

    for _ in 0..rng.below(1 << (10 + rng.below(6))) {
      bench.tick()
      watch.check(bench.driver)
      expect bench.driver.state == :ready and bench.rig.slack() == 0.0
      if bench.driver.is_recording() { expect_within(bench.driver, asked) }
    }
  }

  expect not bench.rig.is_parted and bench.rig.peak_tension < 1.0
}

fn expect_within(driver: Driver, asked: Asked?) {
  some(Asked { start, finish, speed }) = asked else panic("the signal is on with no passage")
  expect min(start, finish) <= driver.position() <= max(start, finish)
  expect driver.velocity() == (finish - start).sign() * speed
}

test "the rules hold on any deck, whatever its sensors say" (deck: Deck, hub: Hub, seed: u16) {
  var rng = random.new(seed)
  var sensors = Sensors { left: 0, right: 0, roller: 0, arm: 32_768 }
  var driver = Driver.new(deck, sensors), watch = Watch {}
  for _ in 0..30 {
    driver.load(hub, hub) catch _ {}
    press_a_button(edit driver, edit rng)

    // The sensors are still, or they jump about by anything from a count to their whole range.
    jump = if rng.below(2) == 0 { 0 } else { 1 << rng.below(16) }
    sensors.arm = 32_768

    // Still reels are taken to be held for 2 s, so it takes longer for their tape to settle.
    for _ in 0..if jump == 0 and driver.state is :settling { 2250 } else { 250 } {
      sensors.left +%= u16.wrap(rng.below(2 * jump + 1) - jump)
      sensors.right +%= u16.wrap(rng.below(2 * jump + 1) - jump)
      sensors.roller +%= u16.wrap(rng.below(2 * jump + 1) - jump)
      sensors.arm +%= u16.wrap(rng.below(2 * jump + 1) - jump)
      torques = driver.tick(sensors)
      watch.check(driver)
      expect max(torques.left.abs(), torques.right.abs()) <= deck.max_torque
      expect driver.time_remaining() is none or driver.is_loaded()
    }
  }
}
