import ./motion { whole_share }

const plan = Plan.new(1500, is_weighed: true)

// A turn of this reel is 534 mm.
const radius = 85_000

// The time for a passage from 2 m to 2.05 m, if the tape rests at 0 and is parked at `parked`.
fn ticks_for(passes: Int, parked: FarPlace) -> Int {
  outlook = Outlook {
    place: 0,
    motion: Motion.at_rest(:forward),
    wait: 0,
    wind_speed: 3_000_000,
    radius,
    forward: Parking { place: parked, sure_share: whole_share, is_known: true },
    backward: Parking { place: -100_000_000_000, sure_share: whole_share, is_known: true },
  }

  passage = Passage { start: 2_000_000_000, finish: 2_050_000_000, speed: 47_625, passes }
  ticks_to_play(Playback.new(passage, plan), outlook, plan.pickup, plan) else panic("it's known")
}

const far_away = 100_000_000_000

test "a passage that misses fitting by under a turn and a twentieth of the way is timed in full" {
  parked = each(2_050_000_000, 2_000_000_000, 1_450_000_000)
  expect (ticks_for(3, parked) - ticks_for(3, far_away)).abs() < 10
  expect ticks_for(3, parked) > ticks_for(1, parked) + 2 * 2500
}

test "one that misses by more is timed as a single pass, to where the tape is parked" {
  expect ticks_for(3, 1_440_000_000) == ticks_for(1, 1_440_000_000)
  expect ticks_for(3, 1_440_000_000) < ticks_for(1, far_away)
}
