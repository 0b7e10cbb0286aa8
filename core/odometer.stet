// Turns the wrapping counters into movement, and confirms that everything has stopped.

import ../deck { Deck, Sensors }

// A stop is confirmed when no counter has strayed for this many ticks.
pub const ticks_to_confirm = 200

// How far a counter may stray at rest. It has to be at least a count, since one may flicker.
pub const roller_tolerance = 100_000  // nm
pub const reel_tolerance = 2048       // The part of a turn, so about a sixth of a degree.

// A whole turn, in milliradians. Times a radius in µm, that's a length in nm.
pub const one_turn = 6283

// The same in microradians, for measuring a radius to the µm.
pub const one_turn_finely = 6_283_185

pub type Counts = Int where -32_768 <= it <= 32_767

// The tape that moved in a tick, in nm. It's wide enough for any reading of the roller and the arm.
pub type Travel = Int where -4_000_000_000 <= it <= 4_000_000_000

// What moved in one tick.
pub data Movement { left: Counts, right: Counts, tape: Travel }

pub type Odometer {
  pub readonly latest: Sensors,
  // The reading that all the counters have stayed close to, for `quiet_ticks` ticks.
  pub readonly anchor: Sensors,
  pub readonly quiet_ticks: Int,
  pub readonly is_stopped: Bool,
} where 0 <= quiet_ticks < ticks_to_confirm

pub fn Odometer.new(sensors: Sensors) -> Odometer {
  Odometer { latest: sensors, anchor: sensors, quiet_ticks: 0, is_stopped: false }
}

pub fn Odometer.read(edit self, deck: Deck, sensors: Sensors) -> Movement {
  // The wait only grows while the counters stay by the anchor, and a stop needs all of it.
  claim if @quiet_ticks > 0 {
    @quiet_ticks == old @quiet_ticks + 1
      and @anchor == old @anchor
      and stays_by(deck, @anchor, sensors)
  }

  claim @is_stopped == (old self).confirms_stop(deck, sensors)

  is_quiet = is_near(deck, @anchor, sensors)
  if is_quiet and @quiet_ticks + 1 < ticks_to_confirm {
    @quiet_ticks += 1
  } else {
    // A confirmed stop takes a new anchor too, so that a count now and then can't add up to a move.
    @is_stopped = is_quiet
    @anchor = sensors
    @quiet_ticks = 0
  }

  before = replace(edit @latest, sensors)
  Movement {
    left: counted(before.left, sensors.left),
    right: counted(before.right, sensors.right),
    tape: counted(before.roller, sensors.roller) * deck.roller_step,
  }
}

// Whether the tape counts as stopped, once this reading has been taken.
pub spec fn Odometer.confirms_stop(self, deck: Deck, sensors: Sensors) -> Bool {
  stays_by(deck, @anchor, sensors) and (@is_stopped or @quiet_ticks == 199)
}

// Whether the roller is within 0.1 mm of a reading, and each reel within 1/2048 of a turn.
pub spec fn stays_by(deck: Deck, anchor: Sensors, sensors: Sensors) -> Bool {
  shorter_way(anchor.roller, sensors.roller).abs() * deck.roller_step <= 100_000
    and shorter_way(anchor.left, sensors.left).abs() * 2048 <= deck.counts_per_turn
    and shorter_way(anchor.right, sensors.right).abs() * 2048 <= deck.counts_per_turn
}

// How far a counter has moved between two readings, if it went the shorter way around.
pub spec fn shorter_way(from: Int, to: Int) -> Int {
  change = to - from
  if change >= 32_768 {
    change - 65_536
  } else if change < -32_768 {
    change + 65_536
  } else {
    change
  }
}

// The least that it can take for a stop to be confirmed.
pub fn Odometer.ticks_to_wait(self) -> Int {
  if @is_stopped { 0 } else { ticks_to_confirm - @quiet_ticks }
}

// Forgets how long things have been still, when the motors are about to disturb them.
pub fn Odometer.restart_wait(edit self) { self = Odometer.new(@latest) }

fn is_near(deck: Deck, a: Sensors, b: Sensors) -> Bool {
  reel_counts = max(counted(a.left, b.left).abs(), counted(a.right, b.right).abs())
  reel_counts * reel_tolerance <= deck.counts_per_turn
    and counted(a.roller, b.roller).abs() * deck.roller_step <= roller_tolerance
}

// The shorter way around from one reading of a counter to another.
fn counted(from: u16, to: u16) -> Counts {
  claim result == shorter_way(from, to)

  i16.wrap(to -% from)
}
