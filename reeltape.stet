// A driver for the two reel motors of a tape deck that handles old, brittle tape.

pub module

import ./core/brake { brake }
import ./core/odometer { Odometer }
import ./core/reel { Reel }
import ./deck

pub type Deck = deck.Deck
pub type Sensors = deck.Sensors
pub type Torques = deck.Torques

pub type Driver { deck: Deck, odometer: Odometer, left: Reel, right: Reel }

// `sensors` is a first reading, which the first tick is compared with.
pub fn Driver.new(deck: Deck, sensors: Sensors) -> Driver {
  Driver {
    deck,
    odometer: Odometer.new(sensors),
    left: Reel.unknown(deck),
    right: Reel.unknown(deck),
  }
}

// Call this every millisecond with a fresh reading, and give the torques to the motors.
pub fn Driver.tick(edit self, sensors: Sensors) -> Torques {
  moved = @odometer.read(@deck, sensors)
  @left.track_spin(moved.left)
  @right.track_spin(moved.right)
  brake(@deck, @left.body, @left.rim_speed(@deck), @right.body, @right.rim_speed(@deck))
}

// Whether all three counters have been still for a fifth of a second.
pub fn Driver.is_stopped(self) -> Bool { @odometer.is_stopped() }
