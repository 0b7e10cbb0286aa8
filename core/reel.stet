// All that the driver knows about one reel.

import ../deck { Deck }
import ../units { Hub, Torque }
import ./body { Body }
import ./brake { RimSpeed }
import ./odometer { Counts }
import ./servo { Servo, Shortfall }

const spin_scale = 1024

// What's assumed of a reel that nobody has described, in µm.
const unknown_radius = 20_000

// Counts per tick, smoothed over about 8 ticks, times `spin_scale`.
pub type Spin = Int where -32_768 * spin_scale <= it <= 32_768 * spin_scale

pub type Reel { pub readonly body: Body, pub readonly spin: Spin = 0, servo: Servo = Servo.new(0) }

// The turntable may be bare, so this has the least inertia that it could. Braking for a heavier one
// would make a bare motor oscillate.
pub fn Reel.unknown(deck: Deck) -> Reel {
  Reel { body: Body.new(deck, unknown_radius, deck.rotor_inertia) }
}

pub fn Reel.forget(edit self, deck: Deck) { self = Reel { ..Reel.unknown(deck), spin: @spin } }

// A reel that's just been loaded. It's assumed to be empty, since that can only make the first
// tension too low.
pub fn Reel.loaded(deck: Deck, hub: Hub, shortfall: Shortfall) -> Reel {
  // Real reels come within four times of this, whatever their size.
  hub_mm = hub / 1000
  flanges = hub_mm * hub_mm * hub_mm * hub_mm / 5
  Reel { body: Body.new(deck, hub, deck.rotor_inertia + flanges), servo: Servo.new(shortfall) }
}

pub fn Reel.track_spin(edit self, counts: Counts) { @spin = (@spin * 7 + counts * spin_scale) / 8 }

pub fn Reel.rim_speed(self, deck: Deck) -> RimSpeed {
  // 6283 is 2π times the ticks in a second.
  @spin * @body.radius * 6283 / (deck.counts_per_turn * spin_scale)
}

// What a reel is asked for in one tick. The acceleration is in mm/s², and positive as tape winds
// on.
pub data Demand { acceleration: Int, shortfall: Shortfall, at_rest: Bool }
  where acceleration.abs() <= 10_000

// Returns the torque that holds the tension and gives the acceleration, corrected for the
// shortfall.
pub fn Reel.drive(edit self, deck: Deck, demand: Demand) -> Torque {
  in_advance = deck.tension * @body.radius / 1000 + @body.torque_for(demand.acceleration)
  correction = @servo.correct(@body, demand.shortfall, deck.max_torque, demand.at_rest)
  (in_advance + correction).clamp(-deck.max_torque, deck.max_torque)
}
