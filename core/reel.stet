// All that the driver knows about one reel.

import ../deck { Deck }
import ./body { Body }
import ./brake { RimSpeed }
import ./odometer { Counts }

const spin_scale = 1024

// What's assumed of a reel that nobody has described, in µm.
const unknown_radius = 20_000

// Counts per tick, smoothed over about 8 ticks, times `spin_scale`.
pub type Spin = Int where -32_768 * spin_scale <= it <= 32_768 * spin_scale

pub type Reel { pub readonly body: Body, pub readonly spin: Spin = 0 }

// The turntable may be bare, so this has the least inertia that it could. Braking for a heavier one
// would make a bare motor oscillate.
pub fn Reel.unknown(deck: Deck) -> Reel {
  Reel { body: Body.new(deck, unknown_radius, deck.rotor_inertia) }
}

pub fn Reel.track_spin(edit self, counts: Counts) { @spin = (@spin * 7 + counts * spin_scale) / 8 }

pub fn Reel.rim_speed(self, deck: Deck) -> RimSpeed {
  // 6283 is 2π times the ticks in a second.
  @spin * @body.radius * 6283 / (deck.counts_per_turn * spin_scale)
}
