// A reel as its motor feels it. This changes about once a turn, so the divisions are done here, and
// a tick only multiplies.

import ../deck { Deck }
import ../units { Inertia, Radius, Torque }
import ./odometer { one_turn }
import ./strain { most_excused }

const heft_scale = 1024

// Acceleration takes at most this many times the force that can be excused, so the inertia may be
// out by a seventh. The heaviest reel takes a little less on the default deck.
const most_push = 7

// About how stiff the tape is between a reel and the heads, in N/m.
const span_stiffness = 1800

pub type Body {
  pub readonly radius: Radius,
  pub readonly inertia: Inertia,
  // The torque that accelerates the tape by 1 mm/s², times `heft_scale`.
  heft: Heft,
  // The tape that it winds in one count, in nm.
  pub readonly count_length: CountLength,
  // The torque for each mm/s of the rim that stops the reel bouncing on the tape's stretch.
  damping: Damping,
  // The acceleration that the reel can follow, in mm/s². It takes at most half of the torque that's
  // left after friction and tension, so the servo has the other half.
  pub readonly acceleration_limit: Int,
  // The deceleration of an emergency stop, in mm/s². It leaves a quarter of the torque for
  // steering.
  pub readonly hardest_braking: Int,
} where 0 <= acceleration_limit <= 30_000_000, 0 <= hardest_braking <= 31_000_000

type Heft = Int where 51 <= it <= 128_000_000
type CountLength = Int where 0 <= it <= 310_000
type Damping = Int where 0 <= it <= 50_000

pub fn Body.new(deck: Deck, radius: Radius, inertia: Inertia) -> Body {
  claim result.can_follow(deck, result.acceleration_limit)
  claim result.leaves_drag_plain(deck, result.acceleration_limit)

  heft = inertia * heft_scale / radius
  spare = max(deck.max_torque - deck.friction - deck.tension * radius / 1000, 0)
  push = most_push * most_excused(deck) * radius / 1000
  limit = min(spare, 2 * push) * heft_scale / 2 / heft

  // Rounding takes less than half off the heft, and the limit asks for only half of what's spare.
  prove inertia * heft_scale <= 2 * heft * radius
  prove 2 * heft * limit * radius <= spare * heft_scale * radius

  // It takes less than a fiftieth, in fact, so seven times the force doesn't round up to eight.
  prove 7 * inertia * heft_scale <= 8 * heft * radius
  prove 7 * (inertia * limit / radius) <= 8 * push
  Body {
    radius,
    inertia,
    heft,
    count_length: radius * one_turn / deck.counts_per_turn,
    damping: (span_stiffness * inertia / 1000).isqrt(),
    acceleration_limit: limit,
    hardest_braking: deck.max_torque * heft_scale * 3 / 4 / heft,
  }
}

// Whether the motor has the torque for this acceleration, on top of the tension and its friction.
pub spec fn Body.can_follow(self, deck: Deck, acceleration: Int) -> Bool {
  needed = @inertia * acceleration / @radius + deck.tension * @radius / 1000 + deck.friction
  acceleration == 0 or needed <= deck.max_torque
}

// Whether this acceleration takes at most eight times the force that can be excused. Beyond that,
// an ordinary error in the inertia would be taken for tape that sticks.
pub spec fn Body.leaves_drag_plain(self, deck: Deck, acceleration: Int) -> Bool {
  @inertia * acceleration / @radius
    <= 8 * max(deck.drag_limit, deck.tension * 3 / 5) * @radius / 1000
}

// The torque, in µN·m, that gives the tape on this reel an acceleration in mm/s².
pub fn Body.torque_for(self, acceleration: Int) -> Int {
  require acceleration.abs() <= 30_000_000_000

  acceleration * @heft / heft_scale
}

// The torque, in µN·m, that damps the reel as its rim stretches the tape at this speed, in µm/s.
pub fn Body.damping_for(self, speed: Int) -> Int {
  require speed.abs() <= 100_000_000_000

  speed * @damping / 1000
}

// The acceleration, in mm/s², that this torque gives the tape on this reel.
pub fn Body.acceleration_by(self, torque: Torque) -> Int { torque * heft_scale / @heft }

// The reel as the tape feels it, in g.
pub fn Body.mass(self) -> Int {
  claim 1 <= result <= 16_000_000

  max(@inertia * 1000 / @radius * 1000 / @radius, 1)
}
