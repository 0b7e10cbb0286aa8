// The feedback for one reel. It only has to supply what the torque worked out in advance misses.

import ../units { Torque }
import ./body { Body }

// The gains give an acceleration, which the reel's body turns into a torque, so the loop answers
// alike on every reel. They're low enough to stay stable when the inertia is wrong by four times.
const stiffness = 256  // per s²
const damping = 32     // per s
const reset_rate = 1   // per s² in each tick

// All that any motor could give.
const max_bias = 2_000_000_000

// The tape that a reel has yet to wind on, in µm.
pub type Shortfall = Int where -120_000 <= it <= 120_000

// How fast the bias is built up.
pub type Pace = Int where 0 <= it <= full_pace

pub const full_pace = 256

pub type Servo {
  shortfall: Shortfall,
  // How fast the shortfall is growing, in µm/s, smoothed over about 8 ticks.
  growth: Int = 0,
  // The steady torque that the reel has been found to need, in thousandths of a µN·m.
  bias: Int = 0,
} where -240_000_000 <= growth <= 240_000_000, -max_bias <= bias <= max_bias

pub fn Servo.new(shortfall: Shortfall) -> Servo { Servo { shortfall } }

// Gives up some of the steady torque, since it's now being worked out in advance.
pub fn Servo.hand_over(edit self, torque: Torque) {
  @bias = (@bias - torque * 1000).clamp(-max_bias, max_bias)
}

pub fn Servo.drop_bias(edit self) { @bias = 0 }

// Keeps up with the shortfall, so that there's no jolt when the servo takes over.
pub fn Servo.follow(edit self, shortfall: Shortfall) {
  @growth = (@growth * 7 + (shortfall - @shortfall) * 1000) / 8
  @shortfall = shortfall
}

// Returns the torque to add, which is within `limit` either way.
pub fn Servo.correct(edit self, body: Body, shortfall: Shortfall, limit: Int, pace: Pace) -> Int {
  require 0 <= limit <= 2_000_000
  claim -limit <= result <= limit

  @follow(shortfall)
  if pace > 0 {
    step = body.torque_for(shortfall * reset_rate) * pace / full_pace
    @bias = (@bias + step).clamp(-limit * 1000, limit * 1000)
  }

  acceleration = (shortfall * stiffness + @growth * damping) / 1000
  (body.torque_for(acceleration) + @bias / 1000).clamp(-limit, limit)
}
