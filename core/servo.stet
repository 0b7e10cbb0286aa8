// The feedback for one reel. It only has to supply what the torque worked out in advance misses.

import ../units { Torque }
import ./body { Body }

// The gains give an acceleration, which the reel's body turns into a torque, so the loop answers
// alike on every reel. They're low enough to stay stable when the inertia is wrong by four times.
const stiffness = 256  // per s²
const damping = 32     // per s
const reset_rate = 1   // per s² in each tick

// A reel that's creeping is pulled harder and harder while it's slower than this, in µm/s.
const creep_speed = 8000
const creep_rate = 5  // mN in each tick

// A reel that's slowing is held where it is once it's slower than this, in µm/s.
const rest_speed = 4000

// All that any motor could give.
const max_bias = 2_000_000_000

// The tape that a reel has yet to wind on, in µm.
pub type Shortfall = Int where -120_000 <= it <= 120_000

// How fast the bias is built up.
pub type Pace = Int where 0 <= it <= full_pace

pub const full_pace = 256

pub type Sign = Int where -1 <= it <= 1

// Friction can hold a light reel several millimeters from its place, for longer than the bias can
// be waited for. So once no speed is commanded, a reel can be landed. It creeps one way until its
// shortfall is down to the aim, and is then held wherever it comes to rest, and not drawn back.
pub type Stage = following | creeping(Creep) | slowing(Sign) | resting

// A reel is held more stiffly as it lands, or it would come to rest in a long crawl.
table firmness(stage: Stage) -> Int {
  :slowing(_) => 2
  :resting    => 3
  else        => 1
}

pub data Creep { way: Sign, aim: Aim }

pub type Aim = Shortfall where it >= 0

pub type Servo {
  shortfall: Shortfall,
  // How fast the shortfall is growing, in µm/s, smoothed over about 8 ticks.
  growth: Int = 0,
  // The steady torque that the reel has been found to need, in thousandths of a µN·m.
  bias: Int = 0,
  pub readonly stage: Stage = :following,
  // The shortfall that the reel is held at.
  target: Shortfall = 0,
} where -240_000_000 <= growth <= 240_000_000, -max_bias <= bias <= max_bias

pub fn Servo.new(shortfall: Shortfall) -> Servo { Servo { shortfall } }

// Gives up some of the steady torque, since it's now being worked out in advance.
pub fn Servo.hand_over(edit self, torque: Torque) {
  @bias = (@bias - torque * 1000).clamp(-max_bias, max_bias)
}

pub fn Servo.drop_bias(edit self) { @bias = 0 }

pub fn Servo.begin(edit self, stage: Stage) {
  @stage = stage
  @target = if stage is :slowing(_) | :resting { @shortfall } else { 0 }
}

// How fast the reel is going this way, in µm/s, when no speed is commanded.
fn Servo.speed(self, way: Sign) -> Int { -way * @growth }

// Keeps up with the shortfall, so that there's no jolt when the servo takes over.
pub fn Servo.follow(edit self, shortfall: Shortfall) {
  @growth = (@growth * 7 + (shortfall - @shortfall) * 1000) / 8
  @shortfall = shortfall
}

// Returns the torque to add, which is within `limit` either way.
pub fn Servo.correct(edit self, body: Body, shortfall: Shortfall, limit: Int, pace: Pace) -> Int {
  require 0 <= limit <= 2_000_000
  claim -limit <= result <= limit

  @follow(shortfall)
  step = body.torque_for(shortfall * reset_rate)
  match @stage {
    :following if pace > 0 => @build_up(step * pace / full_pace, limit)
    :creeping(creep) if @speed(creep.way) < creep_speed =>
      @build_up(step + creep.way * creep_rate * body.radius, limit)
    :slowing(way) if @speed(way) < rest_speed => @begin(:resting)
    else => {}
  }

  spring = stiffness * firmness(@stage)
  acceleration = ((shortfall - @target) * spring + @growth * damping) / 1000
  (body.torque_for(acceleration) + @bias / 1000).clamp(-limit, limit)
}

fn Servo.build_up(edit self, step: Int, limit: Int) {
  require step.abs() <= 100_000_000_000, 0 <= limit <= 2_000_000

  @bias = (@bias + step).clamp(-limit * 1000, limit * 1000)
}
