// Stops moving tape that has begun to stick, and keeps it under tension until it's at rest.
//
// Brakes alone would let the tape catch at the heads, and the reel that winds on would then snatch
// it. So the reels slow together, as if a soft spring joined them, and the arm is steered
// meanwhile.
//
// Going backward, the arm's spring is all that draws the tape over the heads. Drag that outgrows
// the spring would throw the arm against its stop, so the arm is taken almost there first. The
// right reel then pays out a little slack, and the tape only ever feels the drag.

import ../deck { Deck, Torques }
import ../units { Direction, Torque }
import ./arm { Slack }
import ./body { Body }
import ./brake { RimSpeed, brake }
import ./odometer { Travel }

// Slower tape has as good as stopped, in µm/s.
const least_speed = 20_000

// How far short of its stop the arm is held, in µm.
const clearance = 2000

// Per second. These are the speed for each unit of the arm's way to go, the acceleration for each
// unit of error in that speed, and how fast a lasting error is made up for.
const closing_rate = 16
const gain = 48
const reset_rate = 4

// A larger error in the speed, in µm/s, is only the motors' doing all that they can.
const most_lasting_error = 50_000

// Per second. The left reel has to calm the arm, since the roller can bounce on it.
const arm_damping = 64

// The arm is never planned to slow by more than this, which the roller can follow, in mm/s².
const most_arm_braking = 2000

// A reel that hasn't been weighed may not manage more than this, in mm/s².
const unweighed_pace = 1000

// Once the tape has stopped, the left reel lets the arm down at this speed, in µm/s, for at most
// this many ticks. Under the brake alone, a heavy reel would take seconds to.
const lowering_speed = 60_000
const lowering_ticks = 1000

// The reels may take in this much tape before the arm has to show any of it, in µm.
const spare_tape = 4000

// A reel that's out of step with the roller by more than this is past easing, in µm/s.
const most_mismatch = 500_000

// More than any motor could pull with, in µN.
const most_pull = 250_000_000

// A minute is far longer than the heaviest reel needs.
type Ticks = Int where 0 <= it <= 60_000

type Pull = Int where -most_pull <= it <= most_pull

// What's known of a reel in this tick. `strain` is the extra torque that it needed before the halt.
pub data Side { body: Body, speed: RimSpeed, strain: Torque, is_weighed: Bool }

pub type Easing {
  direction: Direction,
  // Whatever the sensors say, the reels are left to the brakes after this long.
  pub readonly ticks_left: Ticks,
  is_lowering: Bool = false,
  // The steady pull that keeps the reels together, beyond the arm's.
  bias: Pull,
  // Where the arm was at the halt and in the last tick, and how fast it's tightening, in µm/s.
  first_slack: Slack,
  slack: Slack,
  tightening: Int = 0,
  // The tape that the reels have taken in between them since the halt, in nm.
  taken_in: Travel = 0,
} where -200_000_000 <= tightening <= 200_000_000

// There's none if the tape isn't moving this way. Nor is there unless the reel that pays out has
// had to push, since only that can leave the other one to snatch the tape.
pub fn Easing.begin(
  deck: Deck,
  direction: Direction,
  tape_speed: Travel,
  slack: Slack,
  left: Side,
  right: Side,
) -> Easing? {
  paying = if direction is :forward { left } else { right }
  if -paying.strain < deck.drag_limit * paying.body.radius / 4000 { return none }
  if not is_moving(direction, tape_speed, left, right) { return none }

  apart = left.body.acceleration_by(left.strain) + right.body.acceleration_by(right.strain)
  stopping_ticks = tape_speed.abs() / max(pace(deck, tape_speed, left, right), 1)
  Easing {
    direction,
    ticks_left: try Ticks.of(2 * (stopping_ticks + lowering_ticks)),
    bias: pull_for(left, right, apart),
    first_slack: slack,
    slack,
  }
}

// Returns none when it's time to leave the reels to the brakes.
pub fn Easing.step(
  edit self,
  deck: Deck,
  reading: u16,
  tape_speed: Travel,
  left: Side,
  right: Side,
) -> Torques? {
  claim if result is some(torques) {
    reading >= 4096
      and @ticks_left < old @ticks_left
      and max(torques.left.abs(), torques.right.abs()) <= deck.max_torque
  }

  if arm.is_collapsed(reading) { return none }
  @ticks_left = try Ticks.of(@ticks_left - 1)

  if not @is_lowering and is_moving(@direction, tape_speed, left, right) {
    // An arm that doesn't show what the reels take in can't be steered by.
    @taken_in = try Travel.of(@taken_in + left.speed + right.speed)
    if @taken_in / 1000 > spare_tape + 2 * (@slack - @first_slack).abs() { return none }
    return @slow(deck, reading, tape_speed, left, right)
  }

  if max(left.speed.abs(), right.speed.abs()) > most_mismatch { return none }
  @is_lowering = true
  @ticks_left = min(@ticks_left, lowering_ticks)
  brake(deck, left.body, left.speed + lowering_speed, right.body, right.speed)
}

fn is_moving(direction: Direction, tape_speed: Travel, left: Side, right: Side) -> Bool {
  direction.sign() * tape_speed >= least_speed
    and direction.sign() * right.speed > 0
    and (tape_speed + left.speed).abs() <= most_mismatch
}

fn Easing.slow(
  edit self,
  deck: Deck,
  reading: u16,
  tape_speed: Travel,
  left: Side,
  right: Side,
) -> Torques {
  slack = arm.slack(deck, reading)
  @tightening = (@tightening + (@slack - slack) * 1000) / 2
  @slack = slack

  // Both reels pull alike, so the lighter one does the most to keep them together.
  wanted = @wanted_tightening(deck, left, right)
  error = wanted - (left.speed + right.speed)
  pull = pull_for(left, right, error * gain / 1000)
  if error.abs() < most_lasting_error {
    @bias = (@bias + pull * reset_rate / 1000).clamp(-most_pull, most_pull)
  }

  tension = arm.tension(deck, reading) + (pull + @bias) / 1000
  way = @direction.sign()
  slowing = pace(deck, tape_speed, left, right)
  bounce = if @direction is :backward { @tightening - max(wanted, 0) } else { 0 }
  Torques {
    left: left.torque(deck, tension, -way, way * slowing - bounce * arm_damping / 1000),
    right: right.torque(deck, tension, way, -way * slowing),
  }
}

// How much faster the reels should wind on than they pay out, in µm/s. Going forward, a looser arm
// takes some of the pull off the tape.
fn Easing.wanted_tightening(self, deck: Deck, left: Side, right: Side) -> Int {
  claim result.abs() <= 1_000_000

  aim = if @direction is :backward { clearance - deck.arm_travel / 2 } else { deck.arm_travel / 5 }
  to_go = @slack - aim
  way = to_go.abs()
  braking = min((left.body.hardest_braking + right.body.hardest_braking) / 2, most_arm_braking)
  speed = min(way * closing_rate, (2000 * braking * way).isqrt())

  // Any faster, and slow tape would have to stop at the heads.
  to_go.sign() * min(speed, left.speed.abs() / 2)
}

// The deceleration that both reels share, in mm/s². It fades as the tape comes to rest.
fn pace(deck: Deck, tape_speed: Travel, left: Side, right: Side) -> Int {
  most = if left.is_weighed and right.is_weighed {
    2 * deck.max_acceleration
  } else {
    unweighed_pace
  }

  fading = 100 + tape_speed.abs() * 32 / 1000
  min(min(most, fading), min(left.body.hardest_braking, right.body.hardest_braking))
}

// The pull on both reels that tightens the tape between them with this acceleration, in mm/s².
fn pull_for(left: Side, right: Side, acceleration: Int) -> Pull {
  require acceleration.abs() <= 100_000_000_000

  (a, b) = (left.body.mass(), right.body.mass())
  (min(a * b / (a + b), a) * acceleration).clamp(-most_pull, most_pull)
}

// `tension` is in mN, and the reel winds on or pays out as `way` is 1 or -1.
fn Side.torque(self, deck: Deck, tension: Int, way: Int, acceleration: Int) -> Torque {
  require tension.abs() <= 1_000_000, way.abs() <= 1, acceleration.abs() <= 100_000_000

  torque = tension * @body.radius / 1000 + way * deck.friction + @body.torque_for(acceleration)
  torque.clamp(-deck.max_torque, deck.max_torque)
}
