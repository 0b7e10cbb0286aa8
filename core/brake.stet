// Stops both reels by their own counters, for when the roller and the arm can't be trusted.
//
// The tape may have parted, or may only be slack. If the reel that pays out stopped first, the
// other would snatch up the slack and snap the tape. So the reel that winds on sets the pace, and
// the one that pays out trails just behind it.

import ../deck { Deck, Torques }
import ../units { Torque }
import ./body { Body }

// The deceleration for each unit of unwanted speed, per second.
const gain = 32

// How fast a reel's rim moves, in µm/s. It's positive as tape winds on.
pub type RimSpeed = Int where -20_000_000_000 <= it <= 20_000_000_000

// Whether a motor does nothing, or else works against its own reel's movement.
pub spec fn only_brakes(torque: Int, speed: Int) -> Bool {
  torque == 0 or (torque > 0 and speed < 0) or (torque < 0 and speed > 0)
}

pub fn brake(
  deck: Deck,
  left: Body,
  left_speed: RimSpeed,
  right: Body,
  right_speed: RimSpeed,
) -> Torques {
  claim only_brakes(result.left, left_speed) and only_brakes(result.right, right_speed)
  claim max(result.left.abs(), result.right.abs()) <= deck.max_torque

  pace = min(left.hardest_braking, right.hardest_braking)
  Torques {
    left: brake_one(deck, left, left_speed, right_speed, pace),
    right: brake_one(deck, right, right_speed, left_speed, pace),
  }
}

fn brake_one(deck: Deck, body: Body, speed: RimSpeed, other_speed: RimSpeed, pace: Int) -> Torque {
  require 0 <= pace <= 31_000_000

  if speed > 0 {
    tightening = max(speed + other_speed, 0)
    deceleration = min(speed * gain / 1000, pace + tightening * gain / 1000)
    -min(body.torque_for(deceleration), deck.max_torque)
  } else {
    spilling = max(-speed - max(other_speed, 0), 0)
    min(body.torque_for(spilling * gain / 1000), deck.max_torque)
  }
}

// It makes no difference which side the heavier reel is on.
pub proof fn brakes_alike(deck: Deck, a: Body, a_speed: RimSpeed, b: Body, b_speed: RimSpeed) {
  claim brake(deck, a, a_speed, b, b_speed).left == brake(deck, b, b_speed, a, a_speed).right
}
