// Gives early warning of tape that sticks while it's going backward at speed.
//
// Then the drag comes out of the right reel's hold on the tape, and soon there's none left. The
// tape can only be eased to a stop if that's foreseen, and the reel's strain would show it too
// late. So there are three more signs, and a tick looks for each as soon as it has what that takes:
// - `is_spilling` needs only the sensors, so it comes before they can mislead the estimates.
// - `is_pushed` tells why there's suddenly no room, once the course has been steered.
// - `Lookout.watch` goes by the reel's torque, so it comes last. It's usually the first to warn.

import ../deck { Deck }
import ../fault { Fault }
import ../units { Velocity }
import ./arm { Slack }
import ./odometer { Travel }
import ./reel { Demand, LookoutMargin, Reel, SpeedChange }
import ./strain { Margin }

// Slower tape stops before the arm can reach the end of its travel, in µm/s.
const lookout_speed = 200_000

// Wobble and rounding can put a reel's speed this far from the roller's, in µm/s.
const most_flutter = 40_000

// It can also be out by one part in this many. A roller can slip by a few percent, and a rough
// radius can be a tenth out.
const measured_speed_parts = 24
const rough_speed_parts = 6

// The margin is at least one part in this many of the drag limit, until less drag has been seen.
const least_margin_parts = 3

// Whatever has been seen, one part in this many of the motor's friction is excused.
const friction_parts = 2

const fading_ticks = 128

// The smoothed drag has caught up with a change of acceleration after this long.
const settling_ticks = 150

// In µN·m.
type Drag = Int where -4_000_000_000_000_000 <= it <= 4_000_000_000_000_000

pub type Lookout {
  // What was commanded in the last tick.
  acceleration: SpeedChange = 0,
  // The largest margin of late, as it fades.
  margin: Margin = 0,
  // How long that acceleration has lasted, and the least drag that's been seen with it.
  steady_ticks: Int = 0,
  least_drag: Drag? = none,
} where 0 <= steady_ticks <= settling_ticks

pub fn Lookout.new() -> Lookout { Lookout {} }

// Whether the reel pays out faster than the roller goes, which needs no inertia to tell. Tape that
// has parted spills too, but then the arm is falling.
pub fn is_spilling(right: Reel, velocity: Velocity, tape_speed: Travel, slack: Slack) -> Bool {
  if not is_fast_rewind(velocity) or slack >= 0 { return false }
  error = if right.is_measured() {
    -velocity / measured_speed_parts
  } else {
    -velocity / rough_speed_parts
  }

  tape_speed - right.tachometer.rough_rim_speed(right.body) > most_flutter + error
}

// Whether it takes more than the drag limit to make the reel pay out, with no margin at all. A reel
// that pays out slack seems emptier than it is.
pub fn is_pushed(right: Reel, deck: Deck) -> Bool {
  right.is_weighed() and -right.strain.level > right.drag_limit(deck) + deck.friction
}

// Takes each tick in which the commanded direction is backward, once the reel has been driven.
pub fn Lookout.watch(edit self, deck: Deck, right: Reel, demand: Demand) fails Fault {
  drag = -right.felt_strain()
  limit = right.drag_limit(deck)
  margin = right.lookout_margin(deck, demand.acceleration, before: @acceleration)
  excused = @excuse(demand.acceleration, drag, margin, least: limit / least_margin_parts)
  if not is_fast_rewind(demand.velocity) {
    @restart()
  } else if drag > limit + max(excused, deck.friction / friction_parts) {
    fail :stuck
  }
}

// What was seen so far no longer compares with what follows.
pub fn Lookout.restart(edit self) {
  @steady_ticks = 0
  @least_drag = none
}

fn is_fast_rewind(velocity: Velocity) -> Bool { velocity < -lookout_speed }

// How much of the drag that's seen could be error. An error in the inertia is steady while the
// acceleration is, so it's no more than the least drag that has been seen with that.
fn Lookout.excuse(
  edit self,
  acceleration: SpeedChange,
  drag: Drag,
  margin: LookoutMargin,
  least: Margin,
) -> Int {
  if acceleration != @acceleration { @restart() }
  @acceleration = acceleration
  @margin = max(max(margin.whole, least), @margin * (fading_ticks - 1) / fading_ticks)
  if @steady_ticks < settling_ticks {
    @steady_ticks += 1
    return @margin
  }

  least_drag = min(@least_drag else drag, drag)
  @least_drag = least_drag
  min(@margin, least_drag + margin.unsteady)
}
