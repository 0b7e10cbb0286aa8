// Gives early warning of tape that sticks while it's going backward at speed.
//
// Then the drag comes out of the right reel's hold on the tape, and soon there's none left. The
// tape can only be eased to a stop if that's foreseen, so far less is excused here than as strain.

import ./strain { Doubt }

const fading_ticks = 128

// The smoothed drag has caught up with a change of acceleration after this long.
const settling_ticks = 150

// Torques are in µN·m.
pub type Drag = Int where -4_000_000_000_000_000 <= it <= 4_000_000_000_000_000

pub type Lookout {
  // What was commanded in the last tick.
  pub readonly acceleration: Int = 0,
  doubt: Doubt = 0,
  // How long that has been commanded for, and the least drag that's been seen with it.
  steady_ticks: Int = 0,
  least_drag: Drag? = none,
} where -10_000 <= acceleration <= 10_000, 0 <= steady_ticks <= settling_ticks

pub fn Lookout.new() -> Lookout { Lookout {} }

// What was seen so far no longer compares with what follows.
pub fn Lookout.restart(edit self) {
  @steady_ticks = 0
  @least_drag = none
}

// How much of the drag that's seen could be error. `unsteady` is the part of `doubt` that comes and
// goes. The rest is inertia, which is steady while the acceleration is, so it's no more than the
// least drag that has been seen with it.
pub fn Lookout.excuse(
  edit self,
  acceleration: Int,
  drag: Drag,
  doubt: Doubt,
  unsteady: Doubt,
) -> Int {
  require acceleration.abs() <= 10_000

  if acceleration != @acceleration { @restart() }
  @acceleration = acceleration
  @doubt = max(doubt, @doubt * (fading_ticks - 1) / fading_ticks)
  if @steady_ticks < settling_ticks {
    @steady_ticks += 1
    return @doubt
  }

  least = min(@least_drag else drag, drag)
  @least_drag = least
  min(@doubt, least + unsteady)
}
