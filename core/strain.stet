// Notices tape that sticks, from how hard the servo has to work.
//
// The torque for tension, friction and acceleration is worked out in advance, so a correction that
// lasts is drag: at the heads, or between layers that won't peel apart.

import ../deck { Deck }
import ../units { Torque }

// Long enough to smooth out the wobble of a reel that's off center.
const smoothing_ticks = 64

// Doubt fades over about as long as the servo takes to recover.
const fading_ticks = 512

// In µN·m.
pub type Doubt = Int where 0 <= it <= 7_000_000_000

// The most drag that doubt can excuse, in mN. Rising drag can pass for inertia, which raises the
// doubt in turn, so without a ceiling a heavy reel could explain away any pull.
pub fn most_excused(deck: Deck) -> Int { max(deck.drag_limit, deck.tension * 3 / 5) }

pub type Strain {
  // The correction, smoothed.
  pub readonly level: Torque = 0,
  // How much correction could be due to error in the estimates.
  pub readonly doubt: Doubt = 0,
}

pub fn Strain.new() -> Strain { Strain {} }

// Once the tape has stopped, the servo has nothing left to recover from.
pub fn Strain.allow_for(edit self, doubt: Doubt, is_stopped: Bool) {
  @doubt = if is_stopped { doubt } else { max(doubt, @doubt * (fading_ticks - 1) / fading_ticks) }
}

// Takes this tick's correction, and returns the smoothed one.
pub fn Strain.smooth(edit self, correction: Torque) -> Torque {
  @level = (@level * (smoothing_ticks - 1) + correction) / smoothing_ticks
  @level
}
