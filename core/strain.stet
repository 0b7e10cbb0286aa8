// Notices tape that sticks, from how hard the servo has to work.
//
// The torque for tension, friction and acceleration is worked out in advance, so a correction that
// lasts is drag: at the heads, or between layers that won't peel apart.

import ../deck { Deck }
import ../units { Torque }

// A value is smoothed twice over, each time for this long, which takes out a counter's rounding.
const smoothing_ticks = 30

// A margin fades over about as long as the servo takes to recover.
const fading_ticks = 512

// Torque that's put down to error in the estimates, in µN·m.
pub type Margin = Int where 0 <= it <= 7_000_000_000

// The most drag that a margin can excuse, in mN. Rising drag can pass for inertia, which raises the
// margin in turn, so without a ceiling a heavy reel could explain away any pull.
pub fn most_excused(deck: Deck) -> Int { max(deck.drag_limit, deck.tension * 3 / 5) }

// A torque or an acceleration that's being smoothed.
type Level = Int where -most_level <= it <= most_level

const most_level = 30_000_000_000

// Both are times `smoothing_ticks`, so that rounding loses less than 1.
data Smoothed { once: Sum = 0, twice: Sum = 0 }

type Sum = Int where -most_level * smoothing_ticks <= it <= most_level * smoothing_ticks

fn Smoothed.add(edit self, level: Level) -> Level {
  @once = @once * (smoothing_ticks - 1) / smoothing_ticks + level
  @twice = (@twice * (smoothing_ticks - 1) + @once) / smoothing_ticks
  @value()
}

fn Smoothed.value(self) -> Level { @twice / smoothing_ticks }

pub type Strain {
  smoothed_correction: Smoothed = Smoothed {},
  // How much faster the reel is speeding up than was commanded, in mm/s².
  smoothed_swing: Smoothed = Smoothed {},
  // The part of the smoothed correction that reaches the tape.
  pub readonly level: Level = 0,
  // The largest margin of late, as it fades.
  pub readonly margin: Margin = 0,
}

pub fn Strain.new() -> Strain { Strain {} }

// Once the tape has stopped, the servo has nothing left to recover from.
pub fn Strain.allow_for(edit self, margin: Margin, is_stopped: Bool) {
  @margin = if is_stopped {
    margin
  } else {
    max(margin, @margin * (fading_ticks - 1) / fading_ticks)
  }
}

// The smoothed values, as they stand.
pub fn Strain.correction(self) -> Level { @smoothed_correction.value() }
pub fn Strain.swing(self) -> Level { @smoothed_swing.value() }

pub fn Strain.smooth_swing(edit self, acceleration: Level) -> Level {
  @smoothed_swing.add(acceleration)
}

// Takes this tick's correction, and returns the smoothed one less the torque that swings the reel.
pub fn Strain.smooth(edit self, correction: Torque, swinging: Level) -> Level {
  smoothed = @smoothed_correction.add(correction)

  // The swing only ever explains a correction, so a coarse counter can't add to one.
  @level = smoothed - swinging.clamp(min(smoothed, 0), max(smoothed, 0))
  @level
}
