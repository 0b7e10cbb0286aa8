// How fast a reel is turning, by its own counter.

import ../deck { Deck }
import ./body { Body }
import ./brake { RimSpeed }
import ./odometer { Counts, one_turn }

const spin_scale = 1024

// A counter that flickers gives half of this spin.
const least_spin = spin_scale / 4

pub type Tachometer {
  // Counts per tick, smoothed over about 8 ticks, times `spin_scale`.
  pub readonly spin: Spin = 0,
  // The counts in the last tick, and how many more that was than in the tick before.
  counts: Counts = 0,
  surge: Surge = 0,
}

type Spin = Int where -32_768 * spin_scale <= it <= 32_768 * spin_scale
type Surge = Int where -65_535 <= it <= 65_535

pub fn Tachometer.new() -> Tachometer { Tachometer {} }

pub fn Tachometer.read(edit self, counts: Counts) {
  @spin = (@spin * 7 + counts * spin_scale) / 8
  @surge = counts - @counts
  @counts = counts
}

// The way that the reel is turning, or 0 if that could be a flicker.
pub fn Tachometer.way(self) -> Int {
  if @spin.abs() < least_spin { 0 } else { @spin.sign() }
}

pub fn Tachometer.rim_speed(self, deck: Deck, body: Body) -> RimSpeed {
  @spin * body.radius * one_turn / (deck.counts_per_turn * spin_scale)
}

// Nearly the same, without the division.
pub fn Tachometer.rough_rim_speed(self, body: Body) -> Int {
  @spin * body.count_length / spin_scale
}

// In mm/s², and not smoothed at all.
pub fn Tachometer.rim_acceleration(self, body: Body) -> Int { @surge * body.count_length }
