// Weighs a reel, by comparing a change in its torque with the change in its acceleration.
//
// Friction and the tape's drag are unknown, but they're steady while the reel keeps turning one
// way. So they cancel out of a change, though they'd spoil a comparison of the values themselves.
// The counter is too coarse to give an acceleration in one tick, so this works on blocks of ticks,
// and sums the torque twice over to match it with a count.

import ../deck { Deck }
import ../units { Velocity }
import ./odometer { Counts }

const block_ticks = 128

// Below this speed a reel may be held by friction, in µm/s.
const slowest = 10_000

// Changes in the commanded acceleration, in mm/s². A smaller one isn't looked at, and it takes the
// larger to make a reading.
const least_change = 15
const enough_change = 60

// Rounding in the counter is about a twentieth of this.
const enough_counts = 24

// Evidence that hasn't come to a reading after this many windows is dropped.
const most_windows = 32

// What happened to a reel in one tick. The torque is the net of the motor's and the tape's, give or
// take a constant, and the velocity is the commanded one.
pub data Sample { torque: Int, counts: Counts, velocity: Velocity } where torque.abs() <= 4_000_000

// The larger the change of acceleration behind a reading, the less else can have disturbed it.
pub data Weighing { inertia: Int, change: Int }

// The sums of a block's samples. `moment` is the sum of `impulse` as it grew.
data Block { impulse: Int = 0, moment: Int = 0, counts: Int = 0, travel: Int = 0 }

// `effort` is the inertia times `counts`. Both are signed by the way that the command changed.
data Evidence { windows: Int = 0, change: Int = 0, counts: Int = 0, effort: Int = 0 }

pub type Scale {
  // A window is three blocks, and the last is the one that's being filled.
  blocks: [Block; 3] = [Block {}; 3],
  ticks: Int = 0,
  // How many of the window's blocks the reel has kept turning through.
  clean_blocks: Int = 0,
  evidence: Evidence = Evidence {},
} where 0 <= ticks < block_ticks, 0 <= clean_blocks <= 3

pub fn Scale.new() -> Scale { Scale {} }

// Now and then returns a reading of the reel's inertia, less the part that's `known`.
pub fn Scale.read(edit self, deck: Deck, sample: Sample, known: Int) -> Weighing? {
  @blocks[2].add(sample)
  if sample.velocity.abs() < slowest { @clean_blocks = 0 }
  if @ticks + 1 < block_ticks {
    @ticks += 1
    return none
  }

  [first, second, third] = @blocks
  is_clean = @clean_blocks == 3
  @blocks = [second, third, Block {}]
  @ticks = 0
  @clean_blocks = min(@clean_blocks + 1, 3)

  change = (third.travel - 2 * second.travel + first.travel) / (block_ticks * block_ticks)
  if not is_clean or change.abs() < least_change or @evidence.windows >= most_windows {
    return @evidence.conclude()
  }

  counts = third.counts - 2 * second.counts + first.counts
  moment =
    block_ticks * (second.impulse - first.impulse) + third.moment - 2 * second.moment + first.moment

  // 6283 is 2π, times the 1000 that's left over from the units.
  effort = moment * deck.counts_per_turn / 6283 - known * counts
  @evidence.add(change, counts, effort)
  none
}

fn Block.add(edit self, sample: Sample) {
  @impulse += sample.torque
  @moment += @impulse
  @counts += sample.counts
  @travel += sample.velocity
}

fn Evidence.add(edit self, change: Int, counts: Int, effort: Int) {
  @windows += 1
  @change += change.abs()
  @counts += change.sign() * counts
  @effort += change.sign() * effort
}

// Too little evidence is kept, for the next change to add to.
fn Evidence.conclude(edit self) -> Weighing? {
  found = self
  is_enough = found.change >= enough_change and found.counts >= enough_counts
  if is_enough or found.windows >= most_windows { self = Evidence {} }
  if not is_enough { return none }
  Weighing { inertia: found.effort / found.counts, change: found.change }
}
