// Weighs a reel, by comparing a change in its torque with the change in its acceleration.
//
// Friction and the tape's drag are unknown, but they're steady while the reel keeps turning one
// way. So they cancel out of a change, though they'd spoil a comparison of the values themselves.
// The counter is too coarse to give an acceleration in one tick, so this works on blocks of ticks,
// and sums the torque twice over to match it with a count.

import ../deck { Deck }
import ../units { Radius, Velocity, max_speed }
import ./odometer { Counts, one_turn }

const block_ticks = 128

// Below this speed a reel may be held by friction, in µm/s.
const slowest = 10_000

// Changes in the commanded acceleration, in mm/s². A smaller one isn't looked at, and it takes the
// larger to make a reading.
const least_change = 15
const enough_change = 60

// Rounding in the counter is about a twentieth of this.
const enough_counts = 24

// Rounding and wobble can put a window's counts out by this many.
const most_miscount = 4

// Evidence that hasn't come to a reading after this many windows is dropped.
const most_windows = 32

// What happened to a reel in one tick. The torque is the net of the motor's and the tape's, give or
// take a constant, and the velocity is the commanded one.
pub data Sample { torque: Int, counts: Counts, velocity: Velocity }
  where -4_000_000 <= torque <= 4_000_000

// The larger the change of acceleration behind a reading, the less else can have disturbed it.
// `drift` is how much the drag changed in a block just afterward, in µN·m, or 0 if the reel
// stopped. `change` was commanded, and `counts` is what the reel's counter showed of it.
pub data Weighing { inertia: Int, change: Int, counts: Int, windows: Int, drift: Int = 0 }
  where enough_change <= change <= 10_000_000,
    enough_counts <= counts <= 600_000_000,
    0 <= windows <= most_windows

// How far the reading could be out, in thousandths. The windows' errors add up, even when a reel's
// wobble makes their counts cancel.
pub fn Weighing.error(self) -> Int { min(1000 * most_miscount * @windows / @counts, 1000) }

// The change of acceleration that the reel really had, in mm/s².
pub fn Weighing.real_change(self, deck: Deck, radius: Radius) -> Int {
  max(@counts * radius * one_turn / (deck.counts_per_turn * block_ticks * block_ticks), 1)
}

// The sums of a block's samples. `moment` is the sum of `impulse` as it grew.
data Block { ticks: Int = 0, impulse: Int = 0, moment: Int = 0, counts: Int = 0, travel: Int = 0 }
  where 0 <= ticks <= block_ticks,
    -4_000_000 * ticks <= impulse <= 4_000_000 * ticks,
    -512_000_000 * ticks <= moment <= 512_000_000 * ticks,
    -32_768 * ticks <= counts <= 32_768 * ticks,
    -max_speed * ticks <= travel <= max_speed * ticks

// `effort` is the inertia times `counts`. Both are signed by the way that the command changed.
data Evidence { windows: Int = 0, change: Int = 0, counts: Int = 0, effort: Int = 0 }
  where 0 <= windows <= most_windows,
    0 <= change <= 312_500 * windows,
    -17_000_000 * windows <= counts <= 17_000_000 * windows,
    -20_000_000_000_000_000 * windows <= effort <= 20_000_000_000_000_000 * windows

pub type Scale {
  // A window is three blocks, and the third is the one that's being filled.
  first: Block = Block {},
  second: Block = Block {},
  third: Block = Block {},
  // How many of the window's blocks the reel has kept turning through.
  clean_blocks: Int = 0,
  evidence: Evidence = Evidence {},
} where third.ticks < block_ticks, 0 <= clean_blocks <= 3

pub fn Scale.new() -> Scale { Scale {} }

// Now and then returns a reading of the reel's inertia, less the part that's `known`.
pub fn Scale.read(edit self, deck: Deck, sample: Sample, known: Int, heaviest: Int) -> Weighing? {
  require -1_000_000_000 <= known <= 1_000_000_000, 0 <= heaviest <= 5_000_000_000

  third = @third.plus(sample)
  if sample.velocity.abs() < slowest { @clean_blocks = 0 }
  if third.ticks < block_ticks {
    @third = third
    return none
  }

  second = replace(edit @second, third)
  first = replace(edit @first, second)
  is_clean = @clean_blocks == 3
  @third = Block {}
  @clean_blocks = min(@clean_blocks + 1, 3)
  if not is_clean { return @evidence.conclude() }

  change = (third.travel - 2 * second.travel + first.travel) / (block_ticks * block_ticks)
  counts = third.counts - 2 * second.counts + first.counts
  moment =
    block_ticks * (second.impulse - first.impulse) + third.moment - 2 * second.moment + first.moment

  effort = moment * deck.counts_per_turn / one_turn - known * counts
  if change.abs() < least_change or @evidence.windows >= most_windows {
    reading = try @evidence.conclude()

    // What the reading can't explain of the window that follows it is a change in the drag. A wild
    // reading could explain anything by the counter's rounding, so it gets no more than `heaviest`.
    unexplained = effort - reading.inertia.clamp(0, heaviest) * counts
    drift = unexplained / (block_ticks * block_ticks) * one_turn / deck.counts_per_turn
    return Weighing { ..reading, drift }
  }

  @evidence = Evidence {
    windows: @evidence.windows + 1,
    change: @evidence.change + change.abs(),
    counts: @evidence.counts + if change > 0 { counts } else { -counts },
    effort: @evidence.effort + if change > 0 { effort } else { -effort },
  }

  none
}

fn Block.plus(self, sample: Sample) -> Block {
  require @ticks < block_ticks

  impulse = @impulse + sample.torque
  Block {
    ticks: @ticks + 1,
    impulse,
    moment: @moment + impulse,
    counts: @counts + sample.counts,
    travel: @travel + sample.velocity,
  }
}

// Too little evidence is kept, for the next change to add to.
fn Evidence.conclude(edit self) -> Weighing? {
  found = self
  is_enough = found.change >= enough_change and found.counts >= enough_counts
  if is_enough or found.windows >= most_windows { self = Evidence {} }
  if not is_enough { return none }
  Weighing {
    inertia: found.effort / found.counts,
    change: found.change,
    counts: found.counts,
    windows: found.windows,
  }
}
