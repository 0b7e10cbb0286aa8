// Measures a reel's radius, by comparing the tape that it winds with how far it turns.
//
// A reel that's off center seems larger on one side, so only a whole turn counts as a measurement.
// Until then there are rough readings, which are good enough to work out a torque.

import ../deck { Deck }
import ../fault { Fault }
import ../units { Hub, Radius, max_radius }
import ./odometer { Counts, one_turn_finely }
import ./place { Place }

// The tape that gives the first rough reading, in nm. Each later one waits for twice as much.
const first_rough_length = 8_000_000

// The same while the tape is being loaded, when a poor reading is better than none. The tape's
// stretch can put this one out by a tenth.
const loading_length = 2_000_000

// More tape than goes once around the largest reel, in nm.
const longest_lap = 1_300_000_000

type LapLength = Int where -longest_lap < it < longest_lap
type LapCounts = Int where -100_000 < it < 100_000

// A whole turn of a reel, and the little that it went on in the same tick. `length` and `counts`
// are negative if it paid out, and `wound` is where it ended.
pub data Lap { radius: Radius, length: LapLength, counts: LapCounts, wound: Place }

// What a tick may show of the radius.
pub type Sizing = rough(Radius) | measured(Lap)

pub type Gauge {
  // The tape that had been wound on when this lap began, and the counts since then.
  start: Place,
  pub readonly counts: Int = 0,
  // There are no more rough readings once this is `longest_lap`.
  rough_length: Int = first_rough_length,
} where -65_536 < counts < 65_536, 0 < rough_length <= longest_lap

pub fn Gauge.new(wound: Place) -> Gauge { Gauge { start: wound } }

pub fn Gauge.loading(wound: Place) -> Gauge { Gauge { start: wound, rough_length: loading_length } }

// Whether enough tape has moved since the loading for a reading, even one that wasn't believed.
pub fn Gauge.has_moved(self) -> Bool { @rough_length > loading_length }

// Takes the tape that the reel has wound on by now, and its counts in this tick.
pub fn Gauge.read(edit self, deck: Deck, hub: Hub, wound: Place, counts: Counts) -> Sizing?
    fails Fault {
  claim if succeeds {
    (result is some(:measured(_))) == ((old @counts + counts).abs() >= deck.counts_per_turn)
  }

  length = LapLength.of(wound - @start) else fail :wrong_size
  turned = @counts + counts
  if turned.abs() >= deck.counts_per_turn {
    radius = radius_from(deck, hub, length, turned) else fail :wrong_size
    self = Gauge { start: wound, rough_length: longest_lap }
    return :measured(Lap { radius, length, counts: turned, wound })
  }

  @counts = turned
  if length.abs() < @rough_length { return none }
  @rough_length = min(@rough_length * 2, longest_lap)
  :rough(try radius_from(deck, hub, length, turned))
}

// Returns none if no reel on this hub could be that size. A roller that slips makes a reel seem
// smaller, so a little less than the hub is believed.
fn radius_from(deck: Deck, hub: Hub, length: LapLength, counts: LapCounts) -> Radius? {
  if counts == 0 { return none }

  radius = length * deck.counts_per_turn * 1000 / (counts * one_turn_finely)
  if hub * 7 / 8 <= radius <= max_radius { radius } else { none }
}
