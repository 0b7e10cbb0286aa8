// The shapes that a place on the tape takes, and the only conversions between them.
//
//                Unit   Numbered as              Narrow     Wide
//   To a caller  µm     the counter is set now   Position   Reading
//   Inside       nm     the tape was loaded      Place      FarPlace
//
// A command's Position becomes a FarPlace as it's taken, and what's reported becomes a Reading on
// its way out. So the motion, the estimates and the commands never see the counter being set.

import ../units { Position }

const nm_per_um = 1000

// Where the tape can be. The tape that a reel has wound on is a Place too, which for the left reel
// runs the other way.
pub type Place = Int where -100_000_000_000_000 <= it <= 100_000_000_000_000

// A place that the tape may never get to, such as an estimated end or one that was asked for.
pub type FarPlace = Int where -210_000_000_000_000 <= it <= 210_000_000_000_000

// No command can ask for more than this, which leaves room in a FarPlace for a passage's run-up.
pub const farthest_asked = 200_000_000_000_000

// What setting the counter has added to its readings, in µm.
pub type Numbering { pub readonly offset: Offset }

// The most that a Position and a Place can differ by.
type Offset = Int where -150_000_000_000 <= it <= 150_000_000_000

pub fn Numbering.as_loaded() -> Numbering { Numbering { offset: 0 } }

// The numbering in which the counter reads `position` at this place.
pub fn Numbering.with_reading(position: Position, place: Place) -> Numbering {
  Numbering { offset: position - place / nm_per_um }
}

pub fn Numbering.place(self, position: Position) -> FarPlace {
  claim result.abs() <= farthest_asked

  (position - @offset) * nm_per_um
}

// This takes any Int, since the counter keeps counting after a fault.
pub fn Numbering.reading(self, place: Int) -> Int { place / nm_per_um + @offset }

// Drops the part of a µm that the counter doesn't show.
pub fn as_shown(place: Int) -> Int { place / nm_per_um * nm_per_um }
