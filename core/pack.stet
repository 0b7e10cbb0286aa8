// The tape that's wound on a reel, where it ends, and where the reel is full.
//
// How fast the radius changes gives the tape's thickness, and the area between the hub and the
// radius then gives its length. That's done again at every turn, so the estimate is at its best
// near the end, where it matters.

import ../deck { Deck }
import ../fault { Fault }
import ../units { Hub, Radius, max_radius }
import ./gauge { Lap }
import ./motion { Distance, Share, whole_share }
import ./odometer { one_turn }
import ./place { FarPlace, Place }

// The tape is taken to end this far above the hub, which allows for error in the radius. It's
// parked a few layers earlier, so that a small change in the estimate is no emergency. In µm.
const end_depth = 100
const parking_depth = 300

// In the same way, the tape is parked this far below a reel's full radius, in µm.
const parking_headroom = 200

// A reel that's loaded overfull turns once before that's known, and then needs up to four turns to
// stop gently. So it's never too full within this many turns of where it was loaded.
const stopping_turns = 6

// The change of radius that gives a reading of the thickness, in µm.
const thickness_span = 500

// In nm. A reading outside this range came from a roller that slipped.
pub type Thickness = Int where 5000 <= it <= 200_000

// Few tapes are thicker, so until there's a reading the end is estimated to be nearer than it is.
const assumed_thickness = 60_000

// The middle of the usual range, for a forecast that has no safe side to err on.
pub const usual_thickness = 35_000

// π, times the nm² in a µm².
const pi_scaled = 3_141_593

// More than a reel could turn while the tape stays within the range of a Place.
type Turned = Int where -200_000_000_000 <= it <= 200_000_000_000

// As far as a reel can go one way, and where the tape is parked before that. The places are amounts
// wound on, as a Place is. Thin tape may be spliced to thick tape, and then only `sure_share` of
// the way to them is there. Until `is_known`, they're estimated to be nearer than they are.
pub data Ends { end: FarPlace, parking: FarPlace, sure_share: Share, is_known: Bool }

// A radius, and the tape that was wound on when the reel had it.
data Mark { radius: Radius, wound: Int } where -110_000_000_000_000 <= wound <= 110_000_000_000_000

// The radius at which a reel is full. It's more than any hub's least.
pub type Full = Radius where it > 10_000

pub type Pack {
  pub readonly hub: Hub,
  pub readonly full: Full?,
  // The amount that was wound on at the loading.
  pub readonly loaded_at: Place,
  // The reel's counts from the loading to the end of the last lap.
  turned: Turned = 0,
  mark: Mark? = none,
  pub readonly thickness: Thickness? = none,
  // Where the reel runs out, and where it's too full. There's no estimate before the first lap.
  pub readonly ends: Ends? = none,
  pub readonly brim: Ends? = none,
}
  // A measured reel is limited exactly if it has a full radius, and can take back all that it had.
  claim (@brim is not none) == (@full is not none and @ends is not none)
  claim if @brim is some(brim) { @loaded_at <= brim.parking and brim.parking < brim.end }

pub fn Pack.new(hub: Hub, full: Full? = none, loaded_at: Place = 0) -> Pack {
  Pack { hub, full, loaded_at }
}

pub fn Pack.add_lap(edit self, deck: Deck, lap: Lap) fails Fault {
  @turned = Turned.of(@turned + lap.counts) else fail :wrong_size
  here = Mark { radius: lap.radius, wound: lap.wound - lap.length / 2 }
  @read_thickness(here)

  thickness = @thickness else assumed_thickness
  end = here.wound - tape_between(@hub + end_depth, here.radius, thickness)
  parking = here.wound - tape_between(@hub + parking_depth, here.radius, thickness)

  // The radius can't tell a few turns from none, but a tape that was threaded had at least one. So
  // it can always go back to where it was loaded, by the reel's own counter, which doesn't slip.
  inner = min(@hub, lap.radius)
  angle = @turned * one_turn / deck.counts_per_turn + one_turn
  threaded_end = lap.wound - (Place.of(angle * inner) else fail :wrong_size)
  threaded_parking = threaded_end + one_turn * 7 / 8 * inner

  sure_share = min(thickness * whole_share / assumed_thickness, whole_share)
  is_known = @thickness is not none
  @ends = Ends {
    end: min(end, threaded_end),
    parking: min(parking, threaded_parking),
    sure_share,
    is_known,
  }

  full = @full else return
  parked = full - parking_headroom
  @brim = Ends {
    end: max(
      here.wound + tape_between(here.radius, full, thickness),
      @loaded_at + stopping_turns * one_turn * here.radius,
    ),
    parking: max(here.wound + tape_between(here.radius, parked, thickness), @loaded_at),
    sure_share,
    // A reel that's full already has no room, however thick its tape is.
    is_known: is_known or here.radius >= parked,
  }
}

fn Pack.read_thickness(edit self, here: Mark) {
  mark = @mark else here
  if (here.radius - mark.radius).abs() < thickness_span or here.wound == mark.wound {
    @mark = mark
    return
  }

  @mark = here
  reading =
    Thickness.of(ring_area(mark.radius, here.radius) / (here.wound - mark.wound)) else return

  // Spliced tapes differ. Thicker tape means that the end is nearer, so that's believed at once.
  @thickness = max(reading, ((@thickness else reading) * 3 + reading) / 4)
}

// What a radius becomes as this much more tape is wound on, or none if no reel could have it.
pub fn Pack.radius_after(self, radius: Radius, length: Distance, thickness: Thickness) -> Radius? {
  square = radius * radius + length / pi_scaled * thickness
  if @hub * @hub <= square <= max_radius * max_radius { Radius.of(square.isqrt()) } else { none }
}

// In nm. The largest reel of the thinnest tape comes to just over 25 km.
fn tape_between(inner: Radius, outer: Radius, thickness: Thickness) -> Int {
  claim result.abs() <= 26_000_000_000_000

  ring_area(inner, outer) / thickness
}

// In nm², and negative if `outer` is the smaller. Both radii are in µm.
fn ring_area(inner: Radius, outer: Radius) -> Int { (outer * outer - inner * inner) * pi_scaled }

// In g·mm². Tape weighs about 1.4 g/cm³, whatever it's made of, and π/2 times that is 2.2.
pub fn Pack.inertia(self, deck: Deck, radius: Radius) -> Int {
  claim 0 <= result <= 180_000_000

  max(fourth_power(radius) - fourth_power(@hub), 0) * deck.tape_width * 22 / 10_000_000
}

// In mm⁴.
fn fourth_power(radius: Radius) -> Int {
  claim 0 <= result <= 1_600_000_000

  square = radius * radius / 1000
  square * square / 1_000_000
}
