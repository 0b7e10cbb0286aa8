// A reel's inertia as it has been weighed so far, and how far that may be out.
//
// Until the reel is weighed, its flanges are assumed to be the usual ones for its hub. After that,
// `worst_error` says how far out the weighing could be, and it has two uses:
// - `safe_acceleration` holds the tape back, so that even the worst error can't pass for drag.
// - `likely_error` is a smaller figure, which margin.stet allows for in looking for drag.

import ../deck { Deck }
import ../fault { Fault }
import ../units { Acceleration, Hub, Inertia }
import ./body { Body }
import ./scale { Sample, Scale, Weighing }
import ./strain { most_excused }

// An acceleration that any reel can follow before it has been weighed, in mm/s².
const gentle_acceleration = 100

// Real flanges come within this many times of the usual ones for their hub, either way.
const flange_spread = 4

// A weighing that finds over this many times the usual flanges may be mostly wobble.
const unusual_multiple = 3

// A weighing is thrown away if the drag changes by more than this in one of the scale's blocks, in
// mN. Taking that for inertia would hide the drag in the torque that's worked out in advance.
const most_drift = 40

// It's also thrown away if the reel showed under one part in this many of the commanded change.
const least_shown_parts = 4

// The weighings so far keep this much of their say at each new one.
const kept_percent = 75

// At its worst, a reel's wobble upsets a weighing as the tension would on this lever, in mm.
const wobble_lever = 2

// What's usually left of that in the estimate is the tension on one part in this many of a mm.
const wobble_left_parts = 3

// The tape's own weight is known to one part in this many.
const tape_weight_parts = 16

// A weighing is seldom out by more than this much of its worst error.
const likely_percent = 60

// The likely error also has this many times the wobble, or the flanges while they're only assumed.
const likely_multiple = 2

const max_bare_inertia = 800_000_000
const max_error = 2_000_000_000

type BareInertia = Inertia where it <= max_bare_inertia
type Flanges = Int where 0 <= it <= 20_000_000
type Basis = Int where 0 <= it <= 30_000_000
type InertiaError = Int where 0 <= it <= max_error
type TorqueError = Int where 0 <= it <= 200_000_000

pub type Weight {
  // The inertia of the motor and the empty reel.
  pub readonly bare: BareInertia,
  usual_flanges: Flanges,
  scale: Scale = Scale.new(),
  // The changes of acceleration that the weighing rests on, in mm/s². It's 0 until there's one.
  basis: Basis = 0,
  worst_error: InertiaError = 0,
  // These follow from the rest. They take divisions, so `refit` works them out, and not each tick.
  pub readonly safe_acceleration: Acceleration = gentle_acceleration,
  // In the torque for 1 m/s².
  pub readonly likely_error: TorqueError = 0,
}

// A motor with no reel on it.
pub fn Weight.least(deck: Deck) -> Weight { Weight { bare: deck.rotor_inertia, usual_flanges: 0 } }

pub fn Weight.usual(deck: Deck, hub: Hub) -> Weight {
  hub_mm = hub / 1000
  usual_flanges = hub_mm * hub_mm * hub_mm * hub_mm / 5
  Weight { bare: deck.rotor_inertia + usual_flanges, usual_flanges }
}

pub fn Weight.is_weighed(self) -> Bool { @basis > 0 }

// Takes one tick's sample. Returns whether `bare` has been revised, and so needs a new body.
pub fn Weight.read(edit self, deck: Deck, body: Body, sample: Sample) -> Bool fails Fault {
  of_tape = body.inertia - @bare
  weighing = @scale.read(deck, sample, of_tape, @bare + @heaviest(deck, body)) else return false
  if weighing.drift.abs() > most_drift * body.radius / 1000 { return false }

  // A reel's wobble can cancel the commanded change, and then it's all that the weighing shows.
  if weighing.real_change(deck, body.radius) < weighing.change / least_shown_parts { return false }
  @blend_in(deck, body, weighing)
}

fn Weight.blend_in(edit self, deck: Deck, body: Body, weighing: Weighing) -> Bool fails Fault {
  // A change in the tape's drag can pass for inertia, so no one weighing is trusted to do more than
  // double or halve the total. The reel counts as weighed once one falls in that range.
  inertia = @less_wobble(deck, body, weighing)
  believed = inertia.clamp(@bare - body.inertia / 2, @bare + body.inertia)

  // If this weighing or those so far could be too far out for full acceleration, the surer is kept.
  error = (body.inertia + max(believed - @bare, 0)) * weighing.error() / 1000
  safe = acceleration_within(deck, body, error)
  if @is_weighed() and safe < @safe_acceleration { return false }
  earlier = if safe > @safe_acceleration { 0 } else { @basis }

  total = earlier + weighing.change
  blended = (@bare * earlier + believed * weighing.change) / total
  @bare = BareInertia.of(max(blended, deck.rotor_inertia)) else fail :too_heavy
  if believed == inertia {
    @basis = total * kept_percent / 100
    @worst_error = (@worst_error * earlier + error * weighing.change) / total
  }

  true
}

// A reel that's off center takes a torque that rises and falls once a turn. At a gentle
// acceleration, that can pass for more inertia than a light reel has. So there a weighing that's
// unusual for the hub is brought back, by as much as the wobble could explain.
fn Weight.less_wobble(self, deck: Deck, body: Body, weighing: Weighing) -> Int {
  upset = deck.tension * wobble_lever * body.radius
  if upset / weighing.change < @usual_flanges { return weighing.inertia }

  // The wobble also speeds and slows the reel, so it counts against the real change.
  wobble = upset / min(weighing.change, weighing.real_change(deck, body.radius))
  usual = weighing.inertia.clamp(
    deck.rotor_inertia + @usual_flanges / flange_spread,
    deck.rotor_inertia + @usual_flanges * unusual_multiple,
  )

  if weighing.inertia > usual {
    max(weighing.inertia - wobble, usual)
  } else {
    min(weighing.inertia + wobble, usual)
  }
}

// Takes the reel's new body, in which the tape's inertia has changed by this much. A reel that was
// weighed full can be far out once it's empty, since most of it was tape then.
pub fn Weight.refit(edit self, deck: Deck, body: Body, tape_change: Int) {
  require 0 <= tape_change <= 180_000_000

  @worst_error = min(@worst_error + tape_change / tape_weight_parts, max_error)
  if @is_weighed() {
    @safe_acceleration = acceleration_within(deck, body, @worst_error)
    of_weighing = @worst_error * likely_percent / 100 * 1000 / body.radius
    @likely_error = of_weighing + likely_multiple * @wobble_error(deck, 1000)
  } else {
    of_flanges = likely_multiple * @assumed_flanges(deck) * 1000 / body.radius
    @likely_error = max(of_flanges, deck.tension * 1000 / gentle_acceleration)
  }
}

// The acceleration at which this error in the inertia would take all the drag that can be excused.
fn acceleration_within(deck: Deck, body: Body, error: InertiaError) -> Acceleration {
  limit = most_excused(deck) * body.radius * body.radius / 1000 / max(error, 1)
  min(max(limit, gentle_acceleration), min(body.acceleration_limit, deck.max_acceleration))
}

// A weighing that rests on a gentle acceleration still has some of the reel's wobble in it. This is
// how far that puts out the torque for an acceleration.
pub fn Weight.wobble_error(self, deck: Deck, acceleration: Acceleration) -> Int {
  require @is_weighed()

  deck.tension * acceleration / (wobble_left_parts * @basis)
}

// The inertia that's only been assumed. What a weighing has added to the usual isn't an assumption.
pub fn Weight.assumed_flanges(self, deck: Deck) -> Flanges {
  if @is_weighed() { 0 } else { (@bare - deck.rotor_inertia).clamp(0, @usual_flanges) }
}

// The most inertia that the reel could have, if its flanges are only assumed.
pub fn Weight.heaviest(self, deck: Deck, body: Body) -> Int {
  body.inertia + (flange_spread - 1) * @assumed_flanges(deck)
}

// What this body can be asked to follow, in mm/s², once any poor weighing has been done again.
pub fn Weight.limit_for(self, body: Body) -> Int {
  if @is_weighed() {
    body.acceleration_limit
  } else {
    min(body.acceleration_limit, gentle_acceleration)
  }
}
