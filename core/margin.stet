// How much of a reel's extra torque is put down to its estimates, and not to tape that sticks.
//
// An error is how far one estimate may be out. The radius's is here, and the inertia's are in
// weight.stet. A margin is the torque that's excused for those errors, and there are two:
// - `strain_margin` is for either reel at any time. It's generous, since the servo overshoots.
// - `lookout_margin` is for the right reel in a rewind. It's tight, since that can't wait.

part of reel

// A rough radius can be a tenth out, and it takes both the tension and the drag with it. That comes
// to one part in this many of the tension.
const rough_parts = 6

// The servo strays by one part in this many of the torque for an acceleration.
const straying_parts = 4

// If the flanges are heavier than was assumed, the servo overshoots too. This many times their
// torque allows for both.
const unweighed_multiple = 6

// A reel that's off center keeps the servo working, by 1 mm/s² for each of this many µm/s. The most
// is what's left of that after smoothing, at winding speeds, in mm/s².
const speed_per_wobble = 8192
const most_wobble = 128

// The counter's rounding leaves 1 mm/s² after smoothing, for each of this many nm in a count.
const length_per_rounding = 1200

// A motor is a tick or two late with a change of acceleration, which shows as one part in this many
// of the change after smoothing.
const lateness_parts = 32

// How far the torque that's worked out in advance could be out.
fn Reel.strain_margin(self, deck: Deck, demand: Demand) -> Margin {
  if not @is_settled and not @is_sized { return (fullest - 1) * deck.tension * @pack.hub / 1000 }

  // A creep isn't commanded, so nothing is worked out in advance to set the reel moving.
  if @is_settled and @stage() is :creeping(_) { return @most_margin(deck) / 2 }

  acceleration = demand.acceleration.abs()
  straying = @body.torque_for(acceleration / straying_parts + wobble_at(demand.velocity))

  // Most ticks end here, which saves a division.
  if acceleration == 0 { return @radius_error(deck) + straying }

  if @is_weighed() {
    @radius_error(deck) + max(straying, @weight.wobble_error(deck, acceleration))
  } else {
    flanges = unweighed_multiple * @weight.assumed_flanges(deck) * acceleration / @body.radius
    @radius_error(deck) + straying + flanges
  }
}

// What's added to the drag limit. It's the strain's margin as that fades, up to a ceiling.
fn Reel.excused(self, deck: Deck) -> Margin {
  if @is_settled { min(@strain.margin, @most_margin(deck)) } else { @strain.margin }
}

fn Reel.most_margin(self, deck: Deck) -> Margin { most_excused(deck) * @body.radius / 1000 }

// `unsteady` is the part of the whole that comes and goes. The rest is from the inertia, so it's
// steady while the acceleration is.
pub data LookoutMargin { whole: Margin, unsteady: Margin }

// How far `felt_strain` could be out. That's the torque which really reaches the tape, so nothing
// has to be allowed for the servo. `before` is the acceleration that was commanded a tick ago.
pub fn Reel.lookout_margin(
  self,
  deck: Deck,
  acceleration: SpeedChange,
  before: SpeedChange,
) -> LookoutMargin {
  rounding = @body.torque_for(@body.count_length / length_per_rounding)
  wobble = @weight.likely_error * min(@strain.swing().abs(), most_wobble) / 1000
  unsteady = @radius_error(deck) + rounding + wobble

  lateness = @body.torque_for((acceleration - before).abs() / lateness_parts)
  inertia = @weight.likely_error * acceleration.abs() / 1000
  LookoutMargin { whole: unsteady + lateness + inertia, unsteady }
}

// As a torque.
fn Reel.radius_error(self, deck: Deck) -> Int {
  if @is_measured() { 0 } else { deck.tension * @body.radius / 1000 / rough_parts }
}

// In mm/s².
fn wobble_at(velocity: Velocity) -> Int { min(velocity.abs() / speed_per_wobble, most_wobble) }
