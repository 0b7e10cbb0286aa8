// All that the driver knows about one reel, and how it learns that. The parts work out the reel's
// torque, and how much of it is excused.

part drive, margin

import ../deck { Deck }
import ../fault { Fault }
import ../units { Direction, Radius, Torque, Velocity, max_radius }
import ./arm { Tension }
import ./body { Body }
import ./brake { RimSpeed }
import ./easing { Side }
import ./gauge { Gauge }
import ./motion { Distance }
import ./odometer { Counts, Travel, reel_tolerance }
import ./pack { Pack, Thickness }
import ./place { Place }
import ./scale { Sample }
import ./servo { Aim, Creep, Pace, Servo, Shortfall, Sign, Stage, full_pace }
import ./strain { Margin, Strain, most_excused }
import ./tachometer { Tachometer }
import ./weight { Weight }

// What's assumed of a reel that nobody has described, in µm.
const unknown_radius = 20_000

// No reel holds tape out to more than this many times the radius of its hub.
const fullest = 4

pub type Reel {
  pub readonly pack: Pack,
  weight: Weight,
  pub readonly body: Body,
  pub readonly tachometer: Tachometer = Tachometer.new(),
  pub readonly is_settled: Bool = false,
  // Whether the gauge gave a radius as the tape was loaded.
  is_sized: Bool = false,
  // Whether it has turned since the loading, which shows that nobody is holding it.
  pub readonly is_free: Bool = false,
  gauge: Gauge = Gauge.new(0),
  servo: Servo = Servo.new(0),
  pub readonly strain: Strain = Strain.new(),
  // What the motor was last asked for.
  torque: Torque = 0,
  // The way that the reel last turned under the brake, or 0 if it hasn't yet.
  braked_way: Sign = 0,
}

// The turntable may be bare, so this has the least inertia that it could. Braking for a heavier one
// would make a bare motor oscillate.
pub fn Reel.unknown(deck: Deck) -> Reel {
  weight = Weight.least(deck)
  Reel { pack: Pack.new(unknown_radius), weight, body: Body.new(deck, unknown_radius, weight.bare) }
}

pub fn Reel.forget(edit self, deck: Deck) {
  self = Reel { ..Reel.unknown(deck), tachometer: @tachometer }
}

// A reel that's just been loaded. It's assumed to be empty, since that can only make the first
// tension too low.
pub fn Reel.loaded(deck: Deck, take pack: Pack, wound: Place, shortfall: Shortfall) -> Reel {
  weight = Weight.usual(deck, pack.hub)
  Reel {
    pack,
    weight,
    body: Body.new(deck, pack.hub, weight.bare),
    gauge: Gauge.loading(wound),
    servo: Servo.new(shortfall),
  }
}

// Takes a first radius from the little that the reel turns as the tape settles. One that's too
// large is left for `settle` to refuse, since it may come from an arm that's collapsing.
pub fn Reel.size_up(edit self, deck: Deck, wound: Place, counts: Counts) fails Fault {
  sizing = @gauge.read(deck, @pack.hub, wound, counts)
  if @gauge.counts.abs() * reel_tolerance > deck.counts_per_turn { @is_free = true }

  some(:rough(radius)) = sizing else return
  @resize(deck, max(radius, @pack.hub))
  @servo.drop_bias()
  @is_sized = true
}

pub fn Reel.has_moved(self) -> Bool { @gauge.has_moved() }

// Begins measuring, once the tape has come to rest. If the reel hasn't been sized, the torque that
// it took to hold the tension gives a first guess at the radius.
pub fn Reel.settle(edit self, deck: Deck, wound: Place) fails Fault {
  unexplained = if @is_sized { 0 } else { @strain.level }
  guess = @body.radius + unexplained * 1000 / deck.tension
  if guess > fullest * @pack.hub { fail :stuck }

  @resize(deck, guess.clamp(@pack.hub, max_radius))
  @gauge = Gauge.new(wound)
  @strain = Strain.new()
  @end_creep()
  @is_settled = true
}

// Takes the tape that the reel has wound on by now, and its counts in this tick.
pub fn Reel.measure(edit self, deck: Deck, wound: Place, counts: Counts) fails Fault {
  sizing = @gauge.read(deck, @pack.hub, wound, counts) else return
  match sizing {
    :rough(radius) => @resize(deck, radius)
    :measured(lap) => {
      @resize(deck, lap.radius)
      @pack.add_lap(deck, lap)
    }
  }
}

// Takes the arm's tension, and the reel's counts and commanded velocity in the tick that's ended.
// Returns whether that revised its inertia.
pub fn Reel.weigh(
  edit self,
  deck: Deck,
  tension: Tension,
  counts: Counts,
  velocity: Velocity,
) -> Bool fails Fault {
  torque = @torque - (tension - deck.tension) * @body.radius / 1000
  if not @weight.read(deck, @body, Sample { torque, counts, velocity }) { return false }
  @resize(deck, @body.radius)
  true
}

pub fn Reel.is_measured(self) -> Bool { @pack.ends is not none }
pub fn Reel.is_weighed(self) -> Bool { @weight.is_weighed() }

pub spec fn Reel.lap_counts(self) -> Int { @gauge.counts }

// Whether this is what became of `before` when its counter moved by `counts`. The counts add up
// until they make a whole turn, and only that measures the reel.
pub spec fn Reel.has_counted(self, deck: Deck, before: Reel, counts: Int) -> Bool {
  turned = before.lap_counts() + counts
  if turned.abs() >= deck.counts_per_turn {
    @is_measured()
  } else {
    @lap_counts() == turned and @is_measured() == before.is_measured()
  }
}

// In mm/s².
pub fn Reel.acceleration_limit(self) -> Int { min(@expected_limit(), @weight.safe_acceleration) }

// The same for a forecast. A poor weighing is done again as soon as the speed next changes.
pub fn Reel.expected_limit(self) -> Int { @weight.limit_for(@body) }

// What that will be once it has wound on this much more tape, if it can.
pub fn Reel.limit_after(self, deck: Deck, length: Distance, thickness: Thickness) -> Int? {
  radius = try @pack.radius_after(@body.radius, length, thickness)
  @weight.limit_for(Body.new(deck, radius, @weight.bare + @pack.inertia(deck, radius)))
}

// The servo has been making up for the old radius, so it gives that up as the new one takes over.
fn Reel.resize(edit self, deck: Deck, radius: Radius) {
  @servo.hand_over(deck.tension * (radius - @body.radius) / 1000)

  of_tape = @pack.inertia(deck, radius)
  change = (of_tape - @pack.inertia(deck, @body.radius)).abs()
  @body = Body.new(deck, radius, @weight.bare + of_tape)
  @weight.refit(deck, @body, change)
}

pub fn Reel.track_spin(edit self, counts: Counts) { @tachometer.read(counts) }

// A fault can leave the estimate far too heavy, and braking for that would throw the reel back and
// forth for ever. So the inertia is halved whenever the reel turns back under the brake.
pub fn Reel.soften_brake(edit self, deck: Deck) {
  way = @tachometer.way()
  if way == 0 { return }
  if way == -@braked_way {
    @body = Body.new(deck, @body.radius, max(@body.inertia / 2, deck.rotor_inertia))
  }

  @braked_way = way
}

pub fn Reel.rim_speed(self, deck: Deck) -> RimSpeed { @tachometer.rim_speed(deck, @body) }

// What it takes to ease the reel to a stop.
pub fn Reel.side(self, deck: Deck) -> Side {
  strain = @felt_strain().clamp(-deck.max_torque, deck.max_torque)
  Side { body: @body, speed: @rim_speed(deck), strain, is_weighed: @is_weighed() }
}
