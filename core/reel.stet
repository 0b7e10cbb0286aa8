// All that the driver knows about one reel.

import ../deck { Deck }
import ../fault { Fault }
import ../units { Radius, Torque, Velocity, max_radius }
import ./arm { Tension }
import ./body { Body }
import ./brake { RimSpeed }
import ./easing { Side }
import ./gauge { Gauge }
import ./lookout { Lookout }
import ./motion { Distance }
import ./odometer { Counts, Travel, reel_tolerance }
import ./pack { Pack, Thickness }
import ./place { Place }
import ./scale { Sample }
import ./servo { Aim, Creep, Pace, Servo, Shortfall, Sign, Stage, full_pace }
import ./strain { Doubt, Strain, most_excused }
import ./tachometer { Tachometer }
import ./weight { Weight }

// What's assumed of a reel that nobody has described, in µm.
const unknown_radius = 20_000

// No reel holds tape out to more than this many times the radius of its hub.
const fullest = 4

// A reel that's off center keeps the servo working, more so the faster it goes. This is what's left
// of that after smoothing, at winding speeds, in mm/s².
const most_wobble = 128

// The force that sets a resting tape moving, in mN.
const nudge_force = 60

// A reel that's giving way is braked above this speed, in µm/s. Any faster, and it would spill tape
// if that stuck, and then snatch it.
const sliding_speed = 4000
const sliding_gain = 32  // per s

// The servo may draw the tape back this fast, in µm/s, which takes up half a millimeter.
const springing_speed = 4000

// Slower tape stops before the arm can reach the end of its travel, in µm/s.
const lookout_speed = 200_000

// Wobble and rounding can put a reel's speed this far from the roller's, in µm/s.
const most_flutter = 40_000

pub type Reel {
  pub readonly pack: Pack,
  weight: Weight,
  pub readonly body: Body,
  pub readonly tachometer: Tachometer = Tachometer.new(),
  pub readonly is_settled: Bool = false,
  // Whether the gauge gave a radius as the tape was loaded.
  is_sized: Bool = false,
  // Whether it has turned since the loading, which shows that nobody is holding it.
  pub readonly is_free: Bool = false,
  gauge: Gauge = Gauge.new(0),
  servo: Servo = Servo.new(0),
  strain: Strain = Strain.new(),
  lookout: Lookout = Lookout.new(),
  // What the motor was last asked for.
  torque: Torque = 0,
  // The way that the reel last turned under the brake, or 0 if it hasn't yet.
  braked_way: Sign = 0,
}

// The turntable may be bare, so this has the least inertia that it could. Braking for a heavier one
// would make a bare motor oscillate.
pub fn Reel.unknown(deck: Deck) -> Reel {
  weight = Weight.least(deck)
  Reel { pack: Pack.new(unknown_radius), weight, body: Body.new(deck, unknown_radius, weight.bare) }
}

pub fn Reel.forget(edit self, deck: Deck) {
  self = Reel { ..Reel.unknown(deck), tachometer: @tachometer }
}

// A reel that's just been loaded. It's assumed to be empty, since that can only make the first
// tension too low.
pub fn Reel.loaded(deck: Deck, take pack: Pack, wound: Place, shortfall: Shortfall) -> Reel {
  weight = Weight.usual(deck, pack.hub)
  Reel {
    pack,
    weight,
    body: Body.new(deck, pack.hub, weight.bare),
    gauge: Gauge.loading(wound),
    servo: Servo.new(shortfall),
  }
}

// Takes a first radius from the little that the reel turns as the tape settles. One that's too
// large is left for `settle` to refuse, since it may come from an arm that's collapsing.
pub fn Reel.size_up(edit self, deck: Deck, wound: Place, counts: Counts) fails Fault {
  sizing = @gauge.read(deck, @pack.hub, wound, counts)
  if @gauge.counts.abs() * reel_tolerance > deck.counts_per_turn { @is_free = true }

  some(:rough(radius)) = sizing else return
  @resize(deck, max(radius, @pack.hub))
  @servo.drop_bias()
  @is_sized = true
}

pub fn Reel.has_moved(self) -> Bool { @gauge.has_moved() }

// Begins measuring, once the tape has come to rest. If the reel hasn't been sized, the torque that
// it took to hold the tension gives a first guess at the radius.
pub fn Reel.settle(edit self, deck: Deck, wound: Place) fails Fault {
  unexplained = if @is_sized { 0 } else { @strain.level }
  guess = @body.radius + unexplained * 1000 / deck.tension
  if guess > fullest * @pack.hub { fail :stuck }

  @resize(deck, guess.clamp(@pack.hub, max_radius))
  @gauge = Gauge.new(wound)
  @strain = Strain.new()
  @end_creep()
  @is_settled = true
}

// Takes the tape that the reel has wound on by now, and its counts in this tick.
pub fn Reel.measure(edit self, deck: Deck, wound: Place, counts: Counts) fails Fault {
  sizing = @gauge.read(deck, @pack.hub, wound, counts) else return
  match sizing {
    :rough(radius) => @resize(deck, radius)
    :measured(lap) => {
      @resize(deck, lap.radius)
      @pack.add_lap(deck, lap)
    }
  }
}

// Takes the arm's tension, and the reel's counts and commanded velocity in the tick that's ended.
pub fn Reel.weigh(edit self, deck: Deck, tension: Tension, counts: Counts, velocity: Velocity)
    fails Fault {
  torque = @torque - (tension - deck.tension) * @body.radius / 1000
  if not @weight.read(deck, @body, Sample { torque, counts, velocity }) { return }
  @resize(deck, @body.radius)
  @lookout.restart()
}

pub fn Reel.is_measured(self) -> Bool { @pack.ends is not none }
pub fn Reel.is_weighed(self) -> Bool { @weight.is_weighed() }

pub spec fn Reel.lap_counts(self) -> Int { @gauge.counts }

// Whether this is what became of `before` when its counter moved by `counts`. The counts add up
// until they make a whole turn, and only that measures the reel.
pub spec fn Reel.has_counted(self, deck: Deck, before: Reel, counts: Int) -> Bool {
  turned = before.lap_counts() + counts
  if turned.abs() >= deck.counts_per_turn {
    @is_measured()
  } else {
    @lap_counts() == turned and @is_measured() == before.is_measured()
  }
}

// In mm/s².
pub fn Reel.acceleration_limit(self) -> Int { min(@expected_limit(), @weight.safe_acceleration) }

// The same for a forecast. A poor weighing is done again as soon as the speed next changes.
pub fn Reel.expected_limit(self) -> Int { @weight.limit_for(@body) }

// What that will be once it has wound on this much more tape, if it can.
pub fn Reel.limit_after(self, deck: Deck, length: Distance, thickness: Thickness) -> Int? {
  radius = try @pack.radius_after(@body.radius, length, thickness)
  @weight.limit_for(Body.new(deck, radius, @weight.bare + @pack.inertia(deck, radius)))
}

// The acceleration that `nudge_force` gives the heaviest that this reel could be, in mm/s².
pub fn Reel.nudge(self, deck: Deck) -> Int {
  max(nudge_force * @body.radius * @body.radius / 1000 / @weight.heaviest(deck, @body), 1)
}

// The servo has been making up for the old radius, so it gives that up as the new one takes over.
fn Reel.resize(edit self, deck: Deck, radius: Radius) {
  @servo.hand_over(deck.tension * (radius - @body.radius) / 1000)

  of_tape = @pack.inertia(deck, radius)
  change = (of_tape - @pack.inertia(deck, @body.radius)).abs()
  @body = Body.new(deck, radius, @weight.bare + of_tape)
  @weight.refit(deck, @body, change)
}

pub fn Reel.track_spin(edit self, counts: Counts) { @tachometer.read(counts) }

// A fault can leave the estimate far too heavy, and braking for that would throw the reel back and
// forth for ever. So the inertia is halved whenever the reel turns back under the brake.
pub fn Reel.soften_brake(edit self, deck: Deck) {
  way = @tachometer.way()
  if way == 0 { return }
  if way == -@braked_way {
    @body = Body.new(deck, @body.radius, max(@body.inertia / 2, deck.rotor_inertia))
  }

  @braked_way = way
}

pub fn Reel.rim_speed(self, deck: Deck) -> RimSpeed { @tachometer.rim_speed(deck, @body) }

// In µm/s in a tick, which is mm/s².
pub type SpeedChange = Int where -10_000 <= it <= 10_000

// What a reel is asked for in one tick. Motion is positive as tape winds on.
pub data Demand {
  velocity: Velocity,
  acceleration: SpeedChange,
  shortfall: Shortfall,
  is_stopped: Bool,
  // Whether the reel is pulling straight on tape that has yet to move.
  is_held: Bool = false,
  // Whether it's only to rest until the next move, and needn't get to its place.
  is_pausing: Bool = false,
  // The one way that it may draw the tape, or 0 if it may turn either way.
  only_way: Sign = 0,
  // The roller's speed, while the tape may have stuck and no arm would soften this reel's pull.
  tape_speed: Travel? = none,
}

// How fast the servo would have the reel go, since it makes up a shortfall in about an eighth of a
// second.
fn Demand.urged(self) -> Int { @velocity + 8 * @shortfall }

// The way that friction is to be overcome. It's neither way if the servo has the reel going against
// the command.
fn Demand.heading(self) -> Int {
  way = @velocity.sign()
  if way * @urged() > 0 { way } else { 0 }
}

// In mm/s².
fn Demand.wobble(self) -> Int { min(@velocity.abs() / 8192, most_wobble) }

pub fn Reel.stage(self) -> Stage { @servo.stage }

// Starts to land the reel. It creeps this way until it has no more than `aim` to go.
pub fn Reel.creep(edit self, way: Sign, aim: Aim) { @servo.begin(:creeping(Creep { way, aim })) }

// The pull that overcame the drag is let go, so that the drag stops the reel and then holds it. But
// until the reel has moved enough to be sized, that pull also makes up for its unknown radius.
pub fn Reel.end_creep(edit self) {
  :creeping(creep) = @servo.stage else return
  @servo.begin(:slowing(creep.way))
  if @has_moved() { @servo.drop_bias() }
}

pub fn Reel.end_landing(edit self) { @servo.begin(:following) }

// Works out the torque for tension, friction and acceleration, and corrects it for the shortfall.
pub inline fn Reel.drive(edit self, deck: Deck, demand: Demand) -> Torque fails Fault {
  if @stage() is :creeping(creep) and creep.way * demand.shortfall <= creep.aim { @end_creep() }

  heading = if @stage() is :creeping(creep) { creep.way } else { demand.heading() }
  in_advance = deck.tension * @body.radius / 1000
    + deck.friction * heading
    + @torque_for(deck, demand.acceleration)

  // The servo may pull just enough harder than is allowed for that to be noticed. Tape that's held
  // takes all of that pull, with no wobble to leave room for, and a creep pulls more suddenly.
  @strain.allow_for(@doubt(deck, demand), demand.is_stopped)
  drag = deck.drag_limit * @body.radius / 1000
  allowed = drag + deck.friction + @excused(deck)
  beyond = if demand.is_held and @stage() is :creeping(_) {
    drag / 8
  } else if demand.is_held and @is_settled {
    drag / 2
  } else {
    drag
  }

  hardest = min(allowed + beyond, deck.max_torque)
  correction = @servo.correct(@body, demand.shortfall, hardest, @pace(deck, demand))

  // It can take a hard pull to catch a heavy reel as it's loaded, so then that only counts if
  // nothing moves.
  is_strained = @strain.smooth(correction, @swinging(demand)).abs() > allowed
  if is_strained and (@is_settled or demand.is_stopped) { fail :stuck }
  if demand.only_way < 0 { @look_out(deck, demand) }

  var torque = in_advance + correction
  if demand.tape_speed is some(speed) { torque = min(torque, @safe_pull(deck, speed)) }
  @torque = torque.clamp(-deck.max_torque, deck.max_torque)
  @torque
}

// At speed, much of the correction only swings an off-center reel to and fro, and never reaches the
// tape. The reel's own counter shows how much, up to what a wobble could take.
fn Reel.swinging(edit self, demand: Demand) -> Int {
  swing = @strain.smooth_swing(@tachometer.rim_acceleration(@body) - demand.acceleration)
  @body.torque_for(swing.clamp(-demand.wobble(), demand.wobble()))
}

// All of the correction that isn't speeding up the reel itself.
fn Reel.felt_strain(self) -> Int { @strain.correction() - @body.torque_for(@strain.swing()) }

// For the right reel, as it pays out. This goes by the torque that really reaches the tape, so it
// only has to allow for error in the estimates, and not for the servo.
fn Reel.look_out(edit self, deck: Deck, demand: Demand) fails Fault {
  drag = -@felt_strain()

  // What's left of the counter's rounding, in mm/s², is most of a count's length in µm.
  unsteady = @rough_doubt(deck)
    + @body.torque_for(@body.count_length / 1200)
    + @weight.likely_error * min(@strain.swing().abs(), most_wobble) / 1000

  // A motor is a tick or two late with a change of acceleration.
  jolt = (demand.acceleration - @lookout.acceleration).abs()
  doubt =
    unsteady + @body.torque_for(jolt / 32) + @weight.likely_error * demand.acceleration.abs() / 1000
  limit = deck.drag_limit * @body.radius / 1000
  excuse = @lookout.excuse(demand.acceleration, drag, max(doubt, limit / 3), unsteady)
  if demand.velocity >= -lookout_speed {
    @lookout.restart()
  } else if drag > limit + max(excuse, deck.friction / 2) {
    fail :stuck
  }
}

// Whether the reel pays out faster than the roller goes, which needs no inertia to tell. A rough
// radius can be a tenth out, and a roller can slip by a few percent.
pub fn Reel.is_spilling(self, velocity: Velocity, tape_speed: Travel) -> Bool {
  if velocity >= -lookout_speed { return false }
  error = if @is_measured() { -velocity / 24 } else { -velocity / 6 }
  tape_speed - @tachometer.rough_rim_speed(@body) > most_flutter + error
}

// Whether it takes more than the drag limit to make the reel pay out, before any doubt is excused.
pub fn Reel.is_pushing(self, deck: Deck) -> Bool {
  @is_weighed() and -@strain.level > deck.drag_limit * @body.radius / 1000 + deck.friction
}

// What it takes to ease the reel to a stop.
pub fn Reel.side(self, deck: Deck) -> Side {
  strain = @felt_strain().clamp(-deck.max_torque, deck.max_torque)
  Side { body: @body, speed: @rim_speed(deck), strain, is_weighed: @is_weighed() }
}

// The servo only sees the roller. So on tape that has stuck, a change of command can throw the reel
// back and forth, and it would snatch up its own slack. This is the most that it may pull with:
// just enough for any tape that isn't stuck, and less the faster that it's gaining on the tape.
fn Reel.safe_pull(self, deck: Deck, tape_speed: Travel) -> Int {
  force = deck.tension + deck.drag_limit + most_excused(deck)
  gaining = @rim_speed(deck) - tape_speed
  force * @body.radius / 1000 + deck.friction - @body.damping_for(gaining)
}

// A reel that hasn't been weighed could be far heavier than was assumed, but only a little lighter.
// So it's given the torque for twice the flanges, which is nearer the middle.
fn Reel.torque_for(self, deck: Deck, acceleration: SpeedChange) -> Int {
  torque = @body.torque_for(acceleration)
  if @is_weighed() { return torque }
  torque + @weight.assumed_flanges(deck) * acceleration / @body.radius
}

// At rest the bias is left alone, or it would build up against dry friction until the reel slipped,
// and the tape would never be still. On the move it's slowed by as much as the reel could be
// heavier than was assumed, since such a reel would overshoot.
fn Reel.pace(self, deck: Deck, demand: Demand) -> Pace {
  if not @is_settled { return full_pace }
  if demand.is_stopped or demand.is_pausing { return 0 }

  // Tape that's well ahead of the command waits for it, and isn't drawn back.
  if demand.only_way * demand.urged() < -springing_speed { return 0 }
  if @is_weighed() { full_pace } else { full_pace * @body.inertia / @weight.heaviest(deck, @body) }
}

// Holds the tape so lightly that the arm can draw it off the reel, even an empty one, and back over
// the heads unless it drags by more than the limit. Some tension is always kept.
pub fn Reel.give_way(edit self, deck: Deck, shortfall: Shortfall) -> Torque {
  @servo.follow(shortfall)
  tension = max(deck.tension - deck.drag_limit, deck.tension * 2 / 5)
  holding = max(tension * @pack.hub / 1000 - deck.friction, 0)

  speed = @rim_speed(deck)
  excess = speed - speed.clamp(-sliding_speed, sliding_speed)
  (holding - @body.torque_for(excess * sliding_gain / 1000)).clamp(0, deck.max_torque)
}

// Whether the servo's smoothed torque is within friction, the drag limit and the most that's
// excused.
pub spec fn Reel.pulls_gently(self, deck: Deck) -> Bool {
  force = deck.drag_limit + max(deck.drag_limit, deck.tension * 3 / 5)
  (@strain.level.abs() - deck.friction) * 1000 <= force * @body.radius
}

// The doubt that's added to the drag limit.
fn Reel.excused(self, deck: Deck) -> Doubt {
  ceiling = most_excused(deck) * @body.radius / 1000
  if @is_settled { min(@strain.doubt, ceiling) } else { @strain.doubt }
}

// How far the torque that's worked out in advance could be out.
fn Reel.doubt(self, deck: Deck, demand: Demand) -> Doubt {
  if not @is_settled and not @is_sized { return (fullest - 1) * deck.tension * @pack.hub / 1000 }

  // A creep isn't commanded, so nothing is worked out in advance to set the reel moving.
  if @is_settled and @stage() is :creeping(_) {
    return most_excused(deck) * @body.radius / 1000 / 2
  }

  unmeasured = @rough_doubt(deck)
  acceleration = demand.acceleration.abs()
  usual = @body.torque_for(acceleration / 4 + demand.wobble())

  // Most ticks end here, which saves a division.
  if acceleration == 0 { return unmeasured + usual }

  if @is_weighed() {
    unmeasured + max(usual, @weight.wobble_error(deck, acceleration))
  } else {
    // If the reel is heavier than was assumed, the servo overshoots too.
    unmeasured + usual + 6 * @weight.assumed_flanges(deck) * acceleration / @body.radius
  }
}

// A rough radius can be a tenth out, and it takes both the tension and the drag with it.
fn Reel.rough_doubt(self, deck: Deck) -> Int {
  if @is_measured() { 0 } else { deck.tension * @body.radius / 1000 / 6 }
}
