// The torque for one reel in one tick. Most of it is worked out in advance, and the servo supplies
// the rest.

part of reel

// The force that sets a resting tape moving, in mN.
const nudge_force = 60

// A reel that's giving way is braked above this speed, in µm/s. Any faster, and it would spill tape
// if that stuck, and then snatch it.
const sliding_speed = 4000
const sliding_gain = 32  // per s

// A reel that's giving way keeps at least this much of the set tension.
const least_tension_percent = 40

// The servo makes up a shortfall at about this rate, per second.
const closing_rate = 8

// It may draw the tape back this fast, in µm/s, which takes up half a millimeter.
const springing_speed = 4000

// The servo may pull just enough harder than is allowed for that to be noticed, which is usually by
// the drag limit. Tape that's held takes all of that pull, with no wobble to leave room for, and a
// creep pulls more suddenly. So those get one part in this many.
const held_parts = 2
const held_creep_parts = 8

// In µm/s in a tick, which is mm/s².
pub type SpeedChange = Int where -10_000 <= it <= 10_000

// What either reel is asked for in one tick. Motion is positive as tape winds on.
pub data Demand {
  velocity: Velocity = 0,
  acceleration: SpeedChange = 0,
  shortfall: Shortfall,
  is_stopped: Bool,
  // Whether it's only to rest until the next move, and needn't get to its place.
  is_pausing: Bool = false,
}

// What the right reel goes by as well, since no arm lies between it and the roller to soften a
// pull. Until the roller has followed the commanded direction, the tape may have stuck.
pub data Roller { direction: Direction, has_followed: Bool, speed: Travel }

// How fast the servo would have the reel go.
fn Demand.urged(self) -> Int { @velocity + closing_rate * @shortfall }

// The way that friction is to be overcome. It's neither way if the servo has the reel going against
// the command.
fn Demand.heading(self) -> Int {
  way = @velocity.sign()
  if way * @urged() > 0 { way } else { 0 }
}

pub fn Reel.stage(self) -> Stage { @servo.stage }

// Starts to land the reel. It creeps this way until it has no more than `aim` to go.
pub fn Reel.creep(edit self, way: Sign, aim: Aim) { @servo.begin(:creeping(Creep { way, aim })) }

// The pull that overcame the drag is let go, so that the drag stops the reel and then holds it. But
// until the reel has moved enough to be sized, that pull also makes up for its unknown radius.
pub fn Reel.end_creep(edit self) {
  :creeping(creep) = @servo.stage else return
  @servo.begin(:slowing(creep.way))
  if @has_moved() { @servo.drop_bias() }
}

pub fn Reel.end_landing(edit self) { @servo.begin(:following) }

// For the left reel, which pulls through the arm.
pub fn Reel.drive(edit self, deck: Deck, demand: Demand) -> Torque fails Fault {
  claim is_only_driven(old self, self)
  claim if succeeds {
    result.abs() <= deck.max_torque and (not @is_settled or @pulls_gently(deck))
  }

  @end_creep_at_aim(demand.shortfall)
  @apply(deck, @wanted_torque(deck, demand, @drag_limit(deck), @pace(deck, demand)))
}

// For the right reel, which pulls straight on the tape.
pub fn Reel.draw(edit self, deck: Deck, demand: Demand, roller: Roller) -> Torque fails Fault {
  claim is_only_driven(old self, self)
  claim if succeeds {
    result.abs() <= deck.max_torque and (not @is_settled or @pulls_gently(deck))
  }

  @end_creep_at_aim(demand.shortfall)
  is_held = roller.direction is :forward and not roller.has_followed
  overpull = if is_held { @overpull_while_held(deck) } else { @drag_limit(deck) }

  // Tape that's well ahead of the command waits for it, and isn't drawn back.
  is_ahead = @is_settled and roller.direction.sign() * demand.urged() < -springing_speed
  var torque =
    @wanted_torque(deck, demand, overpull, if is_ahead { 0 } else { @pace(deck, demand) })
  if @is_settled and not roller.has_followed {
    torque = min(torque, @safe_pull(deck, roller.speed))
  }

  @apply(deck, torque)
}

inline fn Reel.end_creep_at_aim(edit self, shortfall: Shortfall) {
  if @stage() is :creeping(creep) and creep.way * shortfall <= creep.aim { @end_creep() }
}

// Works out the torque for tension, friction and acceleration, and corrects it for the shortfall.
// The correction may be `overpull` more than is allowed to last.
inline fn Reel.wanted_torque(
  edit self,
  deck: Deck,
  demand: Demand,
  overpull: Int,
  pace: Pace,
) -> Int fails Fault {
  heading = if @stage() is :creeping(creep) { creep.way } else { demand.heading() }
  in_advance = deck.tension * @body.radius / 1000
    + deck.friction * heading
    + @torque_for(deck, demand.acceleration)

  @strain.allow_for(@strain_margin(deck, demand), demand.is_stopped)
  allowed = @drag_limit(deck) + deck.friction + @excused(deck)
  hardest = min(allowed + overpull, deck.max_torque)
  correction = @servo.correct(@body, demand.shortfall, hardest, pace)

  // It can take a hard pull to catch a heavy reel as it's loaded, so then that only counts if
  // nothing moves.
  is_strained = @strain.smooth(correction, @swinging(demand)).abs() > allowed
  if is_strained and (@is_settled or demand.is_stopped) { fail :stuck }
  in_advance + correction
}

inline fn Reel.apply(edit self, deck: Deck, torque: Int) -> Torque {
  @torque = torque.clamp(-deck.max_torque, deck.max_torque)
  @torque
}

// The deck's drag limit, as a torque on this reel.
pub fn Reel.drag_limit(self, deck: Deck) -> Int { deck.drag_limit * @body.radius / 1000 }

fn Reel.overpull_while_held(self, deck: Deck) -> Int {
  if @stage() is :creeping(_) { return @drag_limit(deck) / held_creep_parts }
  if @is_settled { @drag_limit(deck) / held_parts } else { @drag_limit(deck) }
}

// At speed, much of the correction only swings an off-center reel to and fro, and never reaches the
// tape. The reel's own counter shows how much, up to what a wobble could take.
fn Reel.swinging(edit self, demand: Demand) -> Int {
  swing = @strain.smooth_swing(@tachometer.rim_acceleration(@body) - demand.acceleration)
  @body.torque_for(swing.clamp(-wobble_at(demand.velocity), wobble_at(demand.velocity)))
}

// All of the correction that isn't speeding up the reel itself.
pub fn Reel.felt_strain(self) -> Int { @strain.correction() - @body.torque_for(@strain.swing()) }

// The servo only sees the roller. So on tape that has stuck, a change of command can throw the reel
// back and forth, and it would snatch up its own slack. This is the most that it may pull with:
// just enough for any tape that isn't stuck, and less the faster that it's gaining on the tape.
fn Reel.safe_pull(self, deck: Deck, tape_speed: Travel) -> Int {
  force = deck.tension + deck.drag_limit + most_excused(deck)
  gaining = @rim_speed(deck) - tape_speed
  force * @body.radius / 1000 + deck.friction - @body.damping_for(gaining)
}

// A reel that hasn't been weighed could be far heavier than was assumed, but only a little lighter.
// So it's given the torque for twice the flanges, which is nearer the middle.
fn Reel.torque_for(self, deck: Deck, acceleration: SpeedChange) -> Int {
  torque = @body.torque_for(acceleration)
  if @is_weighed() { return torque }
  torque + @weight.assumed_flanges(deck) * acceleration / @body.radius
}

// At rest the bias is left alone, or it would build up against dry friction until the reel slipped,
// and the tape would never be still. On the move it's slowed by as much as the reel could be
// heavier than was assumed, since such a reel would overshoot.
fn Reel.pace(self, deck: Deck, demand: Demand) -> Pace {
  if not @is_settled { return full_pace }
  if demand.is_stopped or demand.is_pausing { return 0 }
  if @is_weighed() { full_pace } else { full_pace * @body.inertia / @weight.heaviest(deck, @body) }
}

// The acceleration that `nudge_force` gives the heaviest that this reel could be, in mm/s².
pub fn Reel.nudge(self, deck: Deck) -> Int {
  max(nudge_force * @body.radius * @body.radius / 1000 / @weight.heaviest(deck, @body), 1)
}

// Holds the tape so lightly that the arm can draw it off the reel, even an empty one, and back over
// the heads unless it drags by more than the limit. Some tension is always kept.
pub fn Reel.give_way(edit self, deck: Deck, shortfall: Shortfall) -> Torque {
  @servo.follow(shortfall)
  tension = max(deck.tension - deck.drag_limit, deck.tension * least_tension_percent / 100)
  holding = max(tension * @pack.hub / 1000 - deck.friction, 0)

  speed = @rim_speed(deck)
  excess = speed - speed.clamp(-sliding_speed, sliding_speed)
  (holding - @body.torque_for(excess * sliding_gain / 1000)).clamp(0, deck.max_torque)
}

// Whether nothing has changed but what drives the reel.
pub spec fn keeps_estimates(before: Reel, after: Reel) -> Bool {
  identical(after, Reel {
    ..before,
    servo: after.servo,
    strain: after.strain,
    torque: after.torque,
  })
}

// Driving changes no estimate, and may end a creep but never begins one.
pub spec fn is_only_driven(before: Reel, after: Reel) -> Bool {
  keeps_estimates(before, after)
    and (after.stage() is not :creeping(_) or after.stage() == before.stage())
}

// Whether the servo's smoothed torque is within friction, the drag limit and the most that's
// excused.
pub spec fn Reel.pulls_gently(self, deck: Deck) -> Bool {
  force = deck.drag_limit + max(deck.drag_limit, deck.tension * 3 / 5)
  (@strain.level.abs() - deck.friction) * 1000 <= force * @body.radius
}
