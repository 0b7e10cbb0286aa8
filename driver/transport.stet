// One tick of a loaded tape: it's checked, measured, steered and driven, in that order.

part of reeltape

// Reels that can't follow even this are too heavy for the motors, in mm/s².
const least_acceleration = 10

// Tape that has gone farther than this against the commanded direction has turned back, in nm. It's
// more than tape springs back, and leaves time to slow the command before the tape has gone 1 mm.
const most_setback = 700_000

// How far the roller is behind the commanded position, in nm. Any farther, and the tape isn't
// following the motors.
type Lag = Int where -20_000_000 <= it <= 20_000_000

type Setback = Int where 0 <= it <= 5_000_000_000

fn Driver.transport(edit self, moved: Movement) -> Torques fails Fault {
  proved require @is_loaded()

  // The claims in driver/ are steps toward those on `tick`, whose proof is too long for one piece.
  claim @is_loaded() and respects_stops(old self, self)
  claim if @arm < 4096 { fails :arm_collapsed }
  claim if succeeds { follows_command(old self, self) } else { @playback == old @playback }
  claim if succeeds { @acceleration_limit() >= 10 and is_within(result, @deck) }
  claim if succeeds and not old @odometer.is_stopped {
    onward = @motion.direction.sign() * moved.tape
    @setback == if old @setback > 700_000 { old @setback } else { max(old @setback - onward, 0) }
  }

  claim if succeeds and old @state is :ready {
    @left.has_counted(@deck, old @left, moved.left)
      and @right.has_counted(@deck, old @right, moved.right)
  }

  claim if succeeds and old @state is :settling and @state is :ready {
    @left.lap_counts() == 0 and @right.lap_counts() == 0 and not @is_measured()
  }

  if arm.is_collapsed(@arm) { fail :arm_collapsed }

  // No reel holds enough tape to go beyond these.
  place = Place.of(@counter) else fail :wrong_size
  @commanded = Place.of(@commanded + @velocity()) else fail :wrong_size

  lag = Lag.of(@commanded - place) else fail :stuck
  if arm.is_tight(@arm) { fail :stuck }
  if is_spilling(@right, @velocity(), @tape_speed, arm.slack(@deck, @arm)) { fail :stuck }

  @track_setback(moved.tape)
  if @state is :settling { @size_up(place, moved) } else { @measure(place, moved) }
  if @acceleration_limit() < least_acceleration { fail :too_heavy }

  // A tape that has just settled is carried in the same tick.
  if @state is :settling { @go_on_settling(lag) } else { @carry(place, lag) }
}

// The rest of a tick in which the driver is ready.
fn Driver.carry(edit self, place: Place, lag: Lag) -> Torques fails Fault {
  proved require @state is :ready and place == @counter and lag == @commanded - place
  claim respects_stops(old self, self)
  claim keeps_estimates(old @left, @left) and keeps_estimates(old @right, @right)
  claim if succeeds { follows_command(old self, self) } else { @playback == old @playback }
  claim if succeeds { is_within(result, @deck) }

  before = @velocity()
  @steer(place)
  @land(lag)
  torques = @drive(place, lag, @velocity() - before)

  // This comes last, so that nothing is reported of a tick that ends in a fault.
  if @goal is :passage { @follow_passage(before) }
  torques
}

fn Driver.track_setback(edit self, travel: Travel) {
  if @is_stopped() {
    @setback = 0
  } else if not @has_turned_back() {
    @setback = max(@setback - @motion.direction.sign() * travel, 0)
  }
}

fn Driver.has_turned_back(self) -> Bool { @setback > most_setback }

// Whether the roller has gone the commanded way since the tape was asked to start.
fn Driver.has_followed(self, place: Place) -> Bool {
  @motion.direction.sign() * (place - @start) > roller_tolerance
}

fn Driver.measure(edit self, place: Place, moved: Movement) fails Fault {
  proved require @state is :ready

  @measure_radii(place, moved)

  // The drag isn't steady until the tape has broken away from the heads.
  velocity = if @has_followed(place) { @velocity() } else { 0 }
  tension = arm.tension(@deck, @arm)
  _ = @left.weigh(@deck, tension, moved.left, -velocity)
  if @right.weigh(@deck, tension, moved.right, velocity) { @lookout.restart() }
}

fn Driver.measure_radii(edit self, place: Place, moved: Movement) fails Fault {
  proved require @state is not :settling

  @left.measure(@deck, @left_wound(place), moved.left)
  @right.measure(@deck, place, moved.right)
}

// The tape that the left reel has wound on. What the arm holds never reached the roller.
fn Driver.left_wound(self, place: Place) -> Place fails Fault {
  Place.of(-place - arm.slack(@deck, @arm) * 1000) else fail :wrong_size
}

fn Driver.drive(edit self, place: Place, lag: Lag, acceleration: SpeedChange) -> Torques
    fails Fault {
  proved require @state is :ready
  claim identical(self, Driver { ..old self, left: @left, right: @right, lookout: @lookout })
  claim is_only_driven(old @left, @left) and is_only_driven(old @right, @right)
  claim if succeeds { @left.pulls_gently(@deck) and @right.pulls_gently(@deck) }
  claim if succeeds { is_within(result, @deck) }

  is_stopped = @is_stopped()
  velocity = @velocity()

  // Drawing the tape the last way to its place would put off each of a passage's turns by a second.
  is_pausing = @goal is :passage and velocity == 0

  right = Demand { velocity, acceleration, shortfall: right_shortfall(lag), is_stopped, is_pausing }
  left = Demand {
    ..right,
    velocity: -velocity,
    acceleration: -acceleration,
    shortfall: @left_shortfall(lag),
  }

  var torques = Torques {
    left: @left.drive(@deck, left),
    right: @drive_right(right, @has_followed(place)),
  }

  // A creep may not push tape off the right reel. It only cancels the motor's friction.
  if @right.stage() is :creeping(_) { torques.right = max(torques.right, -@deck.friction) }
  torques
}

fn Driver.drive_right(edit self, demand: Demand, has_followed: Bool) -> Torque fails Fault {
  roller = Roller { direction: @motion.direction, has_followed, speed: @tape_speed }
  torque = @right.draw(@deck, demand, roller)
  if @motion.direction is :backward { @lookout.watch(@deck, @right, demand) }
  torque
}

fn right_shortfall(lag: Lag) -> Shortfall { lag / 1000 }

// The arm takes up any lag for the moment, so a heavy reel isn't made to chase a light one.
fn Driver.left_shortfall(self, lag: Lag) -> Shortfall {
  arm.slack(@deck, @arm) - right_shortfall(lag)
}
