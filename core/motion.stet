// The commanded motion: how fast the tape should be going in this tick, and which way.

import ../units { Acceleration, Direction, Speed, Velocity, toward }

// A length of tape that's ahead, in nm. It's negative if the place has been passed.
pub type Distance = Int where -endless <= it <= endless

// Farther than any tape goes.
pub const endless = 400_000_000_000_000

// A wind that's shorter than this, in nm, goes no faster than this, in µm/s. At full acceleration
// it would be over before the tape had broken away, and the braking would jerk the tape back.
const longest_step = 4_000_000
const step_speed = 5000

// In thousandths.
pub type Share = Int where 0 <= it <= whole_share

pub const whole_share = 1000

// The estimated way to where the tape is parked, and how much of that is sure to be there.
pub data Approach { distance: Distance = endless, sure_share: Share = whole_share }

// Which way the tape is wanted to go, how fast, and how far. `approach` is for the end of the tape
// that lies that way, and is at least as far.
pub data Course {
  direction: Direction,
  top_speed: Speed,
  distance: Distance = endless,
  approach: Approach = Approach {},
}

pub type Motion { pub readonly direction: Direction = :forward, pub readonly speed: Speed = 0 }

pub fn Motion.at_rest(direction: Direction) -> Motion { Motion { direction } }

pub fn Motion.velocity(self) -> Velocity { @direction.sign() * @speed }

// Winds to a place that's `way` forward of here, unless the tape is parked on the way.
pub fn Motion.course_to(self, way: Distance, wind_speed: Speed, approach: Approach) -> Course {
  is_step = way.abs() < longest_step and @speed <= step_speed
  top_speed = if is_step { min(step_speed, wind_speed) } else { wind_speed }
  Course {
    direction: toward(way),
    top_speed,
    distance: min(way.abs(), approach.distance),
    approach,
  }
}

// Moves on by one tick. `is_stopped` says whether the counters have confirmed a stop.
pub fn Motion.advance(edit self, course: Course, limit: Acceleration, is_stopped: Bool) {
  claim (@speed - old @speed).abs() <= limit
  claim @speed <= max(old @speed, course.top_speed)
  claim if @direction != old @direction { old @speed == 0 and is_stopped }

  // If there was room to brake a tick ago, and the limit and the place haven't changed, there still
  // is.
  claim if had_room(old @speed, limit, course.distance) { can_stop(@speed, limit, course.distance) }

  if @speed == 0 and is_stopped { @direction = course.direction }

  wanted = if course.direction == @direction { course.speed_now(limit) } else { 0 }
  @speed = wanted.clamp(@speed - limit, @speed + limit)
}

// A stop is planned at half of the limit. The other half is kept for when the estimates change.
pub fn planned_braking(limit: Acceleration) -> Acceleration { limit / 2 }

// The end is approached so gently that the whole limit would stop the tape within the sure share.
pub fn Approach.braking(self, limit: Acceleration) -> Acceleration {
  min(max(limit * @sure_share / whole_share, 1), planned_braking(limit))
}

fn Course.speed_now(self, limit: Acceleration) -> Speed {
  claim result <= @top_speed
  claim can_stop(result, limit, @distance)

  approaching = speed_within(@top_speed, @approach.braking(limit), @approach.distance)
  speed_within(approaching, planned_braking(limit), @distance)
}

// The highest speed, up to `top_speed`, that can be braked within the distance.
fn speed_within(top_speed: Speed, braking: Acceleration, distance: Distance) -> Speed {
  claim result <= top_speed and can_stop(result, braking, distance)

  if can_stop(top_speed, braking, distance) { return top_speed }
  (braking * braking + 2 * braking * max(distance, 0)).isqrt() - braking
}

// Whether the tape can go at this speed for one tick, and then brake within the distance.
pub fn can_stop(speed: Speed, braking: Acceleration, distance: Distance) -> Bool {
  claim if result and speed > 0 {
    braking > 0 and stopping_distance(speed, braking) <= distance
  } by {
    if braking > 0 { formula_covers_stopping_distance(speed, braking) }
  }

  speed * (speed + 2 * braking) <= 2 * braking * max(distance, 0)
}

// What `can_stop` said a tick ago, when the place was farther off by the speed.
spec fn had_room(speed: Int, braking: Int, distance: Int) -> Bool {
  speed * (speed + 2 * braking) <= 2 * braking * max(distance + speed, 0)
}

// How far the tape goes from this tick on, if it slows by `braking` in every tick after it.
pub spec fn stopping_distance(speed: Int, braking: Int) -> Int {
  decreases max(speed, 0)

  if speed <= 0 or braking <= 0 { 0 } else { speed + stopping_distance(speed - braking, braking) }
}

// The formula in `can_stop` is never less than what the ticks really add up to.
pub proof fn formula_covers_stopping_distance(speed: Int, braking: Int) {
  require speed >= 0, braking > 0
  claim 2 * braking * stopping_distance(speed, braking) <= speed * (speed + 2 * braking)
  decreases speed

  if speed > braking { formula_covers_stopping_distance(speed - braking, braking) }
}
