// The commanded motion: how fast the tape should be going in this tick, and which way.

import ../units { Acceleration, Direction, Speed, Velocity }

// Where the tape is wanted to go.
pub data Course { direction: Direction, top_speed: Speed }

pub type Motion { pub readonly direction: Direction = :forward, pub readonly speed: Speed = 0 }

pub fn Motion.at_rest(direction: Direction) -> Motion { Motion { direction } }

pub fn Motion.velocity(self) -> Velocity { @direction.sign() * @speed }

// Moves on by one tick. `is_stopped` says whether the counters have confirmed a stop.
pub fn Motion.advance(edit self, course: Course, limit: Acceleration, is_stopped: Bool) {
  if @speed == 0 and is_stopped { @direction = course.direction }

  wanted = if course.direction == @direction { course.top_speed } else { 0 }
  @speed = wanted.clamp(@speed - limit, @speed + limit)
}
