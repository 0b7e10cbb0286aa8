// How long the commanded motion will take to finish a course.

import ../units { Acceleration, Speed }
import ./motion { Course, Motion, planned_braking }
import ./odometer { ticks_to_confirm }

// More than any course takes, even at 1 µm/s.
pub const most_ticks = 1_000_000_000_000_000

// `wait` is the ticks until a stop is confirmed, if the tape is at rest now.
pub fn ticks_to_finish(motion: Motion, course: Course, limit: Acceleration, wait: Int) -> Int {
  require limit >= 2, 0 <= wait <= ticks_to_confirm
  claim result.abs() <= most_ticks

  speed = motion.speed
  if course.top_speed == 0 { return speed / limit }

  braking_distance = speed * speed / (2 * limit)
  is_heading_there = course.direction == motion.direction
  if is_heading_there and braking_distance <= max(course.distance, 0) {
    return ticks_along(course, 0, speed, limit)
  }

  // Tape that has to pass its parking place is left where it stops.
  if is_heading_there and course.distance == course.approach.distance { return speed / limit }

  // It has to stop, have that confirmed, and come back.
  turning = if speed == 0 { wait } else { speed / limit + ticks_to_confirm }
  if not is_heading_there {
    return turning + ticks_along(course, braking_distance, 0, limit)
  }

  way_back = braking_distance - course.distance
  turning + profile(way_back, 0, course.top_speed, limit, planned_braking(limit)).ticks
}

// The tape starts at this speed, from `behind` the place that the course's distances are from.
fn ticks_along(course: Course, behind: Int, speed: Speed, limit: Acceleration) -> Int {
  require 0 <= behind <= 50_000_000_000_000, limit >= 2

  usual = planned_braking(limit)
  gentle = course.approach.braking(limit)
  to_end = profile(course.approach.distance + behind, speed, course.top_speed, limit, gentle)

  // A course that stops near the end begins to slow as if for the end, and then brakes as usual.
  // That saves this much on going all the way, if the tape gets fast enough to need both.
  short_by = max(course.approach.distance - course.distance, 0)
  saved = (2 * short_by * (usual - gentle) / (usual * gentle)).isqrt()
  if to_end.peak / gentle - to_end.peak / usual > saved { return to_end.ticks - saved }

  profile(course.distance + behind, speed, course.top_speed, limit, usual).ticks
}

// The highest speed on the way to a stop, and the time that it all takes.
data Profile { peak: Speed, ticks: Int }

// The tape goes to its peak speed at the limit, holds it, and then brakes.
fn profile(
  distance: Int,
  speed: Speed,
  top_speed: Speed,
  limit: Acceleration,
  braking: Int,
) -> Profile {
  require distance.abs() <= 450_000_000_000_000, 0 < braking < limit
  claim 0 <= result.ticks <= most_ticks / 2

  // It meets the planned braking from below, or from above if it's too fast for that already.
  reach = 2 * limit * max(distance, 0)
  from_below = (reach + speed * speed) / (limit + braking)
  from_above = max(reach - speed * speed, 0) / (limit - braking)
  peak = min(top_speed, (min(from_below, from_above) * braking).isqrt())
  if peak == 0 { return Profile { peak, ticks: speed / limit } }

  ramps = (peak * peak - speed * speed).abs() / (2 * limit) + peak * peak / (2 * braking)
  cruising = max(distance - ramps, 0) / peak
  Profile { peak, ticks: (peak - speed).abs() / limit + cruising + peak / braking }
}
