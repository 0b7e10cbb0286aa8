// How long the commanded motion will take to finish a course.

import ../units { Acceleration, Speed }
import ./motion { Course, Motion }
import ./odometer { ticks_to_confirm }

// `wait` is the ticks until a stop is confirmed, if the tape is at rest now.
pub fn ticks_to_finish(motion: Motion, course: Course, limit: Acceleration, wait: Int) -> Int {
  require limit >= 2, 0 <= wait <= ticks_to_confirm

  speed = motion.speed
  if course.top_speed == 0 { return speed / limit }

  braking_distance = speed * speed / (2 * limit)
  is_heading_there = course.direction == motion.direction
  if is_heading_there and braking_distance <= max(course.distance, 0) {
    return ticks_along(course.distance, speed, course.top_speed, limit)
  }

  // It has to stop, have that confirmed, and come back.
  way_back = braking_distance + if is_heading_there { -course.distance } else { course.distance }
  turning = if speed == 0 { wait } else { speed / limit + ticks_to_confirm }
  turning + ticks_along(way_back, 0, course.top_speed, limit)
}

// The tape goes to its peak speed at the limit, holds it, and then brakes at half of the limit.
fn ticks_along(distance: Int, speed: Speed, top_speed: Speed, limit: Acceleration) -> Int {
  require distance.abs() <= 450_000_000_000_000, limit >= 2

  // It meets the planned braking from below, or from above if it's too fast for that already.
  reach = 2 * limit * max(distance, 0)
  meeting = min((reach + speed * speed) / 3, max(reach - speed * speed, 0))
  peak = min(top_speed, meeting.isqrt())
  if peak == 0 { return speed / limit }

  ramps = ((peak * peak - speed * speed).abs() + 2 * peak * peak) / (2 * limit)
  ((peak - speed).abs() + 2 * peak) / limit + max(distance - ramps, 0) / peak
}
