// How long a passage will take, worked out one leg at a time.

import ../units { Direction, Radius, Speed, toward }
import ./forecast { most_ticks, ticks_to_finish }
import ./motion { Approach, Course, Motion, Share, endless }
import ./odometer { one_turn, ticks_to_confirm }
import ./passage { Passage, Pickup, Plan, Playback, Run }
import ./place { FarPlace, Place }

// The tape that's left may be out by one part in this many, and by about a turn of a reel as well.
const parking_doubt = 20

// Where the tape is parked. Until `is_known`, that's estimated to be nearer than it is. `leeway`
// moves the place, for a forecast that gives the estimate the benefit of the doubt.
pub data Parking { place: FarPlace, sure_share: Share, is_known: Bool, leeway: Leeway = 0 }

type Leeway = Int where -20_000_000_000_000 <= it <= 20_000_000_000_000

// The commanded motion, now or between two legs. `wait` is the ticks until a stop is confirmed.
pub data Outlook {
  place: Place,
  motion: Motion,
  wait: Int,
  wind_speed: Speed,
  // The larger reel's.
  radius: Radius,
  forward: Parking,
  backward: Parking,
} where 0 <= wait <= ticks_to_confirm

// `is_whole` says whether the passes in that time have the room that they need.
data Time { ticks: Int, is_whole: Bool }

// The ticks until the tape rests after the last pass. It's none if that depends on a parking place
// that isn't known. `limit` is the acceleration limit here, and `there` is what a pass will allow
// for at the passage.
pub fn ticks_to_play(playback: Playback, outlook: Outlook, limit: Pickup, there: Plan) -> Int? {
  claim if result is some(ticks) { ticks.abs() <= 4000 * most_ticks }

  time = try outlook.time_for(playback, limit, there)
  if time.is_whole { return time.ticks }

  // A passage that fits near an end can seem not to, and then its later passes would be missed.
  roomy = Outlook {
    ..outlook,
    forward: outlook.farthest_parking(:forward),
    backward: outlook.farthest_parking(:backward),
  }

  if roomy.time_for(playback, limit, there) is some(hoped) and hoped.is_whole {
    hoped.ticks
  } else {
    time.ticks
  }
}

fn Outlook.farthest_parking(self, direction: Direction) -> Parking {
  parking = @parking(direction)
  leeway = (parking.place - @place) / parking_doubt + direction.sign() * one_turn * @radius
  Parking { ..parking, leeway }
}

fn Outlook.time_for(self, playback: Playback, limit: Pickup, there: Plan) -> Time? {
  claim if result is some(time) { time.ticks.abs() <= 4000 * most_ticks }

  passage = playback.passage
  var later = copy self
  first = try match playback.phase {
    :winding(plan) if plan.is_outdated_by(there) => later.pass(passage, there, limit, there)
    :winding(plan) => later.pass(passage, plan, limit, there)
    :running(run) => later.run(passage, run, limit)
    :stopping => return Time { ticks: @motion.speed / limit, is_whole: true }
  }

  passes_after = passage.passes - playback.progress.whole_passes - 1
  if not first.is_whole or passes_after == 0 { return first }

  next = try later.pass(passage, there, there.pickup, there)
  repeats = if next.is_whole { passes_after } else { 1 }
  prove (next.ticks * repeats).abs() <= 999 * 4 * most_ticks
  Time { ..next, ticks: first.ticks + next.ticks * repeats }
}

fn Outlook.pass(edit self, passage: Passage, plan: Plan, limit: Pickup, there: Plan) -> Time? {
  claim if result is some(time) { time.ticks.abs() <= 4 * most_ticks }

  run_up = passage.run_up(plan)
  winding = @wind_to(run_up, limit)
  is_sure = @place == run_up or @parking(toward(run_up - @place)).is_known
  running = try @run(passage, Run.new(plan), there.pickup)

  // If the pass is whole even from a parking place that's too near, the real one changes little.
  if not is_sure and not running.is_whole { return none }
  Time { ..running, ticks: winding + running.ticks }
}

fn Outlook.wind_to(edit self, place: FarPlace, limit: Pickup) -> Int {
  halting = @halt_to_turn(place, limit)
  way = place - @place
  course = @motion.course_to(way, @wind_speed, @approach(toward(way)))
  ticks = ticks_to_finish(@motion, course, limit, @wait)
  @rest_after(course.direction, max(course.distance, 0))
  halting + ticks
}

// Stops tape that's going away from a place, or is too fast to stop there.
fn Outlook.halt_to_turn(edit self, place: FarPlace, limit: Pickup) -> Int {
  speed = @motion.speed

  // This counts the tick that's under way, since a hair decides whether the way back is a slow
  // step.
  braking_distance = speed * (speed + limit) / (2 * limit)
  if speed == 0 or braking_distance <= @motion.direction.sign() * (place - @place) { return 0 }
  @rest_after(@motion.direction, braking_distance)
  speed / limit
}

// From the run-up or later, through the finish to a stop.
fn Outlook.run(edit self, passage: Passage, run: Run, limit: Pickup) -> Time? {
  direction = passage.direction()
  approach = @approach(direction)
  to_finish = max(direction.sign() * (passage.finish - @place), 0)
  if approach.distance < to_finish + passage.speed * passage.speed / (2 * approach.braking(limit)) {
    if not @parking(direction).is_known { return none }
    course = Course { direction, top_speed: passage.speed, distance: approach.distance, approach }
    return Time { ticks: ticks_to_finish(@motion, course, limit, @wait), is_whole: false }
  }

  speed = @motion.speed
  turning = if @motion.direction == direction { 0 } else { @wait }
  peak = min(passage.speed, (speed * speed + 2 * limit * to_finish).isqrt())
  cruising = (to_finish - (peak * peak - speed * speed) / (2 * limit)) / passage.speed
  is_whole = run.will_be_whole(passage, @place, speed, limit)
  @rest_after(direction, to_finish + peak * peak / (2 * limit))
  Time { ticks: turning + (peak - speed) / limit + cruising + peak / limit, is_whole }
}

fn Outlook.rest_after(edit self, direction: Direction, distance: Int) {
  require distance.abs() <= endless

  @place = Place.of(@place + direction.sign() * distance) else panic("no tape is 100 km long")
  @motion = Motion.at_rest(direction)
  @wait = ticks_to_confirm
}

fn Outlook.parking(self, direction: Direction) -> Parking {
  if direction is :forward { @forward } else { @backward }
}

fn Outlook.approach(self, direction: Direction) -> Approach {
  parking = @parking(direction)
  Approach {
    distance: direction.sign() * (parking.place + parking.leeway - @place),
    sure_share: parking.sure_share,
  }
}
