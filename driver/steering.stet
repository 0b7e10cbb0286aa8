// Turns the command into a course, and the course into this tick's commanded speed.

part of reeltape

// A course that has less than this to go has ended, in nm.
const arrival = 1000

// Chooses the commanded speed for this tick.
fn Driver.steer(edit self, place: Place) fails Fault {
  proved require @state is :ready

  // A landing only turns back if the tape has got to its place, so any creep is about to end.
  claim if @motion.direction != old @motion.direction and @is_landing() {
    (old @motion.direction).sign() * (@commanded - @counter) <= 0
  }

  // Tape can stick to the heads while it rests, and the right reel has no arm to soften its pull.
  // So that reel only nudges the tape until the roller follows.
  if @motion.speed == 0 { @start = place }
  var course = @course()
  if course.direction is :forward and not @has_followed(place) {
    course.top_speed = min(course.top_speed, @motion.speed + @right.nudge(@deck))
  }

  if @has_turned_back() { course.top_speed = 0 }
  limit = @acceleration_limit()
  @motion.advance(course, limit, @is_stopped())
  if @motion.speed > 0 {
    @odometer.restart_wait()
  } else if course.distance < arrival and not @is_landing() and @goal is not :passage {
    @goal = :stop
  }

  if can_stop(@motion.speed, limit, @ahead(@motion.direction).end) { return }
  if is_pushed(@right, @deck) { fail :stuck }
  fail :out_of_room
}

fn Driver.course(self) -> Course {
  match @goal {
    :play(direction, speed) => @course_to_end(direction, speed)
    :wind(direction) => @course_to_end(direction, @deck.wind_speed)
    :locate(_) if @is_landing() => {
      direction: Direction = if @counter > @commanded { :backward } else { :forward }
      Course { direction, top_speed: 0, distance: 0 }
    }
    :locate(_) => @course_to(@target)
    :passage if @playback is some(playback) => @course_through(playback)
    else => @course_to_rest()
  }
}

fn Driver.course_through(self, playback: Playback) -> Course {
  match playback.phase {
    :winding(plan) => @course_to(playback.passage.run_up(plan))
    :running(_) => @course_to_end(playback.passage.direction(), playback.passage.speed)
    :stopping => @course_to_rest()
  }
}

fn Driver.course_to_rest(self) -> Course { Course { direction: @motion.direction, top_speed: 0 } }

fn Driver.course_to(self, place: FarPlace) -> Course {
  way = place - @commanded
  @motion.course_to(way, @deck.wind_speed, @ahead(toward(way)).parking)
}

fn Driver.course_to_end(self, direction: Direction, top_speed: Speed) -> Course {
  approach = @ahead(direction).parking
  Course { direction, top_speed, distance: approach.distance, approach }
}

// The room from the commanded position on.
fn Driver.ahead(self, direction: Direction) -> Room {
  // The left reel runs out and the right one fills as the position rises.
  claim if direction is :forward {
    result.end == min(
      if @left.pack.ends is some(ends) { -ends.end - @commanded } else { endless },
      if @right.pack.brim is some(brim) { brim.end - @commanded } else { endless },
    )
  } else {
    result.end == min(
      if @right.pack.ends is some(ends) { @commanded - ends.end } else { endless },
      if @left.pack.brim is some(brim) { @commanded + brim.end } else { endless },
    )
  }

  Room.ahead(@left.pack, @right.pack, @commanded, direction)
}

fn Driver.follow_passage(edit self, before: Velocity) fails Fault {
  claim if fails { identical(self, old self) }

  plan = @plan() else fail :too_heavy
  has_arrived = @motion.speed == 0 and @course().distance < arrival
  is_slowing = @motion.speed < before.abs()
  now = Tick { place: as_shown(@counter), velocity: @velocity(), plan, is_slowing, has_arrived }
  edit playback = @playback else return
  playback.follow(now)
  if playback.phase is :stopping and @motion.speed == 0 { @goal = :stop }
}

// There's none if a reel is too heavy for its motor.
fn Driver.plan(self) -> Plan? {
  Plan.new(try Pickup.of(@acceleration_limit()), @is_weighed())
}

fn Driver.is_weighed(self) -> Bool { @left.is_weighed() and @right.is_weighed() }
