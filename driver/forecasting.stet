// How long the command will take, from what's known of the reels and the room ahead.

part of reeltape

// In ticks. There's none if weighing the reels could still change it by more than 1%.
fn Driver.forecast(self) -> Int? {
  limit = min(@deck.max_acceleration, min(@left.expected_limit(), @right.expected_limit()))
  plan = Plan.new(try Pickup.of(limit), @is_weighed())
  ticks = try @ticks_remaining(plan.pickup, @plan_at_passage() else plan)
  if not @is_weighed() {
    // Weighing can raise the limit at any moment, as far as the deck's own.
    best = Plan.new(@deck.max_acceleration, is_weighed: true)
    soonest = try @ticks_remaining(best.pickup, best)
    if (ticks - soonest).abs() > ticks / 100 { return none }
  }

  ticks
}

// Large reels can be much heavier or lighter there, and that would add up over many passes. There's
// none without a passage, or for one that these reels could never get to.
fn Driver.plan_at_passage(self) -> Plan? {
  if @goal is not :passage { return none }
  way = (try @playback).passage.start - @commanded
  thickness = @left.pack.thickness else @right.pack.thickness else usual_thickness
  left = try @left.limit_after(@deck, -way, thickness)
  right = try @right.limit_after(@deck, way, thickness)
  Plan.new(try Pickup.of(min(@deck.max_acceleration, min(left, right))), @is_weighed())
}

fn Driver.ticks_remaining(self, limit: Pickup, there: Plan) -> Int? {
  if @goal is :passage and @playback is some(playback) {
    return ticks_to_play(playback, @outlook(), limit, there)
  }

  course = @course()
  is_to_end = @goal is not :stop and course.distance == course.approach.distance
  if is_to_end and @tape_left(course.direction) is none { return none }
  ticks_to_finish(@motion, course, limit, @odometer.ticks_to_wait())
}

fn Driver.outlook(self) -> Outlook {
  Outlook {
    place: @commanded,
    motion: @motion,
    wait: @odometer.ticks_to_wait(),
    wind_speed: @deck.wind_speed,
    radius: max(@left.body.radius, @right.body.radius),
    forward: @parking(:forward),
    backward: @parking(:backward),
  }
}

fn Driver.parking(self, direction: Direction) -> Parking {
  ahead = @ahead(direction)
  place = FarPlace.of(@commanded + direction.sign() * ahead.parking.distance)
    else panic("a measured reel has an end")
  Parking { place, sure_share: ahead.parking.sure_share, is_known: ahead.is_known }
}
