// The terms that the driver's claims use. They restate the code on purpose, so don't merge the two.

part of reeltape

// A command leaves the rest to the next tick, so it can't get around that tick's rules. All else
// that it does is to interrupt a passage.
spec fn only_sets_goal(before: Driver, after: Driver) -> Bool {
  identical(after, Driver {
    ..before,
    goal: after.goal,
    target: after.target,
    playback: after.playback,
  })
    and (after.goal is :locate(_) or after.target == before.target)
    and is_dropped(before.playback, after.playback)
}

// The place that a reading stands for.
spec fn place_of(numbering: Numbering, reading: Int) -> Int { (reading - numbering.offset) * 1000 }

spec fn is_report_of(progress: Progress, report: PassageReport, numbering: Numbering) -> Bool {
  is_same_place = if progress.last_recorded is some(place) {
    report.last_recorded is some(reading) and reading == place / 1000 + numbering.offset
  } else {
    report.last_recorded is none
  }

  is_same_place
    and report.status == progress.status
    and report.whole_passes == progress.whole_passes
}

// Whether two reports differ only in that the second one's reading is higher by `shift`.
spec fn is_renumbered(before: PassageReport?, after: PassageReport?, shift: Int) -> Bool {
  if before is some(was) and was.last_recorded is some(reading) {
    after is some(now)
      and now.status == was.status
      and now.whole_passes == was.whole_passes
      and now.last_recorded == reading + shift
  } else {
    after == before
  }
}

spec fn Driver.is_in_range(self) -> Bool { not @is_loaded() or Place.of(@counter) is not none }

spec fn Driver.creeps_as_commanded(self) -> Bool {
  if @is_loaded() and @right.stage() is :creeping(creep) {
    creep.way == @motion.direction.sign()
  } else {
    true
  }
}

spec fn fits(hub: Int, full: Int?) -> Bool {
  if full is some(radius) { hub < radius and radius <= 200_000 } else { true }
}

spec fn Driver.speed_asked(self) -> Int {
  match @goal {
    :stop => 0
    :play(_, speed) => speed
    :wind(_) | :locate(_) => @deck.wind_speed
    :passage => match @playback {
      some(playback) if playback.phase is :winding(_) => @deck.wind_speed
      some(playback) if playback.phase is :running(_) => playback.passage.speed
      else => 0
    }
  }
}

// The rest are for the steps of a tick. They compare the driver before a step and after it.

// All that a step may do to the odometer is to restart its wait, and the direction only
// turns at a confirmed stop.
spec fn respects_stops(before: Driver, after: Driver) -> Bool {
  (after.odometer == before.odometer or after.odometer == Odometer.new(before.odometer.latest))
    and (after.motion.direction == before.motion.direction
      or (before.motion.speed == 0 and before.odometer.is_stopped))
}

// The claims on `tick` that are about the command, for a step that doesn't halt.
spec fn follows_command(before: Driver, after: Driver) -> Bool {
  limit = after.acceleration_limit()
  must_slow = before.goal is :stop or after.setback > 700_000
  is_located = if before.goal is :locate(_) and after.goal is :stop {
    (after.counter - before.target).abs() < 500_000
      or after.ahead(toward(before.target - after.commanded)).parking.distance < arrival
  } else {
    true
  }

  is_reported = if before.playback is some(was) {
    after.playback is some(playback)
      and playback.follows(was, place_of(after.numbering, after.position()), after.is_recording())
  } else {
    after.playback is none
  }

  (after.goal == before.goal or after.goal is :stop)
    and after.motion.speed <= max(before.motion.speed, before.speed_asked())
    and (after.velocity() - before.velocity()).abs() <= limit
    and (not must_slow or after.motion.speed == max(before.motion.speed - limit, 0))
    and (after.motion.speed == 0 or after.odometer == Odometer.new(before.odometer.latest))
    and (after.creeps_as_commanded() or not before.creeps_as_commanded())
    and is_located
    and is_reported
}

spec fn is_within(torques: Torques, deck: Deck) -> Bool {
  max(torques.left.abs(), torques.right.abs()) <= deck.max_torque
}
