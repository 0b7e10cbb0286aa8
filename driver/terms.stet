// The terms that the driver's claims use. They restate the code on purpose, so don't merge the two.

part of reeltape

// A command leaves the rest to the next tick, so it can't get around that tick's rules. All else
// that it does is to interrupt a passage.
spec fn only_sets_goal(before: Driver, after: Driver) -> Bool {
  identical(after, Driver {
    ..before,
    goal: after.goal,
    target: after.target,
    playback: after.playback,
  })
    and (after.goal is :locate(_) or after.target == before.target)
    and is_dropped(before.playback, after.playback)
}

// The place that a reading stands for.
spec fn place_of(numbering: Numbering, reading: Int) -> Int { (reading - numbering.offset) * 1000 }

spec fn is_report_of(progress: Progress, report: PassageReport, numbering: Numbering) -> Bool {
  is_same_place = if progress.last_recorded is some(place) {
    report.last_recorded is some(reading) and reading == place / 1000 + numbering.offset
  } else {
    report.last_recorded is none
  }

  is_same_place
    and report.status == progress.status
    and report.whole_passes == progress.whole_passes
}

// Whether two reports differ only in that the second one's reading is higher by `shift`.
spec fn is_renumbered(before: PassageReport?, after: PassageReport?, shift: Int) -> Bool {
  if before is some(was) and was.last_recorded is some(reading) {
    after is some(now)
      and now.status == was.status
      and now.whole_passes == was.whole_passes
      and now.last_recorded == reading + shift
  } else {
    after == before
  }
}

spec fn Driver.is_in_range(self) -> Bool { not @is_loaded() or Place.of(@counter) is not none }

spec fn Driver.creeps_as_commanded(self) -> Bool {
  if @is_loaded() and @right.stage() is :creeping(creep) {
    creep.way == @motion.direction.sign()
  } else {
    true
  }
}

spec fn fits(hub: Int, full: Int?) -> Bool {
  if full is some(radius) { hub < radius and radius <= 200_000 } else { true }
}

spec fn Driver.speed_asked(self) -> Int {
  match @goal {
    :stop => 0
    :play(_, speed) => speed
    :wind(_) | :locate(_) => @deck.wind_speed
    :passage => match @playback {
      some(playback) if playback.phase is :winding(_) => @deck.wind_speed
      some(playback) if playback.phase is :running(_) => playback.passage.speed
      else => 0
    }
  }
}
