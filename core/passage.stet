// A stretch of tape that's to be played at a steady speed, and how far that has got.

import ../units { Acceleration, Direction, Reading, Speed, Velocity, max_play_speed, toward }
import ./place { FarPlace, Numbering, Place, farthest_asked }

const shortest_passage = 10_000_000  // nm
const slowest_passage = 20_000       // µm/s
const most_passes = 1000

// The tape's real speed is steady once the same speed has been commanded for this many ticks. A
// light reel on tape that drags takes the longest, and can be 3% out after a second.
const ticks_to_steady = 1500

// The same until both reels have been weighed, since their servos are slower until then.
const unweighed_ticks_to_steady = 3000

// Added to each run-up, in nm. It's as far as the roller can be from where it was told to be.
const spare_run_up = 20_000_000

pub type PassageSpeed = Int where slowest_passage <= it <= max_play_speed
pub type Passes = Int where 1 <= it <= most_passes

// The acceleration that a run-up is planned for.
pub type Pickup = Acceleration where it >= 10

// What a pass allows for: the acceleration, and then the time for the real speed to get steady.
pub data Plan { pickup: Pickup, steadying_ticks: Steadying }

type Steadying = Int where ticks_to_steady <= it <= unweighed_ticks_to_steady

pub fn Plan.new(pickup: Pickup, is_weighed: Bool) -> Plan {
  Plan {
    pickup,
    steadying_ticks: if is_weighed { ticks_to_steady } else { unweighed_ticks_to_steady },
  }
}

// Whether the reels have been weighed since this was planned, so that far less run-up will do.
pub fn Plan.is_outdated_by(self, fresh: Plan) -> Bool { fresh.steadying_ticks < @steadying_ticks }

pub data Passage { start: FarPlace, finish: FarPlace, speed: PassageSpeed, passes: Passes }
  where max(start.abs(), finish.abs()) <= farthest_asked, (finish - start).abs() >= shortest_passage

// Returns none for a bad passage.
pub fn Passage.checked(start: FarPlace, finish: FarPlace, speed: Int, passes: Int) -> Passage? {
  require max(start.abs(), finish.abs()) <= farthest_asked

  if (finish - start).abs() < shortest_passage { return none }
  Passage { start, finish, speed: try PassageSpeed.of(speed), passes: try Passes.of(passes) }
}

pub fn Passage.direction(self) -> Direction { toward(@finish - @start) }

// Where a pass starts from. There's room to reach the speed at half of the acceleration, since a
// reel may turn out to be heavier on the way.
pub fn Passage.run_up(self, plan: Plan) -> FarPlace {
  length = @speed * @speed / plan.pickup + @speed * plan.steadying_ticks + spare_run_up
  @start - @direction().sign() * length
}

fn Passage.velocity(self) -> Velocity { @direction().sign() * @speed }

fn Passage.holds(self, place: Int) -> Bool { min(@start, @finish) <= place <= max(@start, @finish) }

fn Passage.is_behind(self, place: Int) -> Bool {
  if @direction() is :forward { place > @finish } else { place < @finish }
}

pub type Status = under_way | complete | cut_short | interrupted

// A pass is whole if the signal was on for all of it. `last_recorded` is the last counter reading
// with the signal on, which is where to resume from.
pub data Report { status: Status, whole_passes: Int, last_recorded: Reading? }

// The same as it's kept, with a place that stays put when the counter is set.
pub data Progress {
  status: Status = :under_way,
  whole_passes: Int = 0,
  last_recorded: FarPlace? = none,
}

// For each pass the tape winds to the run-up, and runs from there through the finish.
pub type Phase = winding(Plan) | running(Run) | stopping

// `held_ticks` is how long the passage's velocity has been commanded for, without a break.
pub data Run { steadying_ticks: Steadying, held_ticks: Int = 0, coverage: Coverage = :not_begun }
  where 0 <= held_ticks <= steadying_ticks

pub fn Run.new(plan: Plan) -> Run { Run { steadying_ticks: plan.steadying_ticks } }

fn Run.is_steady(self) -> Bool { @held_ticks == @steadying_ticks }

// Whether the signal has been on in every tick that a pass has spent in the passage.
pub type Coverage = not_begun | unbroken | broken

// Whether a run that's at this place and speed is steady in time, if nothing slows it.
pub fn Run.will_be_whole(
  self,
  passage: Passage,
  place: Place,
  speed: Speed,
  limit: Pickup,
) -> Bool {
  if @is_steady() or @coverage is :broken { return @coverage is not :broken }
  speeding_up = (passage.speed * passage.speed - speed * speed) / (2 * limit)
  steadying = passage.speed * (@steadying_ticks - @held_ticks)
  speeding_up + steadying <= passage.direction().sign() * (passage.start - place)
}

pub type Playback {
  pub readonly passage: Passage,
  pub readonly phase: Phase,
  pub readonly progress: Progress = Progress {},
}
  claim (@progress.status is :under_way) == (@phase is not :stopping)
  // It's complete exactly when all of its passes are whole.
  claim 0 <= @progress.whole_passes <= @passage.passes
  claim (@progress.status is :complete) == (@progress.whole_passes == @passage.passes)
  // The place to resume from is in the passage.
  claim if @progress.last_recorded is some(place) { @passage.spans(place) }

pub fn Playback.new(passage: Passage, plan: Plan) -> Playback {
  Playback { passage, phase: :winding(plan) }
}

pub fn Playback.report(self, numbering: Numbering) -> Report {
  Progress { status, whole_passes, last_recorded } = @progress
  place = last_recorded else return Report { status, whole_passes, last_recorded: none }
  Report { status, whole_passes, last_recorded: numbering.reading(place) }
}

// A passage that has ended already is left as it was.
pub fn interrupt(edit latest: Playback?) {
  if edit latest is some(playback) and playback.progress.status is :under_way {
    playback.end_early(:interrupted)
  }
}

fn Playback.end_early(edit self, status: Status) {
  proved require @progress.status is :under_way, status is :cut_short | :interrupted

  @progress.status = status
  @phase = :stopping
}

pub fn Playback.is_recording(self, place: Int, velocity: Velocity) -> Bool {
  @phase is :running(run)
    and run.is_steady()
    and velocity == @passage.velocity()
    and @passage.holds(place)
}

// What became of the tape in a tick.
pub data Tick {
  // As the counter shows it, so that the signal agrees with what a caller sees.
  place: Int,
  velocity: Velocity,
  // What a pass would allow for if it were planned now.
  plan: Plan,
  is_slowing: Bool,
  // Whether it's commanded to rest, at the end of its course.
  has_arrived: Bool,
}

pub fn Playback.follow(edit self, now: Tick) {
  claim @follows(old self, now.place, @is_recording(now.place, now.velocity))

  match @phase {
    :winding(plan) if plan.is_outdated_by(now.plan) => @phase = :winding(now.plan)
    :winding(plan) => if now.has_arrived { @leave_run_up(plan, now.plan) }
    :running(run) => @follow_run(run, now)
    :stopping => {}
  }
}

// A long wind can leave the reels much slower than the run-up was planned for.
fn Playback.leave_run_up(edit self, plan: Plan, fresh: Plan) {
  proved require @progress.status is :under_way

  @phase = if fresh.pickup < plan.pickup * 2 / 3 {
    :winding(fresh)
  } else {
    :running(Run.new(plan))
  }
}

fn Playback.follow_run(edit self, run: Run, now: Tick) {
  proved require @progress.status is :under_way

  if now.has_arrived { return @end_early(:cut_short) }

  // Tape that began to slow before the finish goes on to where it's parked, as in any play.
  is_parking = now.is_slowing and run.held_ticks == 0
  if @passage.is_behind(now.place) and not is_parking { return @end_pass(run, now.plan) }

  is_at_speed = now.velocity == @passage.velocity()
  var next = run
  next.held_ticks = if is_at_speed { min(run.held_ticks + 1, run.steadying_ticks) } else { 0 }
  if @passage.holds(now.place) {
    if next.is_steady() { @progress.last_recorded = now.place }
    next.coverage = if next.is_steady() and run.coverage is not :broken {
      :unbroken
    } else {
      :broken
    }
  }

  @phase = :running(next)
}

fn Playback.end_pass(edit self, run: Run, plan: Plan) {
  proved require @progress.status is :under_way

  if run.coverage is not :unbroken { return @end_early(:cut_short) }
  @progress.whole_passes += 1
  if @progress.whole_passes < @passage.passes {
    @phase = :winding(plan)
  } else {
    @progress.status = :complete
    @phase = :stopping
  }
}

pub spec fn Passage.spans(self, place: Int) -> Bool {
  @start <= place <= @finish or @finish <= place <= @start
}

// Whether this is what's left of `before` when its command is dropped.
pub spec fn is_dropped(before: Playback?, after: Playback?) -> Bool {
  if before is some(was) and was.progress.status is :under_way {
    after is some(now)
      and now.passage == was.passage
      and now.progress == Progress { ..was.progress, status: :interrupted }
  } else {
    after == before
  }
}

// Whether this is what became of `before` in a tick that left the counter and the signal so.
pub spec fn Playback.follows(self, before: Playback, place: Int, is_on: Bool) -> Bool {
  is_past = (place - @passage.finish) * (@passage.finish - @passage.start).sign() > 0
  ends_whole = before.coverage() is :unbroken and is_past
  coverage: Coverage = match before.coverage() {
    _ if before.phase is not :running(_) or @phase is not :running(_) => :not_begun
    so_far if not @passage.spans(place) => so_far
    :not_begun | :unbroken if is_on => :unbroken
    else => :broken
  }

  @passage == before.passage
    and @coverage() == coverage
    and @progress.last_recorded == if is_on { place } else { before.progress.last_recorded }
    and (@progress.whole_passes == before.progress.whole_passes
      or (ends_whole and @progress.whole_passes == before.progress.whole_passes + 1))
    // A pass that isn't whole is the last.
    and (before.phase is not :running(_) or @phase is not :winding(_) or ends_whole)
    and (before.progress.status is :under_way or self == before)
    and (@progress.status is :interrupted) == (before.progress.status is :interrupted)
}

spec fn Playback.coverage(self) -> Coverage {
  if @phase is :running(run) { run.coverage } else { :not_begun }
}
