// A stretch of tape that's to be played at a steady speed, and how far that has got.

import ../units { Acceleration, Direction, Position, Speed, Velocity, max_play_speed, toward }
import ./odometer { Place }

const shortest_passage = 10_000  // µm
const slowest_passage = 20_000   // µm/s
const most_passes = 1000

// The tape's real speed is steady once the same speed has been commanded for this many ticks. A
// light reel on tape that drags takes the longest, and can be 3% out after a second.
const ticks_to_steady = 1500

// The same until both reels have been weighed, since their servos are slower until then.
const unweighed_ticks_to_steady = 3000

// Added to each run-up, in nm. It's as far as the roller can be from where it was told to be.
const spare_run_up = 20_000_000

pub type PassageSpeed = Int where slowest_passage <= it <= max_play_speed
pub type Passes = Int where 1 <= it <= most_passes

// The acceleration that a run-up is planned for.
pub type Pickup = Acceleration where it >= 10

// What a pass allows for: the acceleration, and then the time for the real speed to get steady.
pub data Plan { pickup: Pickup, steadying_ticks: Steadying }

type Steadying = Int where ticks_to_steady <= it <= unweighed_ticks_to_steady

pub fn Plan.new(pickup: Pickup, is_weighed: Bool) -> Plan {
  Plan {
    pickup,
    steadying_ticks: if is_weighed { ticks_to_steady } else { unweighed_ticks_to_steady },
  }
}

pub data Passage { start: Position, finish: Position, speed: PassageSpeed, passes: Passes }

// Returns none for a bad passage.
pub fn Passage.checked(start: Position, finish: Position, speed: Int, passes: Int) -> Passage? {
  if (finish - start).abs() < shortest_passage { return none }
  Passage { start, finish, speed: try PassageSpeed.of(speed), passes: try Passes.of(passes) }
}

pub fn Passage.direction(self) -> Direction { toward(@finish - @start) }

// Where a pass starts from. There's room to reach the speed at half of the acceleration, since a
// reel may turn out to be heavier on the way.
pub fn Passage.run_up(self, plan: Plan) -> Place {
  length = @speed * @speed / plan.pickup + @speed * plan.steadying_ticks + spare_run_up
  @start * 1000 - @direction().sign() * length
}

fn Passage.velocity(self) -> Velocity { @direction().sign() * @speed }

fn Passage.holds(self, position: Int) -> Bool {
  min(@start, @finish) <= position <= max(@start, @finish)
}

fn Passage.is_behind(self, position: Int) -> Bool {
  if @direction() is :forward { position > @finish } else { position < @finish }
}

pub type Status = under_way | complete | cut_short | interrupted

// A pass is whole if the signal was on for all of it. `last_recorded` is the last counter reading
// with the signal on, which is where to resume from.
pub data Report { status: Status, whole_passes: Int, last_recorded: Position? }

// For each pass the tape winds to the run-up, and runs from there through the finish.
pub type Phase = winding(Plan) | running(Run) | stopping

// `held_ticks` is how long the passage's velocity has been commanded for, without a break.
pub data Run { steadying_ticks: Steadying, held_ticks: Int = 0, coverage: Coverage = :not_begun }
  where 0 <= held_ticks <= steadying_ticks

pub fn Run.new(plan: Plan) -> Run { Run { steadying_ticks: plan.steadying_ticks } }

fn Run.is_steady(self) -> Bool { @held_ticks == @steadying_ticks }

// Whether the signal has been on in every tick that a pass has spent in the passage.
pub type Coverage = not_begun | unbroken | broken

// Whether a run that's at this place and speed is steady in time, if nothing slows it.
pub fn Run.will_be_whole(
  self,
  passage: Passage,
  place: Place,
  speed: Speed,
  limit: Pickup,
) -> Bool {
  if @is_steady() or @coverage is :broken { return @coverage is not :broken }
  speeding_up = (passage.speed * passage.speed - speed * speed) / (2 * limit)
  steadying = passage.speed * (@steadying_ticks - @held_ticks)
  speeding_up + steadying <= passage.direction().sign() * (passage.start * 1000 - place)
}

pub type Playback {
  pub readonly passage: Passage,
  pub readonly phase: Phase,
  pub readonly report: Report = Report { status: :under_way, whole_passes: 0, last_recorded: none },
}

pub fn Playback.new(passage: Passage, plan: Plan) -> Playback {
  Playback { passage, phase: :winding(plan) }
}

pub fn Playback.interrupt(edit self) {
  if @report.status is :under_way { @end(:interrupted) }
}

fn Playback.end(edit self, status: Status) {
  @report.status = status
  @phase = :stopping
}

pub fn Playback.is_recording(self, position: Int, velocity: Velocity) -> Bool {
  @phase is :running(run)
    and run.is_steady()
    and velocity == @passage.velocity()
    and @passage.holds(position)
}

// What became of the tape in a tick.
pub data Tick {
  position: Int,
  velocity: Velocity,
  // What a pass would allow for if it were planned now.
  plan: Plan,
  is_slowing: Bool,
  // Whether it's commanded to rest, at the end of its course.
  has_arrived: Bool,
}

pub fn Playback.follow(edit self, now: Tick) {
  match @phase {
    :winding(plan) => if now.has_arrived { @leave_run_up(plan, now.plan) }
    :running(run) => @follow_run(run, now)
    :stopping => {}
  }
}

// A long wind can leave the reels much slower than the run-up was planned for.
fn Playback.leave_run_up(edit self, plan: Plan, fresh: Plan) {
  @phase = if fresh.pickup < plan.pickup * 2 / 3 {
    :winding(fresh)
  } else {
    :running(Run.new(plan))
  }
}

fn Playback.follow_run(edit self, run: Run, now: Tick) {
  if now.has_arrived { return @end(:cut_short) }

  // Tape that began to slow before the finish goes on to where it's parked, as in any play.
  is_parking = now.is_slowing and run.held_ticks == 0
  if @passage.is_behind(now.position) and not is_parking { return @end_pass(run, now.plan) }

  is_at_speed = now.velocity == @passage.velocity()
  var next = run
  next.held_ticks = if is_at_speed { min(run.held_ticks + 1, run.steadying_ticks) } else { 0 }
  if @passage.holds(now.position) {
    if next.is_steady() { @report.last_recorded = now.position }
    next.coverage = if next.is_steady() and run.coverage is not :broken {
      :unbroken
    } else {
      :broken
    }
  }

  @phase = :running(next)
}

fn Playback.end_pass(edit self, run: Run, plan: Plan) {
  if run.coverage is not :unbroken { return @end(:cut_short) }
  @report.whole_passes += 1
  if @report.whole_passes == @passage.passes { return @end(:complete) }
  @phase = :winding(plan)
}
