// A stretch of tape that's to be played at a steady speed, and how far that has got.

import ../units { Acceleration, Direction, Position, Speed, Velocity, max_play_speed, toward }
import ./odometer { Place }

const shortest_passage = 10_000  // µm
const slowest_passage = 20_000   // µm/s
const most_passes = 1000

// The tape's real speed is steady once the same speed has been commanded for this many ticks. A
// light reel on tape that drags takes the longest, and can be 3% out after a second.
const ticks_to_steady = 1500

// Added to each run-up, in nm. It's as far as the roller can be from where it was told to be.
const spare_run_up = 20_000_000

pub type PassageSpeed = Int where slowest_passage <= it <= max_play_speed
pub type Passes = Int where 1 <= it <= most_passes

// The acceleration that a run-up is planned for.
pub type Pickup = Acceleration where it >= 10

pub data Passage { start: Position, finish: Position, speed: PassageSpeed, passes: Passes }

// Returns none for a bad passage.
pub fn Passage.checked(start: Position, finish: Position, speed: Int, passes: Int) -> Passage? {
  if (finish - start).abs() < shortest_passage { return none }
  Passage { start, finish, speed: try PassageSpeed.of(speed), passes: try Passes.of(passes) }
}

pub fn Passage.direction(self) -> Direction { toward(@finish - @start) }

// Where a pass starts from. There's room to reach the speed at half of the acceleration, since a
// reel may turn out to be heavier on the way.
pub fn Passage.run_up(self, pickup: Pickup) -> Place {
  length = @speed * @speed / pickup + @speed * ticks_to_steady + spare_run_up
  @start * 1000 - @direction().sign() * length
}

fn Passage.velocity(self) -> Velocity { @direction().sign() * @speed }

fn Passage.holds(self, position: Int) -> Bool {
  min(@start, @finish) <= position <= max(@start, @finish)
}

fn Passage.is_behind(self, position: Int) -> Bool {
  if @direction() is :forward { position > @finish } else { position < @finish }
}

pub type Status = under_way | complete | cut_short | interrupted

// A pass is whole if the signal was on for all of it. `last_recorded` is the last counter reading
// with the signal on, which is where to resume from.
pub data Report { status: Status, whole_passes: Int, last_recorded: Position? }

// For each pass the tape winds to the run-up, and runs from there through the finish.
pub type Phase = winding(Pickup) | running(Run) | stopping

// `held_ticks` is how long the passage's velocity has been commanded for, without a break.
pub data Run { held_ticks: Int = 0, coverage: Coverage = :not_begun }
  where 0 <= held_ticks <= ticks_to_steady

// Whether the signal has been on in every tick that a pass has spent in the passage.
pub type Coverage = not_begun | unbroken | broken

// Whether a run that's at this place and speed is steady in time, if nothing slows it.
pub fn Run.will_be_whole(
  self,
  passage: Passage,
  place: Place,
  speed: Speed,
  limit: Pickup,
) -> Bool {
  if @held_ticks == ticks_to_steady or @coverage is :broken { return @coverage is not :broken }
  speeding_up = (passage.speed * passage.speed - speed * speed) / (2 * limit)
  steadying = passage.speed * (ticks_to_steady - @held_ticks)
  speeding_up + steadying <= passage.direction().sign() * (passage.start * 1000 - place)
}

pub type Playback {
  pub readonly passage: Passage,
  pub readonly phase: Phase,
  pub readonly report: Report = Report { status: :under_way, whole_passes: 0, last_recorded: none },
}

pub fn Playback.new(passage: Passage, limit: Pickup) -> Playback {
  Playback { passage, phase: :winding(limit) }
}

pub fn Playback.interrupt(edit self) {
  if @report.status is :under_way { @end(:interrupted) }
}

fn Playback.end(edit self, status: Status) {
  @report.status = status
  @phase = :stopping
}

pub fn Playback.is_recording(self, position: Int, velocity: Velocity) -> Bool {
  @phase is :running(run)
    and run.held_ticks == ticks_to_steady
    and velocity == @passage.velocity()
    and @passage.holds(position)
}

// What became of the tape in a tick.
pub data Tick {
  position: Int,
  velocity: Velocity,
  limit: Pickup,
  is_slowing: Bool,
  // Whether it's commanded to rest, at the end of its course.
  has_arrived: Bool,
}

pub fn Playback.follow(edit self, now: Tick) {
  match @phase {
    :winding(pickup) => if now.has_arrived { @leave_run_up(pickup, now.limit) }
    :running(run) => @follow_run(run, now)
    :stopping => {}
  }
}

// A long wind can leave the reels much slower than the run-up was planned for.
fn Playback.leave_run_up(edit self, pickup: Pickup, limit: Pickup) {
  @phase = if limit < pickup * 2 / 3 { :winding(limit) } else { :running(Run {}) }
}

fn Playback.follow_run(edit self, run: Run, now: Tick) {
  if now.has_arrived { return @end(:cut_short) }

  // Tape that began to slow before the finish goes on to where it's parked, as in any play.
  is_parking = now.is_slowing and run.held_ticks == 0
  if @passage.is_behind(now.position) and not is_parking { return @end_pass(run, now.limit) }

  is_at_speed = now.velocity == @passage.velocity()
  held_ticks = if is_at_speed { min(run.held_ticks + 1, ticks_to_steady) } else { 0 }
  var coverage = run.coverage
  if @passage.holds(now.position) {
    is_steady = held_ticks == ticks_to_steady
    if is_steady { @report.last_recorded = now.position }
    coverage = if is_steady and coverage is not :broken { :unbroken } else { :broken }
  }

  @phase = :running(Run { held_ticks, coverage })
}

fn Playback.end_pass(edit self, run: Run, limit: Pickup) {
  if run.coverage is not :unbroken { return @end(:cut_short) }
  @report.whole_passes += 1
  if @report.whole_passes == @passage.passes { return @end(:complete) }
  @phase = :winding(limit)
}
