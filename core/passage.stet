// A stretch of tape that's to be played at a steady speed, and how far that has got.

import ../units { Acceleration, Direction, Position, Velocity, max_play_speed, toward }
import ./odometer { Place }

const shortest_passage = 10_000  // µm
const slowest_passage = 20_000   // µm/s

// The tape's real speed is steady once the same speed has been commanded for this many ticks. A
// light reel on tape that drags takes the longest, and can be 3% out after a second.
const ticks_to_steady = 1500

// Added to each run-up, in nm. It's as far as the roller can be from where it was told to be.
const spare_run_up = 20_000_000

pub type PassageSpeed = Int where slowest_passage <= it <= max_play_speed

// The acceleration that a run-up is planned for.
pub type Pickup = Acceleration where it >= 10

pub data Passage { start: Position, finish: Position, speed: PassageSpeed }

// Returns none for a bad passage.
pub fn Passage.checked(start: Position, finish: Position, speed: Int) -> Passage? {
  if (finish - start).abs() < shortest_passage { return none }
  Passage { start, finish, speed: try PassageSpeed.of(speed) }
}

pub fn Passage.direction(self) -> Direction { toward(@finish - @start) }

// Where a pass starts from. There's room to reach the speed at half of the acceleration, since a
// reel may turn out to be heavier on the way.
pub fn Passage.run_up(self, pickup: Pickup) -> Place {
  length = @speed * @speed / pickup + @speed * ticks_to_steady + spare_run_up
  @start * 1000 - @direction().sign() * length
}

fn Passage.velocity(self) -> Velocity { @direction().sign() * @speed }

fn Passage.holds(self, position: Int) -> Bool {
  min(@start, @finish) <= position <= max(@start, @finish)
}

fn Passage.is_behind(self, position: Int) -> Bool {
  if @direction() is :forward { position > @finish } else { position < @finish }
}

// The tape winds to the run-up, runs from there through the finish, and stops.
pub type Phase = winding(Pickup) | running(Run) | stopping

// `held_ticks` is how long the passage's velocity has been commanded for, without a break.
pub data Run { held_ticks: Int = 0 } where 0 <= held_ticks <= ticks_to_steady

pub type Playback { pub readonly passage: Passage, pub readonly phase: Phase }

pub fn Playback.new(passage: Passage, limit: Pickup) -> Playback {
  Playback { passage, phase: :winding(limit) }
}

pub fn Playback.is_recording(self, position: Int, velocity: Velocity) -> Bool {
  @phase is :running(run)
    and run.held_ticks == ticks_to_steady
    and velocity == @passage.velocity()
    and @passage.holds(position)
}

// What became of the tape in a tick.
pub data Tick {
  position: Int,
  velocity: Velocity,
  limit: Pickup,
  // Whether it's commanded to rest, at the end of its course.
  has_arrived: Bool,
}

pub fn Playback.follow(edit self, now: Tick) {
  match @phase {
    :winding(_) => if now.has_arrived { @phase = :running(Run {}) }
    :running(run) => @follow_run(run, now)
    :stopping => {}
  }
}

fn Playback.follow_run(edit self, run: Run, now: Tick) {
  if now.has_arrived or @passage.is_behind(now.position) {
    @phase = :stopping
    return
  }

  is_at_speed = now.velocity == @passage.velocity()
  held_ticks = if is_at_speed { min(run.held_ticks + 1, ticks_to_steady) } else { 0 }
  @phase = :running(Run { held_ticks })
}
