// A driver for the two reel motors of a tape deck that handles old, brittle tape.
//
// The right reel keeps the roller on the commanded position, and the left reel keeps the tension
// arm in its middle. Most of each torque is worked out in advance, from what has been learned of
// that reel, and a servo supplies the rest.
//
// This file has the public calls, and what they claim. The work of a tick is in driver/, and begins
// with transport.stet.

pub module
must only panic explicitly

part driver/transport, driver/loading, driver/steering, driver/landing
part driver/stopping, driver/forecasting, driver/terms

import ./core/arm
import ./core/brake { brake, only_brakes }
import ./core/easing { Easing }
import ./core/forecast { ticks_to_finish }
import ./core/lookout { Lookout, is_pushed, is_spilling }
import ./core/motion { Course, Motion, can_stop, endless, stopping_distance }
import ./core/odometer { Movement, Odometer, Travel, roller_tolerance, shorter_way, stays_by }
import ./core/pack { Full, Pack, usual_thickness }
import ./core/passage { Passage, Pickup, Plan, Playback, Progress, Tick, interrupt, is_dropped }
import ./core/place { FarPlace, Numbering, Place, as_shown, farthest_asked }
import ./core/reel { Demand, Reel, Roller, SpeedChange, is_only_driven, keeps_estimates }
import ./core/room { Room }
import ./core/servo { Shortfall }
import ./core/timetable { Outlook, Parking, ticks_to_play }
import ./deck
import ./fault
import ./units {
  Acceleration, Direction, Hub, Inertia, PlaySpeed, Position, Radius, Reading, Speed, Torque,
  Velocity, max_radius, toward,
}

pub type Deck = deck.Deck
pub type Sensors = deck.Sensors
pub type Torques = deck.Torques
pub type Fault = fault.Fault
pub type PassageReport = passage.Report
pub type PassageStatus = passage.Status

// The usual playing speeds, named in inches a second.
pub const ips_1_7_8 = 47_625
pub const ips_3_3_4 = 95_250
pub const ips_7_1_2 = 190_500
pub const ips_15 = 381_000
pub const ips_30 = 762_000

// Why a command wasn't taken. A refused command changes nothing.
pub table Refusal | message: Str {
  already_loaded  | "a tape is already loaded"
  not_loaded      | "no tape is loaded"
  arm_not_lifted  | "the tension arm isn't near its middle"
  not_measured    | "both reels have to be measured first, by playing for one turn"
  still_moving    | "the reels haven't stopped"
  bad_full_radius | "a full radius has to be more than its hub's, and at most 200 mm"
  bad_passage     | "a passage needs 10 mm of tape, a playing speed from 20 mm/s, and 1 to 1,000 passes"
}

Refusal is Shown {
  fn text(self) -> Text { @message }
}

// While it's unloaded or halted, the motors only brake, once any stuck tape has been eased to a
// stop. A tape that's just been loaded settles until it has stopped with the arm in its middle, and
// any command waits for that.
pub type State = unloaded | settling | ready | halted(Fault)

// The command that's being carried out. A locate's place is in the counter's present numbering.
pub type Goal = stop | play(Direction, PlaySpeed) | wind(Direction) | locate(Reading) | passage

// What the driver believes about a reel. The radius is only a guess until it's measured, and the
// inertia until it's weighed.
pub data Estimate { radius: Radius, is_measured: Bool, inertia: Inertia, is_weighed: Bool }

pub type Driver {
  deck: Deck,
  pub readonly state: State = :unloaded,
  pub readonly goal: Goal = :stop,
  motion: Motion = Motion.at_rest(:forward),
  odometer: Odometer,
  arm: u16,
  left: Reel,
  right: Reel,
  lookout: Lookout = Lookout.new(),
  // Where the roller says that the tape is, in nm. It would take nine million km to wrap.
  counter: Int = 0,
  // How fast the roller is going, in µm/s, smoothed over about 8 ticks as a reel's spin is.
  tape_speed: Travel = 0,
  numbering: Numbering = Numbering.as_loaded(),
  commanded: Place = 0,
  // The place that a locate is going to. `goal` only shows its reading.
  target: FarPlace = 0,
  // Where the roller was when the tape was last asked to start.
  start: Place = 0,
  // How far the roller has gone against the commanded direction since the last confirmed stop, in
  // nm. It stays as it is once the tape has turned back.
  setback: Setback = 0,
  // The time that the operator has left to let go in. It's 0 once both reels are seen to be free.
  hold_ticks: HoldTicks = 0,
  // How long the tape has been waited for at a locate's place, and hasn't got there.
  landing_ticks: LandingTicks = 0,
  // The latest passage since the loading.
  playback: Playback? = none,
  // The stop that's being made under tension, for tape that stuck while it was moving.
  easing: Easing? = none,
}
  // Nothing is commanded without a tape, and nothing faster than play until it's measured.
  claim @state is :ready or @motion.speed == 0
  claim @state is :settling | :ready or @goal is :stop
  claim if @motion.speed > ips_30 or @goal is :wind(_) | :locate(_) | :passage {
    @state is :ready and @left.is_measured() and @right.is_measured()
  }
  claim if @state is :settling { not @left.is_measured() and not @right.is_measured() }
  claim if @state is :ready { @left.is_settled and @right.is_settled }
  // Nor while the operator may still be holding a reel.
  claim if @state is :ready { @hold_ticks == 0 }
  // However often a locate is renumbered, it's to a place that could have been asked for.
  claim if @goal is :locate(reading) {
    @target == place_of(@numbering, reading) and @target.abs() <= farthest_asked
  }
  // A passage is only under way while it's the command.
  claim if @playback is some(playback) and playback.progress.status is :under_way {
    @goal is :passage
  }
  // Only stuck tape is eased, and never once the reels may be changed.
  claim if @easing is not none { @state == :halted(:stuck) and not @odometer.is_stopped }
  // Each reel's limit is one that this deck's motor has the torque for.
  claim @left.body.can_follow(@deck, @left.body.acceleration_limit)
  claim @right.body.can_follow(@deck, @right.body.acceleration_limit)
  // However strong that motor is, the limit doesn't let the reel's inertia swamp the drag.
  claim @left.body.leaves_drag_plain(@deck, @left.body.acceleration_limit)
  claim @right.body.leaves_drag_plain(@deck, @right.body.acceleration_limit)
  // A creep only goes the commanded way, so it can't turn the tape back before a confirmed stop.
  claim every pub method {
    if (old self).creeps_as_commanded() { @creeps_as_commanded() }
  }
  // A loaded tape is always somewhere that `set_counter` can renumber it from.
  claim every pub method {
    if (old self).is_in_range() { @is_in_range() }
  }

// `sensors` is a first reading, which the first tick is compared with.
pub fn Driver.new(deck: Deck, sensors: Sensors) -> Driver {
  claim result.creeps_as_commanded() and result.is_in_range()

  Driver {
    deck,
    odometer: Odometer.new(sensors),
    arm: sensors.arm,
    left: Reel.unknown(deck),
    right: Reel.unknown(deck),
  }
}

// Takes hold of a tape. The operator first turns a reel until the arm is near its middle, and holds
// it still, and then lets go within two seconds of this call. This is also how to carry on after a
// fault. The tape counter is set to `position`. A reel that's given the radius at which it's full,
// in µm, isn't wound beyond that.
pub fn Driver.load(
  edit self,
  left_hub: Hub,
  right_hub: Hub,
  position: Position = 0,
  left_full: Int? = none,
  right_full: Int? = none,
) fails Refusal {
  spec is_threaded =
    not (old self).is_loaded() and 16_384 <= old @arm < 49_152 and old @odometer.is_stopped
  claim succeeds == (is_threaded and fits(left_hub, left_full) and fits(right_hub, right_full))
  claim if succeeds { @state is :settling and @goal is :stop } else { identical(self, old self) }
  claim if succeeds { @position() == position and @passage_report() is none }
  claim if succeeds { @odometer.quiet_ticks == 0 and not @odometer.is_stopped }
  claim if succeeds { @left.pack.hub == left_hub and @right.pack.hub == right_hub }
  claim if succeeds {
    @left.pack.full == left_full and @right.pack.full == right_full
  }

  claim if succeeds {
    @right.pack.loaded_at == @commanded and @left.pack.loaded_at == -@commanded
  }

  claim if succeeds { @motion == Motion.at_rest(:backward) }
  claim @deck == old @deck

  if @is_loaded() { fail :already_loaded }
  if not arm.is_lifted(@arm) { fail :arm_not_lifted }
  if not @is_stopped() { fail :still_moving }
  place = Numbering.as_loaded().place(position)
  left = Pack.new(left_hub, full_radius(left_hub, left_full), -place)
  right = Pack.new(right_hub, full_radius(right_hub, right_full), place)

  slack = arm.slack(@deck, @arm)
  @left = Reel.loaded(@deck, left, -place - slack * 1000, slack)
  @right = Reel.loaded(@deck, right, place, 0)
  @lookout = Lookout.new()
  @counter = place
  @numbering = Numbering.as_loaded()
  @commanded = place
  @odometer.restart_wait()
  @motion = Motion.at_rest(:backward)  // The tape is about to slide that way.
  @hold_ticks = longest_hold
  @playback = none
  @state = :settling
}

// Lets go of a tape that has stopped. The reels can be changed once they've stopped again.
pub fn Driver.unload(edit self) fails Refusal {
  claim succeeds == old @odometer.is_stopped
  claim if succeeds { @state is :unloaded } else { identical(self, old self) }
  claim if succeeds { is_dropped(old @playback, @playback) }
  claim @counter == old @counter and @numbering == old @numbering
  claim @motion.direction == old @motion.direction and @deck == old @deck
  claim @odometer
    == if succeeds and (old self).is_loaded() {
      Odometer.new(old @odometer.latest)
    } else {
      old @odometer
    }

  if not @is_stopped() { fail :still_moving }
  @release(:unloaded)
}

// Renumbers the tape, so that the counter reads `position` here. The tape may be moving, and what
// the deck was doing carries on to the same place on the tape.
pub fn Driver.set_counter(edit self, position: Position) fails Refusal {
  claim if (old self).is_loaded() { succeeds } else { fails :not_loaded }
  claim if succeeds { @position() == position } else { identical(self, old self) }

  // Only the numbers change, so there's no move, no fault and nothing to measure again.
  claim identical(self, Driver { ..old self, numbering: @numbering, goal: @goal })

  // A recording isn't broken, a locate has as far to go, and so has the way back to resume.
  spec shift = if (old self).is_loaded() { position - (old self).position() } else { 0 }
  claim @is_recording() == (old self).is_recording()
  claim if old @goal is :locate(was) {
    @goal is :locate(reading) and reading == was + shift
  } else {
    @goal == old @goal
  }

  claim is_renumbered((old self).passage_report(), @passage_report(), shift)

  if not @is_loaded() { fail :not_loaded }

  // So the panic below is never reached.
  prove if @is_in_range() { Place.of(@counter) is not none }
  place = Place.of(@counter) else panic("a loaded tape is at a Place")
  @numbering = Numbering.with_reading(position, place)
  if @goal is :locate(_) { @goal = :locate(@numbering.reading(@target)) }
}

// Moves the tape at a steady speed, in µm/s, until it's parked near its end or a reel is full.
pub fn Driver.play(edit self, direction: Direction, speed: PlaySpeed) fails Refusal {
  claim succeeds == (old self).is_loaded()
  claim @goal == if succeeds { :play(direction, speed) } else { old @goal }
  claim if succeeds { only_sets_goal(old self, self) } else { identical(self, old self) }

  if not @is_loaded() { fail :not_loaded }
  interrupt(edit @playback)
  @goal = :play(direction, speed)
}

// Moves the tape at the deck's winding speed, until it's parked near its end or a reel is full.
pub fn Driver.wind(edit self, direction: Direction) fails Refusal {
  claim fails == not (old self).is_measured()
  claim @goal == if succeeds { :wind(direction) } else { old @goal }
  claim if succeeds { only_sets_goal(old self, self) } else { identical(self, old self) }

  @allow_winding()
  interrupt(edit @playback)
  @goal = :wind(direction)
}

// Winds to a reading of the tape counter. If the tape ends or a reel fills first, it's parked
// there.
pub fn Driver.locate(edit self, position: Position) fails Refusal {
  claim fails == not (old self).is_measured()
  claim @goal == if succeeds { :locate(position) } else { old @goal }
  claim if succeeds { only_sets_goal(old self, self) } else { identical(self, old self) }

  @allow_winding()
  interrupt(edit @playback)
  @target = @numbering.place(position)
  @goal = :locate(position)
}

// Plays from one reading of the tape counter to another, which is backward if `finish` is lower.
// For each pass the tape winds to a run-up, so that its speed, in µm/s, is steady all the way.
pub fn Driver.play_passage(
  edit self,
  start: Position,
  finish: Position,
  speed: Int,
  passes: Int = 1,
) fails Refusal {
  spec is_good =
    (finish - start).abs() >= 10_000 and 20_000 <= speed <= 762_000 and 1 <= passes <= 1000
  claim if not (old self).is_loaded() {
    fails :not_loaded
  } else if not (old self).is_measured() {
    fails :not_measured
  } else if not is_good {
    fails :bad_passage
  } else {
    succeeds
  }

  claim if succeeds {
    identical(self, Driver { ..old self, goal: :passage, playback: @playback })
      and @playback is some(playback)
      and playback.passage.start == place_of(@numbering, start)
      and playback.passage.finish == place_of(@numbering, finish)
      and playback.passage.speed == speed
      and playback.passage.passes == passes
      and playback.phase is :winding(_)
      and playback.progress == Progress { status: :under_way, whole_passes: 0, last_recorded: none }
  } else {
    identical(self, old self)
  }

  @allow_winding()
  asked = Passage.checked(@numbering.place(start), @numbering.place(finish), speed, passes)
    else fail :bad_passage
  plan = @plan() else panic("a reel that's too heavy halts the driver")
  @playback = Playback.new(asked, plan)
  @goal = :passage
}

// Slows the tape to a stop, and keeps it under tension.
pub fn Driver.stop(edit self) {
  claim @goal is :stop and only_sets_goal(old self, self)

  interrupt(edit @playback)
  @goal = :stop
}

// Call this every millisecond with a fresh reading, and give the torques to the motors.
pub fn Driver.tick(edit self, sensors: Sensors) -> Torques {
  claim never panics
  claim never allocates
  claim terminates
  claim @deck == old @deck and @numbering == old @numbering
  claim max(result.left.abs(), result.right.abs()) <= @deck.max_torque

  // The rules below, and the commands', go by what the sensors really said.
  spec before = old @odometer.latest
  claim @odometer.latest == sensors and @arm == sensors.arm
  claim if @is_loaded() {
    @counter == old @counter + shorter_way(before.roller, sensors.roller) * @deck.roller_step
  }

  // There's room to brake before the estimated end of the tape, or a reel that's too full.
  claim if @motion.speed > 0 {
    stopping_distance(@motion.speed, @acceleration_limit()) <= @ahead(@motion.direction).end
  }

  // A collapsed arm halts the driver at once. The motors then only brake, until the next load.
  claim if (old self).is_loaded() and sensors.arm < 4096 { @state == :halted(:arm_collapsed) }
  claim if not (old self).is_loaded() { @state == old @state }
  claim if not @is_loaded() and @easing is none {
    only_brakes(result.left, @left.tachometer.spin)
      and only_brakes(result.right, @right.tachometer.spin)
  }

  // Stuck tape may be eased to a stop first, but a collapsed arm ends that too, and for good.
  claim if @easing is not none {
    sensors.arm >= 4096 and (old @state is :ready or old @easing is not none)
  }

  // A tight arm halts the driver too, as does a roller that's over 20 mm from its command.
  claim if sensors.arm >= 61_440 { not @is_loaded() }
  claim if @is_loaded() {
    @commanded == old @commanded + (old self).velocity()
      and (@commanded - @counter).abs() <= 20_000_000
  }

  // A servo that keeps pulling hard halts it, however far out the estimates may be.
  claim if @state is :ready { @left.pulls_gently(@deck) and @right.pulls_gently(@deck) }

  // Settling never accepts a reel that seems to be over four times its hub's radius.
  claim if old @state is :settling and @state is :ready {
    @left.body.radius <= 4 * @left.pack.hub and @right.body.radius <= 4 * @right.pack.hub
  }

  // Nor does it push tape off the right reel, which would go unnoticed if the tape had stuck.
  claim if @state is :settling { result.right >= 0 }

  // The tape turns back only from a confirmed stop, and the wait for one starts when it's at rest.
  claim if @motion.direction != old @motion.direction {
    old @motion.speed == 0 and (old @odometer).confirms_stop(@deck, sensors)
  }

  claim if @motion.speed > 0 { @odometer.quiet_ticks == 0 and not @is_stopped() }

  // If the roller turns back by itself, the speed falls to 0, and stays there until such a stop.
  claim if @is_loaded() and not (old @odometer).confirms_stop(@deck, sensors) {
    onward = @motion.direction.sign() * (@counter - old @counter)
    @setback == if old @setback > 700_000 { old @setback } else { max(old @setback - onward, 0) }
  }

  claim if @is_loaded() and @setback > 700_000 {
    @motion.speed == max(old @motion.speed - @acceleration_limit(), 0)
  }

  // That wait grows by one in a tick, and only while the counters stay by one reading.
  claim if @is_stopped() { (old @odometer).confirms_stop(@deck, sensors) }
  claim if @odometer.quiet_ticks > 0 {
    @odometer.quiet_ticks == old @odometer.quiet_ticks + 1
      and @odometer.anchor == old @odometer.anchor
      and stays_by(@deck, @odometer.anchor, sensors)
  }

  // Letting go can set the reels turning, so after any halt a stop has to be confirmed afresh.
  claim if (old self).is_loaded() and not @is_loaded() {
    @odometer.quiet_ticks == 0 and not @is_stopped()
  }

  // A reel is measured when its own counter has gone a whole turn from where the tape settled.
  claim if old @state is :settling and @state is :ready {
    @left.lap_counts() == 0 and @right.lap_counts() == 0 and not @is_measured()
  }

  claim if old @state is :ready and @state is :ready {
    @left.has_counted(@deck, old @left, shorter_way(before.left, sensors.left))
      and @right.has_counted(@deck, old @right, shorter_way(before.right, sensors.right))
  }

  // A tick never makes up a command, or speeds up beyond what that asks for. After `stop`, the
  // speed falls by the whole limit until it's 0.
  claim @goal == old @goal or @goal is :stop
  claim @motion.speed <= max(old @motion.speed, (old self).speed_asked())
  claim if @is_loaded() { @acceleration_limit() >= 10 }
  claim if old @goal is :stop and @is_loaded() {
    @motion.speed == max(old @motion.speed - @acceleration_limit(), 0)
  }

  // A locate only ends with the roller within 0.5 mm of its place, or parked on the way there.
  claim if old @goal is :locate(reading) and @goal is :stop and @is_loaded() {
    place = place_of(@numbering, reading)
    (@counter - place).abs() < 500_000
      or @ahead(toward(place - @commanded)).parking.distance < arrival
  }

  // A fault interrupts a passage. Otherwise its report goes by the signal and the counter.
  claim if @is_loaded() and old @playback is some(was) {
    @playback is some(playback)
      and playback.follows(was, place_of(@numbering, @position()), @is_recording())
  } else {
    is_dropped(old @playback, @playback)
  }

  // The place to resume from is what the counter shows, however it's been set.
  claim if @is_recording() {
    @passage_report() is some(report) and report.last_recorded == @position()
  }

  // Unless it has halted, the speed changes by no more than both reels can follow.
  claim if @is_loaded() {
    change = (@velocity() - (old self).velocity()).abs()
    change <= @acceleration_limit()
      and change <= @deck.max_acceleration
      and change <= @left.body.acceleration_limit
      and change <= @right.body.acceleration_limit
  }

  moved = @odometer.read(@deck, sensors)
  if @odometer.is_stopped { @easing = none }  // The operator may change the reels now.
  @left.track_spin(moved.left)
  @right.track_spin(moved.right)
  @tape_speed = (@tape_speed * 7 + moved.tape) / 8
  @arm = sensors.arm
  @counter +%= moved.tape
  if not @is_loaded() { return @bring_to_rest(moved) }

  was_ready = @state is :ready
  @transport(moved) catch cause {
    @halt(cause, was_ready)
    @bring_to_rest(Movement { left: 0, right: 0, tape: 0 })
  }
}

pub fn Driver.is_loaded(self) -> Bool { @state is :settling | :ready }

// Whether no movement has been commanded, and all three counters have been still, for a fifth of a
// second.
pub fn Driver.is_stopped(self) -> Bool { @odometer.is_stopped }

// Whether each reel has been measured over a whole turn since this tape was loaded.
pub fn Driver.is_measured(self) -> Bool {
  claim result == (@state is :ready and @left.is_measured() and @right.is_measured())

  @is_loaded() and @left.is_measured() and @right.is_measured()
}

pub fn Driver.left_reel(self) -> Estimate { estimate(@left) }
pub fn Driver.right_reel(self) -> Estimate { estimate(@right) }

// The most that the commanded speed may change by: what the heavier reel can follow.
pub fn Driver.acceleration_limit(self) -> Acceleration {
  claim result <= @deck.max_acceleration
  claim result <= @left.body.acceleration_limit and result <= @right.body.acceleration_limit
  claim result <= 100 or (@left_reel().is_weighed and @right_reel().is_weighed)

  min(@deck.max_acceleration, min(@left.acceleration_limit(), @right.acceleration_limit()))
}

// The commanded velocity.
pub fn Driver.velocity(self) -> Velocity { @motion.velocity() }

// The tape counter, in µm. It keeps counting after a fault.
pub fn Driver.position(self) -> Int { @numbering.reading(@counter) }

// The signal for a recorder. It's on while a passage is at its steady speed, and the counter is
// from its start to its finish.
pub fn Driver.is_recording(self) -> Bool {
  claim if result {
    @state is :ready
      and @goal is :passage
      and @playback is some(playback)
      and playback.progress.status is :under_way
      and playback.passage.spans(place_of(@numbering, @position()))
      and @velocity()
        == (playback.passage.finish - playback.passage.start).sign() * playback.passage.speed
  }

  @playback is some(playback) and playback.is_recording(as_shown(@counter), @velocity())
}

// What has become of the latest passage, if there's been one since the tape was loaded. Its
// `last_recorded` is in the counter's present numbering.
pub fn Driver.passage_report(self) -> PassageReport? {
  claim if @playback is some(playback) {
    result is some(report) and is_report_of(playback.progress, report, @numbering)
  } else {
    result is none
  }

  (try @playback).report(@numbering)
}

// The tape that can still be moved this way before it ends or a reel is full, in µm. It isn't known
// until that reel's radius has changed by half a millimeter, which shows how thick the tape is.
pub fn Driver.tape_left(self, direction: Direction) -> Int? {
  claim if result is some(length) { length >= 0 }

  ahead = @ahead(direction)
  if not @is_loaded() or not ahead.is_known { return none }
  max(ahead.parking.distance, 0) / 1000
}

// The time until the command brings the tape to rest, which for a passage is after its last pass.
// If the tape is to be parked, it isn't known until `tape_left` is. If much of it is spent changing
// speed, it isn't known until both reels have been weighed.
pub fn Driver.time_remaining(self) -> Duration? {
  if @state is not :ready { return none }
  Duration.from_ms(try @forecast())
}

fn full_radius(hub: Hub, given: Int?) -> Full? fails Refusal {
  radius = try given
  if not hub < radius <= max_radius { fail :bad_full_radius }
  radius
}

fn Driver.allow_winding(self) fails Refusal {
  if not @is_loaded() { fail :not_loaded }
  if not @is_measured() { fail :not_measured }
}

fn estimate(reel: Reel) -> Estimate {
  Estimate {
    radius: reel.body.radius,
    is_measured: reel.is_measured(),
    inertia: reel.body.inertia,
    is_weighed: reel.is_weighed(),
  }
}
