// A driver wired to a simulated deck, for the other tests.

import math { pi }
import random
import reeltape { Deck, Driver, Torques, ips_1_7_8, ips_30, ips_7_1_2 }
import ../simulator { ReelSize, Rig }
import ../units { Direction, Position }

// The drag of sound tape, and the most that README.md promises to carry, in newtons.
pub const usual_drag = 0.06
pub const most_drag = 0.25

// The smallest reel, the commonest and the largest.
pub const three_sizes = [ReelSize.three_inch, ReelSize.seven_inch, ReelSize.fourteen_inch]

// The tape of README.md's example.
pub const interview_tape = Rig.new(Deck {}, :seven_inch, 360.0, :seven_inch, 5.0)

// A tape that's heavy enough to take a second to stop from a wind.
pub const ten_inch_tape = Rig.new(Deck {}, :ten_inch, 500.0, :ten_inch, 500.0)

// A tape that fills the smaller of two reels, with this share of it on the right.
pub fn threaded(left: ReelSize, right: ReelSize, share: F64 = 0.5) -> Rig {
  length = min(left.capacity(35e-6), right.capacity(35e-6))
  Rig.new(Deck {}, left, length * (1.0 - share), right, length * share)
}

pub data Bench { rig: Rig, driver: Driver, torques: Torques = Torques { left: 0, right: 0 } }

// The tape is threaded and slack, and the driver has just been switched on.
pub fn Bench.new(take rig: Rig, drag: F64 = usual_drag) -> Bench {
  var wired = rig
  wired.head_drag = drag
  driver = Driver.new(wired.deck, wired.sensors())
  Bench { rig: wired, driver }
}

// The same, once the tape has been loaded and has settled.
pub fn loaded(take rig: Rig, drag: F64 = usual_drag) -> Bench {
  var bench = Bench.new(rig, drag)
  bench.load()
  bench
}

// The same, once it has been played forward for just long enough to measure the reels, and stopped.
pub fn measured(take rig: Rig, drag: F64 = usual_drag) -> Bench {
  var bench = loaded(rig, drag)
  bench.measure()
  bench
}

pub fn Bench.tick(edit self) {
  @torques = @driver.tick(@rig.sensors())
  @rig.step(@torques)
}

pub fn Bench.run(edit self, time: Duration) {
  for _ in 0..time.ms() { @tick() }
}

// The same, and returns where the tape really was at each tick, in meters.
pub fn Bench.record(edit self, time: Duration) -> List<F64> {
  var positions = List<F64>()
  for _ in 0..time.ms() {
    @tick()
    positions.push(@rig.position)
  }

  positions
}

// Runs until the command has ended and the stop is confirmed, and returns the time that took.
pub fn Bench.finish(edit self) -> Duration {
  for ticks in 0..3_600_000 {
    @tick()
    if @driver.goal is :stop and @driver.is_stopped() { return Duration.from_ms(ticks) }
  }

  panic("the tape hasn't stopped in an hour")
}

// Lifts the arm and holds the reels still, as the operator does before loading.
pub fn Bench.hold_arm_at(edit self, arm: F64, time: Duration = 250ms) {
  @rig.lift_arm(arm)
  @hold(time)
}

// The driver runs, but the operator keeps both reels from turning.
pub fn Bench.hold(edit self, time: Duration) {
  for _ in 0..time.ms() { _ = @driver.tick(@rig.sensors()) }
}

// Loads the tape, and returns before the operator has let go.
pub fn Bench.begin_loading(
  edit self,
  arm: F64 = 0.5,
  position: Position = 0,
  left_full: Int? = none,
  right_full: Int? = none,
) {
  @hold_arm_at(arm)
  (left_hub, right_hub) = (@rig.left.size.hub_radius(), @rig.right.size.hub_radius())
  @driver.load(left_hub, right_hub, position, left_full, right_full)
}

// Loads the tape, and lets it settle.
pub fn Bench.load(edit self, arm: F64 = 0.5) {
  @begin_loading(arm)
  @run(3s)
}

// Leaves the tape playing. There may have been too few changes of speed to weigh the reels.
pub fn Bench.play_until_measured(edit self, speed: Int = ips_7_1_2) {
  @driver.play(:forward, speed)
  while @driver.is_loaded() and not @driver.is_measured() { @tick() }
}

pub fn Bench.measure(edit self, speed: Int = ips_7_1_2) {
  @play_until_measured(speed)
  @driver.stop()
  _ = @finish()
  expect @driver.is_measured()
}

// Nothing is weighed at a crawl.
pub fn Bench.measure_without_weighing(edit self) {
  @measure(speed: 9000)
  expect not @driver.left_reel().is_weighed and not @driver.right_reel().is_weighed
}

// Plays a little each way until both reels have been weighed, and stops.
pub fn Bench.weigh(edit self) {
  for direction in [Direction.backward, :forward, :backward, :forward] {
    if @is_weighed() { break }
    @driver.play(direction, ips_7_1_2)
    @run(3s)
    @driver.stop()
    _ = @finish()
  }

  expect @is_weighed()
}

pub fn Bench.is_weighed(self) -> Bool {
  @driver.left_reel().is_weighed and @driver.right_reel().is_weighed
}

// Where tape sticks: to the heads, or to the layers beneath it on both reels or just the left one.
pub type Site = heads | layers | left_layers

// When the sticking stops growing: at a force in newtons, whatever the driver does meanwhile, or as
// soon as the command is dropped, as it is by a halt.
pub type Until = reaches(F64) | dropped

// Makes the tape stickier by `rise` newtons, up to `most`, and then runs for a tick.
pub fn Bench.tick_stickier(edit self, site: Site = :heads, rise: F64 = 0.001, most: F64 = 0.8) {
  force = min(@stickiness(site) + rise, most)
  if site is :heads { @rig.head_drag = force } else { @rig.left.adhesion = force }
  if site is :layers { @rig.right.adhesion = force }
  @tick()
}

// Does that in every tick.
pub fn Bench.stick(edit self, until: Until, site: Site = :heads, rise: F64 = 0.001) {
  // No driver should put up with 5 N, so that's only to end the loop.
  most = if until is :reaches(limit) { limit } else { 5.0 }
  while @stickiness(site) < most and not (until is :dropped and @driver.goal is :stop) {
    @tick_stickier(site, rise, most)
  }
}

fn Bench.stickiness(self, site: Site) -> F64 {
  if site is :heads { @rig.head_drag } else { @rig.left.adhesion }
}

pub fn any_size(edit rng: random.Rng) -> ReelSize { ReelSize.all[rng.below(ReelSize.all.size)] }

// Thin and thick tapes are the commonest, since a change between those is the hardest to follow.
pub fn any_thickness(edit rng: random.Rng) -> F64 {
  [12e-6, 57e-6, 12e-6 + 45e-6 * rng.float()][rng.below(3)]
}

// From half a millimeter of tape to a full reel, and often near one of those.
fn any_length(size: ReelSize, thickness: F64, edit rng: random.Rng) -> F64 {
  least = 2.0 * pi * size.hub * 0.0005 / thickness
  draw = rng.float()
  share = [draw, draw.powi(4), 1.0 - draw.powi(4)][rng.below(3)]
  least + (size.capacity(thickness) - least) * share
}

// Any reels, tape and arm, with any drag up to the most, in the moment that the tape is loaded.
pub fn any_loading(edit rng: random.Rng) -> Bench {
  left = any_size(edit rng)
  right = any_size(edit rng)
  thickness = 12e-6 + 45e-6 * rng.float()
  on_left = any_length(left, thickness, edit rng)
  on_right = any_length(right, thickness, edit rng)
  var bench = Bench.new(Rig.new(Deck {}, left, on_left, right, on_right, thickness))
  bench.rig.head_drag = if rng.below(4) == 0 { most_drag * rng.float() } else { most_drag }
  bench.begin_loading(arm: 0.251 + 0.498 * rng.float())
  bench
}

// From 1 µm to 13 cm, either way.
pub fn any_step(edit rng: random.Rng) -> Int {
  Direction.all[rng.below(2)].sign() * (1 + rng.below(1 << (8 + rng.below(10))))
}

// Any measured tape, with enough on the left that no step can reach its end.
pub fn any_measured(edit rng: random.Rng) -> Bench {
  var bench = any_loading(edit rng)
  while bench.rig.left.tape < 6.0 { bench = any_loading(edit rng) }
  if rng.below(2) == 0 { bench.rig.head_drag = usual_drag }
  bench.measure()
  bench
}

pub fn press_a_button(edit driver: Driver, edit rng: random.Rng) {
  direction: Direction = if rng.below(2) == 0 { :forward } else { :backward }
  {
    match rng.below(8) {
      0 => driver.stop()
      1 => driver.play(direction, ips_1_7_8)
      2 => driver.play(direction, ips_7_1_2)
      3 => driver.play(direction, ips_30)
      4 | 5 => driver.wind(direction)
      6 => driver.locate(direction.sign() * rng.below(50_000))
      else => driver.locate(direction.sign() * rng.below(50_000_000))
    }
  } catch _ {}
}

// Any tape at rest, with room for a jog either way. Its reels may not be measured or weighed yet.
pub fn any_resting(edit rng: random.Rng) -> Bench {
  var bench = any_loading(edit rng)
  while bench.rig.left.tape < 8.0 { bench = any_loading(edit rng) }
  if rng.below(2) == 0 { bench.rig.head_drag = usual_drag }
  bench.run(3s)
  knowledge = rng.below(4)
  if knowledge > 0 { bench.measure() }
  if knowledge == 2 { bench.weigh() }
  bench
}

// Any command, with the stops, crawls and short locates that it takes to find a word by ear.
pub fn jog(edit driver: Driver, edit rng: random.Rng) {
  direction = Direction.all[rng.below(2)]
  {
    match rng.below(9) {
      0 | 1 | 2 => driver.stop()
      3 => driver.play(direction, [ips_1_7_8, ips_7_1_2, ips_30][rng.below(3)])
      4 => driver.play(direction, 1 + rng.below(1 << (8 + rng.below(10))))
      5 => driver.wind(direction)
      6 => {
        _ = ask_for_a_passage(edit driver, driver.position(), edit rng)
      }
      else => driver.locate(driver.position() + any_step(edit rng))
    }
  } catch _ {}
}

// Any speed and a few passes, starting within 8 m of `near`. It's none if that's refused.
pub fn ask_for_a_passage(edit driver: Driver, near: Int, edit rng: random.Rng) -> Asked? {
  start = near + any_step(edit rng) * (1 + rng.below(60))
  finish = start + Direction.all[rng.below(2)].sign() * rng.below(1 << (14 + rng.below(8)))
  speed = [20_000, ips_1_7_8, ips_7_1_2, ips_30, 20_000 + rng.below(742_001)][rng.below(5)]
  driver.play_passage(start, finish, speed, passes: 1 + rng.below(3)) catch _ { return none }
  Asked { start, finish, speed }
}

pub data Asked { start: Int, finish: Int, speed: Int }
