// A simulated deck, for trying the driver without hardware.
//
// It works in floats and SI units, and shares no arithmetic with the driver. It has what a driver
// would rather ignore: reels that are off center, tape that stretches, friction, motors that lag,
// counters that round, and a noisy arm.

pub module

import math { pi, tau }
import random
import ./deck { Deck, Sensors, Torques }
import ./units { ticks_per_second }

const steps_per_tick = 4
const step_time = 1.0 / F64(ticks_per_second * steps_per_tick)
const motor_lag = 0.001        // s
const tape_density = 1450.0    // kg/m³
const span_stiffness = 1800.0  // N/m, of the tape between a reel and the heads
const span_damping = 3.0       // N·s/m
pub const roller_mass = 0.01   // kg, as the tape feels it
const arm_fall_speed = 1.5     // m/s of tape
const arm_noise = 24           // counts, either way

// Radii are in meters, and the inertia of the empty reel is in kg·m².
pub table ReelSize | hub: F64 | full: F64 | inertia: F64 {
  three_inch       | 0.015    | 0.036     | 0.00001
  five_inch        | 0.022    | 0.060     | 0.00006
  seven_inch       | 0.028    | 0.085     | 0.0003
  seven_inch_wide  | 0.050    | 0.085     | 0.00035
  ten_inch         | 0.057    | 0.125     | 0.0025
  fourteen_inch    | 0.057    | 0.170     | 0.008
}

// The hub's radius in µm, as the driver wants it.
pub fn ReelSize.hub_radius(self) -> Int { whole((@hub * 1e6).round()) }

// The meters of tape that fill the reel.
pub fn ReelSize.capacity(self, thickness: F64) -> F64 {
  pi * (@full * @full - @hub * @hub) / thickness
}

pub data Reel {
  size: ReelSize,
  // The meters of tape on the reel, and the radius that they come to.
  tape: F64,
  radius: F64,
  // Angles, speeds and torques are positive as tape winds on.
  angle: F64 = 0.0,
  spin: F64 = 0.0,
  torque: F64 = 0.0,
  // How far the reel sits off center, in meters.
  runout: F64 = 0.0002,
  // The force that it takes to peel sticky layers apart, in newtons.
  adhesion: F64 = 0.0,
}

pub type Rig {
  pub readonly deck: Deck,
  pub left: Reel,
  pub right: Reel,
  // The thickness of the tape that's passing now, in meters.
  pub thickness: F64,
  // The friction of the heads and guides, in newtons. Raise it to make the tape stick.
  pub head_drag: F64 = 0.06,
  // The share of the tape's movement that the roller misses.
  pub roller_slip: F64 = 0.0,
  // The meters of tape that have passed the heads, and their speed.
  pub readonly position: F64 = 0.0,
  pub readonly speed: F64 = 0.0,
  // The highest tension so far on either side of the heads, in newtons.
  pub readonly peak_tension: F64 = 0.0,
  pub readonly is_parted: Bool = false,
  // The tape that the arm holds beyond its middle, and the stretch on the right of the heads.
  stored: F64,
  stretch: F64 = 0.0,
  rolled: F64 = 0.0,
  noise: random.Rng,
}

// Threads a tape, with so many meters on each reel. It's slack, so the arm has collapsed.
pub fn Rig.new(
  deck: Deck,
  left: ReelSize,
  left_tape: F64,
  right: ReelSize,
  right_tape: F64,
  thickness: F64 = 35e-6,
) -> Rig {
  Rig {
    deck,
    left: wound_reel(left, left_tape, thickness),
    right: wound_reel(right, right_tape, thickness),
    thickness,
    stored: F64(deck.arm_travel) * 1e-6,
    noise: random.new(1),
  }
}

fn wound_reel(size: ReelSize, tape: F64, thickness: F64) -> Reel {
  Reel { size, tape, radius: (size.hub * size.hub + tape * thickness / pi).sqrt() }
}

// Does what the operator does before loading: mends any break, and takes up the slack until the arm
// is at `arm`, where 0 is collapsed and 1 is tight. The reels are free again from the next step.
pub fn Rig.lift_arm(edit self, arm: F64 = 0.5) {
  @is_parted = false
  @stored = (0.5 - arm) * @arm_travel()
  @stretch = @arm_tension() / span_stiffness
  @speed = 0.0
  @left.spin = 0.0
  @right.spin = 0.0
}

pub fn Rig.part_splice(edit self) { @is_parted = true }

pub fn Rig.sensors(edit self) -> Sensors {
  counts_per_radian = F64(@deck.counts_per_turn) / tau
  arm = whole((0.5 - @stored / @arm_travel()) * 65_535.0)
  Sensors {
    left: u16.wrap(whole(@left.angle * counts_per_radian)),
    right: u16.wrap(whole(@right.angle * counts_per_radian)),
    roller: u16.wrap(whole(@rolled * 1e9 / F64(@deck.roller_step))),
    arm: u16((arm + @noise.below(2 * arm_noise + 1) - arm_noise).clamp(0, 65_535)),
  }
}

// Runs the deck for one tick.
pub fn Rig.step(edit self, torques: Torques) {
  for _ in 0..steps_per_tick {
    left_speed = @left.tape_speed()
    right_speed = @right.tape_speed()
    left_tension = @arm_tension()
    right_tension = @span_tension(right_speed - @speed)
    @peak_tension = max(@peak_tension, max(left_tension, right_tension))

    @left.turn(@deck, F64(torques.left) * 1e-6, left_tension)
    @right.turn(@deck, F64(torques.right) * 1e-6, right_tension)
    @left.wind_on(left_speed * step_time, @thickness)
    @right.wind_on(right_speed * step_time, @thickness)

    pulled = @speed + (right_tension - left_tension) / roller_mass * step_time
    @speed = slowed(pulled, @head_drag / roller_mass * step_time)
    @position += @speed * step_time
    @rolled += @speed * (1.0 - @roller_slip) * step_time
    @stretch += (right_speed - @speed) * step_time
    storing = if @is_parted { arm_fall_speed } else { -left_speed - @speed }
    @stored += storing * step_time

    // The end of the tape slips off its hub.
    if min(@left.tape, @right.tape) <= 0.0 { @is_parted = true }
  }
}

// The tension between the left reel and the heads, in newtons.
pub fn Rig.arm_tension(self) -> F64 {
  half = @arm_travel() / 2.0
  if @is_parted or @stored > half { return 0.0 }
  spring = (F64(@deck.tension) - F64(@deck.tension_swing) * max(@stored / half, -1.0)) * 1e-3

  // Once the arm is against its stop, only the tape can give.
  spring + span_stiffness * max(-half - @stored, 0.0)
}

// The meters of loose tape.
pub fn Rig.slack(self) -> F64 {
  max(@stored - @arm_travel() / 2.0, 0.0) + max(-@stretch, 0.0)
}

fn Rig.arm_travel(self) -> F64 { F64(@deck.arm_travel) * 1e-6 }

fn Rig.span_tension(self, stretching: F64) -> F64 {
  if @is_parted or @stretch <= 0.0 { return 0.0 }
  max(span_stiffness * @stretch + span_damping * stretching, 0.0)
}

// The inertia of the motor, the reel and its tape, in kg·m².
pub fn Reel.inertia(self, deck: Deck) -> F64 {
  pack = tape_density * pi / 2.0 * F64(deck.tape_width) * 1e-6
  F64(deck.rotor_inertia) * 1e-9 + @size.inertia + pack * (@radius.powi(4) - @size.hub.powi(4))
}

// How fast tape winds on, in m/s.
pub fn Reel.tape_speed(self) -> F64 { @spin * @lever() }

fn Reel.lever(self) -> F64 { @radius + @runout * @angle.sin() }

fn Reel.turn(edit self, deck: Deck, command: F64, tension: F64) {
  @torque += (command - @torque) * step_time / motor_lag
  per_torque = step_time / @inertia(deck)
  peeling = if @spin < 0.0 { @adhesion * @radius } else { 0.0 }
  friction = F64(deck.friction) * 1e-6 + peeling
  @angle += @spin * step_time
  @spin = slowed(@spin + (@torque - tension * @lever()) * per_torque, friction * per_torque)
}

fn Reel.wind_on(edit self, length: F64, thickness: F64) {
  @tape += length
  @radius += length * thickness / (tau * @radius)
}

// Dry friction takes up to `loss` from a speed, and never reverses it.
fn slowed(speed: F64, loss: F64) -> F64 { speed - speed.clamp(-loss, loss) }

fn whole(x: F64) -> Int { x.floor().to_int() else panic("the simulation has diverged") }
