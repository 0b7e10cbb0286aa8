// What the driver knows about the hardware, and what passes between them on each tick.
//
// The tape runs from the left reel over the tension arm, the measuring roller and the heads to the
// right reel. That direction is forward.

pub module

import ./units { Acceleration, Inertia, Speed, Torque }

pub type CountsPerTurn = Int where 4096 <= it <= 65_536
pub type RollerStep = Int where 1000 <= it <= 100_000
pub type ArmTravel = Int where 40_000 <= it <= 200_000
pub type Force = Int where 100 <= it <= 2000
pub type TapeWidth = Int where 3000 <= it <= 51_000
pub type RotorInertia = Inertia where it <= 5_000_000

// The defaults describe a quarter-inch archive deck.
pub data Deck {
  // How far a reel's counter moves in one turn.
  counts_per_turn: CountsPerTurn = 16_384,
  // The tape that passes the roller in one count, in nm.
  roller_step: RollerStep = 25_000,
  // The tape that the arm gives up between collapsed and tight, in µm.
  arm_travel: ArmTravel = 60_000,
  // The tension with the arm in the middle, where the driver holds it, in mN.
  tension: Force = 500,
  // How far the spring takes the tension from that at either end of the arm's travel, in mN.
  tension_swing: Int = 150,
  // Tape that drags by more than this is stuck, in mN.
  drag_limit: Force = 300,
  max_torque: Torque = 250_000,
  // The friction in one motor's bearings.
  friction: Torque = 2000,
  // The inertia of one motor and its turntable, without a reel.
  rotor_inertia: RotorInertia = 100_000,
  // In µm.
  tape_width: TapeWidth = 6350,
  wind_speed: Speed = 3_000_000,
  // The most that even the lightest reels are asked for.
  max_acceleration: Acceleration = 1500,
}
  where 0 <= tension_swing < tension,
    0 <= friction < max_torque,
    wind_speed > 0,
    max_acceleration >= 100

// One reading of the hardware. The counters wrap, and may start anywhere.
pub data Sensors {
  // Each reel's counter goes up as that reel winds tape on.
  left: u16,
  right: u16,
  // This goes up as the tape moves forward.
  roller: u16,
  // This is 0 when the arm has collapsed, and 65535 when the tape has pulled it tight.
  arm: u16,
}

// What the motors should apply until the next tick.
pub data Torques { left: Torque, right: Torque }
