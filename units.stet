// The driver's fixed-point units. A tick lasts a millisecond, and the units are chosen so that
// motion needs no scaling: an acceleration of 1 mm/s² adds 1 µm/s in a tick, and a speed of 1 µm/s
// moves 1 nm in a tick. Inertia × acceleration / radius is a torque, also with no scaling.

pub module

pub const ticks_per_second = 1000

pub const max_speed = 10_000_000

// In µm/s.
pub type Speed = Int where 0 <= it <= max_speed

// A speed that's negative when it's backward.
pub type Velocity = Int where -max_speed <= it <= max_speed

// In mm/s².
pub type Acceleration = Int where 0 <= it <= 10_000

// In µN·m. A positive torque winds tape on to its reel.
pub type Torque = Int where -2_000_000 <= it <= 2_000_000

// In g·mm². A motor is about 100_000, and a full 14-inch reel is 20_000_000.
pub type Inertia = Int where 10_000 <= it <= 1_000_000_000

// In µm. The largest reels hold tape out to about 175 mm.
pub type Radius = Int where min_radius <= it <= max_radius

pub const min_radius = 8000
pub const max_radius = 200_000

// The radius of a reel's bare hub, in µm.
pub type Hub = Int where 10_000 <= it <= 100_000

pub type Direction = forward | backward

pub fn Direction.sign(self) -> Int {
  if self is :forward { 1 } else { -1 }
}

pub fn toward(way: Int) -> Direction {
  if way < 0 { :backward } else { :forward }
}

// A playing speed, in µm/s. Anything faster than 30 inches a second is winding.
pub type PlaySpeed = Speed where 0 < it <= max_play_speed

pub const max_play_speed = 762_000

// A reading of the tape counter that a command takes, in µm. The range is twice what the largest
// reel could hold.
pub type Position = Int where -50_000_000_000 <= it <= 50_000_000_000

// A reading that's reported, in µm. It's wider, since setting the counter renumbers the tape.
pub type Reading = Int where -350_000_000_000 <= it <= 350_000_000_000
