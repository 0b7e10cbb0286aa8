// A driver for the two reel motors of a tape deck that handles old, brittle tape.
//
// The right reel keeps the roller on the commanded position, and the left reel keeps the tension
// arm in its middle.

pub module

import ./core/arm
import ./core/brake { brake }
import ./core/odometer { Movement, Odometer }
import ./core/reel { Reel }
import ./deck
import ./units { Hub }

pub type Deck = deck.Deck
pub type Sensors = deck.Sensors
pub type Torques = deck.Torques

// Tape that's this far from where it should be isn't following the motors, in nm.
const max_lag = 20_000_000

// Why the driver stopped the reels and let go of the tape.
pub table Fault | message: Str {
  arm_collapsed | "the tension arm has collapsed"
  stuck         | "the tape is sticking"
}

// Why a command wasn't taken. A refused command changes nothing.
pub table Refusal | message: Str {
  already_loaded  | "a tape is already loaded"
  arm_not_lifted  | "the tension arm isn't near its middle"
  still_moving    | "the reels haven't stopped"
}

Fault is Shown {
  fn text(self) -> Text { @message }
}

Refusal is Shown {
  fn text(self) -> Text { @message }
}

// While it's unloaded or halted, the motors only brake.
pub type State = unloaded | loaded | halted(Fault)

pub type Driver {
  deck: Deck,
  pub readonly state: State = :unloaded,
  odometer: Odometer,
  arm: u16,
  left: Reel,
  right: Reel,
  // How far the roller is behind the commanded position, in nm.
  lag: Int = 0,
} where lag.abs() <= max_lag

// `sensors` is a first reading, which the first tick is compared with.
pub fn Driver.new(deck: Deck, sensors: Sensors) -> Driver {
  Driver {
    deck,
    odometer: Odometer.new(sensors),
    arm: sensors.arm,
    left: Reel.unknown(deck),
    right: Reel.unknown(deck),
  }
}

// Takes hold of a tape. The operator first turns a reel until the arm is near its middle, and holds
// it still. This is also how to carry on after a fault.
pub fn Driver.load(edit self, left_hub: Hub, right_hub: Hub) fails Refusal {
  if @is_loaded() { fail :already_loaded }
  if not arm.is_lifted(@arm) { fail :arm_not_lifted }
  if not @is_stopped() { fail :still_moving }

  @left = Reel.loaded(@deck, left_hub, arm.slack(@deck, @arm))
  @right = Reel.loaded(@deck, right_hub, 0)
  @lag = 0
  @odometer.restart_wait()
  @state = :loaded
}

// Lets go of a tape that has stopped, so that the reels can be changed.
pub fn Driver.unload(edit self) fails Refusal {
  if not @is_stopped() { fail :still_moving }
  @state = :unloaded
}

// Call this every millisecond with a fresh reading, and give the torques to the motors.
pub fn Driver.tick(edit self, sensors: Sensors) -> Torques {
  moved = @odometer.read(@deck, sensors)
  @left.track_spin(moved.left)
  @right.track_spin(moved.right)
  @arm = sensors.arm
  if not @is_loaded() { return @brake() }

  @transport(moved) catch fault {
    @state = :halted(fault)
    @brake()
  }
}

pub fn Driver.is_loaded(self) -> Bool { @state is :loaded }

// Whether all three counters have been still for a fifth of a second.
pub fn Driver.is_stopped(self) -> Bool { @odometer.is_stopped }

fn Driver.transport(edit self, moved: Movement) -> Torques fails Fault {
  if arm.is_collapsed(@arm) { fail :arm_collapsed }

  lag = @lag - moved.tape
  if arm.is_tight(@arm) or lag.abs() > max_lag { fail :stuck }
  @lag = lag

  at_rest = @is_stopped()
  Torques {
    left: @left.drive(@deck, arm.slack(@deck, @arm), at_rest),
    right: @right.drive(@deck, @lag / 1000, at_rest),
  }
}

fn Driver.brake(edit self) -> Torques {
  // Once the reels have stopped, the operator may change them.
  if @is_stopped() {
    @left.forget(@deck)
    @right.forget(@deck)
  }

  brake(@deck, @left.body, @left.rim_speed(@deck), @right.body, @right.rim_speed(@deck))
}
