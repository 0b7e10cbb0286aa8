// Gets the tape itself to a locate's place, once the commanded position is there.

part of reeltape

// A locate creeps to within the first of these of its place, and ends within the second, in µm.
const locate_aim = 150
const locate_tolerance = 300

// Tape that hasn't been landed in this many ticks is stuck, however lightly it seems to drag.
const longest_landing = 3000

type LandingTicks = Int where 0 <= it <= longest_landing

// Whether a locate has been commanded all the way to its place, where the tape may not be yet.
fn Driver.is_landing(self) -> Bool {
  @motion.speed == 0 and @goal is :locate(_) and (@target - @commanded).abs() < arrival
}

// Creeps the last way to a place. That's only ever in the commanded direction, so tape that has
// gone too far waits for a confirmed stop.
fn Driver.land(edit self, lag: Lag) fails Fault {
  if not @is_landing() {
    if @motion.speed > 0 { @end_landing() } else { @right.end_creep() }
    @landing_ticks = 0
    return
  }

  @landing_ticks = LandingTicks.of(@landing_ticks + 1) else fail :stuck
  if @has_turned_back() { return @right.end_creep() }

  way = @motion.direction.sign()
  match @right.stage() {
    :following => @right.creep(way, locate_aim)
    :resting if lag.abs() <= locate_tolerance * 1000 => {
      @goal = :stop
      @landing_ticks = 0
    }
    :resting if way * lag > 0 => @right.creep(way, locate_aim)
    else => {}
  }
}

fn Driver.end_landing(edit self) {
  @left.end_landing()
  @right.end_landing()
}
