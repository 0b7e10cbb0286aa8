// Settles a tape that's just been loaded. No speed is commanded meanwhile, and it goes like this:
// 1. Both reels give way, until the operator lets go and they turn. The left then centers the arm.
// 2. The arm draws the tape back off the right reel, which shows that reel's rough radius.
// 3. After a stop, the right reel draws the tape forward again.
// 4. After another stop with the arm centered, the tape has settled.

part of reeltape

// The operator has this long after `load` to let go of the reels, in ticks.
const longest_hold = 2000

type HoldTicks = Int where 0 <= it <= longest_hold

// Each reel creeps to within the first of these of its place, in µm. The left one creeps a second
// time if the arm would end up farther from its middle than the other.
const loading_aim = 600
const loading_tolerance = 1000

// Tape that has slid back this far was free to, in nm.
const free_slide = 1_000_000

// Learns what it can from this tick's movement, and makes the driver ready if the tape has settled.
fn Driver.size_up(edit self, place: Place, moved: Movement) fails Fault {
  proved require @state is :settling
  claim if succeeds and (old self).creeps_as_commanded() { @creeps_as_commanded() }

  left_wound = @left_wound(place)
  if @is_at_rest() and @is_giving_way() and @commanded - place > free_slide { fail :stuck }

  if @is_at_rest() and arm.is_centered(@arm) and not @has_slid_back() {
    @left.settle(@deck, left_wound)
    @right.settle(@deck, place)
    @state = :ready
  } else {
    @left.size_up(@deck, left_wound, moved.left)
    @right.size_up(@deck, place, moved.right)
  }
}

// The rest of a tick in which the tape hasn't settled.
fn Driver.go_on_settling(edit self, lag: Lag) -> Torques fails Fault {
  proved require @state is :settling
  claim identical(self, Driver {
    ..old self,
    left: @left,
    right: @right,
    lookout: @lookout,
    odometer: @odometer,
    motion: @motion,
    hold_ticks: @hold_ticks,
  })

  claim keeps_estimates(old @left, @left) and keeps_estimates(old @right, @right)
  claim respects_stops(old self, self)
  claim if succeeds and (old self).creeps_as_commanded() { @creeps_as_commanded() }
  claim if succeeds { is_within(result, @deck) and result.right >= 0 }

  if @hold_ticks > 0 { @wait_for_operator(lag) }
  @slide_and_return(lag)
  Torques { left: @settle_left(lag), right: @settle_right(lag) }
}

// Reels that are held can't be told from tape that's stuck, until they move or the time is up. The
// left one then starts to center the arm.
fn Driver.wait_for_operator(edit self, lag: Lag) {
  @hold_ticks = if @left.is_free and @right.has_moved() { 0 } else { @hold_ticks - 1 }
  if @hold_ticks == 0 { @odometer.restart_wait() }

  if @left.stage() is :following and (@left.is_free or @hold_ticks == 0) {
    @left.creep(@left_shortfall(lag).sign(), loading_aim)
  }
}

// The right reel holds the tape wherever its slide ends, and draws it forward after a stop.
fn Driver.slide_and_return(edit self, lag: Lag) {
  // The tape is past its place already, so this creep ends at once, and the reel slows it.
  if @has_slid_back() and @right.stage() is :following { @right.creep(-1, loading_aim) }
  if not @is_at_rest() { return }

  if @has_slid_back() {
    @motion = Motion.at_rest(:forward)
    @right.creep(1, loading_aim)

    // The tape will stop a little short, which leaves some slack on the arm.
    slack = @left_shortfall(lag) + loading_aim / 2
    if slack.abs() > loading_tolerance { @left.creep(slack.sign(), loading_aim) }
    @odometer.restart_wait()
  } else {
    // It has stopped without settling, so the arm isn't centered. The servos are slower, but sure.
    @end_landing()
  }
}

// Giving way makes a free reel turn, and keeps the servo from straining at one that's held.
fn Driver.settle_left(edit self, lag: Lag) -> Torque fails Fault {
  shortfall = @left_shortfall(lag)
  if @hold_ticks > 0 and not @left.is_free { return @left.give_way(@deck, shortfall) }
  @left.drive(@deck, Demand { shortfall, is_stopped: @is_at_rest() })
}

fn Driver.settle_right(edit self, lag: Lag) -> Torque fails Fault {
  shortfall = right_shortfall(lag)
  if @is_giving_way() { return @right.give_way(@deck, shortfall) }
  torque = @drive_right(Demand { shortfall, is_stopped: @is_at_rest() }, has_followed: false)

  // This matches the arm's pull, which may still be far from the set tension.
  off_center = (arm.tension(@deck, @arm) - @deck.tension) * @right.body.radius / 1000

  // Settling puts up with strain while a reel turns, so pushing at stuck tape would unwind it.
  (torque + off_center).clamp(0, @deck.max_torque)
}

// Whether the tape has stopped of itself, and not because a reel may be held.
fn Driver.is_at_rest(self) -> Bool { @is_stopped() and @hold_ticks == 0 }

// The heads can hold a resting tape against the right reel, so that reel's torque can't tell its
// radius from their drag. Only moving the tape can, and it's safe to let the arm do the pulling.
fn Driver.is_giving_way(self) -> Bool { not @right.has_moved() }

// Whether the tape has slid far enough to size the right reel, and has yet to be drawn forward.
fn Driver.has_slid_back(self) -> Bool { @right.has_moved() and @motion.direction is :backward }
