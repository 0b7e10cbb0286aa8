// Lets go of a tape, and brings the reels to rest after a fault or an unload.

part of reeltape

// Drops the command and the tape. What the motors do then is up to `bring_to_rest`.
fn Driver.release(edit self, state: State) {
  proved require state is :unloaded | :halted(_)
  proved require @easing is none

  // The arm's spring is about to turn both reels, so a stop from before this no longer counts.
  if @is_loaded() { @odometer.restart_wait() }
  interrupt(edit @playback)
  @state = state
  @goal = :stop
  @motion = Motion.at_rest(@motion.direction)
}

// Tape that stuck while it was moving may have to be eased to a stop. It can only have been moving
// if the driver was ready as the tick began.
fn Driver.halt(edit self, cause: Fault, was_ready: Bool) {
  proved require @is_loaded() and @easing is none
  claim identical(self, Driver {
    ..old self,
    state: :halted(cause),
    goal: :stop,
    motion: Motion.at_rest(old @motion.direction),
    odometer: Odometer.new(old @odometer.latest),
    playback: @playback,
    easing: @easing,
  })

  claim is_dropped(old @playback, @playback)
  claim @easing is none or was_ready

  @release(:halted(cause))
  if cause is :stuck and was_ready {
    slack = arm.slack(@deck, @arm)
    (left, right) = (@left.side(@deck), @right.side(@deck))
    @easing = Easing.begin(@deck, @motion.direction, @tape_speed, slack, left, right)
  }
}

// Eases the tape for as long as that lasts, and then brakes. `moved` is what the reels have yet to
// be measured by.
fn Driver.bring_to_rest(edit self, moved: Movement) -> Torques {
  proved require not @is_loaded()
  claim identical(self, Driver { ..old self, left: @left, right: @right, easing: @easing })
  claim max(result.left.abs(), result.right.abs()) <= @deck.max_torque
  claim if @easing is none {
    only_brakes(result.left, @left.tachometer.spin)
      and only_brakes(result.right, @right.tachometer.spin)
  } else {
    @arm >= 4096 and old @easing is not none
  }

  if @ease(moved) is some(torques) { return torques }
  @easing = none
  @brake()
}

// There are no torques if there's no easing, or once it's over.
fn Driver.ease(edit self, moved: Movement) -> Torques? {
  if @easing is none { return none }

  // A small reel's radius changes a good deal in a long stop. If the counters no longer fit any
  // reel, they can't be steered by.
  @measure_radii(try Place.of(@counter), moved) catch _ { return none }
  edit easing = @easing else return none
  easing.step(@deck, @arm, @tape_speed, @left.side(@deck), @right.side(@deck))
}

fn Driver.brake(edit self) -> Torques {
  proved require not @is_loaded()

  // Once the reels have stopped, the operator may change them.
  if @is_stopped() {
    @left.forget(@deck)
    @right.forget(@deck)
  }

  @left.soften_brake(@deck)
  @right.soften_brake(@deck)
  brake(@deck, @left.body, @left.rim_speed(@deck), @right.body, @right.rim_speed(@deck))
}
