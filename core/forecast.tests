import ../units { Direction }
import ./motion { Approach, Share }

// The plain way: command it, one tick at a time. `goal` is in nm, and forward is positive.
fn ticks_by_running(start: Motion, goal: Int, top_speed: Speed, limit: Acceleration) -> Int {
  var motion = start, way = goal, ticks = 0, quiet = 0
  while motion.speed > 0 or way.abs() >= 1000 {
    motion.advance(toward(way, top_speed), limit, is_stopped: quiet >= ticks_to_confirm)
    quiet = if motion.speed == 0 { quiet + 1 } else { 0 }
    way -= motion.velocity()
    ticks += 1
  }

  ticks
}

fn toward(way: Int, top_speed: Speed) -> Course {
  direction: Direction = if way < 0 { :backward } else { :forward }
  Course { direction, top_speed, distance: way.abs() }
}

fn going(speed: Speed) -> Motion {
  var motion = Motion.at_rest(:forward)
  for _ in 0..1000 {
    motion.advance(toward(100_000_000_000_000, speed), 10_000, false)
  }

  motion
}

test "the forecast is within 25 ticks of running the course, even if it has to turn back" {
  motion = going(each(0, 190_500, 3_000_000))
  goal = each(5_000_000, 1_000_000_000, 4_000_000_000, 40_000_000_000) * each(1, -1)
  top_speed = each(381_000, 3_000_000)
  limit = each(150, 1500)
  forecast = ticks_to_finish(motion, toward(goal, top_speed), limit, wait: ticks_to_confirm)
  expect (forecast - ticks_by_running(motion, goal, top_speed, limit)).abs() <= 25
}

// The place is `goal` nm forward, and the tape is parked `beyond` that.
fn near_the_end(goal: Int, beyond: Int, sure_share: Share) -> Course {
  approach = Approach { distance: goal + beyond, sure_share }
  Course { direction: :forward, top_speed: 3_000_000, distance: goal, approach }
}

test "the forecast is as good for a course that's slowed by an end that isn't sure" {
  var motion = going(each(0, 700_000))
  var goal = each(2_000_000_000, 10_000_000_000, 60_000_000_000)
  beyond = each(0, 1_000_000, 1_000_000_000, 8_000_000_000, 100_000_000_000)
  sure_share = each(83, 200, 450, 1000)
  limit = each(150, 1500)
  forecast = ticks_to_finish(motion, near_the_end(goal, beyond, sure_share), limit, wait: 0)

  var ticks = 0
  while motion.speed > 0 or goal >= 1000 {
    motion.advance(near_the_end(goal, beyond, sure_share), limit, is_stopped: false)
    goal -= motion.speed
    ticks += 1
  }

  expect (forecast - ticks).abs() <= 25
}

test "a stop takes the speed over the limit" {
  expect ticks_to_finish(going(3_000_000), toward(0, 0), 1500, wait: 0) == 2000
}
