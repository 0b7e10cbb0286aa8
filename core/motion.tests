test "the speed changes by the limit in each tick, until it's the one that's wanted" {
  var motion = Motion {}, speeds = List<Int>()
  for top_speed in [250, 250, 250, 250, 120, 120, 0, 0] {
    motion.advance(Course { direction: :forward, top_speed }, 100, is_stopped: false)
    speeds.push(motion.speed)
  }

  expect speeds == [100, 200, 250, 250, 150, 120, 20, 0]
}

test "the direction turns only at rest, and once the stop is confirmed" {
  back = Course { direction: :backward, top_speed: 1000 }
  var motion = Motion { speed: 150 }
  motion.advance(back, 100, is_stopped: true)
  expect motion.velocity() == 50

  for _ in 0..10 { motion.advance(back, 100, is_stopped: false) }
  expect motion == Motion { direction: :forward, speed: 0 }

  motion.advance(back, 100, is_stopped: true)
  expect motion.velocity() == -100
}

test "a course ends within a nanometer of its distance, and never passes it" {
  limit = each(10, 151, 10_000)
  var distance: Distance = each(0, 1, 2, 999, 1_234_567, 3_000_000_000)
  var motion = Motion {}
  loop {
    motion.advance(Course { direction: :forward, top_speed: 3_000_000, distance }, limit, false)
    distance -= motion.speed
    if motion.speed == 0 { break }
  }

  expect 0 <= distance <= 1
}
