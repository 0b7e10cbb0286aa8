fn threaded() -> Rig {
  var rig = Rig.new(Deck {}, :seven_inch, 500.0, :ten_inch, 10.0)
  rig.lift_arm()
  rig
}

fn Rig.run(edit self, ticks: Int, left: Int, right: Int) {
  for _ in 0..ticks { @step(Torques { left, right }) }
}

test "a seven-inch reel holds about 1800 feet of long-play tape" {
  expect 540.0 < ReelSize.seven_inch.capacity(35e-6) < 600.0
}

test "torques that balance the spring hold the tape still" {
  var rig = threaded()
  rig.run(1000, whole(rig.left.radius * 0.5e6), whole(rig.right.radius * 0.5e6))
  expect rig.position == 0.0
  expect (Int(rig.sensors().arm) - 32_768).abs() < 100
}

test "the arm collapses when the motors let go, or a splice parts" {
  var released = threaded(), parted = threaded()
  released.run(1000, 0, 0)
  parted.part_splice()
  parted.run(25, 0, 0)
  expect released.sensors().arm < 100 and parted.sensors().arm < 100
}

test "a free reel speeds up by torque over inertia" {
  var rig = threaded()
  rig.part_splice()
  rig.run(1000, 0, 28_000)
  expect (rig.right.spin - 0.026 / rig.right.inertia(rig.deck)).abs() < 0.05
}

test "pulling on the right moves tape forward, and none is lost" {
  var rig = threaded()
  rig.run(1000, 30_000, 45_000)
  sensors = rig.sensors()
  expect rig.position > 0.05
  expect (F64(sensors.roller) * 25e-6 - rig.position).abs() < 25e-6
  expect (rig.left.tape + rig.right.tape + rig.stored - 510.0).abs() < 0.001
}
