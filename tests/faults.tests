import reeltape { Deck }
import ../simulator { ReelSize, Rig }
import ./bench { Bench, loaded }

test "reels that are spinning when the driver starts are braked to a stop" {
  var bench = Bench.new(Rig.new(Deck { friction: 100 }, :five_inch, 100.0, :seven_inch, 100.0))
  bench.rig.part_splice()
  bench.rig.left.spin = -60.0
  bench.rig.right.spin = 50.0
  bench.run(2s)
  expect bench.driver.is_stopped()
  expect bench.rig.left.spin == 0.0 and bench.rig.right.spin == 0.0
}

test "a splice that parts at rest halts the driver, and the tape can be loaded again" {
  var bench = loaded(:seven_inch, :ten_inch)
  bench.rig.part_splice()
  bench.run(1s)
  expect bench.driver.state == :halted(:arm_collapsed) and bench.driver.is_stopped()
  expect bench.driver.load(28_000, 57_000) fails :arm_not_lifted

  bench.load()
  expect bench.driver.state == :ready
}
