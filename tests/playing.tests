import reeltape { ips_1_7_8, ips_30, ips_7_1_2 }
import ../simulator { ReelSize }
import ../units { Direction }
import ./bench { Bench, loaded, threaded }

test "every size of reel plays at a steady speed and a steady tension, either way" {
  size = each(ReelSize.all)
  direction = each(Direction.all)
  speed = each(ips_1_7_8, ips_30)
  var bench = loaded(threaded(size, size, share: 0.2))
  bench.driver.play(direction, speed)
  bench.run(8s)

  wanted = F64(direction.sign() * speed) * 1e-6
  for _ in 0..2000 {
    bench.tick()
    expect (bench.rig.speed / wanted - 1.0).abs() < 0.03
    expect (bench.rig.arm_tension() - 0.5).abs() < 0.01
  }
}

test "a stop keeps the tension, and the counter says how far the tape went" {
  var bench = loaded(threaded(:five_inch, :ten_inch))
  bench.driver.play(:forward, ips_7_1_2)
  bench.run(5s)
  bench.driver.stop()
  expect bench.finish() < 3s
  expect bench.driver.state == :ready and (bench.rig.arm_tension() - 0.5).abs() < 0.01
  expect bench.rig.position > 0.75
  expect (F64(bench.driver.position()) * 1e-6 - bench.rig.position).abs() < 0.001
}

test "the tape stands still for a fifth of a second before it turns back" {
  var bench = loaded(threaded(each(ReelSize.all), :seven_inch))
  bench.driver.play(:forward, ips_7_1_2)
  bench.run(3s)
  bench.driver.play(:backward, ips_7_1_2)

  var positions = List<F64>()
  while bench.driver.velocity() >= 0 and positions.size < 5000 {
    positions.push(bench.rig.position)
    bench.tick()
  }

  expect bench.driver.velocity() < 0
  expect positions.last_items(200).all(position => (position - bench.rig.position).abs() < 0.0003)
}

test "a command waits until a tape that's just been loaded has settled" {
  var bench = Bench.new(threaded(:ten_inch, :ten_inch))
  bench.begin_loading(arm: 0.3, position: 5_000_000)
  bench.driver.play(:forward, ips_7_1_2)
  bench.run(200ms)
  expect bench.driver.state == :settling and bench.driver.velocity() == 0

  bench.run(5s)
  expect bench.driver.velocity() == ips_7_1_2 and bench.driver.position() > 5_100_000
}

test "a stop while the tape is settling drops the command that was waiting" {
  var bench = Bench.new(threaded(:ten_inch, :ten_inch))
  bench.begin_loading(arm: 0.3)
  bench.driver.play(:forward, ips_7_1_2)
  bench.run(200ms)
  expect bench.driver.state == :settling

  bench.driver.stop()
  for _ in 0..5000 {
    bench.tick()
    expect bench.driver.velocity() == 0
  }

  expect bench.driver.state == :ready
}

test "unloading is refused until the stop is confirmed, though no speed is commanded" {
  var bench = loaded(threaded(:five_inch, :ten_inch))
  bench.driver.play(:forward, ips_7_1_2)
  bench.run(3s)
  bench.driver.stop()
  while bench.driver.velocity() != 0 { bench.tick() }
  for _ in 0..199 {
    expect bench.driver.unload() fails :still_moving
    bench.tick()
  }

  _ = bench.finish()
  bench.driver.unload()
  expect bench.driver.state == :unloaded
}

test "playing needs a loaded tape, and unloading needs a stopped one" {
  var bench = Bench.new(threaded(:five_inch, :five_inch))
  expect bench.driver.play(:forward, ips_7_1_2) fails :not_loaded

  bench.load()
  bench.driver.play(:forward, ips_7_1_2)
  bench.tick()
  expect bench.driver.unload() fails :still_moving
}
