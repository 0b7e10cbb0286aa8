import math { pi, tau }
import random
import reeltape { Deck, ips_30, ips_7_1_2 }
import ../simulator { Reel, ReelSize, Rig }
import ../units { Direction }
import ./bench { Bench, any_size, any_thickness, loaded }

fn turns_on(reel: Reel) -> F64 { reel.tape / (tau * reel.size.hub) }

test "playing parks the tape a few turns from its end, whatever its reel and thickness" {
  size = each(ReelSize.three_inch, ReelSize.seven_inch, ReelSize.ten_inch)
  thickness = each(12e-6, 35e-6, 70e-6)
  var bench = loaded(Rig.new(Deck {}, size, 25.0, :seven_inch, 50.0, thickness))
  bench.driver.play(:forward, ips_30)
  _ = bench.finish()
  expect bench.driver.state == :ready and not bench.rig.is_parted

  // It aims for 0.3 mm. Until the thickness is known, it may stop up to 1.5 layers of 60 µm early.
  expect 0.00025 < turns_on(bench.rig.left) * thickness < 0.00039
}

test "a parked tape goes no farther, but it can go back" {
  var bench = loaded(Rig.new(Deck {}, :five_inch, 50.0, :five_inch, 4.0))
  bench.driver.play(:backward, ips_7_1_2)
  _ = bench.finish()
  parked = bench.driver.position()
  bench.driver.play(:backward, ips_30)
  bench.run(1s)
  expect bench.driver.goal == :stop and (bench.driver.position() - parked).abs() < 100

  bench.driver.play(:forward, ips_7_1_2)
  bench.run(3s)
  expect bench.driver.velocity() == ips_7_1_2
}

test "a tape that was threaded with two turns goes back to there, even if the roller slips" {
  var bench = loaded(Rig.new(Deck {}, :seven_inch, 300.0, :seven_inch, 2.0 * tau * 0.028))
  bench.driver.play(:forward, ips_30)
  bench.run(30s)
  bench.rig.roller_slip = each(0.0, 0.03)
  bench.driver.play(:backward, ips_30)
  _ = bench.finish()
  expect bench.driver.state == :ready and 1.8 < turns_on(bench.rig.right) < 2.0
}

test "an end that turns out to be too near is braked for at once, and the tape stays on its reel" {
  var bench = loaded(Rig.new(Deck {}, :ten_inch, 1.4, :ten_inch, 700.0))
  bench.driver.play(:forward, ips_30)
  _ = bench.finish()
  expect bench.driver.state == :halted(:out_of_room)
  expect not bench.rig.is_parted and bench.rig.peak_tension < 1.0
}

// Some meters of one tape, on a reel.
data Layer { length: F64, thickness: F64 }

// Winds a spliced tape to its end. The layers go outward from the hub of the reel that pays out.
fn wind_through(layers: [Layer], paying: ReelSize, other: Reel, direction: Direction) -> Bench {
  area = layers.sum(layer => layer.length * layer.thickness)
  tape = layers.sum(layer => layer.length)
  spliced = Reel { size: paying, tape, radius: (paying.hub * paying.hub + area / pi).sqrt() }
  var rig = Rig.new(Deck {}, paying, tape, paying, tape)
  rig.left = if direction is :forward { spliced } else { other }
  rig.right = if direction is :forward { other } else { spliced }

  var bench = loaded(rig)
  bench.play_until_measured()
  bench.driver.wind(direction)
  var beneath = tape
  for layer in reverse layers {
    beneath -= layer.length
    bench.rig.thickness = layer.thickness
    while bench.driver.goal is not :stop and paid_from(bench.rig, direction).tape > beneath {
      bench.tick()
    }
  }

  _ = bench.finish()
  bench
}

fn paid_from(rig: Rig, direction: Direction) -> Reel {
  if direction is :forward { rig.left } else { rig.right }
}

fn reel_with(size: ReelSize, tape: F64) -> Reel { Rig.new(Deck {}, size, tape, size, tape).left }

test "thin tape over a thick leader isn't wound off its reel" {
  leader = Layer { length: 4.0, thickness: 52e-6 }
  thin = Layer { length: 80.0, thickness: 12e-6 }
  bench = wind_through([leader, thin], :seven_inch, reel_with(:fourteen_inch, 2.0), :forward)
  expect not bench.rig.is_parted and bench.driver.state == :ready
}

test "a tape that's spliced from any others is parked before its end, without a fault" {
  set_time_limit(120s)
  var rng = random.new(each(0..150))
  var layers = List<Layer>()
  for _ in 0..=rng.below(3) {
    layers.push(Layer {
      length: 0.5 + 12.0 * rng.float().powi(2),
      thickness: any_thickness(edit rng),
    })
  }

  layers.push(Layer { length: 40.0, thickness: any_thickness(edit rng) })
  paying = any_size(edit rng)
  size = any_size(edit rng)
  other = reel_with(size, 5.0 + size.capacity(35e-6) * rng.float().powi(3) / 2.0)
  bench = wind_through(layers, paying, other, Direction.all[rng.below(2)])
  expect bench.driver.state == :ready and not bench.rig.is_parted and bench.rig.peak_tension < 1.0
}
