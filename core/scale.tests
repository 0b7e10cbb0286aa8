import math { tau }

// Takes a perfect reel of 80 mm through these accelerations, for a second each, against a drag
// that grows by `rise` in each tick. It's all worked out in floats.
fn readings(inertia: F64, accelerations: [Int], known: Int = 0, rise: Int = 0) -> List<Weighing> {
  var scale = Scale.new(), velocity = 0, angle = 0.0, drag = 7000, found = List<Weighing>()
  for acceleration in accelerations {
    for _ in 0..1000 {
      velocity += acceleration
      drag += rise
      before = angle
      angle += F64(velocity) / 80e6 * 16_384.0 / tau
      counts = (angle.floor() - before.floor()).to_int_clamped(-1000, 1000)
      torque = (inertia * F64(acceleration) / 80_000.0).to_int_clamped(-999_999, 999_999) + drag
      sample = Sample { torque, counts, velocity }
      if scale.read(Deck {}, sample, known, 40_000_000) is some(reading) { found.push(reading) }
    }
  }

  found
}

test "each change of acceleration weighs the reel, whatever the drag" {
  inertia = each(200_000.0, 20_000_000.0)
  way = each(1, -1)
  found = readings(inertia, [500 * way, 0, -250 * way, 0])
  expect found.size == 3
  expect found.all(reading => (F64(reading.inertia) / inertia - 1.0).abs() < 0.02)
}

test "the part that's known is left out" {
  expect readings(3_000_000.0, [500, 0], known: 1_000_000) is [reading]
    and (reading.inertia - 2_000_000).abs() < 50_000
}

test "a reading says how fast the drag was changing" {
  rise = each(0, 80, -80)
  expect readings(1_000_000.0, [500, 0], rise: rise) is [reading]
    and (reading.drift - 128 * rise).abs() < 200
}

test "a start from rest, a steady acceleration and a slight change don't give a reading" {
  expect readings(1_000_000.0, [0, 300, 300, 290, 290]) == []
}
