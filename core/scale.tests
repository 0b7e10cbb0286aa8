import math { tau }

// Takes a perfect reel of 80 mm through these accelerations, for a second each, against a steady
// drag. It's all worked out in floats.
fn readings(inertia: F64, accelerations: [Int], known: Int = 0) -> List<Int> {
  var scale = Scale.new(), velocity = 0, angle = 0.0, found = List<Int>()
  for acceleration in accelerations {
    for _ in 0..1000 {
      velocity += acceleration
      before = angle
      angle += F64(velocity) / 80e6 * 16_384.0 / tau
      counts = (angle.floor() - before.floor()).to_int_clamped(-1000, 1000)
      torque = (inertia * F64(acceleration) / 80_000.0).to_int_clamped(-999_999, 999_999) + 7000
      sample = Sample { torque, counts, velocity }
      if scale.read(Deck {}, sample, known) is some(reading) { found.push(reading.inertia) }
    }
  }

  found
}

test "each change of acceleration weighs the reel, whatever the drag" {
  inertia = each(200_000.0, 20_000_000.0)
  way = each(1, -1)
  found = readings(inertia, [500 * way, 0, -250 * way, 0])
  expect found.size == 3
  expect found.all(reading => (F64(reading) / inertia - 1.0).abs() < 0.02)
}

test "the part that's known is left out" {
  expect readings(3_000_000.0, [500, 0], known: 1_000_000) is [reading]
    and (reading - 2_000_000).abs() < 50_000
}

test "a start from rest, a steady acceleration and a slight change don't give a reading" {
  expect readings(1_000_000.0, [0, 300, 300, 290, 290]) == []
}
