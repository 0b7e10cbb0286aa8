import math { tau }

// Winds a reel of 50 mm on a hub of 28 mm by so many counts in each tick.
fn readings(steps: [Counts], nm_per_count: Int = 19_175) -> List<Sizing> {
  var gauge = Gauge.new(0), wound = 0, found = List<Sizing>()
  for counts in steps {
    wound += counts * nm_per_count
    if gauge.read(Deck {}, 28_000, wound, counts) is some(reading) { found.push(reading) }
  }

  found
}

test "there are rough readings until a whole turn has been measured, either way" {
  step: Counts = each(64, -64)
  found = readings(List.filled(512, step))
  expect found.size == 8 and found[..6] == List.filled(6, Sizing.rough(50_000))

  counts = 256 * step
  length = counts * 19_175
  expect found[6] == :measured(Lap { radius: 50_000, length, counts, wound: length })
  expect found[7] == :measured(Lap { radius: 50_000, length, counts, wound: 2 * length })
}

test "rocking a reel back and forth doesn't measure it" {
  steps: List<Counts> = List.filled_by(10_000, tick => if tick / 200 % 2 == 0 { 64 } else { -64 })
  expect readings(steps).all(reading => reading is :rough(_))
}

test "a turn that's too short for the hub, too long for any reel, or backward is a fault" {
  steps: List<Counts> = List.filled(256, 64)
  expect readings(steps, nm_per_count: each(0, 9000, 78_000, 90_000, -19_175)) fails :wrong_size
}

test "a radius is within a µm of the one that floats give" (deck: Deck, radius: Radius, over: u8) {
  counts = deck.counts_per_turn + over
  exact = F64(radius) * 1000.0 * tau * F64(counts) / F64(deck.counts_per_turn)
  length = exact.ceil().to_int(0, longest_lap - 1)
  if length is some(nm) and radius >= 10_000 {
    expect radius_from(deck, 10_000, nm, counts) is some(found) and (found - radius).abs() <= 1
  }
}
