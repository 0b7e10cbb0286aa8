// The usual flanges for this hub come to about 123,000, and the motor to 100,000.
const usual = Weight.usual(Deck {}, 28_000)
const light = Body.new(Deck {}, 50_000, 500_000)

fn weighed_as(inertia: Int, counts: Int = 2000) -> Weight {
  var weight = usual
  expect weight.blend_in(Deck {}, light, Weighing { inertia, change: 1000, counts, windows: 2 })
  weight.refit(Deck {}, light, 0)
  weight
}

test "a reel is held to a gentle acceleration until it's weighed" {
  expect usual.safe_acceleration == 100 and usual.limit_for(light) == 100

  weight = weighed_as(400_000)
  expect weight.bare == 400_000 and weight.safe_acceleration == 1500
  expect weight.heaviest(Deck {}, light) == light.inertia
}

test "no one weighing more than doubles the inertia, or counts if it would have" {
  weight = weighed_as(5_000_000)
  expect weight.bare == usual.bare + light.inertia and not weight.is_weighed()
}

test "a weighing that may be far out holds the acceleration back, until a surer one replaces it" {
  heavy = Body.new(Deck {}, 50_000, 3_000_000)
  poor = Weighing { inertia: 300_000, change: 1000, counts: 24, windows: 4 }
  var weight = usual
  expect weight.blend_in(Deck {}, heavy, poor)
  weight.refit(Deck {}, heavy, 0)
  expect 100 < weight.safe_acceleration < 500

  expect weight.blend_in(Deck {}, heavy, Weighing { ..poor, inertia: 400_000, counts: 2000 })
  weight.refit(Deck {}, heavy, 0)
  expect weight.bare == 400_000 and weight.safe_acceleration == 1500
  expect not weight.blend_in(Deck {}, heavy, poor)
}
