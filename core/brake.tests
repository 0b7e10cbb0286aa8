const light = Body.new(Deck {}, 30_000, 400_000)
const heavy = Body.new(Deck {}, 170_000, 20_000_000)

test "the reel that winds on slows at a rate that the heavier reel can match" {
  torques = brake(Deck {}, heavy, -3_000_000, light, 3_000_000)
  expect torques == Torques { left: 0, right: -light.torque_for(heavy.hardest_braking) }
}

test "the reel that pays out is braked only while it's the faster one" {
  expect brake(Deck {}, heavy, -2_000_000, light, 3_000_000).left == 0
  expect brake(Deck {}, heavy, -3_000_000, light, 2_000_000).left == 250_000
}

test "a reel that's tightening the tape is braked harder" {
  expect brake(Deck {}, heavy, 0, light, 3_000_000).right == -250_000
}

test "reels that both pay out, or both wind on, are both braked" {
  spilling = brake(Deck {}, heavy, -50_000, light, -50_000)
  pulling = brake(Deck {}, heavy, 50_000, light, 50_000)
  expect spilling.left > 0 and spilling.right > 0
  expect pulling.left < 0 and pulling.right < 0
}

test "the heavier reel sets the pace from the right too" {
  torques = brake(Deck {}, light, 3_000_000, heavy, -3_000_000)
  expect torques == Torques { left: -light.torque_for(heavy.hardest_braking), right: 0 }
}
