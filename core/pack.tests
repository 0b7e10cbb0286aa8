import math { pi }

test "a pack's inertia is that of a plain ring" (deck: Deck, hub: Hub, radius: Radius) {
  ring = (F64(radius) / 1000.0).powi(4) - (F64(hub) / 1000.0).powi(4)
  exact = max(ring, 0.0) * pi / 2.0 * 0.0014 * F64(deck.tape_width) / 1000.0
  expect (F64(inertia(deck, hub, radius)) - exact).abs() <= exact * 0.001 + 5.0
}
