// The tape that's wound on a reel.

import ../deck { Deck }
import ../units { Hub, Radius }

// In g·mm². Tape weighs about 1.4 g/cm³, whatever it's made of, and π/2 times that is 2.2.
pub fn inertia(deck: Deck, hub: Hub, radius: Radius) -> Int {
  claim 0 <= result <= 180_000_000

  max(fourth_power(radius) - fourth_power(hub), 0) * deck.tape_width * 22 / 10_000_000
}

// In mm⁴.
fn fourth_power(radius: Radius) -> Int {
  claim 0 <= result <= 1_600_000_000

  square = radius * radius / 1000
  square * square / 1_000_000
}
