// What the tension arm's reading means.

import ../deck { Deck }

const middle = 32_768

// The last sixteenth of the travel at either end counts as that end.
pub fn is_collapsed(arm: u16) -> Bool { arm < 4096 }
pub fn is_tight(arm: u16) -> Bool { arm >= 61_440 }

// In the middle half there's room to catch the reels when the operator lets go of them.
pub fn is_lifted(arm: u16) -> Bool { 16_384 <= arm < 49_152 }

// Friction can hold a light reel a few millimeters out, so this is what settling waits for.
pub fn is_centered(arm: u16) -> Bool { (Int(arm) - middle).abs() <= 1536 }

// In µm.
pub type Slack = Int where -100_000 <= it <= 100_000

// The tape that has to be wound in to bring the arm to its middle.
pub fn slack(deck: Deck, arm: u16) -> Slack { (middle - Int(arm)) * deck.arm_travel / 65_536 }

// In mN.
pub type Tension = Int where 1 <= it <= 4000

pub fn tension(deck: Deck, arm: u16) -> Tension {
  deck.tension + (Int(arm) - middle) * deck.tension_swing / middle
}
