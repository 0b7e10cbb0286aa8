// A driver for the two reel motors of a tape deck that handles old, brittle tape.

pub module

import ./deck

pub type Deck = deck.Deck
pub type Sensors = deck.Sensors
pub type Torques = deck.Torques
