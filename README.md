# reeltape
A driver for the two reel motors of a tape deck that handles old, brittle tape.
