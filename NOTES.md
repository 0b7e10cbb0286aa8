# Notes

## Open questions about the spec
None.

## Rules that must always hold
1. The tape is never wound fast until both reels have been measured.
2. The commanded speed always leaves room to brake before the estimated end of the tape, and before a measured reel is estimated to be too full.
3. When the tension arm collapses, both reels are stopped, and no motor drives until the tape is loaded again. That's so even while stuck tape is being eased to a stop.
4. The tape never changes direction until the counters have confirmed that it has stopped, even as it's loaded. Once it has gone more than 1 mm one way, it isn't driven the other way until then. Springing back by up to 1 mm as it comes to rest isn't a change of direction.
5. The tape is never asked to change speed faster than the heavier reel can follow, except to stop for a fault.
6. Tension stays gentle, and tape that sticks is stopped and not torn free. On the default deck, tape that stuck at rest stays under 1.5 N, whatever commands follow and however they're cut off. So does tape whose drag rises by up to 1 N a second to 0.8 N, until the reels are at rest. README.md gives the rare exceptions.
7. On the default deck, tape that drags steadily by up to 0.25 N is never halted as stuck, and stays under 1 N, however often a command is repeated. That's with a roller that doesn't slip, and reels that are at most 0.2 mm off center.
8. Whenever the recording signal is on, the counter is within the passage, and the commanded speed and direction are exactly the passage's. If the counter has been set since, that goes by the passage's new readings.
9. Setting the counter only renumbers the tape, so that the counter then shows exactly the reading that was given. It never itself moves the tape, changes its speed or causes a fault.

## Other rules

### Loading
- The driver never takes up slack. The operator lifts the arm into the middle half of its travel, before the first `load` and after every fault.
- Until both reels have moved or the operator's 2 s are up, the tape doesn't settle, and only a tight arm or 20 mm out of step counts as stuck.
- The tape that slides back as it's loaded is held until a stop is confirmed, and then drawn forward to about 0.6 mm short of where it was. The counter follows it. Tape that slides more than 1 mm and stops before 2 mm is stuck. Tape that won't slide at all is loaded after the 2 s, and the right reel is taken to be empty.

### Changing speed
- Weighing the reels takes a change or two of speed while moving. Nothing is weighed until the roller has followed the tape's start. A weighing is ignored if the drag is changing by more than about 0.3 N a second, or if the reel showed under a quarter of the commanded change.
- A weighing that may be far out holds the acceleration back, so that its error can't pass for drag, but never below 0.1 m/s². That's so when it rests on a slight change of speed, or when the reel has since lost much of its tape. The next good weighing replaces it, and the time remaining counts on that.
- However strong the motors are, acceleration takes at most about seven times the extra drag that can be allowed. That's 2.1 N at the default drag limit and tension, which no reel takes on the default deck.
- A stop at a known place is planned at half of the acceleration limit. `stop` and a change of direction use all of it.
- Going forward from rest, the tape is only nudged until the roller has followed it for more than 0.1 mm, in case it has stuck. That delays the start by about a tenth of a second.
- Tape that's ahead of where it was told to be, as after a move that was cut off, waits for the command to catch up.
- No time remaining is given while the first weighing could still change it by more than 1%. That's seldom for more than a second, but it can be for the whole of a first, gentle acceleration.

### Parking and locating
- The tape is parked with 0.3 mm of it left on the hub, and is taken to end at 0.1 mm. It can always go back to where it was loaded, even if less was on the hub there. A reel that's loaded with only a few turns, and played toward its end, ends in a hard stop.
- The tape is parked when the reel that winds on is 0.2 mm short of its full radius. The reel is too full beyond that radius, but never within six turns of where it was loaded.
- Tape that's thinner than 30 µm approaches its end or a full reel more gently, in case it's spliced to tape of up to 60 µm. That adds up to 7 s on the default deck, and also slows a locate that ends near there.
- A locate of under 4 mm goes at 5 mm/s, so that the tape isn't jerked. A place that's too near to stop at is passed, and come back to.
- A locate creeps the last way, and ends once the tape itself is within 0.3 mm of its place. Tape that isn't there within 3 s of creeping is stuck. Giving the same locate again doesn't restart that time, but getting there does.

### Passages and the counter
- A passage is never refused for where it lies. One that misses fitting by less than a turn of the larger reel, and a twentieth of the way to the parking place, is timed as if it fitted.
- Each pass starts from rest at a run-up. Its speed counts as steady once it has been commanded for 1.5 s, or for 3 s if a reel was unweighed as the tape left the run-up. The recording signal is on while it's steady and the counter is from start to finish, inclusive.
- A run-up leaves room to reach the speed at half of the acceleration limit, and 20 mm more. It's planned again if the reels are weighed on the way to it, or if they've become a third slower by the time that the tape is there.
- Tape that begins to slow for an end or a full reel before a passage's finish goes on to where it's parked, even if it crosses the finish on the way. The passage is under way until then, or until the parking place is estimated to be farther off, so that the tape stops slowing past the finish.
- The counter's numbering lasts through a fault or an unload. A renumbered reading can be beyond the 50 km that a command takes, as the counter itself can. It's still given exactly, and what's under way still goes there.

### Faults
- The arm has collapsed in the lowest sixteenth of its travel. In the highest sixteenth, the tape counts as stuck.
- Tape is also stuck if it drags by more than the deck's limit. More drag is allowed while the speed is changing or high, while the tape creeps, and before a reel has been measured and weighed. The extra is at most the limit again, or 3/5 of the set tension if that's more. A move that's cut off before the strain shows doesn't find that the tape has stuck, so the driver may stay ready until a longer one.
- Going backward at over 0.2 m/s, much less extra drag is allowed: about what the estimates could be out by, or a third of the limit, and less if the tape was just seen to drag by less than that. Tape is also stuck there once the right reel pays out faster than the roller goes, by 40 mm/s and about 4%. An end that suddenly seems too near is reported as stuck if the right reel was being pushed by more than the limit.
- Stuck tape is eased to a stop if it's going at 20 mm/s or more, and the reel that pays out has had to push. That's for drag at the heads going backward, and for sticky layers either way. It slows by at most twice the deck's `max_acceleration`, or 1 m/s² until both reels are weighed. Going backward the arm is taken almost to its stop, and up to about 0.4 m of slack is paid out. The arm is then let down, within a second. The reels are left to the brakes as soon as the sensors disagree.
- A reel that measures less than 7/8 of its stated hub, or more than 200 mm, halts the driver.
- Every fault lets go of the tension, drops the command, and needs a new `load`, which forgets all that was measured. The arm's spring turns both reels after a fault or an `unload`, so they may only be changed once a new stop is confirmed.
