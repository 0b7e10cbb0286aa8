# Notes

## Open questions about the spec
None.

## Rules that must always hold
1. The tape is never wound fast until both reels have been measured.
2. The commanded speed always leaves room to brake before the estimated end of the tape, and before a measured reel is estimated to be too full.
3. When the tension arm collapses, both reels are stopped, and no motor drives until the tape is loaded again. That's so even while stuck tape is being eased to a stop.
4. The tape never changes direction until the counters have confirmed that it has stopped, even as it's loaded. Once it has gone more than 1 mm one way, it isn't driven the other way until then. Springing back by up to 1 mm as it comes to rest isn't a change of direction.
5. The tape is never asked to change speed faster than the heavier reel can follow, except to stop for a fault.
6. Tension stays gentle, and tape that sticks is stopped and not torn free. On the default deck, tape that stuck at rest stays under 1.5 N, whatever commands follow and however they're cut off. So does tape whose drag rises by up to 1 N a second to 0.8 N, until the reels are at rest. README.md gives the rare exceptions.
7. On the default deck, tape that drags steadily by up to 0.25 N is never halted as stuck, and stays under 1 N, however often a command is repeated. That's with a roller that doesn't slip, and reels that are at most 0.2 mm off center.
8. Whenever the recording signal is on, the counter is within the passage, and the commanded speed and direction are exactly the passage's.
9. Straight after it's set, the counter shows exactly the reading that was given.
10. Setting the counter only renumbers the tape. It never itself moves the tape, changes its speed or causes a fault.

## Other rules
- `load` is told each reel's hub radius, since no sensor can see a hub under its tape. The driver measures the rest, and works out the end of the tape from that.
- `load` may be told either reel's full radius, and a reel that's given none has no limit. One that isn't more than its hub's, or is over 200 mm, is refused as `bad_full_radius`.
- A reel has to turn once to be measured. Until then the tape moves only at playing speeds, and neither its end nor its filling is estimated. So a reel with up to 1.5 turns on it can run out, and one with only a few turns ends in a hard stop.
- The driver never takes up slack. The operator lifts the arm by turning a reel, before the first `load` and after every fault.
- Locating and playing a passage both wind fast, so they're refused until both reels are measured.
- The time remaining is the time until the present play, wind, locate or passage comes to its end, which for a passage is the rest after its last pass. None is given while the first weighing of the reels could still change it by more than 1%, which is seldom for more than a second but can be for the whole of a first, gentle acceleration.
- A stop is confirmed after 0.2 s in which no speed was commanded, the roller stayed within 0.1 mm of one place, and each reel within 1/2048 of a turn.
- Tape that's ahead of where it was told to be, as after a move that was cut off, waits for the command to catch up. If it goes more than 0.7 mm against the commanded direction anyway, the command slows to rest, and carries on after a confirmed stop.
- The arm has collapsed in the lowest sixteenth of its travel. In the highest sixteenth, the tape counts as stuck.
- Tape is also stuck if it falls 20 mm out of step, or drags by more than the deck's limit. More drag is allowed while the speed is changing or high, while the tape creeps, and before a reel has been measured and weighed. The extra is at most the limit again, or 3/5 of the set tension if that's more.
- Going backward at over 0.2 m/s, much less extra drag is allowed: about what the estimates could be out by, or a third of the limit, and less if the tape was just seen to drag by less than that. Tape is also stuck there once the right reel pays out faster than the roller goes, by 40 mm/s and about 4%. An end that suddenly seems too near is reported as stuck if the right reel was being pushed by more than the limit.
- If the reel that pays out has had to push, tape that's going at 20 mm/s or more is halted as stuck at once, but eased to a stop under tension, so the motors may still drive. That's for drag at the heads going backward, and for sticky layers either way. It slows by at most twice the deck's `max_acceleration`, or 1 m/s² until both reels are weighed. Going backward the arm is taken almost to its stop, and up to about 0.4 m of slack is paid out. The arm is then let down, within a second. The reels are left to the brakes as soon as the sensors disagree.
- Every fault lets go of the tension, drops the command, and needs a new `load`. That forgets all that was measured, since the reels may have been changed.
- The driver can't know that a tape is the same one, so `load` forgets its end too. Each reload and play or wind toward a parked end uses up more of its last turns.
- Letting go of a tape, by `unload` or a fault, restarts the wait for a stop, since the arm's spring then turns both reels. They may be changed, or the tape loaded again, once that stop is confirmed.
- `load` needs the arm in the middle half of its travel, and a confirmed stop. A command then waits until the tape has settled, which takes about a second from when the operator lets go.
- The operator has 2 s after `load` to let go, of both reels together or one at a time. Until both have moved or that time is up, the tape doesn't settle, and only a tight arm or 20 mm out of step counts as stuck.
- As the tape is loaded, the right reel lets it slide back a few millimeters, which gives that reel's rough radius. It's held there until a stop is confirmed, and then drawn forward to about 0.6 mm short of where it was. The counter follows it. Tape that slides more than 1 mm and stops before 2 mm is stuck. Tape that won't slide at all is loaded after the 2 s, and the reel is taken to be empty.
- Acceleration is at most 0.1 m/s² until both reels have been weighed, which takes a change or two of speed while moving. Nothing is weighed until the roller has followed the tape's start, and a weighing is ignored if the drag is changing by more than about 0.3 N a second, or if the reel showed under a quarter of the commanded change. A sudden jump in the drag can still spoil one.
- A weighing that may be far out holds the acceleration back, so that its error can't pass for drag, but never below 0.1 m/s². That's so when it rests on a slight change of speed, or when the reel has since lost much of its tape. The next good weighing replaces it, and the time remaining counts on that.
- However strong the motors are, acceleration takes at most about seven times the extra drag that can be allowed. That's 2.1 N at the default drag limit and tension, which no reel takes on the default deck.
- Going forward from rest, the tape is only nudged until the roller has followed it for more than 0.1 mm, in case it has stuck. That delays the start by about a tenth of a second.
- A move that's cut off before the strain shows doesn't find that the tape has stuck, so the driver may stay ready until a longer one.
- A stop at a known place is planned at half of the acceleration limit. `stop` and a change of direction use all of it.
- Tape that's thinner than 30 µm approaches its end or a full reel more gently, in case it's spliced to tape of up to 60 µm. That adds up to 7 s on the default deck, and also slows a locate that ends near there.
- The tape is parked with 0.3 mm of it left on the hub, and is taken to end at 0.1 mm. It can always go back to where it was loaded, even if less was on the hub there.
- A locate ends once the tape itself is within 0.3 mm of its place. It creeps the last way, and tape that has gone too far comes back only after a confirmed stop. Tape that isn't there within 3 s of creeping is stuck. Giving the same locate again doesn't restart that time, but getting there does.
- A locate of under 4 mm goes at 5 mm/s, so that the tape isn't jerked.
- The tape is parked when the reel that winds on is 0.2 mm short of its full radius, and that's no fault. The reel is too full beyond that radius, but never within six turns of where it was loaded. So one that's loaded overfull is stopped gently, may pay out, and takes tape back as far as where it was loaded.
- The tape left and the time remaining count to the full reel or the end, whichever comes first.
- Locating past the end or a full reel parks the tape there, and isn't an error. A place that's too near to stop at is passed, and come back to.
- A reel that measures less than 7/8 of its stated hub, or more than 200 mm, halts the driver. So does one that seems more than four times its hub's radius when the tape has settled.
- A passage is refused as `bad_passage` if it's under 10 mm long, its speed is under 20,000 µm/s or isn't a playing speed, or its passes aren't from 1 to 1,000. It's never refused for where it lies.
- Each pass starts from rest at a run-up, and its speed counts as steady once it has been commanded for 1.5 s, or for 3 s if a reel was unweighed as the tape left the run-up. The recording signal is on while it's steady and the counter is from start to finish, inclusive.
- A pass is whole if the signal was on for all of it, even if a change of drag or a slipping roller put it off pitch. One that isn't, for want of room at an end or a full reel as they're estimated, is the last. The passage is then cut short, and that's no fault.
- A passage is complete as soon as its last pass is whole. Until it's complete or cut short, a stop, an unload, another accepted command or a fault interrupts it. Setting the counter doesn't. What's reported of it lasts until the next passage or load.
- A run-up leaves room to reach the speed at half of the acceleration limit, and 20 mm more. It's planned again if the reels are weighed on the way to it, or if they've become a third slower by the time that the tape is there.
- Tape that begins to slow for an end or a full reel before a passage's finish goes on to where it's parked, even if it crosses the finish on the way. The passage is under way until then.
- A passage that misses fitting by less than a turn of the larger reel, and a twentieth of the way to the parking place, is timed as if it fitted.
- The counter can be set whenever a tape is loaded, even while it settles or moves, to any reading that `load` takes. Otherwise that's refused as `not_loaded`. The new numbering lasts through a fault or an unload, until the next load.
- A locate or a passage that's under way when the counter is set keeps its place on the tape, and is renumbered with it. So `goal` shows the locate's new reading, and rule 8 goes by the passage's new readings.
- `last_recorded` is renumbered too, even once its passage has ended, so that it's still the place to resume from.
- A renumbered reading can be beyond the 50 km that a command takes, as the counter itself can. It's still given exactly, and what's under way still goes there.
