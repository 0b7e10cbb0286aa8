# reeltape
A driver for the two reel motors of a tape deck that handles old, brittle tape. From the reels' counters, a measuring roller and a tension arm, it learns each reel's radius and inertia and how much tape is left. It plays, winds and locates at a gentle tension, plays a passage on pitch for a recorder, and stops when the tape sticks or a splice parts. It comes with a simulated deck.

The driver does no input or output, and uses only integers. You call `tick` every millisecond with the sensors' readings, and give the torques that it returns to the motors.

## Start
Add the package to your project, from wherever you keep this folder:
```sh
stet add ../reeltape atlas/reeltape
```
```stet
import atlas/reeltape { Deck, Driver, ips_7_1_2 }
import atlas/reeltape/simulator { Rig }

fn main() {
  // 360 m of tape on a 7-inch reel, and 2 m threaded on to another.
  var rig = Rig.new(Deck {}, :seven_inch, 360.0, :seven_inch, 2.0)
  var driver = Driver.new(Deck {}, rig.sensors())

  // The operator takes up the slack, holds the reels still, and lets go within 2 s of `load`.
  // The radii of the hubs, and of the reels when they're full, are in µm.
  rig.lift_arm()
  while not driver.is_stopped() { _ = driver.tick(rig.sensors()) }
  driver.load(left_hub: 28_000, right_hub: 28_000, left_full: 85_000, right_full: 85_000)

  // Playing for one turn measures the reels, and then the tape may be wound fast.
  driver.play(:forward, ips_7_1_2)
  while driver.is_loaded() and not driver.is_measured() { rig.step(driver.tick(rig.sensors())) }

  driver.locate(100_000_000)
  while driver.goal is not :stop { rig.step(driver.tick(rig.sensors())) }
  Console.print("{driver.state} at {(F64(driver.position()) / 1e6).to_fixed(2)} m")
}
```
That prints `ready at 100.00 m`. For a longer session, with both kinds of trouble, build the demo in this folder:
```sh
stet build demo/main.stet -o out/demo && out/demo
```

## Record an interview
Once the reels are measured, give the two counter readings to `play_passage`, and record while the signal is on. This carries on from the program above:
```stet
  // From 20 m to 22 m, once. The tape winds to a run-up, so it's on pitch from the first word.
  driver.play_passage(20_000_000, 22_000_000, ips_7_1_2, passes: 1)
  var recorded_ms = 0
  while driver.goal is not :stop {
    rig.step(driver.tick(rig.sensors()))
    if driver.is_recording() { recorded_ms += 1 }  // Keep this millisecond of sound.
  }

  report = driver.passage_report() else return
  Console.print("{report.status}, with {(F64(recorded_ms) / 1000.0).to_fixed(1)} s recorded")
```
That prints `complete, with 10.5 s recorded`. Always look at the report's `status`:

| Status | What it means |
|-|-|
| `under_way` | It's winding to a run-up, or playing a pass. |
| `complete` | Every pass was whole, which means that the signal was on for all of it. The tape may still be slowing. |
| `cut_short` | An end or a full reel left too little room, so the signal came on late, went off early or never came on. That pass was the last. It's no fault. |
| `interrupted` | `stop`, `unload`, another command or a fault ended it. A new passage can resume from the report's `last_recorded`. |

A pass needs a run-up of 1.5 s of tape, as well as the tape that it takes to reach the speed. That's about 0.3 m at 7½ inches a second. Until both reels have been weighed it needs 3 s, and the tape speeds up and brakes far more gently.

## Zero the counter at a mark
Find the mark, such as the splice that ends the leader, and call `set_counter`. This carries on from the program above, with a mark at 12 m:
```stet
  driver.locate(12_000_000)
  while driver.goal is not :stop { rig.step(driver.tick(rig.sensors())) }
  driver.set_counter(0)

  // Readings now count from the mark.
  driver.locate(5_000_000)
  while driver.goal is not :stop { rig.step(driver.tick(rig.sensors())) }
  Console.print("{(F64(driver.position()) / 1e6).to_fixed(2)} m past the mark")
```
That prints `5.00 m past the mark`, and the tape is 17 m from where it was loaded. To find a mark by ear, play the tape and call `set_counter(0)` as you hear it. There's no need to stop, or to measure the reels first.

It only renumbers the tape. A locate or a passage that's under way carries on to the same place on the tape, and `goal` and the report's `last_recorded` show the new numbers. Any reading that your own program has kept is still in the old ones.

## Use
Describe your hardware in a `Deck` (deck.stet). Lengths are in µm and speeds in µm/s, and units.stet has the rest. Forward is from the left reel, over the arm, the roller and the heads, to the right reel.

| Call | What it does |
|-|-|
| `load(left_hub, right_hub, position, left_full, right_full)` | Takes hold of a tape, at first or after a fault. The operator has **2 s** to let go of both reels, and any command waits for that. Reels that are held for longer can't be told from stuck tape, which is reported up to 2 s late for the same reason. The tape slides back a few millimeters, stops and returns, which shows the right reel's size. |
| `play(direction, speed)` | Plays at up to 30 inches a second, and parks near the end, or when a reel is full. |
| `wind(direction)`, `locate(position)` | Winds to the end, or to a reading of the tape counter, unless a reel is full first. |
| `play_passage(start, finish, speed, passes)` | Plays from one counter reading to another at a steady speed, backward if `finish` is lower. It takes at least 10 mm, at 20 mm/s to 30 inches a second, from 1 to 1,000 times. |
| `is_recording()`, `passage_report()` | The signal for a recorder, and the latest passage's `status`, `whole_passes` and `last_recorded`. The report lasts until the next passage or load. |
| `set_counter(position)` | Makes the counter read `position` here, and count on from it until the next load. It takes any reading that `load` does, up to 50 km either way, whenever a tape is loaded. |
| `stop()`, `unload()` | Stops under tension, and lets go of a stopped tape. |
| `tick(sensors)` | Returns both motors' torques. |
| `state`, `goal`, `position()`, `velocity()` | What it's doing. After a fault, `state` is `halted` with the cause (fault.stet). |
| `time_remaining()`, `tape_left(direction)` | The time until the command ends, with all of a passage's passes and winding, and the tape ahead. Both count to a full reel or the end, whichever comes first. They give none for that until the reel's radius has changed by 0.5 mm, which shows the tape's thickness. A time that's largely spent changing speed isn't given until both reels have been weighed. |
| `left_reel()`, `right_reel()` | The estimated radius and inertia. |

A command that can't be taken fails with a `Refusal`, and changes nothing.

Give `load` the full radius of each reel, since a reel that's given none is filled without limit. It has to be more than the hub's, and at most 200 mm. Once the reel that winds on has been measured, the tape is parked when it's full, with no fault. One that turns out to be overfull already is stopped gently, within a few turns. It may still pay out, and the tape can always go back to where it was loaded.

The end of the tape is worked out from the hub's radius and the roller, so both have to be right. A hub that's given 0.3 mm too small, or a roller that reads 0.6% too long, can run the tape off its reel, and a roller that reads short overfills a reel by the same share of its radius. So round a hub up, but only a little: one that's too large leaves tape unplayed, and can halt the driver when a reel is nearly empty.

**Don't reload a parked tape and play toward its end.** `load` forgets where the tape ends, and a reel has to turn once before that's found again. So each reload and play uses up to two more turns, and a few of them run the tape off its reel. A full reel takes a few more turns each time too. After a reload, play the other way first. Even then, each rewind to a reloaded end can take a little more: two turns lasted for 12 of them, and eight turns for 50. And until it's measured, a reel with up to **1.5 turns** can run out at 15 or 30 inches a second.

## What's proved
These hold for any deck, any commands and any sensor readings. But they're about what the driver commands and estimates, and not about the real tape. They don't say that the reels follow, that the estimates are right, or that sound tape is never halted. It's also left to the tests that the tape moves at all, that it goes the way that was asked, that a locate or a passage ever ends, and that a halted driver brakes.

- **Refusals.** A command is refused exactly when it lacks what it needs, and then changes nothing. A number that's outside its type's range, such as a `play` speed of 0 or a reading beyond 50 km, isn't refused: it **panics** in your program, so check it first.
  - `load` needs no tape loaded, a lifted arm, a confirmed stop and full radii that are in range.
  - `unload` needs a confirmed stop.
  - `play` and `set_counter` need a loaded tape.
  - `wind`, `locate` and `play_passage` need a loaded tape with both reels measured, and a passage has to be within its limits.
- **Speed.** The commanded speed never rises beyond what the command asks for. It's at most 30 inches a second until both reels are measured, which takes a whole turn of each since the loading.
- **Stopping.** `stop` is never refused or ignored. The commanded speed then falls as fast as the acceleration limit allows.
- **A collapsed arm.** With a tape loaded, it halts the driver in the same tick. From then until the next load the commanded speed is zero, and each motor does nothing or opposes its reel's estimated spin.
- **Other halts.** The motors only brake after those too, except that stuck tape may first be eased to a stop under tension. A collapsed arm or a confirmed stop ends that for good. That the easing is gentle, and that it slows the tape, is only tested.
- **Reversing.** The commanded direction changes only at a commanded speed of zero, with a stop confirmed. That takes 0.2 s in which the roller stays within 0.1 mm of one place, and each reel within 1/2048 of a turn. Commanding any speed restarts the wait, and so does letting go of a tape. The right reel's last creep, as a load or a locate ends, is only ever aimed in the commanded direction. If the roller goes more than 0.7 mm against the commanded direction, the commanded speed falls to zero, and stays there until a stop is confirmed. That the tape itself stops before it turns back is only tested.
- **Acceleration.** Unless the driver halts, the commanded speed changes no faster than the deck allows, or than either motor has the torque for. Until both reels are weighed, that's at most 0.1 m/s². However strong the motors are, the force for it is at most eight times the drag limit, or eight times 3/5 of the set tension if that's more.
- **Locating.** Unless the driver halts or gets another command, a locate ends in one of two places: with the roller within 0.5 mm of its target, or on the way there, where the driver estimates that the tape has to be parked. Both leave it `ready`, so look at `position()`.
- **Setting the counter.** It then shows exactly the reading that was given. A locate's place and `last_recorded` change by as much as the counter did, and later locates and passages go by the new readings. The call changes nothing else, so it leaves the state, the commanded speed, the estimates and the recording signal as they were. That later ticks give the same torques as if it hadn't been set is only tested.
- **The recording signal.** Whenever it's on, a passage is under way, the counter is within it, and the commanded speed and direction are exactly the passage's. That it comes on, and only once the real speed is steady, is only tested. It **stays on** if a change of drag puts the tape off pitch without halting it.
- **Whole passes.** A pass only counts as whole if the counter has gone past the finish, and the signal was on in every tick that the pass spent in the passage. Only a whole pass is followed by another, and the passage is complete exactly when all of its passes are whole. It's only tested that a whole pass began at the passage's start, and that a passage is only cut short for want of room.
- **A passage's report.** `last_recorded` is the last reading with the signal on. A passage that's under way is interrupted by `stop`, `unload`, a fault or an accepted play, wind or locate, and by nothing else. A new passage replaces the report, and a load clears it. Otherwise it stays as the passage left it, except that setting the counter renumbers `last_recorded`.
- **Torque.** No torque exceeds the deck's maximum. While a tape settles, the right motor never pushes tape off its reel.
- **A tick** never panics, allocates or hangs.

## What's checked as it runs
The driver halts in the tick in which one of these fails. It's proved that no tick gets past them, but again they go by the driver's own estimates.
- The commanded speed leaves room to brake before the end of the tape, and before a reel that was given a full radius is too full. A reel has neither limit until it has turned once. If a new estimate takes the room away, the driver brakes hard. The step that plans a stop is proved to keep its room while the stopping place and the acceleration limit stay the same. That it's given the right place is only tested.
- The arm isn't tight, and the roller is within 20 mm of where the tape was told to be.
- When the tape has just settled, neither reel's radius is over four times its hub's.
- Once it has settled, neither motor keeps pulling much harder than was worked out in advance. The extra pull, averaged over about 0.06 s and less what only swings an off-center reel to and fro, is at most the motor's friction plus twice the drag limit (or plus the limit and 3/5 of the set tension, if that's more). This is no proof about the tension, which a sudden jerk can take far higher.

## What's only tested
All that depends on physics is tested on the simulated deck, with reels from 3 to 14 inches, and never on hardware. The figures are for the default deck, which is set to 0.5 N.
- The estimates: radius to a layer or two of tape, inertia to 5% after a few changes of speed, and tape left to 5% and two turns. The right reel's inertia includes the roller's.
- That a locate of any length, either way, gets to its place and stays within 0.5 mm of it, with any drag up to 0.25 N. The worst of 300,000 random ones was 0.3 mm out. One that can't get there is halted as stuck. Both hold however often the locate is repeated.
- That setting the counter, at any moment from the loading on, changes no torque and no answer but the readings. That's compared at every tick with a driver whose counter is never set.
- Time remaining. To the tape's end or a full reel, or a place within 3 m of where it's parked, it's right to 5% and two seconds. To any other place, it's right to 2% and a quarter of a second, or 2% and a second if the tape has to turn back. It leaves out a locate's last creep to its place, and stays at zero while that goes on. So a locate can end **up to 2 s later** than it says. That's usually under 0.2 s, and is longest for a short move on tape that drags. A locate's time can also be far out in two cases:
  - On 12 or 18 µm tape with full radii given, it can be **up to a third too long**, for a few seconds. That was 25 of 2,191 locates, and the worst was 5.4 s over.
  - Across a whole 14-inch reel, to a place within 60 m of its end, about one locate in four is outside the bound at some moment. The worst was 17 s out.
- That a passage which fits is played whole, and that the tape's real speed over any 0.1 s is right to **1.5%** while the signal is on. That's at the five usual speeds, for any reels, weighed or not, with any **steady** drag up to 0.25 N. The worst of 120,000 random passages was 0.9% out.
  - If the drag rises to 0.25 N during a pass at 1⅞ inches a second, the speed is 3% out when that takes a second, and 20% out when it's sudden. A roller that slips by 3% plays 3% sharp, and starts late by 3% of the way there. Such a passage is still `complete`.
  - The parking place is an estimate that moves by up to about a turn, so a passage with less than that to spare can be cut short. Thin tape that was loaded near its end can be cut short with **over five turns** to spare, since it's taken to be 60 µm thick until that's been measured. Winding 30 m the other way first cures that.
- A passage's time remaining. If it fits, that's right to 2% and a second for each pass left. A passage that only just fails to fit is timed as if it did. The time is still given in two places where the driver can't yet know enough, and there it can be further out:
  - Within 3 m of where the tape is parked, it's only as good as that estimate. Of 12,700 random passages that fitted there, 44 were outside the bound at some moment, and all but one by under twice the bound.
  - Before the tape's thickness is known, the weight of 14-inch reels at a far passage is forecast for 35 µm tape. One of 1,200 such passages, with 100 passes each, was just outside the bound for its first seconds.
- That the counters' tolerances amount to a real stop, that braking really stops the reels, and that the tape is parked before its real end, even if it's spliced from tapes of 12 to 57 µm.
- That the tape itself stands still for 0.2 s, to within 0.25 mm, before it turns back in a load or a locate. At the end of a play or a wind it can spring back by up to about 0.5 mm, which passed 0.25 mm in 1 of 600 random sessions. Up to 1 mm isn't counted as turning back. A passage's turns are tested to that, and so are commands that cut each other off, where none of 60,000 random sessions turned back without a confirmed stop.
- That a tape settles about a second after the operator lets go, of both reels at once or one at a time.
- That a reel is parked within **0.5 mm** of its full radius, with no fault. The figure is the same for tape that changes its thickness on the way, between 12 and 57 µm. In 30,000 random trials, a reel with room to spare was parked from 0.1 to 0.3 mm short of full, and one that was loaded overfull grew by under 0.2 mm.
- That both reels come to rest within 3 s of a splice parting, and that it's reported as a collapsed arm. That held in all of 30,000 random trials. Letting go of a resting tape spills less than 5 cm of it, but a fault at winding speed can spill about a meter from 10-inch reels, and **3.4 m** from 14-inch ones.
- That tape with a steady drag of up to **0.25 N** is never halted as stuck, and stays under 1 N. That's on the default deck, for any reels, any share of the tape on each, any arm position that `load` takes, and any commands. None of 60,000 random sessions was halted or passed 0.86 N, and nor was any of 12,000 winds to the end and back with a nearly empty 14-inch reel halted. Between 0.25 N and the drag limit of 0.3 N, tape is sometimes halted.
  - Drag that changes can spoil a weighing. When it jumped between 0.06 and 0.25 N about once a second, 79 of 5,000 sessions were halted as stuck. With a roller that began to slip by 3%, it was 377 of 5,000, nearly all as `out_of_room`.
  - All of these figures are for reels that are 0.2 mm off center. At 0.3 mm none of 5,000 sessions was halted, and at 0.5 mm 4 were. Nothing is promised beyond 0.2 mm.
- That sound tape, which drags by 0.06 N, isn't halted on the decks below, and stays under twice their set tension. Nothing is promised for other decks, or for more drag on these.

| How the deck differs from the default | Random sessions, with none halted |
|-|-|
| 2-inch tape and 2 N·m motors | 2,000, and 200 whole 10-inch and 14-inch reels that were wound to the end and back |
| 1 N·m motors, set to 0.25 N | 2,000 |
| Any mix of tape from 3 to 51 mm wide, motors from 0.25 to 2 N·m with up to four times the rotor inertia, a tension from 0.25 to 1 N, and `max_acceleration` up to 3 m/s² | 6,000, and 2,000 with up to 10 m/s², though about 1 in 10,000 may be halted there |
| Counters of 4,096 to a turn and 0.1 mm, winding at 2 m/s | 2,000 |
| Counters of 65,536 to a turn and 5 µm, winding at 6 m/s with up to 3 m/s² | 2,000. The wobble of a nearly empty 3-inch reel can just pass 1 N at that speed, so keep `wind_speed` near the default for small reels. |

- That tape which sticks is stopped gently, on the default deck. The figures count until the reels are at rest:

| How it sticks | The highest tension |
|-|-|
| While it's at rest, at the heads or between layers | Under 1.5 N, whatever commands follow and however they're cut off. None of 100,000 random trials passed 1.35 N. |
| Gradually, in either place, by up to 1 N a second to 0.8 N at most | Nearly always under 1.5 N. Of 200,000 random trials, most of them backward and on nearly empty reels, 10 passed that and the worst reached 2.2 N. All 10 had a 14-inch reel on the left. |
| By 1 N a second, and going on rising | The tape has to be drawn through the drag for as long as the reels take to stop. That's up to 1.4 N at playing speeds, and **3.1 N** in a wind, on the heaviest reels. |
| In the moment that it's loaded | Under 2.5 N. The worst of 100,000 random trials reached 2.2 N. |
| All at once, while it's moving | There's **no limit**, since the reel's own momentum pulls on it. Going forward at the heads, that's up to 4 N at 1⅞ inches a second, 13 N at 7½ and 47 N at 30. Going backward it's under 0.7 N up to 7½, but 18 N at 15 and 44 N at 30. In a wind it's about 60 N either way. |

A tick takes about 75 ns on a 64-bit processor, and a little more if full radii are given. timing/main.stet measures that, by winding 9 km of tape to its end and back.
