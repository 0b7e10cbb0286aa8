# reeltape
This package drives the two reel motors of a tape deck, so that interviews can be copied from old, brittle tape without harming it. It plays, winds and finds places at a gentle tension. It plays a passage on pitch and tells your recorder when to record. It stops when the tape sticks or a splice parts.

The driver does no input or output. Every millisecond you give `tick` the readings of the two reels' counters, a measuring roller and a tension arm, and it returns a torque for each motor. From those readings it learns how large and how heavy each reel is, and how much tape is left. A simulated deck comes with it, so you can try it without hardware.

## Before you put a real tape on it
**It has never been run on hardware.** All that's known of how real tape behaves with it comes from the simulator.

- **Give it the true hub radii and the true roller size.** It works out where the tape ends from those, and can't check them. A hub that's given 0.3 mm too small, or a roller that reads 0.6% too long, can run the tape off its reel. So round a hub's radius up, but only a little.
- **Give it each reel's full radius.** A reel that's given none is filled without limit.
- **Don't reload a tape that's parked at its end, and then play toward that end.** Loading forgets where the end is, so each try uses up to two more turns, and a few tries run the tape off its reel. Play the other way first.
- **Thread more than 1.5 turns.** Until it has been measured, a reel with no more than that can run out at 15 or 30 inches a second.
- **Move a tape slowly if it may stick.** Nothing limits the pull on tape that sticks all at once while it's moving, and in a wind that's about 60 N. Tape that sticks gradually nearly always stays under 1.5 N.
- **Expect a spill if a splice parts in a wind.** About a meter comes off 10-inch reels, and 3.4 m off 14-inch ones.
- **Expect false halts if the drag keeps jumping.** Tape whose drag jumps between 0.06 and 0.25 N about once a second is often halted as stuck in a wind. That happened in over a quarter of sessions with four short winds.
- **Listen to what you record.** A change of drag or a slipping roller can put a passage off pitch, and it's still reported as `complete`.
- **Check numbers before you pass them.** One that's outside its type's range, such as a `play` speed of 0 or a reading beyond 50 km, panics in your program, and then the ticks stop.

[Limits and trial figures](#limits-and-trial-figures), at the end, has the details of these and of the lesser limits.

## Record an interview
Add the package to your project, from wherever you keep this folder:
```sh
stet add ../reeltape atlas/reeltape
```
Lengths are in micrometers (µm), and speeds are in µm a second. Forward is from the left reel, over the arm, the roller and the heads, to the right reel. `Deck {}` describes a quarter-inch archive deck, and deck.stet says what to set for your own.

1. **Load the tape.** The operator turns a reel until the arm is near its middle, and holds both reels still. You call `load`, and the operator then has **2 seconds** to let go. The tape slides back a few millimeters, stops and returns. It has settled about a second after the letting go, and any command waits for that.
2. **Measure the reels,** by playing until each has turned once. The driver won't wind fast before that.
3. **Play the passage,** from one reading of the tape counter to another. The tape first winds to a run-up, so that it's on pitch from the first word. Record while `is_recording()` is true.
4. **Read the report,** to learn whether you have all of it.

```stet
import atlas/reeltape { Deck, Driver, ips_7_1_2 }
import atlas/reeltape/simulator { Rig }

// On a real deck, a timer does this every millisecond, with the real sensors and motors.
fn tick(edit driver: Driver, edit rig: Rig) { rig.step(driver.tick(rig.sensors())) }

fn main() {
  // This simulated deck has 360 m of tape on a 7-inch reel, and 5 m wound on to another.
  var rig = Rig.new(Deck {}, :seven_inch, 360.0, :seven_inch, 5.0)
  var driver = Driver.new(Deck {}, rig.sensors())

  // 1. The operator lifts the arm and holds the reels still, and lets go once the tape is loaded.
  rig.lift_arm()
  while not driver.is_stopped() { _ = driver.tick(rig.sensors()) }
  driver.load(left_hub: 28_000, right_hub: 28_000, left_full: 85_000, right_full: 85_000)

  // 2. Play until both reels are measured.
  driver.play(:forward, ips_7_1_2)
  while driver.is_loaded() and not driver.is_measured() { tick(edit driver, edit rig) }

  // 3. Play from 20 m to 22 m, and record while the signal is on.
  driver.play_passage(20_000_000, 22_000_000, ips_7_1_2)
  var recorded_ms = 0
  while driver.goal is not :stop or not driver.is_stopped() {
    tick(edit driver, edit rig)
    if driver.is_recording() { recorded_ms += 1 }  // Keep this millisecond of sound.
  }

  // 4. Read the report.
  report = driver.passage_report() else return
  seconds = F64(recorded_ms) / 1000.0
  Console.print("{report.status}, with {seconds.to_fixed(1)} s recorded, and {driver.state}")
}
```
That prints `complete, with 10.5 s recorded, and ready`. Always look at the report's `status`:

| Status | What it means |
|-|-|
| `under_way` | The tape is winding to a run-up, or playing a pass. |
| `complete` | Every pass was whole, which means that the signal was on for all of it. The tape may still be slowing. |
| `cut_short` | An end or a full reel left too little room, so the signal came on late, went off early or never came on. That pass was the last. It's no fault. |
| `interrupted` | `stop`, `unload`, another command or a fault ended it. A new passage can resume from the report's `last_recorded`. If that leaves under 10 mm, start a little earlier. |

A run-up takes 1.5 s of tape, as well as the tape that it takes to reach the speed. That's about 0.3 m at 7½ inches a second. The driver *weighs* the reels during its first changes of speed. Until it has, a run-up takes 3 s, and the tape speeds up and brakes far more gently.

After a fault, `state` is `halted` with the cause, and fault.stet lists those. Keep calling `tick`, which brings the reels to rest. Then put the trouble right, and start again from step 1.

The demo is a longer session, in which the tape sticks and a splice parts. To run it from this folder:
```sh
stet build demo/main.stet -o out/demo && out/demo
```

## The calls
| Call | What it does |
|-|-|
| `load(left_hub, right_hub, position, left_full, right_full)` | Takes hold of a tape, and sets the counter to `position`. A full radius has to be more than its hub's, and at most 200 mm. |
| `play(direction, speed)` | Plays at up to 30 inches a second. |
| `wind(direction)` | Winds fast to the end. |
| `locate(position)` | Winds to a reading of the counter. |
| `play_passage(start, finish, speed, passes)` | Plays from one reading to another, which is backward if `finish` is lower. It takes at least 10 mm of tape, at 20 mm/s to 30 inches a second, from 1 to 1,000 times. |
| `is_recording()` | Gives the signal for a recorder. |
| `passage_report()` | Gives the latest passage's `status`, `whole_passes` and `last_recorded`, until the next passage or load. |
| `set_counter(position)` | Makes the counter read `position` here, and count on from it until the next load. It takes any reading that `load` does, up to 50 km either way. |
| `stop()` | Stops the tape, and keeps it under tension. |
| `unload()` | Lets go of a tape that has stopped. |
| `tick(sensors)` | Returns both motors' torques. |
| `state`, `goal`, `position()`, `velocity()` | Say what the driver is doing. |
| `time_remaining()` | Gives the time until the command ends, with all of a passage's passes and winding. A time that's largely spent changing speed isn't given until both reels have been weighed. |
| `tape_left(direction)` | Gives the tape ahead. |
| `left_reel()`, `right_reel()` | Give the estimated radius and inertia. |

A command that can't be taken fails with a `Refusal`, and changes nothing. That says what's lacking, such as `not_loaded` or `not_measured`, or what's out of range, which is `bad_full_radius` or `bad_passage`.

Every move *parks* the tape, with no fault, if it comes near its end or the reel that winds on is full. A reel that turns out to be overfull already is stopped gently, within a few turns. It may still pay out, and the tape can always go back to where it was loaded. `tape_left` and `time_remaining` count to the end or the full reel, whichever comes first. They give none for that until the reel's radius has changed by 0.5 mm, which shows how thick the tape is.

To count from a mark, such as the splice that ends the leader, locate it or listen for it, and call `set_counter(0)`. The tape may be moving or still settling, and the reels needn't be measured. A locate or a passage that's under way carries on to the same place on the tape. `goal` and `last_recorded` show the new numbers, even if the passage has ended, but any reading that your own program has kept is still in the old ones.

## What's proved
These hold for any deck, any commands and any sensor readings. But they're about what the driver commands and estimates, and not about the real tape.

- **Refusals.** A command is refused exactly when it lacks what it needs, and then changes nothing.
  - `load` needs no tape loaded, a lifted arm, a confirmed stop and full radii that are in range.
  - `unload` needs a confirmed stop.
  - `play` and `set_counter` need a loaded tape.
  - `wind`, `locate` and `play_passage` need a loaded tape with both reels measured, and a passage has to be within its limits.
- **Speed.** The commanded speed never rises beyond what the command asks for. It's at most 30 inches a second until both reels are measured, which takes a whole turn of each since the loading.
- **Acceleration.** Unless the driver halts, the commanded speed changes no faster than the deck allows, or than either motor has the torque for. Until both reels are weighed, that's at most 0.1 m/s². However strong the motors are, the force for it is at most eight times the drag limit, or eight times 3/5 of the set tension if that's more.
- **Stopping.** `stop` is never refused or ignored. The commanded speed then falls as fast as the acceleration limit allows. A stop is only *confirmed* after 0.2 s in which the roller stays within 0.1 mm of one place, and each reel within 1/2048 of a turn. Commanding any speed restarts that wait, and so does letting go of a tape.
- **Reversing.** The commanded direction changes only at a commanded speed of zero, with a stop confirmed. The right reel's last creep, as a load or a locate ends, is only ever aimed in the commanded direction. If the roller goes more than 0.7 mm against that direction, the commanded speed falls to zero, and stays there until a stop is confirmed.
- **A collapsed arm.** With a tape loaded, it halts the driver in the same tick. From then until the next load the commanded speed is zero, and each motor does nothing or opposes its reel's estimated spin.
- **Other halts.** The motors only brake after those too, except that stuck tape may first be eased to a stop under tension. A collapsed arm or a confirmed stop ends that for good.
- **Locating.** Unless the driver halts or gets another command, a locate can only end with the roller within 0.5 mm of its target, or parked on the way there. Both leave the driver `ready`, so look at `position()`.
- **Setting the counter.** It then shows exactly the reading that was given. A locate's place and `last_recorded` change by as much as the counter did, and later locates and passages go by the new readings. The call changes nothing else.
- **The recording signal.** Whenever it's on, a passage is under way, the counter is within it, and the commanded speed and direction are exactly the passage's.
- **Whole passes.** A pass only counts as whole if the counter has gone past the finish, and the signal was on in every tick that the pass spent in the passage. Only a whole pass is followed by another, and the passage is complete exactly when all of its passes are whole.
- **A passage's report.** `last_recorded` is the last reading with the signal on. A passage that's under way is interrupted by `stop`, `unload`, a fault or an accepted play, wind or locate, and by nothing else. A new passage replaces the report, and a load clears it. Otherwise it stays as the passage left it, except that setting the counter renumbers `last_recorded`.
- **Torque.** No torque exceeds the deck's maximum. While a tape settles, the right motor never pushes tape off its reel.
- **A tick** never panics, allocates or hangs.

## What's checked as it runs
The driver halts in the tick in which one of these fails. It's proved that no tick gets past them, but again they go by the driver's own estimates.
- The commanded speed leaves room to brake before the end of the tape, and before a reel that was given a full radius is too full. A reel has neither limit until it has turned once. The step that plans a stop is proved to keep its room while the stopping place and the acceleration limit stay the same. If a new estimate takes the room away, the driver brakes hard.
- The arm isn't tight, and the roller is within 20 mm of where the tape was told to be.
- When the tape has just settled, neither reel's radius is over four times its hub's.
- Once it has settled, neither motor keeps pulling much harder than was worked out in advance. The extra pull is at most the motor's friction plus twice the drag limit, or plus the limit and 3/5 of the set tension if that's more. It's averaged over about 0.06 s, and leaves out what only swings an off-center reel to and fro. This is no proof about the tension, which a sudden jerk can take far higher.

## What's only tested
All that depends on physics is only tested, on the simulated deck, with reels from 3 to 14 inches. So none of the following is proved:
- The tape moves at all, and goes the way that was asked. A locate or a passage comes to an end.
- The estimates and the time remaining are right. A stop is planned for the right place, and the tape is parked before its real end.
- Sound tape isn't halted, and its tension stays gentle.
- Tape that sticks is noticed, and easing it is gentle and slows it. A halted driver brakes, and the reels come to rest.
- A confirmed stop is a real one, and the tape itself stops before it turns back.
- The recording signal comes on, and only once the real speed is steady. A whole pass began at the passage's start, and a passage is only cut short for want of room.
- Setting the counter, at any moment from the loading on, changes no later torque, and no answer but the readings.

## Limits and trial figures
You don't need this section to get started. Its figures are from the simulator, and are for the default deck unless they say otherwise. That holds the tape at 0.5 N, and has a drag limit of 0.3 N. The large trials were run once, and the tests repeat a sample of them.

### Tape that sticks
The figures count until the reels are at rest.

| How it sticks | The highest tension |
|-|-|
| While it's at rest, at the heads or between layers | Under 1.5 N, whatever commands follow and however they're cut off. None of 100,000 random trials passed 1.35 N. |
| Gradually, in either place, by up to 1 N a second to 0.8 N at most | Nearly always under 1.5 N. Of 200,000 random trials, most of them backward and on nearly empty reels, 10 passed that and the worst reached 2.2 N. All 10 had a 14-inch reel on the left. |
| By 1 N a second, and going on rising | The tape has to be drawn through the drag for as long as the reels take to stop. That's up to 1.4 N at playing speeds, and 3.1 N in a wind, on the heaviest reels. |
| In the moment that it's loaded | Under 2.5 N. The worst of 100,000 random trials reached 2.2 N. |
| All at once, while it's moving | There's no limit, since the reel's own momentum pulls on it. Going forward at the heads, that's up to 4 N at 1⅞ inches a second, 13 N at 7½ and 47 N at 30. Going backward it's under 0.7 N up to 7½, but 18 N at 15 and 44 N at 30. In a wind it's about 60 N either way. |

### Tape that only drags
- Tape with a steady drag of up to 0.25 N is never halted as stuck, and stays under 1 N. That's for any reels, any share of the tape on each, any arm position that `load` takes, and any commands. None of 60,000 random sessions was halted or passed 0.86 N. Nor was any of 12,000 winds to the end and back halted, with a nearly empty 14-inch reel. Between 0.25 N and the drag limit, tape is sometimes halted.
- Drag that changes can spoil a weighing, and get sound tape halted as stuck. When it jumped between 0.06 and 0.25 N about once a second, 136 of 500 sessions were halted, each with four winds of about 10 s. An earlier trial of random sessions, in which 79 of 5,000 were halted, far understates the risk to a wind.
- With a roller that began to slip by 3%, 377 of 5,000 sessions were halted, nearly all as `out_of_room`.
- These figures are for reels that are 0.2 mm off center, and nothing is promised beyond that. At 0.3 mm none of 5,000 sessions was halted, and at 0.5 mm 4 were.

### Loading, ends and full reels
- A tape settles about a second after the operator lets go, of both reels at once or one at a time. Reels that are held for over 2 s can't be told from stuck tape. For the same reason, tape that's stuck as it's loaded is reported up to 2 s late.
- The radius is right to a layer or two of tape, and the tape left to 5% and two turns. The inertia is right to 5% after a few changes of speed, and the right reel's includes the roller's.
- The tape is parked before its real end, even if it's spliced from tapes of 12 to 57 µm.
- A hub that's given too large leaves tape unplayed, and can halt the driver when a reel is nearly empty. A roller that reads short overfills a reel by the same share of its radius.
- A reel is parked within 0.5 mm of its full radius, even if the tape changes its thickness on the way, between 12 and 57 µm. In 30,000 random trials, a reel with room to spare was parked from 0.1 to 0.3 mm short of full, and one that was loaded overfull grew by under 0.2 mm.
- Each reload and play toward a full reel adds a few more turns to it. Each rewind to a reloaded end can take a little more too, even if the tape was played the other way first. Two turns lasted for 12 of those, and eight turns for 50.

### Splices and spills
- Both reels come to rest within 3 s of a splice parting, and it's reported as a collapsed arm. That held in all of 30,000 random trials.
- Letting go of a resting tape spills less than 5 cm of it. Any fault at winding speed can spill about a meter from 10-inch reels, and 3.4 m from 14-inch ones.

### Locating and turning back
- A locate of any length, either way, gets to its place and stays within 0.5 mm of it, with any drag up to 0.25 N. The worst of 300,000 random ones was 0.3 mm out. One that can't get there is halted as stuck. Both hold however often the locate is repeated.
- The tape stands still for 0.2 s, to within 0.25 mm, before it turns back in a load or a locate.
- At the end of a play or a wind it can spring back by up to about 0.5 mm, which passed 0.25 mm in 1 of 600 random sessions. Up to 1 mm isn't counted as turning back. A passage's turns are tested to that, and so are commands that cut each other off. None of 60,000 random sessions of those turned back without a confirmed stop.

### Passages
- A passage that fits is played whole, and the tape's real speed over any 0.1 s is right to 1.5% while the signal is on. That's at the five usual speeds, for any reels, weighed or not, with any steady drag up to 0.25 N. The worst of 120,000 random passages was 0.9% out.
- The signal stays on if the tape goes off pitch without being halted. If the drag rises to 0.25 N during a pass at 1⅞ inches a second, the speed is 3% out when that takes a second, and 20% out when it's sudden. A roller that slips by 3% plays 3% sharp, and starts late by 3% of the way there.
- The parking place is an estimate that moves by up to about a turn, so a passage with less than that to spare can be cut short.
- Thin tape that was loaded near its end can be cut short with over five turns to spare, since it's taken to be 60 µm thick until that's been measured. Winding 30 m the other way first cures that.

### The time remaining
- To the tape's end or a full reel, or to a place within 3 m of where it's parked, the time is right to 5% and two seconds. To any other place it's right to 2% and a quarter of a second, or to 2% and a second if the tape has to turn back.
- It leaves out a locate's last creep to its place, and stays at zero while that goes on. So a locate can end up to 2 s later than it says. That's usually under 0.2 s, and is longest for a short move on tape that drags.
- On 12 or 18 µm tape with full radii given, a locate's time can be up to a third too long, for a few seconds. That was 25 of 2,191 locates, and the worst was 5.4 s over.
- Across a whole 14-inch reel, to a place within 60 m of its end, about one locate in four is outside the bound at some moment. The worst was 17 s out.
- For a passage that fits, the time is right to 2% and a second for each pass left. One that only just fails to fit is timed as if it did.
- Within 3 m of where the tape is parked, a passage's time is only as good as that estimate. Of 12,700 random passages that fitted there, 44 were outside the bound at some moment, and all but one by under twice the bound.
- Before the tape's thickness is known, the weight of 14-inch reels at a far passage is forecast for 35 µm tape. One of 1,200 such passages, with 100 passes each, was just outside the bound for its first seconds.

### Other decks
Sound tape, which drags by 0.06 N, isn't halted on these decks, and stays under twice their set tension. Nothing is promised for other decks, or for more drag on these.

| How the deck differs from the default | Random sessions, with none halted |
|-|-|
| 2-inch tape and 2 N·m motors | 2,000, and 200 whole 10-inch and 14-inch reels that were wound to the end and back |
| 1 N·m motors, set to 0.25 N | 2,000 |
| Any mix of tape from 3 to 51 mm wide, motors from 0.25 to 2 N·m with up to four times the rotor inertia, a tension from 0.25 to 1 N, and `max_acceleration` up to 3 m/s² | 6,000, and 2,000 with up to 10 m/s², though about 1 in 10,000 may be halted there |
| Counters of 4,096 to a turn and 0.1 mm, winding at 2 m/s | 2,000 |
| Counters of 65,536 to a turn and 5 µm, winding at 6 m/s with up to 3 m/s² | 2,000. The wobble of a nearly empty 3-inch reel can just pass 1 N at that speed, so keep `wind_speed` near the default for small reels. |

### The time for a tick
A tick uses only integers. It takes about 75 ns on a 64-bit processor, and a little more if full radii are given. timing/main.stet measures that, by winding 9 km of tape to its end and back.
