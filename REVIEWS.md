# Reviews
Everything below has since been mended, or settled by the owner. README.md gives the limits that remain.

## 2027-01-09, of 010b050
I called the package from a separate project, on the simulator, and changed no code. I tried README.md's examples and the demo, repeated commands, crawls from 1 µm/s, and about 60,000 random sessions. Those had quick jogs, speed ramps, 30-pass passages, commands on stuck tape, reels with a few turns or overfull, and returns to the loading place. I read `set_counter` and its tests, and found nothing wrong in it.

Unless a case says otherwise, it has the default deck, 35 µm tape, 0.06 N of drag and 360 m on a 7-inch left reel. It starts with tests/bench.tests's `load()` and `measure()`.

### Bugs, worst first
1. **Tape that stuck at rest is snatched at up to 3.5 N, when a short move backward is cut off.**
   - Input: 5 m on a 3-inch right reel, and 0.25 N of drag. Rest for 1 s, and set `head_drag` to 50. Call `locate(position() - 5000)`, run for 200 ms, call `stop()`, and run for 5 s.
   - Right: under 1.5 N. README.md promises that for tape that sticks at rest, "also if it's then asked for a short locate", and rule 6 says that it isn't torn free.
   - Seen: the tension peaks at **3.54 N**, and the state stays `ready`, so nobody is told. A play forward in place of the stop gives the same peak, and then halts. With the usual drag, a 5-inch right reel and a locate of 4 mm, it's 2.30 N. Of 20,000 random runs of up to four commands on stuck tape, 30 passed 1.5 N.
2. **Good tape is halted as stuck if the same locate is given before every tick,** as by a button that's held down.
   - Input: 5 m on a 7-inch right reel. Call `locate(12_000_000)` before each tick, for 30 s.
   - Right: it stays `ready` at 12 m, as it does if the call comes before every second tick. Rule 7 says that such tape is never halted as stuck, and README.md adds "any commands".
   - Seen: it arrives after 6.937 s. Exactly 3 s later it's `halted(stuck)`, 25 µm from its place. The tension is let go, and the tape has to be loaded and measured again.
3. **A passage that fits is cut short on thin tape that was loaded near its end.**
   - Input: 12 µm tape on two 10-inch reels, with 20 m on the left and 100 m on the right. Call `play_passage(5_000_000, 10_000_000, ips_7_1_2)`.
   - Right: `complete`. It is, after a `locate(-30_000_000)` first, and a wind then parks at 11.04 m. So there are about three turns to spare, and README.md only lets a passage be cut short with under about one.
   - Seen: `cut_short`, with `last_recorded` at 8.68 m, so 7 s of the interview is missing. A finish of 9 m, with over five turns to spare, does the same. A wind, or a locate to 10 m, ends at 9.00 m.
4. **The tape turns back without a confirmed stop, after two short taps.**
   - Input: 80 m on a 3-inch right reel, and 0.25 N of drag. Rest for 1 s. Play backward at `ips_1_7_8` for 160 ms, and stop for 500 ms. Play forward at that speed for 50 ms, and stop for 700 ms. Then play forward at `ips_7_1_2`.
   - Right: the last play waits for a confirmed stop. That's rule 4, which excuses only 1 mm.
   - Seen: during the last stop the tape goes 6.9 mm *backward*. It's still moving at 2 mm/s, and `is_stopped()` is false, when the next tick commands it forward. It's gentle and rare: 1 of 10,000 random sessions failed the check in tests/turning.tests, turning from 14 mm/s after a rest of under 0.1 s.

### For the owner to decide
These are gaps that are named or look deliberate, but could hurt a user.
- **Should a recording that went off pitch still be `complete`?** The signal goes by the commanded speed alone. With 5 m on a 7-inch right reel, I played 20 m to 21 m at `ips_1_7_8`, and raised the drag to 0.25 N halfway. The real speed over 0.1 s was 20% out if the drag rose at once, 9% if it took 0.3 s, and 2.8% if it took 1 s. The signal stayed on, and the sudden rise ended `complete`. README.md's 1.5%, "with any drag up to 0.25 N", only holds for drag that's steady or changes slowly.
- **Should reloading use up the last turns, even when it's done as README.md advises?** I threaded two turns on a 7-inch right reel, and repeated this: load, measure forward, locate 3 m, wind backward until it parks, and unload. The 13th wind ran the tape off its reel. With eight turns, it was the 51st.
- **Should an unmeasured tape play at 30 inches a second?** NOTES.md says that a reel with less than a turn can run out. I saw that with up to 1.5 turns, at 15 or 30 inches a second. One case has 1.1 turns on a 7-inch right reel and 2,000 m on a 14-inch left one, played backward at `ips_30` once it has settled.
- **Should a number that's out of range end the caller's program?** `play(:forward, 0)` and `set_counter(50_000_000_001)` panic, where `play_passage` refuses a bad speed. So does resuming from a `last_recorded` that `set_counter` has moved beyond 50 km. The ticks would then stop, whatever the reels were doing.
- **Should the last 10 mm of a passage be resumable?** One that's interrupted there is refused as `bad_passage` from its `last_recorded`. That's up to 0.2 s of sound at `ips_1_7_8`, and the caller has to start earlier.
- **Is a sudden stick acceptable at playing speeds?** README.md gives no limit for it, and mentions 4 to 4.5 N. In the passage above, at `ips_7_1_2`, it reached 5.7 N.

I didn't retry the known fault with a badly weighed 14-inch reel, which the owner has already ruled on.

## 2027-01-09, of 425c430
I looked where the review above didn't, and changed no code. I ran about 95,000 sessions on the simulator, from a scratch copy. They had drag that goes on rising after a halt or that comes and goes, sticky layers, reels that start at any angle or sit off center, a slipping roller, whole reels wound end to end on README.md's other decks, and the time remaining at every tick of a locate. I found nothing wrong with an hour at rest, 1,000 passes, a jog wheel, tape that sticks between two passes, or any starting angle. Missed ticks and a frozen arm sensor were at worst halted as stuck, at under 1.7 N.

The cases have the same defaults and the same start as above. I didn't retry that review's bugs, and the code hasn't changed since.

### Bugs, worst first
1. **Tape that sticks gradually in a rewind is jerked at 4 to 6 N, after the driver has halted.**
   - Input: 500 m on each of two 10-inch reels. Call `wind(:backward)`, and run for 8 s. Add 0.001 to `head_drag` before each of the next 740 ticks, which is 1 N a second up to 0.8 N. Run for 3 s.
   - Right: under 1.5 N. README.md promises that "nearly always" for tape that sticks by up to 1 N a second, with 1.75 N as the worst, and rule 6 says that the tension stays gentle.
   - Seen: it's `halted(stuck)` after 0.41 s, at 0.57 N. Then the tension peaks at **4.09 N**, 0.35 s later, with the tape still going at 1 m/s.
   - It's common. With the drag left to rise at that rate, 90 of 168 random rewinds passed 1.5 N, and the worst reached 6.1 N. It also happens at 0.5 N a second, in a play backward at `ips_30` (2.35 N), and in a wind either way if it's the paying reel's `adhesion` that rises (4.08 N). tests/sticking.tests stops raising the drag at the halt, so it doesn't see this.
2. **Sound 2-inch tape is halted as stuck near the end of most whole 14-inch reels.**
   - Input: `Deck { tape_width: 50_800, max_torque: 2_000_000 }`, with 2,070 m on a 14-inch left reel and 5 m on a 14-inch right one. Call `wind(:forward)`.
   - Right: parked at the end, and `ready`. README.md lists this very deck as one on which sound tape isn't halted.
   - Seen: `halted(stuck)` at 2.9 m/s, with 17 m still on the left reel. It's gentle, but the tape has to be loaded and measured again. Of 45 winds to the end and back, on reels from 70% to 99% full, **30 were halted**. It was 13 with 38 mm tape, 1 with 1-inch tape, and none with 2-inch tape on 10-inch reels.
   - NOTES.md's known fault doesn't cover this: it's on either reel, with the usual drag, and far from rare. On the default deck with 0.25 N of drag, 2 of the same 45 were halted. Those do fit the known fault, but README.md's 16 of 20,000 understates it for a whole reel.
3. **A locate's time remaining is up to a third too long, on thin tape with full radii given.**
   - Input: 12 µm tape, with 730 m on a 5-inch left reel and 1,110 m on a `seven_inch_wide` right one. Load with `left_full: 60_000, right_full: 85_000`, and measure. Call `locate(40_000_000)`, and run for 7,929 ms.
   - Right: 8.25 s, to README.md's 2% and a quarter of a second, or no time at all. The place is 76 m short of where the tape would be parked, and there's no turning back.
   - Seen: `time_remaining()` is **10.97 s**, and the locate ends 8.25 s later. Of 2,191 locates, 25 were too long by more than the bound, for up to 2.4 s in all and by up to 5.4 s. All had full radii, and tape of 12 or 18 µm.
4. **A splice that parts in a wind spills over three times what README.md says.**
   - Input: 360 m and 5 m on two 14-inch reels. Call `wind(:forward)`, run for 8 s, call `part_splice()`, and run for 4 s.
   - Right: "about a meter", which is README.md's figure for a fault at winding speed. It's 1.2 m on 10-inch reels.
   - Seen: **3.4 m** comes off the left reel. It may be the figure that's wrong, and not the braking.

### For the owner to decide
- **Should the tape's end rest on numbers that nothing checks?** README.md warns of both of these, but one slip loses the end of the tape with no fault beforehand. A 7-inch hub given 0.3 mm too small ran the tape off its reel. A `seven_inch_wide` reel given the usual 7-inch hub, 28,000, ran off at the full 3 m/s. A roller that reads 0.6% long ran off 700 m on 10-inch reels.
- **Should a slipping roller go unreported?** I set `roller_slip` to 0.03 after measuring, with 700 m and 5 m on 10-inch reels. A passage from 100 m began 3 m late, played 3% sharp, and ended `complete`. A wind parked with 21 m still on the reel, and was `ready`.
- **How far off center may a reel be?** README.md says "any reels", but the tests only have the simulator's 0.2 mm. With 5 m on a 7-inch right reel, the first wind is halted as stuck if both reels have a `runout` of 0.4 mm and the drag is 0.25 N, or 1 mm with the usual drag. At 0.5 mm, 123 of 4,000 random sessions were halted. At 0.3 mm none were, though one wind on 14-inch reels was.
- **Should tape be halted when its drag changes, but never passes 0.25 N?** Rule 7 only covers steady drag. When it jumped between 0.06 and 0.25 N about once a second, 30 of 5,000 sessions were halted as stuck, one of them 18 s after the last jump. None were with jumps to 0.15 N. One jump to 0.25 N, 1.8 s into a wind forward with 250 m on each 7-inch reel, left the right reel's inertia 38% too low, though NOTES.md says that such a weighing is ignored.
