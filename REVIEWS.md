# Reviews

## 2027-01-09, of 010b050
I called the package from a separate project, on the simulator, and changed no code. I tried README.md's examples and the demo, repeated commands, crawls from 1 µm/s, and about 60,000 random sessions. Those had quick jogs, speed ramps, 30-pass passages, commands on stuck tape, reels with a few turns or overfull, and returns to the loading place. I read `set_counter` and its tests, and found nothing wrong in it.

Unless a case says otherwise, it has the default deck, 35 µm tape, 0.06 N of drag and 360 m on a 7-inch left reel. It starts with tests/bench.tests's `load()` and `measure()`.

### Bugs, worst first
1. **Tape that stuck at rest is snatched at up to 3.5 N, when a short move backward is cut off.**
   - Input: 5 m on a 3-inch right reel, and 0.25 N of drag. Rest for 1 s, and set `head_drag` to 50. Call `locate(position() - 5000)`, run for 200 ms, call `stop()`, and run for 5 s.
   - Right: under 1.5 N. README.md promises that for tape that sticks at rest, "also if it's then asked for a short locate", and rule 6 says that it isn't torn free.
   - Seen: the tension peaks at **3.54 N**, and the state stays `ready`, so nobody is told. A play forward in place of the stop gives the same peak, and then halts. With the usual drag, a 5-inch right reel and a locate of 4 mm, it's 2.30 N. Of 20,000 random runs of up to four commands on stuck tape, 30 passed 1.5 N.
2. **Good tape is halted as stuck if the same locate is given before every tick,** as by a button that's held down.
   - Input: 5 m on a 7-inch right reel. Call `locate(12_000_000)` before each tick, for 30 s.
   - Right: it stays `ready` at 12 m, as it does if the call comes before every second tick. Rule 7 says that such tape is never halted as stuck, and README.md adds "any commands".
   - Seen: it arrives after 6.937 s. Exactly 3 s later it's `halted(stuck)`, 25 µm from its place. The tension is let go, and the tape has to be loaded and measured again.
3. **A passage that fits is cut short on thin tape that was loaded near its end.**
   - Input: 12 µm tape on two 10-inch reels, with 20 m on the left and 100 m on the right. Call `play_passage(5_000_000, 10_000_000, ips_7_1_2)`.
   - Right: `complete`. It is, after a `locate(-30_000_000)` first, and a wind then parks at 11.04 m. So there are about three turns to spare, and README.md only lets a passage be cut short with under about one.
   - Seen: `cut_short`, with `last_recorded` at 8.68 m, so 7 s of the interview is missing. A finish of 9 m, with over five turns to spare, does the same. A wind, or a locate to 10 m, ends at 9.00 m.
4. **The tape turns back without a confirmed stop, after two short taps.**
   - Input: 80 m on a 3-inch right reel, and 0.25 N of drag. Rest for 1 s. Play backward at `ips_1_7_8` for 160 ms, and stop for 500 ms. Play forward at that speed for 50 ms, and stop for 700 ms. Then play forward at `ips_7_1_2`.
   - Right: the last play waits for a confirmed stop. That's rule 4, which excuses only 1 mm.
   - Seen: during the last stop the tape goes 6.9 mm *backward*. It's still moving at 2 mm/s, and `is_stopped()` is false, when the next tick commands it forward. It's gentle and rare: 1 of 10,000 random sessions failed the check in tests/turning.tests, turning from 14 mm/s after a rest of under 0.1 s.

### For the owner to decide
These are gaps that are named or look deliberate, but could hurt a user.
- **Should a recording that went off pitch still be `complete`?** The signal goes by the commanded speed alone. With 5 m on a 7-inch right reel, I played 20 m to 21 m at `ips_1_7_8`, and raised the drag to 0.25 N halfway. The real speed over 0.1 s was 20% out if the drag rose at once, 9% if it took 0.3 s, and 2.8% if it took 1 s. The signal stayed on, and the sudden rise ended `complete`. README.md's 1.5%, "with any drag up to 0.25 N", only holds for drag that's steady or changes slowly.
- **Should reloading use up the last turns, even when it's done as README.md advises?** I threaded two turns on a 7-inch right reel, and repeated this: load, measure forward, locate 3 m, wind backward until it parks, and unload. The 13th wind ran the tape off its reel. With eight turns, it was the 51st.
- **Should an unmeasured tape play at 30 inches a second?** NOTES.md says that a reel with less than a turn can run out. I saw that with up to 1.5 turns, at 15 or 30 inches a second. One case has 1.1 turns on a 7-inch right reel and 2,000 m on a 14-inch left one, played backward at `ips_30` once it has settled.
- **Should a number that's out of range end the caller's program?** `play(:forward, 0)` and `set_counter(50_000_000_001)` panic, where `play_passage` refuses a bad speed. So does resuming from a `last_recorded` that `set_counter` has moved beyond 50 km. The ticks would then stop, whatever the reels were doing.
- **Should the last 10 mm of a passage be resumable?** One that's interrupted there is refused as `bad_passage` from its `last_recorded`. That's up to 0.2 s of sound at `ips_1_7_8`, and the caller has to start earlier.
- **Is a sudden stick acceptable at playing speeds?** README.md gives no limit for it, and mentions 4 to 4.5 N. In the passage above, at `ips_7_1_2`, it reached 5.7 N.

I didn't retry the known fault with a badly weighed 14-inch reel, which the owner has already ruled on.
