# Notes

## Open questions about the spec
- **Where is the end of the tape?** No sensor that the spec names can see a hub under its tape. So `load` is told each reel's hub radius, and the driver measures the rest.
- **What limits the speed before there's an estimate of the end?** A reel has to turn once to be measured. Until then the tape moves only at playing speeds, and no end is estimated on that side.
- **Who takes up slack?** "A collapsed tension arm stops both reels" is taken to have no exception. So the operator lifts the arm by turning a reel, before the first `load` and after every fault.
- **Is locating fast winding?** It's taken to be, so it's refused until both reels are measured.
- **What is "time remaining"?** It's taken to be the time until the present play, wind or locate comes to its end.

## Rules that must always hold
1. The tape is never wound fast until both reels have been measured.
2. The commanded speed always leaves room to brake before the estimated end of the tape.
3. When the tension arm collapses, both reels are stopped, and no motor drives until the tape is loaded again.
4. The tape never changes direction until the counters have confirmed that it has stopped.
5. The tape is never asked to change speed faster than the heavier reel can follow, except to stop for a fault.
6. Tension stays gentle, and tape that sticks is stopped and not torn free.
