# Notes

## Open questions about the spec
- **What do the broadcaster's notes look like?** SPEC.md gives no format, so README.md defines one.
- **Should a correction change the notes file?** We assume so, since it would otherwise be lost.
- **Do batters retire hurt?** SPEC.md speaks only of dismissals. For now `retired` costs a wicket,
  and that batter can't come back.

## Rules that must always hold
1. The team's total is the batters' runs plus the extras.
2. A wide, a no-ball or a dead ball never advances the over, and six valid balls complete it.
3. The right batter is on strike: they swap ends on odd runs and between overs.
4. After I correct a ball, everything is as if the notes had always said so.
5. Nothing on the screen gives away a ball that hasn't been shown.
6. The side panel never makes the same point twice.
7. Saving a correction never damages the rest of my notes.
