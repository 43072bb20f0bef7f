# Notes

## Open questions about the spec
- Should a message that repeats the last one get its own five seconds? Today it goes when the first
  would have, so the second of two undos of `wd` can vanish before it's read. The last review found
  this, and no ticket has settled it.

## Rules that must always hold
1. The team's total is the batters' runs plus the extras.
2. A wide, a no-ball or a dead ball never advances the over, and six valid balls complete it.
3. The right batter is on strike: they swap ends on odd runs and between overs.
4. A side's wickets equal its batters who are out, and neither retiring hurt nor resuming changes
   anyone's runs or balls.
5. Nobody bats while out, absent or retired hurt, or comes in once the overs have run out.
6. A side wins by wickets only by reaching its target on a ball.
7. Nothing on the screen gives away a comment, or a ball, an injury, an absence or a change of order
   whose line hasn't been shown.
8. The side panel never makes the same point twice.
9. After I correct a ball, everything is as if the notes had always said so.
10. A correction never loses a comment, and saving it never damages the rest of my notes.
11. An undo changes only the line that its correction did, so undoing every correction leaves the
    notes as they were when I opened them, byte for byte.
12. A file that nobody has permission to write is never changed, whoever runs the program.
13. What I type after `e`, `i` or `x` is never taken as commands before I press Enter or Esc.

## Other rules
### Reading the notes
- No figure on a ball's line is above 99, and overs and targets go from 1 to 1,000,000. A ball that
  the laws don't allow is a mistake.
- A fielder's name can't have a word such as `wd`, `wide` or `striker`, in capitals or not. Initials
  are allowed, as in `caught WD Parnell`.
- A `batter` or `absent` line is refused, at the start or in the dialog, unless it has a name from
  that innings' list, capitals included.
- Each step of the replay shows one ball, `innings` line or `end` line, and the other lines that
  follow it. Of those, `batter` and `absent` lines act before `bowler`, `overs` and `target` lines.
  A side's list is shown from the start of its innings.

### Scoring
- An over that two bowlers shared is a maiden for neither. A dead ball is no share of it.
- An `overs` line ends an innings that has already had that many. If that's a chase, a `target` line
  before the next ball or `end` line decides who won.
- A side that a `target` line puts at or past its target wins by its total, less the score that would
  have tied.
- A side that's still behind when an `innings` line closes its second innings loses by an innings.
  An `end` line there makes it a draw.
- A dismissal or an injury on the ball that wins the match doesn't count.
- A ball after its innings is over, as a correction can leave, is marked "not counted". It stays in
  the notes, and counts again if the innings is reopened.

### Who bats
- When a batter leaves, the first in the list who hasn't batted and isn't absent takes that end. With
  nobody to come in, the side is all out, however few wickets have fallen, unless a `batter` line
  brings back someone who's hurt. Each innings starts afresh.
- A `batter` line has to come before the next ball, even a dead one or one that isn't counted. It
  names someone who hasn't batted, or was hurt on an earlier ball. If several can apply, the last
  decides, and whoever is passed over is left as before.
- If a player who has just come in for the first time is then absent, the next in the list takes that
  end, whatever an earlier `batter` line said.
- A `batter` or `absent` line that can't apply changes nothing, and is marked "not counted". That
  includes any in an innings that its overs, its target or `end` has closed, and an absence for
  someone who's hurt. A `batter` line that's overruled, or names who was next anyway, isn't marked.
- Wickets in hand, and the margin of a win, count the injured and the absent.

### The screen
- The scorecard has batters in the order that they first came in, each on one row, and then the
  absent. Whoever replaces an absent opener is below the other opener. "To bat" has the rest in the
  list's order, on as many rows as it needs. A dismissal or the kinds of extra go below if they don't
  fit.
- An injury ends a partnership with "hurt" in place of its fall, and the next has the same wicket
  number.
- When a batter leaves on the ball that uses up the overs, the top of the screen has the batter who's
  left and the stand that has just ended.
- If a row that describes an injury is too long, the cut comes before "retired hurt" or "non-striker
  hurt". An undo's message takes another row instead, if it quotes a line with "hurt" in it.
- Stepping back pauses, and takes back that ball's talking point, so replaying it makes it again.

### Corrections
- If `e`, `i` or `x` has no line that it can work on, a dialog says why. Play waits for any dialog,
  and a correction that's refused or canceled isn't one to undo. One that changes nothing is.
- A corrected line is saved as what was typed, followed by its old comment. An inserted line has only
  what was typed, and a removed line stays in the file as a comment.
- `u` works on any page and wherever the replay is, without asking, and doesn't stop play. The same
  ball is then next, unless it's the one that was undone. So a removed ball comes back as shown if
  the ball before it is. The selection stays on its line, or goes to the one before if that's taken
  out.
- An undo's message quotes its lines, as in `Undone: "6" is "1" again.`, and stepping back clears it.
  If the replay has gone back past that line, it only says that the correction was further on.
- If the file was read-only at every save so far, undoing the last correction leaves nothing to save
  or print, and the exit code is 0. With any other file, it's saved, or reported as not saved.

### Talking points
- A ball's point is its weightiest fact that hasn't been said, and allows for any other line that's
  shown with it. A minor one waits until three balls after the last, and no other line counts as a
  ball. The point at the front keeps its figures up to date, and is dated and dimmed once it has
  passed.
- A streak of dots, of boundaries or without a boundary is mentioned again in an innings only if
  it's longer.
- A collapse counts only real wickets, and all the runs between them. No two share a wicket, so it
  takes three further wickets to make a new one.
- A side that was said to need 10 or fewer, by the point for its target or for the last over, gets
  no "from victory" point for that target.
- The result gives the last innings' top score, unless the point for that innings' end has.
- An injury is reported when a wicket would be, and a batter's second says so. Either point says who
  is resuming, and on what score. A weightier point that takes its place, such as a hat-trick,
  doesn't.
- A milestone that a batter reached before retiring hurt isn't raised after they resume, even if it
  wasn't raised at the time. One on an innings' last ball is raised even if its batter leaves on it.
- A batter is out "first ball" only on the first ball that they face.
- A hat-trick can span overs and innings. A wide or a no-ball breaks one, unless the bowler takes a
  wicket with it, and a dead ball doesn't. In a later innings, it isn't mentioned until the bowler
  has a wicket there.
