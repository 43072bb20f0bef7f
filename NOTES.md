# Notes

## Open questions about the spec
None.

## Rules that must always hold
1. The team's total is the batters' runs plus the extras.
2. A wide, a no-ball or a dead ball never advances the over, and six valid balls complete it.
3. The right batter is on strike: they swap ends on odd runs and between overs.
4. A side's wickets equal its batters who are out, and neither retiring hurt nor resuming changes
   anyone's runs or balls.
5. Nobody bats while out, absent or retired hurt, or comes in once the overs have run out.
6. A side wins by wickets only by reaching its target on a ball.
7. Nothing on the screen gives away a comment, or a ball, an injury, an absence or a change of order
   whose line hasn't been shown.
8. The side panel never makes the same point twice.
9. After I correct a ball, everything is as if the notes had always said so.
10. A correction never loses a comment, and saving it never damages the rest of my notes.
11. An undo changes only the line that its correction did, so undoing every correction leaves the
    notes as they were when I opened them, byte for byte.
12. A file that nobody has permission to write is never changed, whoever runs the program.
13. What I type after `e`, `i` or `x` is never taken as commands before I press Enter or Esc.

## Other rules
- No figure on a ball's line is above 99, and overs and targets go from 1 to 1,000,000.
- Notes with a mistake, or a ball that the laws don't allow, are refused at the start by line number.
- A fielder's name can't have a word such as `wd`, `wide` or `striker`, in capitals or not. Initials
  are allowed, as in `caught WD Parnell`.
- An over that two bowlers shared is a maiden for neither. A dead ball is no share of it.
- An `overs` line ends an innings that has already had that many. If that's a chase, a `target` line
  before the next ball or `end` line decides who won.
- A side that's still behind when an `innings` line closes its second innings loses by an innings.
  An `end` line there makes it a draw.
- A dismissal or an injury on the ball that wins the match doesn't count.
- A `batter` line may name the player who would have come in anyway. Neither that line nor one that
  a later line overrules is marked "not counted".
- Any ball comes between a batter's leaving and a later `batter` line, even a dead ball or one that
  isn't counted. So a result that has been shown is never undone by playing on.
- A `batter` line can't change the openers, as nobody has left. Whoever replaces an absent opener is
  below the other opener on the scorecard.
- If the player whom a `batter` line brought in is then absent, the next in the list comes in,
  whatever an earlier `batter` line said.
- An `absent` line for someone who has retired hurt is "not counted", as they have batted.
- A `batter` or `absent` line has the name as the `innings` line has it, capitals included.
- A ball after its innings is over, as a correction can leave, is marked "not counted". It stays in
  the notes, and counts again if the innings is reopened.
- Only balls and `bowler`, `batter` and `absent` lines that have been shown can be corrected. Play
  waits while that's typed.
- Ctrl-C quits even in a dialog.
- A removed line stays in the file as a comment.
- An undo quotes its lines without their comments, and stepping back clears that message.
- After an undo, the same ball is next, unless it's the one that was undone. So a removed ball comes
  back as shown if the ball before it is. The selection stays on its line, or goes to the one before
  if that's taken out.
- A correction that leaves its line as it was still counts as one to undo.
- A file counts as read-only from the start if nobody had permission to write it at any save so far.
  With any other file, undoing the last correction is saved, or reported as not saved.
- A file that something else has changed is never overwritten. If corrections still can't be saved
  at the end, the corrected notes are printed, and the exit code is 1.
- A `bowler`, `overs` or `target` line is shown along with the ball before it, and the side's list
  from the start of the innings. A `batter` or `absent` line after `end` is shown with the `end`.
- Stepping back pauses, and takes back that ball's talking point, so replaying it makes it again.
- A ball brings at most one talking point, which allows for any other line that's shown with it. A
  minor one waits until three balls after the last, and no other line counts as a ball.
  The point at the front keeps its figures up to date, and is dated and dimmed once it has passed.
- A streak of dots, of boundaries or without a boundary is mentioned again in an innings only if
  it's longer.
- No two collapse points share a wicket. Three further wickets can be a new collapse.
- A side that was said to need 10 or fewer, by the point for its target or for the last over, gets
  no "from victory" point for that target.
- The result gives the last innings' top score, unless the point for that innings' end has.
- If a row that describes an injury is too long, the cut comes before "retired hurt" or "non-striker
  hurt". An undo's message that quotes one takes another row instead.
- Each injury is a new point, and a batter's second says so. A weightier point, such as a hat-trick,
  takes the place of a wicket or an injury, and doesn't say who resumes.
- A milestone that a batter reached before retiring hurt isn't raised after they resume, even if it
  wasn't raised at the time.
- A milestone on an innings' last ball is raised even if its batter is out or hurt on that ball.
- A batter is out "first ball" only on the first ball that they face.
- A hat-trick can span overs and innings. A wide or a no-ball breaks one, unless the bowler takes a
  wicket with it, and a dead ball doesn't. In a later innings, it isn't mentioned until the bowler
  has a wicket there.
