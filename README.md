# Ball by Ball Scoreboard
This is a cricket commentator's screen for the terminal. It replays a match from ball-by-ball notes at the pace that you choose. As it goes, it keeps the scorecard, the partnerships and the required rate, and a side panel brings forward the fact that's most worth saying.

## Replaying a match
Run these from the top of the project, in a terminal of at least 80 columns and 24 rows, and then press Space. They play a copy of the sample match, because corrections are saved to the notes file.

    stet build
    cp matches/harbour-cup.txt tmp/match.txt
    tmp/main tmp/match.txt --pace 1s

| Key | What it does |
|-|-|
| Space | plays or pauses |
| `←` `→`, `p` `n` | go back or forward by a ball, or by an over |
| `-` `+` | play slower or faster, and `=` does what `+` does |
| `1` `2` `3` | show the scorecard, the partnerships or the list of balls |
| `↑` `↓` | scroll, or select a line in the list of balls |
| `v` | shows an earlier innings |
| `e` `i` `x` | correct the selected line, insert one after it, or remove it |
| `u` | undoes the latest correction |
| `q` | quits, as Ctrl-C does even in a dialog |

You can correct any ball that has been shown, and any `bowler`, `batter` or `absent` line. The latest ball is selected unless you choose another. Everything after it is worked out again, and the file is saved at once. Each `u` undoes one more correction, back to when the program started, and that's saved too. There's no redo.

A read-only file is never changed, and nor is one that something else has changed. A correction that can't be saved still holds on the screen, which says why. If it can't be saved at the end either, the corrected notes are printed, and the exit code is 1.

## Writing the notes
    match: Village final       # a comment, which is never shown
    overs: 20
    innings: Town = Ames, Bell, Cole, de Silva
    bowler: Khan
    4
    0 wd
    1 nb
    0 caught Reid
    innings: City
    6

Only the `innings` lines and the balls are needed. Each ball is a line, with the runs off the bat, then any extras, and then any dismissal. You may leave out a leading `0`, except before `retired`. Notes with a mistake are refused at the start, with its line number.

| Write | For |
|-|-|
| `wd`, `3wd` | a wide, and one that cost three runs in all |
| `nb`, `4 nb`, `4 0nb` | a no-ball, one that was hit for four, and the same in a match that added no run for it |
| `2b`, `1lb`, `5pen`, `dead` | byes, a leg bye, penalty runs and a dead ball |
| `bowled`, `lbw`, `hit wicket`, `obstructing`, `handled` | a dismissal |
| `caught Reid`, `stumped Reid`, `1 run out Reid` | a dismissal that may name a fielder |
| `retired`, `dead retired`, `dead pen` | a retirement or a penalty when no ball was bowled |
| `0 retired`, `1 retired` | a ball, and then a retirement |
| `retired hurt`, `1 retired hurt non-striker` | an injury, which is written as `retired` is, but is no wicket |
| `run out non-striker` | a dismissal of the batter who wasn't facing |
| `caught Reid crossed` | a dismissal after the batters had crossed on a run that didn't count |

| Other line | Meaning |
|-|-|
| `innings: TEAM = NAME, NAME, …` | An innings begins, and closes the one before. List the whole side in batting order, or give just the team for eleven numbered batters. |
| `bowler: NAME` | This bowler bowls until the next such line. |
| `batter: NAME` | This batter comes in for the one who has just left, ahead of the next in the list. It's the only way to resume after an injury. |
| `absent: NAME` | This player, who hasn't batted, won't bat in this innings. |
| `match: TITLE`, `two innings` | These give the title, and say that each side bats twice. They go before the first innings. |
| `overs: N`, `target: N` | These give the overs allowed from here on, and a revised target for the last innings. |
| `end` | Play ends, as a draw or with no result if nobody has won. |

Here Ames is hurt, and later comes back:

    innings: Town = Ames, Bell, Cole, Dean, Eden
    absent: Eden
    4
    retired hurt      # Ames goes off on 4, and Cole comes in
    bowled
    batter: Ames      # Ames resumes on 4, ahead of Dean

## Limits
**Scoring**
- `pen` alone is a ball of the over. Write `dead pen` if none was bowled.
- Any 4 or 6 off the bat is a boundary, even if it was run.
- `2wd` and `4wd` change ends, and `2nb` doesn't.
- `retired` without `hurt` costs a wicket, and that batter can't come back.
- A `batter` line can't change the openers. List them first in the `innings` line.
- Fielders aren't checked against a list. The slip `run out non-stirker` gives the striker out, and `run out WD Reid` isn't a wide.
- If an `overs`, `target`, `innings` or `end` line closes an innings just after a wicket or an injury, the next batter is shown as not out, with an unbroken partnership.

**Results**
- A chase that runs out of overs while behind is a defeat, even with two innings a side.
- It takes an `overs` line to end a chase that's behind, so just `target` and then `end` is no result.
- A `target` after the chase's last ball is ignored with no warning, unless it comes with the `overs` line which ended that chase.

**Corrections**
- An inserted ball goes before a `target` line that's already shown, which can change the result.
- A ball stays with the bowler that the notes name. If a correction moves the end of an over, a bowler can be left with five balls of it.
- In a read-only file, "Not saved" can take the place of the message for a correction or an undo.

**The file and the screen**
- Notes whose lines end in CR alone are read as one line.
- The notes are read once, at the start, so lines that are added during a replay aren't played.
- A save replaces the file, so any other hard link to it keeps the old notes.
- At 80 columns, the scorecard may cut a name of more than 16 letters. Elsewhere, shorter names may be cut too.

## What's proved
`stet prove` shows that these hold for any notes. The proofs don't cover reading the meaning of a line, or drawing the screen, and they don't rule out a crash.

- A side's total is its batters' runs plus its extras, and is also the sum of its partnerships. Its wickets are its batters who are out.
- Each shown ball that counts is scored once, in order and in the right innings. A wide, a no-ball or a dead ball never advances the over, and six other balls complete it.
- The batters swap ends each time that they cross, and between overs. Runs off the bat go to the striker alone.
- Nobody bats while out, absent or retired hurt, and nobody comes in once the overs have run out.
- A side wins by wickets only by reaching its target on a ball. A match is only called a tie if the chase is one run short, and a margin in runs is the distance from a tie. Once a result has been shown, playing on never restarts the match.
- The figures and the talking points are always what the lines shown so far would give. So a correction updates everything after it, and nothing in them depends on a ball that's still to come.
- A correction changes or adds just one line, and loses no comment. An undo puts that line back as it was, and undoing every correction gives the notes that were opened, byte for byte.
- The program writes nothing but the notes, and each save has all their lines.
- A ball brings at most one talking point. As play goes forward, no topic, such as one batter's fifty, is raised twice in an innings. Which facts share a topic is only tested.

Before each save, the program checks that the file isn't read-only, and that nothing else has changed it. A change in the instant after that check would be lost.

## What's only tested
`stet test --scripts` tests the rest, with examples and with generated matches.

- It tests what each line of the notes means, and which notes are refused.
- A separate, plain scorer checks the other figures after every line. Those include the bowling figures, the boundaries, the kinds of extra, the overs left, and whether a match is lost, tied or drawn. The rates are tested by examples.
- Each talking point is checked against a plain count, and against the words of the earlier ones. That none is missed is only tested by examples.
- The tests press keys and read the screen. They check that it never shows a comment or a later ball, that a dialog takes what's typed, that the scorecard has every name and kind of extra, and that an injury always says "hurt".
- They check that a correction is saved, even through a failing disk or a power cut, or else is printed at the end.
- A 6,000-ball match is played through the built program, with a hundred corrections that are then undone.
