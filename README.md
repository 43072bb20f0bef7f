# Ball by Ball Scoreboard
A commentator's cricket screen for the terminal. It plays a match from ball-by-ball notes at a chosen pace, keeps the scorecard, the partnerships and the required rate, and brings forward the fact most worth saying.

    stet build
    cp matches/harbour-cup.txt tmp/match.txt
    tmp/main tmp/match.txt --pace 1s

Corrections are saved to the notes file, which is why that plays a copy. A read-only file is never changed, even by root. A correction that can't be saved still holds on the screen, which says why. If it can't be saved at the end either, the corrected notes are printed, and the exit code is 1.

The screen is laid out for 80 columns and 24 rows, or more.

| Key | What it does |
|-|-|
| Space | plays or pauses |
| `←` `→`, `p` `n` | go back or forward by a ball, or by an over |
| `-` `+` | play slower or faster |
| `1` `2` `3` | show the scorecard, the partnerships or the list of balls |
| `↑` `↓` | scroll, or select a ball in the list |
| `v` | shows an earlier innings |
| `e` `i` `x` | correct the selected ball, insert one after it, or remove it. Unless you've selected another, that's the latest ball. They work on `bowler`, `batter` and `absent` lines too |
| `u` | undoes the latest correction |
| `q` | quits |

If `e`, `i` or `x` has no line that it can work on, a dialog says why. Play waits, typing does nothing, and Enter or Esc closes it.

## Undoing a correction
`u` undoes the latest correction, whether it changed, inserted or removed a line. Press it again for the one before, and so on back to when the program started. It works on every page, in any innings and wherever the replay is, but not in a dialog. It doesn't ask first, and there's no redo.

The line goes back to exactly what it was, and the figures follow. The replay stays where it is, and keeps playing if it was. The bottom row says what was undone:

    Undone: "6" is "1" again.
    Undone: "wd" is taken out.
    Undone: "bowled" is back.

If you've gone back past that line, quoting it would give it away, so the row only says "Undone: a correction further on in the notes."

An undo is saved as a correction is. If the file was read-only from the start and every correction has been undone, there's nothing left to save, so nothing is printed and the exit code is 0.

## The notes
    match: Village final       # a comment
    overs: 20
    innings: Town = Ames, Bell, Cole, de Silva
    bowler: Khan
    4
    0 wd
    1 nb
    0 caught Reid
    innings: City
    6

Each ball is a line, with the runs off the bat, then any extras, and then any dismissal. A leading `0` may be left out, except before `retired`.

| Write | For |
|-|-|
| `wd`, `3wd` | a wide, and one that cost three runs in all |
| `nb`, `4 nb`, `4 0nb` | a no-ball, one that was hit for four, and the same in a match that added no run for it |
| `2b`, `1lb`, `5pen`, `dead` | byes, a leg bye, penalty runs and a dead ball |
| `bowled`, `lbw`, `hit wicket`, `obstructing`, `handled` | a dismissal |
| `caught Reid`, `stumped Reid`, `1 run out Reid` | one that may name a fielder |
| `retired`, `dead retired`, `dead pen` | a retirement or a penalty when no ball was bowled |
| `0 retired`, `1 retired` | a ball, and then a retirement |
| `retired hurt`, `1 retired hurt non-striker` | an injury, which is written as `retired` is, but is no wicket |
| `run out non-striker` | the batter who wasn't facing that ball is out |
| `caught Reid crossed` | the batters had crossed on a run that didn't count |

| Other line | Meaning |
|-|-|
| `innings: TEAM = NAME, NAME, …` | An innings begins, and closes the one before. List the whole side in batting order, or give just the team for eleven numbered batters. |
| `bowler: NAME` | This bowler bowls until the next such line. |
| `batter: NAME` | This batter comes in for the one who has just left. |
| `absent: NAME` | This player won't bat in this innings. |
| `match: TITLE`, `two innings` | The title, and that each side bats twice. They go before the first innings. |
| `overs: N`, `target: N` | The overs allowed from here on, and a revised target for the last innings. |
| `end` | Play ends, as a draw or with no result if nobody has won. |

Only `innings` and the balls are needed.

A side that a `target` line puts at or past its target wins by runs. The margin is its total, less the score that would have tied.

A comment is never shown, even while its line is being corrected. The saved line is what you typed, followed by the old comment as it was. An inserted line has only what you typed.

## Injuries, absences and the batting order
    innings: Town = Ames, Bell, Cole, Dean, Eden
    absent: Eden
    4
    retired hurt      # Ames goes off on 4, and Cole comes in
    bowled
    batter: Ames      # Ames resumes on 4, ahead of Dean

**Retiring hurt** follows the rules of `retired`, but it's no wicket. The scorecard says "retired hurt", with the batter's figures. The partnership ends with "hurt" in place of its fall, and the next has the same wicket number.

**Who comes in.** When a batter leaves, the next is the first in the list who hasn't batted and isn't absent. A `batter` line after that ball brings in someone else at the same end, who either hasn't batted, or retired hurt on an earlier ball. Nobody resumes without such a line, and one who does keeps the same figures and the same row. If several lines can apply, the last decides, and whoever is passed over is left as before. The scorecard has batters in the order that they first came in, and "To bat" has the rest in the list's order.

**The last ball.** When a batter is out or retires hurt on the ball that uses up the overs, nobody comes in, and no partnership begins. Whoever was next stays in "To bat", and the top of the screen has the batter who's left and the stand that has just ended.

**Absence** is for someone who hasn't batted. If they've only just come in for the first time, on the ball or `innings` line before, the next takes their end. They leave "To bat", and are below those who batted, as "absent".

**Running out of batters.** When there's nobody to come in, the side is all out, however few wickets have fallen. So a `batter` line that brings back an injured player keeps the innings and the match alive. Wickets in hand, and the margin of a win, still count the injured and the absent. Each innings starts afresh.

**When they're shown.** A `batter` or `absent` line is shown with the ball or `innings` line before it, so nothing gives it away sooner. It acts as if it came directly after that, whatever `bowler`, `overs` or `target` lines are between.

**Mistakes.** A name that isn't in that innings' list is refused, by line number at the start, or in the dialog. So is either line before the first innings. A line that can't apply changes nothing, and the list of balls marks it "not counted". That covers a batter who's out, absent or already batting, a `batter` line when nobody has just left, and an innings that its overs, its target or `end` has closed.

**Talking points.** The side panel reports an injury when it would a wicket, and either point says who is resuming, and on what score. A collapse counts only real wickets, and all the runs between them. A milestone isn't news again because its batter has resumed.

## Limits
- `pen` alone is a ball of the over. Write `dead pen` if none was bowled.
- Any 4 or 6 off the bat is a boundary, even if it was run.
- `retired` without `hurt` costs a wicket, and that batter can't come back.
- A `batter` line can't change the openers. List them first in the `innings` line.
- If an `overs`, `target`, `innings` or `end` line closes an innings just after a wicket or an injury, the notes can't tell whether the next batter came out. That batter is shown as not out, with an unbroken partnership.
- It takes an `overs` line to decide a chase against the batting side, so if that side is behind, just `target` and then `end` is no result. A `target` after the chase's last ball is ignored with no warning, unless it comes with the `overs` line which ended that chase.
- Fielders aren't checked against a list. The slip `run out non-stirker` gives the striker out, and `run out WD Reid` isn't a wide.
- A ball stays with the bowler that the notes name. If a correction moves the end of an over, a bowler can be left with five balls of it.
- The notes are read once, at the start. Lines that are added during a replay aren't played, and once the file has changed, corrections can only be printed at the end.
- A save replaces the file, so any other hard link to it keeps the old notes.
- At 80 columns, the scorecard has names of up to 16 letters in full, and "To bat" takes as many rows as it needs. A dismissal that doesn't fit beside its batter goes below, and so do the kinds of extra. A longer name may be cut. So may long names at the top of the screen and on the other pages.

## What's proved
**The score**
- An innings' total is its batters' runs plus its extras, and is also the sum of its partnerships. Runs off the bat go to the striker alone.
- A wide, a no-ball or a dead ball never adds to the count of balls, any other ball that counts adds one, and six of those make an over.
- The batters swap ends each time that they cross, and between overs. The batter whom a dismissal or an injury names leaves, and nobody else. The first in the list who's still to bat takes the end that they reached, unless that ball used up the overs.
- Once the overs have run out, nobody comes in and no partnership begins. Whether the side is then called all out is only tested.
- A side's wickets are its batters who are out, and an injury adds none. A ball adds the same to each batter's runs and balls whether or not anyone is hurt, and a `batter` or `absent` line changes nobody's figures.
- Nobody scores or faces a ball while out, absent or retired hurt. Nobody comes back from being out or absent, and only a `batter` line with their name brings back someone who's hurt.
- A `batter` or `absent` line counts just when the rules above allow it. A `batter` line puts its batter at the end that was left, and whoever is passed over is still to bat, or still hurt. The next in the list takes the end of a new batter who's absent. Both lines act before the `bowler`, `overs` and `target` lines that they're shown with.
- Each shown ball that counts is bowled once, in order, in the innings that it's listed under and by the bowler last named. It's bowled as it was read, except that nobody is out on the ball that wins the match. The list of balls has every shown ball once, and an innings' runs and valid balls are the sum of those that count there.
- A ball counts just when play hasn't ended, two batters are in, the overs haven't run out and any target hasn't been reached.

**The result**
- A chase is for one more than the side is behind, until a `target` line changes that. Side by side, `overs` and `target` give the same result in either order.
- Once a result is on the screen, playing on never brings the match back to life. Only two things can change a finished match: a `batter` or `absent` line that's shown with the play which ended it, and a `target` that comes with the `overs` line which ended it.
- A side wins by wickets only by reaching a target of at least one run on a ball. One that a `target` line puts at or past its target wins by its total, less the score that would have tied.
- A match is only called a tie if the chase is one run short of its target. When a chasing side loses by runs, the margin is what it needed to tie. The margin of an innings victory is the difference between the sides. That a chase which falls short is called a tie or a defeat, and not a draw or no result, is only tested.

**Corrections and spoilers**
- The board, which holds every figure and talking point, is always what the lines shown so far would give if played from the start. So a correction updates everything after it, and nothing on the board depends on a line that's still to come.
- A step forward or back shows or hides exactly one ball, `innings` line or `end` line.
- Asking to correct, insert or remove a line always opens a dialog. That the keys ask for one, and that it's drawn, takes what's typed and holds up play, is only tested.
- A correction is accepted just when it's a removal, or the new line reads as a ball, a bowler, or a `batter` or `absent` line with a name from that innings' list. It puts in that one line, or makes the old one a comment. It leaves every other line as it was, and shows no more of the notes. A line that had a comment still ends with it.
- Each accepted correction adds one to undo, and a refused one adds none. An undo gives the notes as they were before the latest correction that's left, and changes only one line. With none left, the text of the notes is what was read, byte for byte.
- An undo hides no other line that was shown, and shows no later ball, `innings` line or `end` line. But a removed ball that would be the very next comes back as shown, even if you've rewound since removing it.

**Saving**
- Notes that were read are written back byte for byte. If saved notes are accepted when they're next opened, they have the same lines with the same meanings.
- The program writes nothing but the notes, and always all their lines. A correction or an undo marks them as due to be saved, and a save marks them as saved only if it succeeds. The code that saves skips a due save only if no correction is left and it has never tried to write the file.

**Talking points**
- A step forward brings at most one point. It's the most important of the facts that were found and haven't been said.
- Each point has a topic, such as one batter's fifty. As play goes forward, the side panel never raises a topic twice, or puts an old point back at the front. It raises a streak again in an innings only if it's rated as longer, and a collapse only if it's rated as ending at least three wickets later.
- Which facts share a topic, and how a streak or a collapse is rated, are only tested. So it isn't proved that two points never say the same thing. Stepping back or correcting a ball works the points out afresh, so one can then come up again.

These proofs stop at the board and at the text that's passed to be saved. They cover the calls that return, and don't rule out a panic.

## What's checked at run time
- Before each save, that someone has permission to write the file, and that it still holds what the program read or tried to save. It's proved that a save makes these checks, but another program's change to the file or its mode in the instant after them would be lost.
- That the line which a correction replaces or removes has been shown, and is a ball or a `bowler`, `batter` or `absent` line.
- That a batter who comes in has an empty end to go to, and a partner at the other.
- Arithmetic and indexes that aren't proved safe.

## What's only tested
- What a line of the notes means, which notes are refused, and that corrected notes are still accepted.
- The limit that an `overs` line sets, and on which innings. Also the order of the scorecard, each partnership's number and how it ended, boundaries, kinds of extra, bowling figures, rates, who wins by an innings, and the number of wickets in a win. A plain scorer checks these figures, apart from the rates, after each line of generated matches. Those have every kind of line, several bowlers, and one or two innings a side.
- Finding the facts, giving them topics and wording them, and that a minor point waits three balls. Each point in generated matches is checked against a plain count, and against the words of the earlier ones, so that no top score, collapse or small target is given twice. That a fact is never missed is only tested by examples.
- The keys, the figures beside each ball in the list, its marks on `batter` and `absent` lines, and drawing the screen from the board. The tests compare the screens of matches that differ only in their future, add up the scorecard as it's drawn, and press keys at random.
- That no comment is ever on the screen, and that a corrected line keeps the spaces before its comment. The tests press the same keys in matches with and without comments.
- The words of an undo's message, and that it quotes no comment and no line that's still to come. That a cancelled correction doesn't count, and that `u` undoes nothing in a dialog.
- That the scorecard has every kind of extra, everyone who's still to bat, and each name in full, for names of up to 16 letters.
- That the description of an injury keeps the word "hurt", however long its row is.
- That nothing else marks the notes as saved. That a save which is due happens, and survives a failing disk or a power cut, and that unsaved corrections are printed, but not those to a read-only file that were all undone.
- A 6,000-ball match with injuries and absences, which is played through the built program, with a hundred corrections that are then undone.
