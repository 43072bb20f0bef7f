# Reviews

## 2027-01-09, at f5d445e
Notes are written here with `;` between lines. "The side" is
`innings: Town = Ames, Bell, Cole, Dean; bowler: Khan`. Screens are 80 by 24, with all the notes shown.

### What I tried
All of it was in the built program, on a terminal.
- 600 random matches with every kind of line, and 150 random keys, corrections and undos in each,
  after which everything was undone. Each file came back byte for byte, with no panic and no comment
  on the screen. Some had CR LF, a byte order mark or no last line ending.
- Files that were read-only, linked, piped, cut short, or changed or deleted during play. SIGTERM,
  SIGKILL, Ctrl-C and a closed terminal after a correction.
- Undoing while playing, in a dialog and after going back. Pasting, tabs, long, wide and control
  characters in names, and windows from 1 by 1 to 200 by 60.
- The last ball of an innings and of a chase, revised overs and targets, collapses, and the sample
  match. A match of 7,000 balls took 8 s to step through by overs.

I found no wrong total, and no save that damaged the notes.

### Bugs, worst first
1. **A wicket on the last ball of the overs gives an innings to someone who never batted.**
   - Input: `overs: 1`; the side; `1; 1; 1; 1; 4; bowled`.
   - Right: Cole didn't bat, so he stays with Dean in "To bat", and there's one partnership. The
     innings closed on that ball, and README.md itself lets no `batter` line bring anyone in then.
     Limited-overs innings often end this way.
   - Seen: the scorecard has "Cole not out 0 0" and "To bat: Dean". The top has "Cole 0 (0)" and
     "Stand 0 (0)", and page 2 has a second partnership, "Bell & Cole", "unbroken". A chase is the
     same. With `absent: Cole` next, he's still "not out".
2. **The side panel reports one collapse twice.**
   - Input: `innings: Town; 4; 4; caught; 6; 4; caught; 4; 4; 4; 4; caught; 1; caught; 1; caught; 1;
     caught; 1`.
   - Right: the slide from 34/2 is raised once, as the panel mustn't repeat itself (SPEC.md, and rule
     6 of NOTES.md). It is raised once when the same four wickets are the first four, as in
     `innings: Town; 4; caught; 1; caught; 1; caught; 1; caught; 1`.
   - Seen: "Town have lost three wickets for 2 runs, from 34/2 to 36/5." Two balls later it's a new
     point, with the old one still below it: "Town have lost three wickets for 2 runs, from 35/3 to
     37/6." Two of the three wickets are the same, and by then it's four for 3.
3. **The list of balls cuts "retired hurt" to "retired", which is a wicket.**
   - Input: `innings: Town = Jayawardene, Bell, Cole; bowler: Khan; 4; retired hurt`, and press `3`.
   - Right: the row says that he's hurt. The ticket for injuries has nothing on the screen mark one
     as a wicket, and README.md only warns that long names may be cut.
   - Seen: "Jayawardene: dead ball, retired …". The top row loses the word too: with
     `bowler: Harbhajan; 0; 0; 2; 0; 4; retired hurt` it ends "dead ball, retire…".
4. **An undo's message can go before it can be read.**
   - Input: the side; `4; 1; 2`. Insert `wd` twice, press `u`, and press it again about 4.5 s later.
   - Right: the second `Undone: "wd" is taken out.` stays as long as the first. It's how the
     commentator sees what was undone.
   - Seen: it had gone within a second.

### For the owner to decide
These are as README.md or NOTES.md has them, but could hurt a user.
- **Should stray typing be able to undo a correction?** Correct a ball, play on to an `innings` line,
  and type `e`, `caught` and Enter. No dialog opens, so the u undoes the correction, in the file too.
  The bottom row says so, but there's no redo.
- **Should corrections to a read-only file have somewhere to go?** They're only printed to the
  terminal, as the program won't start with its output sent to a file. Closing the terminal loses
  them. With 8,000 lines of notes, only the last 2,000 were left in tmux's usual scrollback.
- **Should an undo show a removed ball after a rewind?** With the side and `4; 1; bowled; 2`, remove
  `bowled`, go back to the start, and play to the `1`. Then `u` shows the wicket at once, and says
  "Bell is out first ball." Pressed a ball sooner, it gives nothing away.
- **Should a two-innings chase that runs out of overs be a draw?** `two innings; innings: A; 6;
  innings: B; 1; innings: A; 6; innings: B; overs: 1`, six `0`s and `end` gives "A won by 11 runs".
  That's wrong if the line was for a last hour's overs.
- The limits that you've already settled still give a wrong answer with no warning. A `target` that
  the side has passed, after the chase's last ball, leaves them the losers. `run out non-stirker`, or
  `run out Bell` for the non-striker, gives the striker out. A hard link keeps the old notes.

## 2027-01-09, second review, at 10dfb91
The code is as it was for the review above, so its four bugs stand. Notes and screens are as there.

### What I tried
All of it was in the built program, on a terminal.
- 150 lifelike matches, of 5, 20 and 50 overs and of two innings with follow-ons, against a scorer of
  my own. Every result, total, partnership, and batter's and bowler's figure agreed. I also searched
  about 9,600 of their talking points for repeated sentences, and found no point made twice.
- Whole sides of eleven at 80 columns, scrolling, earlier innings, the selection after a rewind, keys
  in each dialog, and odd values of `--pace`.
- Corrections beside a `target` line and in a read-only file, the ways that a match can end, tied top
  scores, and the extras of older matches.
- Two copies of the program on one file, a save that hits a size limit, a 255-byte file name, and
  another owner's file. Notes that were empty, doubled, in Latin-1 or UTF-16, or had CR line endings.

I found no wrong total, panic or lost correction. I ran as root, so I didn't try a save that the
system's permissions refuse.

### Bugs, worst first
1. **"To bat" leaves out about half of an ordinary side.**
   - Input: matches/harbour-cup.txt, and press `→` once.
   - Right: all nine who are still to bat are named. README.md says that the screen is laid out for
     80 columns, and that "To bat" has the rest of the list. It only warns that long names may be cut.
   - Seen: "To bat: de Silva, Okafor, Whitlock, Marsh, P…", with empty rows below. No key shows Pryce,
     Haddad, Tennant, Lowe or Quigley. Even `innings: Town` stops at "No. 7, N…". The extras are cut
     too: the side and `12b; 10lb; 3wd; 11nb; dead pen` gives "Extras (12b 10lb 3wd 11nb 5…".
2. **The side panel repeats itself after an innings ends.**
   - Input: `overs: 1`; the side; `4; 1; 2; 0; 0; 0; end`, which is a match rained off at the interval.
   - Right: the top score is given once (SPEC.md, and rule 6 of NOTES.md).
   - Seen: "No result. Ames has the top score for Town, 5 from 2 balls." Just below it is "Town finish
     on 7/0. Ames has the top score for Town, 5 from 2 balls." A draw at the end of an innings is the
     same.
   - A target of 10 or less is also given twice. `innings: City = Lowe, Moss; 6; bowled`; the side;
     `0; 0` has "Town need 7 to win.", and then "Town are 7 runs from victory, with 3 wickets left."
3. **Notes with CR line endings, as old Macs wrote them, are read as one `innings` line.**
   - Input: the bytes `innings: Town = Ames, Bell, Cole\rbowler: Khan\r4\r1\r`.
   - Right: they're played, or refused at the start. No ball is on the screen before it's played.
   - Seen: they're accepted, and `→` shows "To bat: Cole bowler: Khan 4 1". The next `→` says "That's
     the end of the notes.", at 0/0.

### For the owner to decide
- **Should an undo in a read-only file say what it undid?** With the side and `4; 1; 2` in such a
  file, correct `2` to `3` and `1` to `6`, and press `u`. The bottom row only says "Not saved: the
  notes file is read-only". That's so for every undo but the last, and your archive is read-only. The
  same message hides the warning that a correction has left balls "not counted".
- **Should a missed ball go after a `target` line that's already on the screen?** It always goes
  before, as that line can't be selected. `innings: A; 6; innings: B; 4; target: 12` says "Need 8 runs
  to win". Insert `4`, and it's "B won by 10 wickets" on 8/0, with no warning. With a lowered target,
  inserting the winning hit gives a win by runs, and not by wickets.
- **How should an older match's wides and no-balls be written?** Under older laws, a wide to the
  boundary was four wides, and nobody changed ends. With the side and `4wd; 6`, they do, and Bell gets
  Ames's six. `0nb` allows for such a match's no-balls, but `4 0wd` is refused. And `2wd` changes
  ends, while `2nb` doesn't, though scorers write that for a no-ball and one run. README.md gives
  neither rule, and a wrong end gives later runs to the wrong batter.
- **Should a bowler's fifth wicket hide that he's on a hat-trick?** `innings: Town; bowler: Khan;
  bowled; 0; bowled; 0; bowled; 0; bowled; bowled` only says "5 wickets for Khan", before the
  hat-trick ball.
- **Should these read differently?** The partnerships page cuts a pair as short as "Tendulkar &
  Sehw…". When two batters share the top score, the side panel names only the first. An `overs: 1`
  line that closes an innings of 15 balls gives "2.3 of 1 overs".
