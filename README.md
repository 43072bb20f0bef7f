# Ball by Ball Scoreboard
A commentator's cricket screen for the terminal. It plays a match from ball-by-ball notes at a chosen pace, keeps the scorecard, the partnerships and the required rate, and brings forward the fact most worth saying.

    stet build
    cp matches/harbour-cup.txt tmp/match.txt
    tmp/main tmp/match.txt --pace 1s

Corrections are saved to the notes file, which is why that plays a copy. The screen is laid out for 80 columns and 24 rows, or more.

| Key | What it does |
|-|-|
| Space | plays or pauses |
| `←` `→`, `p` `n` | go back or forward by a ball, or by an over |
| `-` `+` | play slower or faster |
| `1` `2` `3` | show the scorecard, the partnerships or the list of balls |
| `↑` `↓` | scroll, or select a ball in the list |
| `v` | shows an earlier innings |
| `e` `i` `x` | correct the selected ball, insert one after it, or remove it. Unless you've selected another, that's the latest ball |
| `q` | quits |

## The notes
    match: Village final       # a comment
    overs: 20
    innings: Town = Ames, Bell, Cole, de Silva
    bowler: Khan
    4
    0 wd
    1 nb
    0 caught Reid
    innings: City
    6

Each ball is a line, with the runs off the bat, then any extras, and then any dismissal. A leading `0` may be left out.

| Write | For |
|-|-|
| `wd`, `3wd` | a wide, and one that cost three runs in all |
| `nb`, `4 nb`, `4 0nb` | a no-ball, one that was hit for four, and the same in a match that added no run for it |
| `2b`, `1lb`, `5pen`, `dead` | byes, a leg bye, penalty runs and a dead ball |
| `bowled`, `lbw`, `hit wicket`, `obstructing`, `handled`, `retired` | a dismissal |
| `caught Reid`, `stumped Reid`, `1 run out Reid` | one that may name a fielder |
| `run out non-striker` | the batter who wasn't facing that ball is out |
| `caught Reid crossed` | the batters had crossed on a run that didn't count |

| Other line | Meaning |
|-|-|
| `innings: TEAM = NAME, NAME, …` | An innings begins, and closes the one before. List the whole side in batting order, or give just the team for eleven numbered batters. |
| `bowler: NAME` | This bowler bowls until the next such line. |
| `match: TITLE`, `two innings` | The title, and that each side bats twice. They go before the first innings. |
| `overs: N`, `target: N` | The overs allowed from here on, and a revised target for the last innings. |
| `end` | Play ends, as a draw or with no result if nobody has won. |

Only `innings` and the balls are needed.

## What's proved
- An innings' total is its batters' runs plus its extras, and is also the sum of its partnerships.
- A wide, a no-ball or a dead ball never adds to the count of balls, and any other ball of the innings adds one.
- Runs off the bat go to the striker alone. On a ball with no dismissal, the batters swap ends on odd runs and after each sixth valid ball. Until the side is all out, neither batter at the crease is out.
- The board, which holds every figure and talking point, is always what the lines shown so far would give if played from the start. So a correction updates everything after it, and nothing on the board depends on a line that's still to come.
- A step forward shows at most one ball. A correction changes or adds one line, and shows no more of the notes.
- The side panel never raises a topic twice, or puts a point back at the front. A new point is the weightiest of the unsaid facts that were found.

## What's only tested
Reading the notes, which innings a ball belongs to and whether that was already over, the ends after a dismissal, bowling figures, targets, rates and results; finding the facts, giving them topics and wording them; drawing the screen from the board; and saving. The tests compare the scorecard with a plain scorer, compare the screens of matches that differ only in their future, save to a failing disk, and play a 6,000-ball match through the built program. Arithmetic and indexes that aren't proved safe are checked at run time.
