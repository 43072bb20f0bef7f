// Tries the rules in NOTES.md on generated matches.
import ./board { Board }
import ./desk { Desk, clear, escape, left, right, up }
import ./notes

type Few = Int where 0 <= it <= 6

type Ball =
  | hit(Few)
  | wide(Few)
  | no_ball(Few)
  | byes(Few)
  | dead
  | bowled
  | run_out(runs: Few, is_non_striker: Bool)

fn Ball.written(self) -> Text {
  match self {
    :hit(runs) => "{runs}"
    :wide(runs) => "{runs + 1}wd"
    :no_ball(runs) => "{runs} nb"
    :byes(runs) => "{runs}b"
    :dead => "dead"
    :bowled => "bowled"
    :run_out(runs, is_non_striker) =>
      "{runs} run out{if is_non_striker { " non-striker" } else { "" }}"
  }
}

fn written(balls: [Ball]) -> Text { balls.map(ball => ";{ball.written()}").join("") }

fn board_of(lines: Str) -> Board { Board.of(notes.parse(lines.replace(";", "\n"))) }

// A plain scorer, written from SPEC.md. The batters stand at the ground's two ends, and it's the
// bowling that changes ends between overs.
type Model {
  ends: List<Int> = [0, 1],
  scores: List<Int> = List.filled(11, 0),
  extras: Int = 0,
  valid: Int = 0,
  out: List<Int> = [],
}

fn Model.facing_end(self) -> Int { @valid / 6 % 2 }

fn Model.total(self) -> Int { @scores.sum() + @extras }

fn Model.play(edit self, ball: Ball) {
  (off_bat, extras, ran) = match ball {
    :hit(runs) | :run_out(runs, _) => (runs, 0, runs)
    :wide(runs) => (0, runs + 1, runs)
    :no_ball(runs) => (runs, 1, runs)
    :byes(runs) => (0, runs, runs)
    :dead | :bowled => (0, 0, 0)
  }

  striker = @ends[@facing_end()]
  partner = @ends[1 - @facing_end()]
  @scores[striker] += off_bat
  @extras += extras
  for _ in 0..ran { @ends.reverse() }
  if ball is not :wide(_) | :no_ball(_) | :dead { @valid += 1 }
  if ball is :bowled | :run_out(_, _) {
    leaving = if ball is :run_out(_, true) { partner } else { striker }
    @out.push(leaving)
    @ends = @ends.map(batter => if batter == leaving { @out.size + 1 } else { batter })
  }
}

test "the scorecard agrees with a plain scorer" (balls: List<Ball>, overs: Few) {
  var model = Model {}
  for ball in balls {
    if model.out.size < 10 and model.valid < 6 * (overs + 1) { model.play(ball) }
  }

  side =
    board_of("overs: {overs + 1};innings: Town;bowler: Khan{written(balls)}").game.turns[0].innings
  expect side.total == model.total() and side.extras.total() == model.extras
  expect side.valid_balls == model.valid and side.batters.map(batter => batter.runs) == model.scores
  for at, batter in side.batters { expect (batter.wicket is not none) == model.out.has(at) }
  if model.out.size < 10 { expect side.striker == model.ends[model.facing_end()] }
  expect side.bowlers.sum(bowler => bowler.runs) == side.total - side.extras.byes
  expect side.bowlers.sum(bowler => bowler.balls) == model.valid
}

fn match_of(first: [Ball], second: [Ball]) -> Text {
  "overs: 4;innings: Town;bowler: Khan{written(first)};innings: City;bowler: Ames{written(second)}"
}

test "no two talking points of an innings have the same words" (balls: List<Ball>) {
  said = board_of("innings: Town;bowler: Khan{written(balls)}").panel.points
    .map(point => point.fact.words)
  expect Set.of(said).size == said.size
}

// Each page of each innings.
fn Desk.screens(edit self) -> List<Text> {
  var screens = List<Text>()
  for key in ["1", "2", "3", "v", "2", "1", "v"] { screens.push(@press(key)) }
  screens
}

test "the screen is the same whatever is still to come" (
  first: List<Ball>,
  second: List<Ball>,
  future: List<Ball>,
) {
  set_time_limit(120s)
  so_far = if second.is_empty() {
    "innings: Town;bowler: Khan{written(first)}"
  } else {
    match_of(first, second)
  }

  events = first.size + 1 + if second.is_empty() { 0 } else { second.size + 1 }
  var ending_here = Desk(so_far), going_on = Desk("{so_far}{written(future)};end")
  expect ending_here.press(right.repeat(events)) == going_on.press(right.repeat(events))
  expect ending_here.screens() == going_on.screens()

  // A ball that's taken back leaves no trace either.
  _ = going_on.press(right + left)
  expect ending_here.screens() == going_on.screens()
}

type Step = forward | back | over | select | other_innings | correct(Ball) | insert(Ball) | remove

fn Step.keys(self) -> Text {
  match self {
    :forward => right
    :back => left
    :over => "n"
    :select => up
    :other_innings => "v"
    :correct(ball) => "e{clear}{ball.written()}\r"
    :insert(ball) => "i{ball.written()}\r"
    :remove => "x\r"
  }
}

test "after any corrections, the saved notes give the same board" (
  first: List<Ball>,
  second: List<Ball>,
  steps: List<Step>,
) {
  set_time_limit(120s)
  var desk = Desk(match_of(first, second))
  _ = desk.press("nn")
  for step in steps {
    _ = desk.press("3{step.keys()}")
    _ = desk.press(escape)
    replay = desk.state.replay
    reopened = notes.parse(replay.whole_text())
    expect Frozen.of(Board.of(reopened[..replay.shown])) == replay.board
  }
}
