// Tries the rules in NOTES.md on generated matches.
import ./board { Board }
import ./delivery { Extras }
import ./desk { Desk, clear, escape, left, right, up }
import ./game { Game }
import ./generated { Ball, Few, Match, Note }
import ./innings { Innings }
import ./notes
import ./scorer { Card, Scorer, runs_in, valid_in }

fn written(balls: [Ball]) -> Text { balls.map(ball => ";{ball.written()}").join("") }

fn board_of(lines: Str) -> Board { Board.of(notes.parse(lines.replace(";", "\n"))) }

fn expect_same_innings(side: Innings, card: Card) {
  balls = card.balls[..]
  expect (side.team, side.total, side.wickets) == (card.team, card.total(), card.wickets())
  expect side.valid_balls == card.valid()
  expect side.extras == Extras {
    wides: balls.sum(ball => ball.wides),
    no_balls: balls.sum(ball => ball.no_balls),
    byes: balls.sum(ball => ball.byes),
    leg_byes: balls.sum(ball => ball.leg_byes),
    penalties: balls.sum(ball => ball.penalties),
  }

  expect side.extras.total() == balls.sum(ball => ball.runs() - ball.off_bat)
  if card.in_hand() > 0 {
    expect side.striker == card.striker() and side.non_striker == card.partner()
  }

  expect side.batters.size == card.players
  for at, batter in side.batters {
    faced = card.faced_by(at)
    expect batter.runs == card.score_of(at) and batter.balls == faced.size
    expect batter.fours == faced.count(ball => ball.off_bat == 4)
    expect batter.sixes == faced.count(ball => ball.off_bat == 6)
    expect (batter.wicket is not none) == balls.any(ball => ball.out == at)
  }

  expect side.bowlers.map(bowler => bowler.name) == Set.of(balls.map(ball => ball.bowler)).keys()
  for bowler in side.bowlers {
    bowled = card.bowled_by(bowler.name)
    expect bowler.balls == valid_in(bowled) and bowler.runs == bowled.sum(ball => ball.conceded())
    expect bowler.wickets == bowled.count(ball => ball.is_bowlers_wicket)
    expect bowler.maidens == card.maidens_of(bowler.name)
  }

  expect side.partnerships.size == min(card.wickets() + 1, card.players - 1)
  for at, stand in side.partnerships {
    expect stand.runs == runs_in(card.in_stand(at)) and stand.balls == valid_in(card.in_stand(at))
    expect stand.second == at + 1 and stand.first < stand.second
    expect not balls.any(ball => ball.stand < at and ball.out == stand.first)
  }
}

// Compares the latest innings and the result after each line, and every innings at the end.
fn expect_same_scores(played: Match) {
  lines = played.lines()
  var plain = Scorer(played), game = Game.new()
  _ = game.apply(lines[0].entry)
  for at, note in played.allowed() {
    plain.take_down(note)
    _ = game.apply(lines[at + 1].entry)
    expect game.outcome() == plain.outcome() and game.turns.size == plain.cards.size
    turn = game.turns.last() else continue
    card = plain.cards[plain.cards.size - 1]
    expect_same_innings(turn.innings, card)
    expect turn.runs_needed() == card.target.map(target => target - card.total())
    expect turn.balls_left() == card.overs.map(overs => max(6 * overs - card.valid(), 0))
  }

  expect Board.of(lines).game == game
  for at, card in plain.cards { expect_same_innings(game.turns[at].innings, card) }
}

test "the scorecard agrees with a plain scorer" (balls: List<Ball>, overs: Few) {
  start: List<Note> = [:overs(u8(overs)), :innings(:town), :bowler(:khan)]
  all = start + balls.map(ball => Note.ball(ball))
  expect_same_scores(Match { has_two_innings: false, players: 11, notes: all })
}

test "the scores and the result agree with a plain scorer, for lines in any order" (played: Match) {
  expect_same_scores(played)
}

test "the scores and the result of a whole match agree with a plain scorer" (seed: u64) {
  set_time_limit(120s)
  expect_same_scores(Match.drawn(seed))
}

test "whole matches end in every way" {
  outcomes = List.filled_by(100, seed => Board.of(Match.drawn(u64(seed)).lines()).game.outcome())
  expect outcomes.any(outcome => outcome is some(:by_wickets(_, _)))
  expect outcomes.any(outcome => outcome is some(:by_runs(_, _)))
  expect outcomes.any(outcome => outcome is some(:by_innings(_, _)))
  expect outcomes.has(some(:unfinished)) and outcomes.has(none)
}

fn match_of(first: [Ball], second: [Ball]) -> Text {
  "overs: 4;innings: Town;bowler: Khan{written(first)};innings: City;bowler: Ames{written(second)}"
}

test "no two talking points of an innings have the same words" (balls: List<Ball>) {
  said = board_of("innings: Town;bowler: Khan{written(balls)}").panel.points
    .map(point => point.fact.words)
  expect Set.of(said).size == said.size
}

// Each page of each innings.
fn Desk.screens(edit self) -> List<Text> {
  var screens = List<Text>()
  for key in ["1", "2", "3", "v", "2", "1", "v"] { screens.push(@press(key)) }
  screens
}

test "the screen is the same whatever is still to come" (
  first: List<Ball>,
  second: List<Ball>,
  future: List<Ball>,
) {
  set_time_limit(120s)
  so_far = if second.is_empty() {
    "innings: Town;bowler: Khan{written(first)}"
  } else {
    match_of(first, second)
  }

  events = first.size + 1 + if second.is_empty() { 0 } else { second.size + 1 }
  var ending_here = Desk(so_far), going_on = Desk("{so_far}{written(future)};end")
  expect ending_here.press(right.repeat(events)) == going_on.press(right.repeat(events))
  expect ending_here.screens() == going_on.screens()

  // A ball that's taken back leaves no trace either.
  _ = going_on.press(right + left)
  expect ending_here.screens() == going_on.screens()
}

type Step = forward | back | over | select | other_innings | correct(Ball) | insert(Ball) | remove

fn Step.keys(self) -> Text {
  match self {
    :forward => right
    :back => left
    :over => "n"
    :select => up
    :other_innings => "v"
    :correct(ball) => "e{clear}{ball.written()}\r"
    :insert(ball) => "i{ball.written()}\r"
    :remove => "x\r"
  }
}

test "after any corrections, the saved notes give the same board" (
  first: List<Ball>,
  second: List<Ball>,
  steps: List<Step>,
) {
  set_time_limit(120s)
  var desk = Desk(match_of(first, second))
  _ = desk.press("nn")
  for step in steps {
    _ = desk.press("3{step.keys()}")
    _ = desk.press(escape)
    replay = desk.state.replay
    reopened = notes.parse(replay.whole_text())
    expect Frozen.of(Board.of(reopened[..replay.shown])) == replay.board
  }
}
