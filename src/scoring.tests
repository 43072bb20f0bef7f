// Checks the figures of generated matches, mostly against the plain scorer.
import ./board { Board }
import ./delivery { Extras }
import ./desk { Desk, main_panel }
import ./game { Game }
import ./generated { Ball, Bowler, Few, Match, Note, batters }
import ./innings { Innings }
import ./replay { Replay }
import ./samples { board_of }
import ./scorer { Card, Scorer, acting_order, runs_in, valid_in }

fn expect_same_innings(innings: Innings, card: Card) {
  balls = card.balls[..]
  expect (innings.team, innings.total, innings.wickets) == (card.team, card.total(), card.wickets())
  expect innings.valid_balls == card.valid()
  expect innings.extras == Extras {
    wides: balls.sum(ball => ball.wides),
    no_balls: balls.sum(ball => ball.no_balls),
    byes: balls.sum(ball => ball.byes),
    leg_byes: balls.sum(ball => ball.leg_byes),
    penalties: balls.sum(ball => ball.penalties),
  }

  expect innings.extras.total() == balls.sum(ball => ball.runs() - ball.off_bat)
  expect innings.is_all_out() == card.is_all_out() and innings.batting_order() == card.order()
  if card.has_pair() {
    expect innings.striker == card.striker() and innings.non_striker == card.partner()
  }

  expect innings.batters.size == card.players
  for at, batter in innings.batters {
    faced = card.faced_by(at)
    expect batter.runs == card.score_of(at) and batter.balls == faced.size
    expect batter.fours == faced.count(ball => ball.off_bat == 4)
    expect batter.sixes == faced.count(ball => ball.off_bat == 6)
    expect match batter.status {
      :waiting => card.to_bat().has(at)
      :batting => card.ends.has(at)
      :hurt => card.is_hurt(at)
      :out(_) => card.is_out(at)
      :absent => card.absent.has(at)
    }
  }

  expect innings.bowlers.map(bowler => bowler.name) == Set.of(balls.map(ball => ball.bowler)).keys()
  for bowler in innings.bowlers {
    bowled = card.bowled_by(bowler.name)
    expect bowler.balls == valid_in(bowled) and bowler.runs == bowled.sum(ball => ball.conceded())
    expect bowler.wickets == bowled.count(ball => ball.is_bowlers_wicket)
    expect bowler.maidens == card.maidens_of(bowler.name)
  }

  expect innings.partnerships.size == card.departures() + if card.has_pair() { 1 } else { 0 }
  for at, stand in innings.partnerships {
    expect stand.runs == runs_in(card.in_stand(at)) and stand.balls == valid_in(card.in_stand(at))
    last = card.in_stand(at).last()
    expect [stand.first, stand.second] == (last?.pair else card.pair)
    expect stand.number == (last?.wickets_before else card.wickets()) + 1
    expect (stand.ending is :wicket) == (last?.out is not none)
    expect (stand.ending is :hurt) == (last?.hurt is not none)
    expect not balls.any(ball => ball.stand < at and ball.out == stand.first)
  }
}

// Compares the latest innings and the result after each line, and every innings at the end.
fn expect_same_scores(played: Match) {
  lines = played.lines()
  var plain = Scorer(played), game = Game.new()
  _ = game.apply(lines[0].entry)
  allowed = played.allowed()
  for at in acting_order(allowed) {
    plain.take_down(allowed[at])
    _ = game.apply(lines[at + 1].entry)
    expect game.outcome() == plain.outcome() and game.turns.size == plain.cards.size
    turn = game.turns.last() else continue
    card = plain.cards[plain.cards.size - 1]
    expect_same_innings(turn.innings, card)
    expect turn.runs_needed() == card.target.map(target => target - card.total())
    expect turn.balls_left() == card.overs.map(overs => max(6 * overs - card.valid(), 0))
  }

  board = Board.of(lines)
  changes = board.log.filter(row => row.entry is :batter(_) | :absent(_))
  expect board.game == game and changes.map(row => row.effect is :noted) == plain.changes
  for at, card in plain.cards { expect_same_innings(game.turns[at].innings, card) }
}

test "the scorecard agrees with a plain scorer" (balls: List<Ball>, overs: Few) {
  start: List<Note> = [:overs(u8(overs)), :innings(:town), :bowler(:khan)]
  all = start + balls.map(ball => Note.ball(ball))
  expect_same_scores(Match { has_two_innings: false, players: 11, notes: all })
}

test "the scores and the result agree with a plain scorer, for lines in any order" (played: Match) {
  expect_same_scores(played)
}

test "the scores and the result of a whole match agree with a plain scorer" (seed: u64) {
  set_time_limit(120s)
  expect_same_scores(Match.drawn(seed))
}

test "the scores agree with a plain scorer when batters keep coming and going" (seed: u64) {
  expect_same_scores(Match.eventful(seed))
}

test "the result agrees with a plain scorer when rain revises a chase" (
  balls: List<Ball>,
  target: Few,
) {
  start: List<Note> = [:innings(:town), :ball(:played(:hit(6))), :innings(:city), :target(99)]
  so_far = start + (List.filled(6, Ball.played(:hit(1))) + balls).map(ball => Note.ball(ball))

  // The chase is cut to the over that it has had, or to two.
  revision: List<Note> = [:overs(each(0, 1)), :target(u8(3 * target))]
  for rain in [revision, revision.reversed()] {
    expect_same_scores(Match { has_two_innings: false, players: 11, notes: so_far + rain })
  }
}

// It needs no scorer, so it can't share a mistake with one.
test "dead balls within overs and between them change no figure" (overs: List<(Bowler, Ball?)>) {
  // Each over is a maiden, unless it begins with some other ball.
  var lines = "innings: Town"
  for (bowler, first) in overs {
    lines.add(";bowler: {bowler.name};{first?.written() else "0"}{";0".repeat(5)}")
  }

  with_dead_balls = lines.replace(";0;", ";0;dead;").replace(";bowler", ";dead;bowler")
  one = board_of(lines).game.turns[0].innings
  other = board_of(with_dead_balls).game.turns[0].innings
  expect one.batters == other.batters and one.extras == other.extras
  expect one.partnerships == other.partnerships and one.striker == other.striker
  expect one.bowlers == other.bowlers.filter(bowler => bowler.name is not none)
}

// This needs no scorer either.
test "nobody bats while out, absent or hurt, and a result that's shown stands" (seed: u64) {
  lines = Match.eventful(seed).lines()
  var replay = Replay.new(lines)
  loop {
    (before, from) = (copy replay.board.game, replay.shown)
    if not replay.forward() { break }
    game = replay.board.game
    expect before.outcome() is none or game.outcome() == before.outcome()
    was = before.turns.last()?.innings else continue
    innings = game.turns[before.turns.size - 1].innings
    expect innings.wickets == innings.batters.count(batter => batter.status is :out(_))
    for at, batter in was.batters {
      now = innings.batters[at]
      if batter.status is :out(_) | :absent { expect now == batter }
      if batter.status is not :batting {
        expect (now.runs, now.balls) == (batter.runs, batter.balls)
      }

      if batter.status is :hurt and now.status is not :hurt {
        expect lines[from..replay.shown].any(line => line.entry == :batter(batter.name))
      }
    }
  }
}

test "whole matches end in every way" {
  outcomes = List.filled_by(100, seed => Board.of(Match.drawn(u64(seed)).lines()).game.outcome())
  expect outcomes.any(outcome => outcome is some(:by_wickets(_, _)))
  expect outcomes.any(outcome => outcome is some(:by_runs(_, _)))
  expect outcomes.any(outcome => outcome is some(:by_innings(_, _)))
  expect outcomes.has(some(:unfinished)) and outcomes.has(none)
}

// The last `count` numbers on the row of the scorecard that begins with `label`.
fn figures_on(screen: Str, label: Str, count: Int) -> List<Int> {
  card = main_panel(screen)
  row = card.first_where(row => row.trim_prefix("▸").trim().starts_with(label)) else return []
  copy row.words().filter_map(word => word.to_int()).last_items(count)
}

test "the scorecard on the screen has the plain scorer's runs, which add up" (seed: u64) {
  set_time_limit(120s)
  played = Match.drawn(seed)
  var desk = Desk(played.written(), (120, 40)), plain = Scorer(played)
  plain.take_down_all(played.allowed())
  while desk.state.next_ball() {}

  for card in reverse plain.cards {
    screen = desk.press("")
    scores = batters.map(name => figures_on(screen, name, 4).first() else 0)
    expect scores == List.filled_by(batters.size, batter => card.score_of(batter))
    expect figures_on(screen, "Total", 1) == [card.total()]
    expect figures_on(screen, "Extras", 1) == [card.total() - scores.sum()]
    if card.has_pair() { expect screen.contains("│▸ {batters[card.striker()]}") }
    _ = desk.press("v")
  }
}
