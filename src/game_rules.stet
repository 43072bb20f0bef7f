// What the claims about a match mean. None of this runs.
part of game

// There are two batters in, balls to come and runs to get.
pub spec fn Game.has_open_innings(self) -> Bool {
  turn = @turns.last() else return false
  innings = turn.innings
  not @has_ended
    and innings.batters.get(innings.striker)?.status is some(:batting)
    and innings.batters.get(innings.non_striker)?.status is some(:batting)
    and has_balls_and_target_left(turn)
}

spec fn has_balls_and_target_left(turn: Turn) -> Bool {
  (if turn.overs is some(overs) { turn.innings.valid_balls < 6 * overs } else { true })
    and (if turn.target is some(target) { turn.innings.total < target } else { true })
}

// Play has ended, or the chase has, or a side is still behind after its second innings.
pub spec fn Game.has_result(self) -> Bool {
  if @has_ended { return true }
  turn = @turns.last() else return false
  team = turn.innings.team
  has_batted_twice = @turns.count(other => other.innings.team == team) == 2
  not @has_open_innings()
    and @turns.any(other => other.innings.team != team)
    and (turn.target is not none or (has_batted_twice and runs_behind(@turns, team) > 0))
}

// No batter line can bring the match back to life.
pub spec fn Game.can_never_resume(self) -> Bool { @has_result() and not @step.has_ball_or_innings }

spec fn Game.is_open_to_changes(self) -> Bool {
  @step.has_ball_or_innings and @turns.last() is some(turn) and has_balls_and_target_left(turn)
}

// Nothing that the screen could show is different.
spec fn Game.is_same_match_as(self, other: Game) -> Bool {
  identical(self, Game { ..other, step: @step })
}

spec fn nobody_came_in(before: Innings, after: Innings) -> Bool {
  after.partnerships.size == before.partnerships.size
    and after.batters.size == before.batters.size
    and every at, batter in before.batters {
      if batter.status is not :batting { after.batters[at] == batter }
    }
}

spec fn runs_behind(turns: [Turn], team: Str) -> Int {
  own = turns.sum(turn => if turn.innings.team == team { turn.innings.total } else { 0 })
  rivals = turns.sum(turn => if turn.innings.team == team { 0 } else { turn.innings.total })
  rivals - own
}

spec fn first_target(earlier: [Turn], team: Str, innings_each: Int) -> Int? {
  if earlier.size + 1 == 2 * innings_each { runs_behind(earlier, team) + 1 } else { none }
}

// It's as it was written, but for a dismissal on the ball that wins the match.
spec fn as_counted(turn: Turn, ball: Delivery) -> Delivery {
  runs = ball.runs + ball.call_runs + ball.byes + ball.leg_byes + ball.penalties
  wins = turn.target is some(target) and turn.innings.total + runs >= target
  if wins { Delivery { ..ball, dismissal: none } } else { ball }
}

spec fn uses_up_overs(turn: Turn, ball: Delivery) -> Bool {
  ball.call is :fair and turn.overs is some(overs) and turn.innings.valid_balls + 1 == 6 * overs
}

// New overs and a new target are announced together, so it can't matter which is written first.
pub proof fn overs_and_target_go_in_either_order(game: Game, overs: Overs, target: Target) {
  claim if outcome_after(game, :overs(overs), :target(target)) returns overs_first {
    if outcome_after(game, :target(target), :overs(overs)) returns target_first {
      overs_first == target_first
    }
  } by {
    cases game.has_result()
    cases game.turns.last()?.target is none
  }
}

// A claim can't call a method that edits, so it calls one of these three.
fn after_ball(before: Innings, bowler: Text?, delivery: Delivery, ends_overs: Bool) -> Innings {
  var innings = copy before
  innings.bowl(bowler, delivery, ends_overs)
  innings
}

// It's none if the change can't be made.
fn after_change(before: Innings, change: Entry) -> Innings? {
  var innings = copy before
  is_made = match change {
    :batter(name) => innings.bring_in(name)
    :absent(name) => innings.mark_absent(name)
    else => false
  }

  if is_made { innings } else { none }
}

fn outcome_after(before: Game, first: Entry, second: Entry) -> Outcome? {
  var game = copy before
  _ = game.apply(first)
  _ = game.apply(second)
  game.outcome()
}
