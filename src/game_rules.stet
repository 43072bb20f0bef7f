// What the claims about a match mean. None of this runs.
part of game

// There are two batters in, balls to come and runs to get.
pub spec fn Game.has_open_innings(self) -> Bool {
  turn = @turns.last() else return false
  innings = turn.innings
  not @has_ended
    and innings.batters.get(innings.striker)?.status is some(:batting)
    and innings.batters.get(innings.non_striker)?.status is some(:batting)
    and has_balls_and_target_left(turn)
}

spec fn has_balls_and_target_left(turn: Turn) -> Bool {
  not is_out_of_overs(turn) and if turn.target is some(target) { turn.innings.total < target }
}

spec fn is_out_of_overs(turn: Turn) -> Bool {
  turn.overs is some(overs) and turn.innings.valid_balls >= 6 * overs
}

// Play has ended, or the chase has, or a side is still behind after its second innings.
pub spec fn Game.has_result(self) -> Bool {
  if @has_ended { return true }
  turn = @turns.last() else return false
  team = turn.innings.team
  has_batted_twice = @turns.count(other => other.innings.team == team) == 2
  not @has_open_innings()
    and @turns.any(other => other.innings.team != team)
    and (turn.target is not none or (has_batted_twice and runs_behind(@turns, team) > 0))
}

// No batter line can bring the match back to life.
pub spec fn Game.can_never_resume(self) -> Bool { @has_result() and not @step.has_ball_or_innings }

// A change of batters has to go with a ball or an innings line, in an innings that could go on.
spec fn is_timely_change(game: Game, entry: Entry) -> Bool {
  entry is :batter(_) | :absent(_)
    and game.step.has_ball_or_innings
    and game.turns.last() is some(turn)
    and has_balls_and_target_left(turn)
}

// A target line comes with the overs line that has just ended the innings.
spec fn is_timely_target(game: Game, entry: Entry) -> Bool {
  entry is :target(_)
    and game.step.has_overs
    and game.turns.last() is some(turn)
    and is_out_of_overs(turn)
}

// A ball counts just when the latest innings is open, and other lines do until there's a result. A
// target needs a chase, and a change of batters has to be timely and one that the innings allows.
spec fn should_count(game: Game, entry: Entry, is_change_made: Bool) -> Bool {
  match entry {
    :ball(_) => game.has_open_innings()
    :remark | :end => true
    :batter(_) | :absent(_) => is_change_made
    :target(_) => (is_timely_target(game, entry) or not game.has_result())
      and game.turns.last()?.target is not none
    else => not game.has_result()
  }
}

// Only a timely change of batters can take a result away, and only a timely target can alter it.
spec fn result_stands(before: Game, after: Game, entry: Entry) -> Bool {
  if before.has_result() and not is_timely_change(before, entry) {
    after.has_result() and (after.is_same_match_as(before) or is_timely_target(before, entry))
  }
}

// Only an innings line begins an innings, and that closes the ones before it for good.
spec fn has_right_turns(before: Game, after: Game, entry: Entry, counted: Bool) -> Bool {
  added = if counted and entry is :innings(_) { 1 } else { 0 }
  after.turns.size == before.turns.size + added
    and every at in 0..after.turns.size - 1 { after.turns[at] == before.turns[at] }
}

// The last innings chases one more than the side is behind, until a target line says otherwise.
spec fn has_right_target(before: Game, after: Game, entry: Entry, counted: Bool) -> Bool {
  if after.turns.last() is some(turn) {
    turn.target == match entry {
      :innings(side) if counted => first_target(before.turns, side.team, after.innings_each)
      :target(runs) if counted => runs
      else => before.turns.last()?.target
    }
  }
}

// Each of these changes only by its own lines.
spec fn has_right_settings(before: Game, after: Game, entry: Entry, counted: Bool) -> Bool {
  has_ended = if before.has_result() { before.has_ended } else { entry is :end }
  innings_each = if counted and entry is :two_innings { 2 } else { before.innings_each }
  bowler: Text? = match entry {
    :bowler(name) if counted => name
    :innings(_) if counted => none
    else => before.bowler
  }

  step = match entry {
    :ball(_) | :innings(_) => Step { has_ball_or_innings: counted }
    :end => Step {}
    :overs(_) if counted => Step { ..before.step, has_overs: true }
    else => before.step
  }

  (after.has_ended, after.innings_each, after.bowler, after.step)
    == (has_ended, innings_each, bowler, step)
}

// The latest innings, if it has made the runs that it needed against another team.
spec fn Game.winning_chase(self) -> Turn? {
  turn = try @turns.last()
  has_rival = @turns.any(other => other.innings.team != turn.innings.team)
  if has_rival and 1 <= (try turn.target) <= turn.innings.total { turn } else { none }
}

// A ball wins by wickets. A side that a target line puts at or past its target wins by its total,
// less the score that would have tied.
spec fn is_right_win(turn: Turn, entry: Entry, outcome: Outcome?) -> Bool {
  match entry {
    :ball(_) => outcome is some(:by_wickets(_, _))
    :target(_) => outcome is some(:by_runs(team, runs))
      and team == turn.innings.team
      and turn.target is some(target)
      and runs == turn.innings.total - (target - 1)
    else => true
  }
}

// Nothing that the screen could show is different.
spec fn Game.is_same_match_as(self, other: Game) -> Bool {
  identical(self, Game { ..other, step: @step })
}

// Nobody comes in once the overs have run out, and no partnership begins.
spec fn nobody_comes_in_after_overs(before: Game, after: Game, entry: Entry) -> Bool {
  if entry is not :innings(_)
      and before.turns.last() is some(earlier)
      and after.turns.last() is some(turn)
      and is_out_of_overs(turn) {
    nobody_came_in(earlier.innings, turn.innings)
  }
}

spec fn nobody_came_in(before: Innings, after: Innings) -> Bool {
  after.partnerships.size == before.partnerships.size
    and after.batters.size == before.batters.size
    and every at, batter in before.batters {
      if batter.status is not :batting { after.batters[at] == batter }
    }
}

spec fn runs_behind(turns: [Turn], team: Str) -> Int {
  own = turns.sum(turn => if turn.innings.team == team { turn.innings.total } else { 0 })
  rivals = turns.sum(turn => if turn.innings.team == team { 0 } else { turn.innings.total })
  rivals - own
}

spec fn first_target(earlier: [Turn], team: Str, innings_each: Int) -> Int? {
  if earlier.size + 1 == 2 * innings_each { runs_behind(earlier, team) + 1 } else { none }
}

// It's as it was written, but for a dismissal on the ball that wins the match.
spec fn as_counted(turn: Turn, ball: Delivery) -> Delivery {
  runs = ball.runs + ball.call_runs + ball.byes + ball.leg_byes + ball.penalties
  wins = turn.target is some(target) and turn.innings.total + runs >= target
  if wins { Delivery { ..ball, dismissal: none } } else { ball }
}

spec fn uses_up_overs(turn: Turn, ball: Delivery) -> Bool {
  ball.call is :fair and turn.overs is some(overs) and turn.innings.valid_balls + 1 == 6 * overs
}

// New overs and a new target are announced together, so it can't matter which is written first.
pub proof fn overs_and_target_go_in_either_order(game: Game, overs: Overs, target: Target) {
  claim if outcome_after(game, :overs(overs), :target(target)) returns overs_first {
    if outcome_after(game, :target(target), :overs(overs)) returns target_first {
      overs_first == target_first
    }
  } by {
    cases game.has_result()
    cases game.turns.last()?.target is none
  }
}

// A claim can't call a method that edits, so it calls one of these three.
fn after_ball(before: Innings, bowler: Text?, delivery: Delivery, ends_overs: Bool) -> Innings {
  var innings = copy before
  innings.bowl(bowler, delivery, ends_overs)
  innings
}

// It's none if the change can't be made.
fn after_change(before: Innings, change: Entry) -> Innings? {
  var innings = copy before
  is_made = match change {
    :batter(name) => innings.bring_in(name)
    :absent(name) => innings.mark_absent(name)
    else => false
  }

  if is_made { innings } else { none }
}

fn outcome_after(before: Game, first: Entry, second: Entry) -> Outcome? {
  var game = copy before
  _ = game.apply(first)
  _ = game.apply(second)
  game.outcome()
}
