// A whole match: its innings, the target and the result.
import ./delivery { Delivery }
import ./entry { Entry, Overs, Target }
import ./innings { Innings, Side, balls_per_over }

part game_rules

// An innings, with its overs and its target. Only the last of the match has a target.
pub data Turn {
  innings: Innings,
  overs: Overs?,
  target: Int? = none,
  // A side that's at its target when this is true was put there by a target line, and not by a
  // ball, so it wins by runs.
  is_revised_since_ball: Bool = false,
}

pub fn Turn.balls_left(self) -> Int? {
  @overs.map(overs => max(overs * balls_per_over - @innings.valid_balls, 0))
}

pub fn Turn.runs_needed(self) -> Int? { @target.map(target => target - @innings.total) }

// The innings is finished, though the match may not be.
pub fn Turn.is_finished(self) -> Bool { not @innings.has_pair() or @has_reached_overs_or_target() }

// This finishes an innings whoever is left to bat, so no change of batters can save it.
fn Turn.has_reached_overs_or_target(self) -> Bool {
  @balls_left() == 0 or (@runs_needed() is some(runs) and runs <= 0)
}

fn Turn.revise_target(edit self, runs: Target) {
  @target = runs
  @is_revised_since_ball = true
}

pub type Outcome =
  | by_wickets(team: Text, wickets: Int)
  | by_runs(team: Text, runs: Int)
  | by_innings(team: Text, runs: Int)
  | tie
  | unfinished

// The kinds of line that have counted since the latest event began a step. The screen shows a whole
// step at once, so until it ends, two kinds of line can still overturn a result:
// - A batter or absent line settles who's batting after the step's ball or innings line. A side
//   that has just run out of batters hasn't lost if an injured one comes back.
// - When rain ends a chase, the target that's announced with the new overs decides it.
// Nothing else can, and the next event ends both chances.
data Step { has_ball_or_innings: Bool = false, has_overs: Bool = false }

pub type Game {
  pub readonly title: Text = "",
  pub readonly turns: List<Turn> = [],
  pub readonly bowler: Text? = none,
  pub readonly innings_each: Int = 1,
  overs: Overs? = none,
  // Whether an end line stopped play before anyone had won.
  has_ended: Bool = false,
  step: Step = Step {},
}

pub fn Game.new() -> Game { Game {} }

// Returns false, and leaves the match as it was, if the entry can't count. A correction can end an
// innings early, or take a wicket away, so notes may well have lines like that.
pub fn Game.apply(edit self, entry: Entry) -> Bool {
  spec before = old self

  // The latest innings after a change of batters, or none if the entry makes no such change.
  spec changed = if is_timely_change(before, entry) and before.turns.last() is some(turn) {
    after_change(turn.innings, entry)
  } else {
    none
  }

  claim result == should_count(before, entry, is_change_made: changed is not none)
  claim result or @is_same_match_as(before)
  claim result_stands(before, self, entry)
  claim has_right_turns(before, self, entry, result)
  claim has_right_target(before, self, entry, result)
  claim has_right_settings(before, self, entry, result)
  claim nobody_comes_in_after_overs(before, self, entry)
  claim if result and entry is :innings(side) { @turns.last()?.innings == Innings.new(side) }

  // A ball is bowled once, in the latest innings, by the bowler last named. No other line scores.
  claim if entry is not :innings(_) and before.turns.last() is some(turn) {
    @turns[@turns.size - 1].innings
      == if result and entry is :ball(ball) {
        after_ball(turn.innings, before.bowler, as_counted(turn, ball), uses_up_overs(turn, ball))
      } else {
        changed else turn.innings
      }
  }

  // Only a ball brings a win by wickets, and a side that reaches its target wins.
  claim if @outcome() is some(:by_wickets(_, _)) {
    (result and entry is :ball(_)) or before.outcome() is some(:by_wickets(_, _))
  }

  claim if result and @winning_chase() is some(turn) { is_right_win(turn, entry, @outcome()) }

  if entry.is_event() { @step = Step {} }
  if not @allows(entry) { return false }

  match entry {
    :remark => {}
    :title(title) => @title = title
    :two_innings => @innings_each = 2
    :innings(side) => @begin(side)
    :bowler(name) => @bowler = name
    :batter(name) => return @latest().innings.bring_in(name)
    :absent(name) => return @latest().innings.mark_absent(name)
    :ball(delivery) => @bowl(delivery)
    :overs(overs) => @limit_overs(overs)
    :target(runs) => @latest().revise_target(runs)
    :end => if @outcome() is none { @has_ended = true }
  }

  true
}

// Whether the entry can count now. The innings may still refuse a change of batters.
fn Game.allows(self, entry: Entry) -> Bool {
  match entry {
    :remark | :end => true
    :ball(_) => @can_bowl()
    :title(_) | :two_innings | :innings(_) | :bowler(_) | :overs(_) => @outcome() is none
    :batter(_) | :absent(_) => @step.has_ball_or_innings
      and @turns.last() is some(turn)
      and not turn.has_reached_overs_or_target()
    :target(_) => @turns.last() is some(turn)
      and turn.target is not none
      and (@outcome() is none or (@step.has_overs and turn.balls_left() == 0))
  }
}

fn Game.latest(self) -> edit Turn { @turns[@turns.size - 1] }

// `notes.parse` has refused any innings that a side has no right to.
fn Game.begin(edit self, side: Side) {
  is_chase = @turns.size + 1 == 2 * @innings_each
  target: Int? = if is_chase { 1 - @lead_of(side.team) } else { none }
  @turns.push(Turn { innings: Innings.new(side), overs: @overs, target })
  @bowler = none
  @step.has_ball_or_innings = true
}

fn Game.bowl(edit self, delivery: Delivery) {
  edit turn = @turns[@turns.size - 1]

  // The match is over as soon as the winning run is scored, so nobody can be out after that.
  wins = turn.runs_needed() is some(runs) and delivery.total() >= runs
  counted = if wins { Delivery { ..delivery, dismissal: none } } else { delivery }
  turn.innings.bowl(@bowler, counted, uses_up_overs: delivery.is_valid() and turn.balls_left() == 1)
  turn.is_revised_since_ball = false
  @step.has_ball_or_innings = true
}

// An innings that has finished keeps the overs that it had.
fn Game.limit_overs(edit self, overs: Overs) {
  @overs = overs
  if edit @turns.last() is some(turn) and not turn.is_finished() { turn.overs = overs }
  @step.has_overs = true
}

// It's negative if the team is behind.
pub fn Game.lead_of(self, team: Str) -> Int {
  claim result == -runs_behind(@turns, team)

  @turns.sum(turn => if turn.innings.team == team {
    turn.innings.total
  } else {
    -turn.innings.total
  })
}

// Whether another ball would count. It's false between innings, when there's no outcome yet either.
pub fn Game.can_bowl(self) -> Bool {
  not @has_ended and @turns.last() is some(turn) and not turn.is_finished()
}

// It's none while the match is still being played.
pub fn Game.outcome(self) -> Outcome? {
  claim (result is not none) == @has_result()

  // A win by wickets takes a chase that needed runs, and got them on a ball. A win by runs is by
  // the distance from a tie, and a chasing side's takes a new target. A win by an innings is by the
  // difference between the sides.
  claim if @turns.last() is some(turn) {
    spec innings = turn.innings
    match result {
      some(:by_wickets(team, _)) => team == innings.team
        and not turn.is_revised_since_ball
        and turn.target is some(target)
        and 1 <= target <= innings.total
      some(:by_runs(team, runs)) if team == innings.team =>
        turn.is_revised_since_ball and runs > 0 and turn.target == innings.total - runs + 1
      some(:by_runs(_, runs)) => runs > 0 and turn.target == innings.total + runs + 1
      some(:tie) => turn.target == innings.total + 1
      some(:by_innings(team, runs)) => runs
        == runs_behind(@turns, innings.team) * if team == innings.team { -1 } else { 1 }
      else => true
    }
  }

  if @decision() is some(decision) { decision } else if @has_ended { :unfinished } else { none }
}

fn Game.decision(self) -> Outcome? {
  turn = try @turns.last()
  if not turn.is_finished() { return none }
  team = turn.innings.team[..]
  rival = (try @turns.first_where(other => other.innings.team != team)).innings.team[..]

  // The rival's second innings was closed while it was still behind.
  if turn.target is some(target) and target <= 0 { return :by_innings(team, @lead_of(team)) }

  if turn.runs_needed() is some(needed) {
    if needed <= 0 and turn.is_revised_since_ball { return :by_runs(team, 1 - needed) }
    if needed <= 0 { return :by_wickets(team, turn.innings.wickets_left()) }
    return if needed == 1 { :tie } else { :by_runs(rival, needed - 1) }
  }

  has_batted_twice = @turns.count(other => other.innings.team == team) == 2
  deficit = -@lead_of(team)
  if has_batted_twice and deficit > 0 { :by_innings(rival, deficit) } else { none }
}
