// A whole match: its innings, the target and the result.
import ./delivery { Delivery }
import ./entry { Entry, Overs, Target }
import ./innings { Innings, Side, balls_per_over }

part game_rules

// An innings, with its overs and its target. Only the last of the match has a target.
pub data Turn {
  innings: Innings,
  overs: Overs?,
  target: Int? = none,
  // A side that's at its target when this is true was put there by a target line, and not by a
  // ball, so it wins by runs.
  is_revised_since_ball: Bool = false,
}

pub fn Turn.balls_left(self) -> Int? {
  @overs.map(overs => max(overs * balls_per_over - @innings.valid_balls, 0))
}

pub fn Turn.runs_needed(self) -> Int? { @target.map(target => target - @innings.total) }

// The innings is finished, though the match may not be.
pub fn Turn.is_finished(self) -> Bool { not @innings.has_pair() or @has_reached_overs_or_target() }

// This finishes an innings whoever is left to bat, so no change of batters can save it.
fn Turn.has_reached_overs_or_target(self) -> Bool {
  @balls_left() == 0 or (@runs_needed() is some(runs) and runs <= 0)
}

fn Turn.revise_target(edit self, runs: Target) {
  @target = runs
  @is_revised_since_ball = true
}

pub type Outcome =
  | by_wickets(team: Text, wickets: Int)
  | by_runs(team: Text, runs: Int)
  | by_innings(team: Text, runs: Int)
  | tie
  | unfinished

// The kinds of line that have counted since the latest event began a step. The screen shows a whole
// step at once, so until it ends, two kinds of line can still overturn a result:
// - A batter or absent line settles who's batting after the step's ball or innings line. A side
//   that has just run out of batters hasn't lost if an injured one comes back.
// - When rain ends a chase, the target that's announced with the new overs decides it.
// Nothing else can, and the next event ends both chances.
data Step { has_ball_or_innings: Bool = false, has_overs: Bool = false }

pub type Game {
  pub readonly title: Text = "",
  pub readonly turns: List<Turn> = [],
  pub readonly bowler: Text? = none,
  pub readonly innings_each: Int = 1,
  overs: Overs? = none,
  // Whether an end line stopped play before anyone had won.
  has_ended: Bool = false,
  step: Step = Step {},
}

pub fn Game.new() -> Game { Game {} }

// Returns false, and leaves the match as it was, if the entry can't count. A correction can end an
// innings early, or take a wicket away, so notes may well have lines like that.
pub fn Game.apply(edit self, entry: Entry) -> Bool {
  claim result or @is_same_match_as(old self)

  // A ball counts just when the latest innings is open, and other lines do until the match is over.
  // A target needs a chase, which may be one that new overs have just ended. A change of batters
  // has to go with a ball or an innings line, and be one that the innings allows.
  spec was_cut_short = old @step.has_overs and (old @turns).last()?.balls_left() == 0
  spec is_in_time = entry is :batter(_) | :absent(_) and (old self).is_open_to_changes()
  claim match entry {
    :ball(_) => result == (old self).has_open_innings()
    :remark | :end => result
    :batter(_) | :absent(_) => result
      == (is_in_time
        and (old @turns).last() is some(turn)
        and after_change(turn.innings, entry) is not none)
    :target(_) => result
      == ((was_cut_short or not (old self).has_result())
        and (old @turns).last()?.target is not none)
    else => result == not (old self).has_result()
  }

  // A match that's over stays over, and only such a target can change it. The exception is a change
  // of batters that goes with the ball which ended it.
  claim if (old self).has_result() and not is_in_time {
    @has_result() and (@is_same_match_as(old self) or (was_cut_short and entry is :target(_)))
  }

  // Only an innings line begins an innings, and that closes the ones before it for good.
  claim if result and entry is :innings(side) {
    @turns.size == old @turns.size + 1 and @turns[@turns.size - 1].innings == Innings.new(side)
  } else {
    @turns.size == old @turns.size
  }

  claim every at in 0..@turns.size - 1 { @turns[at] == (old @turns)[at] }

  // A ball is bowled once, in the latest innings, by the bowler last named. No other line scores.
  claim if entry is not :innings(_) and (old @turns).last() is some(turn) {
    @turns[@turns.size - 1].innings
      == if result and entry is :ball(delivery) {
        after_ball(
          turn.innings,
          old @bowler,
          as_counted(turn, delivery),
          uses_up_overs(turn, delivery),
        )
      } else if is_in_time {
        after_change(turn.innings, entry) else turn.innings
      } else {
        turn.innings
      }
  }

  // Nobody comes in once the overs have run out, and no partnership begins.
  claim if entry is not :innings(_)
      and (old @turns).last() is some(before)
      and @turns.last() is some(turn)
      and turn.overs is some(overs)
      and turn.innings.valid_balls >= 6 * overs {
    nobody_came_in(before.innings, turn.innings)
  }

  // The last innings chases one more than the side is behind, until a target line says otherwise.
  claim if @turns.last() is some(turn) {
    turn.target == match entry {
      :innings(side) if result => first_target(old @turns, side.team, @innings_each)
      :target(runs) if result => runs
      else => (old @turns).last()?.target
    }
  }

  // Only a ball brings a win by wickets. A side that a target line puts at or past its target wins
  // by its total, less the score that would have tied.
  claim if @outcome() is some(:by_wickets(_, _)) {
    (result and entry is :ball(_)) or (old self).outcome() is some(:by_wickets(_, _))
  }

  claim if result and @turns.last() is some(turn) and turn.target is some(target) {
    spec innings = turn.innings
    if 1 <= target <= innings.total and @turns.any(other => other.innings.team != innings.team) {
      match entry {
        :ball(_) => @outcome() is some(:by_wickets(_, _))
        :target(_) => @outcome() is some(:by_runs(team, runs))
          and team == innings.team
          and runs == innings.total - (target - 1)
        else => true
      }
    }
  }

  // These change only by their own lines.
  claim @has_ended == if (old self).has_result() { old @has_ended } else { entry is :end }
  claim @innings_each == if result and entry is :two_innings { 2 } else { old @innings_each }
  claim @step.has_overs == match entry {
    :ball(_) | :innings(_) | :end => false
    :overs(_) if result => true
    else => old @step.has_overs
  }

  claim @step.has_ball_or_innings == match entry {
    :ball(_) | :innings(_) => result
    :end => false
    else => old @step.has_ball_or_innings
  }

  claim @bowler == match entry {
    :bowler(name) if result => name
    :innings(_) if result => none
    else => old @bowler
  }

  if entry.is_event() { @step = Step {} }
  if not @allows(entry) { return false }

  match entry {
    :remark => {}
    :title(title) => @title = title
    :two_innings => @innings_each = 2
    :innings(side) => @begin(side)
    :bowler(name) => @bowler = name
    :batter(name) => return @latest().innings.bring_in(name)
    :absent(name) => return @latest().innings.mark_absent(name)
    :ball(delivery) => @bowl(delivery)
    :overs(overs) => @limit_overs(overs)
    :target(runs) => @latest().revise_target(runs)
    :end => if @outcome() is none { @has_ended = true }
  }

  true
}

// Whether the entry can count now. The innings may still refuse a change of batters.
fn Game.allows(self, entry: Entry) -> Bool {
  match entry {
    :remark | :end => true
    :ball(_) => @can_bowl()
    :title(_) | :two_innings | :innings(_) | :bowler(_) | :overs(_) => @outcome() is none
    :batter(_) | :absent(_) => @step.has_ball_or_innings
      and @turns.last() is some(turn)
      and not turn.has_reached_overs_or_target()
    :target(_) => @turns.last() is some(turn)
      and turn.target is not none
      and (@outcome() is none or (@step.has_overs and turn.balls_left() == 0))
  }
}

fn Game.latest(self) -> edit Turn { @turns[@turns.size - 1] }

// `notes.parse` has refused any innings that a side has no right to.
fn Game.begin(edit self, side: Side) {
  is_chase = @turns.size + 1 == 2 * @innings_each
  target: Int? = if is_chase { 1 - @lead_of(side.team) } else { none }
  @turns.push(Turn { innings: Innings.new(side), overs: @overs, target })
  @bowler = none
  @step.has_ball_or_innings = true
}

fn Game.bowl(edit self, delivery: Delivery) {
  edit turn = @turns[@turns.size - 1]

  // The match is over as soon as the winning run is scored, so nobody can be out after that.
  wins = turn.runs_needed() is some(runs) and delivery.total() >= runs
  counted = if wins { Delivery { ..delivery, dismissal: none } } else { delivery }
  turn.innings.bowl(@bowler, counted, uses_up_overs: delivery.is_valid() and turn.balls_left() == 1)
  turn.is_revised_since_ball = false
  @step.has_ball_or_innings = true
}

// An innings that has finished keeps the overs that it had.
fn Game.limit_overs(edit self, overs: Overs) {
  @overs = overs
  if edit @turns.last() is some(turn) and not turn.is_finished() { turn.overs = overs }
  @step.has_overs = true
}

// It's negative if the team is behind.
pub fn Game.lead_of(self, team: Str) -> Int {
  claim result == -runs_behind(@turns, team)

  @turns.sum(turn => if turn.innings.team == team {
    turn.innings.total
  } else {
    -turn.innings.total
  })
}

// Whether another ball would count. It's false between innings, when there's no outcome yet either.
pub fn Game.can_bowl(self) -> Bool {
  not @has_ended and @turns.last() is some(turn) and not turn.is_finished()
}

// It's none while the match is still being played.
pub fn Game.outcome(self) -> Outcome? {
  claim (result is not none) == @has_result()

  // A win by wickets takes a chase that needed runs, and got them on a ball. A win by runs is by
  // the distance from a tie, and a chasing side's takes a new target. A win by an innings is by the
  // difference between the sides.
  claim if @turns.last() is some(turn) {
    spec innings = turn.innings
    match result {
      some(:by_wickets(team, _)) => team == innings.team
        and not turn.is_revised_since_ball
        and turn.target is some(target)
        and 1 <= target <= innings.total
      some(:by_runs(team, runs)) if team == innings.team =>
        turn.is_revised_since_ball and runs > 0 and turn.target == innings.total - runs + 1
      some(:by_runs(_, runs)) => runs > 0 and turn.target == innings.total + runs + 1
      some(:tie) => turn.target == innings.total + 1
      some(:by_innings(team, runs)) => runs
        == runs_behind(@turns, innings.team) * if team == innings.team { -1 } else { 1 }
      else => true
    }
  }

  if @decision() is some(decision) { decision } else if @has_ended { :unfinished } else { none }
}

fn Game.decision(self) -> Outcome? {
  turn = try @turns.last()
  if not turn.is_finished() { return none }
  team = turn.innings.team[..]
  rival = (try @turns.first_where(other => other.innings.team != team)).innings.team[..]

  // The rival's second innings was closed while it was still behind.
  if turn.target is some(target) and target <= 0 { return :by_innings(team, @lead_of(team)) }

  if turn.runs_needed() is some(needed) {
    if needed <= 0 and turn.is_revised_since_ball { return :by_runs(team, 1 - needed) }
    if needed <= 0 { return :by_wickets(team, turn.innings.wickets_left()) }
    return if needed == 1 { :tie } else { :by_runs(rival, needed - 1) }
  }

  has_batted_twice = @turns.count(other => other.innings.team == team) == 2
  deficit = -@lead_of(team)
  if has_batted_twice and deficit > 0 { :by_innings(rival, deficit) } else { none }
}
