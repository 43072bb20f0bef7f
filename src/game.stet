// A whole match: its innings, the target and the result.
import ./delivery { Delivery }
import ./entry { Entry, Overs }
import ./innings { Innings, Side, balls_per_over }

// An innings, and the terms that it's played on. Only the last of the match has a target.
pub data Turn { innings: Innings, overs: Overs?, target: Int? = none }

pub fn Turn.balls_left(self) -> Int? {
  @overs.map(overs => max(overs * balls_per_over - @innings.valid_balls, 0))
}

pub fn Turn.runs_needed(self) -> Int? { @target.map(target => target - @innings.total) }

pub fn Turn.is_complete(self) -> Bool {
  @innings.is_all_out() or @balls_left() == 0 or (@runs_needed() is some(runs) and runs <= 0)
}

pub type Outcome =
  | by_wickets(team: Text, wickets: Int)
  | by_runs(team: Text, runs: Int)
  | by_innings(team: Text, runs: Int)
  | tie
  | unfinished

pub type Game {
  pub readonly title: Text = "",
  pub readonly turns: List<Turn> = [],
  pub readonly bowler: Text? = none,
  pub readonly innings_each: Int = 1,
  overs: Overs? = none,
  has_ended: Bool = false,
}

pub fn Game.new() -> Game { Game {} }

// Returns false, and changes nothing, if the entry comes too late to count. A correction can
// end an innings early, so notes may well have balls like that.
pub fn Game.apply(edit self, entry: Entry) -> Bool {
  claim result or identical(self, old self)

  if @outcome() is not none { return entry is :remark | :end }
  match entry {
    :remark => {}
    :title(title) => @title = title
    :two_innings => @innings_each = 2
    :innings(side) => return @begin(side)
    :bowler(name) => @bowler = name
    :ball(delivery) => return @bowl(delivery)
    :end => @has_ended = true
    :overs(overs) => {
      @overs = overs
      if edit @turns.last() is some(turn) and not turn.is_complete() { turn.overs = overs }
    }
    :target(runs) => {
      edit turn = @turns.last() else return false
      if turn.target is none { return false }
      turn.target = runs
    }
  }

  true
}

fn Game.begin(edit self, side: Side) -> Bool {
  if @turns.size >= 2 * @innings_each { return false }
  is_last = @turns.size + 1 == 2 * @innings_each
  target: Int? = if is_last { 1 - @lead_of(side.team) } else { none }
  @turns.push(Turn { innings: Innings.new(side), overs: @overs, target })
  @bowler = none
  true
}

fn Game.bowl(edit self, delivery: Delivery) -> Bool {
  edit turn = @turns.last() else return false
  if turn.is_complete() { return false }

  // The match is over as soon as the winning run is scored, so nobody can be out after that.
  wins = turn.runs_needed() is some(runs) and delivery.total() >= runs
  turn.innings.bowl(@bowler, if wins { Delivery { ..delivery, dismissal: none } } else { delivery })
  true
}

// It's negative if the team is behind.
pub fn Game.lead_of(self, team: Str) -> Int {
  @turns.sum(turn => if turn.innings.team == team {
    turn.innings.total
  } else {
    -turn.innings.total
  })
}

// Whether there's an innings in which another ball can be bowled.
pub fn Game.is_in_play(self) -> Bool {
  not @has_ended and @turns.last() is some(turn) and not turn.is_complete()
}

// It's none while the match is still being played.
pub fn Game.outcome(self) -> Outcome? {
  if @decision() is some(decision) { decision } else if @has_ended { :unfinished } else { none }
}

fn Game.decision(self) -> Outcome? {
  turn = try @turns.last()
  if not turn.is_complete() { return none }
  team = turn.innings.team[..]
  rival = (try @turns.first_where(other => other.innings.team != team)).innings.team[..]
  if turn.runs_needed() is some(needed) {
    if needed <= 0 { return :by_wickets(team, turn.innings.wickets_left()) }
    return if needed == 1 { :tie } else { :by_runs(rival, needed - 1) }
  }

  has_batted_twice = @turns.count(other => other.innings.team == team) == 2
  deficit = -@lead_of(team)
  if has_batted_twice and deficit > 0 { :by_innings(rival, deficit) } else { none }
}
