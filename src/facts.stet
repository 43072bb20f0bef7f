// Finds the facts that are true of a match as it stands. talk.stet decides which are news.
import ./delivery { Delivery }
import ./game { Game, Turn }
import ./innings { Batter, Innings, Partnership, balls_per_over }
import ./streaks { Streaks }
import ./talk { Detail, Fact, Topic }
import ./words

part milestones, spells

type Findings { facts: List<Fact> = [] }

fn Findings.add(edit self, topic: Topic, take text: Text, detail: Detail? = none) {
  @facts.push(Fact { topic, words: text, detail })
}

// They're all about the latest innings. Of two that weigh the same, the panel prefers the first.
pub fn find(game: Game, streaks: Streaks) -> List<Fact> {
  turn = game.turns[game.turns.size - 1]
  innings = turn.innings
  var found = Findings {}

  // A milestone or a hat-trick can come on the last ball, but none is approaching after that.
  can_bowl = game.can_bowl()
  found.add_batter_milestones(innings, innings.striker, can_bowl)
  found.add_batter_milestones(innings, innings.non_striker, can_bowl)
  found.add_bowler_milestones(innings, can_bowl)
  found.add_hat_trick(innings, streaks, can_bowl)

  if can_bowl {
    found.add_stand_milestones(innings)
    found.add_total_milestones(innings)
    found.add_departure(innings)
    found.add_chase(turn)
    found.add_streaks(innings, streaks)
    found.add_unusual_over(innings)
    found.add_collapse(innings)
    found.add_slow_starts(innings)
  } else {
    found.add_ending(game, innings)
  }

  found.facts
}

fn Findings.add_ending(edit self, game: Game, innings: Innings) {
  closing = closing_words(innings)
  if game.outcome() is some(outcome) {
    // The shorter one is for when the top score has already been given.
    result = words.result(outcome, game.innings_each)
    @add(:result, result + closing, :top_score)
    @add(:result, "{result}.")
  } else {
    @add(:innings_end, "{innings.team} finish on {words.score(innings)}{closing}", :top_score)
  }
}

fn closing_words(innings: Innings) -> Text {
  best = innings.batters.max_by(batter => batter.runs) else panic("a side has batters")
  if best.runs == 0 { return "." }
  ". {best.name} has the top score for {innings.team}, {tally(best)}."
}

fn tally(batter: Batter) -> Text { "{batter.runs} from {words.balls(batter.balls)}" }

fn Findings.add_departure(edit self, innings: Innings) {
  at = innings.just_left else return
  batter = innings.batters[at]
  broken = innings.partnerships[innings.partnerships.size - 2]
  var rest: Text = if broken.runs >= 30 { " That ends a stand of {broken.runs}." } else { "" }
  newcomer = innings.batters[innings.partnership().second]
  if newcomer.resumed_on() is some(runs) { rest.add(" {newcomer.name} resumes on {runs}.") }

  if batter.status is :hurt {
    @add(:injury(at, batter.hurt_on.size), injury_words(batter) + rest)
  } else {
    @add(:wicket(at), wicket_words(batter, innings.over[innings.over.size - 1].delivery) + rest)
  }
}

fn injury_words(batter: Batter) -> Text {
  again: Text = match batter.hurt_on.size {
    1 => ""
    2 => " That's twice in this innings."
    times => " That's {times} times in this innings."
  }

  "{batter.name} has retired hurt on {batter.runs}.{again}"
}

fn wicket_words(batter: Batter, ball: Delivery) -> Text {
  score: Text = if batter.runs == 0 {
    has_faced_it = ball.is_faced() and ball.dismissal?.is_non_striker == false
    if batter.balls == 1 and has_faced_it { "first ball" } else { "for a duck" }
  } else if milestone_approaching(batter.runs) is some(milestone) {
    "for {batter.runs}, just {milestone - batter.runs} short of {milestone_name(milestone)}"
  } else {
    "for {tally(batter)}"
  }

  "{batter.name} is out {score}."
}

fn Findings.add_chase(edit self, turn: Turn) {
  innings = turn.innings
  target = turn.target else return
  needed = target - innings.total
  is_near = needed <= 10
  near_target: Detail? = if is_near { :near_target(target) } else { none }
  if innings.over.is_empty() {
    @add(:target(needed), "{innings.team} need {needed} to win.", near_target)
  }

  is_last_over = turn.balls_left() is some(balls) and balls <= balls_per_over
  if is_near and not is_last_over {
    in_hand = words.wickets(innings.wickets_left())
    @add(
      :near_win,
      "{innings.team} are {words.runs(needed)} from victory, with {in_hand} left.",
      near_target,
    )
  }

  left = turn.balls_left() else return
  if is_last_over {
    text = "It has come down to the last over: {needed} from {words.balls(left)}."
    @add(:last_over, text, near_target)
  } else if needed * balls_per_over >= 10 * left {
    // It's worth saying at 10 an over, and again at 15.
    level = if needed * balls_per_over >= 15 * left { 15 } else { 10 }
    @add(:steep_rate(level), "The required rate stands at {words.rate(needed, left)} an over.")
  }
}
