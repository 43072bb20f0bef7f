// Finds the milestones and the turning points that are true of a match as it stands.
import ./delivery { Delivery }
import ./game { Game, Turn }
import ./innings { Batter, Innings, balls_per_over }
import ./talk { Detail, Fact, Topic }
import ./words

// Collects the facts about one innings.
pub data Findings { turn: Size, facts: List<Fact> = [] }

pub fn Findings.add(edit self, topic: Topic, take text: Text, detail: Detail? = none) {
  @facts.push(Fact { topic, words: text, detail })
}

pub fn Findings.add_milestones(edit self, game: Game) {
  turn = game.turns[@turn]
  innings = turn.innings

  // A milestone can be reached on the last ball, but none is approaching after that.
  can_bowl = game.can_bowl()
  @add_batter(innings, innings.striker, can_bowl)
  @add_batter(innings, innings.non_striker, can_bowl)
  @add_bowler(innings, can_bowl)
  if can_bowl {
    @add_departure(innings)
    @add_stand(innings)
    @add_total(innings)
    @add_chase(turn)
  } else if game.outcome() is some(outcome) {
    // The panel takes the first of these, unless the top score has been given.
    result = words.result(outcome, game.innings_each)
    @add(:result, result + closing_words(turn), :top_score)
    @add(:result, "{result}.")
  } else {
    @add(
      :innings_end,
      "{innings.team} finish on {words.score(innings)}{closing_words(turn)}",
      :top_score,
    )
  }
}

// Milestones come every fifty runs. One is news until the score is `news_runs` past it.
const milestone_step = 50
const news_runs = 10

fn milestone_just_reached(runs: Int) -> Int? {
  past = runs % milestone_step
  if runs >= milestone_step and past < news_runs { runs - past } else { none }
}

// A fifty is near when one hit would reach it, and a hundred from the start of the nineties.
fn milestone_approaching(runs: Int) -> Int? {
  next = runs - runs % milestone_step + milestone_step
  if next - runs <= (if next % 100 == 0 { 10 } else { 6 }) { next } else { none }
}

fn milestone_name(runs: Int) -> Text {
  match runs {
    50 => "fifty"
    100 => "a century"
    200 => "a double century"
    300 => "a triple century"
    else => "{runs}"
  }
}

fn tally(batter: Batter) -> Text { "{batter.runs} from {words.balls(batter.balls)}" }

fn closing_words(turn: Turn) -> Text {
  best = turn.innings.batters.max_by(batter => batter.runs) else panic("a side has batters")
  if best.runs == 0 { return "." }
  ". {best.name} has the top score for {turn.innings.team}, {tally(best)}."
}

fn Findings.add_batter(edit self, innings: Innings, at: Size, can_bowl: Bool) {
  batter = innings.batters[at]
  if milestone_just_reached(batter.runs) is some(mark) and mark > (batter.resumed_on() else 0) {
    text = "That's {milestone_name(mark)} for {batter.name}, who has {tally(batter)}."
    @add(:batter_milestone(at, mark), text)
  }

  if can_bowl and milestone_approaching(batter.runs) is some(mark) {
    text = "{batter.name} needs {mark - batter.runs} more for {milestone_name(mark)}."
    @add(:near_batter_milestone(at, mark), text)
  }
}

fn Findings.add_bowler(edit self, innings: Innings, can_bowl: Bool) {
  name = innings.over.last()?.bowler else return
  at = innings.bowler_position(name)
  bowler = innings.bowlers[at]
  if bowler.wickets >= 5 {
    text = "{bowler.wickets} wickets for {name}, at a cost of {words.runs(bowler.runs)}."
    @add(:five_wickets(at, bowler.wickets), text)
  } else if can_bowl and bowler.wickets == 4 {
    @add(:near_five_wickets(at), "{name} has 4 for {bowler.runs}, and needs one more for five.")
  }
}

fn Findings.add_departure(edit self, innings: Innings) {
  at = innings.just_left else return
  batter = innings.batters[at]
  broken = innings.partnerships[innings.partnerships.size - 2]
  var rest: Text = if broken.runs >= 30 { " That ends a stand of {broken.runs}." } else { "" }
  newcomer = innings.batters[innings.partnership().second]
  if newcomer.resumed_on() is some(runs) { rest.add(" {newcomer.name} resumes on {runs}.") }

  if batter.status is :hurt {
    @add(:injury(at, batter.hurt_on.size), injury_words(batter) + rest)
  } else {
    @add(:wicket(at), wicket_words(batter, innings.over[innings.over.size - 1].delivery) + rest)
  }
}

fn injury_words(batter: Batter) -> Text {
  again: Text = match batter.hurt_on.size {
    1 => ""
    2 => " That's twice in this innings."
    times => " That's {times} times in this innings."
  }

  "{batter.name} has retired hurt on {batter.runs}.{again}"
}

fn wicket_words(batter: Batter, ball: Delivery) -> Text {
  score: Text = if batter.runs == 0 {
    has_faced_it = ball.is_faced() and ball.dismissal?.is_non_striker == false
    if batter.balls == 1 and has_faced_it { "first ball" } else { "for a duck" }
  } else if milestone_approaching(batter.runs) is some(mark) {
    "for {batter.runs}, just {mark - batter.runs} short of {milestone_name(mark)}"
  } else {
    "for {tally(batter)}"
  }

  "{batter.name} is out {score}."
}

fn Findings.add_stand(edit self, innings: Innings) {
  at = innings.partnerships.size - 1
  stand = innings.partnerships[at]
  first = innings.batters[stand.first].name[..]
  second = innings.batters[stand.second].name[..]
  if milestone_just_reached(stand.runs) is some(mark) {
    text = "{first} and {second} have put on {stand.runs} in {words.balls(stand.balls)}."
    @add(:stand_milestone(at, mark), text)
  }

  if milestone_approaching(stand.runs) is some(mark) {
    text = "{first} and {second} are {mark - stand.runs} away from a stand of {mark}."
    @add(:near_stand_milestone(at, mark), text)
  }
}

fn Findings.add_total(edit self, innings: Innings) {
  if milestone_just_reached(innings.total) is some(mark) {
    rate = words.rate(innings.total, innings.valid_balls)
    @add(:team_milestone(mark), "The {mark} is up for {innings.team}, going at {rate} an over.")
  }

  if milestone_approaching(innings.total) is some(mark) and mark % 100 == 0 {
    @add(:near_team_milestone(mark), "{innings.team} are {mark - innings.total} short of {mark}.")
  }
}

fn Findings.add_chase(edit self, turn: Turn) {
  innings = turn.innings
  target = turn.target else return
  needed = target - innings.total
  is_near = needed <= 10
  near_target: Detail? = if is_near { :near_target(target) } else { none }
  if innings.over.is_empty() {
    @add(:target(needed), "{innings.team} need {needed} to win.", near_target)
  }

  is_last_over = turn.balls_left() is some(balls) and balls <= balls_per_over
  if is_near and not is_last_over {
    in_hand = words.wickets(innings.wickets_left())
    @add(
      :near_win,
      "{innings.team} are {words.runs(needed)} from victory, with {in_hand} left.",
      near_target,
    )
  }

  left = turn.balls_left() else return
  if is_last_over {
    text = "It has come down to the last over: {needed} from {words.balls(left)}."
    @add(:last_over, text, near_target)
  } else if needed * balls_per_over >= 10 * left {
    // It's worth saying at 10 an over, and again at 15.
    mark = if needed * balls_per_over >= 15 * left { 15 } else { 10 }
    @add(:steep_rate(mark), "The required rate stands at {words.rate(needed, left)} an over.")
  }
}
