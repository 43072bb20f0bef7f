// The scores that a batter, a bowler, a stand or a team has reached, or is approaching.
part of facts

// Milestones come every fifty runs. One is news until the score is `news_runs` past it.
const milestone_step = 50
const news_runs = 10

fn milestone_just_reached(runs: Int) -> Int? {
  past = runs % milestone_step
  if runs >= milestone_step and past < news_runs { runs - past } else { none }
}

// A fifty is near when one hit would reach it, and a hundred from the start of the nineties.
fn milestone_approaching(runs: Int) -> Int? {
  next = runs - runs % milestone_step + milestone_step
  if next - runs <= (if next % 100 == 0 { 10 } else { 6 }) { next } else { none }
}

fn milestone_name(runs: Int) -> Text {
  match runs {
    50 => "fifty"
    100 => "a century"
    200 => "a double century"
    300 => "a triple century"
    else => "{runs}"
  }
}

fn Findings.add_batter_milestones(edit self, innings: Innings, at: Size, can_bowl: Bool) {
  batter = innings.batters[at]
  if milestone_just_reached(batter.runs) is some(milestone)
      and milestone > (batter.resumed_on() else 0) {
    text = "That's {milestone_name(milestone)} for {batter.name}, who has {tally(batter)}."
    @add(:batter_milestone(at, milestone), text)
  }

  if can_bowl and milestone_approaching(batter.runs) is some(milestone) {
    text = "{batter.name} needs {milestone - batter.runs} more for {milestone_name(milestone)}."
    @add(:near_batter_milestone(at, milestone), text)
  }
}

fn Findings.add_bowler_milestones(edit self, innings: Innings, can_bowl: Bool) {
  name = innings.over.last()?.bowler else return
  at = innings.bowler_position(name)
  bowler = innings.bowlers[at]
  if bowler.wickets >= 5 {
    text = "{bowler.wickets} wickets for {name}, at a cost of {words.runs(bowler.runs)}."
    @add(:five_wickets(at, bowler.wickets), text)
  } else if can_bowl and bowler.wickets == 4 {
    @add(:near_five_wickets(at), "{name} has 4 for {bowler.runs}, and needs one more for five.")
  }
}

fn Findings.add_stand_milestones(edit self, innings: Innings) {
  at = innings.partnerships.size - 1
  stand = innings.partnerships[at]
  first = innings.batters[stand.first].name[..]
  second = innings.batters[stand.second].name[..]
  if milestone_just_reached(stand.runs) is some(milestone) {
    text = "{first} and {second} have put on {stand.runs} in {words.balls(stand.balls)}."
    @add(:stand_milestone(at, milestone), text)
  }

  if milestone_approaching(stand.runs) is some(milestone) {
    text = "{first} and {second} are {milestone - stand.runs} away from a stand of {milestone}."
    @add(:near_stand_milestone(at, milestone), text)
  }
}

fn Findings.add_total_milestones(edit self, innings: Innings) {
  if milestone_just_reached(innings.total) is some(milestone) {
    rate = words.rate(innings.total, innings.valid_balls)
    @add(
      :team_milestone(milestone),
      "The {milestone} is up for {innings.team}, going at {rate} an over.",
    )
  }

  if milestone_approaching(innings.total) is some(milestone) and milestone % 100 == 0 {
    @add(
      :near_team_milestone(milestone),
      "{innings.team} are {milestone - innings.total} short of {milestone}.",
    )
  }
}
