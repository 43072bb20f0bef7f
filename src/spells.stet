// The unusual spells of play: streaks, hat-tricks, odd overs, collapses and slow starts.
part of facts

const drought_balls = 24
const big_over_runs = 18
const collapse_runs = 15

fn Findings.add_streaks(edit self, innings: Innings, streaks: Streaks) {
  if streaks.boundaries >= 3 {
    @add(:boundary_streak(streaks.boundaries), "That's {streaks.boundaries} boundaries in a row.")
  }

  // These two are rounded down, so that one more ball doesn't make a longer streak.
  dots = streaks.dots
  if dots >= balls_per_over {
    @add(:dot_streak(dots - dots % balls_per_over), "{dots} balls in a row without a run.")
  }

  drought = streaks.without_boundary
  if drought >= drought_balls {
    text = "{innings.team} haven't hit a boundary for {drought} balls."
    @add(:boundary_drought(drought - drought % drought_balls), text)
  }
}

fn Findings.add_hat_trick(edit self, innings: Innings, streaks: Streaks, can_bowl: Bool) {
  in_a_row = streaks.wickets
  if in_a_row < 2 { return }
  name = innings.over.last()?.bowler else return
  at = innings.bowler_position(name)
  taken = innings.bowlers[at].wickets

  // A dead ball keeps a spell from an earlier innings alive, but that's no longer news.
  if taken == 0 { return }

  // The figures tell a bowler's second such spell from the first.
  bowler = "{name} ({taken} for {innings.bowlers[at].runs})"
  if in_a_row > 3 {
    @add(:hat_trick(at, taken), "{bowler} has {in_a_row} wickets in {in_a_row} balls!")
  } else if in_a_row == 3 {
    @add(:hat_trick(at, taken), "A hat-trick for {bowler}!")
  } else if can_bowl {
    @add(:on_hat_trick(at, taken), "Two wickets in two balls: {bowler} is on a hat-trick.")
  }
}

fn Findings.add_unusual_over(edit self, innings: Innings) {
  earlier_balls = innings.valid_balls - innings.over.count(ball => ball.delivery.is_valid())
  number = earlier_balls / balls_per_over + 1
  runs = innings.over.sum(ball => ball.delivery.total())
  if runs >= big_over_runs {
    @add(:big_over(number), "{runs} runs have come from over {number}.")
  }

  stray = innings.over.count(ball => ball.delivery.call is :wide | :no_ball)
  if stray >= 3 {
    @add(:wayward_over(number), "{stray} balls of over {number} have been wides or no-balls.")
  }
}

// This is about the last three wickets, and it's news for an over after the third.
fn Findings.add_collapse(edit self, innings: Innings) {
  if innings.wickets < 3 { return }
  since = stands_for(innings, innings.wickets + 1, innings.wickets + 1).sum(stand => stand.balls)
  if since > balls_per_over { return }
  runs = stands_for(innings, innings.wickets - 1, innings.wickets).sum(stand => stand.runs)
  if runs > collapse_runs { return }

  from = stands_for(innings, 1, innings.wickets - 2).sum(stand => stand.runs)
  slide = "from {from}/{innings.wickets - 3} to {from + runs}/{innings.wickets}"
  text = "{innings.team} have lost three wickets for {words.runs(runs)}, {slide}."
  @add(:collapse(innings.wickets), text)
}

// The partnerships for these wickets, and for any between them.
fn stands_for(innings: Innings, first: Int, last: Int) -> [Partnership] {
  stands = innings.partnerships[..]
  from = stands.partition_point(stand => stand.number < first)
  stands[from..stands.partition_point(stand => stand.number <= last)]
}

fn Findings.add_slow_starts(edit self, innings: Innings) {
  for at in [innings.striker, innings.non_striker] {
    batter = innings.batters[at]
    if batter.runs == 0 and batter.balls >= 10 {
      @add(:slow_start(at), "{batter.name} has yet to score, after {batter.balls} balls.")
    }
  }
}
