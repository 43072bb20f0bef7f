// Follows runs of similar balls, and finds the ones that are unusual.
import ./facts { Findings }
import ./innings { Bowled, Innings, Partnership, balls_per_over }
import ./words

// Each count is of the balls in a row up to the latest.
pub type Streaks {
  dots: Int = 0,
  boundaries: Int = 0,
  without_boundary: Int = 0,
  // By batting team and bowler. A hat-trick can span overs, and even innings.
  wickets: Map<(Text, Text), Int> = Map(),
}

pub fn Streaks.new() -> Streaks { Streaks {} }

pub fn Streaks.begin_innings(edit self) { self = Streaks { wickets: @wickets } }

// A dead ball neither extends a streak nor breaks one.
pub fn Streaks.follow(edit self, team: Str, ball: Bowled) {
  delivery = ball.delivery
  if delivery.total() > 0 { @dots = 0 } else if delivery.is_valid() { @dots += 1 }
  if delivery.call is :dead { return }

  @boundaries = if delivery.is_boundary() { @boundaries + 1 } else { 0 }
  if delivery.is_boundary() {
    @without_boundary = 0
  } else if delivery.is_valid() {
    @without_boundary += 1
  }

  if ball.bowler is some(name) {
    edit in_a_row = @wickets.get_or_insert((team, name), 0)
    in_a_row = if delivery.is_bowlers_wicket() { in_a_row + 1 } else { 0 }
  }
}

const drought_balls = 24
const big_over_runs = 18
const collapse_runs = 15

// A streak of a given length is only news once in an innings, so the next has to be longer.
pub fn Streaks.report(self, innings: Innings, can_bowl: Bool, edit findings: Findings) {
  @report_hat_trick(innings, can_bowl, edit findings)
  if not can_bowl { return }

  if @boundaries >= 3 {
    findings.add(:boundary_streak(@boundaries), "That's {@boundaries} boundaries in a row.")
  }

  if @dots >= balls_per_over {
    // It only counts as longer with each further over's worth.
    findings.add(
      :dot_streak(@dots - @dots % balls_per_over),
      "{@dots} balls in a row without a run.",
    )
  }

  if @without_boundary >= drought_balls {
    text = "{innings.team} haven't hit a boundary for {@without_boundary} balls."
    findings.add(:boundary_drought(@without_boundary - @without_boundary % drought_balls), text)
  }

  report_over(innings, edit findings)
  report_collapse(innings, edit findings)
  for at in [innings.striker, innings.non_striker] {
    batter = innings.batters[at]
    if batter.runs == 0 and batter.balls >= 10 {
      findings.add(:slow_start(at), "{batter.name} has yet to score, after {batter.balls} balls.")
    }
  }
}

fn Streaks.report_hat_trick(self, innings: Innings, can_bowl: Bool, edit findings: Findings) {
  name = innings.over.last()?.bowler else return
  in_a_row = @wickets.get((innings.team, name)) else return
  at = innings.bowler_position(name)
  taken = innings.bowlers[at].wickets

  // A dead ball keeps a spell from an earlier innings alive, but that's no longer news.
  if taken == 0 { return }

  // The figures tell a bowler's second such spell from the first.
  bowler = "{name} ({taken} for {innings.bowlers[at].runs})"
  if in_a_row > 3 {
    findings.add(:hat_trick(at, taken), "{bowler} has {in_a_row} wickets in {in_a_row} balls!")
  } else if in_a_row == 3 {
    findings.add(:hat_trick(at, taken), "A hat-trick for {bowler}!")
  } else if in_a_row == 2 and can_bowl {
    findings.add(:on_hat_trick(at, taken), "Two wickets in two balls: {bowler} is on a hat-trick.")
  }
}

fn report_over(innings: Innings, edit findings: Findings) {
  earlier_balls = innings.valid_balls - innings.over.count(ball => ball.delivery.is_valid())
  number = earlier_balls / balls_per_over + 1
  runs = innings.over.sum(ball => ball.delivery.total())
  if runs >= big_over_runs {
    findings.add(:big_over(number), "{runs} runs have come from over {number}.")
  }

  stray = innings.over.count(ball => ball.delivery.call is :wide | :no_ball)
  if stray >= 3 {
    findings.add(
      :wayward_over(number),
      "{stray} balls of over {number} have been wides or no-balls.",
    )
  }
}

// This is about the last three wickets, and it's news for an over after the third.
fn report_collapse(innings: Innings, edit findings: Findings) {
  if innings.wickets < 3 { return }
  since = stands_for(innings, innings.wickets + 1, innings.wickets + 1).sum(stand => stand.balls)
  if since > balls_per_over { return }
  runs = stands_for(innings, innings.wickets - 1, innings.wickets).sum(stand => stand.runs)
  if runs > collapse_runs { return }

  from = stands_for(innings, 1, innings.wickets - 2).sum(stand => stand.runs)
  slide = "from {from}/{innings.wickets - 3} to {from + runs}/{innings.wickets}"
  text = "{innings.team} have lost three wickets for {words.runs(runs)}, {slide}."
  findings.add(:collapse(innings.wickets), text)
}

// The partnerships for these wickets, and for any between them.
fn stands_for(innings: Innings, first: Int, last: Int) -> [Partnership] {
  stands = innings.partnerships[..]
  from = stands.partition_point(stand => stand.number < first)
  stands[from..stands.partition_point(stand => stand.number <= last)]
}
