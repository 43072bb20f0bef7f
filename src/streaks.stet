// Counts runs of similar balls.
import ./delivery { Delivery }
import ./innings { Bowled }

// Each count is of the balls in a row up to the latest.
pub type Streaks {
  pub readonly dots: Int = 0,
  pub readonly boundaries: Int = 0,
  pub readonly without_boundary: Int = 0,
  // Those of the latest ball's bowler.
  pub readonly wickets: Int = 0,
  // The same for each batting team and bowler. A hat-trick can span overs, and even innings.
  wickets_by_bowler: Map<(Text, Text), Int> = Map(),
}

pub fn Streaks.new() -> Streaks { Streaks {} }

pub fn Streaks.begin_innings(edit self) { self = Streaks { wickets_by_bowler: @wickets_by_bowler } }

// A dead ball neither extends a streak nor breaks one.
pub fn Streaks.follow(edit self, team: Str, ball: Bowled) {
  delivery = ball.delivery
  @wickets = if ball.bowler is some(name) { @follow_bowler(team, name, delivery) } else { 0 }
  if delivery.total() > 0 { @dots = 0 } else if delivery.is_valid() { @dots += 1 }
  if delivery.call is :dead { return }

  @boundaries = if delivery.is_boundary() { @boundaries + 1 } else { 0 }
  if delivery.is_boundary() {
    @without_boundary = 0
  } else if delivery.is_valid() {
    @without_boundary += 1
  }
}

// Returns the bowler's wickets in a row.
fn Streaks.follow_bowler(edit self, team: Str, bowler: Str, delivery: Delivery) -> Int {
  edit in_a_row = @wickets_by_bowler.get_or_insert((team, bowler), 0)
  if delivery.is_bowlers_wicket() {
    in_a_row += 1
  } else if delivery.call is not :dead {
    in_a_row = 0
  }

  in_a_row
}
