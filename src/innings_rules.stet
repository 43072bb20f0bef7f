// What the claims about an innings mean. None of this runs.
part of innings

spec fn is_unused(batter: Batter) -> Bool {
  batter.runs == 0 and batter.balls == 0 and batter.hurt_on.is_empty()
}

spec fn valid_in(over: [Bowled]) -> Int { over.count(ball => ball.delivery.call is :fair) }

// How many times the batters passed each other.
spec fn crossings(delivery: Delivery) -> Int {
  from_wide = if delivery.call is :wide { max(delivery.call_runs - 1, 0) } else { 0 }
  unfinished = if delivery.dismissal is some(out) and out.has_crossed { 1 } else { 0 }
  delivery.runs + delivery.byes + delivery.leg_byes + from_wide + unfinished
}

// The same batter, unless that one has left and there's another to come in.
spec fn Innings.in_place_of(self, batter: Int, next: Size?) -> Int {
  has_left = @batters.get(batter)?.status is not some(:batting)
  if has_left and next is some(arriving) { arriving } else { batter }
}

// Whoever came in for the batter who has just left.
spec fn Innings.newcomer(self) -> Size? {
  left = try @just_left
  if left == @striker or left == @non_striker { none } else { @partnerships.last()?.second }
}

// It's an opener before the first ball, or a newcomer who hasn't batted before.
spec fn Innings.has_just_started(self, at: Int) -> Bool {
  batter = @batters.get(at) else return false
  batter.status is :batting and (@over.is_empty() or (@newcomer() == at and is_unused(batter)))
}

// Only who's batting, and with whom, may differ.
spec fn Innings.has_same_figures_as(self, other: Innings) -> Bool {
  (@team, @total, @wickets, @valid_balls)
      == (other.team, other.total, other.wickets, other.valid_balls)
    and (@extras, @bowlers, @over) == (other.extras, other.bowlers, other.over)
    and @just_left == other.just_left
    and @batters.size == other.batters.size
    and every at, batter in @batters {
      batter == Batter { ..other.batters[at], status: batter.status }
    }
}
