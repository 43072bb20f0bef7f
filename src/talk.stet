// Chooses which fact to bring forward, and remembers what has been said.

// What a fact is about, within its innings. The heavier it is, the more it's worth saying. Facts
// with the same topic make the same point, though their figures differ, as "needs 4 for fifty" and
// "needs 2 for fifty" do. A batter, a bowler or a stand is a position in the innings' list of them.
pub table Topic                                  | weight: Int {
  hat_trick(bowler: Size, wickets: Int)          | 95
  batter_milestone(batter: Size, runs: Int)      | 85
  five_wickets(bowler: Size, wickets: Int)       | 82
  on_hat_trick(bowler: Size, wickets: Int)       | 80
  result                                         | 78
  innings_end                                    | 75
  wicket(batter: Size)                           | 70
  injury(batter: Size, times: Int)               | 70
  last_over                                      | 68
  near_batter_milestone(batter: Size, runs: Int) | 65
  collapse(last_wicket: Int)                     | 62
  boundary_streak(balls: Int)                    | 60
  target(runs: Int)                              | 58
  near_five_wickets(bowler: Size)                | 55
  near_win                                       | 52
  stand_milestone(stand: Size, runs: Int)        | 50
  big_over(number: Int)                          | 48
  team_milestone(runs: Int)                      | 45
  steep_rate(runs_an_over: Int)                  | 42
  dot_streak(balls: Int)                         | 40
  wayward_over(number: Int)                      | 38
  slow_start(batter: Size)                       | 35
  near_stand_milestone(stand: Size, runs: Int)   | 32
  boundary_drought(balls: Int)                   | 30
  near_team_milestone(runs: Int)                 | 25
}

// A fact that's lighter than this waits until the last point has had `breathing_space` balls.
const urgent_weight = 50
const breathing_space = 3

// It has a `near_target` if its words, on another topic, say that the side is near to victory.
pub data Fact { topic: Topic, words: Text, near_target: Int? = none }

// `turn` and `valid_balls` say in which innings the fact was worded, and when.
pub data Point { fact: Fact, turn: Size, valid_balls: Int }

// Whether it's a streak that's no longer than the earlier one, or a collapse without three further
// wickets.
fn Topic.is_within(self, earlier: Topic) -> Bool {
  match (self, earlier) {
    (:boundary_streak(balls), :boundary_streak(said))
      | (:dot_streak(balls), :dot_streak(said))
      | (:boundary_drought(balls), :boundary_drought(said)) => balls <= said
    (:collapse(last_wicket), :collapse(said)) => last_wicket < said + 3
    else => false
  }
}

spec fn repeats(fact: Fact, turn: Int, point: Point) -> Bool {
  (later, earlier) = (fact.topic, point.fact.topic)
  is_same_streak = later.name == earlier.name
    and later is :boundary_streak(length) | :dot_streak(length) | :boundary_drought(length)
    and earlier is :boundary_streak(before) | :dot_streak(before) | :boundary_drought(before)
    and length <= before
  shares_a_wicket = later is :collapse(last) and earlier is :collapse(fallen) and last - 2 <= fallen
  turn == point.turn and (later == earlier or is_same_streak or shares_a_wicket)
}

pub type Panel {
  // The oldest is first.
  pub readonly points: List<Point> = [],
  // Whether the last point is true as of the latest ball.
  pub readonly is_current: Bool = false,
  said: Set<(Size, Topic)> = Set(),
  balls_since_point: Int = breathing_space,
}
  // No point is made twice, a streak has to be longer than the last, and no two collapses overlap.
  claim every later in 0..@points.size {
    every earlier in 0..later {
      not repeats(@points[later].fact, @points[later].turn, @points[earlier])
    }
  }
  claim every point in @points { @said.has((point.turn, point.fact.topic)) }
  claim every topic in @said {
    any point in @points { (point.turn, point.fact.topic) == topic }
  }

pub fn Panel.new() -> Panel { Panel {} }

fn Panel.has_covered(self, fact: Fact, turn: Size) -> Bool {
  claim result == @points.any(point => repeats(fact, turn, point))

  @said.has((turn, fact.topic))
    or (fact.topic is :boundary_streak(_) | :dot_streak(_) | :boundary_drought(_) | :collapse(_)
      and @points.any(point => point.turn == turn and fact.topic.is_within(point.fact.topic)))
}

// Takes all the facts that are true after a step, which is usually a ball. If none is brought
// forward, the last point's figures are kept up to date for as long as it's still true.
pub fn Panel.update(edit self, facts: [Fact], turn: Size, valid_balls: Int, is_ball: Bool = true) {
  claim old @points.size <= @points.size <= old @points.size + 1

  // The point at the front is never out of date.
  claim if @is_current {
    @points.last() is some(point) and point.turn == turn and facts.has(point.fact)
  }

  // A point that has left the front never returns to it.
  claim if @is_current and @points.size == old @points.size {
    old @is_current
      and @points.last()?.fact.topic == (old @points).last()?.fact.topic
      and (old @points).last()?.turn == turn
  }

  // A minor point waits for three balls.
  spec waited = old @balls_since_point + if is_ball { 1 } else { 0 }
  claim if @points.size > old @points.size {
    @balls_since_point == 0
      and (waited >= 3 or @points[@points.size - 1].fact.topic.weight >= urgent_weight)
  } else {
    @balls_since_point == waited
  }

  // A new point is the weightiest that hadn't been made, and an urgent fact always brings one.
  claim every fact in facts {
    if not (old @points).any(point => repeats(fact, turn, point)) {
      if @points.size > old @points.size {
        @is_current and fact.topic.weight <= @points[@points.size - 1].fact.topic.weight
      } else {
        fact.topic.weight < urgent_weight and waited < 3
      }
    }
  }

  if is_ball { @balls_since_point += 1 }
  unsaid = facts.filter(fact => not @has_covered(fact, turn))
  if unsaid.max_by(fact => fact.topic.weight) is some(best)
      and (best.topic.weight >= urgent_weight or @balls_since_point >= breathing_space) {
    @said.add((turn, best.topic))
    @points.push(Point { fact: best, turn, valid_balls })
    @balls_since_point = 0
    @is_current = true
    return
  }

  if not @is_current { return }
  @is_current = false
  edit latest = @points.last() else return
  if latest.turn == turn
      and facts.first_where(fact => fact.topic == latest.fact.topic) is some(fact) {
    latest = Point { fact, turn, valid_balls }
    @is_current = true
  }
}
