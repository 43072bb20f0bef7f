// Chooses which fact to bring forward, and remembers what has been said.

// What a fact is about, within its innings. The heavier it is, the more it's worth saying. Facts
// with the same topic make the same point, though their figures differ, as "needs 4 for fifty" and
// "needs 2 for fifty" do. A batter, a bowler or a stand is a position in the innings' list of them.
pub table Topic                                  | weight: Int {
  hat_trick(bowler: Size, wickets: Int)          | 95
  batter_milestone(batter: Size, runs: Int)      | 85
  five_wickets(bowler: Size, wickets: Int)       | 82
  on_hat_trick(bowler: Size, wickets: Int)       | 80
  result                                         | 78
  innings_end                                    | 75
  wicket(batter: Size)                           | 70
  injury(batter: Size, times: Int)               | 70
  last_over                                      | 68
  near_batter_milestone(batter: Size, runs: Int) | 65
  collapse(last_wicket: Int)                     | 62
  boundary_streak(balls: Int)                    | 60
  target(runs: Int)                              | 58
  near_five_wickets(bowler: Size)                | 55
  near_win                                       | 52
  stand_milestone(stand: Size, runs: Int)        | 50
  big_over(number: Int)                          | 48
  team_milestone(runs: Int)                      | 45
  steep_rate(runs_an_over: Int)                  | 42
  dot_streak(balls: Int)                         | 40
  wayward_over(number: Int)                      | 38
  slow_start(batter: Size)                       | 35
  near_stand_milestone(stand: Size, runs: Int)   | 32
  boundary_drought(balls: Int)                   | 30
  near_team_milestone(runs: Int)                 | 25
}

// A fact that's lighter than this waits until the last point has had `breathing_space` balls.
const urgent_weight = 50
const breathing_space = 3

// Something that facts on different topics can both say: that a side needs only a few runs for this
// target, or who has the top score.
pub type Detail = near_target(Int) | top_score

pub data Fact { topic: Topic, words: Text, detail: Detail? = none }

// `turn` and `valid_balls` say in which innings the fact was worded, and when.
pub data Point { fact: Fact, turn: Size, valid_balls: Int }

pub type Panel {
  // The oldest is first.
  pub readonly points: List<Point> = [],
  // Whether the last point is true as of the latest ball.
  pub readonly is_current: Bool = false,
  // An index of the points, by innings and topic. It only saves time: searching them for every fact
  // makes a very long innings twice as slow.
  said: Set<(Size, Topic)> = Set(),
  balls_since_point: Int = breathing_space,
}
  // No point repeats an earlier one.
  claim every later in 0..@points.size {
    every earlier in 0..later {
      not repeats(@points[later].fact, @points[later].turn, @points[earlier])
    }
  }
  claim every point in @points { @said.has((point.turn, point.fact.topic)) }
  claim every key in @said {
    any point in @points { (point.turn, point.fact.topic) == key }
  }

pub fn Panel.new() -> Panel { Panel {} }

// This is the whole rule against repeats. No topic comes up twice in an innings, and some topics
// are also covered by an earlier point that overlaps them.
fn Panel.has_covered(self, fact: Fact, turn: Size) -> Bool {
  claim result == @points.any(point => repeats(fact, turn, point))

  @said.has((turn, fact.topic)) or match fact.topic {
    // A streak has to be longer than the last.
    :boundary_streak(balls) =>
      @has_said(turn, earlier => earlier.topic is :boundary_streak(longer) and longer > balls)
    :dot_streak(balls) =>
      @has_said(turn, earlier => earlier.topic is :dot_streak(longer) and longer > balls)
    :boundary_drought(balls) =>
      @has_said(turn, earlier => earlier.topic is :boundary_drought(longer) and longer > balls)
    // A collapse needs three further wickets.
    :collapse(wicket) =>
      @has_said(turn, earlier => earlier.topic is :collapse(fallen) and fallen > wicket - 3)
    else => @has_given_detail(fact, turn)
  }
}

// Being near victory isn't news if the point for the target or the last over said so. Nor is the
// top score with the result, if the point for the innings' end gave it.
fn Panel.has_given_detail(self, fact: Fact, turn: Size) -> Bool {
  fact.topic is :near_win | :result
    and fact.detail is some(detail)
    and @has_said(turn, earlier => earlier.detail == detail and earlier.topic != fact.topic)
}

fn Panel.has_said(self, turn: Size, is_match: fn(Fact) -> Bool) -> Bool {
  @points.any(point => is_match(point.fact) and point.turn == turn)
}

// Takes all the facts that are true after a step, which is usually a ball. If none is brought
// forward, the last point's figures are kept up to date for as long as it's still true.
pub fn Panel.update(edit self, facts: [Fact], turn: Size, valid_balls: Int, is_ball: Bool = true) {
  claim old @points.size <= @points.size <= old @points.size + 1

  // The point at the front is never out of date.
  claim if @is_current {
    @points.last() is some(point) and point.turn == turn and facts.has(point.fact)
  }

  // A point that has left the front never returns to it.
  claim if @is_current and @points.size == old @points.size {
    old @is_current
      and @points.last()?.fact.topic == (old @points).last()?.fact.topic
      and (old @points).last()?.turn == turn
  }

  // A minor point waits for three balls.
  spec waited = old @balls_since_point + if is_ball { 1 } else { 0 }
  claim if @points.size > old @points.size {
    @balls_since_point == 0
      and (waited >= 3 or @points[@points.size - 1].fact.topic.weight >= urgent_weight)
  } else {
    @balls_since_point == waited
  }

  // A new point is the weightiest that hadn't been made, and an urgent fact always brings one.
  claim every fact in facts {
    if not (old @points).any(point => repeats(fact, turn, point)) {
      if @points.size > old @points.size {
        @is_current and fact.topic.weight <= @points[@points.size - 1].fact.topic.weight
      } else {
        fact.topic.weight < urgent_weight and waited < 3
      }
    }
  }

  if is_ball { @balls_since_point += 1 }
  has_waited = @balls_since_point >= breathing_space
  news = facts.filter(fact => {
    (has_waited or fact.topic.weight >= urgent_weight) and not @has_covered(fact, turn)
  })

  if news.max_by(fact => fact.topic.weight) is some(best) {
    @said.add((turn, best.topic))
    @points.push(Point { fact: best, turn, valid_balls })
    @balls_since_point = 0
    @is_current = true
    return
  }

  @is_current = @is_current and @refresh(facts, turn, valid_balls)
}

// Words the latest point afresh. Returns false if it's no longer true, or would now be a repeat.
fn Panel.refresh(edit self, facts: [Fact], turn: Size, valid_balls: Int) -> Bool {
  latest = @points.last() else return false
  fact = facts.first_where(fact => {
    turn == latest.turn and fact.topic == latest.fact.topic and not @has_given_detail(fact, turn)
  }) else return false

  @points[@points.size - 1] = Point { fact, turn, valid_balls }
  true
}

// What the claims mean by a repeat. It's kept apart from `has_covered`, which it checks.
spec fn repeats(fact: Fact, turn: Int, point: Point) -> Bool {
  (later, earlier) = (fact.topic, point.fact.topic)
  is_same_streak = later.name == earlier.name
    and later is :boundary_streak(length) | :dot_streak(length) | :boundary_drought(length)
    and earlier is :boundary_streak(before) | :dot_streak(before) | :boundary_drought(before)
    and length <= before
  shares_a_wicket = later is :collapse(last) and earlier is :collapse(fallen) and last - 2 <= fallen
  shares_a_detail =
    fact.detail is some(detail) and point.fact.detail == detail and later is :near_win | :result
  turn == point.turn and (later == earlier or is_same_streak or shares_a_wicket or shares_a_detail)
}
