// Chooses which fact to bring forward, and remembers what has been said.

// What a fact is about. The heavier it is, the more it's worth saying.
pub table Kind          | weight: Int {
  hat_trick             | 95
  batter_milestone      | 85
  five_wickets          | 82
  on_hat_trick          | 80
  result                | 78
  innings_end           | 75
  wicket                | 70
  injury                | 70
  last_over             | 68
  near_batter_milestone | 65
  collapse              | 62
  boundary_streak       | 60
  target                | 58
  near_five_wickets     | 55
  near_win              | 52
  stand_milestone       | 50
  big_over              | 48
  team_milestone        | 45
  steep_rate            | 42
  dot_streak            | 40
  wayward_over          | 38
  slow_start            | 35
  near_stand_milestone  | 32
  boundary_drought      | 30
  near_team_milestone   | 25
}

// A fact that's lighter than this waits until the last point has had `breathing_space` balls.
const urgent_weight = 50
const breathing_space = 3

// Facts with the same topic make the same point, though their figures differ, as "needs 4 for
// fifty" and "needs 2 for fifty" do. `subject` is a batter, a bowler or a partnership, by position,
// and `mark` is the milestone, the length of the streak or the last wicket of the collapse.
pub data Topic { kind: Kind, turn: Size, subject: Int, mark: Int }

// How far its mark has to pass an earlier one in that innings to be news. A streak has to be
// longer, and a collapse needs three further wickets. With none, any other mark is news.
fn least_advance(kind: Kind) -> Int? {
  match kind {
    :boundary_streak | :dot_streak | :boundary_drought => 1
    :collapse => 3
    else => none
  }
}

fn Topic.is_within(self, advance: Int, earlier: Topic) -> Bool {
  @kind == earlier.kind and @turn == earlier.turn and @mark < earlier.mark + advance
}

spec fn repeats(later: Topic, earlier: Topic) -> Bool {
  is_same_streak = later.kind is :boundary_streak | :dot_streak | :boundary_drought
    and later.kind == earlier.kind
    and later.turn == earlier.turn
  shares_a_wicket = later.kind is :collapse
    and earlier.kind is :collapse
    and later.turn == earlier.turn
    and later.mark - 2 <= earlier.mark
  later == earlier or (is_same_streak and later.mark <= earlier.mark) or shares_a_wicket
}

// It has a `near_target` if its words, on another topic, say that the side is near to victory.
pub data Fact { topic: Topic, words: Text, near_target: Int? = none }

// `valid_balls` says when in its innings the fact was worded.
pub data Point { fact: Fact, valid_balls: Int }

pub type Panel {
  // The oldest is first.
  pub readonly points: List<Point> = [],
  // Whether the last point is true as of the latest ball.
  pub readonly is_current: Bool = false,
  said: Set<Topic> = Set(),
  balls_since_point: Int = breathing_space,
}
  // No point is made twice, a streak has to be longer than the last, and no two collapses overlap.
  claim every later in 0..@points.size {
    every earlier in 0..later {
      not repeats(@points[later].fact.topic, @points[earlier].fact.topic)
    }
  }
  claim every point in @points { @said.has(point.fact.topic) }
  claim every topic in @said {
    any point in @points { point.fact.topic == topic }
  }

pub fn Panel.new() -> Panel { Panel {} }

fn Panel.has_covered(self, topic: Topic) -> Bool {
  claim result == @points.any(point => repeats(topic, point.fact.topic))

  @said.has(topic)
    or (least_advance(topic.kind) is some(advance)
      and @points.any(point => topic.is_within(advance, point.fact.topic)))
}

// Takes all the facts that are true after a step, which is usually a ball. If none is brought
// forward, the last point's figures are kept up to date for as long as it's still true.
pub fn Panel.update(edit self, facts: [Fact], valid_balls: Int, is_ball: Bool = true) {
  claim old @points.size <= @points.size <= old @points.size + 1

  // The point at the front is never out of date.
  claim if @is_current { @points.last() is some(point) and facts.has(point.fact) }

  // A point that has left the front never returns to it.
  claim if @is_current and @points.size == old @points.size {
    old @is_current and @points.last()?.fact.topic == (old @points).last()?.fact.topic
  }

  // A minor point waits for three balls.
  spec waited = old @balls_since_point + if is_ball { 1 } else { 0 }
  claim if @points.size > old @points.size {
    @balls_since_point == 0
      and (waited >= 3 or @points[@points.size - 1].fact.topic.kind.weight >= urgent_weight)
  } else {
    @balls_since_point == waited
  }

  // A new point is the weightiest that hadn't been made, and an urgent fact always brings one.
  claim every fact in facts {
    if not (old @points).any(point => repeats(fact.topic, point.fact.topic)) {
      if @points.size > old @points.size {
        @is_current and fact.topic.kind.weight <= @points[@points.size - 1].fact.topic.kind.weight
      } else {
        fact.topic.kind.weight < urgent_weight and waited < 3
      }
    }
  }

  if is_ball { @balls_since_point += 1 }
  unsaid = facts.filter(fact => not @has_covered(fact.topic))
  if unsaid.max_by(fact => fact.topic.kind.weight) is some(best)
      and (best.topic.kind.weight >= urgent_weight or @balls_since_point >= breathing_space) {
    @said.add(best.topic)
    @points.push(Point { fact: best, valid_balls })
    @balls_since_point = 0
    @is_current = true
    return
  }

  if not @is_current { return }
  @is_current = false
  edit latest = @points.last() else return
  if facts.first_where(fact => fact.topic == latest.fact.topic) is some(fact) {
    latest = Point { fact, valid_balls }
    @is_current = true
  }
}
