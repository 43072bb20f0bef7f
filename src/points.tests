// Checks the talking points of generated matches against a plain count of the balls shown.
import ./generated { Ball, Match, batters, written }
import ./replay { Replay }
import ./samples
import ./scorer { Card, Counted, Scorer, runs_in, valid_in }
import ./talk { Point, Topic }

// The names and the figures in a talking point, in order, with milestones as numbers.
fn figures_in(words: Str) -> Text {
  var text = Text(words)
  for (phrase, figure) in [
    ("fifty", "50"),
    ("a century", "100"),
    ("a double century", "200"),
    ("a triple century", "300"),
    ("first ball", "0 1"),
    ("a duck", "0"),
    ("twice", "2"),
    ("at - an over", "at 0/0"),
    (",", ""),
  ] {
    text = text.replace(phrase, figure)
  }

  found = text.split_in(ascii_set(" :()!/")).map(word => word.trim_suffix("."))
  found.filter(word => is_figure_or_name(word)).join(" ")
}

fn is_figure_or_name(word: Str) -> Bool {
  word.get(0)?.is_digit() == true
    or batters.any(name => name == word)
    or word is "town" | "city" | "khan" | "reid" | "shaw"
}

fn rate(runs: Int, balls: Int) -> Text {
  hundredths = runs.mul_div(600, balls, :half_up) else return "0 0"
  (F64(hundredths) / 100.0).to_fixed(2)
}

// How many balls at the end are all of one kind.
fn last_run_of(balls: [Counted], is_of_kind: fn(Counted) -> Bool) -> [Counted] {
  at = balls.find_last_where(ball => not is_of_kind(ball)) else return balls
  balls[at + 1..]
}

fn is_boundary(ball: Counted) -> Bool { ball.off_bat is 4 | 6 }

fn dots(card: Card) -> Int { valid_in(last_run_of(card.balls, ball => ball.runs() == 0)) }

fn boundaries(card: Card) -> Int {
  last_run_of(card.balls.filter(ball => not ball.is_dead), is_boundary).size
}

fn wickets_in_a_row(plain: Scorer, card: Card) -> Int {
  name = card.balls.last()?.bowler else return 0
  against_them = plain.cards.filter(other => other.team == card.team)
  bowled = against_them.flat_map(other => other.bowled_by(name)).filter(ball => not ball.is_dead)
  last_run_of(bowled, ball => ball.is_bowlers_wicket).size
}

fn next_fifty(runs: Int) -> Int { (runs / 50 + 1) * 50 }

// Whether one hit would bring up a fifty, or the score is in the nineties.
fn is_near(runs: Int) -> Bool { runs % 50 >= 44 or runs % 100 >= 90 }

fn top_score(card: Card) -> Text {
  scores = List.filled_by(card.players, batter => card.score_of(batter))
  best = scores.find(scores.max() else 0) else 0
  if scores[best] == 0 { return "" }
  " {batters[best]} {card.team} {scores[best]} {card.faced_by(best).size}"
}

fn of_wicket(card: Card) -> Text? {
  ball = try card.balls.last()
  out = try ball.out
  runs = card.score_of(out)
  faced = card.faced_by(out).size
  score: Text = if runs == 0 {
    if faced == 1 and out == ball.striker and ball.is_faced() { "0 1" } else { "0" }
  } else if is_near(runs) {
    "{runs} {next_fifty(runs) - runs} {next_fifty(runs)}"
  } else {
    "{runs} {faced}"
  }

  "{batters[out]} {score}{after_departure(card, ball)}"
}

fn of_injury(card: Card) -> Text? {
  ball = try card.balls.last()
  hurt = try ball.hurt
  times = card.balls.count(earlier => earlier.hurt == hurt)
  again: Text = if times > 1 { " {times}" } else { "" }
  "{batters[hurt]} {card.score_of(hurt)}{again}{after_departure(card, ball)}"
}

fn after_departure(card: Card, ball: Counted) -> Text {
  stand = runs_in(card.in_stand(ball.stand))
  next = card.pair[1]
  has_resumed = card.balls.any(earlier => earlier.hurt == next)
  resuming: Text = if has_resumed { " {batters[next]} {card.score_of(next)}" } else { "" }
  "{if stand >= 30 { " {stand}" } else { "" }}{resuming}"
}

// The runs that the batter made before last coming back from an injury.
fn before_resuming(card: Card, batter: Int) -> Int {
  at = card.balls[..card.balls.size - 1].find_last_where(ball => ball.hurt == batter) else return 0
  card.balls[..at + 1].filter(ball => ball.striker == batter).sum(ball => ball.off_bat)
}

fn of_collapse(card: Card) -> Text? {
  wickets = card.wickets()
  if wickets < 3 { return none }
  from = runs_in(card.balls.filter(ball => ball.wickets_before <= wickets - 3))
  to = runs_in(card.balls.filter(ball => ball.wickets_before < wickets))
  only_if(to - from <= 15, "{card.team} {to - from} {from} {wickets - 3} {to} {wickets}")
}

fn of_result(plain: Scorer, card: Card, earlier: [Point]) -> Text? {
  margin: Text = match try plain.outcome() {
    :by_wickets(team, count) | :by_runs(team, count) | :by_innings(team, count) => "{team} {count}"
    :tie | :unfinished => ""
  }

  was_given = earlier.any(point => {
    point.turn == plain.cards.size - 1 and point.fact.words.contains("top score")
  })

  (margin + if was_given { "" } else { top_score(card) }).trim()
}

fn only_if(is_true: Bool, take figures: Text) -> Text? {
  if is_true { figures } else { none }
}

// What a point on this topic has to say, or none if there's no such point to make.
fn figures_for(topic: Topic, plain: Scorer, earlier: [Point]) -> Text? {
  card = try plain.cards.last()
  is_in_play = not card.is_over() and not plain.has_ended
  (team, total) = (card.team, card.total())
  match topic {
    :result => of_result(plain, card, earlier)
    :innings_end => {
      wickets: Text = if card.is_all_out() { "" } else { " {card.wickets()}" }
      only_if(card.is_over(), "{team} {total}{wickets}{top_score(card)}")
    }
    :batter_milestone(batter, _) => {
      (runs, faced) = (card.score_of(batter), card.faced_by(batter).size)
      is_news = runs / 50 > before_resuming(card, batter) / 50
      only_if(is_news, "{runs / 50 * 50} {batters[batter]} {runs} {faced}")
    }
    :hat_trick(_, _) | :five_wickets(_, _) => of_bowler(topic, plain, card)
    _ if not is_in_play => none
    :on_hat_trick(_, _) | :near_five_wickets(_) => of_bowler(topic, plain, card)
    :wicket(_) => of_wicket(card)
    :injury(_, _) => of_injury(card)
    :collapse(_) => of_collapse(card)
    :near_batter_milestone(batter, _) | :slow_start(batter) => of_batter(topic, batter, card)
    :stand_milestone(_, _) | :near_stand_milestone(_, _) => of_stand(topic, card)
    :team_milestone(_) =>
      only_if(total >= 50, "{total / 50 * 50} {team} {rate(total, card.valid())}")
    :near_team_milestone(_) =>
      only_if(total % 100 >= 90, "{team} {100 - total % 100} {next_fifty(total)}")
    :target(_) | :near_win | :last_over | :steep_rate(_) => of_chase(topic, card)
    :boundary_streak(_) => only_if(boundaries(card) >= 3, "{boundaries(card)}")
    :dot_streak(_) => only_if(dots(card) >= 6, "{dots(card)}")
    :boundary_drought(_) => {
      balls = valid_in(last_run_of(card.balls, ball => not is_boundary(ball)))
      only_if(balls >= 24, "{team} {balls}")
    }
    :big_over(_) | :wayward_over(_) => of_over(topic, card)
  }
}

fn of_bowler(topic: Topic, plain: Scorer, card: Card) -> Text? {
  name = try card.balls.last()?.bowler
  taken = card.bowled_by(name).count(ball => ball.is_bowlers_wicket)
  cost = card.bowled_by(name).sum(ball => ball.conceded())
  in_a_row = wickets_in_a_row(plain, card)
  match topic {
    :five_wickets(_, _) => only_if(taken >= 5, "{taken} {name} {cost}")
    :near_five_wickets(_) => only_if(taken == 4, "{name} 4 {cost}")
    :on_hat_trick(_, _) => only_if(in_a_row == 2, "{name} {taken} {cost}")
    _ if in_a_row > 3 => only_if(taken > 0, "{name} {taken} {cost} {in_a_row} {in_a_row}")
    else => only_if(in_a_row == 3 and taken > 0, "{name} {taken} {cost}")
  }
}

fn of_batter(topic: Topic, batter: Int, card: Card) -> Text? {
  if not card.ends.has(batter) { return none }
  (runs, faced) = (card.score_of(batter), card.faced_by(batter).size)
  name = batters[batter]
  if topic is :slow_start(_) { return only_if(runs == 0 and faced >= 10, "{name} {faced}") }
  only_if(is_near(runs), "{name} {next_fifty(runs) - runs} {next_fifty(runs)}")
}

fn of_stand(topic: Topic, card: Card) -> Text? {
  pair = card.pair.map(batter => batters[batter][..]).join(" ")
  balls = card.in_stand(card.departures())
  runs = runs_in(balls)
  if topic is :stand_milestone(_, _) {
    return only_if(runs >= 50, "{pair} {runs} {valid_in(balls)}")
  }

  only_if(is_near(runs), "{pair} {next_fifty(runs) - runs} {next_fifty(runs)}")
}

fn of_chase(topic: Topic, card: Card) -> Text? {
  needed = (try card.target) - card.total()
  if topic is :target(_) {
    return only_if(card.balls.is_empty(), "{card.team} {needed}")
  }

  if topic is :near_win {
    return only_if(needed <= 10, "{card.team} {needed} {card.in_hand()}")
  }

  left = 6 * (try card.overs) - card.valid()
  if topic is :last_over { return only_if(left <= 6, "{needed} {left}") }
  only_if(6 * needed >= 10 * left, rate(needed, left))
}

fn of_over(topic: Topic, card: Card) -> Text? {
  over = (try card.balls.last()).over
  runs = runs_in(card.in_over(over))
  stray = card.in_over(over).count(ball => ball.wides + ball.no_balls > 0)
  if topic is :big_over(_) { return only_if(runs >= 18, "{runs} {over + 1}") }
  only_if(stray >= 3, "{stray} {over + 1}")
}

// It goes by the words and not the topics, which are what could be wrong.
fn expect_no_repeats(points: [Point]) {
  for at, point in points {
    for earlier in points[..at] {
      if earlier.turn != point.turn { continue }
      expect earlier.fact.words != point.fact.words

      // Two departures can have something in common, such as the size of the stand that they end.
      if point.fact.topic is not :wicket(_) | :injury(_, _) {
        expect not sentences(point).any(sentence => sentences(earlier).has(sentence))
      }

      expect not wickets_of(point).any(wicket => wickets_of(earlier).has(wicket))
      for streak in ["boundaries in a row", "in a row without a run", "haven't hit a boundary"] {
        if earlier.fact.words.contains(streak) and point.fact.words.contains(streak) {
          expect length_of(point) > length_of(earlier)
        }
      }
    }
  }
}

fn sentences(point: Point) -> List<Str> {
  point.fact.words.trim_suffix(".").split_text(". ").map(sentence => sentence)
}

// The wickets that fell in a collapse, such as 3, 4 and 5 for "from 34/2 to 36/5".
fn wickets_of(point: Point) -> List<Int> {
  scores = point.fact.words.trim_suffix(".").words().filter_map(word => word.cut('/').1?.to_int())
  [from, to] = scores else return []
  List.filled_by(to - from, at => from + at + 1)
}

// The runs that a point says the side needs, if it says so and isn't "from victory".
fn needed_in(point: Point) -> Int? {
  words = point.fact.words[..]
  rest = try (words.cut_text(" need ").1 else words.cut_text("last over: ").1)
  rest.cut(' ').0.to_int()
}

fn length_of(streak: Point) -> Int {
  streak.fact.words.words().filter_map(word => word.to_int()).sum()
}

// Plays the match a step at a time, and returns the points that were made.
fn expect_true_points(played: Match) -> List<Point> {
  allowed = played.allowed()
  var replay = Replay.new(played.lines()), plain = Scorer(played), taken_down = 0
  var made = 0, last_made_at = -3, said_to_be_near = List<Int?>()
  while replay.forward() {
    // The first line of the notes isn't among those in `allowed`.
    plain.take_down_all(allowed[taken_down..replay.shown - 1])
    taken_down = replay.shown - 1

    panel = replay.board.panel
    if panel.is_current and panel.points.last() is some(point) {
      expect point.turn == plain.cards.size - 1
      expect point.valid_balls == plain.cards[plain.cards.size - 1].valid()
      earlier = panel.points[..panel.points.size - 1]
      expect some(figures_in(point.fact.words)) == figures_for(point.fact.topic, plain, earlier)

      target = plain.cards[plain.cards.size - 1].target
      if needed_in(point) is some(needed) and needed <= 10 { said_to_be_near.push(target) }
      if point.fact.words.contains("from victory") { expect not said_to_be_near.has(target) }
    }

    if panel.points.size > made {
      balls = plain.cards.sum(card => card.balls.size)
      expect panel.points[made].fact.topic.weight >= 50 or balls >= last_made_at + 3
      (made, last_made_at) = (made + 1, balls)
    }

    expect panel.points.size == made
  }

  expect_no_repeats(replay.board.panel.points)
  replay.board.panel.points
}

test "each point is true and new, and a minor one waits three balls" (played: Match) {
  _ = expect_true_points(played)
}

test "each point of a whole match is true and new" (seed: u64) {
  set_time_limit(120s)
  _ = expect_true_points(Match.drawn(seed))
}

test "each point is true and new when batters keep coming and going" (seed: u64) {
  _ = expect_true_points(Match.eventful(seed))
}

test "whole matches bring every kind of point" {
  set_time_limit(120s)
  var kinds = Set<Text>()
  for seed in 0..100 {
    kinds.extend(
      expect_true_points(Match.drawn(u64(seed))).map(point => Text(point.fact.topic.name))
    )
  }

  expect kinds.size == 25  // one for each case of Topic
}

test "no two talking points of an innings have the same words" (balls: List<Ball>) {
  said = samples.points("innings: Town;bowler: Khan{written(balls)}")
  expect Set.of(said).size == said.size
}
