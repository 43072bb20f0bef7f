// Cricket's figures, as a commentator expects to read them.
import ./delivery { Delivery }
import ./game { Outcome }
import ./innings { Batter, Bowler, Innings, Wicket, balls_per_over }

pub fn overs(balls: Int) -> Text { "{balls / balls_per_over}.{balls % balls_per_over}" }

// The sixth ball of the first over is 0.6.
pub fn ball_number(number: Int) -> Text {
  "{(number - 1) / balls_per_over}.{(number - 1) % balls_per_over + 1}"
}

// Runs an over, to two places.
pub fn rate(runs: Int, balls: Int) -> Text {
  if balls == 0 { return "-" }
  hundredths = (runs * balls_per_over * 200 + balls) / (2 * balls)
  "{hundredths / 100}.{(hundredths % 100).zero_pad(2)}"
}

pub fn runs(count: Int) -> Text { count.with_noun("run", "runs") }

pub fn balls(count: Int) -> Text { count.with_noun("ball", "balls") }

pub fn wickets(count: Int) -> Text { count.with_noun("wicket", "wickets") }

pub fn score(innings: Innings) -> Text {
  if innings.is_all_out() { "{innings.total} all out" } else { "{innings.total}/{innings.wickets}" }
}

pub fn batting_figures(batter: Batter) -> Text { "{batter.runs} ({batter.balls})" }

pub fn bowling_figures(bowler: Bowler) -> Text {
  "{overs(bowler.balls)}-{bowler.maidens}-{bowler.runs}-{bowler.wickets}"
}

pub fn result(outcome: Outcome, innings_each: Int) -> Text {
  match outcome {
    :by_wickets(team, count) => "{team} won by {wickets(count)}"
    :by_runs(team, count) => "{team} won by {runs(count)}"
    :by_innings(team, count) => "{team} won by an innings and {runs(count)}"
    :tie => "Match tied"
    :unfinished => if innings_each == 2 { "Match drawn" } else { "No result" }
  }
}

// As the scorecard has it, such as "c Reid b Khan".
pub fn how_out(wicket: Wicket) -> Text {
  fielder = wicket.dismissal.fielder
  way = wicket.dismissal.way
  if not way.is_bowlers or wicket.bowler is none {
    return if fielder is some(name) { "{way.words} ({name})" } else { way.words }
  }

  how: Text = match (way, fielder) {
    (:bowled, _) => ""
    (:caught, some(_)) if fielder == wicket.bowler => "c & "
    (:caught, some(name)) => "c {name} "
    (:stumped, some(name)) => "st {name} "
    else => "{way.words} "
  }

  "{how}b {wicket.bowler else ""}"
}

// A short mark for the over in progress, such as "4", "2lb" or "1+W".
pub fn symbol(ball: Delivery) -> Text {
  var parts = List<Text>()
  if ball.runs > 0 { parts.push("{ball.runs}") }
  if ball.call is :wide { parts.push(amount(ball.call_runs, "wd")) }
  if ball.call is :no_ball { parts.push(amount(ball.call_runs, "nb")) }
  if ball.call is :dead { parts.push("dead") }
  if ball.byes > 0 { parts.push("{ball.byes}b") }
  if ball.leg_byes > 0 { parts.push("{ball.leg_byes}lb") }
  if ball.penalties > 0 { parts.push("{ball.penalties}pen") }
  if ball.dismissal is not none {
    parts.push(if ball.is_wicket() { "W" } else { "hurt" })
  }

  if parts.is_empty() { "·" } else { parts.join("+") }
}

fn amount(count: Int, unit: Str) -> Text {
  if count == 1 { unit } else { "{count}{unit}" }
}

// What happened, such as "no-ball, FOUR". An injury comes last, and is kept apart from the words
// before it, as in "dead ball," and "retired hurt".
pub data Description { start: Text, injury: Text? = none }

pub fn description(ball: Delivery) -> Description {
  var parts = List<Text>()
  match ball.call {
    :fair => {}
    :wide => parts.push(if ball.call_runs == 1 { "wide" } else { "{ball.call_runs} wides" })
    :no_ball => parts.push("no-ball")
    :dead => parts.push("dead ball")
  }

  match ball.runs {
    0 => {}
    4 => parts.push("FOUR")
    6 => parts.push("SIX")
    else => parts.push(runs(ball.runs))
  }

  if ball.byes > 0 { parts.push(ball.byes.with_noun("bye", "byes")) }
  if ball.leg_byes > 0 { parts.push(ball.leg_byes.with_noun("leg bye", "leg byes")) }
  if ball.penalties > 0 { parts.push("penalty of {ball.penalties}") }
  if ball.dismissal is some(out) {
    if not ball.is_wicket() {
      injury: Text = if out.is_non_striker { "non-striker hurt" } else { out.way.words }
      return Description { start: parts.map(part => "{part},").join(" "), injury }
    }

    who = if out.is_non_striker { "non-striker " } else { "" }
    parts.push("{who}OUT, {out.way.words}")
  }

  Description { start: if parts.is_empty() { "no run" } else { parts.join(", ") } }
}
