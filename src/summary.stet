// The top of the screen: the score, what's needed, who's in and the over in progress.
import extra/term_ui as ui
import extra/tui { Run }
import ./ball_text
import ./board { Board }
import ./game { Game, Turn }
import ./innings { Innings, balls_per_over }
import ./look { run }
import ./words

pub fn show(board: Board) {
  ui.column(height: :fixed(4), padding: (1, 0), () => {
    turn = board.game.turns.last() else {
      ui.label("Press Space to play, or → to go a ball at a time.", style: look.notable)
      return
    }

    ui.row(gap: 2, () => {
      ui.styled_text(score_line(turn), wraps: false)
      ui.label(earlier_scores(board.game), style: look.muted, align: :right, width: :fill)
    })

    ui.label(situation(board.game, turn), style: look.notable)
    ui.styled_text(crease_line(turn.innings), wraps: false)
    show_over(board, turn.innings)
  })
}

fn score_line(turn: Turn) -> List<Run> {
  innings = turn.innings
  limit = if turn.overs is some(overs) { " of {overs}" } else { "" }
  [
    run("{innings.team} {words.score(innings)}", look.accent),
    run("   {words.overs(innings.valid_balls)}{limit} overs"),
    run("   Run rate {words.rate(innings.total, innings.valid_balls)}"),
  ]
}

fn earlier_scores(game: Game) -> Text {
  earlier = game.turns[..game.turns.size - 1].reversed()
  earlier.map(turn => "{turn.innings.team} {words.score(turn.innings)}").join(", ")
}

fn situation(game: Game, turn: Turn) -> Text {
  if game.outcome() is some(outcome) { return words.result(outcome, game.innings_each) }
  if turn.runs_needed() is some(needed) {
    left = turn.balls_left() else return "Need {words.runs(needed)} to win"
    return "Need {needed} from {words.balls(left)}   Required rate {words.rate(needed, left)}"
  }

  stage: Text = if turn.is_finished() { "End of the innings. " } else { "" }
  if game.turns.size == 1 {
    return if turn.is_finished() { stage } else { projection(turn) }
  }

  lead = game.lead_of(turn.innings.team)
  if lead == 0 { return "{stage}The scores are level" }
  "{stage}{turn.innings.team} {if lead > 0 { "lead" } else { "trail" }} by {words.runs(lead.abs())}"
}

// A rate means little before there has been an over.
fn projection(turn: Turn) -> Text {
  bowled = turn.innings.valid_balls
  if turn.balls_left() is some(left) and bowled >= balls_per_over {
    return "On course for {turn.innings.total * (bowled + left) / bowled} at this rate"
  }

  "First innings"
}

fn crease_line(innings: Innings) -> List<Run> {
  var line = List<Run>()
  for at in [innings.striker, innings.non_striker] {
    batter = innings.batters[at]
    if batter.status is not :batting { continue }
    (mark, style) = if at == innings.striker { ("▸ ", look.strong) } else { ("", look.plain) }
    line.push(run("{mark}{batter.name} {words.batting_figures(batter)}   ", style))
  }

  if innings.partnerships.last() is some(stand) {
    line.push(run("Stand {stand.runs} ({stand.balls})   "))
  }

  if innings.over.last()?.bowler is some(name)
      and innings.bowlers.first_where(known => known.name == name) is some(bowler) {
    line.push(run("{name} {words.bowling_figures(bowler)}"))
  }

  line
}

fn show_over(board: Board, innings: Innings) {
  latest = innings.over.last() else return
  var line = [run("This over ", look.muted)] + innings.over.map(ball => {
    run(" {words.symbol(ball.delivery)}", look.of_ball(ball.delivery))
  })

  row = board.log.last_where(row => row.entry is :ball(_)) else panic("every ball is in the log")
  if row.effect is :scored(score) {
    bowler = if latest.bowler is some(name) { "{name} to " } else { "" }
    line.push(run("    {bowler}{innings.batters[score.striker].name}:"))
    ball_text.show(line, latest.delivery, look.of_ball(latest.delivery))
  } else {
    line.push(run("    Not counted: the innings was over", look.alarm))
    ui.styled_text(line, wraps: false)
  }
}
