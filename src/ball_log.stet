// The page that lists each ball of an innings.
import extra/term_ui as ui
import extra/tui { Run }
import ./app { App }
import ./ball_text
import ./board { Board, Effect, Row }
import ./look { run }
import ./words

pub fn show(edit state: App) {
  rows = state.log_rows()
  selected = ui.list("balls", rows.size, state.selected_row(rows), at => {
    show_row(state.replay.board, rows[at])
  })

  state.select(selected)
}

pub fn show_row(board: Board, row: Row) {
  innings = board.game.turns[row.turn].innings
  text: List<Run> = match (row.entry, row.effect) {
    (_, :scored(score)) => {
      figures = "{words.ball_number(score.number).pad_start(5)} {"{score.total}/{score.wickets}".pad_start(6)}"
      lead = run("{figures}  {innings.batters[score.striker].name}:")
      return ball_text.show([lead], score.delivery, look.of_ball(score.delivery))
    }
    (:ball(ball), _) => return ball_text.show([run(" not counted ", look.alarm)], ball, look.muted)
    (:bowler(name), _) => [run("{name} bowling", look.accent)]
    (:batter(name), effect) => change_text("{name} comes in", effect)
    (:absent(name), effect) => change_text("{name} is absent", effect)
    (:innings(next), :uncounted) => [run(" not counted  ", look.alarm), run("{next.team} batting")]
    else => [run("{innings.team} batting", look.accent)]
  }

  ui.styled_text(text, wraps: false)
}

fn change_text(text: Str, effect: Effect) -> List<Run> {
  if effect is :noted { return [run(text, look.accent)] }
  [run(" not counted  ", look.alarm), run(text, look.muted)]
}
