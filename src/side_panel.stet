// The talking points, with the newest at the top.
import extra/term_ui as ui
import extra/tui { Style }
import ./board { Board }
import ./look { run }
import ./words

pub fn show(board: Board) {
  points = board.panel.points[..]
  border = if board.panel.is_current { Style { color: :yellow } } else { look.plain }
  ui.panel(
    "Worth saying",
    width: :weighted(3),
    height: :fill,
    padding: (1, 0),
    border_style: border,
    () => {
      ui.with_size((_, rows) => ui.column(gap: 1, () => {
        // Each point takes at least a row, so no more than this can fit.
        for age, point in points.last_items(rows).reversed() {
          if age == 0 and board.panel.is_current {
            ui.text(point.fact.words, look.notable)
            ui.separator()
            continue
          }

          // A point from an earlier innings names its team, since its over alone would mislead.
          turn = point.fact.topic.turn
          team = board.game.turns[turn].innings.team[..]
          when = words.overs(point.valid_balls)
          stamp: Text = if turn + 1 == board.game.turns.size { when } else { "{team} {when}" }
          ui.styled_text([
            run("{stamp} ", Style { color: :cyan }),
            run(point.fact.words, look.muted),
          ])
        }
      }))
    },
  )
}
