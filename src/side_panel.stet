// The talking points, with the newest at the top.
import extra/term_ui as ui
import extra/tui { Frame, Run, Style }
import ./board { Board }
import ./look { run }
import ./words

pub fn show(board: Board) {
  border = if board.panel.is_current { Style { color: :yellow } } else { look.plain }
  ui.panel("Worth saying", width: :weighted(3), padding: (1, 0), border_style: border, () => {
    ui.canvas((edit frame) => draw(board, edit frame))
  })
}

// The points are wrapped here, since the layout would squeeze them all to fit the older ones in.
fn draw(board: Board, edit frame: Frame) {
  var top = 0, turn = board.game.turns.size - 1
  for at, point in reverse board.panel.points {
    is_newest = at + 1 == board.panel.points.size
    is_current = is_newest and board.panel.is_current
    var runs = List<Run>()
    if point.turn != turn {
      turn = point.turn
      runs.push(run("{board.game.turns[turn].innings.team} innings\n", look.accent))
    }

    if not is_current {
      runs.push(run("{words.overs(point.valid_balls)} ", Style { color: :cyan }))
    }

    runs.push(run(point.fact.words, if is_current { look.notable } else { look.muted }))
    rows = tui.wrap(runs, frame.columns)
    if top + rows.size > frame.rows and not is_newest { return }

    for offset, row in rows { frame.put_row(0, top + offset, row) }
    top += rows.size
    if is_current { frame.put(0, top, "─".repeat(frame.columns), look.muted) }
    top += 1
  }
}
