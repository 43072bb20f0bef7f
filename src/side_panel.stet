// The talking points, with the newest at the top.
import extra/term_ui as ui
import extra/tui { Frame, Run, Style }
import ./board { Board }
import ./look { run }
import ./talk { Point }
import ./words

pub fn show(board: Board) {
  border = if board.panel.is_current { Style { color: :yellow } } else { look.plain }
  ui.panel("Worth saying", width: :weighted(3), padding: (1, 0), border_style: border, () => {
    ui.canvas((edit frame) => draw(board, edit frame))
  })
}

// The points are wrapped here, since the layout would squeeze them all to fit the older ones in.
fn draw(board: Board, edit frame: Frame) {
  var top = 0
  for at, point in reverse board.panel.points {
    is_newest = at + 1 == board.panel.points.size
    is_current = is_newest and board.panel.is_current
    runs: List<Run> = if is_current {
      [run(point.fact.words, look.notable)]
    } else {
      dated(board, point)
    }

    rows = tui.wrap(runs, frame.columns)
    if top + rows.size > frame.rows and not is_newest { return }

    for offset, row in rows { frame.put_row(0, top + offset, row) }
    top += rows.size
    if is_current { frame.put(0, top, "─".repeat(frame.columns), look.muted) }
    top += 1
  }
}

// A point from an earlier innings names its team, since its over alone would mislead.
fn dated(board: Board, point: Point) -> List<Run> {
  turn = point.fact.topic.turn
  team = board.game.turns[turn].innings.team[..]
  when = words.overs(point.valid_balls)
  stamp: Text = if turn + 1 == board.game.turns.size { when } else { "{team} {when}" }
  [run("{stamp} ", Style { color: :cyan }), run(point.fact.words, look.muted)]
}
