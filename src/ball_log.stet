// The page that lists each ball of an innings, and the dialogs for correcting one.
import extra/term_ui as ui
import extra/tui { Run }
import ./app { App }
import ./ball_text
import ./board { Board, Effect, Row }
import ./look { run }
import ./words

pub fn show(edit state: App) {
  rows = state.log_rows()
  selected = ui.list("balls", rows.size, state.selected_row(rows), at => {
    show_row(state.replay.board, rows[at])
  })

  state.select(selected)
}

fn show_row(board: Board, row: Row) {
  innings = board.game.turns[row.turn].innings
  text: List<Run> = match (row.entry, row.effect) {
    (_, :scored(score)) => {
      figures = "{words.ball_number(score.number).pad_start(5)} {"{score.total}/{score.wickets}".pad_start(6)}"
      lead = run("{figures}  {innings.batters[score.striker].name}:")
      return ball_text.show([lead], score.delivery, look.of_ball(score.delivery))
    }
    (:ball(ball), _) => return ball_text.show([run(" not counted ", look.alarm)], ball, look.muted)
    (:bowler(name), _) => [run("{name} bowling", look.accent)]
    (:batter(name), effect) => change_text("{name} comes in", effect)
    (:absent(name), effect) => change_text("{name} is absent", effect)
    (:innings(next), :uncounted) => [run(" not counted  ", look.alarm), run("{next.team} batting")]
    else => [run("{innings.team} batting", look.accent)]
  }

  ui.styled_text(text, wraps: false)
}

fn change_text(text: Str, effect: Effect) -> List<Run> {
  if effect is :noted { return [run(text, look.accent)] }
  [run(" not counted  ", look.alarm), run(text, look.muted)]
}

pub fn correction_dialog(edit state: App) {
  action = state.correction?.action else return
  ui.dialog("correction", action.title, width: :fixed(64), () => {
    edit correction = state.correction else return
    log = state.replay.board.log[..]
    row = log.first_where(row => row.line == correction.line) else panic("it's in the log")
    show_row(state.replay.board, row)
    ui.separator()
    is_confirmed = if action is :remove {
      ui.is_pressed(:enter)
    } else {
      is_entered = ui.text_input("line", edit correction.typed)
      ui.label(correction.mistake, look.alarm)
      ui.text(examples, look.muted)
      is_entered
    }

    ui.label("Enter confirm  Esc cancel", look.muted)
    if is_confirmed { state.finish_correction() }
    if ui.is_pressed(:escape) { state.correction = none }
  })
}

pub fn refusal_dialog(edit state: App) {
  if state.refusal is none { return }
  ui.dialog("refusal", "Nothing to change", width: :fixed(68), () => {
    reason = state.refusal else return
    ui.text(reason)
    ui.label("Enter or Esc close", look.muted)
    if ui.is_pressed(:enter) or ui.is_pressed(:escape) { state.refusal = none }
  })
}

const examples = """
  0 | 4 | wd | 3wd | 2 nb | 1lb | 4b | dead | bowled
  caught Reid | 1 run out non-striker | bowler: Khan
  retired hurt | batter: NAME | absent: NAME
  """
