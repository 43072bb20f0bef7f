// The dialogs for correcting a line, which open over any page.
import extra/term_ui as ui
import ./app { App }
import ./ball_log
import ./correction { Action }
import ./look

const examples = """
  0 | 4 | wd | 3wd | 2 nb | 1lb | 4b | dead | bowled
  caught Reid | 1 run out non-striker | bowler: Khan
  retired hurt | batter: NAME | absent: NAME
  """

pub fn show(edit state: App) {
  match state.dialog {
    none => {}
    some(:correction(correction)) => show_correction(edit state, correction.action)
    some(:refusal(reason)) => show_refusal(edit state, reason)
  }
}

fn show_correction(edit state: App, action: Action) {
  ui.dialog("correction", action.title, width: :fixed(64), () => {
    some(:correction(correction)) = edit state.dialog else return
    log = state.replay.board.log[..]
    row = log.first_where(row => row.line == correction.line) else panic("it's in the log")
    ball_log.show_row(state.replay.board, row)
    ui.separator()
    is_confirmed = if action is :remove {
      ui.is_pressed(:enter)
    } else {
      is_entered = ui.text_input("line", edit correction.typed)
      ui.label(correction.mistake, look.alarm)
      ui.text(examples, look.muted)
      is_entered
    }

    ui.label("Enter confirm  Esc cancel", look.muted)
    if is_confirmed { state.finish_correction() }
    if ui.is_pressed(:escape) { state.dialog = none }
  })
}

fn show_refusal(edit state: App, reason: Str) {
  ui.dialog("refusal", "Nothing to change", width: :fixed(68), () => {
    ui.text(reason)
    ui.label("Enter or Esc close", look.muted)
    if ui.is_pressed(:enter) or ui.is_pressed(:escape) { state.dialog = none }
  })
}
